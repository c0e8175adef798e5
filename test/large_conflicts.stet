// Four nodes all write a whole 128 MiB grid. The report has to be complete, and fit in 4 GiB.

import dsm { Change, Cluster, Conflict, Conflicts }
import unix

const side = 4096
const node_count = 4

fn main() {
  var cluster = Cluster.new(node_count, 8 * side * side)
  report = cluster.run_round((edit node) => {
    for y in 0..side {
      node.write_f64s(8 * side * y, List.filled_by(side, x => cell(x, y, node.id)))
    }
  })

  check_peak()
  if "{report.conflicts.first_items(1)[0]}"
      != "conflict at address 0: node 1 wrote 146, node 2 wrote 146, node 3 wrote 219" {
    panic("the first conflict is wrong")
  }

  last = go_through(report.conflicts, 104_920_365, none)
  if last.address != 134_217_726 or last.changes.map(change => change.value) != [49, 49, 50, 50] {
    panic("the last conflict is wrong")
  }

  for id, count in [91_771_789, 91_883_884, 91_889_008, 91_795_750] {
    _ = cluster.run_on(id, (edit node) => go_through(node.conflicts(), count, id))
  }

  check_peak()
}

fn cell(x: Int, y: Int, node: Int) -> F64 { F64((x * x + 7 * y) % 1013 + node) / 7.0 }

// Checks each of the conflicts, which are one node's if there's an `owner`, and returns the last.
fn go_through(conflicts: Conflicts, count: Int, owner: Int?) -> Conflict {
  var seen = 0, last = Conflict { address: -1, changes: [] }
  for conflict in conflicts.iter() {
    if conflict.address <= last.address { panic("{conflict} is out of order") }
    if not is_right(conflict) { panic("{conflict} is wrong") }
    if owner is some(id) and not conflict.changes.any(change => change.node == id) {
      panic("node {id} had no part in {conflict}")
    }

    seen += 1
    last = conflict
  }

  if seen != count or conflicts.size != count { panic("there should be {count} conflicts") }
  last
}

// Whether it lists just the nodes that changed the byte from 0, with their values, and they differ.
fn is_right(conflict: Conflict) -> Bool {
  (x, y) = (conflict.address / 8 % side, conflict.address / 8 / side)
  var listed = 0
  for node in 0..node_count {
    value = cell(x, y, node).bits().le_bytes()[conflict.address % 8]
    if value == 0 { continue }
    if conflict.changes.get(listed) != (Change { node, value }) { return false }
    listed += 1
  }

  listed == conflict.changes.size
    and conflict.changes.any(change => change.value != conflict.changes[0].value)
}

fn check_peak() {
  :ok(_, _, peak) = Process.resource_usage() else panic("the peak memory isn't known")
  if peak >= 4 << 30 { panic("the program peaked at {peak >> 20} MiB") }
}
