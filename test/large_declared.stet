// Four nodes all write a whole 128 MiB grid that's declared as single floats. The report has to be
// complete, and fit in 4 GiB.

import dsm { Cluster, Conflict, Conflicts, NumberChange, NumberConflict }
import unix

const side = 4096
const node_count = 4

fn main() {
  var cluster = Cluster.new(node_count, 8 * side * side)
  cluster.declare(0, side * side, :f64, :single)
  report = cluster.run_round((edit node) => {
    for y in 0..side {
      node.write_f64s(8 * side * y, List.filled_by(side, x => cell(x, y, node.id)))
    }
  })

  if report.conflicts.first_items(1) != [in_sevenths(0, [(1, 1), (2, 2), (3, 3)])] {
    panic("the first conflict is wrong")
  }

  last = go_through(report.conflicts, 16_777_216, none)
  if last != in_sevenths(134_217_720, [(0, 124), (1, 125), (2, 126), (3, 127)]) {
    panic("the last conflict is wrong")
  }

  for id, count in [16_760_643, 16_777_216, 16_777_216, 16_777_216] {
    _ = cluster.run_on(id, (edit node) => go_through(node.conflicts(), count, id))
  }

  :ok(_, _, peak) = Process.resource_usage() else panic("the peak memory isn't known")
  if peak >= 4 << 30 { panic("the program peaked at {peak >> 20} MiB") }
}

fn cell(x: Int, y: Int, node: Int) -> F64 { F64((x * x + 7 * y) % 1013 + node) / 7.0 }

fn in_sevenths(address: Int, wrote: [(Int, Int)]) -> Conflict {
  changes = wrote.map(((node, count)) => NumberChange { node, bits: (F64(count) / 7.0).bits() })
  Conflict { address, number: NumberConflict { kind: :f64, changes } }
}

// Checks each of the conflicts, which are one node's if there's an `owner`, and returns the last.
fn go_through(conflicts: Conflicts, count: Int, owner: Int?) -> Conflict {
  var seen = 0, last = Conflict { address: -1 }
  for conflict in conflicts.iter() {
    if conflict.address <= last.address { panic("{conflict} is out of order") }
    (x, y) = (conflict.address / 8 % side, conflict.address / 8 / side)
    if conflict != conflict_in_cell(x, y) { panic("{conflict} is wrong") }
    if owner is some(id) and cell(x, y, id) == 0.0 { panic("node {id} had no part in {conflict}") }
    seen += 1
    last = conflict
  }

  if seen != count or conflicts.size != count { panic("there should be {count} conflicts") }
  last
}

fn conflict_in_cell(x: Int, y: Int) -> Conflict {
  var changes =
    List.filled_by(node_count, node => NumberChange { node, bits: cell(x, y, node).bits() })
  changes.retain(change => change.bits != 0)
  Conflict { address: 8 * (side * y + x), number: NumberConflict { kind: :f64, changes } }
}
