// Four nodes all write a whole 128 MiB grid. The report has to be complete, and fit in 4 GiB.

import dsm { Change, Conflict }
import ./helpers/full_grid { bits_written, go_through, node_count }
import ./helpers/usage { check_peak_is_under }

fn main() {
  var cluster = full_grid.new_cluster()
  report = full_grid.write_from_every_node(edit cluster)
  check_peak_is_under(4 << 30)
  if "{report.conflicts.first_items(1)[0]}"
      != "conflict at address 0: node 1 wrote 146, node 2 wrote 146, node 3 wrote 219" {
    panic("the first conflict is wrong")
  }

  last = go_through(report.conflicts, 104_920_365, none, is_right)
  if last.address != 134_217_726 or last.changes.map(change => change.value) != [49, 49, 50, 50] {
    panic("the last conflict is wrong")
  }

  for id, count in [91_771_789, 91_883_884, 91_889_008, 91_795_750] {
    _ = cluster.run_on(id, (edit node) => go_through(node.conflicts(), count, id, is_right))
  }

  check_peak_is_under(4 << 30)
}

// Whether it lists just the nodes that changed the byte from 0, with their values, and they differ.
fn is_right(conflict: Conflict) -> Bool {
  var listed = 0
  for node in 0..node_count {
    value = bits_written(node, conflict.address).le_bytes()[conflict.address % 8]
    if value == 0 { continue }
    if conflict.changes.get(listed) != (Change { node, value }) { return false }
    listed += 1
  }

  listed == conflict.changes.size
    and conflict.changes.any(change => change.value != conflict.changes[0].value)
}
