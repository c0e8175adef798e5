// Four nodes all write a whole 128 MiB grid that's declared as single floats. The report has to be
// complete, and fit in 4 GiB.

import dsm { Conflict, NumberChange, NumberConflict }
import ./helpers/full_grid { bits_written, go_through, node_count }
import ./helpers/usage { check_peak_is_under }

fn main() {
  var cluster = full_grid.new_cluster()
  cluster.declare(0, full_grid.cell_count, :f64, :single)
  report = full_grid.write_from_every_node(edit cluster)
  if report.conflicts.first_items(1) != [in_sevenths(0, [(1, 1), (2, 2), (3, 3)])] {
    panic("the first conflict is wrong")
  }

  last = go_through(report.conflicts, 16_777_216, none, is_right)
  if last != in_sevenths(134_217_720, [(0, 124), (1, 125), (2, 126), (3, 127)]) {
    panic("the last conflict is wrong")
  }

  for id, count in [16_760_643, 16_777_216, 16_777_216, 16_777_216] {
    _ = cluster.run_on(id, (edit node) => go_through(node.conflicts(), count, id, is_right))
  }

  check_peak_is_under(4 << 30)
}

fn in_sevenths(address: Int, wrote: [(Int, Int)]) -> Conflict {
  changes = wrote.map(((node, count)) => NumberChange { node, bits: (F64(count) / 7.0).bits() })
  Conflict { address, number: NumberConflict { kind: :f64, changes } }
}

// Whether it's at a cell's first byte, and lists just the nodes that changed the cell from 0.
fn is_right(conflict: Conflict) -> Bool {
  address = conflict.address / 8 * 8
  var changes =
    List.filled_by(node_count, node => NumberChange { node, bits: bits_written(node, address) })
  changes.retain(change => change.bits != 0)
  conflict == Conflict { address, number: NumberConflict { kind: :f64, changes } }
}
