// A 128 MiB grid of floats, all of which four nodes write with different values.

import dsm { Cluster, Conflict, Conflicts, Report }

const side = 4096
pub const cell_count = side * side
pub const node_count = 4

pub fn new_cluster(page_size: Int = 4096) -> Cluster {
  Cluster.new(node_count, 8 * cell_count, page_size)
}

pub fn write_from_every_node(edit cluster: Cluster) -> Report {
  cluster.run_round((edit node) => {
    for y in 0..side {
      node.write_f64s(8 * side * y, List.filled_by(side, x => cell(x, y, node.id)))
    }
  })
}

// Returns the bits that a node writes to the cell that holds an address.
pub fn bits_written(node: Int, address: Int) -> u64 {
  cell(address / 8 % side, address / 8 / side, node).bits()
}

fn cell(x: Int, y: Int, node: Int) -> F64 { F64((x * x + 7 * y) % 1013 + node) / 7.0 }

// Checks each of the conflicts, which are one node's if there's an `owner`, and returns the last.
pub fn go_through(
  conflicts: Conflicts,
  count: Int,
  owner: Int?,
  is_right: fn(Conflict) -> Bool,
) -> Conflict {
  var seen = 0, last = Conflict { address: -1 }
  for conflict in conflicts.iter() {
    if conflict.address <= last.address { panic("{conflict} is out of order") }
    if not is_right(conflict) { panic("{conflict} is wrong") }
    if owner is some(id) and not has_part(id, conflict) {
      panic("node {id} had no part in {conflict}")
    }

    seen += 1
    last = conflict
  }

  if seen != count or conflicts.size != count { panic("there should be {count} conflicts") }
  last
}

fn has_part(id: Int, conflict: Conflict) -> Bool {
  number = conflict.number else return conflict.changes.any(change => change.node == id)
  number.changes.any(change => change.node == id)
}
