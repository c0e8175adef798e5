// A 256 MiB grid of floats, of which sixteen nodes each fill a band, and then each scan the whole.

import dsm { Cluster, Node }

const width = 4096
const height = 8192
const node_count = 16
pub const band_height = height / node_count
pub const row_size = 8 * width
pub const size = height * row_size

// Each node is the home of its own band.
pub fn filled_cluster(page_size: Int) -> Cluster {
  var cluster = Cluster.new(node_count, size, page_size)
  _ = cluster.run_round((edit node) => {
    for y in band_height * node.id..band_height * (node.id + 1) {
      node.write_f64s(y * row_size, List.filled(width, F64(y + 1)))
    }
  })

  cluster
}

// Adds up the grid, and passes each row and its number to `release_row`. That returns how many
// pages it gave back, which should come to `page_count` in all.
pub fn scan<E>(
  edit node: Node,
  page_count: Int,
  release_row: fn(edit Node, Int, [F64]) -> Int fails E,
) {
  var row = List.filled(width, 0.0), total = 0.0, given_back = 0
  for y in 0..height {
    node.read_f64s(y * row_size, edit row)
    for cell in row { total += cell }
    given_back += release_row(edit node, y, row)
  }

  if total != 137_455_730_688.0 { panic("node {node.id} got {total}") }
  if given_back != page_count { panic("node {node.id} gave back {given_back} pages") }
}
