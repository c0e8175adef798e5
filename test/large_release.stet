// Sixteen nodes each scan a whole 256 MiB grid at the same time, and release each row when they're
// done with it. That has to fit in 512 MiB.

import dsm { Cluster, Node }
import unix

const width = 4096
const height = 8192
const row_size = 8 * width

fn main() {
  var cluster = Cluster.new(16, height * row_size)
  _ = cluster.run_round((edit node) => {
    for y in 512 * node.id..512 * (node.id + 1) {
      node.write_f64s(y * row_size, List.filled(width, F64(y + 1)))
    }
  })

  for writes_back in [false, true] {
    report = cluster.run_round((edit node) => scan(edit node, writes_back))
    if report.traffic.fetched_pages != 983_040 { panic("the traffic was {report.traffic}") }
  }

  :ok(_, _, peak) = Process.resource_usage() else panic("the peak memory isn't known")
  if peak >= 512 << 20 { panic("the program peaked at {peak >> 20} MiB") }
}

// Writing a fetched row back makes drafts that have no changes, and those have to go too.
fn scan(edit node: Node, writes_back: Bool) {
  var row = List.filled(width, 0.0), total = 0.0, given_back = 0
  for y in 0..height {
    node.read_f64s(y * row_size, edit row)
    for cell in row { total += cell }
    if writes_back and y / 512 != node.id { node.write_f64s(y * row_size, row) }
    given_back += node.release(y * row_size, row_size)
  }

  if total != 137_455_730_688.0 { panic("node {node.id} got {total}") }
  if given_back != 61_440 { panic("node {node.id} gave back {given_back} pages") }
}
