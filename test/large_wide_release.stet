// Sixteen nodes each scan 256 MiB in pages of 64 bytes, and release the whole memory after each
// row. That has to take under 10 s on four cores.

import dsm { Cluster, Node }
import ./usage { time_used }

const width = 4096
const height = 8192
const row_size = 8 * width

fn main() {
  var cluster = Cluster.new(16, height * row_size, page_size: 64)
  _ = cluster.run_round((edit node) => {
    for y in 512 * node.id..512 * (node.id + 1) {
      node.write_f64s(y * row_size, List.filled(width, F64(y + 1)))
    }
  })

  report = cluster.run_round((edit node) => scan(edit node))
  if report.traffic.fetched_pages != 62_914_560 { panic("the traffic was {report.traffic}") }
  if time_used() > 4 * 10s { panic("the scan took too long") }
}

fn scan(edit node: Node) {
  var row = List.filled(width, 0.0), total = 0.0, given_back = 0
  for y in 0..height {
    node.read_f64s(y * row_size, edit row)
    for cell in row { total += cell }
    given_back += node.release(0, height * row_size)
  }

  if total != 137_455_730_688.0 { panic("node {node.id} got {total}") }
  if given_back != 3_932_160 { panic("node {node.id} gave back {given_back} pages") }
}
