// Nodes fill a 256 MiB grid that's on one or two pages, and release each row after writing it. That
// has to take under 5 s for each node that runs.

import dsm { Cluster, Node, Traffic }
import ./helpers/usage { time_used }

const width = 4096
const height = 8192
const row_size = 8 * width
const size = height * row_size

fn main() {
  in_bands()
  from_the_last_row()
  putting_back()
}

fn in_bands() {
  start = time_used()
  var cluster = Cluster.new(4, size, page_size: size)
  report = cluster.run_round((edit node) => {
    for y in 2048 * node.id..2048 * (node.id + 1) { write_row(edit node, y, 1.5, 0) }
  })

  expected = Traffic { fetched_pages: 3, fetched_bytes: 3 * size, diffs: 3, diff_bytes: 88_080_384 }
  if report.traffic != expected or not report.conflicts.is_empty() { panic("the bands are wrong") }
  if time_used() - start > 4 * 5s { panic("the bands took too long") }
}

fn from_the_last_row() {
  start = time_used()
  var cluster = Cluster.new(2, size, page_size: size / 2)
  report = cluster.run_round((edit node) => {
    if node.id != 0 { return }
    for y in reverse 0..height { write_row(edit node, y, 1.5, 0) }
  })

  if report.traffic != (Traffic { fetched_pages: 1, fetched_bytes: size / 2 }) {
    panic("going down, the traffic is wrong")
  }

  if time_used() - start > 5s { panic("going down took too long") }
}

// The page is given back with its last changed row.
fn putting_back() {
  start = time_used()
  var cluster = Cluster.new(2, size, page_size: size)
  cluster.run_on(1, (edit node) => {
    for y in 0..height { write_row(edit node, y, 1.5, 0) }
    for y in 0..height { write_row(edit node, y, 0.0, Int(y == height - 1)) }
  })

  if time_used() - start > 5s { panic("putting the rows back took too long") }
}

// Writes a row and releases it, which should give back `count` pages.
fn write_row(edit node: Node, y: Int, value: F64, count: Int) {
  node.write_f64s(y * row_size, [value; width])
  if node.release(y * row_size, row_size) != count { panic("row {y} gave back the wrong count") }
}
