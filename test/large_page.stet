// On a page of 1 GiB, a smaller memory has to cost only what it would on a page that just holds it.

import dsm { Cluster }
import ./helpers/full_grid
import ./helpers/usage { check_peak_is_under }

const page_size = 1 << 30

fn main() {
  update_two_numbers()
  check_peak_is_under(64 << 20)

  conflict_everywhere()
  check_peak_is_under(4 << 30)
}

fn update_two_numbers() {
  var cluster = Cluster.new(4, 1 << 20, page_size)
  cluster.declare(0, 1, :f64, :sum)
  cluster.declare(8, 1, :f64, :max)
  for _ in 0..2 {
    report = cluster.run_round((edit node) => {
      node.write_f64(0, node.read_f64(0) + 5.0)
      node.write_f64(8, max(node.read_f64(8), F64(10 + node.id)))
    })

    if not report.conflicts.is_empty() { panic("there's a conflict") }
    if report.traffic.fetched_pages != 3 or report.traffic.fetched_bytes != 3_221_225_472 {
      panic("the traffic was {report.traffic}")
    }
  }

  if cluster.run_on(0, (edit node) => (node.read_f64(0), node.read_f64(8))) != (40.0, 13.0) {
    panic("the numbers are wrong")
  }

  if cluster.page_size() != page_size { panic("the page size is {cluster.page_size()}") }
}

fn conflict_everywhere() {
  var cluster = full_grid.new_cluster(page_size)
  report = full_grid.write_from_every_node(edit cluster)
  if report.conflicts.size != 104_920_365 { panic("there are {report.conflicts.size} conflicts") }
}
