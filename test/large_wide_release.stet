// Sixteen nodes each scan 256 MiB in pages of 64 bytes, and release the whole memory after each
// row. That has to take under 10 s on four cores.

import ./helpers/scanned_grid { scan, size }
import ./helpers/usage { time_used }

fn main() {
  var cluster = scanned_grid.filled_cluster(page_size: 64)
  report = cluster.run_round((edit node) => {
    scan(edit node, page_count: 3_932_160, (edit reader, _, _) => reader.release(0, size))
  })

  if report.traffic.fetched_pages != 62_914_560 { panic("the traffic was {report.traffic}") }
  if time_used() > 4 * 10s { panic("the scan took too long") }
}
