// Sixteen nodes each scan a whole 256 MiB grid at the same time, and release each row when they're
// done with it. That has to fit in 512 MiB.

import ./helpers/scanned_grid { band_height, row_size, scan }
import ./helpers/usage { check_peak_is_under }

fn main() {
  var cluster = scanned_grid.filled_cluster(page_size: 4096)
  for writes_back in [false, true] {
    report = cluster.run_round((edit node) => {
      scan(edit node, page_count: 61_440, (edit reader, y, row) => {
        // Writing a fetched row back makes drafts that have no changes, and those have to go too.
        if writes_back and y / band_height != reader.id { reader.write_f64s(y * row_size, row) }
        reader.release(y * row_size, row_size)
      })
    })

    if report.traffic.fetched_pages != 983_040 { panic("the traffic was {report.traffic}") }
  }

  check_peak_is_under(512 << 20)
}
