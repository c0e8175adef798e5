// Runs a monsoon model on four nodes, draws the result, and then makes two nodes conflict.

import dsm { Cluster }
import ./monsoon { Grid }

const grid = Grid { width: 72, height: 18 }
const step_count = 80
const shades = " .:-=+*#%@"

fn main() {
  var cluster = Cluster.new(node_count: 4, size: grid.memory_size(), page_size: 1024)

  Console.print("step  homes moved  pages fetched  diff bytes")
  for step in 1..=step_count {
    report = grid.step(edit cluster, step - 1)
    for conflict in report.conflicts.iter() { Log.line("{conflict}") }
    if step <= 2 or step % 10 == 0 {
      cells = [
        cell(step, 4),
        cell(report.moves.size, 13),
        cell(report.traffic.fetched_pages, 15),
        cell(report.traffic.diff_bytes, 12),
      ]

      Console.print(cells.join(""))
    }
  }

  Console.print("\nMoisture, as node 0 sees it:")
  cluster.run_on(0, (edit node) => {
    var row = List.filled(grid.width, 0.0)
    for y in 0..grid.height {
      node.read_f64s(grid.row_address(step_count, y), edit row)
      Console.print("|{row.map(shade).join("")}|")
    }
  })

  Console.print("\nNodes 1 and 2 both write the first byte:")
  report = cluster.run_round((edit node) => {
    if node.id is 1 | 2 { node.write_bytes(0, [u8(10 * node.id)]) }
  })

  for conflict in report.conflicts.iter() { Console.print("{conflict}") }
}

fn cell(number: Int, width: Int) -> Text { "{number}".pad_start(width) }

fn shade(moisture: F64) -> Text {
  level = (moisture * F64(shades.size)).to_int_clamped(0, shades.size - 1)
  "{Char(shades[level])}"
}
