// Each cell of a 1024 by 1024 grid has a sum and a max, side by side, which are declared one at a
// time. That has to take under 10 s in any order.

import dsm { Cluster }
import random
import ./helpers/usage { time_used }

const cell_count = 1 << 20

fn main() {
  addresses = List.filled_by(2 * cell_count, i => 8 * i)
  check("by field", addresses.sorted_by(address => address % 16))
  check("from the top down", addresses.reversed())

  var shuffled = addresses, rng = random.new(1)
  rng.shuffle(edit shuffled)
  check("shuffled", shuffled)
}

fn check(order: Str, addresses: [Int]) {
  start = time_used()
  var cluster = Cluster.new(4, 16 * cell_count)
  for done, address in addresses {
    cluster.declare(address, 1, :f64, if address % 16 == 0 { :sum } else { :max })
    if done % 4096 == 0 and time_used() - start > 10s { panic("{order}: only {done} in 10 s") }
  }

  report = cluster.run_round((edit node) => {
    for cell in 0..cell_count { node.write_f64s(16 * cell, [1.0, F64(node.id + 1)]) }
  })

  if not report.conflicts.is_empty() { panic("{order}: there's a conflict") }
  _ = cluster.run_round((edit node) => {
    for address in 0..16 * cell_count by 8 {
      if node.read_f64(address) != 4.0 { panic("{order}: the number at {address} is wrong") }
    }
  })

  if time_used() - start > 10s { panic("{order}: it took {time_used() - start}") }
}
