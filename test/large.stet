// Runs the cluster at a real size, and on real threads, which the other tests don't get.

import dsm { Cluster }

fn main() {
  check_interleaved(node_count: 4, size: 256 << 20, page_size: 4096)
  check_interleaved(node_count: 8, size: 16 << 20, page_size: 2 << 20)
  check_interleaved(node_count: 500, size: 1 << 20, page_size: 64)
  check_conflicts(500_000)
}

// The nodes take turns word by word, so they all write every page at the same time. In each round
// a node checks the words that another wrote in the round before, and overwrites them.
fn check_interleaved(node_count: Int, size: Int, page_size: Int) {
  var cluster = Cluster.new(node_count, size, page_size)
  for round in 0..4 {
    report = cluster.run_round((edit node) => {
      for address in 8 * ((node.id + round) % node_count)..size by 8 * node_count {
        if node.read_u64(address) != word(address, round) { panic("a write was lost") }
        node.write_u64(address, word(address, round + 1))
      }
    })

    if not report.conflicts.is_empty() { panic("writes to distinct bytes conflicted") }
  }
}

// What an address holds after this many rounds.
fn word(address: Int, rounds: Int) -> u64 { u64(address * rounds) *% 0x9e37_79b9_7f4a_7c15 }

fn check_conflicts(size: Int) {
  var cluster = Cluster.new(4, size)
  report = cluster.run_round((edit node) => node.write_bytes(0, List.filled(size, u8(node.id + 1))))
  if report.conflicts.size != size { panic("a conflict is missing") }
  for address, conflict in report.conflicts.iter() {
    if conflict.address != address or conflict.changes.map(change => change.value) != [1, 2, 3, 4] {
      panic("a conflict is wrong")
    }
  }
}
