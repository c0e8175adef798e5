// What the tests of several subjects share.

import dsm { Cluster, Conflicts, Report }

// A NaN with which a grid marks missing data, and the one that a float's NaN is stored as.
pub const marker: u64 = 0x7ff0_0000_0000_07a2
pub const standard_nan: u64 = 0x7ff8_0000_0000_0000

// Node n starts as the home of page n, which is the 64 bytes from address 64 * n.
pub fn four_nodes() -> Cluster { Cluster.new(4, 256, page_size: 64) }

// They share six pages, so node 0 starts as the home of addresses 0 to 127, node 1 of 128 to 255,
// and node 2 of the rest.
pub fn three_nodes() -> Cluster { Cluster.new(3, 6 * 64, page_size: 64) }

pub fn put(edit cluster: Cluster, id: Int, address: Int, bytes: [u8]) {
  cluster.run_on(id, (edit node) => node.write_bytes(address, bytes))
}

pub fn get(edit cluster: Cluster, id: Int, address: Int, size: Int) -> List<u8> {
  cluster.run_on(id, (edit node) => node.read_bytes(address, size))
}

// Ends the round, and checks that it would end the same way if the nodes arrived one at a time.
pub fn meet(edit cluster: Cluster) -> Report {
  var in_turn = copy cluster
  report = cluster.run_round((edit _node) => {})
  expect arrive_in_turn(edit in_turn) == report
  expect in_turn == cluster
  report
}

fn arrive_in_turn(edit cluster: Cluster) -> Report? {
  for id in reverse 0..cluster.node_count() {
    report = cluster.arrive(id) catch :waiting(_) { continue }
    if report is not none { return report }
  }

  none
}

pub fn messages(conflicts: Conflicts) -> List<Text> {
  conflicts.iter().map(conflict => "{conflict}")
}
