// The conflicts that a barrier reports to its caller, and those that each node is told of.

import dsm { Change, Cluster, Conflict }
import ./helpers { get, meet, messages, put, three_nodes }

test "a conflict is reported by its address, and the rest of the round stands" {
  var cluster = three_nodes()
  put(edit cluster, 1, 300, [1, 7])
  put(edit cluster, 2, 300, [2, 7, 3])
  changes: List<Change> = [Change { node: 1, value: 1 }, Change { node: 2, value: 2 }]
  expect meet(edit cluster).conflicts.iter().list() == [Conflict { address: 300, changes }]
  for id in 0..3 { expect get(edit cluster, id, 300, 3) == [1, 7, 3] }
}

test "nodes that change different bytes of one float blend it, with no conflict" {
  var cluster = Cluster.new(2, 200, page_size: 64)
  _ = cluster.run_round((edit node) => node.write_f64(0, 1.0))
  report = cluster.run_round((edit node) => node.write_f64(0, [1.5, -1.0][node.id]))
  expect report.conflicts.is_empty()
  expect cluster.run_on(0, (edit node) => node.read_f64(0)) == -1.5
}

test "just the nodes in a conflict are told of it, until the next barrier" {
  var cluster = three_nodes()
  put(edit cluster, 0, 300, [1])
  put(edit cluster, 1, 300, [2])
  put(edit cluster, 2, 301, [3])
  conflicts = meet(edit cluster).conflicts
  expect conflicts.size == 1
  expect cluster.run_on(each(0, 1), (edit node) => node.conflicts()) == conflicts
  expect cluster.run_on(2, (edit node) => node.conflicts()).is_empty()

  _ = meet(edit cluster)
  expect cluster.run_on(0, (edit node) => node.conflicts()).is_empty()
}

test "each node has its own conflicts until the next barrier, and a report keeps them all" {
  var cluster = Cluster.new(3, 256, page_size: 64)
  report = cluster.run_round((edit node) => match node.id {
    0 => node.write_bytes(62, [1, 2, 3, 4])
    1 => node.write_bytes(62, [5, 2, 6, 0])
    else => node.write_bytes(64, [3, 7, 8])
  })

  all: List<Text> = [
    "conflict at address 62: node 0 wrote 1, node 1 wrote 5",
    "conflict at address 64: node 0 wrote 3, node 1 wrote 6, node 2 wrote 3",
    "conflict at address 65: node 0 wrote 4, node 2 wrote 7",
  ]

  expect report.conflicts.size == 3 and messages(report.conflicts) == all
  own = List.filled_by(3, id => cluster.run_on(id, (edit node) => node.conflicts()))
  expect own.map(conflicts => conflicts.size) == [3, 2, 2]
  expect messages(own[1]) == all[..2] and messages(own[2]) == all[1..]

  expect meet(edit cluster).conflicts.is_empty()
  for id in 0..3 {
    expect cluster.run_on(id, (edit node) => node.conflicts()).is_empty()
  }

  expect messages(report.conflicts) == all

  // Nor do new conflicts on the same bytes change what was kept.
  _ = cluster.run_round((edit node) => node.write_bytes(60, [u8(10 + node.id); 8]))
  expect messages(report.conflicts) == all and messages(own[2]) == all[1..]
}

// This runs out of steps if any of these calls goes through all of the conflicts.
test "the count and the first few cost nothing for the rest" {
  size = 1 << 21
  var cluster = Cluster.new(2, size, page_size: each(4096, size))
  report = cluster.run_round((edit node) => node.write_bytes(0, List.filled(size, u8(1 + node.id))))
  for _ in 0..50_000 {
    own = cluster.run_on(1, (edit node) => node.conflicts())
    expect own.size == size and own.first_items(2)[1].address == 1
    expect report.conflicts.size == size and report.conflicts.iter().first()?.address == 0
  }
}

// This runs out of steps if each node has to look through all the others' conflicts.
test "each of many nodes can ask for its own conflicts" {
  var cluster = Cluster.new(16_384, 1 << 18)
  report = cluster.run_round((edit node) => {
    node.write_bytes(node.id / 2 * 32, List.filled(32, u8(1 + node.id % 2)))
  })

  expect report.conflicts.size == 1 << 18
  all = report.conflicts.iter().list()
  for id in 0..cluster.node_count() {
    expect cluster.run_on(id, (edit node) => node.conflicts().iter().list())
      == all.chunk(id / 2, 32)
  }
}
