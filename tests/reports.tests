import dsm { Cluster, Conflicts }
import ./helpers { meet, messages }

test "each node has its own conflicts until the next barrier, and a report keeps them all" {
  var cluster = Cluster.new(3, 256, page_size: 64)
  report = cluster.run_round((edit node) => match node.id {
    0 => node.write_bytes(62, [1, 2, 3, 4])
    1 => node.write_bytes(62, [5, 2, 6, 0])
    else => node.write_bytes(64, [3, 7, 8])
  })

  all: List<Text> = [
    "conflict at address 62: node 0 wrote 1, node 1 wrote 5",
    "conflict at address 64: node 0 wrote 3, node 1 wrote 6, node 2 wrote 3",
    "conflict at address 65: node 0 wrote 4, node 2 wrote 7",
  ]

  expect report.conflicts.size == 3 and messages(report.conflicts) == all
  own = List.filled_by(3, id => cluster.run_on(id, (edit node) => node.conflicts()))
  expect own.map(conflicts => conflicts.size) == [3, 2, 2]
  expect messages(own[1]) == all[..2] and messages(own[2]) == all[1..]

  expect meet(edit cluster).conflicts.is_empty()
  for id in 0..3 {
    expect cluster.run_on(id, (edit node) => node.conflicts()).is_empty()
  }

  expect messages(report.conflicts) == all

  // Nor do new conflicts on the same bytes change what was kept.
  _ = cluster.run_round((edit node) => node.write_bytes(60, [u8(10 + node.id); 8]))
  expect messages(report.conflicts) == all and messages(own[2]) == all[1..]
}

// This runs out of steps if any of these calls goes through all of the conflicts.
test "the count and the first few cost nothing for the rest" {
  size = 1 << 21
  var cluster = Cluster.new(2, size, page_size: each(4096, size))
  report = cluster.run_round((edit node) => node.write_bytes(0, List.filled(size, u8(1 + node.id))))
  for _ in 0..50_000 {
    own = cluster.run_on(1, (edit node) => node.conflicts())
    expect own.size == size and own.first_items(2)[1].address == 1
    expect report.conflicts.size == size and report.conflicts.iter().first()?.address == 0
  }
}
