import ./tests/helpers { four_nodes, get, meet, put, three_nodes }

test "a cluster needs a node, and only its own nodes can run" {
  expect Cluster.new(0, 64) fails :no_nodes

  var cluster = three_nodes()
  id = each(-1, 3)
  expect get(edit cluster, id, 0, 1) fails NodeError.no_such_node(_)
}

test "a node sees its own writes, across pages with different homes" {
  var cluster = three_nodes()
  put(edit cluster, 0, 126, [1, 2, 3, 4])
  expect get(edit cluster, 0, 125, 6) == [0, 1, 2, 3, 4, 0]
}

test "a write is hidden from other nodes until the barrier, even if the home made it" {
  var cluster = three_nodes()
  put(edit cluster, each(0, 1), 5, [9])
  expect get(edit cluster, 2, 5, 1) == [0]
}

test "a page is fetched once, and never by its home" {
  var cluster = three_nodes()
  for _ in 0..2 {
    _ = get(edit cluster, 0, 0, 3 * 64)
    put(edit cluster, 0, 0, List.filled(4 * 64, u8(1)))
  }

  expect cluster.memories[0].fetch_count == 2
}

test "an access that isn't wholly in the memory is refused, and changes nothing" {
  var cluster = three_nodes()
  address = each(Int.min_value(), -1, 383, 384, Int.max_value())
  expect put(edit cluster, 0, address, [1, 2]) fails OutOfRange { address, size: 2 }
  expect get(edit cluster, 0, address, 2) fails OutOfRange { address, size: 2 }
  expect get(edit cluster, 0, 0, each(-1, Int.max_value())) fails OutOfRange { .. }
  expect cluster.home_of(384) fails OutOfRange { address: 384, size: 1 }
  expect cluster == three_nodes()
}

test "work that fails keeps the writes that it had made" {
  var cluster = three_nodes()
  expect cluster.run_on(1, (edit node) => {
    node.write_bytes(0, [7])
    node.write_bytes(384, [7])
  }) fails OutOfRange { .. }

  expect get(edit cluster, 1, 0, 1) == [7]
}

test "a node that has arrived waits until all the others have" {
  var cluster = three_nodes()
  put(edit cluster, 0, 5, [9])
  expect cluster.arrive(0) is none and cluster.arrive(1) is none
  expect get(edit cluster, 0, 5, 1) fails NodeError.waiting(0)
  expect cluster.arrive(1) fails :waiting(1)
  expect cluster.arrive(3) fails :no_such_node(3)
  expect get(edit cluster, 2, 5, 1) == [0]

  expect cluster.arrive(2) is not none
  for id in 0..3 { expect get(edit cluster, id, 5, 1) == [9] }
}

test "a lone node never waits, and sends nothing" {
  var cluster = Cluster.new(1, 100)
  put(edit cluster, 0, 99, [9])
  expect cluster.arrive(0) == Report {}
  expect get(edit cluster, 0, 99, 1) == [9]
}

test "nodes write the same page, and only the lesser writers' changes are sent" {
  var cluster = three_nodes()
  put(edit cluster, 0, 0, [1])
  put(edit cluster, 1, 1, [2, 2, 2])
  put(edit cluster, 2, 4, [3, 3])
  expect meet(edit cluster) == Report {
    moves: [Move { page: 0, from: 0, to: 1 }],
    traffic: Traffic { fetched_pages: 2, fetched_bytes: 128, diffs: 2, diff_bytes: 13 + 14 },
  }

  for id in 0..3 { expect get(edit cluster, id, 0, 7) == [1, 2, 2, 2, 3, 3, 0] }
}

test "once a page has moved to its only writer, writing it costs no traffic" {
  var cluster = three_nodes()
  put(edit cluster, 2, 0, [1])
  expect meet(edit cluster).moves == [Move { page: 0, from: 0, to: 2 }]
  expect cluster.home_of(63) == 2 and cluster.home_of(64) == 0

  put(edit cluster, 2, 0, [2])
  expect meet(edit cluster) == Report {}
}

test "a copy is kept across barriers until its page changes" {
  var cluster = three_nodes()
  _ = get(edit cluster, 2, 0, 128)
  put(edit cluster, 0, 64, [1])
  expect meet(edit cluster).traffic.fetched_pages == 2
  expect get(edit cluster, 2, 63, 2) == [0, 1]
  expect meet(edit cluster).traffic.fetched_pages == 1
}

test "writing what was already there isn't a change" {
  var cluster = three_nodes()
  put(edit cluster, 0, 0, [5])
  put(edit cluster, 1, 0, List.filled(64, u8(8)))
  put(edit cluster, 1, 0, List.filled(64, u8(0)))
  expect meet(edit cluster) == Report { traffic: Traffic { fetched_pages: 1, fetched_bytes: 64 } }
  expect get(edit cluster, 1, 0, 1) == [5]
}

test "a conflict is reported by its address, and the rest of the round stands" {
  var cluster = three_nodes()
  put(edit cluster, 1, 300, [1, 7])
  put(edit cluster, 2, 300, [2, 7, 3])
  changes: List<Change> = [Change { node: 1, value: 1 }, Change { node: 2, value: 2 }]
  expect meet(edit cluster).conflicts.iter().list() == [Conflict { address: 300, changes }]
  for id in 0..3 { expect get(edit cluster, id, 300, 3) == [1, 7, 3] }
}

test "the nodes in a conflict are told of it, until the next barrier" {
  var cluster = three_nodes()
  put(edit cluster, 0, 300, [1])
  put(edit cluster, 1, 300, [2])
  put(edit cluster, 2, 301, [3])
  conflicts = meet(edit cluster).conflicts
  expect conflicts.size == 1
  expect cluster.run_on(each(0, 1), (edit node) => node.conflicts()) == conflicts
  expect cluster.run_on(2, (edit node) => node.conflicts()).is_empty()

  _ = meet(edit cluster)
  expect cluster.run_on(0, (edit node) => node.conflicts()).is_empty()
}

// This runs out of steps if each node has to look through all the others' conflicts.
test "each of many nodes can ask for its own conflicts" {
  var cluster = Cluster.new(16_384, 1 << 18)
  report = cluster.run_round((edit node) => {
    node.write_bytes(node.id / 2 * 32, List.filled(32, u8(1 + node.id % 2)))
  })

  expect report.conflicts.size == 1 << 18
  all = report.conflicts.iter().list()
  for id in 0..cluster.node_count() {
    expect cluster.run_on(id, (edit node) => node.conflicts().iter().list())
      == all.chunk(id / 2, 32)
  }
}

test "a round runs every node, and ends at the barrier" {
  var cluster = three_nodes()
  _ = cluster.run_round((edit node) => node.write_bytes(node.id, [u8(10 + node.id)]))

  // Each node takes its neighbor's byte while the neighbor is overwriting it.
  report = cluster.run_round((edit node) => {
    node.write_bytes(node.id, node.read_bytes((node.id + 1) % 3, 1))
  })

  expect report.conflicts.is_empty() and get(edit cluster, each(0..3), 0, 3) == [11, 12, 10]
}

data Broke { id: Int }

test "the others wait for nodes that failed, and aren't run twice" {
  var cluster = three_nodes()
  expect cluster.run_round((edit node) => {
    if node.id != 1 { fail Broke { id: node.id } }
    node.write_bytes(1, [1])
  }) fails Broke { id: 0 }

  expect get(edit cluster, 1, 0, 3) fails NodeError.waiting(1)
  expect get(edit cluster, 0, 0, 3) == [0, 0, 0]

  _ = cluster.run_round((edit node) => node.write_bytes(node.id, [2]))
  expect get(edit cluster, 1, 0, 3) == [2, 1, 2]
}

test "running failed work again repeats its writes" {
  var cluster = three_nodes()
  expect cluster.run_round((edit node) => {
    if node.id != 0 { return }
    node.write_u32(0, node.read_u32(0) + 1)
    fail Broke { id: 0 }
  }) fails Broke { id: 0 }

  _ = cluster.run_round((edit node) => node.write_u32(0, node.read_u32(0) + 1))
  expect get(edit cluster, 1, 0, 1) == [2]
}

test "a cluster that's copied while a node waits goes on apart from the original" {
  var original = four_nodes()
  original.declare(0, 1, :f64, :sum)
  original.run_on(1, (edit node) => node.write_f64(0, 2.0))
  expect original.arrive(1) is none
  var copied = copy original

  original.run_on(2, (edit node) => node.write_f64(0, 3.0))
  expect meet(edit original).conflicts.is_empty()
  expect original.run_on(0, (edit node) => node.read_f64(0)) == 5.0

  expect get(edit copied, 1, 0, 8) fails NodeError.waiting(1)
  copied.run_on(2, (edit node) => node.write_f64(0, 7.0))
  expect meet(edit copied).conflicts.is_empty()
  expect copied.run_on(0, (edit node) => node.read_f64(0)) == 9.0
  expect original.run_on(0, (edit node) => node.read_f64(0)) == 5.0
}

test "a cluster knows its shape" {
  cluster = Cluster.new(3, 10_000)
  expect (cluster.node_count(), cluster.size(), cluster.page_size()) == (3, 10_000, 4096)
}

test "an empty memory allows only accesses of no bytes" {
  var cluster = Cluster.new(3, 0)
  expect get(edit cluster, 1, 0, 0).is_empty()
  expect put(edit cluster, 1, 0, []) succeeds
  expect cluster.run_on(1, (edit node) => node.release(0, 0)) == 0

  expect get(edit cluster, 1, 0, 1) fails OutOfRange { address: 0, size: 1 }
  expect cluster.home_of(0) fails OutOfRange { address: 0, size: 1 }
  expect cluster.declare(0, 1, :f64, :sum) fails :out_of_range
  expect meet(edit cluster) == Report {}
}

test "a shape that's impossible, or a node that isn't there, is refused for that reason" {
  expect Cluster.new(0, 256, page_size: 64) fails :no_nodes
  expect Cluster.new(4, -1, page_size: 64) fails :negative_size
  expect Cluster.new(4, 1 << 38, page_size: 64) fails :too_large
  expect four_nodes().arrive(4) fails :no_such_node(4)
}

test "failures say what was wrong" {
  expect "{NodeError.waiting(2)}" == "node 2 is waiting at the barrier"
  expect "{NodeError.no_such_node(4)}" == "there is no node 4"
  expect "{SetupError.no_nodes}" == "a cluster needs at least one node"
  expect "{SetupError.negative_size}" == "the memory's size can't be negative"
  expect "{SetupError.too_large}"
    == "the memory can have at most 2^56 bytes, in at most 4294967295 pages"
  expect "{SetupError.bad_page_size}"
    == "a page's size has to be a power of two from 64 to 1073741824"
  expect "{OutOfRange { address: -1, size: 8 }}"
    == "an access to 8 bytes at address -1 is outside the memory"
  expect "{OutOfRange { address: 0, size: 1 }}"
    == "an access to 1 byte at address 0 is outside the memory"
}
