// Making a cluster, running its nodes and waiting at the barrier. tests/ has the other subjects.

import ./tests/helpers { four_nodes, get, meet, put, three_nodes }

test "a cluster knows its shape" {
  cluster = Cluster.new(3, 10_000)
  expect (cluster.node_count(), cluster.size(), cluster.page_size()) == (3, 10_000, 4096)
}

test "a cluster needs a node, and only its own nodes can run" {
  expect Cluster.new(0, 64) fails :no_nodes

  var cluster = three_nodes()
  id = each(-1, 3)
  expect get(edit cluster, id, 0, 1) fails NodeError.no_such_node(_)
}

test "a shape that's impossible, or a node that isn't there, is refused for that reason" {
  expect Cluster.new(0, 256, page_size: 64) fails :no_nodes
  expect Cluster.new(4, -1, page_size: 64) fails :negative_size
  expect Cluster.new(4, 1 << 38, page_size: 64) fails :too_large
  expect four_nodes().arrive(4) fails :no_such_node(4)
}

test "a node that has arrived waits until all the others have" {
  var cluster = three_nodes()
  put(edit cluster, 0, 5, [9])
  expect cluster.arrive(0) is none and cluster.arrive(1) is none
  expect get(edit cluster, 0, 5, 1) fails NodeError.waiting(0)
  expect cluster.arrive(1) fails :waiting(1)
  expect cluster.arrive(3) fails :no_such_node(3)
  expect get(edit cluster, 2, 5, 1) == [0]

  expect cluster.arrive(2) is not none
  for id in 0..3 { expect get(edit cluster, id, 5, 1) == [9] }
}

test "a lone node never waits, and sends nothing" {
  var cluster = Cluster.new(1, 100)
  put(edit cluster, 0, 99, [9])
  expect cluster.arrive(0) == Report {}
  expect get(edit cluster, 0, 99, 1) == [9]
}

test "a round runs every node, and ends at the barrier" {
  var cluster = three_nodes()
  _ = cluster.run_round((edit node) => node.write_bytes(node.id, [u8(10 + node.id)]))

  // Each node takes its neighbor's byte while the neighbor is overwriting it.
  report = cluster.run_round((edit node) => {
    node.write_bytes(node.id, node.read_bytes((node.id + 1) % 3, 1))
  })

  expect report.conflicts.is_empty() and get(edit cluster, each(0..3), 0, 3) == [11, 12, 10]
}

test "work that fails keeps the writes that it had made" {
  var cluster = three_nodes()
  expect cluster.run_on(1, (edit node) => {
    node.write_bytes(0, [7])
    node.write_bytes(384, [7])
  }) fails OutOfRange { .. }

  expect get(edit cluster, 1, 0, 1) == [7]
}

data Broke { id: Int }

test "the others wait for nodes that failed, and aren't run twice" {
  var cluster = three_nodes()
  expect cluster.run_round((edit node) => {
    if node.id != 1 { fail Broke { id: node.id } }
    node.write_bytes(1, [1])
  }) fails Broke { id: 0 }

  expect get(edit cluster, 1, 0, 3) fails NodeError.waiting(1)
  expect get(edit cluster, 0, 0, 3) == [0, 0, 0]

  _ = cluster.run_round((edit node) => node.write_bytes(node.id, [2]))
  expect get(edit cluster, 1, 0, 3) == [2, 1, 2]
}

test "running failed work again repeats its writes" {
  var cluster = three_nodes()
  expect cluster.run_round((edit node) => {
    if node.id != 0 { return }
    node.write_u32(0, node.read_u32(0) + 1)
    fail Broke { id: 0 }
  }) fails Broke { id: 0 }

  _ = cluster.run_round((edit node) => node.write_u32(0, node.read_u32(0) + 1))
  expect get(edit cluster, 1, 0, 1) == [2]
}

test "a cluster that's copied while a node waits goes on apart from the original" {
  var original = four_nodes()
  original.declare(0, 1, :f64, :sum)
  original.run_on(1, (edit node) => node.write_f64(0, 2.0))
  expect original.arrive(1) is none
  var copied = copy original

  original.run_on(2, (edit node) => node.write_f64(0, 3.0))
  expect meet(edit original).conflicts.is_empty()
  expect original.run_on(0, (edit node) => node.read_f64(0)) == 5.0

  expect get(edit copied, 1, 0, 8) fails NodeError.waiting(1)
  copied.run_on(2, (edit node) => node.write_f64(0, 7.0))
  expect meet(edit copied).conflicts.is_empty()
  expect copied.run_on(0, (edit node) => node.read_f64(0)) == 9.0
  expect original.run_on(0, (edit node) => node.read_f64(0)) == 5.0
}

test "failures say what was wrong" {
  expect "{NodeError.waiting(2)}" == "node 2 is waiting at the barrier"
  expect "{NodeError.no_such_node(4)}" == "there is no node 4"
  expect "{SetupError.no_nodes}" == "a cluster needs at least one node"
  expect "{SetupError.negative_size}" == "the memory's size can't be negative"
  expect "{SetupError.too_large}"
    == "the memory can have at most 2^56 bytes, in at most 4294967295 pages"
  expect "{SetupError.bad_page_size}"
    == "a page's size has to be a power of two from 64 to 1073741824"
  expect "{OutOfRange { address: -1, size: 8 }}"
    == "an access to 8 bytes at address -1 is outside the memory"
  expect "{OutOfRange { address: 0, size: 1 }}"
    == "an access to 1 byte at address 0 is outside the memory"
}
