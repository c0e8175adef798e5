// Three nodes share six pages, so node 0 starts as the home of addresses 0 to 127, node 1 of 128 to
// 255, and node 2 of the rest.
fn small_cluster() -> Cluster { Cluster.new(3, 6 * 64, page_size: 64) }

fn Cluster.put(edit self, id: Int, address: Int, bytes: [u8]) {
  @run_on(id, (edit node) => node.write_bytes(address, bytes))
}

fn Cluster.get(edit self, id: Int, address: Int, size: Int) -> List<u8> {
  @run_on(id, (edit node) => node.read_bytes(address, size))
}

test "a cluster needs a node, and only its own nodes can run" {
  expect Cluster.new(0, 64) fails :no_nodes

  var cluster = small_cluster()
  id = each(-1, 3)
  expect cluster.get(id, 0, 1) fails NodeError.no_such_node(_)
}

test "a node sees its own writes, across pages with different homes" {
  var cluster = small_cluster()
  cluster.put(0, 126, [1, 2, 3, 4])
  expect cluster.get(0, 125, 6) == [0, 1, 2, 3, 4, 0]
}

test "a write is hidden from other nodes until the barrier, even if the home made it" {
  var cluster = small_cluster()
  cluster.put(each(0, 1), 5, [9])
  expect cluster.get(2, 5, 1) == [0]
}

test "a page is fetched once, and never by its home" {
  var cluster = small_cluster()
  for _ in 0..2 {
    _ = cluster.get(0, 0, 3 * 64)
    cluster.put(0, 0, List.filled(4 * 64, u8(1)))
  }

  expect cluster.memories[0].faults == 2
}

test "an access that isn't wholly in the memory is refused, and changes nothing" {
  var cluster = small_cluster()
  address = each(Int.min_value(), -1, 383, 384, Int.max_value())
  expect cluster.put(0, address, [1, 2]) fails OutOfRange { address, size: 2 }
  expect cluster.get(0, address, 2) fails OutOfRange { address, size: 2 }
  expect cluster.get(0, 0, each(-1, Int.max_value())) fails OutOfRange { .. }
  expect cluster.home_of(384) fails OutOfRange { address: 384, size: 1 }
  expect cluster == small_cluster()
}

test "work that fails keeps the writes that it had made" {
  var cluster = small_cluster()
  expect cluster.run_on(1, (edit node) => {
    node.write_bytes(0, [7])
    node.write_bytes(384, [7])
  }) fails OutOfRange { .. }

  expect cluster.get(1, 0, 1) == [7]
}
