// What each node sees of the memory, what it fetches and sends, and where the homes go.

import dsm { Cluster, Move, OutOfRange, Report, Traffic }
import random
import ./helpers { get, meet, put, three_nodes }

test "a node sees its own writes, across pages with different homes" {
  var cluster = three_nodes()
  put(edit cluster, 0, 126, [1, 2, 3, 4])
  expect get(edit cluster, 0, 125, 6) == [0, 1, 2, 3, 4, 0]
}

test "a write is hidden from other nodes until the barrier, even if the home made it" {
  var cluster = three_nodes()
  put(edit cluster, each(0, 1), 5, [9])
  expect get(edit cluster, 2, 5, 1) == [0]
}

// This doesn't use the plain version, so it can't share a mistake about the rules.
test "no write is lost when every byte has its own writer" (seed: u32) {
  var rng = random.new(seed)
  (node_count, size) = (rng.between(1, 5), rng.between(1, 400))
  var cluster = Cluster.new(node_count, size, page_size: 128)
  for _ in 0..4 {
    wanted = rng.bytes(size)
    writers = List.filled_by(size, _ => rng.below(node_count))
    report = cluster.run_round((edit node) => {
      for address, writer in writers {
        if writer == node.id { node.write_bytes(address, [wanted[address]]) }
      }
    })

    expect report.conflicts.is_empty()
    for id in 0..node_count {
      expect cluster.run_on(id, (edit node) => node.read_bytes(0, size)) == wanted
    }
  }
}

test "an access that isn't wholly in the memory is refused, and changes nothing" {
  var cluster = three_nodes()
  address = each(Int.min_value(), -1, 383, 384, Int.max_value())
  expect put(edit cluster, 0, address, [1, 2]) fails OutOfRange { address, size: 2 }
  expect get(edit cluster, 0, address, 2) fails OutOfRange { address, size: 2 }
  expect get(edit cluster, 0, 0, each(-1, Int.max_value())) fails OutOfRange { .. }
  expect cluster.home_of(384) fails OutOfRange { address: 384, size: 1 }
  expect cluster == three_nodes()
}

test "an empty memory allows only accesses of no bytes" {
  var cluster = Cluster.new(3, 0)
  expect get(edit cluster, 1, 0, 0).is_empty()
  expect put(edit cluster, 1, 0, []) succeeds
  expect cluster.run_on(1, (edit node) => node.release(0, 0)) == 0

  expect get(edit cluster, 1, 0, 1) fails OutOfRange { address: 0, size: 1 }
  expect cluster.home_of(0) fails OutOfRange { address: 0, size: 1 }
  expect cluster.declare(0, 1, :f64, :sum) fails :out_of_range
  expect meet(edit cluster) == Report {}
}

test "a page is fetched once, and never by its home" {
  var cluster = three_nodes()
  for _ in 0..2 {
    _ = get(edit cluster, 0, 0, 3 * 64)
    put(edit cluster, 0, 0, List.filled(4 * 64, u8(1)))
  }

  expect meet(edit cluster).traffic.fetched_pages == 2
}

test "a copy is kept across barriers until its page changes" {
  var cluster = three_nodes()
  _ = get(edit cluster, 2, 0, 128)
  put(edit cluster, 0, 64, [1])
  expect meet(edit cluster).traffic.fetched_pages == 2
  expect get(edit cluster, 2, 63, 2) == [0, 1]
  expect meet(edit cluster).traffic.fetched_pages == 1
}

test "nodes write the same page, and only the lesser writers' changes are sent" {
  var cluster = three_nodes()
  put(edit cluster, 0, 0, [1])
  put(edit cluster, 1, 1, [2, 2, 2])
  put(edit cluster, 2, 4, [3, 3])
  expect meet(edit cluster) == Report {
    moves: [Move { page: 0, from: 0, to: 1 }],
    traffic: Traffic { fetched_pages: 2, fetched_bytes: 128, diffs: 2, diff_bytes: 13 + 14 },
  }

  for id in 0..3 { expect get(edit cluster, id, 0, 7) == [1, 2, 2, 2, 3, 3, 0] }
}

test "once a page has moved to its only writer, writing it costs no traffic" {
  var cluster = three_nodes()
  put(edit cluster, 2, 0, [1])
  expect meet(edit cluster).moves == [Move { page: 0, from: 0, to: 2 }]
  expect cluster.home_of(63) == 2 and cluster.home_of(64) == 0

  put(edit cluster, 2, 0, [2])
  expect meet(edit cluster) == Report {}
}

test "writing what was already there isn't a change" {
  var cluster = three_nodes()
  put(edit cluster, 0, 0, [5])
  put(edit cluster, 1, 0, List.filled(64, u8(8)))
  put(edit cluster, 1, 0, List.filled(64, u8(0)))
  expect meet(edit cluster) == Report { traffic: Traffic { fetched_pages: 1, fetched_bytes: 64 } }
  expect get(edit cluster, 1, 0, 1) == [5]
}
