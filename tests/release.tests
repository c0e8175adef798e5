// Giving fetched pages back.

import dsm { Cluster, Move, OutOfRange, Report, Traffic }
import random
import ./helpers { four_nodes, get, meet, put }

fn release(edit cluster: Cluster, id: Int, address: Int, size: Int) -> Int {
  cluster.run_on(id, (edit node) => node.release(address, size))
}

// The report of a round that did nothing but fetch this many pages.
fn fetching(pages: Int) -> Report {
  Report { traffic: Traffic { fetched_pages: pages, fetched_bytes: 64 * pages } }
}

test "a fetched page is given back once, and fetched again when it's touched" {
  var cluster = four_nodes()
  _ = get(edit cluster, 0, 0, 256)
  expect release(edit cluster, 0, 0, 256) == 3
  expect release(edit cluster, 0, 0, 256) == 0
  expect get(edit cluster, 0, 200, 1) == [0]
  expect meet(edit cluster) == fetching(4)
}

test "part of a page releases it, but an empty range doesn't, and a home keeps its own" {
  var cluster = four_nodes()
  _ = get(edit cluster, 0, 0, 256)
  expect release(edit cluster, 0, 127, 2) == 2
  expect release(edit cluster, 0, 200, 0) == 0
  expect release(edit cluster, 0, 0, 64) == 0
  _ = get(edit cluster, 0, 0, 256)
  expect meet(edit cluster) == fetching(5)
}

test "releasing the rows of one page in turn fetches it again for each" {
  var cluster = Cluster.new(2, 8192, page_size: 4096)
  for address in 4096..8192 by 1024 {
    _ = get(edit cluster, 0, address, 1024)
    expect release(edit cluster, 0, address, 1024) == 1
  }

  expect meet(edit cluster)
    == Report { traffic: Traffic { fetched_pages: 4, fetched_bytes: 16_384 } }
}

test "a range that isn't wholly in the memory is refused, and nothing is given back" {
  var cluster = four_nodes()
  _ = get(edit cluster, 0, 0, 256)
  for (address, size) in [(0, 257), (-1, 1), (64, -1), (256, 1), (64, Int.max_value()), (257, 0)] {
    expect release(edit cluster, 0, address, size) fails OutOfRange { address, size }
  }

  expect release(edit cluster, 0, 256, 0) == 0
  expect release(edit cluster, 0, 0, 256) == 3
}

test "a copy from an earlier round is given back, and other nodes keep theirs" {
  var cluster = four_nodes()
  for id in 0..2 { _ = get(edit cluster, id, 200, 1) }
  expect meet(edit cluster) == fetching(2)

  expect release(edit cluster, 0, 200, 1) == 1
  for id in 0..2 { _ = get(edit cluster, id, 200, 1) }
  expect meet(edit cluster) == fetching(1)
}

test "a page is fetched again as it was at the last barrier" {
  var cluster = four_nodes()
  _ = get(edit cluster, 0, 200, 1)
  put(edit cluster, 3, 200, [9])
  expect cluster.arrive(3) is none
  expect release(edit cluster, 0, 200, 1) == 1
  expect get(edit cluster, 0, 200, 1) == [0]
  expect meet(edit cluster) == fetching(2)

  expect release(edit cluster, 0, 0, 256) == 0
  expect get(edit cluster, 0, 200, 1) == [9]
}

test "a page that has moved stays at its new home, and its old home can give it back" {
  var cluster = four_nodes()
  put(edit cluster, 0, 200, [7])
  expect meet(edit cluster).moves == [Move { page: 3, from: 3, to: 0 }]

  expect release(edit cluster, 0, 0, 256) == 0
  expect get(edit cluster, 3, 200, 1) == [7]
  expect release(edit cluster, 3, 0, 256) == 1
}

test "a page that the node has changed stays and isn't counted, so no write is lost" {
  var cluster = four_nodes()
  _ = get(edit cluster, 0, 0, 256)
  put(edit cluster, 0, 5, [6])
  put(edit cluster, 0, 200, [7])
  put(edit cluster, 3, 201, [8, 9])
  expect release(edit cluster, 0, 0, 256) == 2
  expect release(edit cluster, 0, 255, 1) == 0
  expect get(edit cluster, 0, 200, 3) == [7, 0, 0]
  expect meet(edit cluster)
    == Report { traffic: Traffic { ..fetching(3).traffic, diffs: 1, diff_bytes: 13 } }

  id = each(0..4)
  expect get(edit cluster, id, 5, 1) == [6] and get(edit cluster, id, 200, 3) == [7, 8, 9]
}

test "a page that was written but has no changes is given back, and can be written again" {
  var cluster = four_nodes()
  put(edit cluster, 0, 200, [each(0, 7)])
  put(edit cluster, 0, 200, [0])
  expect release(edit cluster, 0, 200, 1) == 1

  put(edit cluster, 0, 201, [8])
  expect meet(edit cluster).traffic == fetching(2).traffic
  expect get(edit cluster, each(0..4), 200, 2) == [0, 8]
}

test "a page stays for as long as any change is left in it, wherever that is" {
  var cluster = Cluster.new(2, 8192, page_size: 4096)
  steps: List<(List<(Int, u8)>, Int)> = [
    ([(4100, 7), (8000, 9)], 0),
    ([(4100, 0)], 0),
    ([(4098, 5), (8000, 0)], 0),
    ([(4098, 0)], 1),
  ]

  for (writes, count) in steps {
    for (address, byte) in writes { put(edit cluster, 0, address, [byte]) }
    expect release(edit cluster, 0, 4096, 1) == count
  }

  expect meet(edit cluster) == Report { traffic: Traffic { fetched_pages: 1, fetched_bytes: 4096 } }
}

test "a wide release gives back just the unchanged pages that are in its range" {
  var cluster = Cluster.new(4, 65_536, page_size: 64)
  for address in [20_000, 40_000, 60_000] { _ = get(edit cluster, 0, address, 1) }
  put(edit cluster, 0, 50_000, [7])
  expect release(edit cluster, 0, 20_032, 39_936) == 1
  expect release(edit cluster, 0, 0, 65_536) == 2
  expect meet(edit cluster) == Report { ..fetching(4), moves: [Move { page: 781, from: 3, to: 0 }] }
  expect get(edit cluster, 1, 50_000, 1) == [7]
}

test "a large page is given back exactly when its last change is put back" (seed: u32) {
  var rng = random.new(seed)
  size = 64 << rng.below(9)
  var cluster = Cluster.new(2, 2 * size, page_size: size), page = List.filled(size, u8(0))

  // A few bytes come and go. Most are at the edge of the page, or of some part of it.
  offsets = List.filled_by(3, _ => {
    step = [1, 64, 512, size][rng.below(4)]
    (step * rng.below(size) - rng.below(2)).floor_mod(size)
  })

  for _ in 0..40 {
    for _ in 0..rng.between(1, 2) {
      at = offsets[rng.below(3)]
      page[at] = u8(rng.chance(0.4))
      put(edit cluster, 0, size + at, [page[at]])
    }

    expect release(edit cluster, 0, size + rng.below(size), 1)
      == Int(offsets.all(at => page[at] == 0))
  }

  _ = meet(edit cluster)
  expect get(edit cluster, 1, size, size) == page
}
