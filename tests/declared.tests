// Declaring numbers, and how a barrier settles them.

import dsm { Cluster, Kind, Move, NumberChange, NumberConflict, Report, Rule, Traffic }
import random
import ./helpers { four_nodes, get, marker, meet, messages, put, standard_nan }

// Returns a cluster with a number at address 0, which has these bits.
fn holding(kind: Kind, rule: Rule, bits: u64) -> Cluster {
  var cluster = four_nodes()
  cluster.declare(0, 1, kind, rule)
  _ = write(edit cluster, kind, [(0, bits)])
  cluster
}

// Each of these nodes writes its bits at address 0, and then all meet.
fn write(edit cluster: Cluster, kind: Kind, writes: [(Int, u64)]) -> Report {
  cluster.run_round((edit node) => {
    for (id, bits) in writes {
      if id == node.id { node.write_bytes(0, bits.le_bytes()[..kind.width]) }
    }
  })
}

fn floats(writes: [(Int, F64)]) -> List<(Int, u64)> {
  writes.map(((id, value)) => (id, value.bits()))
}

fn expect_everywhere(edit cluster: Cluster, bits: u64) {
  for id in 0..4 {
    expect cluster.run_on(id, (edit node) => node.read_u64(0)) == bits
  }
}

// Checks what these writes leave in a number that held `was`, and that there's no conflict.
fn expect_settled(kind: Kind, rule: Rule, was: u64, writes: [(Int, u64)], expected: u64) {
  var cluster = holding(kind, rule, was)
  expect write(edit cluster, kind, writes).conflicts.is_empty()
  expect_everywhere(edit cluster, expected)
}

fn own_messages(edit cluster: Cluster, id: Int) -> List<Text> {
  cluster.run_on(id, (edit node) => messages(node.conflicts()))
}

test "a single number keeps the first changer's whole value, and is one conflict" {
  var cluster = holding(:f64, :single, (1.0).bits())
  report = write(edit cluster, :f64, floats([(1, 1.5), (2, 1.03125)]))
  expect_everywhere(edit cluster, (1.5).bits())

  all: List<Text> = ["conflict at address 0: node 1 wrote 1.5, node 2 wrote 1.03125"]
  expect messages(report.conflicts) == all
  expect own_messages(edit cluster, each(1, 2)) == all
  expect own_messages(edit cluster, each(0, 3)).is_empty()

  expect_settled(:f64, :single, (1.0).bits(), floats([(1, 1.5), (2, 1.5)]), (1.5).bits())
}

test "an undeclared number still blends" {
  var cluster = four_nodes()
  _ = write(edit cluster, :f64, floats([(0, 1.0)]))
  expect write(edit cluster, :f64, floats([(1, 1.5), (2, 1.03125)])).conflicts.is_empty()
  expect_everywhere(edit cluster, (1.53125).bits())
}

test "every node adds to a total, and one resets it" {
  var cluster = holding(:f64, :sum, 0)
  for was in [0.0, 20.0] {
    report = cluster.run_round((edit node) => {
      node.write_f64(0, node.read_f64(0) + 5.0)
      expect node.read_f64(0) == was + 5.0
    })

    expect report.conflicts.is_empty()
    expect_everywhere(edit cluster, (was + 20.0).bits())
  }

  expect write(edit cluster, :f64, floats([(2, 0.0)])).conflicts.is_empty()
  expect_everywhere(edit cluster, 0)
}

test "two nodes that both reset a total each take it away" {
  expect_settled(:f64, :sum, (40.0).bits(), floats([(1, 0.0), (2, 0.0)]), (-40.0).bits())
}

test "a sum that cancels out still moves its page and sends its diff" {
  var cluster = holding(:u64, :sum, 10)
  expect write(edit cluster, :u64, [(1, 15), (2, 5)]) == Report {
    moves: [Move { page: 0, from: 0, to: 1 }],
    traffic: Traffic { fetched_pages: 2, fetched_bytes: 128, diffs: 1, diff_bytes: 13 },
  }

  expect_everywhere(edit cluster, 10)
}

test "a sum of integers carries between its bytes, and wraps" {
  expect_settled(:u32, :sum, 0, [(0, 200), (1, 200)], 400)
  expect_settled(:u32, :sum, 4_294_967_290, List.filled_by(4, id => (id, u64(4_294_967_293))), 6)
}

test "a sum of floats goes in node order, whatever the order of arrival" {
  var cluster = holding(:f64, :sum, 0), late: List<Int> = [0, 1, 2, 3]
  for position in [each(0..4), each(0..3), each(0..2), 0] {
    id = late.remove(position)
    if id < 3 {
      cluster.run_on(id, (edit node) => node.write_f64(0, [1e16, 1.0, -1e16][id]))
    }

    if cluster.arrive(id) is some(report) { expect report.conflicts.is_empty() }
  }

  expect_everywhere(edit cluster, 0)
}

fn f32_bits(value: F32) -> u64 { value.bits() }

test "a sum rounds to its own width, and takes a lone changer's value exactly" {
  (large, one) = (f32_bits(16_777_216.0), f32_bits(1.0))
  expect_settled(:f32, :sum, 0, [(0, large), (1, one), (2, one)], large)
  expect_settled(:f64, :sum, (1e16).bits(), floats([(3, 0.1)]), (0.1).bits())
}

test "a min or a max is of the changers' values alone" {
  writes = floats([(0, 12.0), (1, 25.5), (3, -40.0)])
  expect_settled(:f64, :max, (30.0).bits(), writes, (25.5).bits())
  expect_settled(:f64, :min, (30.0).bits(), writes, (-40.0).bits())
  expect_settled(:u64, :max, 0, [(0, 1), (1, 1 << 63)], 1 << 63)
  expect_settled(:f32, :min, f32_bits(1.0), [(1, f32_bits(0.0)), (2, f32_bits(-0.0))], 0)
}

test "missing data is settled and reported as a single number is" {
  (rule, was, first) = each((Rule.sum, marker, (2.0).bits()), (Rule.max, (1.0).bits(), marker))
  var cluster = holding(:f64, rule, was)
  conflicts = write(edit cluster, :f64, [(1, first), (2, (3.0).bits())]).conflicts
  expect_everywhere(edit cluster, first)
  expect conflicts.size == 1
  expect conflicts.first_items(1)[0].number == NumberConflict {
    kind: :f64,
    changes: [NumberChange { node: 1, bits: first }, NumberChange { node: 2, bits: (3.0).bits() }],
  }
}

test "only a NaN marks missing data, so a sum treats -9999.0 as any other value" {
  expect_settled(:f64, :sum, (-9999.0).bits(), floats([(1, 2.0), (2, 3.0)]), (10_004.0).bits())
}

test "adding to a missing sum isn't a change, so that part is left out with no conflict" {
  var cluster = holding(:f64, :sum, marker)
  cluster.run_on(1, (edit node) => node.write_f64(0, node.read_f64(0) + 2.0))
  expect write(edit cluster, :f64, floats([(2, 3.0)])).conflicts.is_empty()
  expect_everywhere(edit cluster, (3.0).bits())
}

test "a marker that's written as an integer conflicts with the same one written as a float" {
  var cluster = holding(:f64, :single, 0)
  report = cluster.run_round((edit node) => {
    if node.id == 1 { node.write_u64(0, marker) }
    if node.id == 2 { node.write_f64(0, F64.from_bits(marker)) }
  })

  expect_everywhere(edit cluster, marker)
  expect messages(report.conflicts) == ["conflict at address 0: node 1 wrote NaN, node 2 wrote NaN"]
  expect report.conflicts.first_items(1)[0].number == NumberConflict {
    kind: :f64,
    changes: [NumberChange { node: 1, bits: marker }, NumberChange { node: 2, bits: standard_nan }],
  }
}

test "equal parts of a sum that wasn't finite are reported, to the caller and both nodes" {
  var cluster = holding(:f64, :sum, each(marker, F64.infinity().bits()))
  report = write(edit cluster, :f64, floats([(1, 2.0), (2, 2.0)]))
  expect_everywhere(edit cluster, (2.0).bits())

  all: List<Text> = ["conflict at address 0: node 1 wrote 2, node 2 wrote 2"]
  expect report.conflicts.size == 1 and messages(report.conflicts) == all
  expect own_messages(edit cluster, each(1, 2)) == all
  expect own_messages(edit cluster, each(0, 3)).is_empty()
}

test "a number that wasn't finite has no conflict if no part of a sum is lost" {
  (was, two) = (each(marker, F64.infinity().bits()), (2.0).bits())
  expect_settled(:f64, :sum, was, [(1, two)], two)
  expect_settled(:f64, each(Rule.max, Rule.min, Rule.single), was, [(1, two), (2, two)], two)
}

test "nodes that all mark a sum as missing don't conflict" {
  was = each(1.0, F64.infinity())
  expect_settled(:f64, :sum, was.bits(), [(1, marker), (2, marker)], marker)
}

test "infinities that cancel give the standard NaN" {
  writes = floats([(0, F64.infinity()), (1, -F64.infinity())])
  expect_settled(:f64, :sum, 0, writes, standard_nan)
}

test "a declaration covers the round's earlier writes, and leaves the bytes beside it alone" {
  var cluster = four_nodes()
  put(edit cluster, 1, 63, [7, 1])
  put(edit cluster, 2, 63, [9])
  put(edit cluster, 2, 68, [5])
  put(edit cluster, 3, 65, [2, 0, 0, 4])
  expect cluster.arrive(3) is none
  cluster.declare(64, 1, :u32, :single)
  report = meet(edit cluster)

  expect get(edit cluster, each(0..4), 63, 6) == [7, 1, 0, 0, 0, 5]
  all: List<Text> = [
    "conflict at address 63: node 1 wrote 7, node 2 wrote 9",
    "conflict at address 64: node 1 wrote 1, node 3 wrote 512",
    "conflict at address 68: node 2 wrote 5, node 3 wrote 4",
  ]

  expect report.conflicts.size == 3 and messages(report.conflicts) == all
  expect own_messages(edit cluster, 3) == all[1..]
  expect report.moves == [Move { page: 0, from: 0, to: 1 }, Move { page: 1, from: 1, to: 3 }]
  expect report.traffic
    == Traffic { fetched_pages: 4, fetched_bytes: 256, diffs: 3, diff_bytes: 39 }
}

test "a refused declaration says why, and changes nothing" {
  var cluster = four_nodes()
  cluster.declare(56, 10, :f64, :single)
  before = copy cluster
  expect cluster.declare(3, 0, :f64, :single) fails :no_numbers
  expect cluster.declare(252, 1, :u64, :single) fails :misaligned(8)
  expect cluster.declare(248, 2, :u64, :single) fails :out_of_range
  expect cluster.declare(-8, 1, :u64, :single) fails :out_of_range
  expect cluster.declare(0, 1 << 61, :u64, :single) fails :out_of_range
  expect cluster.declare(132, 1, :u32, :single) fails :overlaps(56)
  expect cluster.declare(56, 10, :f64, :single) fails :overlaps(56)
  expect cluster == before

  cluster.declare(52, 1, :u32, :sum)
  cluster.declare(136, 1, :f32, :min)
  cluster.declare(248, 1, :u64, :max)
  expect meet(edit cluster) == Report {}
}

test "an overlap names the lowest declaration in the way, though it was made later" {
  var cluster = four_nodes()
  for address in [32, 16] { cluster.declare(address, 1, :f64, :sum) }
  expect cluster.declare(8, 4, :f64, :sum) fails :overlaps(16)
  for address in [24, 8] { expect cluster.declare(address, 1, :f64, :sum) succeeds }
}

// This doesn't use the plain version, so it can't share a mistake about the rules.
test "declaring changes nothing outside its range, nor the homes or the traffic" (seed: u32) {
  var rng = random.new(seed)
  (kind, count) = (Kind.all[rng.below(4)], rng.between(1, 12))
  start = kind.width * rng.below(256 / kind.width - count)
  end = start + count * kind.width
  var clusters = [four_nodes(), four_nodes()]
  clusters[0].declare(start, count, kind, Rule.all[rng.below(4)])

  writes = List.filled_by(4, _ => List.filled_by(256, _ => u8(rng.below(2) * rng.below(3))))
  outside = List.filled_by(2, i => {
    report = clusters[i].run_round((edit node) => node.write_bytes(0, writes[node.id]))
    bytes = get(edit clusters[i], 0, 0, 256)
    conflicts = report.conflicts.iter().filter(conflict => not start <= conflict.address < end)
    (concat([bytes[..start], bytes[end..]]), conflicts, report.moves, report.traffic)
  })

  expect outside[0] == outside[1]
}
