// The order in which separate ranges were declared makes no difference to any answer.

import dsm { Cluster, DeclareError, Kind, Rule }
import random { Rng }
import ./plain { Plain, Report }
import ./plain_numbers { Declared }

// There's room for about 1,500 ranges, which is more than the package keeps in one piece.
const size = 32_768

data Range { address: Int, count: Int, number: Declared }

fn any_range(address: Int, edit rng: Rng) -> Range {
  number = Declared { kind: Kind.all[rng.below(4)], rule: Rule.all[rng.below(4)] }
  Range { address: address.round_up(number.width()), count: rng.between(1, 4), number }
}

// Some of them touch, and some have a gap between them.
fn separate_ranges(edit rng: Rng) -> List<Range> {
  var ranges = List<Range>(), end = 0
  while end < size - 64 {
    range = any_range(end + 4 * rng.below(3), edit rng)
    end = range.address + range.count * range.number.width()
    ranges.push(range)
  }

  ranges
}

fn Range.declare(self, edit cluster: Cluster) -> DeclareError? {
  cluster.declare(@address, @count, @number.kind, @number.rule) catch why { return why }
  none
}

test "ranges in any order give the refusals, values and report that address order does" (
  seed: u32,
) {
  set_time_limit(120s)
  var rng = random.new(seed)
  page_size = [64, 4096, size][rng.below(3)]
  var cluster = Cluster.new(2, size, page_size), plain = Plain.new(2, size, page_size)
  var ranges = separate_ranges(edit rng)
  for range in ranges {
    expect plain.declare(range.address, range.count, range.number) is none
  }

  if rng.chance(0.25) { ranges.reverse() } else { rng.shuffle(edit ranges) }
  for range in ranges { expect range.declare(edit cluster) is none }

  for _ in 0..300 {
    range = any_range(rng.below(size), edit rng)
    expect range.declare(edit cluster) == plain.declare(range.address, range.count, range.number)
  }

  writes = List.filled_by(2, _ => rng.bytes(size))
  for id, bytes in writes { plain.write_bytes(id, 0, bytes) }
  report = cluster.run_round((edit node) => node.write_bytes(0, writes[node.id]))
  expect Report.of(report) == plain.barrier()
  expect cluster.run_on(0, (edit node) => node.read_bytes(0, size)) == plain.agreed
}
