import random

test "a range is accepted if its bytes are free, and then each is found in its number" (seed: u32) {
  var rng = random.new(seed)
  var declared = Declarations.empty(), numbers = List<Number?>.filled(250, none)
  for _ in 0..30 {
    (kind, rule) = (Kind.all[rng.below(4)], Rule.all[rng.below(4)])
    (address, count) = (kind.width * rng.below(256 / kind.width), rng.between(1, 5))
    end = address + count * kind.width
    if end > 250 {
      expect declared.add(address, count, kind, rule, 250) fails :out_of_range
    } else if numbers[address..end].any(number => number is not none) {
      expect declared.add(address, count, kind, rule, 250) fails :overlaps(_)
    } else {
      declared.add(address, count, kind, rule, 250)
      for at in address..end by kind.width {
        numbers[at..at + kind.width].fill(Number { address: at, kind, rule })
      }
    }
  }

  for at, number in numbers {
    expect declared.between(0, 250).find(at) == number
    expect declared.between(at / 64 * 64, at / 64 * 64 + 64).find(at) == number
    expect declared.between(at, at + 1).is_empty() == (number is none)
  }
}

test "the largest addresses and counts don't overflow" {
  var declared = Declarations.empty()
  (address, count) =
    each((Int.min_value(), 1), (Int.max_value() - 7, 1), (8, Int.max_value()), (8, 1 << 53))
  expect declared.add(address, count, :f64, :sum, 1 << 56) fails :out_of_range

  declared.add(0, 1 << 53, :f64, :sum, 1 << 56)
  expect declared.between(0, 1 << 56).find((1 << 56) - 1)?.address == (1 << 56) - 8
}

test "a refusal says why" {
  expect "{DeclareError.misaligned(8)}" == "the numbers' address has to be a multiple of 8"
  expect "{DeclareError.overlaps(56)}"
    == "the numbers overlap those that were declared at address 56"
}
