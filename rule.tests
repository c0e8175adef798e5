import ./tests/helpers { marker }

fn settled_bits(kind: Kind, rule: Rule, was: u64, values: [u64]) -> Settlement {
  changes = List.filled_by(values.size, node => NumberChange { node, bits: values[node] })
  Number { address: 0, kind, rule }.settle(changes, was)
}

fn bits_of(kind: Kind, value: F64) -> u64 {
  if kind == :f32 { u64(F32(value).bits()) } else { value.bits() }
}

fn expect_floats(rule: Rule, was: F64, values: [F64], expected: F64, is_conflict: Bool = false) {
  for kind in [Kind.f32, Kind.f64] {
    expect settled_bits(kind, rule, bits_of(kind, was), values.map(value => bits_of(kind, value)))
      == Settlement { bits: bits_of(kind, expected), is_conflict }
  }
}

test "with no changer a number stays, and with one it takes exactly that node's bits" {
  rule = each(Rule.all)
  expect settled_bits(:f64, rule, marker, []) == Settlement { bits: marker }
  expect settled_bits(:f64, rule, 7, [marker]) == Settlement { bits: marker }
  expect_floats(rule, 1e16, [0.1], 0.1)
}

test "a single number conflicts unless all left the same bits" {
  expect_floats(:single, 1.0, [1.5, 1.5], 1.5)
  expect_floats(:single, 1.0, [1.5, 1.5, 2.0], 1.5, is_conflict: true)
  expect_floats(:single, 1.0, [-0.0, 0.0], -0.0, is_conflict: true)
}

test "a sum of integers wraps at its own width, either way" {
  expect settled_bits(:u32, :sum, 1, [0, 0]).bits == 0xffff_ffff
  expect settled_bits(:u64, :sum, 1, [0, 0]).bits == u64.max_value()
  expect settled_bits(:u32, :sum, 0, [1 << 31, 1 << 31, 5]).bits == 5
  expect settled_bits(:u64, :sum, 0, [1 << 63, 1 << 63, 1 << 32]).bits == 1 << 32
}

test "a sum of floats subtracts before it adds" {
  expect_floats(:sum, 1e30, [1.0, 2e30, 0.0], 0.0)
  expect settled_bits(:f64, :sum, (1e308).bits(), [(1.5e308).bits(), (0.5e308).bits()]).bits
    == (1e308).bits()
}

test "the old value takes no part in a min or a max, and a tie goes to the first" {
  expect_floats(:max, 9.0, [-3.0, -1.0, -2.0], -1.0)
  expect_floats(:min, -9.0, [3.0, -1.0, -2.0], -2.0)
  rule = each(Rule.min, Rule.max)
  expect_floats(rule, 1.0, [0.0, -0.0], 0.0)
  expect_floats(rule, F64.from_bits(marker), [-0.0, 0.0], -0.0)
}

test "a changer's NaN isn't combined, and conflicts unless all left the same bits" {
  nan = F64.from_bits(marker)
  for rule in Rule.all {
    expect_floats(rule, 1.0, [2.0, 3.0, 0.5, nan], 2.0, is_conflict: true)
    expect settled_bits(:f64, rule, 0, [marker, marker]) == Settlement { bits: marker }
  }
}

test "several changers of a sum that wasn't finite conflict, unless all left the same NaN" {
  (nan, infinity) = (F64.from_bits(marker), F64.infinity())
  for was in [nan, infinity, -infinity] {
    expect_floats(:sum, was, [2.0, 3.0], 2.0, is_conflict: true)
    expect_floats(:sum, was, [2.0, 2.0], 2.0, is_conflict: true)
    expect_floats(:sum, was, [2.0], 2.0)
    expect settled_bits(:f64, :sum, was.bits(), [marker, marker]) == Settlement { bits: marker }
    expect settled_bits(:f64, :sum, was.bits(), [marker, marker + 1])
      == Settlement { bits: marker, is_conflict: true }
  }

  expect_floats(:sum, nan, [infinity, infinity, infinity], infinity, is_conflict: true)
}

test "a NaN that a sum makes is the standard one, and an integer is never missing" {
  expect settled_bits(:f32, :sum, 0, [0x7f80_0000, 0xff80_0000, 1])
    == Settlement { bits: 0x7fc0_0000 }
  expect settled_bits(:u64, :sum, marker, [marker + 1, marker + 1])
    == Settlement { bits: marker + 2 }
}
