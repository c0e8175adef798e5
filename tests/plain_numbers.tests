// The plain version's declared numbers, written from the words of their rules. A value is its
// bytes.

import dsm { Kind, Rule }

pub data Declared { kind: Kind, rule: Rule }

pub fn Declared.width(self) -> Int {
  if @kind is :u32 | :f32 { 4 } else { 8 }
}

// Returns what several changers' values combine to, or none if they're settled as a single number.
pub fn Declared.combined(self, values: [List<u8>], was: [u8]) -> List<u8>? {
  if @kind is :u32 | :u64 {
    return match @rule {
      :single => none
      :sum => @integer_sum(values, was)
      :min => values.first_where(a => values.all(b => bits_of(a) <= bits_of(b)))
      :max => values.first_where(a => values.all(b => bits_of(a) >= bits_of(b)))
    }
  }

  if values.any(value => float_of(value).is_nan()) { return none }
  match @rule {
    :single => none
    :sum => if float_of(was).is_finite() { @float_sum(values, was) } else { none }
    :min => values.first_where(a => values.all(b => float_of(a) <= float_of(b)))
    :max => values.first_where(a => values.all(b => float_of(a) >= float_of(b)))
  }
}

// Whether several changers that all left `value` are a conflict even so.
pub fn Declared.reports_agreement(self, value: [u8], was: [u8]) -> Bool {
  if @kind is :u32 | :u64 { return false }
  @rule == :sum and not float_of(was).is_finite() and not float_of(value).is_nan()
}

fn Declared.integer_sum(self, values: [List<u8>], was: [u8]) -> List<u8> {
  var total = i128(bits_of(was))
  for value in values { total += i128(bits_of(value)) - i128(bits_of(was)) }
  List.filled_by(@width(), i => u8((total >> (8 * i)) & 0xff))
}

// An F64 has enough bits that rounding its sum or difference again gives just what an F32's would.
fn Declared.float_sum(self, values: [List<u8>], was: [u8]) -> List<u8> {
  var total = copy values[0]
  for value in values[1..] {
    added = @rounded(float_of(value) - float_of(was))
    total = @rounded(float_of(total) + float_of(added))
  }

  total
}

fn Declared.rounded(self, float: F64) -> List<u8> {
  if @width() == 4 { return copy F32(float).bits().le_bytes()[..] }
  copy float.bits().le_bytes()[..]
}

pub fn bits_of(value: [u8]) -> u64 {
  if value.size == 4 { u64(value.load_le32(0)) } else { value.load_le64(0) }
}

fn float_of(value: [u8]) -> F64 {
  if value.size == 4 { return F64(F32.from_bits(value.load_le32(0))) }
  F64.from_bits(value.load_le64(0))
}
