// The kinds of number that a program can declare. A number is passed around as its bits, in a u64,
// since a float would lose a NaN's.

pub table Kind | width: Int {
  u32          | 4
  u64          | 8
  f32          | 4
  f64          | 8
}

// The narrowest and the widest kind. Every number starts at a multiple of the first.
pub const min_width = 4
pub const max_width = 8

// Returns the bits of the number at offset `at`.
internal inline fn Kind.load(self, bytes: [u8], at: Int) -> u64 {
  claim result == @bits_at(bytes, at)

  if @width == 4 { u64(bytes.load_le32(at)) } else { bytes.load_le64(at) }
}

internal inline fn Kind.store(self, edit bytes: [u8], at: Int, bits: u64) {
  claim every i, byte in bytes {
    byte == if at <= i < at + @width { byte_of(bits, i - at) } else { (old bytes)[i] }
  }

  if @width == 4 { bytes.store_le32(at, u32(bits)) } else { bytes.store_le64(at, bits) }
}

internal fn Kind.is_nan(self, bits: u64) -> Bool {
  match self {
    :u32 | :u64 => false
    :f32 => f32_of(bits).is_nan()
    :f64 => F64.from_bits(bits).is_nan()
  }
}

internal fn Kind.is_finite(self, bits: u64) -> Bool {
  match self {
    :u32 | :u64 => true
    :f32 => f32_of(bits).is_finite()
    :f64 => F64.from_bits(bits).is_finite()
  }
}

internal fn Kind.is_less(self, a: u64, b: u64) -> Bool {
  match self {
    :u32 | :u64 => a < b
    :f32 => f32_of(a) < f32_of(b)
    :f64 => F64.from_bits(a) < F64.from_bits(b)
  }
}

// Returns `total + (value - was)`. Integers wrap, and floats round to their own width at each step.
internal fn Kind.add_difference(self, total: u64, value: u64, was: u64) -> u64 {
  match self {
    :u32 => u64(u32.wrap(total +% (value -% was)))
    :u64 => total +% (value -% was)
    :f32 => u64((f32_of(total) + (f32_of(value) - f32_of(was))).bits())
    :f64 => (F64.from_bits(total) + (F64.from_bits(value) - F64.from_bits(was))).bits()
  }
}

// Returns the number that has these bits, as a message shows it. Left to itself -0.0 would print as
// 0, and a conflict between the two would look like none.
internal fn Kind.show(self, bits: u64) -> Text {
  match self {
    :u32 | :u64 => "{bits}"
    :f32 => if bits == 1 << 31 { "-0" } else { "{f32_of(bits)}" }
    :f64 => if bits == 1 << 63 { "-0" } else { "{F64.from_bits(bits)}" }
  }
}

// A 32-bit number is in the low half of its u64.
fn f32_of(bits: u64) -> F32 { F32.from_bits(u32.wrap(bits)) }

// The bits of the little-endian number at offset `at`.
pub spec fn Kind.bits_at(self, bytes: [u8], at: Int) -> u64 {
  opaque

  claim @width == 8 or result < 1 << 32

  if not 0 <= at <= bytes.size - @width { return 0 }
  own = bytes[at..at + @width]
  if @width == 4 { u64(own.load_le32(0)) } else { own.load_le64(0) }
}

// Byte `i` of a number that has these bits.
pub spec fn byte_of(bits: u64, i: Int) -> u8 {
  opaque

  bits.le_bytes().get(i) else 0
}

pub proof fn bits_have_the_bytes(kind: Kind, bytes: [u8], at: Int) {
  require 0 <= at <= bytes.size - kind.width
  claim every i in at..at + kind.width { bytes[i] == byte_of(kind.bits_at(bytes, at), i - at) }
}

pub proof fn same_bytes_same_bits(kind: Kind, a: [u8], a_at: Int, b: [u8], b_at: Int) {
  require 0 <= a_at <= a.size - kind.width, 0 <= b_at <= b.size - kind.width
  require every i in a_at..a_at + kind.width { a[i] == b[b_at + i - a_at] }
  claim kind.bits_at(a, a_at) == kind.bits_at(b, b_at)
}
