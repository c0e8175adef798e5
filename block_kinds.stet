// Where the declared numbers are in a block of 64 bytes, and of what kinds.

import masks { Lane64 }
import ./diff { has_any_bit }
import ./kind { Kind }

// Bit 0 of every four.
const every_fourth: u64 = 0x1111_1111_1111_1111

// A number starts at a multiple of 4, so the one at byte k has bits k to k + 3 to itself. Bit k
// says that it's there, the next that it has 8 bytes, and the next that it's a float. Every block
// of conflicts has one of these, so packing it saves memory even where nothing is declared.
pub type BlockKinds { bits: u64 = 0 }
  // A number of 8 bytes starts at a multiple of 8.
  claim (@bits & 0x2020_2020_2020_2020) == 0

pub fn BlockKinds.empty() -> BlockKinds { BlockKinds {} }

pub inline fn BlockKinds.is_empty(self) -> Bool {
  claim if result {
    every k in 0..64 { @kind_at(k) is none }
  }

  @starts() == 0
}

// Returns the kind of the number that starts at byte `k`.
pub inline fn BlockKinds.get(self, k: Lane64) -> Kind? {
  claim result == @kind_at(k)

  if ((@starts() >> k) & 1) == 0 { return none }
  match (@bits >> k) & 0b110 {
    0b000 => :u32
    0b010 => :u64
    0b100 => :f32
    else => :f64
  }
}

pub inline fn BlockKinds.set(edit self, k: Lane64, kind: Kind) {
  require k % kind.width == 0

  claim every other in 0..64 {
    @kind_at(other) == if other == k { some(kind) } else { (old self).kind_at(other) }
  }

  code: u64 = match kind {
    :u32 => 0b001
    :u64 => 0b011
    :f32 => 0b101
    :f64 => 0b111
  }

  @bits = (@bits & ~(u64(0b1111) << k)) | (code << k)
}

// Returns a mask of the first byte of each number.
inline fn BlockKinds.starts(self) -> u64 { @bits & every_fourth }

// Returns a mask of the first byte of each number that has any byte in `mask`.
pub inline fn BlockKinds.touched_by(self, mask: u64) -> u64 {
  claim every k in 0..64 {
    has_bit(result, k) == (@kind_at(k) is some(kind) and has_any_bit(mask, k, kind.width))
  }

  in_two = mask | (mask >> 1)
  in_four = in_two | (in_two >> 2)
  is_wide = @bits >> 1
  @starts() & (in_four | (is_wide & (in_four >> 4)))
}

// What `get` returns.
pub spec fn BlockKinds.kind_at(self, k: Int) -> Kind? {
  opaque

  claim if result is some(kind) { 0 <= k <= 64 - kind.width and k % 4 == 0 }

  if not (0 <= k < 64 and k % 4 == 0 and has_bit(@bits, k)) { return none }
  if has_bit(@bits, k + 2) {
    if has_bit(@bits, k + 1) { :f64 } else { :f32 }
  } else {
    if has_bit(@bits, k + 1) { :u64 } else { :u32 }
  }
}
