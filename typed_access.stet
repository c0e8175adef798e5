// A node's reads and writes of integers and floats. They're stored little-endian, and may be at any
// address, even across the end of a page. It makes no difference here what has been declared.
//
// Grids mark missing data with NaNs of many bit patterns, but a float has just one NaN. So a NaN
// that's written over a NaN leaves its bytes alone, or writing a row back would change its markers.

part of node

pub inline fn Node.read_u32(edit self, address: Int) -> u32 fails OutOfRange {
  claim succeeds == (old @homes.layout).holds(address, 4)
  claim if succeeds and (old self).is_coherent() { result == @sees_u32(address) }
  claim if fails { identical(@memory, old @memory) }
  claim identical(@memory.drafts, old @memory.drafts)

  @homes.layout.check_range(address, 4)
  proof rest_of_page(self, address)
  @reading(address, rest => rest.le32(0)) else @read_bytes(address, 4).load_le32(0)
}

pub inline fn Node.read_u64(edit self, address: Int) -> u64 fails OutOfRange {
  claim succeeds == (old @homes.layout).holds(address, 8)
  claim if succeeds and (old self).is_coherent() { result == @sees_u64(address) }
  claim if fails { identical(@memory, old @memory) }
  claim identical(@memory.drafts, old @memory.drafts)

  @homes.layout.check_range(address, 8)
  proof rest_of_page(self, address)
  @reading(address, rest => rest.le64(0)) else @read_bytes(address, 8).load_le64(0)
}

pub inline fn Node.write_u32(edit self, address: Int, value: u32) fails OutOfRange {
  claim succeeds == (old @homes.layout).holds(address, 4)
  claim if succeeds and (old self).is_coherent() {
    @sees_u32(address) == value and @differs_only_in(address, 4, old self)
  }

  claim if fails { identical(@memory, old @memory) }

  @homes.layout.check_range(address, 4)
  edit rest = @to_write(address)
  if rest.size >= 4 {
    rest.store_le32(0, value)
    proof if (old self).is_coherent() { wrote_in_page(old self, self, address, 4) }
    proof rest_of_page(self, address)
  } else {
    @write_bytes(address, value.le_bytes())
  }
}

pub inline fn Node.write_u64(edit self, address: Int, value: u64) fails OutOfRange {
  claim succeeds == (old @homes.layout).holds(address, 8)
  claim if succeeds and (old self).is_coherent() {
    @sees_u64(address) == value and @differs_only_in(address, 8, old self)
  }

  claim if fails { identical(@memory, old @memory) }

  @homes.layout.check_range(address, 8)
  edit rest = @to_write(address)
  if rest.size >= 8 {
    rest.store_le64(0, value)
    proof if (old self).is_coherent() { wrote_in_page(old self, self, address, 8) }
    proof rest_of_page(self, address)
  } else {
    @write_bytes(address, value.le_bytes())
  }
}

pub inline fn Node.read_f32(edit self, address: Int) -> F32 fails OutOfRange {
  claim succeeds == (old @homes.layout).holds(address, 4)
  claim if succeeds and (old self).is_coherent() {
    identical(result, F32.from_bits(@sees_u32(address)))
  }

  claim if fails { identical(@memory, old @memory) }
  claim identical(@memory.drafts, old @memory.drafts)

  F32.from_bits(@read_u32(address))
}

pub inline fn Node.read_f64(edit self, address: Int) -> F64 fails OutOfRange {
  claim succeeds == (old @homes.layout).holds(address, 8)
  claim if succeeds and (old self).is_coherent() {
    identical(result, F64.from_bits(@sees_u64(address)))
  }

  claim if fails { identical(@memory, old @memory) }
  claim identical(@memory.drafts, old @memory.drafts)

  F64.from_bits(@read_u64(address))
}

pub inline fn Node.write_f32(edit self, address: Int, value: F32) fails OutOfRange {
  claim succeeds == (old @homes.layout).holds(address, 4)
  claim if succeeds and (old self).is_coherent() {
    @sees_u32(address) == after_f32(value, (old self).sees_u32(address))
      and @differs_only_in(address, 4, old self)
  }

  claim if fails { identical(@memory, old @memory) }

  if value.is_nan() and @read_f32(address).is_nan() { return }
  @write_u32(address, value.bits())
}

pub inline fn Node.write_f64(edit self, address: Int, value: F64) fails OutOfRange {
  claim succeeds == (old @homes.layout).holds(address, 8)
  claim if succeeds and (old self).is_coherent() {
    @sees_u64(address) == after_f64(value, (old self).sees_u64(address))
      and @differs_only_in(address, 8, old self)
  }

  claim if fails { identical(@memory, old @memory) }

  if value.is_nan() and @read_f64(address).is_nan() { return }
  @write_u64(address, value.bits())
}

// Fills `out` with the floats that start at `address`. This looks up each page once, so it's the
// fast way to read a row of a grid.
pub simd fn Node.read_f64s(edit self, address: Int, edit out: [F64]) fails OutOfRange {
  claim succeeds == (old @homes.layout).holds(address, 8 * out.size)
  claim if succeeds and (old self).is_coherent() {
    every i, value in out { identical(value, F64.from_bits(@sees_u64(address + 8 * i))) }
  }

  claim if fails { identical(@memory, old @memory) and identical(out, old out) }
  claim identical(@memory.drafts, old @memory.drafts)

  @homes.layout.check_range(address, 8 * out.size)

  var done = 0
  while done < out.size {
    invariant identical(@memory.drafts, old @memory.drafts)
    invariant if (old self).is_coherent() {
      @is_coherent() and every i in 0..done {
        identical(out[i], F64.from_bits((old self).sees_u64(address + 8 * i)))
      }
    }

    proof words_in_rest_of_page(old self, address + 8 * done)
    count = @reading(address + 8 * done, rest => load_f64s(rest, edit out[done..]))
    prove if (old self).is_coherent() {
      every i in done..done + count {
        identical(out[i], F64.from_bits((old self).sees_u64(address + 8 * i)))
      }
    }

    if count == 0 { out[done] = @read_f64(address + 8 * done) }  // It's across two pages.
    done += max(count, 1)
  }
}

// Writes floats one after another from `address` on, and looks up each page once.
pub simd fn Node.write_f64s(edit self, address: Int, values: [F64]) fails OutOfRange {
  claim succeeds == (old @homes.layout).holds(address, 8 * values.size)
  claim if succeeds and (old self).is_coherent() {
    @differs_only_in(address, 8 * values.size, old self) and every i, value in values {
      @sees_u64(address + 8 * i) == after_f64(value, (old self).sees_u64(address + 8 * i))
    }
  }

  claim if fails { identical(@memory, old @memory) }

  @homes.layout.check_range(address, 8 * values.size)

  var done = 0
  while done < values.size {
    invariant if (old self).is_coherent() {
      @is_coherent() and @differs_only_in(address, 8 * done, old self) and every i in 0..done {
        @sees_u64(address + 8 * i) == after_f64(values[i], (old self).sees_u64(address + 8 * i))
      }
    }

    spec before = self
    proof words_in_rest_of_page(before, address + 8 * done)
    count = store_f64s(values[done..], edit @to_write(address + 8 * done))
    proof if before.is_coherent() { wrote_in_page(before, self, address + 8 * done, 8 * count) }
    proof words_in_rest_of_page(self, address + 8 * done)
    prove if before.is_coherent() {
      every i in done..done + count {
        @sees_u64(address + 8 * i) == after_f64(values[i], before.sees_u64(address + 8 * i))
      }
    }

    if count == 0 { @write_f64(address + 8 * done, values[done]) }  // It's across two pages.
    prove if before.is_coherent() {
      @differs_only_in(address + 8 * done, 8 * max(count, 1), before)
    }

    done += max(count, 1)
  }
}

// Loads as many floats as both sides have room for, and returns how many that was.
inline fn load_f64s(bytes: [u8], edit out: [F64]) -> Size {
  claim result == min(bytes.size / 8, out.size)
  claim every i in 0..result { identical(out[i], F64.from_bits(bytes.load_le64(8 * i))) }

  count = min(bytes.size / 8, out.size)
  for i in 0..count { out[i] = F64.from_bits(bytes.load_le64(8 * i)) }
  count
}

// Stores as many floats as both sides have room for, and returns how many that was.
inline fn store_f64s(values: [F64], edit bytes: [u8]) -> Size {
  claim result == min(bytes.size / 8, values.size)
  claim every i in 0..result {
    bytes.load_le64(8 * i) == after_f64(values[i], (old bytes).load_le64(8 * i))
  }

  claim every at in 8 * result..bytes.size { bytes[at] == (old bytes)[at] }

  count = min(bytes.size / 8, values.size)
  for i in 0..count {
    was = bytes.load_le64(8 * i)
    is_kept = values[i].is_nan() and F64.from_bits(was).is_nan()
    bytes.store_le64(8 * i, if is_kept { was } else { values[i].bits() })
  }

  count
}

// The bits that writing a float leaves, in a place that had the bits `was`.
pub spec fn after_f32(value: F32, was: u32) -> u32 {
  if value.is_nan() and F32.from_bits(was).is_nan() { was } else { value.bits() }
}

pub spec fn after_f64(value: F64, was: u64) -> u64 {
  if value.is_nan() and F64.from_bits(was).is_nan() { was } else { value.bits() }
}

// The little-endian integer that the node sees at an address.
pub spec fn Node.sees_u32(self, at: Int) -> u32 {
  [@sees(at), @sees(at + 1), @sees(at + 2), @sees(at + 3)].load_le32(0)
}

pub spec fn Node.sees_u64(self, at: Int) -> u64 {
  [
    @sees(at),
    @sees(at + 1),
    @sees(at + 2),
    @sees(at + 3),
    @sees(at + 4),
    @sees(at + 5),
    @sees(at + 6),
    @sees(at + 7),
  ].load_le64(0)
}
