// Reads and writes of numbers. They're stored little-endian, and may be at any address, even across
// the end of a page.

part of node

pub inline fn Node.read_u32(edit self, address: Int) -> u32 fails OutOfRange {
  @homes.layout.check_range(address, 4)
  @reading(address, rest => rest.le32(0)) else @read_bytes(address, 4).load_le32(0)
}

pub inline fn Node.read_u64(edit self, address: Int) -> u64 fails OutOfRange {
  @homes.layout.check_range(address, 8)
  @reading(address, rest => rest.le64(0)) else @read_bytes(address, 8).load_le64(0)
}

pub inline fn Node.write_u32(edit self, address: Int, value: u32) fails OutOfRange {
  claim succeeds == (old @homes.layout).holds(address, 4)
  claim if fails { identical(@memory, old @memory) }

  @homes.layout.check_range(address, 4)
  edit rest = @to_write(address)
  if rest.size >= 4 { rest.store_le32(0, value) } else { @write_bytes(address, value.le_bytes()) }
}

pub inline fn Node.write_u64(edit self, address: Int, value: u64) fails OutOfRange {
  claim succeeds == (old @homes.layout).holds(address, 8)
  claim if fails { identical(@memory, old @memory) }

  @homes.layout.check_range(address, 8)
  edit rest = @to_write(address)
  if rest.size >= 8 { rest.store_le64(0, value) } else { @write_bytes(address, value.le_bytes()) }
}

pub inline fn Node.read_f32(edit self, address: Int) -> F32 fails OutOfRange {
  F32.from_bits(@read_u32(address))
}

pub inline fn Node.read_f64(edit self, address: Int) -> F64 fails OutOfRange {
  F64.from_bits(@read_u64(address))
}

pub inline fn Node.write_f32(edit self, address: Int, value: F32) fails OutOfRange {
  @write_u32(address, value.bits())
}

pub inline fn Node.write_f64(edit self, address: Int, value: F64) fails OutOfRange {
  @write_u64(address, value.bits())
}

// Fills `out` with the floats that start at `address`. This looks up each page once, so it's the
// fast way to read a row of a grid.
pub simd fn Node.read_f64s(edit self, address: Int, edit out: [F64]) fails OutOfRange {
  @homes.layout.check_range(address, 8 * out.size)

  var done = 0
  while done < out.size {
    count = @reading(address + 8 * done, rest => load_f64s(rest, edit out[done..]))
    if count == 0 { out[done] = @read_f64(address + 8 * done) }  // It's across two pages.
    done += max(count, 1)
  }
}

// Writes floats one after another from `address` on, and looks up each page once.
pub simd fn Node.write_f64s(edit self, address: Int, values: [F64]) fails OutOfRange {
  claim succeeds == (old @homes.layout).holds(address, 8 * values.size)
  claim if fails { identical(@memory, old @memory) }

  @homes.layout.check_range(address, 8 * values.size)

  var done = 0
  while done < values.size {
    count = store_f64s(values[done..], edit @to_write(address + 8 * done))
    if count == 0 { @write_f64(address + 8 * done, values[done]) }  // It's across two pages.
    done += max(count, 1)
  }
}

// Loads as many floats as both sides have room for, and returns how many that was.
inline fn load_f64s(bytes: [u8], edit out: [F64]) -> Size {
  count = min(bytes.size / 8, out.size)
  for i in 0..count { out[i] = F64.from_bits(bytes.load_le64(8 * i)) }
  count
}

// Stores as many floats as both sides have room for, and returns how many that was.
inline fn store_f64s(values: [F64], edit bytes: [u8]) -> Size {
  count = min(bytes.size / 8, values.size)
  for i in 0..count { bytes.store_le64(8 * i, values[i].bits()) }
  count
}
