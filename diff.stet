// The message in which a writer sends a page's changed bytes to the page's home.
//
// A page is compared with its twin in blocks of 64 bytes. Each block that differs gets a mask with
// a bit for each changed byte, and the new values follow with no gaps. Run lengths would suit a
// grid of floats badly, since a small change to a float leaves its top bytes as they were.

import masks

pub const block_size = 64

// What a Block takes up in a message.
const block_header_size = 12

const whole_block: u64 = 0xffff_ffff_ffff_ffff

// Bit k of the mask is set if byte k of the block changed.
pub data Block { index: u32, mask: u64 }

// The blocks and the values are both in the order of their place in the page.
pub type Diff { pub readonly blocks: List<Block>, pub readonly values: List<u8> }

// Returns the bytes of `page` that differ from `twin`.
pub simd fn Diff.between(twin: [u8], page: [u8]) -> Diff {
  require twin.size == page.size, page.size % block_size == 0

  var blocks = List<Block>(), count = 0
  for index in 0..page.size / block_size {
    mask = differences(twin, page, index)
    if mask == 0 { continue }
    blocks.push(Block { index: u32(index), mask })
    count += mask.count_ones()
  }

  var values = List.filled(count, u8(0)), at = 0
  for block in blocks {
    end = at + block.mask.count_ones()
    pack(page.chunk(block.index, block_size), block.mask, edit values[at..end])
    at = end
  }

  Diff { blocks, values }
}

// Writes the changed bytes into a copy of the page, and leaves its other bytes alone.
pub simd fn Diff.apply(self, edit page: [u8]) {
  @each_block(
    (block, values) => unpack(values, block.mask, edit page.chunk(block.index, block_size))
  )
}

// Calls `visit` with each block and the new values of its changed bytes.
pub inline fn Diff.each_block(self, visit: fn(Block, [u8])) {
  var at = 0
  for block in @blocks {
    end = at + block.mask.count_ones()
    visit(block, @values[at..end])
    at = end
  }
}

// The number of bytes that it takes to send this.
pub fn Diff.message_size(self) -> Int { @blocks.size * block_header_size + @values.size }

// Returns a mask of the bytes in which two pages differ, within one block.
pub inline fn differences(page: [u8], other_page: [u8], index: Size) -> u64 {
  block = page.chunk(index, block_size)
  other = other_page.chunk(index, block_size)
  masks.bitmask_x64(k => block[k] != other[k])
}

inline fn pack(block: [u8], mask: u64, edit values: [u8]) {
  if mask == whole_block {
    values.copy_from(block)
    return
  }

  var left = mask
  for edit value in values {
    value = block[masks.first_set_bit(left)]
    left = masks.clear_first_set_bit(left)
  }
}

inline fn unpack(values: [u8], mask: u64, edit block: [u8]) {
  if mask == whole_block {
    block.copy_from(values)
    return
  }

  var left = mask
  for value in values {
    block[masks.first_set_bit(left)] = value
    left = masks.clear_first_set_bit(left)
  }
}
