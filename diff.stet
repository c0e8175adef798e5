// The message in which a writer sends a page's changed bytes to the page's home.
//
// A page is compared with its twin in blocks of 64 bytes. Each block that differs gets a mask with
// a bit for each changed byte, and the new values follow with no gaps. Run lengths would suit a
// grid of floats badly, since a small change to a float leaves its top bytes as they were.

part proofs/diff

import masks

pub const block_size = 64

// What a Block takes up in a message.
const block_header_size = 12

pub const whole_block: u64 = 0xffff_ffff_ffff_ffff

// Bit k of the mask is set if byte k of the block changed.
pub data Block { index: u32, mask: u64 }

// The blocks and the values are both in the order of their place in the page.
pub type Diff { pub readonly blocks: List<Block>, pub readonly values: List<u8> }
  claim are_in_order(@blocks)
  claim @values.size == value_count(@blocks)

// Returns the bytes of `page` that differ from `twin`.
pub simd fn Diff.between(twin: [u8], page: [u8]) -> Diff {
  require twin.size == page.size, page.size % block_size == 0

  // It has every changed byte, and no other.
  claim every at in 0..page.size {
    result.change_at(at) == if page[at] != twin[at] { some(page[at]) } else { none }
  }

  claim result.values.size == changed_count(twin, page)

  // Nor is a mask sent for nothing.
  claim result.fits(page.size) and every block in result.blocks { block.mask != 0 }

  var blocks = List<Block>(), count = 0
  for index in 0..page.size / block_size {
    invariant count == value_count(blocks)
    invariant count == range_list(0, index * block_size).count(at => twin.get(at) != page.get(at))
    invariant every block in blocks {
      block.index < index and block.mask != 0 and marks_changes(block, twin, page)
    }

    invariant every at in 0..index * block_size {
      page[at] == twin[at] or any block in blocks { block.index == at / block_size }
    }

    mask = differences(twin, page, index)
    proof block_adds_to_count(twin, page, index, mask)
    if mask == 0 { continue }
    blocks.push(Block { index: u32(index), mask })
    count += mask.count_ones()
  }

  var values = List.filled(count, u8(0)), at = 0
  for done, block in blocks {
    invariant values.size == count and at == value_count(blocks[..done])

    // Each block's values follow those of the blocks before it.
    invariant every i in 0..done {
      has_values(values, value_count(blocks[..i]), blocks[i], page)
    }

    proof values_are_in_order(blocks, done)
    end = at + block.mask.count_ones()
    pack(page.chunk(block.index, block_size), block.mask, edit values[at..end])
    prove every i in 0..done {
      has_values(values, value_count(blocks[..i]), blocks[i], page)
    } by {
      values_have_room(blocks[i].mask)
    }

    at = end
  }

  proof is_between(Diff { blocks, values }, twin, page)
  Diff { blocks, values }
}

// Writes the changed bytes into a copy of the page, and leaves its other bytes alone.
pub simd fn Diff.apply(self, edit page: [u8]) {
  claim every at in 0..page.size { page[at] == (@change_at(at) else (old page)[at]) }

  spec var done = 0
  proof changes_are_in_blocks(self)
  @each_block((block, values) => {
    invariant every at in 0..page.size {
      page[at]
        == if @is_before(at, done) { @change_at(at) else (old page)[at] } else { (old page)[at] }
    }

    proof changes_in_block(self, done)
    prove block == @blocks[done]
    spec start = block.index * block_size
    unpack(values, block.mask, edit page.chunk(block.index, block_size))
    prove every at in start..start + block_size { page[at] == (@change_at(at) else (old page)[at]) }

    spec done += 1
  })
}

// Calls `visit` with each block and the new values of its changed bytes.
pub inline fn Diff.each_block(self, visit: fn(Block, [u8])) {
  var at = 0
  for done, block in @blocks {
    invariant at == value_count(@blocks[..done])

    end = at + block.mask.count_ones()
    visit(block, @values[at..end])
    at = end
  }
}

// The number of bytes that it takes to send this.
pub fn Diff.message_size(self) -> Int { @blocks.size * block_header_size + @values.size }

// Returns a mask of the bytes in which two pages differ, within one block.
pub inline fn differences(page: [u8], other_page: [u8], index: Size) -> u64 {
  claim every k in 0..block_size {
    has_bit(result, k) == (page[index * block_size + k] != other_page[index * block_size + k])
  }

  block = page.chunk(index, block_size)
  other = other_page.chunk(index, block_size)
  masks.bitmask_x64(k => block[k] != other[k])
}

// Copies the bytes of a block that are in `mask` to `values`, with no gaps.
pub inline fn pack(block: [u8], mask: u64, edit values: [u8]) {
  require block.size == block_size, values.size == mask.count_ones()

  claim every k in 0..block_size {
    if has_bit(mask, k) { values.get(bits_below(mask, k)) == block[k] }
  }

  if mask == whole_block {
    values.copy_from(block)
    proof whole_block_is_in_place()
    return
  }

  proof bits_below_steps(mask)
  proof values_have_room(mask)
  spec var from = 0
  var left = mask
  for done, edit value in values {
    invariant 0 <= from <= 64 and done == bits_below(mask, from)
    invariant every k in 0..64 { has_bit(left, k) == (k >= from and has_bit(mask, k)) }
    invariant every k in 0..from {
      if has_bit(mask, k) {
        bits_below(mask, k) < done and values.get(bits_below(mask, k)) == block[k]
      }
    }

    proof bits_below_grows(mask, from, masks.first_set_bit(left))
    spec from = masks.first_set_bit(left) + 1
    value = block[masks.first_set_bit(left)]
    left = masks.clear_first_set_bit(left)
  }

  prove every k in from..64 { not has_bit(mask, k) } by { bits_below_grows(mask, from, k) }
}

// Puts packed values back at the bytes of a block that are in `mask`.
pub inline fn unpack(values: [u8], mask: u64, edit block: [u8]) {
  require block.size == block_size, values.size == mask.count_ones()

  claim every k in 0..block_size {
    if has_bit(mask, k) {
      values.get(bits_below(mask, k)) == block[k]
    } else {
      block[k] == (old block)[k]
    }
  }

  if mask == whole_block {
    block.copy_from(values)
    proof whole_block_is_in_place()
    return
  }

  proof bits_below_steps(mask)
  proof values_have_room(mask)
  spec var from = 0
  var left = mask
  for done, value in values {
    invariant 0 <= from <= 64 and done == bits_below(mask, from)
    invariant every k in 0..64 { has_bit(left, k) == (k >= from and has_bit(mask, k)) }
    invariant every k in 0..64 {
      if k < from and has_bit(mask, k) {
        values.get(bits_below(mask, k)) == block[k]
      } else {
        block[k] == (old block)[k]
      }
    }

    proof bits_below_grows(mask, from, masks.first_set_bit(left))
    spec from = masks.first_set_bit(left) + 1
    block[masks.first_set_bit(left)] = value
    left = masks.clear_first_set_bit(left)
  }

  prove every k in from..64 { not has_bit(mask, k) } by { bits_below_grows(mask, from, k) }
}

// The value that the diff gives the byte at offset `at`, or none if it leaves that byte alone.
pub spec fn Diff.change_at(self, at: Int) -> u8? {
  opaque

  position = @blocks.find_where(block => block.index == at / block_size) else return none
  mask = @blocks[position].mask
  if at < 0 or not has_bit(mask, at % block_size) { return none }
  @values.get(value_count(@blocks[..position]) + bits_below(mask, at % block_size))
}

// Whether it changes any of the `size` bytes at offset `start`.
pub spec fn Diff.touches(self, start: Int, size: Int) -> Bool {
  any at in start..start + size { @change_at(at) is not none }
}

// Those bytes, as its writer left them.
pub spec fn Diff.view(self, twin: [u8], start: Int, size: Int) -> List<u8> {
  range_list(start, start + size).map(at => @change_at(at) else twin.get(at) else 0)
}

// Whether all of its blocks are inside a page of this size.
pub spec fn Diff.fits(self, page_size: Int) -> Bool {
  every block in @blocks { block.index < page_size / block_size }
}

// The number of bytes in which a page differs from its twin.
pub spec fn changed_count(twin: [u8], page: [u8]) -> Int {
  range_list(0, page.size).count(at => twin.get(at) != page.get(at))
}

spec fn are_in_order(blocks: [Block]) -> Bool {
  every j in 0..blocks.size {
    every i in 0..j { blocks[i].index < blocks[j].index }
  }
}

pub spec fn value_count(blocks: [Block]) -> Int { blocks.sum(block => block.mask.count_ones()) }

// How many of a mask's bits below bit `k` are set.
pub spec fn bits_below(mask: u64, k: Int) -> Int {
  opaque

  claim result >= 0
  claim if k >= 64 { result == mask.count_ones() }

  if k >= 64 { mask.count_ones() } else { (mask & ((u64(1) << max(k, 0)) - 1)).count_ones() }
}

// Whether any of the `width` bits from bit `k` on is set, for a width of up to 8.
pub spec fn has_any_bit(mask: u64, k: Int, width: Int) -> Bool {
  any i in 0..8 { i < width and has_bit(mask, k + i) }
}
