// Lemmas about masks, and about where a diff keeps each value.

part of diff

// A bit's value comes just after those of the bits below it.
proof fn bits_below_steps(mask: u64) {
  claim bits_below(mask, 0) == 0
  claim every k in 0..64 {
    bits_below(mask, k + 1) == bits_below(mask, k) + Int(has_bit(mask, k))
  }
}

proof fn bits_below_grows(mask: u64, low: Int, high: Int) {
  require 0 <= low <= high <= 64
  decreases high - low
  claim bits_below(mask, low) <= bits_below(mask, high)
  claim if every k in low..high { not has_bit(mask, k) } {
    bits_below(mask, low) == bits_below(mask, high)
  }

  bits_below_steps(mask)
  if low < high { bits_below_grows(mask, low, high - 1) }
}

pub proof fn values_have_room(mask: u64) {
  claim every k in 0..64 {
    if has_bit(mask, k) { 0 <= bits_below(mask, k) < mask.count_ones() }
  } by {
    bits_below_steps(mask)
    bits_below_grows(mask, k + 1, 64)
  }
}

pub proof fn whole_block_is_in_place() {
  claim every k in 0..64 { has_bit(whole_block, k) and bits_below(whole_block, k) == k }
}

// Whether a block's mask has just the bytes in which the page differs from its twin.
spec fn marks_changes(block: Block, twin: [u8], page: [u8]) -> Bool {
  start = block.index * block_size
  every k in 0..block_size {
    has_bit(block.mask, k) == (twin.get(start + k) != page.get(start + k))
  }
}

// Whether a block's changed bytes are in `values`, from `first` on.
spec fn has_values(values: [u8], first: Int, block: Block, page: [u8]) -> Bool {
  every k in 0..block_size {
    if has_bit(block.mask, k) {
      values.get(first + bits_below(block.mask, k)) == page.get(block.index * block_size + k)
    }
  }
}

// Whether a byte comes before the blocks that are left, once `done` of them have been visited.
pub spec fn Diff.is_before(self, at: Int, done: Int) -> Bool {
  if @blocks.get(done) is some(next) { at < next.index * block_size } else { true }
}

proof fn block_adds_to_count(twin: [u8], page: [u8], index: Int, mask: u64) {
  spec start = index * block_size

  require index >= 0
  require every k in 0..block_size {
    has_bit(mask, k) == (twin.get(start + k) != page.get(start + k))
  }

  claim range_list(0, start + block_size).count(at => twin.get(at) != page.get(at))
    == range_list(0, start).count(at => twin.get(at) != page.get(at)) + mask.count_ones()

  bits_below_steps(mask)
  prove every k in 0..=block_size {
    range_list(0, start + k).count(at => twin.get(at) != page.get(at))
      == range_list(0, start).count(at => twin.get(at) != page.get(at)) + bits_below(mask, k)
  }
}

// A block's values come after those of all the earlier blocks.
proof fn values_are_in_order(blocks: [Block], position: Int) {
  spec first = value_count(blocks[..position])

  require 0 <= position < blocks.size

  claim every i in 0..position {
    0 <= value_count(blocks[..i])
      and value_count(blocks[..i]) + blocks[i].mask.count_ones() <= first
  }

  claim 0 <= first and first + blocks[position].mask.count_ones() <= value_count(blocks)
}

// A diff changes no byte that isn't in one of its blocks.
pub proof fn changes_are_in_blocks(diff: Diff) {
  claim every at: Int {
    diff.change_at(at) is none
      or (at >= 0 and any block in diff.blocks {
        block.index == at / block_size and has_bit(block.mask, at % block_size)
      })
  }
}

// What a diff does to the bytes of one of its blocks.
pub proof fn changes_in_block(diff: Diff, position: Int) {
  spec block = diff.blocks[position]
  spec first = value_count(diff.blocks[..position])
  spec start = block.index * block_size

  require 0 <= position < diff.blocks.size

  claim 0 <= first and first + block.mask.count_ones() <= diff.values.size
  claim every at in start..start + block_size {
    if has_bit(block.mask, at - start) {
      bits_below(block.mask, at - start) < block.mask.count_ones()
        and diff.change_at(at) == diff.values[first + bits_below(block.mask, at - start)]
    } else {
      diff.change_at(at) is none
    }
  }

  values_have_room(block.mask)
}

pub proof fn mask_shows_touches(diff: Diff, position: Int, k: Int, width: Int) {
  spec block = diff.blocks[position]
  spec start = block.index * block_size

  require 0 <= position < diff.blocks.size, 0 <= width <= 8, 0 <= k <= block_size - width

  claim has_any_bit(block.mask, k, width) == diff.touches(start + k, width)

  changes_in_block(diff, position)
}

proof fn is_between(diff: Diff, twin: [u8], page: [u8]) {
  require twin.size == page.size
  require every i, block in diff.blocks {
    marks_changes(block, twin, page)
      and has_values(diff.values, value_count(diff.blocks[..i]), block, page)
  }

  require every at in 0..page.size {
    page[at] == twin[at] or any block in diff.blocks { block.index == at / block_size }
  }

  claim every at in 0..page.size {
    diff.change_at(at) == if page[at] != twin[at] { some(page[at]) } else { none }
  }
}

pub proof fn count_is_zero_if_equal(twin: [u8], page: [u8]) {
  require twin.size == page.size
  claim (changed_count(twin, page) == 0) == (twin == page)
}
