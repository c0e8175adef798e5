// How a merge settles the declared numbers that several nodes changed.

part of merge

// The first byte of each word, which is 8 bytes at a multiple of 8. No number is in two words.
const word_starts: u64 = 0x0101_0101_0101_0101

// Returns the numbers to settle in each of the page's blocks. A block has none unless one of its
// numbers may have several changers.
fn kinds_to_settle(base: Base, writers: [Writer]) -> List<BlockKinds> {
  claim result.size == base.twin.size / block_size
  claim if base.is_aligned() { are_kinds_to_settle(result, base, writers) }

  block_count = base.twin.size / block_size
  if base.declared.is_empty() { return List.filled(block_count, BlockKinds.empty()) }

  is_shared = shared_blocks(block_count, writers)
  kinds = List.filled_by(is_shared.size, index => {
    if not is_shared[index] { return BlockKinds.empty() }
    kinds_in(base.declared, base.start + index * block_size)
  })

  proof if base.is_aligned() { shared_blocks_will_do(kinds, is_shared, base, writers) }
  kinds
}

// Says for each block whether it has a word that more than one writer changed.
fn shared_blocks(block_count: Size, writers: [Writer]) -> List<Bool> {
  claim result.size == block_count and mark_shared_words(result, writers)

  var changed = List.filled(block_count, u64(0)), is_shared = List.filled(block_count, false)
  for done, writer in writers {
    // The words that earlier writers share are found, and `changed` has all that they changed.
    invariant mark_shared_words(is_shared, writers[..done])
    invariant every word in 0..8 * block_count {
      has_word(changed, word) or every earlier in writers[..done] { not earlier.changes_word(word) }
    }

    spec before = changed
    spec shared_before = is_shared
    for blocks_done, block in writer.diff.blocks {
      invariant every index, was in shared_before { is_shared[index] or not was }
      invariant every word in 0..8 * block_count {
        if has_word(before, word) { has_word(changed, word) }
      }

      invariant every word in 0..8 * block_count {
        if writer.changes_word(word)
            and any seen in writer.diff.blocks[..blocks_done] { seen.index == word / 8 } {
          has_word(changed, word) and (is_shared[word / 8] or not has_word(before, word))
        }
      }

      words = words_touched_by(block.mask)
      prove every word in 8 * block.index..8 * block.index + 8 {
        writer.changes_word(word) == has_bit(words, word % 8 * 8)
      } by {
        diff.mask_shows_touches(writer.diff, blocks_done, word % 8 * 8, 8)
      }

      if (changed[block.index] & words) != 0 { is_shared[block.index] = true }
      changed[block.index] |= words
    }

    proof words_are_in_blocks(writer)
  }

  is_shared
}

// Returns a mask of the first byte of each word that has any byte in `mask`.
inline fn words_touched_by(mask: u64) -> u64 {
  claim every k in 0..block_size {
    has_bit(result, k) == (k % 8 == 0 and has_any_bit(mask, k, 8))
  }

  in_two = mask | (mask >> 1)
  in_four = in_two | (in_two >> 2)
  (in_four | (in_four >> 4)) & word_starts
}

// Returns the numbers in the block at address `start`.
fn kinds_in(declared: DeclarationList, start: Size) -> BlockKinds {
  require start % block_size == 0

  claim every k in 0..block_size { result.kind_at(k) == kind_starting_at(declared, start + k) }

  var kinds = BlockKinds.empty()
  for k in 0..block_size by min_width {
    invariant every i in 0..block_size {
      kinds.kind_at(i) == if i < k { kind_starting_at(declared, start + i) } else { none }
    }

    if declared.find(start + k) is some(number) and number.address == start + k {
      kinds.set(k, number.kind)
    }
  }

  kinds
}

// Gives each of a block's numbers its value. `conflicting` is the block's mask, in which a number
// is left with just its first byte if it's a conflict, and otherwise with none.
fn settle_numbers(edit page: [u8], edit conflicting: u64, block: BlockChanges, base: Base) {
  spec is_given = has_declared_kinds(block, base)

  claim if is_given { has_settled(page, old page, block, base, block_size) }
  claim if is_given {
    has_marked(conflicting, old conflicting, block, base, block_size)
  }

  for k in 0..block_size by min_width {
    invariant k % min_width == 0
    invariant if is_given { has_settled(page, old page, block, base, k) }
    invariant if is_given { has_marked(conflicting, old conflicting, block, base, k) }

    if block.kinds.get(k) is none { continue }
    number = base.declared.find(block.start + k) else panic("a block's numbers are declared ones")
    (kind, at) = (number.kind, number.address - base.start)
    settlement = number.settle(block.unpack_number(k, kind), kind.load(base.twin, at))
    kind.store(edit page, at, settlement.bits)
    conflicting = with_number_marked(conflicting, k, kind, settlement.is_conflict)
    proof number_is_whole(base.declared, block.start + k)
  }
}

inline fn with_number_marked(mask: u64, k: Lane64, kind: Kind, is_conflict: Bool) -> u64 {
  claim every i in 0..block_size {
    has_bit(result, i)
      == if k <= i < k + kind.width { i == k and is_conflict } else { has_bit(mask, i) }
  }

  own_bytes = ((u64(1) << kind.width) - 1) << k
  (mask & ~own_bytes) | (u64(is_conflict) << k)
}

pub spec fn Base.number_at(self, at: Int) -> Number? { @declared.number_at(@start + at) }

pub spec fn Base.old_bits(self, number: Number) -> u64 {
  number.kind.bits_at(@twin, number.address - @start)
}

pub spec fn Base.changes_to(self, number: Number, writers: [Writer]) -> List<NumberChange> {
  changes_to_number(writers, @twin, number.kind, number.address - @start)
}

// The whole values of the writers that changed the number at offset `at`, in their order.
pub spec fn changes_to_number(
  writers: [Writer],
  twin: [u8],
  kind: Kind,
  at: Int,
) -> List<NumberChange> {
  opaque

  last = writers.last() else return []
  earlier = changes_to_number(writers[..writers.size - 1], twin, kind, at)
  with_number_change(earlier, last, twin, kind, at)
}

pub spec fn Writer.bits_at(self, twin: [u8], kind: Kind, at: Int) -> u64 {
  opaque

  kind.bits_at(@diff.view(twin, at, kind.width), 0)
}
