// How a merge settles the declared numbers that several nodes changed.

part of merge

// The first byte of each word, which is 8 bytes at a multiple of 8. No number is in two words.
const word_starts: u64 = 0x0101_0101_0101_0101

// Returns each block's numbers, or none for a block in which no number can have several changers.
// The list is empty if nothing is declared.
fn kinds_to_settle(base: Base, writers: [Writer]) -> List<BlockKinds> {
  if base.declared.is_empty() { return [] }

  is_shared = shared_blocks(base.twin.size / block_size, writers)
  List.filled_by(is_shared.size, index => {
    if not is_shared[index] { return BlockKinds.empty() }
    kinds_in(base.declared, base.start + index * block_size)
  })
}

// Says for each block whether it has a word that more than one writer changed.
fn shared_blocks(block_count: Size, writers: [Writer]) -> List<Bool> {
  var changed = List.filled(block_count, u64(0)), is_shared = List.filled(block_count, false)
  for writer in writers {
    for block in writer.diff.blocks {
      words = words_touched_by(block.mask)
      if (changed[block.index] & words) != 0 { is_shared[block.index] = true }
      changed[block.index] |= words
    }
  }

  is_shared
}

// Returns a mask of the first byte of each word that has any byte in `mask`.
inline fn words_touched_by(mask: u64) -> u64 {
  in_two = mask | (mask >> 1)
  in_four = in_two | (in_two >> 2)
  (in_four | (in_four >> 4)) & word_starts
}

// Returns the numbers in the block at address `start`.
fn kinds_in(declared: Declarations, start: Int) -> BlockKinds {
  var kinds = BlockKinds.empty()
  for slot in 0..block_size / 4 {
    k = 4 * slot
    if declared.find(start + k) is some(number) and number.address == start + k {
      kinds.set(k, number.kind)
    }
  }

  kinds
}

// Gives each of a block's numbers its value. `disputed` is the block's mask, in which a number is
// left with just its first byte if it's a conflict, and otherwise with none.
fn settle_numbers(edit page: [u8], edit disputed: u64, block: BlockChanges, base: Base) {
  for slot in 0..block_size / 4 {
    k = 4 * slot
    if block.kinds.get(k) is none { continue }
    number = base.declared.find(block.start + k) else panic("a block's numbers are declared ones")
    (kind, at) = (number.kind, number.address - base.start)
    settlement = number.settle(block.unpack_number(k, kind), kind.load(base.twin, at))
    kind.store(edit page, at, settlement.bits)
    own_bytes = ((u64(1) << kind.width) - 1) << k
    disputed = (disputed & ~own_bytes) | (u64(settlement.is_conflict) << k)
  }
}
