// What a home does with the diffs that several nodes made to one page in the same round.

part merge_numbers, proofs/merge, proofs/merge_numbers

import masks { Lane64 }
import ./block_kinds { BlockKinds }
import ./conflict_block { BlockChanges, Change, ConflictBlock, Conflict, are_by_address, unpacked }
import ./declarations { DeclarationList, number_is_whole }
import ./diff { Diff, block_size, has_any_bit }
import ./kind { Kind, bits_have_the_bytes, byte_of, min_width, same_bytes_same_bits }
import ./rule { Number, NumberChange }

pub data Writer { node: Int, diff: Diff }

// The page that the diffs were made to: its address, its bytes at the last barrier, and the numbers
// that are declared in it.
pub data Base { start: Size, twin: [u8], declared: DeclarationList }

// Adds the other writers' changes to `page`, which is the home's copy and already has the home's.
// The writers are in the order of their numbers. Returns the conflicts in the order of their
// addresses.
pub fn merge(edit page: [u8], base: Base, home: Int, writers: [Writer]) -> List<ConflictBlock> {
  spec is_given =
    are_in_order(writers) and base.is_aligned() and is_home_copy(old page, base.twin, home, writers)

  claim if is_given {
    every at in 0..page.size { page[at] == base.merged_byte(writers, at) }
  }

  claim if is_given { are_by_address(unpacked(result)) }
  claim if is_given {
    every conflict in unpacked(result) {
      at = conflict.address - base.start
      0 <= at < page.size
        and base.has_conflict_at(writers, at)
        and base.lists_changes(conflict, writers)
    }
  }

  claim if is_given {
    every at in 0..page.size {
      if base.has_conflict_at(writers, at) {
        any conflict in unpacked(result) { conflict.address == base.start + at }
      }
    }
  }

  // This is right for a declared number too, unless it has several changers.
  var conflicting = merge_bytes(edit page, home, writers)
  all_agree = conflicting.all(mask => mask == 0)
  if all_agree and base.declared.is_empty() { return [] }

  kinds = kinds_to_settle(base, writers)
  proof if is_given {
    bytes_leave_only_numbers(page, conflicting, kinds, base, writers)
  }

  if all_agree and kinds.all(each => each.is_empty()) { return [] }

  blocks = gather(conflicting, kinds, base, writers)
  spec gathered = conflicting
  for index, block in blocks {
    invariant conflicting.size == blocks.size
    invariant if is_given {
      is_merged_below(index * block_size, page, conflicting, kinds, base, writers)
    }

    spec page_before = page
    spec conflicting_before = conflicting
    if not block.kinds.is_empty() {
      settle_numbers(edit page, edit conflicting[index], block, base)
    }

    proof if is_given {
      next_block_is_merged(
        index, page_before, conflicting_before, page, conflicting, blocks, gathered, kinds, base,
        writers,
      )
    }
  }

  proof if is_given {
    conflicts_list_changes(blocks, gathered, kinds, base, writers)
  }

  conflict_blocks_in(blocks, conflicting)
}

// Merges each byte by itself, and returns a mask for each block, of the bytes on which the writers
// disagree.
fn merge_bytes(edit page: [u8], home: Int, writers: [Writer]) -> List<u64> {
  spec is_given = are_in_order(writers) and has_own_changes(old page, home, writers)

  claim if is_given {
    every at in 0..page.size { page[at] == settled(changes_to(writers, at), (old page)[at]) }
  }

  claim result.size == page.size / block_size
  claim if is_given {
    every at in 0..page.size { is_marked(result, at) == disagree(changes_to(writers, at)) }
  }

  for done, writer in writers {
    // Each byte has some writer's value, unless none that has been applied so far changed it.
    invariant if is_given {
      every at in 0..page.size {
        (any by in writers { by.diff.change_at(at) == page[at] })
          or (page[at] == (old page)[at] and every i, by in writers {
            by.diff.change_at(at) is none or (i >= done and by.node != home)
          })
      }
    }

    if writer.node != home { writer.diff.apply(edit page) }
  }

  proof if is_given {
    prove every at in 0..page.size {
      changes = changes_to(writers, at)
      if changes.is_empty() {
        page[at] == (old page)[at]
      } else {
        any change in changes { change.value == page[at] }
      }
    }
  }

  if not overlap(page.size, writers) {
    proof if is_given {
      prove every at in 0..page.size { not disagree(changes_to(writers, at)) } by {
        changes_are_listed(writers, at)
      }
    }

    return List.filled(page.size / block_size, u64(0))
  }

  conflicting = settle_conflicts(edit page, writers)
  proof if is_given {
    prove every at in 0..page.size {
      is_marked(conflicting, at) == disagree(changes_to(writers, at))
    } by {
      changes_are_listed(writers, at)
    }
  }

  conflicting
}

// Whether more than one writer changed any byte.
fn overlap(page_size: Size, writers: [Writer]) -> Bool {
  claim result or every at in 0..page_size { have_one_writer(writers, at) }

  var changed = List.filled(page_size / block_size, u64(0))
  for done, writer in writers {
    invariant every at in 0..page_size { have_one_writer(writers[..done], at) }
    invariant every at in 0..page_size {
      is_marked(changed, at)
        or every earlier in writers[..done] { earlier.diff.change_at(at) is none }
    }

    spec before = changed
    for blocks_done, block in writer.diff.blocks {
      invariant every at in 0..page_size {
        if is_marked(before, at) { is_marked(changed, at) }
      }

      invariant every at in 0..page_size {
        if is_in(writer.diff.blocks[..blocks_done], at) {
          is_marked(changed, at) and not is_marked(before, at)
        }
      }

      if (changed[block.index] & block.mask) != 0 { return true }
      proof bits_of_both(changed[block.index], block.mask)
      changed[block.index] |= block.mask
    }
  }

  false
}

// Gives each changed byte its first writer's value, and returns a mask for each block, of the bytes
// on which the writers disagree. Each changed byte of `page` starts with one writer's value, so
// they disagree exactly if applying some diff would alter it.
simd fn settle_conflicts(edit page: [u8], writers: [Writer]) -> List<u64> {
  claim every at in 0..page.size { page[at] == settled(changes_to(writers, at), (old page)[at]) }
  claim result.size == page.size / block_size
  claim every at in 0..page.size {
    is_marked(result, at) == would_alter(writers, at, (old page)[at])
  }

  merged = copy page
  var found = List.filled(page.size / block_size, u64(0))
  for from, writer in reverse writers {
    // The diffs go from last to first, so a byte has the earliest value among those applied.
    invariant every at in 0..page.size {
      page[at] == settled(changes_to(writers[from..], at), merged[at])
    }

    // The bytes found so far are those that a later writer's diff would alter.
    invariant every at in 0..page.size {
      is_marked(found, at) == would_alter(writers[from..], at, merged[at])
    }

    // What later writers left in the page only differs at bytes that have been found already.
    invariant every at in 0..page.size { page[at] == merged[at] or is_marked(found, at) }

    writer.diff.apply(edit page)
    prove every at in 0..page.size {
      page[at] == settled(changes_to(writers[from..], at), merged[at])
    } by {
      first_writer_settles(writers[from..], at, merged[at])
    }

    spec before = found
    for blocks_done, block in writer.diff.blocks {
      invariant every at in 0..page.size {
        is_marked(found, at)
          == (is_marked(before, at)
            or (page[at] != merged[at]
              and any seen in writer.diff.blocks[..blocks_done] { seen.index == at / block_size }))
      }

      altered = diff.differences(merged, page, block.index)
      found[block.index] |= altered
    }
  }

  found
}

// Returns each block's changes to its conflicting bytes, and to any numbers that `kinds` gives it.
fn gather(
  conflicting: [u64],
  kinds: [BlockKinds],
  base: Base,
  writers: [Writer],
) -> List<BlockChanges> {
  require kinds.size == conflicting.size

  claim have_marked_changes(result, conflicting, kinds, base, writers)

  var blocks = List.filled_by(conflicting.size, index => {
    BlockChanges.new(base.start + index * block_size, kinds[index])
  })

  for done, writer in writers {
    invariant have_marked_changes(blocks, conflicting, kinds, base, writers[..done])

    add_changes(edit blocks, writer, conflicting, base.twin)
  }

  blocks
}

// Returns the blocks that have a conflict, each with its mask.
fn conflict_blocks_in(take blocks: List<BlockChanges>, conflicting: [u64]) -> List<ConflictBlock> {
  spec all = old blocks
  spec start = all.first()?.start else 0
  spec is_given = are_a_page(all, start) and all.size == conflicting.size

  claim if is_given {
    are_marked_conflicts(unpacked(result), conflicting, start, all, conflicting.size * block_size)
  }

  var conflict_blocks = List<ConflictBlock>()
  for index, block in take blocks {
    invariant if is_given {
      are_marked_conflicts(unpacked(conflict_blocks), conflicting, start, all, index * block_size)
    }

    proof if is_given {
      next_block_is_marked(unpacked(conflict_blocks), all, index, conflicting, start)
    }

    if conflicting[index] == 0 { continue }
    conflict_blocks.push(ConflictBlock.new(block, conflicting[index]))
  }

  conflict_blocks
}

// Adds a writer's changes to the blocks' numbers, and to the bytes that are in `wanted`, which has
// a mask for each block.
simd fn add_changes(edit blocks: [BlockChanges], writer: Writer, wanted: [u64], twin: [u8]) {
  require wanted.size == blocks.size

  claim every index, block in blocks {
    has_added(block, (old blocks)[index], index, writer, wanted[index], twin)
  }

  var bytes = [u8(0); block_size]
  spec var done = 0
  writer.diff.each_block((block, values) => {
    invariant every index, each in blocks {
      if any earlier in writer.diff.blocks[..done] { earlier.index == index } {
        has_added(each, (old blocks)[index], index, writer, wanted[index], twin)
      } else {
        identical(each, (old blocks)[index])
      }
    }

    prove block == writer.diff.blocks[done]
    kinds = blocks[block.index].kinds
    spec before = blocks[block.index]
    mask = (block.mask & wanted[block.index]) | kinds.touched_by(block.mask)
    if mask != 0 {
      // A diff has only a number's changed bytes, and the rest are the twin's.
      if not kinds.is_empty() { bytes.copy_from(twin.chunk(block.index, block_size)) }
      diff.unpack(values, block.mask, edit bytes)
      proof diff.changes_in_block(writer.diff, done)
      prove is_writers_block(bytes, block.index, writer, kinds, twin)
      blocks[block.index].add(writer.node, mask, bytes)
    }

    proof block_is_added(
      blocks[block.index],
      before,
      mask,
      bytes,
      done,
      writer,
      wanted[block.index],
      twin,
    )
    spec done += 1
  })

  prove every index, block in blocks {
    has_added(block, (old blocks)[index], index, writer, wanted[index], twin)
  } by {
    if every own in writer.diff.blocks { own.index != index } {
      nothing_to_add(block, index, writer, wanted[index], twin)
    }
  }
}

// The value that the byte at offset `at` has after a merge.
pub spec fn Base.merged_byte(self, writers: [Writer], at: Int) -> u8 {
  number = @number_at(at) else return settled(changes_to(writers, at), @twin.get(at) else 0)
  bits = number.settled(@changes_to(number, writers), @old_bits(number))
  byte_of(bits, @start + at - number.address)
}

// Whether a conflict is reported at offset `at`.
pub spec fn Base.has_conflict_at(self, writers: [Writer], at: Int) -> Bool {
  number = @number_at(at) else return disagree(changes_to(writers, at))
  number.address == @start + at
    and number.is_conflict(@changes_to(number, writers), @old_bits(number))
}

// Whether a conflict has the writers' changes to its byte or its number.
pub spec fn Base.lists_changes(self, conflict: Conflict, writers: [Writer]) -> Bool {
  at = conflict.address - @start
  number = @number_at(at) else return conflict.is_of_byte(changes_to(writers, at))
  conflict.is_of_number(number.kind, @changes_to(number, writers))
}

pub spec fn Base.is_aligned(self) -> Bool {
  @start % block_size == 0 and @twin.size % block_size == 0
}

// Whether the page has its home's changes, and is like the twin where no writer changed it.
pub spec fn is_home_copy(page: [u8], twin: [u8], home: Int, writers: [Writer]) -> Bool {
  has_own_changes(page, home, writers) and page.size == twin.size and every at in 0..page.size {
    if changes_to(writers, at).is_empty() { page[at] == twin[at] }
  }
}

// The value that a byte has after these changes to it, if it had `was` before.
pub spec fn settled(changes: [Change], was: u8) -> u8 {
  if changes.is_empty() { was } else { changes[0].value }
}

// Whether some of the changes to a byte gave it different values.
pub spec fn disagree(changes: [Change]) -> Bool {
  any change in changes { change.value != changes[0].value }
}

// The writers' changes to the byte at offset `at`, in their order.
pub spec fn changes_to(writers: [Writer], at: Int) -> List<Change> {
  opaque

  last = writers.last() else return []
  earlier = changes_to(writers[..writers.size - 1], at)
  value = last.diff.change_at(at) else return earlier
  earlier + [Change { node: last.node, value }]
}

// Whether the page already has the changes that its home made.
pub spec fn has_own_changes(page: [u8], home: Int, writers: [Writer]) -> Bool {
  every writer in writers {
    writer.node != home or every at, byte in page { (writer.diff.change_at(at) else byte) == byte }
  }
}

pub spec fn are_in_order(writers: [Writer]) -> Bool {
  every j in 0..writers.size {
    every i in 0..j { writers[i].node < writers[j].node }
  }
}
