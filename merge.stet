// What a home does with the diffs that several nodes made to one page in the same round.

part merge_numbers, proofs/merge

import ./block_kinds { BlockKinds }
import ./clash { BlockChanges, Change, Clash, Conflict, are_by_address, unpacked }
import ./declarations { Declarations }
import ./diff { Diff, block_size }

pub data Writer { node: Int, diff: Diff }

// The page that the diffs were made to: its address, its bytes at the last barrier, and the numbers
// that are declared in it.
pub data Base { start: Int, twin: [u8], declared: Declarations }

// Adds the other writers' changes to `page`, which is the home's copy and already has the home's.
// The writers are in the order of their numbers. Returns the conflicts in the order of their
// addresses.
pub fn merge(edit page: [u8], base: Base, home: Int, writers: [Writer]) -> List<Clash> {
  // This is right for a declared number too, unless it has several changers.
  var disputed = merge_bytes(edit page, home, writers)
  kinds = kinds_to_settle(base, writers)
  if disputed.all(mask => mask == 0) and kinds.all(each => each.is_empty()) { return [] }

  blocks = gather(disputed, kinds, base, writers)
  for index, block in blocks {
    if not block.kinds.is_empty() { settle_numbers(edit page, edit disputed[index], block, base) }
  }

  clashes_in(blocks, disputed)
}

// Merges each byte by itself, and returns a mask for each block, of the bytes on which the writers
// disagree.
fn merge_bytes(edit page: [u8], home: Int, writers: [Writer]) -> List<u64> {
  spec is_given = are_in_order(writers) and has_own_changes(old page, home, writers)

  claim if is_given {
    every at in 0..page.size { page[at] == settled(changes_to(writers, at), (old page)[at]) }
  }

  claim result.size == page.size / block_size
  claim if is_given {
    every at in 0..page.size { is_marked(result, at) == disagree(changes_to(writers, at)) }
  }

  for done, writer in writers {
    // Each byte has some writer's value, unless none that has been applied so far changed it.
    invariant if is_given {
      every at in 0..page.size {
        (any by in writers { by.diff.change_at(at) == page[at] })
          or (page[at] == (old page)[at] and every i, by in writers {
            by.diff.change_at(at) is none or (i >= done and by.node != home)
          })
      }
    }

    if writer.node != home { writer.diff.apply(edit page) }
  }

  proof if is_given {
    prove every at in 0..page.size {
      changes = changes_to(writers, at)
      if changes.is_empty() {
        page[at] == (old page)[at]
      } else {
        any change in changes { change.value == page[at] }
      }
    }
  }

  if not overlap(page.size, writers) {
    proof if is_given {
      prove every at in 0..page.size { not disagree(changes_to(writers, at)) } by {
        changes_are_listed(writers, at)
      }
    }

    return List.filled(page.size / block_size, u64(0))
  }

  disputed = settle_disputes(edit page, writers)
  proof if is_given {
    prove every at in 0..page.size {
      is_marked(disputed, at) == disagree(changes_to(writers, at))
    } by {
      changes_are_listed(writers, at)
    }
  }

  disputed
}

// Whether more than one writer changed any byte.
fn overlap(page_size: Size, writers: [Writer]) -> Bool {
  claim result or every at in 0..page_size { have_one_writer(writers, at) }

  var changed = List.filled(page_size / block_size, u64(0))
  for done, writer in writers {
    invariant every at in 0..page_size { have_one_writer(writers[..done], at) }
    invariant every at in 0..page_size {
      is_marked(changed, at)
        or every earlier in writers[..done] { earlier.diff.change_at(at) is none }
    }

    spec before = changed
    for blocks_done, block in writer.diff.blocks {
      invariant every at in 0..page_size {
        if is_marked(before, at) { is_marked(changed, at) }
      }

      invariant every at in 0..page_size {
        if is_in(writer.diff.blocks[..blocks_done], at) {
          is_marked(changed, at) and not is_marked(before, at)
        }
      }

      if (changed[block.index] & block.mask) != 0 { return true }
      proof bits_of_both(changed[block.index], block.mask)
      changed[block.index] |= block.mask
    }
  }

  false
}

// Gives each changed byte its first writer's value, and returns a mask for each block, of the bytes
// on which the writers disagree. Each changed byte of `page` starts with one writer's value, so
// they disagree exactly if applying some diff would alter it.
simd fn settle_disputes(edit page: [u8], writers: [Writer]) -> List<u64> {
  claim every at in 0..page.size { page[at] == settled(changes_to(writers, at), (old page)[at]) }
  claim result.size == page.size / block_size
  claim every at in 0..page.size {
    is_marked(result, at) == would_alter(writers, at, (old page)[at])
  }

  merged = copy page
  var found = List.filled(page.size / block_size, u64(0))
  for from, writer in reverse writers {
    // The diffs go from last to first, so a byte has the earliest value among those applied.
    invariant every at in 0..page.size {
      page[at] == settled(changes_to(writers[from..], at), merged[at])
    }

    // The bytes found so far are those that a later writer's diff would alter.
    invariant every at in 0..page.size {
      is_marked(found, at) == would_alter(writers[from..], at, merged[at])
    }

    // What later writers left in the page only differs at bytes that have been found already.
    invariant every at in 0..page.size { page[at] == merged[at] or is_marked(found, at) }

    writer.diff.apply(edit page)
    prove every at in 0..page.size {
      page[at] == settled(changes_to(writers[from..], at), merged[at])
    } by {
      first_writer_settles(writers[from..], at, merged[at])
    }

    spec before = found
    for blocks_done, block in writer.diff.blocks {
      invariant every at in 0..page.size {
        is_marked(found, at)
          == (is_marked(before, at)
            or (page[at] != merged[at]
              and any seen in writer.diff.blocks[..blocks_done] { seen.index == at / block_size }))
      }

      altered = diff.differences(merged, page, block.index)
      found[block.index] |= altered
    }
  }

  found
}

// Returns each block's changes to its disputed bytes, and to any numbers that `kinds` gives it.
fn gather(
  disputed: [u64],
  kinds: [BlockKinds],
  base: Base,
  writers: [Writer],
) -> List<BlockChanges> {
  var blocks = List.filled_by(disputed.size, index => {
    BlockChanges.new(base.start + index * block_size, kinds.get(index) else BlockKinds.empty())
  })

  for done, writer in writers {
    invariant have_marked_changes(blocks, disputed, base.start, writers[..done])

    add_changes(edit blocks, writer, disputed, base.twin)
  }

  blocks
}

// Returns a clash for each block that has a disputed byte.
fn clashes_in(take blocks: List<BlockChanges>, disputed: [u64]) -> List<Clash> {
  var clashes = List<Clash>()
  for index, block in take blocks {
    if disputed[index] == 0 { continue }
    clashes.push(Clash.new(block, disputed[index]))
  }

  clashes
}

// Adds a writer's changes to the bytes that are in `wanted`, which has a mask for each block, and
// to the blocks' numbers.
simd fn add_changes(edit blocks: [BlockChanges], writer: Writer, wanted: [u64], twin: [u8]) {
  require wanted.size == blocks.size

  claim every index, block in blocks { block.start == (old blocks)[index].start }
  claim every at in 0..blocks.size * block_size {
    if is_marked(wanted, at) {
      changes_at(blocks, at) == with_change(changes_at(old blocks, at), writer, at)
    }
  }

  var bytes = [u8(0); block_size]
  spec var done = 0
  proof diff.changes_are_in_blocks(writer.diff)
  writer.diff.each_block((block, values) => {
    invariant every index, each in blocks { each.start == (old blocks)[index].start }
    invariant every at in 0..blocks.size * block_size {
      if is_marked(wanted, at) {
        was = changes_at(old blocks, at)
        changes_at(blocks, at)
          == if writer.diff.is_before(at, done) { with_change(was, writer, at) } else { was }
      }
    }

    prove block == writer.diff.blocks[done]
    proof diff.changes_in_block(writer.diff, done)
    spec before = blocks
    kinds = blocks[block.index].kinds
    mask = (block.mask & wanted[block.index]) | kinds.touched_by(block.mask)
    proof bits_of_both(block.mask, wanted[block.index])
    if mask != 0 {
      // A diff has only a number's changed bytes, and the rest are the twin's.
      if not kinds.is_empty() { bytes.copy_from(twin.chunk(block.index, block_size)) }
      diff.unpack(values, block.mask, edit bytes)
      blocks[block.index].add(writer.node, mask, bytes)
    }

    prove every at in block.index * block_size..(block.index + 1) * block_size {
      if is_marked(wanted, at) {
        changes_at(blocks, at) == with_change(changes_at(before, at), writer, at)
      }
    }

    spec done += 1
  })
}

// The value that a byte has after these changes to it, if it had `was` before.
pub spec fn settled(changes: [Change], was: u8) -> u8 {
  if changes.is_empty() { was } else { changes[0].value }
}

// Whether some of the changes to a byte gave it different values.
pub spec fn disagree(changes: [Change]) -> Bool {
  any change in changes { change.value != changes[0].value }
}

// The writers' changes to the byte at offset `at`, in their order.
pub spec fn changes_to(writers: [Writer], at: Int) -> List<Change> {
  opaque

  last = writers.last() else return []
  earlier = changes_to(writers[..writers.size - 1], at)
  value = last.diff.change_at(at) else return earlier
  earlier + [Change { node: last.node, value }]
}

// Whether the page already has the changes that its home made.
pub spec fn has_own_changes(page: [u8], home: Int, writers: [Writer]) -> Bool {
  every writer in writers {
    writer.node != home or every at, byte in page { (writer.diff.change_at(at) else byte) == byte }
  }
}

pub spec fn are_in_order(writers: [Writer]) -> Bool {
  every j in 0..writers.size {
    every i in 0..j { writers[i].node < writers[j].node }
  }
}
