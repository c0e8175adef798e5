// Lemmas about the numbers that a merge settles, and the terms that those loops' invariants use.

part of merge

// These changes, followed by any that the writer made to the number at `at`.
spec fn with_number_change(
  changes: [NumberChange],
  writer: Writer,
  twin: [u8],
  kind: Kind,
  at: Int,
) -> List<NumberChange> {
  if not writer.diff.touches(at, kind.width) { return changes }
  changes + [NumberChange { node: writer.node, bits: writer.bits_at(twin, kind, at) }]
}

// `changes_to_number` has each changer once, in order.
pub proof fn number_changes_are_listed(writers: [Writer], twin: [u8], kind: Kind, at: Int) {
  spec changes = changes_to_number(writers, twin, kind, at)

  require are_in_order(writers)
  decreases writers.size

  claim rule.are_by_node(changes)
  claim every change in changes {
    any writer in writers {
      writer.node == change.node
        and writer.diff.touches(at, kind.width)
        and change.bits == writer.bits_at(twin, kind, at)
    }
  }

  claim every writer in writers {
    if writer.diff.touches(at, kind.width) {
      any change in changes {
        change.node == writer.node and change.bits == writer.bits_at(twin, kind, at)
      }
    }
  }

  if writers.size > 0 {
    number_changes_are_listed(writers[..writers.size - 1], twin, kind, at)
  }
}

spec fn Writer.changes_word(self, word: Int) -> Bool {
  opaque

  @diff.touches(8 * word, 8)
}

spec fn has_word(marks: [u64], word: Int) -> Bool {
  has_bit(marks.get(word / 8) else 0, word % 8 * 8)
}

// Whether each block that has a word with several writers is marked.
spec fn mark_shared_words(is_shared: [Bool], writers: [Writer]) -> Bool {
  every word in 0..8 * is_shared.size {
    is_shared[word / 8] or every j in 0..writers.size {
      every i in 0..j {
        not (writers[i].changes_word(word) and writers[j].changes_word(word))
      }
    }
  }
}

proof fn words_are_in_blocks(writer: Writer) {
  claim every word: Int {
    if writer.changes_word(word) {
      any block in writer.diff.blocks { block.index == word / 8 }
    }
  }
}

spec fn have_one_changer(writers: [Writer], at: Int, width: Int) -> Bool {
  opaque

  every j in 0..writers.size {
    every i in 0..j {
      not (writers[i].diff.touches(at, width) and writers[j].diff.touches(at, width))
    }
  }
}

spec fn kind_starting_at(declared: DeclarationList, address: Int) -> Kind? {
  number = try declared.number_at(address)
  if number.address == address { number.kind } else { none }
}

spec fn kind_at(kinds: [BlockKinds], at: Int) -> Kind? {
  block = try kinds.get(at / block_size)
  block.kind_at(at % block_size)
}

// Whether these are declared numbers, and include all that have several changers.
spec fn are_kinds_to_settle(kinds: [BlockKinds], base: Base, writers: [Writer]) -> Bool {
  every at in 0..base.twin.size {
    declared = kind_starting_at(base.declared, base.start + at)
    kind_at(kinds, at) == declared
      or (kind_at(kinds, at) is none
        and declared is some(kind)
        and have_one_changer(writers, at, kind.width))
  }
}

// A number that has several changers is in a word that does.
proof fn shared_blocks_will_do(
  kinds: [BlockKinds],
  is_shared: [Bool],
  base: Base,
  writers: [Writer],
) {
  require base.is_aligned(), base.twin.size == kinds.size * block_size, is_shared.size == kinds.size
  require mark_shared_words(is_shared, writers)
  require every index, own in kinds {
    every k in 0..block_size {
      address = base.start + index * block_size + k
      own.kind_at(k)
        == if is_shared[index] { kind_starting_at(base.declared, address) } else { none }
    }
  }

  claim are_kinds_to_settle(kinds, base, writers)

  prove every at in 0..base.twin.size {
    if not is_shared[at / block_size]
        and kind_starting_at(base.declared, base.start + at) is some(kind) {
      have_one_changer(writers, at, kind.width)
    }
  } by {
    if kind_starting_at(base.declared, base.start + at) is some(kind) {
      // A number is aligned, so it ends in the word where it starts.
      prove at + kind.width <= 8 * (at / 8) + 8
      prove every writer in writers {
        if writer.diff.touches(at, kind.width) { writer.changes_word(at / 8) }
      }
    }
  }
}

// A number is wholly in one block.
proof fn number_is_in_block(base: Base, at: Int) {
  require base.is_aligned(), 0 <= at < base.twin.size
  claim if base.number_at(at) is some(number) {
    first = number.address - base.start
    0 <= first <= base.twin.size - number.kind.width
      and first / block_size == at / block_size
      and base.number_at(first) == number
  }
}

// Whether a page and its marks are as a merge leaves them, but for the numbers that are still to
// be settled, which are those in `kinds` from offset `end` on.
spec fn is_merged_below(
  end: Int,
  page: [u8],
  marks: [u64],
  kinds: [BlockKinds],
  base: Base,
  writers: [Writer],
) -> Bool {
  every at in 0..page.size {
    (at >= end and is_to_settle(at, kinds, base))
      or (page[at] == base.merged_byte(writers, at)
        and is_marked(marks, at) == base.has_conflict_at(writers, at))
  }
}

spec fn is_to_settle(at: Int, kinds: [BlockKinds], base: Base) -> Bool {
  base.number_at(at) is some(number) and kind_at(kinds, number.address - base.start) is not none
}

// Merging by bytes gives a number its only changer's bits, and reports nothing.
proof fn one_changer_settles(number: Number, at: Int, base: Base, writers: [Writer]) {
  spec first = number.address - base.start

  require base.is_aligned(), are_in_order(writers), 0 <= at < base.twin.size
  require base.number_at(at) == number, have_one_changer(writers, first, number.kind.width)

  claim base.merged_byte(writers, at) == settled(changes_to(writers, at), base.twin[at])
  claim not base.has_conflict_at(writers, at) and not disagree(changes_to(writers, at))

  kind = number.kind
  changes = base.changes_to(number, writers)
  changes_are_listed(writers, at)
  number_changes_are_listed(writers, base.twin, kind, first)
  prove changes.size <= 1 by {
    if changes.size > 1 { prove changes[0].node < changes[1].node }
  }

  rule.nothing_is_blended(number, changes, base.old_bits(number))
  if writers.first_where(writer => writer.diff.touches(first, kind.width)) is some(only) {
    view = only.diff.view(base.twin, first, kind.width)
    bits_have_the_bytes(kind, view, 0)
    prove base.merged_byte(writers, at) == view[at - first]
  } else {
    bits_have_the_bytes(kind, base.twin, first)
  }
}

// Merging by bytes leaves just the numbers in `kinds` to be settled.
proof fn bytes_leave_only_numbers(
  page: [u8],
  marks: [u64],
  kinds: [BlockKinds],
  base: Base,
  writers: [Writer],
) {
  require base.is_aligned(), are_in_order(writers), page.size == base.twin.size
  require are_kinds_to_settle(kinds, base, writers)
  require every at in 0..page.size {
    page[at] == settled(changes_to(writers, at), base.twin[at])
      and is_marked(marks, at) == disagree(changes_to(writers, at))
  }

  claim is_merged_below(0, page, marks, kinds, base, writers)

  prove every at in 0..page.size {
    is_to_settle(at, kinds, base)
      or (page[at] == base.merged_byte(writers, at)
        and is_marked(marks, at) == base.has_conflict_at(writers, at))
  } by {
    number_is_in_block(base, at)
    if base.number_at(at) is some(number) and not is_to_settle(at, kinds, base) {
      one_changer_settles(number, at, base, writers)
    }
  }
}

spec fn has_declared_kinds(block: BlockChanges, base: Base) -> Bool {
  every k in 0..block_size {
    block.kinds.kind_at(k) is none
      or block.kinds.kind_at(k) == kind_starting_at(base.declared, block.start + k)
  }
}

// The number that an address is part of, if it's one of a block's and starts before its byte `end`.
spec fn number_in(block: BlockChanges, base: Base, end: Int, address: Int) -> Number? {
  number = try base.declared.number_at(address)
  k = number.address - block.start
  if k < end and block.kinds.kind_at(k) is not none { number } else { none }
}

// Whether those numbers have their values, and the rest of the page is as it was.
spec fn has_settled(page: [u8], was: [u8], block: BlockChanges, base: Base, end: Int) -> Bool {
  page.size == was.size and every at in 0..page.size {
    if number_in(block, base, end, base.start + at) is some(number) {
      changes = block.changes_to_number(number.address - block.start)
      page[at]
        == byte_of(number.settled(changes, base.old_bits(number)), base.start + at - number.address)
    } else {
      page[at] == was[at]
    }
  }
}

// The same, for the block's mask of conflicts.
spec fn has_marked(mask: u64, was: u64, block: BlockChanges, base: Base, end: Int) -> Bool {
  every k in 0..block_size {
    if number_in(block, base, end, block.start + k) is some(number) {
      is_conflict = number.is_conflict(block.changes_to_number(k), base.old_bits(number))
      has_bit(mask, k) == (number.address == block.start + k and is_conflict)
    } else {
      has_bit(mask, k) == has_bit(was, k)
    }
  }
}

// Settling a block's numbers leaves one more block merged.
proof fn next_block_is_merged(
  index: Int,
  page_before: [u8],
  marks_before: [u64],
  page: [u8],
  marks: [u64],
  blocks: [BlockChanges],
  gathered: [u64],
  kinds: [BlockKinds],
  base: Base,
  writers: [Writer],
) {
  require base.is_aligned(), 0 <= index < blocks.size, page.size == base.twin.size
  require page.size == blocks.size * block_size
  require marks.size == blocks.size, marks_before.size == blocks.size
  require have_marked_changes(blocks, gathered, kinds, base, writers)
  require is_merged_below(index * block_size, page_before, marks_before, kinds, base, writers)
  require has_declared_kinds(blocks[index], base)
  require has_settled(page, page_before, blocks[index], base, block_size)
  require has_marked(marks[index], marks_before[index], blocks[index], base, block_size)
  require every other, mask in marks { other == index or mask == marks_before[other] }

  claim is_merged_below((index + 1) * block_size, page, marks, kinds, base, writers)

  block = blocks[index]
  prove every at in 0..page.size {
    if at / block_size == index and is_to_settle(at, kinds, base) {
      page[at] == base.merged_byte(writers, at)
        and is_marked(marks, at) == base.has_conflict_at(writers, at)
    } else {
      page[at] == page_before[at] and is_marked(marks, at) == is_marked(marks_before, at)
    }
  } by {
    number_is_in_block(base, at)
    prove (number_in(block, base, block_size, base.start + at) is not none)
      == (at / block_size == index and is_to_settle(at, kinds, base))
    if number_in(block, base, block_size, base.start + at) is some(number) {
      prove block.kinds.kind_at(number.address - block.start) == number.kind
    }
  }
}

// The blocks have all of the changes for each conflict that there turns out to be.
proof fn conflicts_list_changes(
  blocks: [BlockChanges],
  gathered: [u64],
  kinds: [BlockKinds],
  base: Base,
  writers: [Writer],
) {
  require base.is_aligned(), are_in_order(writers), base.twin.size == blocks.size * block_size
  require are_kinds_to_settle(kinds, base, writers)
  require have_marked_changes(blocks, gathered, kinds, base, writers)
  require every at in 0..base.twin.size {
    is_marked(gathered, at) == disagree(changes_to(writers, at))
  }

  claim every at in 0..base.twin.size {
    if base.has_conflict_at(writers, at) {
      conflict_at(blocks, at) is some(conflict) and base.lists_changes(conflict, writers)
    }
  } by {
    if base.number_at(at) is some(number) and kind_at(kinds, at) is none {
      one_changer_settles(number, at, base, writers)
    }
  }
}
