// Lemmas about what the barrier does with declared numbers.

part of exchange

spec fn is_base_of(base: Base, page: Int, homes: Homes, declared: Declarations) -> Bool {
  base.is_aligned()
    and base.start == homes.layout.start_of(page)
    and base.twin == homes.page(page)
    and every at in base.start..base.start + homes.layout.held_page_size() {
      base.declared.number_at(at) == declared.listed().number_at(at)
    }
}

// `changes_to_number` has each changer once, in order.
pub proof fn number_changes_are_listed(memories: [Memory], homes: Homes, number: Number) {
  spec changes = changes_to_number(memories, homes, number)

  require memories.size <= Size.max_items()
  decreases memories.size

  claim rule.are_by_node(changes)
  claim every change in changes {
    0 <= change.node < memories.size
      and is_changer(memories[change.node], homes, number)
      and change.bits == bits_in(memories[change.node], homes, number)
  }

  claim every node, memory in memories {
    not is_changer(memory, homes, number) or any change in changes { change.node == node }
  }

  if memories.size > 0 {
    number_changes_are_listed(memories[..memories.size - 1], homes, number)
  }
}

pub proof fn bits_are_seen(memory: Memory, homes: Homes, number: Number, at: Int) {
  require number.address <= at < number.end()
  claim byte_of(bits_in(memory, homes, number), at - number.address)
    == byte_in(memory.drafts, homes, at)

  bytes = bytes_in(memory, homes, number)
  bits_have_the_bytes(number.kind, bytes, 0)
}

pub proof fn old_bits_are_published(homes: Homes, number: Number, at: Int) {
  require number.address <= at < number.end()
  claim byte_of(old_bits(homes, number), at - number.address) == homes.byte(at)

  bytes = old_bytes(homes, number)
  bits_have_the_bytes(number.kind, bytes, 0)
}

// A number is aligned, so it's wholly in one page.
proof fn number_is_in_page(address: Int, homes: Homes, declared: Declarations) {
  spec page = homes.layout.page_of(address)
  spec start = homes.layout.start_of(page)

  claim if declared.listed().number_at(address) is some(number) {
    start <= number.address and number.end() <= start + homes.layout.held_page_size()
  }

  claim if declared.listed().number_at(address) is some(number) {
    every at in number.address..number.end() {
      homes.layout.page_of(at) == page and homes.layout.offset_of(at) == at - start
    }
  }

  // No number crosses the edge of a block, and a page ends at one.
  page_is_whole_blocks(homes.layout, page)
}

// If no other node changed its page, a byte is left as this node sees it, declared or not.
proof fn one_node_settles(
  at: Int,
  only: Int,
  memories: [Memory],
  homes: Homes,
  declared: Declarations,
) {
  require memories.size <= Size.max_items()
  require every node, memory in memories {
    node == only or not has_changed(memory, homes, homes.layout.page_of(at))
  }

  claim not has_conflict_at(at, memories, homes, declared)
  claim next_byte(at, memories, homes, declared)
    == if memories.get(only) is some(memory) {
      byte_in(memory.drafts, homes, at)
    } else {
      homes.byte(at)
    }

  if declared.listed().number_at(at) is some(number) {
    changes = changes_to_number(memories, homes, number)
    number_is_in_page(at, homes, declared)
    number_changes_are_listed(memories, homes, number)
    prove every change in changes { change.node == only }
    prove changes.size <= 1 by {
      if changes.size > 1 { prove changes[0].node < changes[1].node }
    }

    rule.nothing_is_blended(number, changes, old_bits(homes, number))
    old_bits_are_published(homes, number, at)
    if memories.get(only) is some(memory) { bits_are_seen(memory, homes, number, at) }
  } else {
    changes_are_listed(memories, homes, at)
  }
}

// A writer's diff and the twin give a number just as its node left it.
proof fn writer_has_the_number(
  writer: Writer,
  address: Int,
  number: Number,
  memories: [Memory],
  homes: Homes,
  declared: Declarations,
) {
  spec page = homes.layout.page_of(address)
  spec first = number.address - homes.layout.start_of(page)
  spec kind = number.kind

  require has_the_diff(writer, page, memories, homes),
    declared.listed().number_at(address) == number

  claim writer.diff.touches(first, kind.width) == is_changer(memories[writer.node], homes, number)
  claim writer.bits_at(homes.page(page), kind, first)
    == bits_in(memories[writer.node], homes, number)

  memory = memories[writer.node]
  start = homes.layout.start_of(page)
  number_is_in_page(address, homes, declared)
  prove every at in number.address..number.end() {
    value = byte_in(memory.drafts, homes, at)
    writer.diff.change_at(at - start) == if value != homes.byte(at) { some(value) } else { none }
  }

  prove every at in first..first + kind.width {
    writer.diff.change_at(at) is none
      or byte_in(memory.drafts, homes, start + at) != homes.byte(start + at)
  }

  // The diff and the twin give the bytes that the node sees, and so the same bits.
  view = writer.diff.view(homes.page(page), first, kind.width)
  same_bytes_same_bits(kind, view, 0, bytes_in(memory, homes, number), 0)
}

// So a merge starts from the number's old value, and the changes that the nodes made to it.
proof fn base_has_the_number(
  base: Base,
  writers: [Writer],
  address: Int,
  number: Number,
  memories: [Memory],
  homes: Homes,
  declared: Declarations,
) {
  spec page = homes.layout.page_of(address)

  require memories.size <= Size.max_items(), are_the_writers(writers, page, memories, homes)
  require is_base_of(base, page, homes, declared), declared.listed().number_at(address) == number

  claim base.old_bits(number) == old_bits(homes, number)
  claim base.changes_to(number, writers) == changes_to_number(memories, homes, number)

  first = number.address - base.start
  number_is_in_page(address, homes, declared)
  same_bytes_same_bits(number.kind, old_bytes(homes, number), 0, base.twin, first)
  prove every writer in writers {
    memory = memories[writer.node]
    writer.diff.touches(first, number.kind.width) == is_changer(memory, homes, number)
      and writer.bits_at(base.twin, number.kind, first) == bits_in(memory, homes, number)
  } by {
    writer_has_the_number(writer, address, number, memories, homes, declared)
  }

  merged = base.changes_to(number, writers)
  made = changes_to_number(memories, homes, number)
  number_changes_are_listed(memories, homes, number)
  merge.number_changes_are_listed(writers, base.twin, number.kind, first)
  prove every change in merged { made.has(change) }
  same_members_sorted(merged, made, (a, b) => a.node < b.node)
}

// What a merge claims of the diffs is what the barrier has to do to their page.
proof fn merge_is_the_round(
  base: Base,
  writers: [Writer],
  page: Int,
  memories: [Memory],
  homes: Homes,
  declared: Declarations,
) {
  spec end = base.start + homes.layout.held_page_size()

  require are_coherent(memories, homes), are_the_writers(writers, page, memories, homes)
  require is_base_of(base, page, homes, declared)

  claim every at in base.start..end {
    next_byte(at, memories, homes, declared) == base.merged_byte(writers, at - base.start)
      and has_conflict_at(at, memories, homes, declared)
        == base.has_conflict_at(writers, at - base.start)
  }

  claim every conflict: Conflict {
    if base.start <= conflict.address < end and base.lists_changes(conflict, writers) {
      lists_changes(conflict, memories, homes, declared)
    }
  }

  writers_have_the_changes(writers, page, memories, homes)
  prove every at in base.start..end {
    if declared.listed().number_at(at) is some(number) {
      base.old_bits(number) == old_bits(homes, number)
        and base.changes_to(number, writers) == changes_to_number(memories, homes, number)
    }
  } by {
    page_is_a_run(homes.layout, page)
    if declared.listed().number_at(at) is some(number) {
      base_has_the_number(base, writers, at, number, memories, homes, declared)
    }
  }
}
