// Lemmas about merging, and the terms that its loops' invariants use.

part of merge

// Whether byte `at` is in a set that has a mask for each block.
spec fn is_marked(marks: [u64], at: Int) -> Bool {
  0 <= at < marks.size * block_size and has_bit(marks[at / block_size], at % block_size)
}

spec fn is_in(blocks: [diff.Block], at: Int) -> Bool {
  any block in blocks {
    block.index == at / block_size and has_bit(block.mask, at % block_size)
  }
}

spec fn have_one_writer(writers: [Writer], at: Int) -> Bool {
  every j in 0..writers.size {
    every i in 0..j {
      writers[i].diff.change_at(at) is none or writers[j].diff.change_at(at) is none
    }
  }
}

spec fn would_alter(writers: [Writer], at: Int, value: u8) -> Bool {
  any writer in writers { (writer.diff.change_at(at) else value) != value }
}

// Whether one of the writers made this change to the byte at `at`.
pub spec fn was_made(change: Change, writers: [Writer], at: Int) -> Bool {
  any writer in writers {
    writer.node == change.node and writer.diff.change_at(at) == change.value
  }
}

pub spec fn are_by_node(changes: [Change]) -> Bool {
  every j in 0..changes.size {
    every i in 0..j { changes[i].node < changes[j].node }
  }
}

spec fn changes_at(blocks: [BlockChanges], at: Int) -> List<Change> {
  block = blocks.get(at / block_size) else return []
  block.changes_to(at % block_size)
}

// These changes, followed by any that the writer made to the byte at `at`.
spec fn with_change(changes: [Change], writer: Writer, at: Int) -> List<Change> {
  value = writer.diff.change_at(at) else return changes
  changes + [Change { node: writer.node, value }]
}

// Whether these are a page's blocks, with all of the writers' changes to the marked bytes.
spec fn have_marked_changes(
  blocks: [BlockChanges],
  marks: [u64],
  start: Int,
  writers: [Writer],
) -> Bool {
  blocks.size == marks.size
    and (every index, block in blocks { block.start == start + index * block_size })
    and every at in 0..marks.size * block_size {
      if is_marked(marks, at) { changes_at(blocks, at) == changes_to(writers, at) }
    }
}

// Whether these are the conflicts at the marked bytes below `end`, in order.
spec fn are_marked_conflicts(
  conflicts: [Conflict],
  marks: [u64],
  start: Int,
  writers: [Writer],
  end: Int,
) -> Bool {
  are_by_address(conflicts)
    and (every conflict in conflicts {
      conflict.address < start + end
        and is_marked(marks, conflict.address - start)
        and conflict.changes == changes_to(writers, conflict.address - start)
    })
    and every at in 0..end {
      if is_marked(marks, at) {
        any conflict in conflicts { conflict.address == start + at }
      }
    }
}

// Adding a block's conflicts to those of the blocks before it covers one more block.
proof fn next_block_is_marked(
  earlier: [Conflict],
  blocks: [BlockChanges],
  index: Int,
  marks: [u64],
  start: Int,
  writers: [Writer],
) {
  spec added = blocks[index].conflicts_in(marks[index])

  require have_marked_changes(blocks, marks, start, writers), 0 <= index < blocks.size
  require are_marked_conflicts(earlier, marks, start, writers, index * block_size)

  claim are_marked_conflicts(earlier + added, marks, start, writers, (index + 1) * block_size)

  clash.conflicts_are_listed(blocks[index], marks[index])
  prove every conflict in added {
    at = conflict.address - start
    index * block_size <= at < (index + 1) * block_size
      and is_marked(marks, at)
      and conflict.changes == changes_at(blocks, at)
  }

  prove every at in index * block_size..(index + 1) * block_size {
    if is_marked(marks, at) {
      any conflict in added { conflict.address == start + at }
    }
  }
}

// The first writer's value stands, whatever the others wrote.
proof fn first_writer_settles(writers: [Writer], at: Int, was: u8) {
  require writers.size > 0
  decreases writers.size

  claim changes_to(writers, at) == with_change([], writers[0], at) + changes_to(writers[1..], at)
  claim settled(changes_to(writers, at), was)
    == (writers[0].diff.change_at(at) else settled(changes_to(writers[1..], at), was))

  if writers.size > 1 { first_writer_settles(writers[..writers.size - 1], at, was) }
}

proof fn bits_of_both(a: u64, b: u64) {
  claim every k in 0..64 { has_bit(a | b, k) == (has_bit(a, k) or has_bit(b, k)) }
  claim every k in 0..64 { has_bit(a & b, k) == (has_bit(a, k) and has_bit(b, k)) }
  claim every k in 0..64 { not has_bit(0, k) }
}

// `changes_to` has each change to the byte once, in the order of the nodes.
pub proof fn changes_are_listed(writers: [Writer], at: Int) {
  spec changes = changes_to(writers, at)

  require are_in_order(writers)
  decreases writers.size

  claim are_by_node(changes)
  claim every change in changes { was_made(change, writers, at) }
  claim every writer in writers {
    if writer.diff.change_at(at) is some(value) {
      any change in changes { change.node == writer.node and change.value == value }
    }
  }

  if writers.size > 0 { changes_are_listed(writers[..writers.size - 1], at) }
}

// And it's the only list that does.
pub proof fn only_list_of_changes(changes: [Change], writers: [Writer], at: Int) {
  require are_in_order(writers), are_by_node(changes)
  require every change in changes { was_made(change, writers, at) }
  require every writer in writers {
    if writer.diff.change_at(at) is some(value) {
      any change in changes { change.node == writer.node and change.value == value }
    }
  }

  claim changes == changes_to(writers, at)

  changes_are_listed(writers, at)
  same_members_sorted(changes, changes_to(writers, at), (a, b) => a.node < b.node)
}
