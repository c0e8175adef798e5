// Lemmas about merging, and the terms that its loops' invariants use.

part of merge

// Whether byte `at` is in a set that has a mask for each block.
spec fn is_marked(marks: [u64], at: Int) -> Bool {
  0 <= at < marks.size * block_size and has_bit(marks[at / block_size], at % block_size)
}

spec fn is_in(blocks: [diff.Block], at: Int) -> Bool {
  any block in blocks {
    block.index == at / block_size and has_bit(block.mask, at % block_size)
  }
}

spec fn have_one_writer(writers: [Writer], at: Int) -> Bool {
  every j in 0..writers.size {
    every i in 0..j {
      writers[i].diff.change_at(at) is none or writers[j].diff.change_at(at) is none
    }
  }
}

spec fn would_alter(writers: [Writer], at: Int, value: u8) -> Bool {
  any writer in writers { (writer.diff.change_at(at) else value) != value }
}

// Whether one of the writers made this change to the byte at `at`.
pub spec fn was_made(change: Change, writers: [Writer], at: Int) -> Bool {
  any writer in writers {
    writer.node == change.node and writer.diff.change_at(at) == change.value
  }
}

pub spec fn are_by_node(changes: [Change]) -> Bool {
  every j in 0..changes.size {
    every i in 0..j { changes[i].node < changes[j].node }
  }
}

// These changes, followed by any that the writer made to the byte at `at`.
spec fn with_change(changes: [Change], writer: Writer, at: Int) -> List<Change> {
  value = writer.diff.change_at(at) else return changes
  changes + [Change { node: writer.node, value }]
}

spec fn are_a_page(blocks: [BlockChanges], start: Int) -> Bool {
  every index, block in blocks { block.start == start + index * block_size }
}

// Whether these are a page's blocks, with all of the writers' changes to their numbers and to the
// marked bytes.
spec fn have_marked_changes(
  blocks: [BlockChanges],
  marks: [u64],
  kinds: [BlockKinds],
  base: Base,
  writers: [Writer],
) -> Bool {
  blocks.size == marks.size and are_a_page(blocks, base.start) and every index, block in blocks {
    kinds.get(index) == block.kinds and has_changes(block, index, marks[index], base.twin, writers)
  }
}

spec fn has_changes(
  block: BlockChanges,
  index: Int,
  wanted: u64,
  twin: [u8],
  writers: [Writer],
) -> Bool {
  every k in 0..block_size {
    at = index * block_size + k
    if block.kinds.kind_at(k) is some(kind) {
      block.changes_to_number(k) == changes_to_number(writers, twin, kind, at)
    } else {
      not has_bit(wanted, k) or block.changes_to(k) == changes_to(writers, at)
    }
  }
}

// Whether a block is `before`, with one more writer's changes.
spec fn has_added(
  block: BlockChanges,
  before: BlockChanges,
  index: Int,
  writer: Writer,
  wanted: u64,
  twin: [u8],
) -> Bool {
  opaque

  block.start == before.start and block.kinds == before.kinds and every k in 0..block_size {
    at = index * block_size + k
    if block.kinds.kind_at(k) is some(kind) {
      block.changes_to_number(k)
        == with_number_change(before.changes_to_number(k), writer, twin, kind, at)
    } else {
      not has_bit(wanted, k) or block.changes_to(k) == with_change(before.changes_to(k), writer, at)
    }
  }
}

// Whether `bytes` has a writer's changes to a block, and the twin's other bytes if it has numbers.
spec fn is_writers_block(
  bytes: [u8],
  index: Int,
  writer: Writer,
  kinds: BlockKinds,
  twin: [u8],
) -> Bool {
  every k, byte in bytes {
    at = index * block_size + k
    if writer.diff.change_at(at) is some(value) {
      byte == value
    } else {
      kinds.is_empty() or twin.get(at) == byte
    }
  }
}

// What `add_changes` does with the block at one position in a diff adds just the writer's changes.
proof fn block_is_added(
  after: BlockChanges,
  before: BlockChanges,
  mask: u64,
  bytes: [u8],
  position: Int,
  writer: Writer,
  wanted: u64,
  twin: [u8],
) {
  spec block = writer.diff.blocks[position]

  require 0 <= position < writer.diff.blocks.size
  require mask == ((block.mask & wanted) | before.kinds.touched_by(block.mask))
  require after.has_added(writer.node, mask, bytes, before)
  require mask == 0 or is_writers_block(bytes, block.index, writer, before.kinds, twin)

  claim has_added(after, before, block.index, writer, wanted, twin)

  start = block.index * block_size
  prove every k in 0..block_size {
    if before.kinds.kind_at(k) is none and has_bit(wanted, k) {
      after.changes_to(k) == with_change(before.changes_to(k), writer, start + k)
    }
  } by {
    diff.changes_in_block(writer.diff, position)
  }

  prove every k in 0..block_size {
    if before.kinds.kind_at(k) is some(kind) {
      after.changes_to_number(k)
        == with_number_change(before.changes_to_number(k), writer, twin, kind, start + k)
    }
  } by {
    if before.kinds.kind_at(k) is some(kind) {
      diff.mask_shows_touches(writer.diff, position, k, kind.width)
      prove has_bit(mask, k) == writer.diff.touches(start + k, kind.width)
      if has_bit(mask, k) {
        same_bytes_same_bits(kind, bytes, k, writer.diff.view(twin, start + k, kind.width), 0)
      }
    }
  }
}

proof fn nothing_to_add(block: BlockChanges, index: Int, writer: Writer, wanted: u64, twin: [u8]) {
  require index >= 0, every own in writer.diff.blocks { own.index != index }
  claim has_added(block, block, index, writer, wanted, twin)
}

// Whether these are the blocks' conflicts at the marked bytes below `end`, in order.
spec fn are_marked_conflicts(
  conflicts: [Conflict],
  marks: [u64],
  start: Int,
  blocks: [BlockChanges],
  end: Int,
) -> Bool {
  are_by_address(conflicts)
    and (every conflict in conflicts {
      conflict.address < start + end
        and is_marked(marks, conflict.address - start)
        and conflict_at(blocks, conflict.address - start) == conflict
    })
    and every at in 0..end {
      if is_marked(marks, at) {
        any conflict in conflicts { conflict.address == start + at }
      }
    }
}

spec fn conflict_at(blocks: [BlockChanges], at: Int) -> Conflict? {
  if at < 0 { return none }
  block = try blocks.get(at / block_size)
  block.conflict_at(at % block_size)
}

// Adding a block's conflicts to those of the blocks before it covers one more block.
proof fn next_block_is_marked(
  earlier: [Conflict],
  blocks: [BlockChanges],
  index: Int,
  marks: [u64],
  start: Int,
) {
  spec added = blocks[index].conflicts_in(marks[index])

  require are_a_page(blocks, start), blocks.size == marks.size, 0 <= index < blocks.size
  require are_marked_conflicts(earlier, marks, start, blocks, index * block_size)

  claim are_marked_conflicts(earlier + added, marks, start, blocks, (index + 1) * block_size)

  conflict_block.conflicts_are_listed(blocks[index], marks[index])
  prove every conflict in added {
    at = conflict.address - start
    index * block_size <= at < (index + 1) * block_size
      and is_marked(marks, at)
      and conflict_at(blocks, at) == conflict
  }

  prove every at in index * block_size..(index + 1) * block_size {
    if is_marked(marks, at) {
      any conflict in added { conflict.address == start + at }
    }
  }
}

// The first writer's value stands, whatever the others wrote.
proof fn first_writer_settles(writers: [Writer], at: Int, was: u8) {
  require writers.size > 0
  decreases writers.size

  claim changes_to(writers, at) == with_change([], writers[0], at) + changes_to(writers[1..], at)
  claim settled(changes_to(writers, at), was)
    == (writers[0].diff.change_at(at) else settled(changes_to(writers[1..], at), was))

  if writers.size > 1 { first_writer_settles(writers[..writers.size - 1], at, was) }
}

proof fn bits_of_both(a: u64, b: u64) {
  claim every k in 0..64 { has_bit(a | b, k) == (has_bit(a, k) or has_bit(b, k)) }
  claim every k in 0..64 { has_bit(a & b, k) == (has_bit(a, k) and has_bit(b, k)) }
  claim every k in 0..64 { not has_bit(0, k) }
}

// `changes_to` has each change to the byte once, in the order of the nodes.
pub proof fn changes_are_listed(writers: [Writer], at: Int) {
  spec changes = changes_to(writers, at)

  require are_in_order(writers)
  decreases writers.size

  claim are_by_node(changes)
  claim every change in changes { was_made(change, writers, at) }
  claim every writer in writers {
    if writer.diff.change_at(at) is some(value) {
      any change in changes { change.node == writer.node and change.value == value }
    }
  }

  if writers.size > 0 { changes_are_listed(writers[..writers.size - 1], at) }
}

// And it's the only list that does.
pub proof fn only_list_of_changes(changes: [Change], writers: [Writer], at: Int) {
  require are_in_order(writers), are_by_node(changes)
  require every change in changes { was_made(change, writers, at) }
  require every writer in writers {
    if writer.diff.change_at(at) is some(value) {
      any change in changes { change.node == writer.node and change.value == value }
    }
  }

  claim changes == changes_to(writers, at)

  changes_are_listed(writers, at)
  same_members_sorted(changes, changes_to(writers, at), (a, b) => a.node < b.node)
}
