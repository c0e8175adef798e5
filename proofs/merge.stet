// Lemmas about merging, and the terms that its loops' invariants use.

part of merge

// Whether byte `at` is in a set that has a mask for each block.
spec fn is_marked(marks: [u64], at: Int) -> Bool {
  0 <= at < marks.size * block_size and has_bit(marks[at / block_size], at % block_size)
}

spec fn is_in(blocks: [diff.Block], at: Int) -> Bool {
  any block in blocks {
    block.index == at / block_size and has_bit(block.mask, at % block_size)
  }
}

spec fn have_one_writer(writers: [Writer], at: Int) -> Bool {
  every j in 0..writers.size {
    every i in 0..j {
      writers[i].diff.change_at(at) is none or writers[j].diff.change_at(at) is none
    }
  }
}

spec fn would_alter(writers: [Writer], at: Int, value: u8) -> Bool {
  any writer in writers { (writer.diff.change_at(at) else value) != value }
}

// Whether one of the writers made this change to the byte at `at`.
pub spec fn was_made(change: Change, writers: [Writer], at: Int) -> Bool {
  any writer in writers {
    writer.node == change.node and writer.diff.change_at(at) == change.value
  }
}

pub spec fn are_by_node(changes: [Change]) -> Bool {
  every j in 0..changes.size {
    every i in 0..j { changes[i].node < changes[j].node }
  }
}

// Whether these are one writer's changes to the marked bytes below `end`, in order.
spec fn are_marked_changes(
  changes: [(Int, Change)],
  writer: Writer,
  marks: [u64],
  start: Int,
  end: Int,
) -> Bool {
  (every j, pair in changes {
    pair.0 < start + end
      and is_marked(marks, pair.0 - start)
      and pair.1.node == writer.node
      and writer.diff.change_at(pair.0 - start) == pair.1.value
      and every i in 0..j { changes[i].0 < pair.0 }
  })
    and every at in 0..end {
      if is_marked(marks, at) and writer.diff.change_at(at) is not none {
        any pair in changes { pair.0 == start + at }
      }
    }
}

// Whether these are all of the writers' changes to the marked bytes, in any order.
spec fn lists_marked(
  changes: [(Int, Change)],
  marks: [u64],
  start: Int,
  writers: [Writer],
) -> Bool {
  (every pair in changes {
    is_marked(marks, pair.0 - start) and was_made(pair.1, writers, pair.0 - start)
  })
    and every writer in writers {
      every at in 0..marks.size * block_size {
        if is_marked(marks, at) and writer.diff.change_at(at) is some(value) {
          any pair in changes {
            pair.0 == start + at and pair.1.node == writer.node and pair.1.value == value
          }
        }
      }
    }
}

proof fn bits_of_both(a: u64, b: u64) {
  claim every k in 0..64 { has_bit(a | b, k) == (has_bit(a, k) or has_bit(b, k)) }
  claim every k in 0..64 { has_bit(a & b, k) == (has_bit(a, k) and has_bit(b, k)) }
  claim every k in 0..64 { not has_bit(0, k) }
}

// `changes_to` has each change to the byte once, in the order of the nodes.
pub proof fn changes_are_listed(writers: [Writer], at: Int) {
  spec changes = changes_to(writers, at)

  require are_in_order(writers)
  decreases writers.size

  claim are_by_node(changes)
  claim every change in changes { was_made(change, writers, at) }
  claim every writer in writers {
    if writer.diff.change_at(at) is some(value) {
      any change in changes { change.node == writer.node and change.value == value }
    }
  }

  if writers.size > 0 { changes_are_listed(writers[..writers.size - 1], at) }
}

// And it's the only list that does.
pub proof fn only_list_of_changes(changes: [Change], writers: [Writer], at: Int) {
  require are_in_order(writers), are_by_node(changes)
  require every change in changes { was_made(change, writers, at) }
  require every writer in writers {
    if writer.diff.change_at(at) is some(value) {
      any change in changes { change.node == writer.node and change.value == value }
    }
  }

  claim changes == changes_to(writers, at)

  changes_are_listed(writers, at)
  same_members_sorted(changes, changes_to(writers, at), (a, b) => a.node < b.node)
}

// The part of a list of changes that has one address is that byte's `changes_to`.
proof fn run_lists_changes(
  run: [(Int, Change)],
  changes: [(Int, Change)],
  marks: [u64],
  start: Int,
  writers: [Writer],
) {
  spec listed = run.map(pair => pair.1)

  require run.size > 0, are_in_order(writers), lists_marked(changes, marks, start, writers)
  require every j, pair in run {
    pair.0 == run[0].0 and changes.has(pair) and every i in 0..j { run[i].1.node < pair.1.node }
  }

  require every pair in changes { pair.0 != run[0].0 or run.has(pair) }

  claim listed == changes_to(writers, run[0].0 - start)

  at = run[0].0 - start
  only_list_of_changes(listed, writers, at)
}
