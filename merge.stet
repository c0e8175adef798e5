// What a home does with the diffs that several nodes made to one page in the same round.

part proofs/merge

import masks
import ./clash { Change, Conflict, are_by_address }
import ./diff { Diff, block_size }
import ./proofs/runs

pub data Writer { node: Int, diff: Diff }

// Adds the other writers' changes to `page`, which is the home's copy and already has the home's.
// The writers are in the order of their numbers, and `start` is the page's address. Returns the
// conflicts in the order of their addresses.
pub fn merge(edit page: [u8], start: Int, home: Int, writers: [Writer]) -> List<Conflict> {
  spec is_given = are_in_order(writers) and has_own_changes(old page, home, writers)

  claim if is_given {
    every at in 0..page.size { page[at] == settled(changes_to(writers, at), (old page)[at]) }
  }

  claim if is_given { are_by_address(result) }
  claim if is_given {
    every conflict in result {
      start <= conflict.address < start + page.size
        and conflict.changes == changes_to(writers, conflict.address - start)
        and disagree(conflict.changes)
    }
  }

  claim if is_given {
    every at in 0..page.size {
      if disagree(changes_to(writers, at)) {
        any conflict in result { conflict.address == start + at }
      }
    }
  }

  for done, writer in writers {
    invariant if is_given {
      every at in 0..page.size {
        (any by in writers { by.diff.change_at(at) == page[at] })
          or (page[at] == (old page)[at] and every i, by in writers {
            by.diff.change_at(at) is none or (i >= done and by.node != home)
          })
      }
    }

    if writer.node != home { writer.diff.apply(edit page) }
  }

  proof if is_given {
    prove every at in 0..page.size {
      changes = changes_to(writers, at)
      if changes.is_empty() {
        page[at] == (old page)[at]
      } else {
        any change in changes { change.value == page[at] }
      }
    }
  }

  if not overlap(page.size, writers) {
    proof if is_given {
      prove every at in 0..page.size { not disagree(changes_to(writers, at)) } by {
        changes_are_listed(writers, at)
      }
    }

    return []
  }

  disputed_bytes = disputed(page, writers)
  proof if is_given {
    prove every at in 0..page.size {
      is_marked(disputed_bytes, at) == disagree(changes_to(writers, at))
    } by {
      changes_are_listed(writers, at)
    }
  }

  conflicts = conflicts_in(disputed_bytes, start, writers)
  spec merged = page
  for done, conflict in conflicts {
    invariant if is_given {
      every at in 0..page.size {
        page[at]
          == if any fixed in conflicts[..done] { fixed.address == start + at } {
            settled(changes_to(writers, at), (old page)[at])
          } else {
            merged[at]
          }
      }
    }

    page[conflict.address - start] = conflict.changes[0].value
  }

  conflicts
}

// Whether more than one writer changed any byte.
fn overlap(page_size: Size, writers: [Writer]) -> Bool {
  claim result or every at in 0..page_size { have_one_writer(writers, at) }

  var changed = List.filled(page_size / block_size, u64(0))
  for done, writer in writers {
    invariant every at in 0..page_size { have_one_writer(writers[..done], at) }
    invariant every at in 0..page_size {
      is_marked(changed, at)
        or every earlier in writers[..done] { earlier.diff.change_at(at) is none }
    }

    spec before = changed
    for blocks_done, block in writer.diff.blocks {
      invariant every at in 0..page_size {
        if is_marked(before, at) { is_marked(changed, at) }
      }

      invariant every at in 0..page_size {
        if is_in(writer.diff.blocks[..blocks_done], at) {
          is_marked(changed, at) and not is_marked(before, at)
        }
      }

      if (changed[block.index] & block.mask) != 0 { return true }
      proof bits_of_both(changed[block.index], block.mask)
      changed[block.index] |= block.mask
    }
  }

  false
}

// Returns a mask for each block, of the bytes on which the writers disagree. Each changed byte of
// `merged` has one writer's value, so they disagree exactly if applying some diff would alter it.
simd fn disputed(merged: [u8], writers: [Writer]) -> List<u64> {
  claim result.size == merged.size / block_size
  claim every at in 0..merged.size {
    is_marked(result, at) == would_alter(writers, at, merged[at])
  }

  var found = List.filled(merged.size / block_size, u64(0)), scratch = copy merged
  for done, writer in writers {
    // The bytes found so far are those that an earlier writer's diff would alter.
    invariant every at in 0..merged.size {
      is_marked(found, at) == would_alter(writers[..done], at, merged[at])
    }

    // What earlier writers left in `scratch` only differs at bytes that have been found already.
    invariant every at in 0..merged.size { scratch[at] == merged[at] or is_marked(found, at) }

    writer.diff.apply(edit scratch)
    spec before = found
    for blocks_done, block in writer.diff.blocks {
      invariant every at in 0..merged.size {
        is_marked(found, at)
          == (is_marked(before, at)
            or (scratch[at] != merged[at]
              and any seen in writer.diff.blocks[..blocks_done] { seen.index == at / block_size }))
      }

      altered = diff.differences(merged, scratch, block.index)
      found[block.index] |= altered
    }
  }

  found
}

fn conflicts_in(disputed_bytes: [u64], start: Int, writers: [Writer]) -> List<Conflict> {
  claim if are_in_order(writers) { are_by_address(result) }
  claim if are_in_order(writers) {
    every conflict in result {
      is_marked(disputed_bytes, conflict.address - start)
        and conflict.changes == changes_to(writers, conflict.address - start)
    }
  }

  claim if are_in_order(writers) {
    every at in 0..disputed_bytes.size * block_size {
      if is_marked(disputed_bytes, at) and not changes_to(writers, at).is_empty() {
        any conflict in result { conflict.address == start + at }
      }
    }
  }

  var changes = List<(Int, Change)>()
  for done, writer in writers {
    invariant if are_in_order(writers) {
      runs.are_ranked(changes, pair => pair.1.node, pair => pair.0)
    }

    invariant lists_marked(changes, disputed_bytes, start, writers[..done])

    changes.append(marked_changes(writer, disputed_bytes, start))
  }

  changes.sort_by_int(((address, _)) => address)  // It's stable, so the nodes stay in order.
  same_bytes = changes.chunks_by(((address, _)) => address)
  proof if are_in_order(writers) {
    prove runs.are_ranked(changes, pair => pair.0, pair => pair.1.node)
    prove lists_marked(changes, disputed_bytes, start, writers)
    runs.one_run_for_each_key(changes, pair => pair.0, pair => pair.1.node)
    prove every pair in changes {
      any same_byte in same_bytes { same_byte[0].0 == pair.0 and same_byte.has(pair) }
    }

    prove every same_byte in same_bytes {
      every pair in changes { pair.0 != same_byte[0].0 or same_byte.has(pair) }
    }

    prove every same_byte in same_bytes {
      same_byte.map(pair => pair.1) == changes_to(writers, same_byte[0].0 - start)
    } by {
      run_lists_changes(same_byte, changes, disputed_bytes, start, writers)
    }

    prove every at in 0..disputed_bytes.size * block_size {
      if is_marked(disputed_bytes, at) and not changes_to(writers, at).is_empty() {
        any same_byte in same_bytes { same_byte[0].0 == start + at }
      }
    } by {
      changes_are_listed(writers, at)
      prove changes_to(writers, at).is_empty() or was_made(changes_to(writers, at)[0], writers, at)
    }
  }

  same_bytes.map(same_byte => Conflict {
    address: same_byte[0].0,
    changes: same_byte.map(((_, change)) => change),
  })
}

// Returns a writer's changes to the bytes that are in `wanted`, which has a mask for each block,
// with their addresses.
fn marked_changes(writer: Writer, wanted: [u64], start: Int) -> List<(Int, Change)> {
  claim are_marked_changes(result, writer, wanted, start, wanted.size * block_size)

  var changes = List<(Int, Change)>()
  spec var done = 0
  proof diff.changes_are_in_blocks(writer.diff)
  writer.diff.each_block((block, values) => {
    invariant are_marked_changes(
      changes,
      writer,
      wanted,
      start,
      if writer.diff.blocks.get(done) is some(next) {
        next.index * block_size
      } else {
        wanted.size * block_size
      },
    )

    prove block == writer.diff.blocks[done]
    proof diff.changes_in_block(writer.diff, done)
    spec var from = 0
    var left = block.mask & wanted[block.index]
    proof bits_of_both(block.mask, wanted[block.index])
    while left != 0 {
      invariant 0 <= from <= 64
      invariant every k in 0..64 {
        has_bit(left, k)
          == (k >= from and has_bit(block.mask, k) and has_bit(wanted[block.index], k))
      }

      invariant are_marked_changes(changes, writer, wanted, start, block.index * block_size + from)

      bit = masks.first_set_bit(left)
      earlier = block.mask & ((u64(1) << bit) - 1)
      at = Int(block.index) * block_size + bit
      prove earlier.count_ones() == diff.bits_below(block.mask, bit) by {
        unfold diff.bits_below(block.mask, bit) 1
      }

      prove writer.diff.change_at(at) == values[earlier.count_ones()]
      prove is_marked(wanted, at)
      prove are_marked_changes(changes, writer, wanted, start, at)
      changes.push((start + at, Change { node: writer.node, value: values[earlier.count_ones()] }))
      left = masks.clear_first_set_bit(left)
      spec from = bit + 1
    }

    prove are_marked_changes(changes, writer, wanted, start, block.index * block_size + 64)
    prove every at in block.index * block_size + 64..wanted.size * block_size {
      if writer.diff.is_before(at, done + 1) { writer.diff.change_at(at) is none }
    }

    spec done += 1
  })

  changes
}

// The value that a byte has after these changes to it, if it had `was` before.
pub spec fn settled(changes: [Change], was: u8) -> u8 {
  if changes.is_empty() { was } else { changes[0].value }
}

// Whether some of the changes to a byte gave it different values.
pub spec fn disagree(changes: [Change]) -> Bool {
  any change in changes { change.value != changes[0].value }
}

// The writers' changes to the byte at offset `at`, in their order.
pub spec fn changes_to(writers: [Writer], at: Int) -> List<Change> {
  opaque

  last = writers.last() else return []
  earlier = changes_to(writers[..writers.size - 1], at)
  value = last.diff.change_at(at) else return earlier
  earlier + [Change { node: last.node, value }]
}

// Whether the page already has the changes that its home made.
pub spec fn has_own_changes(page: [u8], home: Int, writers: [Writer]) -> Bool {
  every writer in writers {
    writer.node != home or every at, byte in page { (writer.diff.change_at(at) else byte) == byte }
  }
}

pub spec fn are_in_order(writers: [Writer]) -> Bool {
  every j in 0..writers.size {
    every i in 0..j { writers[i].node < writers[j].node }
  }
}
