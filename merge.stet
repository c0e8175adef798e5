// What a home does with the diffs that several nodes made to one page in the same round.

import masks
import ./diff { Diff, block_size }

// A value that a node gave to a byte.
pub data Change { node: Int, value: u8 }

// A byte that nodes changed to different values in one round. `changes` has every node that changed
// it, in the order of their numbers, and the byte now has the first one's value.
pub data Conflict { address: Int, changes: List<Change> }

Conflict is Shown {
  fn text(self) -> Text {
    wrote = @changes.map(change => "node {change.node} wrote {change.value}")
    "conflict at address {@address}: {wrote.join(", ")}"
  }
}

pub data Writer { node: Int, diff: Diff }

// Adds the other writers' changes to `page`, which is the home's copy and already has the home's.
// The writers are in the order of their numbers, and `start` is the page's address. Returns the
// conflicts in the order of their addresses.
pub fn merge(edit page: [u8], start: Int, home: Int, writers: [Writer]) -> List<Conflict> {
  for writer in writers {
    if writer.node != home { writer.diff.apply(edit page) }
  }

  if not overlap(page.size, writers) { return [] }

  conflicts = conflicts_in(disputed(page, writers), start, writers)
  for conflict in conflicts { page[conflict.address - start] = conflict.changes[0].value }
  conflicts
}

// Whether more than one writer changed any byte.
fn overlap(page_size: Size, writers: [Writer]) -> Bool {
  var changed = List.filled(page_size / block_size, u64(0))
  for writer in writers {
    for block in writer.diff.blocks {
      if (changed[block.index] & block.mask) != 0 { return true }
      changed[block.index] |= block.mask
    }
  }

  false
}

// Returns a mask for each block, of the bytes on which the writers disagree. Each changed byte of
// `merged` has one writer's value, so they disagree exactly if applying some diff would alter it.
simd fn disputed(merged: [u8], writers: [Writer]) -> List<u64> {
  var found = List.filled(merged.size / block_size, u64(0)), scratch = copy merged
  for writer in writers {
    // What earlier writers left in `scratch` only differs at bytes that have been found already.
    writer.diff.apply(edit scratch)
    for block in writer.diff.blocks {
      found[block.index] |= diff.differences(merged, scratch, block.index)
    }
  }

  found
}

fn conflicts_in(disputed_bytes: [u64], start: Int, writers: [Writer]) -> List<Conflict> {
  var changes = List<(Int, Change)>()
  for writer in writers {
    each_change(writer.diff, disputed_bytes, (at, value) => {
      changes.push((start + at, Change { node: writer.node, value }))
    })
  }

  changes.sort_by_int(((address, _)) => address)  // It's stable, so the nodes stay in order.
  changes.chunks_by(((address, _)) => address).map(same_byte => Conflict {
    address: same_byte[0].0,
    changes: same_byte.map(((_, change)) => change),
  })
}

// Calls `visit` with the offset and the new value of each changed byte that's in `wanted`, which
// has a mask for each block.
fn each_change(diff: Diff, wanted: [u64], visit: fn(Int, u8)) {
  diff.each_block((block, values) => {
    var left = block.mask & wanted[block.index]
    while left != 0 {
      bit = masks.first_set_bit(left)
      earlier = block.mask & ((u64(1) << bit) - 1)
      visit(Int(block.index) * block_size + bit, values[earlier.count_ones()])
      left = masks.clear_first_set_bit(left)
    }
  })
}
