// Lemmas about the conflicts that some picks stand for.

part of conflicts

spec fn picked(blocks: [ConflictBlock], picks: [Pick]) -> List<Conflict> {
  picks.flat_map(pick => pick.conflicts(blocks))
}

// The code would panic at a position that's out of range, so any block will do there.
spec fn Pick.conflicts(self, blocks: [ConflictBlock]) -> List<Conflict> {
  (blocks.get(@at)?.changes else conflict_block.BlockChanges.new(0)).conflicts_in(@mask)
}

proof fn picked_size(blocks: [ConflictBlock], picks: [Pick]) {
  decreases picks.size
  claim picked(blocks, picks).size == picks.sum(pick => pick.mask.count_ones())

  if picks.last() is some(last) {
    picked_size(blocks, picks[..picks.size - 1])
    conflict_block.conflicts_are_listed(
      blocks.get(last.at)?.changes else conflict_block.BlockChanges.new(0),
      last.mask,
    )
  }
}

// Picking the whole of each block in turn gives all of their conflicts.
proof fn whole_picks(blocks: [ConflictBlock], picks: [Pick]) {
  require picks.size <= blocks.size
  require every at, pick in picks { pick.at == at and pick.mask == blocks[at].mask }
  decreases picks.size

  claim picked(blocks, picks) == unpacked(blocks[..picks.size])

  if picks.size > 0 { whole_picks(blocks, picks[..picks.size - 1]) }
}
