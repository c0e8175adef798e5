// Lemmas about the conflicts that some picks stand for.

part of conflicts

spec fn picked(clashes: [Clash], picks: [Pick]) -> List<Conflict> {
  picks.flat_map(pick => pick.conflicts(clashes))
}

// The code would panic at a position that's out of range, so any block will do there.
spec fn Pick.conflicts(self, clashes: [Clash]) -> List<Conflict> {
  (clashes.get(@at)?.block else clash.BlockChanges.new(0)).conflicts_in(@mask)
}

proof fn picked_size(clashes: [Clash], picks: [Pick]) {
  decreases picks.size
  claim picked(clashes, picks).size == picks.sum(pick => pick.mask.count_ones())

  if picks.last() is some(last) {
    picked_size(clashes, picks[..picks.size - 1])
    clash.conflicts_are_listed(
      clashes.get(last.at)?.block else clash.BlockChanges.new(0),
      last.mask,
    )
  }
}

// Picking the whole of each clash in turn gives all of their conflicts.
proof fn whole_picks(clashes: [Clash], picks: [Pick]) {
  require picks.size <= clashes.size
  require every at, pick in picks { pick.at == at and pick.mask == clashes[at].mask }
  decreases picks.size

  claim picked(clashes, picks) == unpacked(clashes[..picks.size])

  if picks.size > 0 { whole_picks(clashes, picks[..picks.size - 1]) }
}
