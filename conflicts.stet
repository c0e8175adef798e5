// The conflicts that a report or a node gives to its caller.

part proofs/conflicts

import masks
import ./clash { Clash, Conflict, involving, unpacked }

// Conflicts in the order of their addresses. They never change, so copies share their memory, and
// having none takes no memory at all.
pub type Conflicts { pub readonly size: Size = 0, selection: Frozen<Selection>? = none }
  claim @size == @listed().size

// Some of a barrier's conflicts. Its report and its nodes each have their own picks.
data Selection { clashes: Frozen<List<Clash>>, picks: List<Pick> }

// The conflicts at the bytes in `mask`, of the clash at position `at`.
data Pick { at: Size, mask: u64 }

pub fn Conflicts.empty() -> Conflicts { Conflicts {} }

internal fn Conflicts.of(take clashes: List<Clash>) -> Conflicts {
  claim result.listed() == unpacked(clashes)

  picks = List.filled_by(clashes.size, at => Pick { at, mask: clashes[at].mask })
  proof whole_picks(clashes, picks)
  Conflicts.picking(Frozen.of(clashes), picks)
}

fn Conflicts.picking(clashes: Frozen<List<Clash>>, take picks: List<Pick>) -> Conflicts {
  claim result.listed() == picked(clashes.value, picks)

  if picks.is_empty() { return Conflicts {} }
  size = picks.sum(pick => pick.mask.count_ones())
  proof picked_size(clashes.value, picks)
  Conflicts { size, selection: Frozen.of(Selection { clashes, picks }) }
}

pub fn Conflicts.is_empty(self) -> Bool {
  claim result == @listed().is_empty()

  @size == 0
}

// Goes through the conflicts in order, and makes each as it's reached.
pub fn Conflicts.iter(self) -> ConflictIter {
  claim result.remaining() == @listed()

  selection = @selection else return ConflictIter { clashes: [], later: [] }
  ConflictIter { clashes: selection.clashes.value, later: selection.picks }
}

// Returns the first `count` conflicts, or all of them if there are fewer.
pub fn Conflicts.first_items(self, count: Size) -> List<Conflict> {
  claim result == @listed()[..min(count, @size)]

  var first = List<Conflict>(), rest = @iter()
  while first.size < count and rest.next() is some(conflict) {
    invariant first + rest.remaining() == @listed() and first.size <= count
    decreases count - first.size

    first.push(conflict)
  }

  first
}

// Returns the conflicts that each node had a part in.
internal fn Conflicts.by_node(self, node_count: Size) -> List<Conflicts> {
  claim every node, own in result { own.listed() == involving(node, @listed()) }

  var by_node = List.filled(node_count, Conflicts {})
  all = @selection else return by_node
  clashes = all.clashes.value
  var picks = List.filled(node_count, List<Pick>())
  for done, pick in all.picks {
    invariant every node, own in picks {
      picked(clashes, own) == involving(node, picked(clashes, all.picks[..done]))
    }

    share_out(pick, clashes, edit picks)
    prove picked(clashes, all.picks[..done + 1])
      == picked(clashes, all.picks[..done]) + pick.conflicts(clashes)
  }

  for node, own in take picks {
    invariant every earlier in 0..node {
      by_node[earlier].listed() == involving(earlier, @listed())
    }

    by_node[node] = Conflicts.picking(all.clashes, own)
  }

  by_node
}

// Adds each node's part of a pick to that node's list.
fn share_out(pick: Pick, clashes: [Clash], edit by_node: [List<Pick>]) {
  claim every node, own in by_node {
    picked(clashes, own)
      == picked(clashes, (old by_node)[node]) + involving(node, pick.conflicts(clashes))
  }

  block = clashes[pick.at].block
  for done, party in block.parties {
    invariant every node, own in by_node {
      was = picked(clashes, (old by_node)[node])
      if any earlier in block.parties[..done] { earlier.node == node } {
        picked(clashes, own) == was + involving(node, pick.conflicts(clashes))
      } else {
        picked(clashes, own) == was
      }
    }

    proof clash.conflicts_involving(block, pick.mask, party.node, party.mask)
    mask = pick.mask & party.mask
    if mask == 0 { continue }  // It only changed numbers that were settled without a conflict.
    by_node[party.node].push(Pick { ..pick, mask })
  }

  prove every node in 0..by_node.size {
    if every party in block.parties { party.node != node } {
      involving(node, pick.conflicts(clashes)).is_empty()
    }
  } by {
    clash.conflicts_involving(block, pick.mask, node, 0)
  }
}

// The same conflicts can be packed differently, as when a node has only some of a block's.
pub Conflicts is Equal {
  fn equals(self, other: Conflicts) -> Bool {
    var others = other.iter()
    @size == other.size and @iter().all(conflict => others.next() == conflict)
  }
}

Conflicts is Shown {
  fn text(self) -> Text { "{@iter().list()}" }
}

// `left` has the conflicts that are still to come from the current pick.
pub type ConflictIter { clashes: [Clash], left: Pick = Pick { at: 0, mask: 0 }, later: [Pick] }

pub ConflictIter is Iterator {
  fn next(edit self) -> Conflict? {
    claim if result is some(conflict) {
      (old self).remaining() == [conflict] + @remaining()
    } else {
      (old self).remaining().is_empty() and @remaining().is_empty()
    }

    // This shows that a caller's loop ends.
    claim result is none
      or @later.size < (old @later).size
      or (@later.size == (old @later).size and @left.mask < old @left.mask)

    while @left.mask == 0 {
      invariant @remaining() == (old self).remaining()
      decreases @later.size

      @left = try @later.first()
      @later = @later[1..]
    }

    k = masks.first_set_bit(@left.mask)
    @left.mask = masks.clear_first_set_bit(@left.mask)
    @clashes[@left.at].conflict(k)
  }
}

// All of the conflicts, as a list.
pub spec fn Conflicts.listed(self) -> List<Conflict> {
  selection = @selection else return []
  picked(selection.clashes.value, selection.picks)
}

pub spec fn ConflictIter.remaining(self) -> List<Conflict> {
  @left.conflicts(@clashes) + picked(@clashes, @later)
}
