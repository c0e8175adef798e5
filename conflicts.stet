// The conflicts that a report or a node gives to its caller.

part proofs/conflicts

import masks
import ./conflict_block { ConflictBlock, Conflict, involving, unpacked }

// Conflicts in the order of their addresses. They never change, so copies share their memory, and
// having none takes no memory at all.
pub type Conflicts { pub readonly size: Size = 0, selection: Frozen<Selection>? = none }
  claim @size == @listed().size

// Some of a barrier's conflicts. Its report and its nodes each have their own picks.
data Selection { blocks: Frozen<List<ConflictBlock>>, picks: List<Pick> }

// The conflicts at the bytes in `mask`, of the block at position `at`.
data Pick { at: Size, mask: u64 }

pub fn Conflicts.empty() -> Conflicts { Conflicts {} }

internal fn Conflicts.of(take blocks: List<ConflictBlock>) -> Conflicts {
  claim result.listed() == unpacked(blocks)

  picks = List.filled_by(blocks.size, at => Pick { at, mask: blocks[at].mask })
  proof whole_picks(blocks, picks)
  Conflicts.picking(Frozen.of(blocks), picks)
}

fn Conflicts.picking(blocks: Frozen<List<ConflictBlock>>, take picks: List<Pick>) -> Conflicts {
  claim result.listed() == picked(blocks.value, picks)

  if picks.is_empty() { return Conflicts {} }
  size = picks.sum(pick => pick.mask.count_ones())
  proof picked_size(blocks.value, picks)
  Conflicts { size, selection: Frozen.of(Selection { blocks, picks }) }
}

pub fn Conflicts.is_empty(self) -> Bool {
  claim result == @listed().is_empty()

  @size == 0
}

// Goes through the conflicts in order, and makes each as it's reached.
pub fn Conflicts.iter(self) -> ConflictIter {
  claim result.remaining() == @listed()

  selection = @selection else return ConflictIter { blocks: [], later: [] }
  ConflictIter { blocks: selection.blocks.value, later: selection.picks }
}

// Returns the first `count` conflicts, or all of them if there are fewer.
pub fn Conflicts.first_items(self, count: Size) -> List<Conflict> {
  claim result == @listed()[..min(count, @size)]

  var first = List<Conflict>(), rest = @iter()
  while first.size < count and rest.next() is some(conflict) {
    invariant first + rest.remaining() == @listed() and first.size <= count
    decreases count - first.size

    first.push(conflict)
  }

  first
}

// Returns the conflicts that each node had a part in.
internal fn Conflicts.by_node(self, node_count: Size) -> List<Conflicts> {
  claim every node, own in result { own.listed() == involving(node, @listed()) }

  var by_node = List.filled(node_count, Conflicts {})
  all = @selection else return by_node
  blocks = all.blocks.value
  var picks = List.filled(node_count, List<Pick>())
  for done, pick in all.picks {
    invariant every node, own in picks {
      picked(blocks, own) == involving(node, picked(blocks, all.picks[..done]))
    }

    share_out(pick, blocks, edit picks)
    prove picked(blocks, all.picks[..done + 1])
      == picked(blocks, all.picks[..done]) + pick.conflicts(blocks)
  }

  for node, own in take picks {
    invariant every earlier in 0..node {
      by_node[earlier].listed() == involving(earlier, @listed())
    }

    by_node[node] = Conflicts.picking(all.blocks, own)
  }

  by_node
}

// Adds each node's part of a pick to that node's list.
fn share_out(pick: Pick, blocks: [ConflictBlock], edit by_node: [List<Pick>]) {
  claim every node, own in by_node {
    picked(blocks, own)
      == picked(blocks, (old by_node)[node]) + involving(node, pick.conflicts(blocks))
  }

  changes = blocks[pick.at].changes
  for done, party in changes.parties {
    invariant every node, own in by_node {
      was = picked(blocks, (old by_node)[node])
      if any earlier in changes.parties[..done] { earlier.node == node } {
        picked(blocks, own) == was + involving(node, pick.conflicts(blocks))
      } else {
        picked(blocks, own) == was
      }
    }

    proof conflict_block.conflicts_involving(changes, pick.mask, party.node, party.mask)
    mask = pick.mask & party.mask
    if mask == 0 { continue }  // It only changed numbers that were settled without a conflict.
    by_node[party.node].push(Pick { ..pick, mask })
  }

  prove every node in 0..by_node.size {
    if every party in changes.parties { party.node != node } {
      involving(node, pick.conflicts(blocks)).is_empty()
    }
  } by {
    conflict_block.conflicts_involving(changes, pick.mask, node, 0)
  }
}

// The same conflicts can be packed differently, as when a node has only some of a block's.
pub Conflicts is Equal {
  fn equals(self, other: Conflicts) -> Bool {
    var others = other.iter()
    @size == other.size and @iter().all(conflict => others.next() == conflict)
  }
}

Conflicts is Shown {
  fn text(self) -> Text { "{@iter().list()}" }
}

// `left` has the conflicts that are still to come from the current pick.
pub type ConflictIter {
  blocks: [ConflictBlock],
  left: Pick = Pick { at: 0, mask: 0 },
  later: [Pick],
}

pub ConflictIter is Iterator {
  fn next(edit self) -> Conflict? {
    claim if result is some(conflict) {
      (old self).remaining() == [conflict] + @remaining()
    } else {
      (old self).remaining().is_empty() and @remaining().is_empty()
    }

    // This shows that a caller's loop ends.
    claim result is none
      or @later.size < (old @later).size
      or (@later.size == (old @later).size and @left.mask < old @left.mask)

    while @left.mask == 0 {
      invariant @remaining() == (old self).remaining()
      decreases @later.size

      @left = try @later.first()
      @later = @later[1..]
    }

    k = masks.first_set_bit(@left.mask)
    @left.mask = masks.clear_first_set_bit(@left.mask)
    @blocks[@left.at].conflict(k)
  }
}

// All of the conflicts, as a list.
pub spec fn Conflicts.listed(self) -> List<Conflict> {
  selection = @selection else return []
  picked(selection.blocks.value, selection.picks)
}

pub spec fn ConflictIter.remaining(self) -> List<Conflict> {
  @left.conflicts(@blocks) + picked(@blocks, @later)
}
