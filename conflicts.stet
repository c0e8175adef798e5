// The conflicts that a report or a node gives to its caller.

import masks
import ./clash { Clash, Conflict, unpacked }

// Conflicts in the order of their addresses. They never change, so copies share their memory, and
// having none takes no memory at all.
pub type Conflicts { pub readonly size: Size = 0, packed: Frozen<List<Clash>>? = none }
  claim @size == @listed().size

internal fn Conflicts.of(take clashes: List<Clash>) -> Conflicts {
  claim result.listed() == unpacked(clashes)

  if clashes.is_empty() { return Conflicts {} }
  proof clash.unpacked_size(clashes)
  Conflicts { size: clashes.sum(each => each.mask.count_ones()), packed: Frozen.of(clashes) }
}

pub fn Conflicts.is_empty(self) -> Bool {
  claim result == @listed().is_empty()

  @size == 0
}

// Goes through the conflicts in order, and makes each as it's reached.
pub fn Conflicts.iter(self) -> ConflictIter {
  claim result.remaining() == @listed()

  ConflictIter { later: if @packed is some(clashes) { clashes.value[..] } else { [] } }
}

// Returns the first `count` conflicts, or all of them if there are fewer.
pub fn Conflicts.first_items(self, count: Size) -> List<Conflict> {
  claim result == @listed()[..min(count, @size)]

  var first = List<Conflict>(), rest = @iter()
  while first.size < count and rest.next() is some(conflict) {
    invariant first + rest.remaining() == @listed() and first.size <= count

    first.push(conflict)
  }

  first
}

// The same conflicts can be packed differently, as when a node has only some of a block's.
pub Conflicts is Equal {
  fn equals(self, other: Conflicts) -> Bool {
    var others = other.iter()
    @size == other.size and @iter().all(conflict => others.next() == conflict)
  }
}

Conflicts is Shown {
  fn text(self) -> Text { "{@iter().list()}" }
}

// `left` is a mask of the conflicts that are still to come in `block`.
pub type ConflictIter { block: read clash.BlockChanges? = none, left: u64 = 0, later: [Clash] }

pub ConflictIter is Iterator {
  fn next(edit self) -> Conflict? {
    claim if result is some(conflict) {
      (old self).remaining() == [conflict] + @remaining()
    } else {
      (old self).remaining().is_empty() and @remaining().is_empty()
    }

    loop {
      invariant @remaining() == (old self).remaining()

      if @left != 0 and @block is some(block) {
        k = masks.first_set_bit(@left)
        @left = masks.clear_first_set_bit(@left)
        return block.unpack(k)
      }

      next = try @later.first()
      self = ConflictIter { block: next.block.value, left: next.mask, later: @later[1..] }
    }
  }
}

// All of the conflicts, as a list.
pub spec fn Conflicts.listed(self) -> List<Conflict> {
  if @packed is some(clashes) { unpacked(clashes.value) } else { [] }
}

pub spec fn ConflictIter.remaining(self) -> List<Conflict> {
  if @block is some(block) {
    block.conflicts_in(@left) + unpacked(@later)
  } else {
    unpacked(@later)
  }
}
