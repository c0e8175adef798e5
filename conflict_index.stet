// A barrier's conflicts, kept so that a node can find its own without looking at the others'.

import ./clash { Conflict }

// For each node, `by_node` has the positions in `all` of the conflicts that it had a part in.
pub type ConflictIndex { pub readonly all: List<Conflict>, by_node: List<List<Size>> }
  claim every node, positions in @by_node { are_positions_of(node, positions, @all) }

pub fn ConflictIndex.new(take all: List<Conflict>, node_count: Size) -> ConflictIndex {
  claim result.all == all

  var by_node = List.filled(node_count, List<Size>())
  for at, conflict in all {
    for done, change in conflict.changes {
      invariant every node, positions in by_node {
        every other: Size {
          positions.has(other)
            == ((other < at and all[other].involves(node))
              or (other == at and any earlier in conflict.changes[..done] { earlier.node == node }))
        }
      }

      by_node[change.node].push(at)
    }
  }

  ConflictIndex { all, by_node }
}

// Returns the conflicts that a node had a part in, in the order that they have in `all`.
pub fn ConflictIndex.of_node(self, node: Int) -> List<Conflict> {
  claim every conflict in result { @all.has(conflict) }
  claim every conflict in @all { result.has(conflict) == conflict.involves(node) }

  @by_node[node].map(at => @all[at])
}

spec fn are_positions_of(node: Int, positions: [Size], all: [Conflict]) -> Bool {
  every at: Size {
    positions.has(at) == (at < all.size and all[at].involves(node))
  }
}
