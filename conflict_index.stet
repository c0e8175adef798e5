// A barrier's conflicts, kept so that a node can find its own without looking at the others'.

import ./conflict_block { involving }
import ./conflicts { Conflicts }

// For each node, `by_node` has the conflicts that it had a part in.
pub type ConflictIndex { pub readonly all: Conflicts, by_node: List<Conflicts> }
  claim every node, own in @by_node { own.listed() == involving(node, @all.listed()) }

pub fn ConflictIndex.new(all: Conflicts, node_count: Size) -> ConflictIndex {
  claim result.all.listed() == all.listed()

  ConflictIndex { all, by_node: all.by_node(node_count) }
}

// Returns the conflicts that a node had a part in.
pub fn ConflictIndex.of_node(self, node: Int) -> Conflicts {
  claim result.listed() == involving(node, @all.listed())

  @by_node[node]
}
