// Lemmas about the conflicts that a clash stands for.

part of clash

spec fn value_count(parties: [Party]) -> Int { parties.sum(party => party.mask.count_ones()) }

spec fn changes_in(parties: [Party], values: [u8], k: Int) -> List<Change> {
  opaque

  claim result.size <= parties.size

  last = parties.last() else return []
  first = values.size - last.mask.count_ones()
  if first < 0 { return [] }
  earlier = changes_in(parties[..parties.size - 1], values[..first], k)
  if not has_bit(last.mask, k) { return earlier }
  earlier + [Change { node: last.node, value: values.get(first + bits_below(last.mask, k)) else 0 }]
}

// `conflicts_in` has the conflict at each byte in the mask once, in order.
pub proof fn conflicts_are_listed(block: BlockChanges, mask: u64) {
  spec conflicts = block.conflicts_in(mask)

  decreases mask

  claim conflicts.size == mask.count_ones()
  claim every conflict in conflicts {
    has_bit(mask, conflict.address - block.start)
      and conflict.changes == block.changes_to(conflict.address - block.start)
  }

  claim are_by_address(conflicts)
  claim every k in 0..block_size {
    if has_bit(mask, k) {
      any conflict in conflicts { conflict.address == block.start + k }
    }
  }

  if mask != 0 {
    first = masks.first_set_bit(mask)
    rest = masks.clear_first_set_bit(mask)
    prove has_bit(mask, first) and every k in 0..64 {
      has_bit(rest, k) == (k > first and has_bit(mask, k)) and (k >= first or not has_bit(mask, k))
    }

    prove mask.count_ones() == rest.count_ones() + 1
    prove conflicts == [block.conflict_at(first)] + block.conflicts_in(rest)
    conflicts_are_listed(block, rest)
  }
}

// A byte's changes are by the parties whose masks have it.
proof fn changes_are_by_parties(parties: [Party], values: [u8], k: Int, node: Int) {
  require values.size == value_count(parties)
  decreases parties.size

  claim (any change in changes_in(parties, values, k) { change.node == node })
    == any party in parties { party.node == node and has_bit(party.mask, k) }

  if parties.last() is some(last) {
    changes_are_by_parties(
      parties[..parties.size - 1],
      values[..values.size - last.mask.count_ones()],
      k,
      node,
    )
  }
}

// If `own` has the bytes that a node changed, it picks out the node's conflicts.
pub proof fn conflicts_involving(block: BlockChanges, mask: u64, node: Int, own: u64) {
  require every k in 0..block_size {
    has_bit(own, k) == any party in block.parties { party.node == node and has_bit(party.mask, k) }
  }

  decreases mask

  claim block.conflicts_in(mask & own) == involving(node, block.conflicts_in(mask))

  if mask != 0 {
    first = masks.first_set_bit(mask)
    rest = masks.clear_first_set_bit(mask)
    changes_are_by_parties(block.parties, block.values, first, node)
    conflicts_involving(block, rest, node, own)
    prove block.conflict_at(first).involves(node) == has_bit(own, first)
    if has_bit(own, first) {
      prove (mask & own) != 0 and masks.first_set_bit(mask & own) == first
      prove masks.clear_first_set_bit(mask & own) == (rest & own)
    } else {
      prove (mask & own) == (rest & own)
    }
  }
}
