// Lemmas about the conflicts that a block stands for.

part of conflict_block

spec fn value_count(parties: [Party], kinds: BlockKinds) -> Int {
  parties.sum(party => kept_bytes(party.mask, kinds).count_ones())
}

spec fn changes_in(parties: [Party], values: [u8], kinds: BlockKinds, k: Int) -> List<Change> {
  opaque

  claim result.size <= parties.size

  last = parties.last() else return []
  kept = kept_bytes(last.mask, kinds)
  first = values.size - kept.count_ones()
  if first < 0 { return [] }
  earlier = changes_in(parties[..parties.size - 1], values[..first], kinds, k)
  if not has_bit(last.mask, k) { return earlier }
  earlier + [Change { node: last.node, value: values.get(first + bits_below(kept, k)) else 0 }]
}

spec fn number_changes_in(
  parties: [Party],
  values: [u8],
  kind: Kind,
  k: Int,
) -> List<NumberChange> {
  opaque

  claim result.size <= parties.size

  last = parties.last() else return []
  first = values.size - block_size
  if first < 0 { return [] }
  earlier = number_changes_in(parties[..parties.size - 1], values[..first], kind, k)
  if not has_bit(last.mask, k) { return earlier }
  earlier + [NumberChange { node: last.node, bits: kind.bits_at(values[first..], k) }]
}

// `conflicts_in` has the conflict at each byte in the mask once, in order.
pub proof fn conflicts_are_listed(block: BlockChanges, mask: u64) {
  spec conflicts = block.conflicts_in(mask)

  decreases mask

  claim conflicts.size == mask.count_ones()
  claim every conflict in conflicts {
    has_bit(mask, conflict.address - block.start) and block.has_conflict(conflict)
  }

  claim are_by_address(conflicts)
  claim every k in 0..block_size {
    if has_bit(mask, k) {
      any conflict in conflicts { conflict.address == block.start + k }
    }
  }

  if mask != 0 {
    first = masks.first_set_bit(mask)
    rest = masks.clear_first_set_bit(mask)
    prove has_bit(mask, first) and every k in 0..64 {
      has_bit(rest, k) == (k > first and has_bit(mask, k)) and (k >= first or not has_bit(mask, k))
    }

    prove mask.count_ones() == rest.count_ones() + 1
    prove conflicts == [block.conflict_at(first)] + block.conflicts_in(rest)
    conflicts_are_listed(block, rest)
  }
}

// A byte's changes are by the parties whose masks have it.
proof fn changes_are_by_parties(
  parties: [Party],
  values: [u8],
  kinds: BlockKinds,
  k: Int,
  node: Int,
) {
  require values.size == value_count(parties, kinds)
  decreases parties.size

  claim (any change in changes_in(parties, values, kinds, k) { change.node == node })
    == any party in parties { party.node == node and has_bit(party.mask, k) }

  if parties.last() is some(last) {
    changes_are_by_parties(
      parties[..parties.size - 1],
      values[..values.size - kept_bytes(last.mask, kinds).count_ones()],
      kinds,
      k,
      node,
    )
  }
}

// So are a number's.
proof fn number_changes_are_by_parties(
  parties: [Party],
  values: [u8],
  kind: Kind,
  k: Int,
  node: Int,
) {
  require values.size == parties.size * block_size
  decreases parties.size

  claim (any change in number_changes_in(parties, values, kind, k) { change.node == node })
    == any party in parties { party.node == node and has_bit(party.mask, k) }

  if parties.size > 0 {
    earlier = parties[..parties.size - 1]
    number_changes_are_by_parties(earlier, values[..values.size - block_size], kind, k, node)
  }
}

proof fn conflict_is_by_parties(block: BlockChanges, k: masks.Lane64, node: Int) {
  claim block.conflict_at(k).involves(node)
    == any party in block.parties { party.node == node and has_bit(party.mask, k) }

  if block.kinds.kind_at(k) is some(kind) {
    number_changes_are_by_parties(block.parties, block.values, kind, k, node)
  } else {
    changes_are_by_parties(block.parties, block.values, block.kinds, k, node)
  }
}

// If `own` has the bytes that a node changed, it picks out the node's conflicts.
pub proof fn conflicts_involving(block: BlockChanges, mask: u64, node: Int, own: u64) {
  require every k in 0..block_size {
    has_bit(own, k) == any party in block.parties { party.node == node and has_bit(party.mask, k) }
  }

  decreases mask

  claim block.conflicts_in(mask & own) == involving(node, block.conflicts_in(mask))

  if mask != 0 {
    first = masks.first_set_bit(mask)
    rest = masks.clear_first_set_bit(mask)
    conflict_is_by_parties(block, first, node)
    conflicts_involving(block, rest, node, own)
    if has_bit(own, first) {
      prove (mask & own) != 0 and masks.first_set_bit(mask & own) == first
      prove masks.clear_first_set_bit(mask & own) == (rest & own)
    } else {
      prove (mask & own) == (rest & own)
    }
  }
}
