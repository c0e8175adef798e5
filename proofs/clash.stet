// Lemmas about the conflicts that a clash stands for.

part of clash

spec fn value_count(parties: [Party]) -> Int { parties.sum(party => party.mask.count_ones()) }

spec fn changes_in(parties: [Party], values: [u8], k: Int) -> List<Change> {
  opaque

  claim result.size <= parties.size

  last = parties.last() else return []
  first = values.size - last.mask.count_ones()
  if first < 0 { return [] }
  earlier = changes_in(parties[..parties.size - 1], values[..first], k)
  if not has_bit(last.mask, k) { return earlier }
  earlier + [Change { node: last.node, value: values.get(first + bits_below(last.mask, k)) else 0 }]
}

// `conflicts_in` has the conflict at each byte in the mask once, in order.
pub proof fn conflicts_are_listed(block: BlockChanges, mask: u64) {
  spec conflicts = block.conflicts_in(mask)

  decreases mask

  claim conflicts.size == mask.count_ones()
  claim every conflict in conflicts {
    has_bit(mask, conflict.address - block.start)
      and conflict.changes == block.changes_to(conflict.address - block.start)
  }

  claim are_by_address(conflicts)
  claim every k in 0..block_size {
    if has_bit(mask, k) {
      any conflict in conflicts { conflict.address == block.start + k }
    }
  }

  if mask != 0 {
    first = masks.first_set_bit(mask)
    rest = masks.clear_first_set_bit(mask)
    prove has_bit(mask, first) and every k in 0..64 {
      has_bit(rest, k) == (k > first and has_bit(mask, k)) and (k >= first or not has_bit(mask, k))
    }

    prove mask.count_ones() == rest.count_ones() + 1
    prove conflicts == [block.conflict_at(first)] + block.conflicts_in(rest)
    conflicts_are_listed(block, rest)
  }
}

pub proof fn unpacked_size(clashes: [Clash]) {
  decreases clashes.size
  claim unpacked(clashes).size == clashes.sum(clash => clash.mask.count_ones())

  if clashes.last() is some(last) {
    unpacked_size(clashes[..clashes.size - 1])
    conflicts_are_listed(last.block.value, last.mask)
  }
}
