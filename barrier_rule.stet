// The barrier's exact rule: the bytes that it publishes, the conflicts that it reports and the
// homes that it moves. exchange.stet is proved to follow it, and promises.stet has what follows
// from it.

part of exchange

// What a barrier does. `now` is the homes after it, and `memories` and `was` are from before it.
pub spec fn is_the_barrier(
  report: Report,
  now: Homes,
  memories: [Memory],
  was: Homes,
  declared: Declarations,
) -> Bool {
  keeps_writes(now, memories, was, declared)
    and reports_conflicts(report.conflicts.listed(), memories, was, declared)
    and moves_homes(now, memories, was)
    and reports_moves(report.moves, now, was)
}

pub spec fn keeps_writes(
  now: Homes,
  memories: [Memory],
  was: Homes,
  declared: Declarations,
) -> Bool {
  every at: Int { now.byte(at) == next_byte(at, memories, was, declared) }
}

// Each conflict is listed once, in order, with every change that was made to it.
pub spec fn reports_conflicts(
  conflicts: [Conflict],
  memories: [Memory],
  was: Homes,
  declared: Declarations,
) -> Bool {
  are_by_address(conflicts)
    and (every conflict in conflicts {
      lists_changes(conflict, memories, was, declared)
        and has_conflict_at(conflict.address, memories, was, declared)
    })
    and every at: Int {
      if has_conflict_at(at, memories, was, declared) {
        any conflict in conflicts { conflict.address == at }
      }
    }
}

// An undeclared byte gets the value of the lowest-numbered node that changed it, if any did. A
// declared one gets its part of what its number is settled as.
pub spec fn next_byte(at: Int, memories: [Memory], homes: Homes, declared: Declarations) -> u8 {
  opaque

  number = declared.listed().number_at(at)
    else return settled(changes_to(memories, homes, at), homes.byte(at))
  bits = number.settled(changes_to_number(memories, homes, number), old_bits(homes, number))
  byte_of(bits, at - number.address)
}

// An undeclared byte is a conflict if nodes disagree on it. A number's is at its first byte.
pub spec fn has_conflict_at(
  at: Int,
  memories: [Memory],
  homes: Homes,
  declared: Declarations,
) -> Bool {
  opaque

  number = declared.listed().number_at(at) else return disagree(changes_to(memories, homes, at))
  at == number.address
    and number.is_conflict(changes_to_number(memories, homes, number), old_bits(homes, number))
}

pub spec fn lists_changes(
  conflict: Conflict,
  memories: [Memory],
  homes: Homes,
  declared: Declarations,
) -> Bool {
  opaque

  if declared.listed().number_at(conflict.address) is some(number) {
    conflict.is_of_number(number.kind, changes_to_number(memories, homes, number))
  } else {
    conflict.is_of_byte(changes_to(memories, homes, conflict.address))
  }
}

pub spec fn moves_homes(now: Homes, memories: [Memory], was: Homes) -> Bool {
  every page in 0..was.layout.page_count() {
    now.home_of(page) is some(home) and is_next_home(home, page, memories, was)
  }
}

// Each page whose home is new is listed once, in order.
pub spec fn reports_moves(moves: [Move], now: Homes, was: Homes) -> Bool {
  (every j, move in moves {
    was.home_of(move.page) == move.from
      and now.home_of(move.page) == move.to
      and move.from != move.to
      and every i in 0..j { moves[i].page < move.page }
  })
    and every page: Int {
      now.home_of(page) == was.home_of(page) or any move in moves { move.page == page }
    }
}

pub spec fn are_coherent(memories: [Memory], homes: Homes) -> Bool {
  memories.size <= Size.max_items() and every memory in memories { memory.is_coherent(homes) }
}

// The nodes that have changed a byte in this round and their values, in the order of the nodes.
pub spec fn changes_to(memories: [Memory], homes: Homes, address: Int) -> List<Change> {
  opaque

  last = memories.last() else return []
  earlier = changes_to(memories[..memories.size - 1], homes, address)

  // A proof's lists can be longer than any real one.
  node = Size.of(memories.size - 1) else return []
  value = byte_in(last.drafts, homes, address)
  if value == homes.byte(address) { earlier } else { earlier + [Change { node, value }] }
}

// The nodes that have changed any byte of a number and their whole values, in the same order.
pub spec fn changes_to_number(
  memories: [Memory],
  homes: Homes,
  number: Number,
) -> List<NumberChange> {
  opaque

  last = memories.last() else return []
  earlier = changes_to_number(memories[..memories.size - 1], homes, number)
  node = Size.of(memories.size - 1) else return []
  if not is_changer(last, homes, number) { return earlier }
  earlier + [NumberChange { node, bits: bits_in(last, homes, number) }]
}

pub spec fn is_changer(memory: Memory, homes: Homes, number: Number) -> Bool {
  opaque

  any at in number.address..number.end() { byte_in(memory.drafts, homes, at) != homes.byte(at) }
}

// A number's bits, as a node sees them.
pub spec fn bits_in(memory: Memory, homes: Homes, number: Number) -> u64 {
  opaque

  number.kind.bits_at(bytes_in(memory, homes, number), 0)
}

pub spec fn bytes_in(memory: Memory, homes: Homes, number: Number) -> List<u8> {
  range_list(number.address, number.end()).map(at => byte_in(memory.drafts, homes, at))
}

// A number's bits, as they were at the last barrier.
pub spec fn old_bits(homes: Homes, number: Number) -> u64 {
  opaque

  number.kind.bits_at(old_bytes(homes, number), 0)
}

pub spec fn old_bytes(homes: Homes, number: Number) -> List<u8> {
  range_list(number.address, number.end()).map(at => homes.byte(at))
}

// How many bytes of a page a node has changed in this round.
pub spec fn changed_by(node: Int, page: Int, memories: [Memory], homes: Homes) -> Int {
  opaque

  memory = memories.get(node) else return 0
  diff.changed_count(homes.page(page), page_in(memory.drafts, homes, page))
}

// A page stays unless some node changed it more than its home did. It then goes to the
// lowest-numbered of those that changed it most.
pub spec fn is_next_home(home: Int, page: Int, memories: [Memory], homes: Homes) -> Bool {
  was = homes.home_of(page) else return false
  most = changed_by(home, page, memories, homes)
  (every node in 0..memories.size { changed_by(node, page, memories, homes) <= most })
    and (home == was
      or (0 <= home < memories.size
        and changed_by(was, page, memories, homes) < most
        and every node in 0..home { changed_by(node, page, memories, homes) < most }))
}
