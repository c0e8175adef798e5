// Lemmas about the barrier, and the terms for what each of its stages has done.

part of exchange

spec fn has_changed(memory: Memory, homes: Homes, page: Int) -> Bool {
  page_in(memory.drafts, homes, page) != homes.page(page)
}

spec fn is_true(notice: Notice, memories: [Memory], homes: Homes) -> Bool {
  0 <= notice.node < memories.size and has_changed(memories[notice.node], homes, notice.page)
}

// Whether there's a notice for each page that each node changed, and no other.
spec fn are_all_notices(notices: [Notice], memories: [Memory], homes: Homes) -> Bool {
  (every notice in notices { is_true(notice, memories, homes) })
    and every node, memory in memories {
      every page: Int {
        if has_changed(memory, homes, page) {
          any notice in notices { notice.page == page and notice.node == node }
        }
      }
    }
}

// The same, for one page, and in the order of the nodes.
spec fn name_the_writers(notices: [Notice], memories: [Memory], homes: Homes) -> Bool {
  notices.size > 0
    and (every j in 0..notices.size {
      every i in 0..j { notices[i].node < notices[j].node }
    })
    and (every notice in notices {
      notice.page == notices[0].page and is_true(notice, memories, homes)
    })
    and every node, memory in memories {
      if has_changed(memory, homes, notices[0].page) {
        any notice in notices { notice.node == node }
      }
    }
}

// Whether a writer's diff is what its node changed in the page.
spec fn has_the_diff(writer: Writer, page: Int, memories: [Memory], homes: Homes) -> Bool {
  memory = memories.get(writer.node) else return false
  twin = homes.page(page)
  draft = page_in(memory.drafts, homes, page)
  writer.diff.values.size == changed_by(writer.node, page, memories, homes)
    and draft.size == twin.size
    and every at in 0..twin.size {
      writer.diff.change_at(at) == if draft[at] != twin[at] { some(draft[at]) } else { none }
    }
}

spec fn are_the_writers(writers: [Writer], page: Int, memories: [Memory], homes: Homes) -> Bool {
  merge.are_in_order(writers)
    and (every writer in writers { has_the_diff(writer, page, memories, homes) })
    and every node, memory in memories {
      has_changed(memory, homes, page) == any writer in writers { writer.node == node }
    }
}

spec fn has_every_write(
  bytes: [u8],
  page: Int,
  memories: [Memory],
  homes: Homes,
  declared: Declarations,
) -> Bool {
  start = homes.layout.start_of(page)
  bytes.size == homes.layout.held_page_size() and every at in start..start + bytes.size {
    bytes[at - start] == next_byte(at, memories, homes, declared)
  }
}

spec fn has_every_conflict(
  conflicts: [Conflict],
  page: Int,
  memories: [Memory],
  homes: Homes,
  declared: Declarations,
) -> Bool {
  start = homes.layout.start_of(page)
  end = start + homes.layout.held_page_size()
  are_by_address(conflicts)
    and (every conflict in conflicts {
      start <= conflict.address < end
        and lists_changes(conflict, memories, homes, declared)
        and has_conflict_at(conflict.address, memories, homes, declared)
    })
    and every at in start..end {
      if has_conflict_at(at, memories, homes, declared) {
        any conflict in conflicts { conflict.address == at }
      }
    }
}

// The bytes that an outcome publishes.
spec fn Outcome.bytes(self, memories: [Memory]) -> List<u8> {
  if @merged is some(bytes) { return bytes }
  memory = memories.get(@home) else return []
  memory.drafts.get(@page) else []
}

spec fn is_right(
  outcome: Outcome,
  memories: [Memory],
  homes: Homes,
  declared: Declarations,
) -> Bool {
  has_every_write(outcome.bytes(memories), outcome.page, memories, homes, declared)
    and has_every_conflict(
      unpacked(outcome.conflict_blocks),
      outcome.page,
      memories,
      homes,
      declared,
    )
    and (homes.home_of(outcome.page) is none
      or is_next_home(outcome.home, outcome.page, memories, homes))
}

spec fn are_by_page(outcomes: [Outcome]) -> Bool {
  every j in 0..outcomes.size {
    every i in 0..j { outcomes[i].page < outcomes[j].page }
  }
}

spec fn settle_every_page(
  outcomes: [Outcome],
  memories: [Memory],
  homes: Homes,
  declared: Declarations,
) -> Bool {
  (every outcome in outcomes { is_right(outcome, memories, homes, declared) })
    and every memory in memories {
      every page: Int {
        if has_changed(memory, homes, page) {
          any outcome in outcomes { outcome.page == page }
        }
      }
    }
}

// Whether the outcomes' pages have their new bytes and homes, and the others are as they were.
spec fn have_their_pages(outcomes: [Outcome], now: Homes, memories: [Memory], was: Homes) -> Bool {
  (every outcome in outcomes {
    now.page(outcome.page) == outcome.bytes(memories) and now.home_of(outcome.page) == outcome.home
  })
    and every page: Int {
      (any outcome in outcomes { outcome.page == page })
        or (now.page(page) == was.page(page) and now.home_of(page) == was.home_of(page))
    }
}

spec fn have_their_moves(outcomes: [Outcome], moves: [Move], was: Homes) -> Bool {
  (every j, move in moves {
    was.home_of(move.page) == move.from
      and move.from != move.to
      and (any outcome in outcomes { outcome.page == move.page and outcome.home == move.to })
      and every i in 0..j { moves[i].page < move.page }
  })
    and every outcome in outcomes {
      was.home_of(outcome.page) == outcome.home or any move in moves { move.page == outcome.page }
    }
}

spec fn are_published(
  outcomes: [Outcome],
  report: Report,
  now: Homes,
  memories: [Memory],
  was: Homes,
) -> Bool {
  have_their_pages(outcomes, now, memories, was)
    and have_their_moves(outcomes, report.moves, was)
    and report.conflicts.listed() == outcomes.flat_map(outcome => unpacked(outcome.conflict_blocks))
}

// Joining the nodes' notices leaves each page's in the order of the nodes.
proof fn joined_notices(lists: [List<Notice>]) {
  spec notices = lists.flat_map(list => list)

  require every id, list in lists {
    every j, notice in list {
      notice.node == id and every i in 0..j { list[i].page != notice.page }
    }
  }

  decreases lists.size

  claim every notice in notices {
    0 <= notice.node < lists.size and lists[notice.node].has(notice)
  }

  claim every list in lists {
    every notice in list { notices.has(notice) }
  }

  claim every j in 0..notices.size {
    every i in 0..j {
      notices[i].page != notices[j].page or notices[i].node < notices[j].node
    }
  }

  if lists.size > 0 { joined_notices(lists[..lists.size - 1]) }
}

// `changes_to` has each node that changed the byte once, in order.
pub proof fn changes_are_listed(memories: [Memory], homes: Homes, address: Int) {
  spec changes = changes_to(memories, homes, address)

  require memories.size <= Size.max_items()
  decreases memories.size

  claim merge.are_by_node(changes)
  claim every change in changes {
    0 <= change.node < memories.size
      and change.value == byte_in(memories[change.node].drafts, homes, address)
      and change.value != homes.byte(address)
  }

  claim every node, memory in memories {
    byte_in(memory.drafts, homes, address) == homes.byte(address)
      or any change in changes { change.node == node }
  }

  if memories.size > 0 {
    changes_are_listed(memories[..memories.size - 1], homes, address)
  }
}

// A node has changed a page exactly if its count is above zero.
proof fn changed_by_counts(page: Int, memories: [Memory], homes: Homes) {
  require are_coherent(memories, homes)
  claim every node: Int { changed_by(node, page, memories, homes) >= 0 }
  claim every node: Int {
    0 <= node < memories.size or changed_by(node, page, memories, homes) == 0
  }

  claim every node, memory in memories {
    (changed_by(node, page, memories, homes) > 0) == has_changed(memory, homes, page)
  } by {
    diff.count_is_zero_if_equal(homes.page(page), page_in(memory.drafts, homes, page))
  }
}

proof fn one_writer_settles(
  only: Notice,
  memories: [Memory],
  homes: Homes,
  declared: Declarations,
) {
  require are_coherent(memories, homes), is_true(only, memories, homes)
  require every node, memory in memories {
    node == only.node or not has_changed(memory, homes, only.page)
  }

  claim is_right(Outcome { page: only.page, home: only.node }, memories, homes, declared)

  start = homes.layout.start_of(only.page)
  draft = page_in(memories[only.node].drafts, homes, only.page)
  page_is_a_run(homes.layout, only.page)
  prove every at in start..start + draft.size {
    draft[at - start] == next_byte(at, memories, homes, declared)
      and not has_conflict_at(at, memories, homes, declared)
  } by {
    one_node_settles(at, only.node, memories, homes, declared)
  }
}

// The tallies are the bytes that each node changed, so what `next_home` claims of its answer makes
// it the next home.
proof fn tallies_choose_home(
  home: Int,
  tallies: [Tally],
  writers: [Writer],
  page: Int,
  memories: [Memory],
  homes: Homes,
) {
  require are_coherent(memories, homes), are_the_writers(writers, page, memories, homes)
  require tallies.size == writers.size, writers.size > 0
  require every i, tally in tallies {
    tally.node == writers[i].node and tally.changed == writers[i].diff.values.size
  }

  require homes.home_of(page) is some(was)
    and (home == was)
      == ((every tally in tallies { tally.changed == 0 })
        or any own in tallies { own.node == was and is_most(own, tallies) })
    and (home == was or any first, winner in tallies {
      winner.node == home
        and is_most(winner, tallies)
        and every earlier in tallies[..first] { earlier.changed < winner.changed }
    })

  claim is_next_home(home, page, memories, homes)
  claim any writer in writers { writer.node == home }

  changed_by_counts(page, memories, homes)
  prove every tally in tallies {
    tally.changed > 0 and tally.changed == changed_by(tally.node, page, memories, homes)
  }

  prove every node: Int {
    changed_by(node, page, memories, homes) == 0 or any tally in tallies { tally.node == node }
  }
}

// The changes in the writers' diffs are those that the nodes made.
proof fn writers_have_the_changes(writers: [Writer], page: Int, memories: [Memory], homes: Homes) {
  spec start = homes.layout.start_of(page)

  require are_coherent(memories, homes), are_the_writers(writers, page, memories, homes)

  claim every at in start..start + homes.layout.held_page_size() {
    changes_to(memories, homes, at) == merge.changes_to(writers, at - start)
      and if changes_to(memories, homes, at).is_empty() {
        every memory in memories {
          page_in(memory.drafts, homes, page).get(at - start) == homes.byte(at)
        }
      }
  } by {
    page_is_a_run(homes.layout, page)
    changes_are_listed(memories, homes, at)
    prove every writer in writers {
      value = byte_in(memories[writer.node].drafts, homes, at)
      writer.diff.change_at(at - start) == if value != homes.byte(at) { some(value) } else { none }
    }

    merge.only_list_of_changes(changes_to(memories, homes, at), writers, at - start)
  }
}

// Joining the pages' conflicts leaves them in order.
proof fn joined_conflicts(
  outcomes: [Outcome],
  memories: [Memory],
  homes: Homes,
  declared: Declarations,
) {
  spec conflicts = outcomes.flat_map(outcome => unpacked(outcome.conflict_blocks))

  require are_by_page(outcomes)
  require every outcome in outcomes {
    has_every_conflict(unpacked(outcome.conflict_blocks), outcome.page, memories, homes, declared)
  }

  decreases outcomes.size

  claim every conflict in conflicts {
    any outcome in outcomes { unpacked(outcome.conflict_blocks).has(conflict) }
  }

  claim every outcome in outcomes {
    every conflict in unpacked(outcome.conflict_blocks) { conflicts.has(conflict) }
  }

  claim are_by_address(conflicts)

  if outcomes.size > 0 {
    earlier = outcomes[..outcomes.size - 1]
    last = outcomes[outcomes.size - 1]
    joined_conflicts(earlier, memories, homes, declared)
    prove every outcome in earlier {
      homes.layout.start_of(outcome.page) + homes.layout.held_page_size()
        <= homes.layout.start_of(last.page)
    }
  }
}

// Publishing the right outcome for each changed page is all that a barrier has to do.
proof fn outcomes_make_the_barrier(
  outcomes: [Outcome],
  report: Report,
  now: Homes,
  memories: [Memory],
  was: Homes,
  declared: Declarations,
) {
  require are_coherent(memories, was), now.layout == was.layout
  require are_by_page(outcomes), settle_every_page(outcomes, memories, was, declared)
  require are_published(outcomes, report, now, memories, was)
  claim is_the_barrier(report, now, memories, was, declared)

  prove every at: Int {
    (next_byte(at, memories, was, declared) == was.byte(at)
        and not has_conflict_at(at, memories, was, declared))
      or any outcome in outcomes { outcome.page == was.layout.page_of(at) }
  } by {
    if every memory in memories { not has_changed(memory, was, was.layout.page_of(at)) } {
      one_node_settles(at, 0, memories, was, declared)
    }
  }

  prove every at: Int { now.byte(at) == next_byte(at, memories, was, declared) } by {
    page_is_a_run(was.layout, was.layout.page_of(at))
  }

  joined_conflicts(outcomes, memories, was, declared)
  prove every at: Int {
    if has_conflict_at(at, memories, was, declared) {
      any conflict in report.conflicts.listed() { conflict.address == at }
    }
  }

  prove every page in 0..was.layout.page_count() {
    now.home_of(page) is some(home) and is_next_home(home, page, memories, was)
  } by {
    changed_by_counts(page, memories, was)
  }
}
