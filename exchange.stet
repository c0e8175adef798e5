// What happens at a barrier, once every node has arrived.
//
// 1. Each node sends a notice for each page that it changed.
// 2. Each of those pages gets its next home, and the other writers send their diffs there. The move
//    comes first, so that the largest diff is the one that isn't sent, and no page has to be. The
//    home merges the diffs, and settles each declared number by its rule.
// 3. Each node drops its copies of the changed pages, and will fetch them again if it needs them.
//
// barrier_rule.stet says exactly what that has to come to.

part barrier_rule, proofs/exchange, proofs/exchange_numbers

import parallel
import ./conflict_block { Change, ConflictBlock, Conflict, are_by_address, unpacked }
import ./conflicts { Conflicts }
import ./declarations { Declarations }
import ./diff { Diff }
import ./homes { Homes, Tally, is_most, next_home }
import ./kind { bits_have_the_bytes, byte_of, same_bytes_same_bits }
import ./layout { page_is_a_run, page_is_whole_blocks }
import ./merge { Base, Writer, disagree, settled }
import ./node { Memory, byte_in, page_in }
import ./proofs/runs
import ./rule { Number, NumberChange }

// A page that has a new home. The page starts at address `page * page_size`.
pub data Move { page: Int, from: Int, to: Int }

// What passed between nodes in one round. `diff_bytes` counts the changed bytes that were sent and
// their masks. Requests and write notices aren't counted.
pub data Traffic {
  fetched_pages: Int = 0,
  fetched_bytes: Int = 0,
  diffs: Int = 0,
  diff_bytes: Int = 0,
}

// What happened in one round. The conflicts and the moves are in the order of their addresses.
pub data Report {
  conflicts: Conflicts = Conflicts.empty(),
  moves: List<Move> = [],
  traffic: Traffic = Traffic {},
}

// Says that a node changed a page.
data Notice { page: Int, node: Int }

// What a page's writers settled on. `merged` is none if there was only one, whose draft will do.
data Outcome {
  page: Int,
  home: Int,
  merged: List<u8>? = none,
  conflict_blocks: List<ConflictBlock> = [],
  diffs: Int = 0,
  diff_bytes: Int = 0,
}

// Publishes every node's changes, and leaves the nodes ready for the next round.
pub fn exchange(edit homes: Homes, edit memories: [Memory], declared: Declarations) -> Report {
  claim homes.layout == old homes.layout
  claim every memory in memories {
    every page: Int { memory.drafts.get(page) is none }
  }

  claim if are_coherent(old memories, old homes) {
    are_coherent(memories, homes)
      and is_the_barrier(result, homes, old memories, old homes, declared)
  }

  outcomes = settle_pages(memories, homes, declared)
  spec settled_pages = outcomes
  changed = outcomes.map(outcome => outcome.page)
  report = publish(outcomes, edit homes, edit memories)
  memories.parallel_each((_id, edit memory) => memory.start_round(changed))

  proof if are_coherent(old memories, old homes) {
    outcomes_make_the_barrier(settled_pages, report, homes, old memories, old homes, declared)
  }

  // No copy is stale, since the nodes only kept those of pages that didn't change.
  prove if are_coherent(old memories, old homes) {
    every memory in memories { memory.is_coherent(homes) }
  }

  report
}

// Gives each outcome's page its new bytes and home. It may take the bytes out of the home's draft.
fn publish(take outcomes: List<Outcome>, edit homes: Homes, edit memories: [Memory]) -> Report {
  claim homes.layout == old homes.layout
  claim every id, memory in memories { identical(memory.copies, (old memories)[id].copies) }
  claim if are_by_page(outcomes) {
    are_published(outcomes, result, homes, old memories, old homes)
  }

  spec all = outcomes
  var report = Report {}, all_blocks = List<ConflictBlock>()
  report.traffic.fetched_pages = memories.sum(memory => memory.fetch_count)
  report.traffic.fetched_bytes = report.traffic.fetched_pages * homes.layout.asked_page_size
  for done, outcome in take outcomes {
    invariant if are_by_page(all) {
      have_their_pages(all[..done], homes, old memories, old homes)
        and have_their_moves(all[..done], report.moves, old homes)
    }

    invariant if are_by_page(all) {
      every id, memory in memories {
        every later in all[done..] {
          memory.drafts.get(later.page) == (old memories)[id].drafts.get(later.page)
        }
      }
    }

    // The pages are in order, so their conflicts only have to be joined.
    invariant unpacked(all_blocks)
      == all[..done].flat_map(outcome => unpacked(outcome.conflict_blocks))

    Outcome { page, home, merged, conflict_blocks, diffs, diff_bytes } = take outcome
    if home != homes.home(page) {
      report.moves.push(Move { page, from: homes.home(page), to: home })
    }

    all_blocks.append(conflict_blocks)
    report.traffic.diffs += diffs
    report.traffic.diff_bytes += diff_bytes
    bytes = take merged else memories[home].drafts.bytes(page).take()
    homes.publish(page, home, bytes)
  }

  report.conflicts = Conflicts.of(all_blocks)
  report
}

// Returns an outcome for each page that changed, in order.
fn settle_pages(memories: [Memory], homes: Homes, declared: Declarations) -> List<Outcome> {
  claim are_by_page(result)
  claim if are_coherent(memories, homes) { settle_every_page(result, memories, homes, declared) }

  by_node = parallel.filled_by(memories.size, id => notices_from(id, memories[id], homes))
  var notices = by_node.flatten()
  proof joined_notices(by_node)
  prove if are_coherent(memories, homes) { are_all_notices(notices, memories, homes) }

  notices.sort_by_int(notice => notice.page)  // It's stable, so a page's writers stay in order.

  // They're now by page, and then by node.
  prove runs.are_ranked(notices, notice => notice.page, notice => notice.node)
  prove if are_coherent(memories, homes) { are_all_notices(notices, memories, homes) }
  proof runs.one_run_for_each_key(notices, notice => notice.page, notice => notice.node)

  pages = notices.chunks_by(notice => notice.page)

  prove if are_coherent(memories, homes) {
    every same_page in pages { name_the_writers(same_page, memories, homes) }
  }

  outcomes = parallel.map(pages, same_page => settle(same_page, memories, homes, declared))

  // Each notice's page has an outcome, and so each changed page does.
  prove every notice in notices {
    any outcome in outcomes { outcome.page == notice.page }
  }

  outcomes
}

fn notices_from(id: Int, memory: Memory, homes: Homes) -> List<Notice> {
  claim every j, notice in result {
    notice.node == id and every i in 0..j { result[i].page != notice.page }
  }

  claim if memory.is_coherent(homes) {
    every page: Int {
      has_changed(memory, homes, page) == any notice in result { notice.page == page }
    }
  }

  var notices = List<Notice>()
  for done, draft in memory.drafts.frames {
    invariant every j, notice in notices {
      notice.node == id
        and (any earlier in memory.drafts.frames[..done] { earlier.page == notice.page })
        and every i in 0..j { notices[i].page != notice.page }
    }

    invariant if memory.is_coherent(homes) {
      every earlier in memory.drafts.frames[..done] {
        has_changed(memory, homes, earlier.page)
          == any notice in notices { notice.page == earlier.page }
      }
    }

    if draft.bytes[..] == memory.twin(id, draft.page, homes) { continue }
    notices.push(Notice { page: draft.page, node: id })
  }

  notices
}

// The notices are all of those for one page.
fn settle(notices: [Notice], memories: [Memory], homes: Homes, declared: Declarations) -> Outcome {
  claim result.page == notices[0].page
  claim if are_coherent(memories, homes) and name_the_writers(notices, memories, homes) {
    is_right(result, memories, homes, declared)
  }

  spec is_given = are_coherent(memories, homes) and name_the_writers(notices, memories, homes)
  page = notices[0].page

  // Most pages have one writer, which changed the page most without any need to count.
  if notices is [only] {
    proof if is_given { one_writer_settles(only, memories, homes, declared) }
    return Outcome { page, home: only.node }
  }

  writers = notices.map(notice => writer_of(notice.node, page, memories, homes))
  prove if is_given { are_the_writers(writers, page, memories, homes) }
  tallies = writers.map(writer => Tally { node: writer.node, changed: writer.diff.values.size })
  home = next_home(homes.home(page), tallies)
  proof if is_given {
    tallies_choose_home(home, tallies, writers, page, memories, homes)
  }

  var merged = copy memories[home].drafts.bytes(page)
  prove memories[home].drafts.get(page) == some(merged)
  spec draft = merged
  base = base_of(page, homes, declared)
  conflict_blocks = merge.merge(edit merged, base, home, writers)
  proof if is_given { writers_have_the_changes(writers, page, memories, homes) }
  prove if is_given { merge.is_home_copy(draft, base.twin, home, writers) }
  proof if is_given {
    merge_is_the_round(base, writers, page, memories, homes, declared)
  }

  prove if is_given { has_every_write(merged, page, memories, homes, declared) }
  prove if is_given {
    has_every_conflict(unpacked(conflict_blocks), page, memories, homes, declared)
  }

  diff_bytes =
    writers.sum(writer => if writer.node == home { 0 } else { writer.diff.message_size() })
  Outcome { page, home, merged, conflict_blocks, diffs: writers.size - 1, diff_bytes }
}

fn base_of(page: Int, homes: Homes, declared: Declarations) -> Base {
  claim is_base_of(result, page, homes, declared)

  start = page * homes.layout.held_page_size()
  end = start + homes.layout.held_page_size()
  Base { start, twin: homes.contents(page), declared: declared.between(start, end) }
}

fn writer_of(node: Int, page: Int, memories: [Memory], homes: Homes) -> Writer {
  claim result.node == node and 0 <= node < memories.size
  claim memories[node].drafts.get(page) is some(draft)
    and every at, byte in draft { (result.diff.change_at(at) else byte) == byte }
  claim if memories[node].is_coherent(homes) { has_the_diff(result, page, memories, homes) }

  memory = memories[node]
  Writer { node, diff: Diff.between(memory.twin(node, page, homes), memory.drafts.bytes(page)) }
}
