// What happens at a barrier, once every node has arrived.
//
// 1. Each node sends a notice for each page that it changed.
// 2. Each of those pages gets its next home, and the other writers send their diffs there. The move
//    comes first, so that the largest diff is the one that isn't sent, and no page has to be.
// 3. Each node drops its copies of the changed pages, and will fetch them again if it needs them.

import parallel
import ./diff { Diff }
import ./homes { Homes, Tally, next_home }
import ./merge { Conflict, Writer }
import ./node { Memory }

// A page that has a new home. The page starts at address `page * page_size`.
pub data Move { page: Int, from: Int, to: Int }

// What passed between nodes in one round. `diff_bytes` counts the changed bytes that were sent and
// their masks. Requests and write notices aren't counted.
pub data Traffic {
  fetched_pages: Int = 0,
  fetched_bytes: Int = 0,
  diffs: Int = 0,
  diff_bytes: Int = 0,
}

// What happened in one round. Both lists are in the order of their addresses.
pub data Report {
  conflicts: List<Conflict> = [],
  moves: List<Move> = [],
  traffic: Traffic = Traffic {},
}

// Says that a node changed a page.
data Notice { page: Int, node: Int }

// What a page's writers settled on. `merged` is none if there was only one, whose draft will do.
data Outcome {
  page: Int,
  home: Int,
  merged: List<u8>? = none,
  conflicts: List<Conflict> = [],
  diffs: Int = 0,
  diff_bytes: Int = 0,
}

// Publishes every node's changes, and leaves the nodes ready for the next round.
pub fn exchange(edit homes: Homes, edit memories: [Memory]) -> Report {
  var notices =
    parallel.filled_by(memories.size, id => notices_from(id, memories[id], homes)).flatten()
  notices.sort_by_int(notice => notice.page)  // It's stable, so a page's writers stay in order.
  var outcomes = parallel.map(
    notices.chunks_by(notice => notice.page),
    same_page => settle(same_page, memories, homes),
  )

  var report = Report {}
  report.traffic.fetched_pages = memories.sum(memory => memory.faults)
  report.traffic.fetched_bytes = report.traffic.fetched_pages * homes.layout.page_size()
  for edit outcome in outcomes {
    (page, home) = (outcome.page, outcome.home)
    if home != homes.home(page) {
      report.moves.push(Move { page, from: homes.home(page), to: home })
    }

    report.conflicts.append(outcome.conflicts.take())
    report.traffic.diffs += outcome.diffs
    report.traffic.diff_bytes += outcome.diff_bytes
    homes.publish(page, home, outcome.merged.take() else memories[home].drafts.bytes(page).take())
  }

  changed = outcomes.map(outcome => outcome.page)
  memories.parallel_each((_, edit memory) => memory.start_round(changed))
  report
}

fn notices_from(id: Int, memory: Memory, homes: Homes) -> List<Notice> {
  memory.drafts.frames.filter_map(draft => {
    if draft.bytes[..] == memory.twin(id, draft.page, homes) { return none }
    Notice { page: draft.page, node: id }
  })
}

// The notices are all of those for one page.
fn settle(notices: [Notice], memories: [Memory], homes: Homes) -> Outcome {
  page = notices[0].page

  // Most pages have one writer, which changed the page most without any need to count.
  if notices is [only] { return Outcome { page, home: only.node } }

  writers = notices.map(notice => {
    memory = memories[notice.node]
    diff = Diff.between(memory.twin(notice.node, page, homes), memory.drafts.bytes(page))
    Writer { node: notice.node, diff }
  })

  tallies = writers.map(writer => Tally { node: writer.node, changed: writer.diff.values.size })
  home = next_home(homes.home(page), tallies)
  var merged = copy memories[home].drafts.bytes(page)
  conflicts = merge.merge(edit merged, page * homes.layout.page_size(), home, writers)
  diff_bytes =
    writers.sum(writer => if writer.node == home { 0 } else { writer.diff.message_size() })
  Outcome { page, home, merged, conflicts, diffs: writers.size - 1, diff_bytes }
}
