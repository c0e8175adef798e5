// Why the barrier's exact rule keeps the spec's promises.

part of dsm

proof fn barrier_keeps_promises(after: Cluster, report: Report, before: Cluster) {
  require before.is_coherent(), after.memories.size == before.memories.size
  require exchange.is_the_barrier(
    report, after.homes, before.memories, before.homes, before.declared,
  )
  claim after.has_lost_no_write(before)
  claim before.conflicts_are(report.conflicts.listed())
  claim after.has_kept_numbers_whole(report.conflicts.listed(), before) by {
    numbers_are_kept_whole(after, report.conflicts.listed(), before)
  }

  claim after.has_moved_homes_fairly(before)

  prove every at: Int {
    before.is_declared(at)
      or if any id in 0..after.node_count() { before.has_changed(id, at) } {
        any id in 0..after.node_count() {
          before.has_changed(id, at) and before.sees(id, at) == after.published(at)
        }
      } else {
        after.published(at) == before.published(at)
      }
  } by {
    changes_are_seen(before, at)
  }

  prove every at: Int {
    before.nodes_disagree_on(at)
      == merge.disagree(exchange.changes_to(before.memories, before.homes, at))
  }

  prove every conflict in report.conflicts.listed() { 0 <= conflict.address < before.size() } by {
    conflict_is_in_memory(before, conflict.address)
  }

  prove every page in 0..before.homes.layout.page_count() {
    every id: Int {
      before.changed_in(page, id) == exchange.changed_by(id, page, before.memories, before.homes)
    }
  } by {
    counts_agree(before, page)
  }
}

proof fn conflict_is_in_memory(cluster: Cluster, at: Int) {
  require cluster.is_coherent(), Int.min_value() <= at <= Int.max_value()
  require exchange.has_conflict_at(at, cluster.memories, cluster.homes, cluster.declared)
  claim 0 <= at < cluster.size()

  if cluster.number_at(at) is some(number) {
    changers_are_seen(cluster, number)
    prove cluster.is_changer(cluster.changes_to(number)[0].node, number)
  } else {
    changes_are_seen(cluster, at)
  }
}

spec fn Cluster.changes_to(self, number: Number) -> List<NumberChange> {
  exchange.changes_to_number(@memories, @homes, number)
}

proof fn numbers_are_kept_whole(after: Cluster, conflicts: [Conflict], before: Cluster) {
  require after.memories.size == before.memories.size
  require exchange.keeps_writes(after.homes, before.memories, before.homes, before.declared)
  require exchange.reports_conflicts(conflicts, before.memories, before.homes, before.declared)
  claim after.has_kept_numbers_whole(conflicts, before)

  prove every at: Int {
    if before.number_at(at) is some(number) and at == number.address {
      after.has_kept_whole(number, any conflict in conflicts { conflict.address == at }, before)
    }
  } by {
    if before.number_at(at) is some(number) {
      declarations.number_is_whole(before.declared.listed(), at)
      number_is_kept_whole(
        after,
        number,
        any conflict in conflicts { conflict.address == at },
        before,
      )
    }
  }
}

spec fn Cluster.has_bits(self, number: Number, bits: u64) -> Bool {
  every at in number.address..number.end() {
    @published(at) == kind.byte_of(bits, at - number.address)
  }
}

proof fn number_is_kept_whole(after: Cluster, number: Number, is_reported: Bool, before: Cluster) {
  spec changes = before.changes_to(number)
  spec was = exchange.old_bits(before.homes, number)
  spec bits = number.settled(changes, was)

  require after.memories.size == before.memories.size
  require after.has_bits(number, bits), is_reported == number.is_conflict(changes, was)

  claim after.has_kept_whole(number, is_reported, before)

  changers_are_seen(before, number)
  rule.nothing_is_blended(number, changes, was)
  if changes.is_empty() {
    prove every at in number.address..number.end() {
      after.published(at) == before.published(at)
    } by {
      exchange.old_bits_are_published(before.homes, number, at)
    }
  } else if changes.first_where(change => change.bits == bits) is some(kept) {
    prove every change in changes {
      after.has_value_of(change.node, number, before) == (change.bits == bits)
    } by {
      values_go_by_bits(after, number, kept.node, change.node, before)
    }
  } else {
    prove changes.size > 1 and changes[0].node < changes[1].node
  }
}

// If a number has one node's bits, it has another's bytes exactly if their bits are the same.
proof fn values_go_by_bits(after: Cluster, number: Number, kept: Int, other: Int, before: Cluster) {
  spec bits = exchange.bits_in(before.memories[kept], before.homes, number)

  require 0 <= kept < before.node_count(), 0 <= other < before.node_count()
  require after.has_bits(number, bits)

  claim after.has_value_of(other, number, before)
    == (exchange.bits_in(before.memories[other], before.homes, number) == bits)

  other_bits = exchange.bits_in(before.memories[other], before.homes, number)
  prove every at in number.address..number.end() {
    after.published(at) == before.sees(kept, at)
      and before.sees(other, at) == kind.byte_of(other_bits, at - number.address)
  } by {
    exchange.bits_are_seen(before.memories[kept], before.homes, number, at)
    exchange.bits_are_seen(before.memories[other], before.homes, number, at)
  }

  if after.has_value_of(other, number, before) {
    bytes = exchange.bytes_in(before.memories[kept], before.homes, number)
    other_bytes = exchange.bytes_in(before.memories[other], before.homes, number)
    kind.same_bytes_same_bits(number.kind, bytes, 0, other_bytes, 0)
  }
}

proof fn changers_are_seen(cluster: Cluster, number: Number) {
  spec changes = cluster.changes_to(number)

  claim rule.are_by_node(changes)
  claim every change in changes {
    0 <= change.node < cluster.node_count()
      and cluster.is_changer(change.node, number)
      and change.bits == exchange.bits_in(cluster.memories[change.node], cluster.homes, number)
  }

  claim every id in 0..cluster.node_count() {
    if cluster.is_changer(id, number) {
      any change in changes { change.node == id }
    }
  }

  exchange.number_changes_are_listed(cluster.memories, cluster.homes, number)
}

proof fn changes_are_seen(cluster: Cluster, at: Int) {
  spec changes = exchange.changes_to(cluster.memories, cluster.homes, at)
  claim every change in changes {
    cluster.has_changed(change.node, at) and cluster.sees(change.node, at) == change.value
  }

  claim every id in 0..cluster.node_count() {
    if cluster.has_changed(id, at) {
      any change in changes { change.node == id }
    }
  }

  claim changes.is_empty() or cluster.has_changed(changes[0].node, at)

  exchange.changes_are_listed(cluster.memories, cluster.homes, at)
}

// Counting a page's changed addresses is the same as comparing its draft with its twin.
proof fn counts_agree(cluster: Cluster, page: Int) {
  require cluster.is_coherent()
  claim every id: Int {
    cluster.changed_in(page, id) == exchange.changed_by(id, page, cluster.memories, cluster.homes)
  } by {
    offsets = range_list(0, cluster.homes.layout.held_page_size())
    start = cluster.homes.layout.start_of(page)
    if cluster.memories.get(id) is some(memory) {
      twin = cluster.homes.page(page)
      draft = node.page_in(memory.drafts, cluster.homes, page)
      count_same(
        offsets,
        offset => cluster.has_changed(id, start + offset),
        at => twin.get(at) != draft.get(at),
      )
    }
  }
}
