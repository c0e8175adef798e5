// Why the barrier's exact rule keeps the spec's promises.

part of dsm

proof fn barrier_keeps_promises(after: Cluster, report: Report, before: Cluster) {
  require before.is_coherent(), after.memories.size == before.memories.size
  require exchange.is_the_barrier(report, after.homes, before.memories, before.homes)
  claim after.has_lost_no_write(before)
  claim before.clashes_are(report.conflicts.listed())
  claim after.has_moved_homes_fairly(before)

  prove every at: Int {
    if any id in 0..after.node_count() { before.has_changed(id, at) } {
      any id in 0..after.node_count() {
        before.has_changed(id, at) and before.sees(id, at) == after.published(at)
      }
    } else {
      after.published(at) == before.published(at)
    }
  } by {
    changes_are_seen(before, at)
  }

  prove every at: Int {
    before.has_clash(at) == merge.disagree(exchange.changes_to(before.memories, before.homes, at))
  }

  prove every page in 0..before.homes.layout.page_count() {
    every id: Int {
      before.changed_in(page, id) == exchange.changed_by(id, page, before.memories, before.homes)
    }
  } by {
    counts_agree(before, page)
  }
}

proof fn changes_are_seen(cluster: Cluster, at: Int) {
  spec changes = exchange.changes_to(cluster.memories, cluster.homes, at)
  claim every change in changes {
    cluster.has_changed(change.node, at) and cluster.sees(change.node, at) == change.value
  }

  claim every id in 0..cluster.node_count() {
    if cluster.has_changed(id, at) {
      any change in changes { change.node == id }
    }
  }

  claim changes.is_empty() or cluster.has_changed(changes[0].node, at)

  exchange.changes_are_listed(cluster.memories, cluster.homes, at)
}

// Counting a page's changed addresses is the same as comparing its draft with its twin.
proof fn counts_agree(cluster: Cluster, page: Int) {
  require cluster.is_coherent()
  claim every id: Int {
    cluster.changed_in(page, id) == exchange.changed_by(id, page, cluster.memories, cluster.homes)
  } by {
    page_is_a_run(cluster.homes.layout, page)
    offsets = range_list(0, cluster.homes.layout.page_size())
    start = cluster.homes.layout.start_of(page)
    if cluster.memories.get(id) is some(memory) {
      twin = cluster.homes.page(page)
      draft = node.page_in(memory.drafts, cluster.homes, page)
      count_same(
        offsets,
        offset => cluster.has_changed(id, start + offset),
        at => twin.get(at) != draft.get(at),
      )
    }
  }
}
