// What a barrier promises. barrier_rule.stet has its exact rule, `is_the_barrier`, and terms.stet
// defines words such as `sees` and `has_changed`.

part of dsm

// The last node to arrive ends the round. Any other just waits.
pub spec fn Cluster.has_arrived(self, id: Int, report: Report?, before: Cluster) -> Bool {
  is_last = every other in 0..before.node_count() { other == id or before.is_waiting(other) }
  if report is some(last_report) { return is_last and @has_ended_round(last_report, before) }
  not is_last
    and identical(self, Cluster { ..before, gate: @gate })
    and every other in 0..@node_count() {
      @is_waiting(other) == (other == id or before.is_waiting(other))
    }
}

// A barrier lets every node run again, follows the exact rule, and keeps four promises.
pub spec fn Cluster.has_ended_round(self, report: Report, before: Cluster) -> Bool {
  @memories.size == before.memories.size
    and @homes.layout == before.homes.layout
    and @has_declarations_of(before)
    and @reported() == report.conflicts.listed()
    and @is_at_round_start()
    and if before.is_coherent() {
      @is_coherent()
        and exchange.is_the_barrier(report, @homes, before.memories, before.homes, before.declared)
        and @has_lost_no_write(before)
        and before.conflicts_are(report.conflicts.listed())
        and @has_moved_homes_fairly(before)
        and @has_kept_numbers_whole(report.conflicts.listed(), before)
    }
}

// The rest of this file is those four promises. They're worded only by what the nodes see, so
// they'd catch a mistake in the exact rule.

// 1. An undeclared byte keeps its value if nobody changed it, and otherwise has one that somebody
// gave it. So if only one node changed it, or all who did agree, it has theirs.
pub spec fn Cluster.has_lost_no_write(self, before: Cluster) -> Bool {
  every at: Int {
    before.is_declared(at)
      or if any id in 0..@node_count() { before.has_changed(id, at) } {
        any id in 0..@node_count() {
          before.has_changed(id, at) and before.sees(id, at) == @published(at)
        }
      } else {
        @published(at) == before.published(at)
      }
  }
}

// 2. An undeclared byte is reported exactly if two nodes changed it to different values.
pub spec fn Cluster.conflicts_are(self, conflicts: [Conflict]) -> Bool {
  (every conflict in conflicts { 0 <= conflict.address < @size() }) and every at: Int {
    @is_declared(at)
      or @nodes_disagree_on(at) == any conflict in conflicts { conflict.address == at }
  }
}

// 3. A page only moves to a node that changed more of it than its home did, and no less than any
// other.
pub spec fn Cluster.has_moved_homes_fairly(self, before: Cluster) -> Bool {
  every page in 0..before.homes.layout.page_count() {
    was = before.homes.home_of(page) else -1
    home = @homes.home_of(page) else -1
    home == was
      or (0 <= home < @node_count()
        and before.changed_in(page, home) > before.changed_in(page, was)
        and every id in 0..@node_count() {
          before.changed_in(page, id) <= before.changed_in(page, home)
        })
  }
}

// 4. Each declared number is kept whole, and can only be reported at its first byte.
pub spec fn Cluster.has_kept_numbers_whole(self, conflicts: [Conflict], before: Cluster) -> Bool {
  opaque

  every at: Int {
    if before.number_at(at) is some(number) {
      is_reported = any conflict in conflicts { conflict.address == at }
      if at == number.address {
        @has_kept_whole(number, is_reported, before)
      } else {
        not is_reported
      }
    }
  }
}

// A number stays if nobody changed it. Otherwise it's just what some changer left, unless it's a
// sum of several. A single number is reported exactly if that loses another changer's value.
internal spec fn Cluster.has_kept_whole(
  self,
  number: Number,
  is_reported: Bool,
  before: Cluster,
) -> Bool {
  opaque

  nodes = @node_count()
  if every id in 0..nodes { not before.is_changer(id, number) } {
    return not is_reported
      and every at in number.address..number.end() { @published(at) == before.published(at) }
  }

  has_several = any a in 0..nodes {
    any b in 0..a {
      before.is_changer(a, number) and before.is_changer(b, number)
    }
  }

  has_kept_one = any id in 0..nodes {
    before.is_changer(id, number) and @has_value_of(id, number, before)
  }

  has_lost_one = any id in 0..nodes {
    before.is_changer(id, number) and not @has_value_of(id, number, before)
  }

  (has_kept_one or (number.rule == :sum and has_several and not is_reported))
    and if number.rule == :single { is_reported == has_lost_one }
}
