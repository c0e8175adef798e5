// What a barrier promises, in the terms that the claims on a Cluster use.

part of dsm

// The last node to arrive ends the round. Any other just waits.
pub spec fn Cluster.has_arrived(self, id: Int, report: Report?, before: Cluster) -> Bool {
  is_last = every other in 0..before.node_count() { other == id or before.is_waiting(other) }
  if report is some(last_report) { return is_last and @has_ended_round(last_report, before) }
  not is_last
    and identical(self, Cluster { ..before, gate: @gate })
    and every other in 0..@node_count() {
      @is_waiting(other) == (other == id or before.is_waiting(other))
    }
}

pub spec fn Cluster.has_ended_round(self, report: Report, before: Cluster) -> Bool {
  @memories.size == before.memories.size
    and @homes.layout == before.homes.layout
    and @has_declarations_of(before)
    and @reported() == report.conflicts.listed()
    and @is_at_round_start()
    and if before.is_coherent() {
      @is_coherent()
        and exchange.is_the_barrier(report, @homes, before.memories, before.homes, before.declared)
        and @has_lost_no_write(before)
        and before.conflicts_are(report.conflicts.listed())
        and @has_kept_numbers_whole(report.conflicts.listed(), before)
        and @has_moved_homes_fairly(before)
    }
}

// The next four are the spec's promises, worded only by what the nodes see. `is_the_barrier` is
// the exact rule, so they'd catch a mistake in that.

// An undeclared byte keeps its value if nobody changed it, and otherwise has one that somebody gave
// it. So if only one node changed it, or all who did agree, it has theirs.
pub spec fn Cluster.has_lost_no_write(self, before: Cluster) -> Bool {
  every at: Int {
    before.is_declared(at)
      or if any id in 0..@node_count() { before.has_changed(id, at) } {
        any id in 0..@node_count() {
          before.has_changed(id, at) and before.sees(id, at) == @published(at)
        }
      } else {
        @published(at) == before.published(at)
      }
  }
}

// An undeclared byte is reported exactly if two nodes changed it to different values.
pub spec fn Cluster.conflicts_are(self, conflicts: [Conflict]) -> Bool {
  (every conflict in conflicts { 0 <= conflict.address < @size() }) and every at: Int {
    @is_declared(at)
      or @nodes_disagree_on(at) == any conflict in conflicts { conflict.address == at }
  }
}

pub spec fn Cluster.has_kept_numbers_whole(self, conflicts: [Conflict], before: Cluster) -> Bool {
  opaque

  every at: Int {
    if before.number_at(at) is some(number) {
      is_reported = any conflict in conflicts { conflict.address == at }
      if at == number.address {
        @has_kept_whole(number, is_reported, before)
      } else {
        not is_reported
      }
    }
  }
}

// A number stays if nobody changed it. Otherwise it's just what some changer left, unless it's a
// sum of several. A single number is reported exactly if that loses another changer's value.
internal spec fn Cluster.has_kept_whole(
  self,
  number: Number,
  is_reported: Bool,
  before: Cluster,
) -> Bool {
  opaque

  nodes = @node_count()
  if every id in 0..nodes { not before.is_changer(id, number) } {
    return not is_reported
      and every at in number.address..number.end() { @published(at) == before.published(at) }
  }

  has_several = any a in 0..nodes {
    any b in 0..a {
      before.is_changer(a, number) and before.is_changer(b, number)
    }
  }

  has_kept_one = any id in 0..nodes {
    before.is_changer(id, number) and @has_value_of(id, number, before)
  }

  has_lost_one = any id in 0..nodes {
    before.is_changer(id, number) and not @has_value_of(id, number, before)
  }

  (has_kept_one or (number.rule == :sum and has_several and not is_reported))
    and if number.rule == :single { is_reported == has_lost_one }
}

// Whether a number now has all of the bytes that a node left in it.
internal spec fn Cluster.has_value_of(self, id: Int, number: Number, before: Cluster) -> Bool {
  opaque

  every at in number.address..number.end() { @published(at) == before.sees(id, at) }
}

// A page only moves to a node that changed more of it than its home did, and no less than any
// other.
pub spec fn Cluster.has_moved_homes_fairly(self, before: Cluster) -> Bool {
  every page in 0..before.homes.layout.page_count() {
    was = before.homes.home_of(page) else -1
    home = @homes.home_of(page) else -1
    home == was
      or (0 <= home < @node_count()
        and before.changed_in(page, home) > before.changed_in(page, was)
        and every id in 0..@node_count() {
          before.changed_in(page, id) <= before.changed_in(page, home)
        })
  }
}

pub spec fn Cluster.nodes_disagree_on(self, at: Int) -> Bool {
  any a in 0..@node_count() {
    any b in 0..@node_count() {
      @has_changed(a, at) and @has_changed(b, at) and @sees(a, at) != @sees(b, at)
    }
  }
}

// The number of bytes of a page that a node has changed in this round.
pub spec fn Cluster.changed_in(self, page: Int, id: Int) -> Int {
  start = @homes.layout.start_of(page)
  range_list(0, @homes.layout.held_page_size()).count(offset => @has_changed(id, start + offset))
}

pub spec fn Cluster.has_changed(self, id: Int, address: Int) -> Bool {
  0 <= id < @node_count() and @sees(id, address) != @published(address)
}

internal spec fn Cluster.is_changer(self, id: Int, number: Number) -> Bool {
  opaque

  any at in number.address..number.end() { @has_changed(id, at) }
}

pub spec fn Cluster.is_declared(self, address: Int) -> Bool { @number_at(address) is not none }

// The declared number that a byte is part of.
internal spec fn Cluster.number_at(self, address: Int) -> Number? {
  @declared.listed().number_at(address)
}

// Whether each node that wasn't waiting is as it would be if it had been the only one to run.
pub spec fn Cluster.has_run_each_alone<E>(
  self,
  work: pure fn(edit Node) fails E,
  before: Cluster,
) -> Bool {
  identical(self, Cluster { ..before, memories: @memories }) and every id in 0..@node_count() {
    if before.is_waiting(id) {
      @has_same_node(id, before)
    } else {
      before.after_running(id, work) is some(alone) and @has_same_node(id, alone)
    }
  }
}

// Returns a copy on which one node has run, or none if that failed. Only claims call this.
internal fn Cluster.after_running<E>(self, id: Int, work: pure fn(edit Node) fails E) -> Cluster? {
  var alone = copy self
  alone.run_on(id, work) catch _ { return none }
  alone
}

pub spec fn Cluster.has_declarations_of(self, other: Cluster) -> Bool {
  identical(@declared, other.declared)
}

pub spec fn Cluster.has_same_node(self, id: Int, other: Cluster) -> Bool {
  identical(@memories.get(id), other.memories.get(id)) and identical(@homes, other.homes)
}

// Every node can run again, and sees what the barrier published.
pub spec fn Cluster.is_at_round_start(self) -> Bool {
  every id in 0..@node_count() {
    @can_run(id) and every at: Int { @sees(id, at) == @published(at) }
  }
}

// The byte that a node sees at an address.
pub spec fn Cluster.sees(self, id: Int, address: Int) -> u8 {
  memory = @memories.get(id) else return 0
  byte_in(memory.drafts, @homes, address)
}

// A byte as it was at the last barrier.
pub spec fn Cluster.published(self, address: Int) -> u8 { @homes.byte(address) }

// The conflicts in the last barrier's report.
pub spec fn Cluster.reported(self) -> List<Conflict> { @last_conflicts.all.listed() }

pub spec fn Cluster.is_waiting(self, id: Int) -> Bool { @gate.is_waiting.get(id) == true }

pub spec fn Cluster.can_run(self, id: Int) -> Bool { @gate.is_waiting.get(id) == false }

pub spec fn Cluster.is_coherent(self) -> Bool { are_coherent(@memories, @homes) }
