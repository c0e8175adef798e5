// The terms in which promises.stet and the claims on a Cluster are worded.

part of dsm

// Whether two nodes have changed a byte to different values.
pub spec fn Cluster.nodes_disagree_on(self, at: Int) -> Bool {
  any a in 0..@node_count() {
    any b in 0..@node_count() {
      @has_changed(a, at) and @has_changed(b, at) and @sees(a, at) != @sees(b, at)
    }
  }
}

// The number of bytes of a page that a node has changed in this round.
pub spec fn Cluster.changed_in(self, page: Int, id: Int) -> Int {
  start = @homes.layout.start_of(page)
  range_list(0, @homes.layout.held_page_size()).count(offset => @has_changed(id, start + offset))
}

pub spec fn Cluster.has_changed(self, id: Int, address: Int) -> Bool {
  0 <= id < @node_count() and @sees(id, address) != @published(address)
}

internal spec fn Cluster.is_changer(self, id: Int, number: Number) -> Bool {
  opaque

  any at in number.address..number.end() { @has_changed(id, at) }
}

// Whether a number now has all of the bytes that a node left in it.
internal spec fn Cluster.has_value_of(self, id: Int, number: Number, before: Cluster) -> Bool {
  opaque

  every at in number.address..number.end() { @published(at) == before.sees(id, at) }
}

pub spec fn Cluster.is_declared(self, address: Int) -> Bool { @number_at(address) is not none }

// The declared number that a byte is part of.
internal spec fn Cluster.number_at(self, address: Int) -> Number? {
  @declared.listed().number_at(address)
}

// Whether each node that wasn't waiting is as it would be if it had been the only one to run.
pub spec fn Cluster.has_run_each_alone<E>(
  self,
  work: pure fn(edit Node) fails E,
  before: Cluster,
) -> Bool {
  identical(self, Cluster { ..before, memories: @memories }) and every id in 0..@node_count() {
    if before.is_waiting(id) {
      @has_same_node(id, before)
    } else {
      before.after_running(id, work) is some(alone) and @has_same_node(id, alone)
    }
  }
}

// Returns a copy on which one node has run, or none if that failed. Only claims call this.
internal fn Cluster.after_running<E>(self, id: Int, work: pure fn(edit Node) fails E) -> Cluster? {
  var alone = copy self
  alone.run_on(id, work) catch _ { return none }
  alone
}

pub spec fn Cluster.has_declarations_of(self, other: Cluster) -> Bool {
  identical(@declared, other.declared)
}

pub spec fn Cluster.has_same_node(self, id: Int, other: Cluster) -> Bool {
  identical(@memories.get(id), other.memories.get(id)) and identical(@homes, other.homes)
}

// Every node can run again, and sees what the barrier published.
pub spec fn Cluster.is_at_round_start(self) -> Bool {
  every id in 0..@node_count() {
    @can_run(id) and every at: Int { @sees(id, at) == @published(at) }
  }
}

// The byte that a node sees at an address.
pub spec fn Cluster.sees(self, id: Int, address: Int) -> u8 {
  memory = @memories.get(id) else return 0
  byte_in(memory.drafts, @homes, address)
}

// A byte as it was at the last barrier.
pub spec fn Cluster.published(self, address: Int) -> u8 { @homes.byte(address) }

// The conflicts in the last barrier's report.
pub spec fn Cluster.reported(self) -> List<Conflict> { @last_conflicts.all.listed() }

pub spec fn Cluster.is_waiting(self, id: Int) -> Bool { @gate.is_waiting.get(id) == true }

pub spec fn Cluster.can_run(self, id: Int) -> Bool { @gate.is_waiting.get(id) == false }

pub spec fn Cluster.is_coherent(self) -> Bool { are_coherent(@memories, @homes) }
