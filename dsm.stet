// A distributed shared memory for simulated nodes.
//
// The nodes of a Cluster share one address space. Each fetches a page when it first touches it, and
// writes to a copy of its own. At a barrier the writers of a page send the bytes that they changed
// to its home, and after that every node sees them.

pub module

import parallel
import ./exchange
import ./gate { Gate }
import ./homes { Homes }
import ./layout { Layout }
import ./merge
import ./node { Memory }

pub type Node = node.Node
pub type Report = exchange.Report
pub type Traffic = exchange.Traffic
pub type Move = exchange.Move
pub type Conflict = merge.Conflict
pub type Change = merge.Change
pub type OutOfRange = layout.OutOfRange
pub type SetupError = layout.SetupError

// Why a node can't run or arrive. Each case holds the number that was asked for.
pub type NodeError = no_such_node(Int) | waiting(Int)

NodeError is Shown {
  fn text(self) -> Text {
    match self {
      :no_such_node(id) => "there is no node {id}"
      :waiting(id) => "node {id} is waiting at the barrier"
    }
  }
}

pub type Cluster {
  homes: Homes,
  memories: List<Memory>,
  gate: Gate,
  last_conflicts: List<Conflict> = [],
}

// Returns a cluster whose nodes, numbered from 0, share `size` bytes that are all zero.
pub fn Cluster.new(node_count: Int, size: Int, page_size: Int = 4096) -> Cluster fails SetupError {
  if node_count < 1 { fail :no_nodes }
  pages = Layout.new(size, page_size)
  Cluster {
    homes: Homes.new(pages, node_count),
    memories: List.filled_by(node_count, _ => Memory.new(pages.page_count())),
    gate: Gate.new(node_count),
  }
}

pub fn Cluster.node_count(self) -> Int { @memories.size }

pub fn Cluster.size(self) -> Int { @homes.layout.size }

pub fn Cluster.page_size(self) -> Int { @homes.layout.page_size() }

// Returns the home of the page that holds `address`.
pub fn Cluster.home_of(self, address: Int) -> Int fails OutOfRange {
  @homes.layout.check_range(address, 1)
  @homes.home(@homes.layout.locate(address).0)
}

// Runs `work` on every node that isn't already waiting, on as many cores as there are, and brings
// each to the barrier.
//
// A node whose work fails keeps its earlier writes, and doesn't arrive. The others still run and
// then wait, and the call fails as the lowest-numbered such node did. Calling it again runs only
// the nodes that haven't arrived.
pub fn Cluster.run_round<E>(edit self, work: pure fn(edit Node) fails E) -> Report fails E {
  runners = List.filled_by(@memories.size, id => id).filter(id => not @gate.is_waiting[id])
  var failures = List<E?>.filled_by(@memories.size, _ => none)
  edit memories = @memories[..]
  parallel.each_index(memories.size, id => {
    if @gate.is_waiting[id] { return }
    node.run(id, @homes, @last_conflicts, edit memories[id], work) catch failure {
      failures[id] = failure
    }
  })

  for id in runners {
    if failures[id] is none and @bring_to_barrier(id) is some(report) { return report }
  }

  for failure in take failures {
    if take failure is some(first) { fail first }
  }

  panic("the last node to arrive ends the round, unless one failed")
}

// Runs `work` on one node, and returns its result. If it fails, its earlier writes are kept.
pub fn Cluster.run_on<T: Owned, E>(edit self, id: Int, work: fn(edit Node) -> T fails E) -> T
    fails NodeError | E {
  @check_can_run(id)
  node.run(id, @homes, @last_conflicts, edit @memories[id], work)
}

// Brings a node to the barrier, where it waits, and can't run, until every node has arrived. The
// last one to arrive ends the round, and only that call returns a report.
pub fn Cluster.arrive(edit self, id: Int) -> Report? fails NodeError {
  @check_can_run(id)
  @bring_to_barrier(id)
}

fn Cluster.check_can_run(self, id: Int) fails NodeError {
  if not 0 <= id < @memories.size { fail :no_such_node(id) }
  if @gate.is_waiting[id] { fail :waiting(id) }
}

fn Cluster.bring_to_barrier(edit self, id: Int) -> Report? {
  if not @gate.arrive(id) { return none }
  report = exchange.exchange(edit @homes, edit @memories)
  @last_conflicts = report.conflicts
  report
}
