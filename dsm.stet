// A distributed shared memory for simulated nodes.
//
// The nodes of a Cluster share one address space. Each fetches a page when it first touches it, and
// writes to a copy of its own. At a barrier the writers of a page send the bytes that they changed
// to its home, and after that every node sees them.

pub module

part promises, terms, proofs/promises

import parallel
import ./conflict_block
import ./conflict_index { ConflictIndex }
import ./conflicts
import ./declarations { Declarations }
import ./exchange { are_coherent }
import ./gate { Gate }
import ./homes { Homes }
import ./kind
import ./layout { Layout }
import ./merge
import ./node { Memory, byte_in }
import ./rule { Number }

pub type Node = node.Node
pub type Report = exchange.Report
pub type Traffic = exchange.Traffic
pub type Move = exchange.Move
pub type Conflicts = conflicts.Conflicts
pub type ConflictIter = conflicts.ConflictIter
pub type Conflict = conflict_block.Conflict
pub type Change = conflict_block.Change
pub type NumberConflict = conflict_block.NumberConflict
pub type NumberChange = rule.NumberChange
pub type Kind = kind.Kind
pub type Rule = rule.Rule
pub type DeclareError = declarations.DeclareError
pub type OutOfRange = layout.OutOfRange
pub type SetupError = layout.SetupError

// Why a node can't run or arrive. Each case holds the number that was asked for.
pub type NodeError = no_such_node(Int) | waiting(Int)

NodeError is Shown {
  fn text(self) -> Text {
    match self {
      :no_such_node(id) => "there is no node {id}"
      :waiting(id) => "node {id} is waiting at the barrier"
    }
  }
}

pub type Cluster {
  homes: Homes,
  memories: List<Memory>,
  declared: Declarations,
  gate: Gate,
  last_conflicts: ConflictIndex,
}
  claim @gate.is_waiting.size == @memories.size

// Returns a cluster whose nodes, numbered from 0, share `size` bytes that are all zero.
pub fn Cluster.new(node_count: Int, size: Int, page_size: Int = 4096) -> Cluster fails SetupError {
  claim succeeds == (node_count >= 1 and layout.is_allowed(size, page_size))
  claim if succeeds {
    result.node_count() == node_count
      and result.size() == size
      and result.page_size() == page_size
      and result.is_coherent()
      and result.reported().is_empty()
      and (every at: Int { not result.is_declared(at) })
      and every id in 0..node_count {
        not result.is_waiting(id) and every at: Int { result.sees(id, at) == 0 }
      }
  }

  if node_count < 1 { fail :no_nodes }
  pages = Layout.new(size, page_size)
  Cluster {
    homes: Homes.new(pages, node_count),
    memories: List.filled_by(node_count, _ => Memory.new(pages.page_count())),
    declared: Declarations.empty(),
    gate: Gate.new(node_count),
    last_conflicts: ConflictIndex.new(Conflicts.empty(), node_count),
  }
}

pub fn Cluster.node_count(self) -> Int { @memories.size }

pub fn Cluster.size(self) -> Int { @homes.layout.size }

pub fn Cluster.page_size(self) -> Int { @homes.layout.asked_page_size }

// Returns the home of the page that holds `address`.
pub fn Cluster.home_of(self, address: Int) -> Int fails OutOfRange {
  claim succeeds == (0 <= address < @size())
  claim if succeeds { @homes.home_of(@homes.layout.page_of(address)) == result }

  @homes.layout.check_range(address, 1)
  @homes.home(@homes.layout.locate(address).0)
}

// Declares that there are `count` numbers from `address` on. From the next barrier on, each is
// settled whole, by `rule`, and that covers writes that have already been made in this round.
pub fn Cluster.declare(edit self, address: Int, count: Int, kind: Kind, rule: Rule)
    fails DeclareError {
  claim succeeds == (old @declared).allows(address, count, kind, (old self).size())
  claim if succeeds {
    @declared.has_added(address, count, kind, rule, old @declared)
  }

  claim if fails { identical(self, old self) }

  // No byte changes, nothing is fetched, and the nodes that were waiting still are.
  claim identical(self, Cluster { ..old self, declared: @declared })

  @declared.add(address, count, kind, rule, @homes.layout.size)
}

// Runs `work` on every node that isn't already waiting, on as many cores as there are, and brings
// each to the barrier.
//
// A node whose work fails keeps its earlier writes, and doesn't arrive. The others still run and
// then wait, and the call fails as the lowest-numbered such node did. Calling it again runs only
// the nodes that haven't arrived.
pub fn Cluster.run_round<E>(edit self, work: pure fn(edit Node) fails E) -> Report fails E {
  // It's as if each node had run alone, and then they had met.
  claim if succeeds {
    any met: Cluster {
      met.has_run_each_alone(work, old self) and @has_ended_round(result, met)
    }
  }

  claim succeeds == every id in 0..(old self).node_count() {
    (old self).is_waiting(id) or (old self).after_running(id, work) is not none
  }

  // If it fails, there's been no barrier, and the nodes that were waiting haven't run.
  claim if fails {
    identical(self, Cluster { ..old self, memories: @memories, gate: @gate })
      and every id, memory in old @memories {
        if (old self).is_waiting(id) { @is_waiting(id) and identical(@memories[id], memory) }
      }
  }

  // Of the others, just those whose work succeeded have arrived, and their writes are kept.
  claim if fails {
    every id in 0..(old self).node_count() {
      (old self).is_waiting(id)
        or if (old self).after_running(id, work) is some(alone) {
          @is_waiting(id) and @has_same_node(id, alone)
        } else {
          @can_run(id)
        }
    }
  }

  var failures = List<E?>.filled_by(@memories.size, _ => none)
  edit memories = @memories[..]
  parallel.each_index(memories.size, id => {
    invariant every other in 0..memories.size {
      if other >= id or @gate.is_waiting[other] {
        identical(memories[other], (old @memories)[other]) and failures[other] is none
      } else {
        if (old self).after_running(other, work) is some(alone) {
          failures[other] is none and identical(some(memories[other]), alone.memories.get(other))
        } else {
          failures[other] is not none
        }
      }
    }

    if @gate.is_waiting[id] { return }
    node.run(id, @homes, @last_conflicts, edit memories[id], work) catch failure {
      failures[id] = failure
    }
  })

  prove if every failure in failures { failure is none } { @has_run_each_alone(work, old self) }
  has_finished = failures.map(failure => failure is none)
  if @bring_all_to_barrier(has_finished) is some(report) { return report }

  for failure in take failures {
    if take failure is some(first) { fail first }
  }

  panic("the last node to arrive ends the round, unless one failed")
}

// Runs `work` on one node, and returns its result. If it fails, its earlier writes are kept.
pub fn Cluster.run_on<T: Owned, E>(edit self, id: Int, work: fn(edit Node) -> T fails E) -> T
    fails NodeError | E {
  claim if not (old self).can_run(id) { fails and identical(self, old self) }

  // Whatever the work is, no other node can tell that it ran.
  claim identical(self, Cluster { ..old self, memories: @memories })
  claim every other, memory in @memories {
    other == id or identical(memory, (old @memories)[other])
  }

  @check_can_run(id)
  node.run(id, @homes, @last_conflicts, edit @memories[id], work)
}

// Brings a node to the barrier, where it waits, and can't run, until every node has arrived. The
// last one to arrive ends the round, and only that call returns a report.
pub fn Cluster.arrive(edit self, id: Int) -> Report? fails NodeError {
  claim succeeds == (old self).can_run(id)
  claim if fails { identical(self, old self) }
  claim if succeeds { @has_arrived(id, result, old self) }

  @check_can_run(id)
  @bring_to_barrier(id)
}

fn Cluster.check_can_run(self, id: Int) fails NodeError {
  if not 0 <= id < @memories.size { fail :no_such_node(id) }
  if @gate.is_waiting[id] { fail :waiting(id) }
}

// Brings each node that has finished to the barrier, unless it's there already.
fn Cluster.bring_all_to_barrier(edit self, has_finished: [Bool]) -> Report? {
  require has_finished.size == @memories.size

  claim (result is not none)
    == every id, finished in has_finished { finished or (old self).is_waiting(id) }
  claim if result is some(report) {
    @has_ended_round(report, old self)
  } else {
    identical(self, Cluster { ..old self, gate: @gate }) and every id, finished in has_finished {
      @is_waiting(id) == (finished or (old self).is_waiting(id))
    }
  }

  for id, finished in has_finished {
    invariant identical(self, Cluster { ..old self, gate: @gate })
    invariant every other, waits in @gate.is_waiting {
      waits == ((old self).is_waiting(other) or (other < id and has_finished[other]))
    }

    if finished and not @gate.is_waiting[id] and @bring_to_barrier(id) is some(report) {
      proof if (old self).is_coherent() { barrier_keeps_promises(self, report, old self) }
      return report
    }
  }

  none
}

fn Cluster.bring_to_barrier(edit self, id: Int) -> Report? {
  claim @has_arrived(id, result, old self)

  if not @gate.arrive(id) { return none }

  // Conflicts can take as much room as the pages do, so the old ones go before the new are made.
  @last_conflicts = ConflictIndex.new(Conflicts.empty(), @memories.size)
  report = exchange.exchange(edit @homes, edit @memories, @declared)
  @last_conflicts = ConflictIndex.new(report.conflicts, @memories.size)
  proof if (old self).is_coherent() { barrier_keeps_promises(self, report, old self) }
  report
}
