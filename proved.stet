// Claims about the package's calls as a program makes them. Users can't import this file.
//
// The barrier's claims are about a coherent cluster. These show that a new one stays so, and follow
// a write from the call that makes it to the read that finds it.

import ./dsm { Cluster, Conflict, Kind, Node, Report, Rule }
import ./layout

// Each call that a node's work can make.
pub type Call =
  | read_bytes(Int, Int)
  | read_into(Int, Size)
  | read_u32(Int)
  | read_u64(Int)
  | read_f32(Int)
  | read_f64(Int)
  | read_f64s(Int, Size)
  | write_bytes(Int, List<u8>)
  | write_u32(Int, u32)
  | write_u64(Int, u64)
  | write_f32(Int, F32)
  | write_f64(Int, F64)
  | write_f64s(Int, List<F64>)
  | release(Int, Int)

// A round has a list of calls for each node.
pub type Step =
  | run_on(Int, List<Call>)
  | arrive(Int)
  | run_round(List<List<Call>>)
  | declare(Int, Int, Kind, Rule)

// No node ever holds a stale copy, whatever the steps are and whichever of them fail.
pub fn after_any_steps(node_count: Int, size: Int, page_size: Int, steps: [Step]) -> Cluster {
  claim succeeds == (node_count >= 1 and layout.is_allowed(size, page_size))
  claim if succeeds { result.is_coherent() }

  var cluster = Cluster.new(node_count, size, page_size)
  for step in steps {
    take_step(edit cluster, step) catch _ {}
  }

  cluster
}

fn take_step(edit cluster: Cluster, step: Step) {
  claim if (old cluster).is_coherent() { cluster.is_coherent() }

  match step {
    :run_on(id, calls) => cluster.run_on(id, (edit node) => make_calls(edit node, calls))
    :arrive(id) => _ = cluster.arrive(id)
    :run_round(calls) => _ = cluster.run_round((edit node) => make_calls(edit node, calls[node.id]))
    :declare(address, count, kind, rule) => cluster.declare(address, count, kind, rule)
  }
}

fn make_calls(edit node: Node, calls: [Call]) {
  claim if (old node).is_coherent() { node.is_coherent() }

  for call in calls {
    match call {
      :read_bytes(address, size) => _ = node.read_bytes(address, size)
      :read_into(address, size) => {
        var out = List.filled(size, u8(0))
        node.read_into(address, edit out)
      }
      :read_u32(address) => _ = node.read_u32(address)
      :read_u64(address) => _ = node.read_u64(address)
      :read_f32(address) => _ = node.read_f32(address)
      :read_f64(address) => _ = node.read_f64(address)
      :read_f64s(address, count) => {
        var out = List.filled(count, 0.0)
        node.read_f64s(address, edit out)
      }
      :write_bytes(address, bytes) => node.write_bytes(address, bytes)
      :write_u32(address, value) => node.write_u32(address, value)
      :write_u64(address, value) => node.write_u64(address, value)
      :write_f32(address, value) => node.write_f32(address, value)
      :write_f64(address, value) => node.write_f64(address, value)
      :write_f64s(address, values) => node.write_f64s(address, values)
      :release(address, size) => _ = node.release(address, size)
    }
  }
}

// Reading floats and writing them back to the same place changes no byte, whatever the memory held.
pub fn write_back_f32(edit node: Node, address: Int) {
  claim if (old node).is_coherent() { sees_the_same(node, old node) }

  node.write_f32(address, node.read_f32(address))
}

pub fn write_back_f64(edit node: Node, address: Int) {
  claim if (old node).is_coherent() { sees_the_same(node, old node) }

  node.write_f64(address, node.read_f64(address))
}

pub fn write_back_f64s(edit node: Node, address: Int, edit row: [F64]) {
  claim if (old node).is_coherent() { sees_the_same(node, old node) }

  node.read_f64s(address, edit row)
  node.write_f64s(address, row)
  proof if (old node).is_coherent() {
    prove every i in 0..row.size {
      node.sees_u64(address + 8 * i) == (old node).sees_u64(address + 8 * i)
    }

    prove every at in address..address + 8 * row.size { node.sees(at) == (old node).sees(at) } by {
      start = address + 8 * ((at - address) / 8)
      prove node.sees_u64(start) == (old node).sees_u64(start)
    }
  }
}

spec fn sees_the_same(node: Node, before: Node) -> Bool {
  every at: Int { node.sees(at) == before.sees(at) }
}

pub data Write { address: Int, bytes: List<u8> }

// What some writes leave at an address that held `was`.
spec fn left_by(writes: [Write], at: Int, was: u8) -> u8 {
  last = writes.last() else return was
  last.bytes.get(at - last.address) else left_by(writes[..writes.size - 1], at, was)
}

spec fn are_in_range(writes: [Write], size: Int) -> Bool {
  every write in writes { 0 <= write.address <= size - write.bytes.size }
}

fn make_writes(edit node: Node, writes: [Write]) {
  claim succeeds == are_in_range(writes, (old node).memory_size())
  claim if (old node).is_coherent() { node.is_coherent() }
  claim if succeeds and (old node).is_coherent() {
    every at: Int { node.sees(at) == left_by(writes, at, (old node).sees(at)) }
  }

  claim if fails and (old node).is_coherent() {
    any done in 0..writes.size {
      every at: Int {
        node.sees(at) == left_by(writes[..done], at, (old node).sees(at))
      }
    }
  }

  for write in writes { node.write_bytes(write.address, write.bytes) }
}

// Until the barrier, a node sees its own writes and no other node does.
pub fn write_on(edit cluster: Cluster, id: Int, writes: [Write]) {
  proved require cluster.is_coherent()
  claim succeeds == ((old cluster).can_run(id) and are_in_range(writes, (old cluster).size()))
  claim if succeeds {
    every at: Int {
      cluster.sees(id, at) == left_by(writes, at, (old cluster).sees(id, at))
    }
  }

  // If one is refused, those before it stand.
  claim if fails and (old cluster).can_run(id) {
    any done in 0..writes.size {
      every at: Int {
        cluster.sees(id, at) == left_by(writes[..done], at, (old cluster).sees(id, at))
      }
    }
  }

  claim every other: Int {
    other == id or every at: Int { cluster.sees(other, at) == (old cluster).sees(other, at) }
  }

  cluster.run_on(id, (edit node) => make_writes(edit node, writes))
}

// A read returns what the node sees.
pub fn read_on(edit cluster: Cluster, id: Int, address: Int, size: Int) -> List<u8> {
  proved require cluster.is_coherent()
  claim succeeds
    == ((old cluster).can_run(id) and size >= 0 and 0 <= address <= (old cluster).size() - size)
  claim if succeeds {
    result.size == size and every i, byte in result { byte == (old cluster).sees(id, address + i) }
  }

  cluster.run_on(id, (edit node) => node.read_bytes(address, size))
}

// A release changes no byte that any node sees, no home, and nothing that another node holds.
pub fn release_on(edit cluster: Cluster, id: Int, address: Int, size: Int) -> Int {
  proved require cluster.is_coherent()
  claim succeeds
    == ((old cluster).can_run(id) and size >= 0 and 0 <= address <= (old cluster).size() - size)
  claim every other: Int { other == id or cluster.has_same_node(other, old cluster) }
  claim every reader: Int {
    every at: Int { cluster.sees(reader, at) == (old cluster).sees(reader, at) }
  }

  cluster.run_on(id, (edit node) => node.release(address, size))
}

pub data Range { address: Int, count: Int, kind: Kind, rule: Rule }

// Two declarations are accepted in both orders or in neither, and declare the same numbers in each.
pub fn declare_in_both_orders(cluster: Cluster, a: Range, b: Range) -> (Cluster?, Cluster?) {
  claim (result.0 is none) == (result.1 is none)
  claim if result is (some(one), some(other)) {
    every at: Int { one.number_at(at) == other.number_at(at) }
  }

  (after_declaring(cluster, a, b), after_declaring(cluster, b, a))
}

fn after_declaring(take cluster: Cluster, first: Range, second: Range) -> Cluster? {
  var after = cluster
  after.declare(first.address, first.count, first.kind, first.rule) catch _ { return none }
  after.declare(second.address, second.count, second.kind, second.rule) catch _ { return none }
  after
}

// A node is told of just those conflicts in the last barrier's report that it had a part in. It
// gets each once, in the report's order.
pub fn conflicts_on(edit cluster: Cluster, id: Int) -> List<Conflict> {
  claim succeeds == (old cluster).can_run(id)
  claim if succeeds {
    result == (old cluster).reported().filter(conflict => conflict.involves(id))
  }

  cluster.run_on(id, (edit node) => node.conflicts()).iter().list()
}

// All of the nodes make their writes at once, in a round of their own.
pub fn write_in_a_round(edit cluster: Cluster, writes: [List<Write>]) -> Report {
  proved require cluster.is_coherent() and cluster.is_at_round_start()
  proved require writes.size == cluster.node_count()

  // If one node changes an undeclared byte and no other does, every node sees that afterward.
  claim if succeeds {
    every writer, own in writes {
      every at: Int {
        was = (old cluster).published(at)
        if not (old cluster).is_declared(at) and every other, theirs in writes {
          other == writer or left_by(theirs, at, was) == was
        } {
          every reader in 0..writes.size { cluster.sees(reader, at) == left_by(own, at, was) }
        }
      }
    }
  }

  // An undeclared byte is reported exactly if two nodes changed it to different values.
  claim if succeeds {
    every at: Int {
      was = (old cluster).published(at)
      (old cluster).is_declared(at)
        or (any conflict in result.conflicts.listed() { conflict.address == at })
          == any a in writes {
            any b in writes {
              left_by(a, at, was) != was
                and left_by(b, at, was) != was
                and left_by(a, at, was) != left_by(b, at, was)
            }
          }
    }
  }

  report = cluster.run_round((edit node) => make_writes(edit node, writes[node.id]))
  prove any met: Cluster {
    cluster.has_ended_round(report, met)
      and met.node_count() == writes.size
      and met.has_declarations_of(old cluster)
      and every id in 0..writes.size {
        after_writing(old cluster, id, writes) is some(alone) and met.has_same_node(id, alone)
      }
  }

  // Without this, the next step takes a long search.
  prove every id in 0..writes.size {
    after_writing(old cluster, id, writes) is some(alone)
      and alone.is_coherent()
      and every at: Int {
        alone.published(at) == (old cluster).published(at)
          and alone.sees(id, at) == left_by(writes[id], at, alone.published(at))
      }
  }

  prove any met: Cluster {
    cluster.has_ended_round(report, met)
      and met.node_count() == writes.size
      and met.has_declarations_of(old cluster)
      and met.is_coherent()
      and every id, own in writes {
        every at: Int {
          met.published(at) == (old cluster).published(at)
            and met.sees(id, at) == left_by(own, at, met.published(at))
        }
      }
  }

  report
}

// A step can't have a closure that edits, so it calls this.
fn after_writing(cluster: Cluster, id: Int, writes: [List<Write>]) -> Cluster? {
  claim if result is some(alone) and cluster.is_coherent() {
    alone.is_coherent() and every at: Int {
      alone.published(at) == cluster.published(at)
        and alone.sees(id, at) == left_by(writes[id], at, cluster.sees(id, at))
    }
  }

  cluster.after_running(id, (edit node) => make_writes(edit node, writes[node.id]))
}
