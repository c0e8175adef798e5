// Keeps track of which nodes are waiting at the barrier.

pub type Gate { pub readonly is_waiting: List<Bool>, waiting_count: Size }
  claim @waiting_count == @is_waiting.count(waits => waits)
  // Some node can always run, so the barrier is never stuck.
  claim @is_waiting.has(false)

pub fn Gate.new(node_count: Int) -> Gate {
  require node_count > 0

  claim result.is_waiting.size == node_count and not result.is_waiting.has(true)

  Gate { is_waiting: List.filled(node_count, false), waiting_count: 0 }
}

// Returns true if the node was the last to arrive, which ends the wait for all of them.
pub fn Gate.arrive(edit self, node: Int) -> Bool {
  require 0 <= node < @is_waiting.size, not @is_waiting[node]

  claim result == every other, waits in old @is_waiting { waits or other == node }
  claim @is_waiting.size == old @is_waiting.size
  claim every other, waits in @is_waiting {
    waits == (not result and (other == node or (old @is_waiting)[other]))
  }

  @is_waiting[node] = true
  @waiting_count += 1
  if @waiting_count < @is_waiting.size { return false }
  @is_waiting.fill(false)
  @waiting_count = 0
  true
}
