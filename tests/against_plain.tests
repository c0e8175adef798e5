import dsm { Cluster }
import random
import ./plain { Plain, Report }

// Returns an address and a size, which is usually short but may span several pages.
fn any_range(memory_size: Int, edit rng: random.Rng) -> (Int, Int) {
  size = rng.between(0, min(memory_size, [2, 2, 9, 200][rng.below(4)]))
  (rng.between(0, memory_size - size), size)
}

// With few values, nodes often agree on a byte, or write the one that it already had.
fn any_bytes(size: Int, edit rng: random.Rng) -> List<u8> {
  List.filled_by(size, _ => u8(rng.below(3)))
}

test "nodes that run and arrive in any order agree with the plain version" (seed: u32) {
  var rng = random.new(seed)
  (node_count, size, page_size) = (rng.between(1, 5), rng.between(0, 600), 64 << rng.below(3))
  var cluster = Cluster.new(node_count, size, page_size)
  var plain = Plain.new(node_count, size, page_size)
  var is_waiting = List.filled(node_count, false)

  for _ in 0..150 {
    id = rng.below(node_count)
    (address, count) = any_range(size, edit rng)
    if is_waiting[id] {
      expect cluster.run_on(id, (edit node) => node.id) fails dsm.NodeError.waiting(_)
    } else if rng.chance(0.3) {
      is_waiting[id] = true
      expected = if is_waiting.has(false) { none } else { some(plain.barrier()) }
      expect cluster.arrive(id).map(Report.of) == expected
      if expected is not none { is_waiting.fill(false) }
    } else if rng.chance(0.5) {
      bytes = any_bytes(count, edit rng)
      cluster.run_on(id, (edit node) => node.write_bytes(address, bytes))
      plain.write_bytes(id, address, bytes)
    } else {
      expect cluster.run_on(id, (edit node) => node.read_bytes(address, count))
        == plain.read_bytes(id, address, count)
    }
  }

  for page, home in plain.homes { expect cluster.home_of(page * page_size) == home }
}
