import random

test "a block gives back each change that was added to it" (seed: u32) {
  var rng = random.new(seed)
  var block = BlockChanges.new(640), expected = List.filled(block_size, List<Change>())
  for node in 0..rng.below(20) by 3 {
    bytes = rng.bytes(block_size)
    chance = [0.0, 0.05, 0.8, 1.0][rng.below(4)]
    var mask: u64 = 0
    for k in 0..block_size {
      if not rng.chance(chance) { continue }
      mask |= u64(1) << k
      expected[k].push(Change { node, value: bytes[k] })
    }

    block.add(node, mask, bytes)
  }

  for k, changes in expected {
    expect block.unpack(k) == Conflict { address: 640 + k, changes }
  }
}
