import random

test "a block gives back each change that was added to it" (seed: u32) {
  var rng = random.new(seed)
  var block = BlockChanges.new(640), expected = List.filled(block_size, List<Change>())
  for node in 0..rng.below(20) by 3 {
    bytes = rng.bytes(block_size)
    chance = [0.0, 0.05, 0.8, 1.0][rng.below(4)]
    var mask: u64 = 0
    for k in 0..block_size {
      if not rng.chance(chance) { continue }
      mask |= u64(1) << k
      expected[k].push(Change { node, value: bytes[k] })
    }

    block.add(node, mask, bytes)
  }

  for k, changes in expected {
    expect block.unpack(k) == Conflict { address: 640 + k, changes }
  }
}

test "a crowded block's conflicts are unpacked ahead, and are the same either way" {
  (node_count, mask, ready_count) =
    each((65, u64(0xff00), 8), (64, u64(0xff00), 0), (65, u64(0xff80), 0))
  var block = BlockChanges.new(640)
  for node in 0..node_count {
    block.add(node, mask, List.filled_by(block_size, k => u8(node + k)))
  }

  conflicts = ConflictBlock.new(block, mask)
  expect conflicts.ready.size == ready_count
  for k in 8..16 {
    changes = List.filled_by(node_count, node => Change { node, value: u8(node + k) })
    expect conflicts.conflict(k) == Conflict { address: 640 + k, changes }
  }
}

test "a block with a number gives each changer's whole value, and the bytes beside it" {
  var kinds = BlockKinds.empty()
  kinds.set(4, :f32)
  var block = BlockChanges.new(640, kinds)
  for (node, mask, value) in [(1, u64(0x110), 1.5), (2, u64(0x108), 9.0), (5, u64(0x018), -0.0)] {
    var bytes = [u8(node); block_size]
    bytes.store_le32(4, F32(value).bits())
    block.add(node, mask, bytes)
  }

  expect "{block.unpack(3)}" == "conflict at address 643: node 2 wrote 2, node 5 wrote 5"
  expect "{block.unpack(4)}" == "conflict at address 644: node 1 wrote 1.5, node 5 wrote -0"
  expect "{block.unpack(8)}" == "conflict at address 648: node 1 wrote 1, node 2 wrote 2"
  expect block.unpack(3).number is none and block.unpack(4).changes.is_empty()
  expect block.unpack(4).number == NumberConflict {
    kind: :f32,
    changes: [NumberChange { node: 1, bits: 0x3fc0_0000 }, NumberChange { node: 5, bits: 1 << 31 }],
  }
}
