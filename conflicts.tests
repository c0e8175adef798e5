import ./conflict_block { BlockChanges }

// Node 0 wrote 1 to every byte of the block at `start`, and node 1 wrote `value`.
fn block_at(start: Size, mask: u64, value: u8 = 2) -> ConflictBlock {
  var block = BlockChanges.new(start)
  block.add(0, u64.max_value(), [1; 64])
  block.add(1, u64.max_value(), [value; 64])
  ConflictBlock.new(block, mask)
}

test "conflicts can be counted, gone through again and again, or taken from the front" {
  conflicts = Conflicts.of([block_at(0, 0b101), block_at(64, 0), block_at(128, 1 << 63)])
  addresses: List<Int> = [0, 2, 191]
  expect conflicts.size == 3 and not conflicts.is_empty()
  for count in [0, 1, 3, 1 << 40] {
    expect conflicts.iter().map(conflict => conflict.address) == addresses
    expect conflicts.first_items(count).map(conflict => conflict.address)
      == addresses.first_items(count)
  }
}

test "there may be none" {
  conflicts = Conflicts.of([])
  expect conflicts.size == 0 and conflicts.is_empty()
  expect conflicts.iter().first() is none and conflicts.first_items(5).is_empty()
}

test "they compare and print as a list of them would" {
  conflicts = Conflicts.of([block_at(0, 0b11)])
  expect conflicts == Conflicts.of([block_at(0, 0b01), block_at(0, 0b10)])
  expect conflicts != Conflicts.of([block_at(0, each(0b1, 0b101, 0b111))])
  expect conflicts != Conflicts.of([block_at(0, 0b11, value: 3)])
  expect "{Conflicts.of([block_at(64, 1)])}"
    == "[conflict at address 64: node 0 wrote 1, node 1 wrote 2]"
}
