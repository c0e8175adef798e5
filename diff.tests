import random

const page_size = 4 * block_size

// Returns a copy of `twin` in which each block is untouched, sparse, dense or wholly different.
fn scribbled(twin: [u8], edit rng: random.Rng) -> List<u8> {
  var page = copy twin
  for start in 0..page.size by block_size {
    chance = [0.0, 0.05, 0.8, 1.0][rng.below(4)]
    for at in start..start + block_size {
      if rng.chance(chance) { page[at] ^= u8(rng.between(1, 255)) }
    }
  }

  page
}

test "a diff holds the changed bytes and no others" (seed: u32) {
  var rng = random.new(seed)
  twin = rng.bytes(page_size)
  page = scribbled(twin, edit rng)

  var changed = List<u8>()
  for at, byte in page {
    if byte != twin[at] { changed.push(byte) }
  }

  expect Diff.between(twin, page).values == changed
}

test "applying a diff sets the changed bytes, and keeps another writer's" (seed: u32) {
  var rng = random.new(seed)
  twin = rng.bytes(page_size)
  page = scribbled(twin, edit rng)
  other = rng.bytes(page_size)

  var merged = copy other
  Diff.between(twin, page).apply(edit merged)
  expect merged
    == List.filled_by(page_size, at => if page[at] != twin[at] { page[at] } else { other[at] })
}

test "one changed byte takes one block, wherever it is" {
  at = each(0, 63, 64, page_size - 1)
  twin = List.filled(page_size, u8(7))
  var page = copy twin
  page[at] = 9

  diff = Diff.between(twin, page)
  expect diff.blocks == [Block { index: u32(at / 64), mask: u64(1) << (at % 64) }]
  expect diff.message_size() == 13
}

test "an unchanged page takes nothing to send" {
  twin = List.filled(page_size, u8(7))
  expect Diff.between(twin, twin).message_size() == 0
}
