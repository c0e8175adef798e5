// Some of the address space's pages, held in one node's memory.

pub data Frame { page: Int, bytes: List<u8> }

// For each page, `slots` has its position in `frames` plus one, or 0 if it isn't held.
// `evictions` counts those since `frames` was last shrunk.
pub type PageTable { slots: List<u32>, pub readonly frames: List<Frame> = [], evictions: Int = 0 }
  claim every page, slot in @slots {
    slot == 0 or (slot <= @frames.size and @frames[slot - 1].page == page)
  }
  claim every at, frame in @frames { @slots.get(frame.page) is some(slot) and slot == at + 1 }

pub fn PageTable.new(page_count: Size) -> PageTable {
  claim result.page_count() == page_count and every page: Int { result.get(page) is none }

  PageTable { slots: List.filled(page_count, u32(0)) }
}

pub inline fn PageTable.has(self, page: Int) -> Bool { @slots[page] != 0 }

// The page has to be one that's held.
pub inline fn PageTable.bytes(self, page: Int) -> edit List<u8> {
  @frames[Int(@slots[page]) - 1].bytes
}

pub fn PageTable.add(edit self, page: Int, take bytes: List<u8>) {
  require not @has(page)

  claim @page_count() == (old self).page_count() and @get(page) == some(bytes)
  claim every other: Int { other == page or @get(other) == (old self).get(other) }

  @frames.push(Frame { page, bytes })
  @slots[page] = u32(@frames.size)
}

// Does nothing if the page isn't held.
pub fn PageTable.remove(edit self, page: Int) {
  claim @page_count() == (old self).page_count() and @get(page) is none
  claim every other: Int { other == page or @get(other) == (old self).get(other) }

  slot = @slots[page]
  if slot == 0 { return }
  @slots[@frames[@frames.size - 1].page] = slot  // The last frame fills the gap.
  @slots[page] = 0
  @frames.swap_remove(Int(slot) - 1)
}

// Removes a page, and frees the spare room in `frames` once more pages have been evicted than are
// left. Waiting until then keeps the average cost constant.
pub fn PageTable.evict(edit self, page: Int) {
  claim @page_count() == (old self).page_count() and @get(page) is none
  claim every other: Int { other == page or @get(other) == (old self).get(other) }

  if not @has(page) { return }
  @remove(page)
  @evictions += 1
  if @evictions > @frames.size {
    @frames.shrink_to_fit()
    @evictions = 0
  }
}

pub fn PageTable.clear(edit self) {
  claim @page_count() == (old self).page_count() and every page: Int { @get(page) is none }

  for frame in @frames { @slots[frame.page] = 0 }

  @frames.clear()
}

// The page's bytes, or none if it isn't held.
pub spec fn PageTable.get(self, page: Int) -> List<u8>? {
  slot = @slots.get(page) else return none
  @frames.get(slot - 1)?.bytes
}

pub spec fn PageTable.page_count(self) -> Int { @slots.size }
