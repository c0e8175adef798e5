// Some of the address space's pages, held in one node's memory.

pub data Frame { page: Int, bytes: List<u8> }

// For each page, `slots` has its position in `frames` plus one, or 0 if it isn't held.
pub type PageTable { slots: List<u32>, pub readonly frames: List<Frame> = [] }

pub fn PageTable.new(page_count: Size) -> PageTable {
  PageTable { slots: List.filled(page_count, u32(0)) }
}

pub inline fn PageTable.has(self, page: Int) -> Bool { @slots[page] != 0 }

// The page has to be one that's held.
pub inline fn PageTable.bytes(self, page: Int) -> edit List<u8> {
  @frames[Int(@slots[page]) - 1].bytes
}

pub fn PageTable.add(edit self, page: Int, take bytes: List<u8>) {
  require not @has(page)

  @frames.push(Frame { page, bytes })
  @slots[page] = u32(@frames.size)
}

// Does nothing if the page isn't held.
pub fn PageTable.remove(edit self, page: Int) {
  slot = @slots[page]
  if slot == 0 { return }
  @slots[@frames[@frames.size - 1].page] = slot  // The last frame fills the gap.
  @slots[page] = 0
  @frames.swap_remove(Int(slot) - 1)
}

pub fn PageTable.clear(edit self) {
  for frame in @frames { @slots[frame.page] = 0 }
  @frames.clear()
}
