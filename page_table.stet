// Some of the address space's pages, held in one node's memory.

// How many bytes of a page are compared with its twin at a time.
const piece_size = 512

// `last_change` is the offset near which the page was last found to differ from its twin. It's only
// a place to start looking, so writes don't have to keep it up to date.
pub data Frame { page: u32, last_change: u32 = 0, bytes: List<u8> }

// For each page, `slots` has its position in `frames` plus one, or 0 if it isn't held.
// `shrink_requests` counts the pages that `remove_and_shrink` took out since it last shrank
// `frames`.
pub type PageTable {
  slots: List<u32>,
  pub readonly frames: List<Frame> = [],
  shrink_requests: Int = 0,
}
  claim every page, slot in @slots {
    slot == 0 or (slot <= @frames.size and @frames[slot - 1].page == page)
  }
  claim every at, frame in @frames { @slots.get(frame.page) is some(slot) and slot == at + 1 }

pub fn PageTable.new(page_count: Size) -> PageTable {
  claim result.page_count() == page_count and every page: Int { result.get(page) is none }

  PageTable { slots: List.filled(page_count, u32(0)) }
}

pub inline fn PageTable.has(self, page: Int) -> Bool { @slots[page] != 0 }

// The page has to be one that's held.
pub inline fn PageTable.bytes(self, page: Int) -> edit List<u8> {
  @frames[Int(@slots[page]) - 1].bytes
}

pub fn PageTable.add(edit self, page: Int, take bytes: List<u8>) {
  require not @has(page)

  claim @page_count() == (old self).page_count() and @get(page) == some(bytes)
  claim every other: Int { other == page or @get(other) == (old self).get(other) }

  @frames.push(Frame { page: u32(page), bytes })
  @slots[page] = u32(@frames.size)
}

// Whether a page that's held differs from its twin. Asking again is cheap, so long as the change
// that was found is still there, or another is near it.
pub fn PageTable.differs(edit self, page: Int, twin: [u8]) -> Bool {
  claim result == (@get(page) is some(bytes) and bytes != twin)
  claim @page_count() == (old self).page_count()
  claim every any_page: Int { @get(any_page) == (old self).get(any_page) }

  edit frame = @frames[Int(@slots[page]) - 1]
  frame.last_change = u32(find_change(frame.bytes, twin, frame.last_change) else return false)
  true
}

// Returns the offset of a piece in which a page differs from its twin, or none if they're the same.
// It looks outward from `near` in both directions, since rows may be put back in either.
fn find_change(page: [u8], twin: [u8], near: Int) -> Int? {
  require page.size == twin.size, 0 <= near <= page.size

  claim (result is none) == (page == twin)

  var low = near, high = near
  while low > 0 or high < page.size {
    invariant every at in low..high { page[at] == twin[at] }

    (lower, higher) = (max(low - piece_size, 0), min(high + piece_size, page.size))
    if page[high..higher] != twin[high..higher] { return high }
    if page[lower..low] != twin[lower..low] { return lower }
    (low, high) = (lower, higher)
  }

  none
}

// Frees a page's bytes if it's held, but keeps its room in `frames` for the next one that's added.
pub fn PageTable.remove(edit self, page: Int) {
  claim @page_count() == (old self).page_count() and @get(page) is none
  claim every other: Int { other == page or @get(other) == (old self).get(other) }

  slot = @slots[page]
  if slot == 0 { return }
  @slots[@frames[@frames.size - 1].page] = slot  // The last frame fills the gap.
  @slots[page] = 0
  @frames.swap_remove(Int(slot) - 1)
}

// Removes a page, and frees the spare room in `frames` once it has removed more pages than are
// left. Waiting until then keeps the average cost constant.
pub fn PageTable.remove_and_shrink(edit self, page: Int) {
  claim @page_count() == (old self).page_count() and @get(page) is none
  claim every other: Int { other == page or @get(other) == (old self).get(other) }

  if not @has(page) { return }
  @remove(page)
  @shrink_requests += 1
  if @shrink_requests > @frames.size {
    @frames.shrink_to_fit()
    @shrink_requests = 0
  }
}

pub fn PageTable.clear(edit self) {
  claim @page_count() == (old self).page_count() and every page: Int { @get(page) is none }

  for frame in @frames { @slots[frame.page] = 0 }

  @frames.clear()
}

// The page's bytes, or none if it isn't held.
pub spec fn PageTable.get(self, page: Int) -> List<u8>? {
  slot = @slots.get(page) else return none
  @frames.get(slot - 1)?.bytes
}

pub spec fn PageTable.page_count(self) -> Int { @slots.size }
