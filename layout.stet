// The size of the address space, and how it divides into pages.

import ./diff { block_size }

// The largest page that processors have.
const max_page_size = 1 << 30

// A node's page tables number their entries in 32 bits.
const max_page_count = 0xffff_ffff

pub type SetupError = no_nodes | negative_size | bad_page_size | too_large

SetupError is Shown {
  fn text(self) -> Text {
    match self {
      :no_nodes => "a cluster needs at least one node"
      :negative_size => "the memory's size can't be negative"
      :bad_page_size =>
        "a page's size has to be a power of two from {block_size} to {max_page_size}"
      :too_large => "the memory can have at most 2^56 bytes, in at most {max_page_count} pages"
    }
  }
}

// An access to `size` bytes at `address`, which aren't all in the shared memory.
pub data OutOfRange { address: Int, size: Int }

OutOfRange is Shown {
  fn text(self) -> Text {
    "an access to {@size.with_noun("byte", "bytes")} at address {@address} is outside the memory"
  }
}

type PageBits = Int where 6 <= it <= 30

// The last page is as large as the others, even if the memory ends partway through it.
//
// A page has two sizes. Callers are told `asked_page_size`, and traffic counts it. Copies and
// offsets go by `held_page_size`, which is less only if a smaller page would hold the whole memory.
pub type Layout { pub readonly size: Size, pub readonly asked_page_size: Int, page_bits: PageBits }
  // Every copy of a page is this large, so it's the smallest size, or less than twice the memory.
  claim @held_page_size() == 64 or @held_page_size() < 2 * @size
  // The memory divides into pages just as it would at the size that was asked for.
  claim @held_page_size() == @asked_page_size or @size <= @held_page_size() < @asked_page_size

pub fn Layout.new(size: Int, page_size: Int) -> Layout fails SetupError {
  claim succeeds == is_allowed(size, page_size)
  claim if succeeds { result.size == size and result.asked_page_size == page_size }

  if size < 0 { fail :negative_size }
  if not (block_size <= page_size <= max_page_size and page_size.is_power_of_two()) {
    fail :bad_page_size
  }

  if size.ceil_div(page_size) > max_page_count { fail :too_large }
  page_bits = u64(size.clamp(block_size, page_size) - 1).bit_width()
  Layout { size: Size.of(size) else fail :too_large, asked_page_size: page_size, page_bits }
}

// Whether a memory can have this shape. The limits are written out, so that a slip in the constants
// would show.
pub spec fn is_allowed(size: Int, page_size: Int) -> Bool {
  (any bits in 6..=30 { page_size == 1 << bits })
    and 0 <= size <= 1 << 56
    and size <= page_size * 0xffff_ffff
}

pub fn Layout.held_page_size(self) -> Int { 1 << @page_bits }

pub fn Layout.page_count(self) -> Int { @size.ceil_div(@held_page_size()) }

// Returns the page that an address is in, and its offset there.
pub inline fn Layout.locate(self, address: Size) -> (Size, Size) {
  claim result.0 == @page_of(address) and result.1 == @offset_of(address)

  (address >> @page_bits, address & (@held_page_size() - 1))
}

// The number of bytes from an address to the end of its page.
pub inline fn Layout.left_in_page(self, address: Size) -> Size {
  claim result > 0
  claim result <= @held_page_size() and (address + result) % @held_page_size() == 0
  claim result == @held_page_size() - @offset_of(address)

  @held_page_size() - @locate(address).1
}

// Whether the `size` bytes at `address` are all in the memory.
pub spec fn Layout.holds(self, address: Int, size: Int) -> Bool {
  address >= 0 and size >= 0 and address + size <= @size
}

// Whether any of the `size` bytes at `address` is in the page.
pub spec fn Layout.touches(self, address: Int, size: Int, page: Int) -> Bool {
  max(address, @start_of(page)) < min(address + size, @start_of(page) + @held_page_size())
}

pub inline fn Layout.check_range(self, address: Int, size: Int) fails OutOfRange {
  claim succeeds == @holds(address, size)
  claim never panics

  if size < 0 or address < 0 or address > @size - size { fail OutOfRange { address, size } }
}

pub spec fn Layout.page_of(self, address: Int) -> Int {
  opaque

  claim if 0 <= address < @size { 0 <= result < @page_count() } by { cases @page_bits }

  address.floor_div(@held_page_size())
}

pub spec fn Layout.offset_of(self, address: Int) -> Int {
  opaque

  claim 0 <= result < @held_page_size()

  address.floor_mod(@held_page_size())
}

pub spec fn Layout.start_of(self, page: Int) -> Int {
  opaque

  page * @held_page_size()
}

// A page is a run of addresses, and no other address is in it.
pub proof fn page_is_a_run(layout: Layout, page: Int) {
  spec start = layout.start_of(page)
  claim every at: Int {
    (layout.page_of(at) == page) == (start <= at < start + layout.held_page_size())
  }

  claim every at in start..start + layout.held_page_size() {
    layout.page_of(at) == page and layout.offset_of(at) == at - start
  }
}

pub proof fn page_is_whole_blocks(layout: Layout, page: Int) {
  claim layout.held_page_size() % block_size == 0 and layout.start_of(page) % block_size == 0
}
