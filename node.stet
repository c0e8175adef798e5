// One node's view of the shared memory, and the fetches that fill it.

part typed_access, proofs/node

import ./conflict_block { involving }
import ./conflict_index { ConflictIndex }
import ./conflicts { Conflicts }
import ./homes { Homes }
import ./layout { OutOfRange }
import ./page_table { PageTable }

// What a node holds, apart from the pages whose home it is. `copies` are other homes' pages as they
// were fetched, and are never written. `drafts` are the pages that it has written in this round, so
// a draft's twin is the copy that it started from.
pub data Memory { copies: PageTable, drafts: PageTable, fetch_count: Int = 0 }

pub fn Memory.new(page_count: Size) -> Memory {
  claim every page: Int {
    result.copies.get(page) is none and result.drafts.get(page) is none
  }

  Memory { copies: PageTable.new(page_count), drafts: PageTable.new(page_count) }
}

// What a program uses to read and write the shared memory from one node. It sees the memory as it
// was at the last barrier, with the node's own writes since then.
pub unique type Node {
  pub readonly id: Int,
  homes: read Homes,
  last_conflicts: read ConflictIndex,
  memory: Memory,
}
  // These are all that `work` can do to a node, so it hands back a coherent one. That can't be a
  // claim on every Node, since the prover supposes that `work` could swap in another cluster's.
  claim every pub method {
    @id == old @id
      and identical(@homes, old @homes)
      and if (old self).is_coherent() { @is_coherent() }
  }

// Calls `work` as the node that has this memory. A node only reads `homes`, so several can run at
// the same time.
pub fn run<T, E>(
  id: Int,
  homes: Homes,
  last_conflicts: ConflictIndex,
  edit memory: Memory,
  work: fn(edit Node) -> T fails E,
) -> T fails E {
  // A record can't borrow a value to edit it, so the memory moves into the Node and back.
  var node = Node { id, homes, last_conflicts, memory: replace(edit memory, Memory.new(0)) }
  answer = work(edit node) catch failure {
    memory = take node.memory
    fail failure
  }

  memory = take node.memory
  answer
}

// Returns the conflicts at the last barrier that this node had a part in, in address order.
pub fn Node.conflicts(self) -> Conflicts {
  claim result.listed() == involving(@id, @last_conflicts.all.listed())

  @last_conflicts.of_node(@id)
}

// Fills `out` with the bytes that start at `address`.
pub fn Node.read_into(edit self, address: Int, edit out: [u8]) fails OutOfRange {
  claim succeeds == (old @homes.layout).holds(address, out.size)
  claim if succeeds and (old self).is_coherent() { @sees_bytes(address, out) }
  claim if fails { identical(@memory, old @memory) and out == old out }
  claim identical(@memory.drafts, old @memory.drafts)

  @homes.layout.check_range(address, out.size)

  var done = 0
  while done < out.size {
    invariant if (old self).is_coherent() {
      @is_coherent() and every i in 0..done { out[i] == @sees(address + i) }
    }

    proof rest_of_page(self, address + done)
    count = min(out.size - done, @homes.layout.left_in_page(address + done))
    @reading(address + done, rest => out[done..done + count].copy_from(rest[..count]))
    done += count
  }
}

// Returns the `size` bytes that start at `address`.
pub fn Node.read_bytes(edit self, address: Int, size: Int) -> List<u8> fails OutOfRange {
  claim succeeds == (old @homes.layout).holds(address, size)
  claim if succeeds { result.size == size }
  claim if succeeds and (old self).is_coherent() { @sees_bytes(address, result) }
  claim if fails { identical(@memory, old @memory) }
  claim identical(@memory.drafts, old @memory.drafts)

  @homes.layout.check_range(address, size)  // A bad size mustn't be allocated.
  var out = List.filled(size, u8(0))
  @read_into(address, edit out)
  out
}

// Writes `bytes` from `address` on. Other nodes see them after the next barrier.
pub fn Node.write_bytes(edit self, address: Int, bytes: [u8]) fails OutOfRange {
  claim succeeds == (old @homes.layout).holds(address, bytes.size)
  claim if succeeds and (old self).is_coherent() {
    @sees_bytes(address, bytes) and @differs_only_in(address, bytes.size, old self)
  }

  claim if fails { identical(@memory, old @memory) }

  @homes.layout.check_range(address, bytes.size)

  var done = 0
  while done < bytes.size {
    invariant if (old self).is_coherent() {
      @is_coherent()
        and @differs_only_in(address, done, old self)
        and every at in address..address + done { @sees(at) == bytes[at - address] }
    }

    spec before = self
    count = min(bytes.size - done, @homes.layout.left_in_page(address + done))
    @to_write(address + done)[..count].copy_from(bytes[done..done + count])
    proof if before.is_coherent() { wrote_in_page(before, self, address + done, count) }
    proof rest_of_page(self, address + done)
    done += count
  }
}

// Gives back the fetched pages that any of the `size` bytes at `address` are in, and returns how
// many. A page that the node has changed in this round stays, since it has the only copy of those
// writes.
pub fn Node.release(edit self, address: Int, size: Int) -> Int fails OutOfRange {
  claim succeeds == (old @homes.layout).holds(address, size)
  claim if fails { identical(@memory, old @memory) }
  claim if succeeds {
    @memory.has_given_back(page => @homes.layout.touches(address, size, page), old @memory)
  }

  claim if succeeds {
    result == old @memory.copies.frames.size - @memory.copies.frames.size
  }

  // It loses no write, and fetches nothing.
  claim if (old self).is_coherent() {
    every at: Int { @sees(at) == (old self).sees(at) }
  }

  claim @memory.fetch_count == old @memory.fetch_count

  @homes.layout.check_range(address, size)
  if size == 0 { return 0 }

  first = @homes.layout.locate(address).0
  end = @homes.layout.locate(address + size - 1).0 + 1

  // It goes through the range's pages or the fetched ones, whichever are fewer.
  held = @memory.copies.frames.size
  if end - first <= held {
    @memory.give_back_by_range(first, end)
  } else {
    @memory.give_back_by_frame(first, end)
  }

  held - @memory.copies.frames.size
}

// Calls `visit` with the bytes from `address` to the end of its page.
inline fn Node.reading<T: Owned>(edit self, address: Size, visit: fn([u8]) -> T) -> T {
  (page, offset) = @homes.layout.locate(address)
  if @memory.drafts.has(page) { return visit(@memory.drafts.bytes(page)[offset..]) }
  if @homes.home(page) == @id { return visit(@homes.contents(page)[offset..]) }
  if not @memory.copies.has(page) { @fetch(page) }
  visit(@memory.copies.bytes(page)[offset..])
}

// Returns the bytes from `address` to the end of its page, in the page's draft.
inline fn Node.to_write(edit self, address: Size) -> edit [u8] {
  (page, offset) = @homes.layout.locate(address)
  if not @memory.drafts.has(page) { @start_draft(page) }
  @memory.drafts.bytes(page)[offset..]
}

fn Node.fetch(edit self, page: Int) {
  claim identical(@memory.drafts, old @memory.drafts) and @memory.copies.get(page) is not none
  claim if (old self).is_coherent() { @is_coherent() }

  @memory.copies.add(page, copy @homes.contents(page))
  @memory.fetch_count += 1
}

fn Node.start_draft(edit self, page: Int) {
  claim if (old self).is_coherent() {
    @is_coherent() and @memory.drafts.get(page) == some(@homes.page(page))
  }

  claim every other: Int {
    other == page or @memory.drafts.get(other) == (old @memory.drafts).get(other)
  }

  if @homes.home(page) != @id and not @memory.copies.has(page) { @fetch(page) }
  bytes = copy @memory.twin(@id, page, @homes)
  @memory.drafts.add(page, bytes)
}

// Returns the untouched twin of a page that node `id` is writing.
pub fn Memory.twin(self, id: Int, page: Int, homes: Homes) -> [u8] {
  claim if @is_coherent(homes) { result == homes.page(page) }

  if homes.home(page) == id { homes.contents(page) } else { @copies.bytes(page)[..] }
}

fn Memory.give_back_by_range(edit self, first: Int, end: Int) {
  claim @has_given_back(page => first <= page < end, old self)

  for page in first..end { @give_back(page) }
}

fn Memory.give_back_by_frame(edit self, first: Int, end: Int) {
  claim @has_given_back(page => first <= page < end, old self)

  pages = @copies.frames.map(frame => Int(frame.page))
  for done, page in pages {
    invariant @has_given_back(other => first <= other < end and pages[..done].has(other), old self)

    if first <= page < end { @give_back(page) }
  }
}

// Drops a fetched page and any draft of it, unless the draft has changes. A page that's given back
// has to take no memory, so the tables shrink too.
fn Memory.give_back(edit self, page: Int) {
  if not @copies.has(page) { return }
  if @drafts.has(page) and @drafts.differs(page, @copies.bytes(page)) { return }

  @copies.remove_and_shrink(page)
  @drafts.remove_and_shrink(page)
}

// Drops the round's drafts, and the copies that its changes made stale. A home only moves when its
// page changes, so a node is never left with a copy of a page whose home it is.
pub fn Memory.start_round(edit self, changed_pages: [Int]) {
  claim @has_started_round(old self, changed_pages)

  @drafts.clear()

  // Unlike a page that's given back, a stale one is usually fetched again, so the table keeps its
  // room.
  for page in changed_pages { @copies.remove(page) }

  @fetch_count = 0
}

// The byte that the node sees at an address.
pub spec fn Node.sees(self, address: Int) -> u8 { byte_in(@memory.drafts, @homes, address) }

// Whether the node sees `bytes` from `address` on.
pub spec fn Node.sees_bytes(self, address: Int, bytes: [u8]) -> Bool {
  every i, byte in bytes { @sees(address + i) == byte }
}

// Whether it sees what `before` did, apart from the `size` bytes at `address`.
pub spec fn Node.differs_only_in(self, address: Int, size: Int, before: Node) -> Bool {
  every at: Int {
    address <= at < address + size or @sees(at) == before.sees(at)
  }
}

pub spec fn Node.memory_size(self) -> Int { @homes.layout.size }

pub spec fn Node.is_coherent(self) -> Bool { @memory.is_coherent(@homes) }

// The page that a node with these drafts sees: its draft, or else the page as it was at the last
// barrier.
pub spec fn page_in(drafts: PageTable, homes: Homes, page: Int) -> List<u8> {
  drafts.get(page) else homes.page(page)
}

pub spec fn byte_in(drafts: PageTable, homes: Homes, address: Int) -> u8 {
  page_in(drafts, homes, homes.layout.page_of(address)).get(homes.layout.offset_of(address)) else 0
}

// Whether no copy is stale, each draft is a whole page, and nothing has been written past the end
// of the memory.
pub spec fn Memory.is_coherent(self, homes: Homes) -> Bool {
  (every page: Int {
    if @copies.get(page) is some(bytes) { bytes == homes.page(page) }
  })
    and (every page: Int {
      if @drafts.get(page) is some(bytes) { bytes.size == homes.layout.held_page_size() }
    })
    and every at: Int {
      0 <= at < homes.layout.size or byte_in(@drafts, homes, at) == homes.byte(at)
    }
}

// Whether it has no drafts, and has kept just the copies of the pages that didn't change.
pub spec fn Memory.has_started_round(self, before: Memory, changed_pages: [Int]) -> Bool {
  (every page: Int { @drafts.get(page) is none }) and every page: Int {
    @copies.get(page) == if changed_pages.has(page) { none } else { before.copies.get(page) }
  }
}

// Whether it has dropped each chosen page that could be given back, and kept every other.
pub spec fn Memory.has_given_back(self, is_chosen: fn(Int) -> Bool, before: Memory) -> Bool {
  every page: Int {
    if is_chosen(page) and before.can_give_back(page) {
      @has_none_of(page)
    } else {
      @has_same_page(page, before)
    }
  }
}

// Whether it has fetched a page, and hasn't changed it in this round.
pub spec fn Memory.can_give_back(self, page: Int) -> Bool {
  @copies.get(page) is some(bytes) and (@drafts.get(page) else bytes) == bytes
}

pub spec fn Memory.has_none_of(self, page: Int) -> Bool {
  @copies.get(page) is none and @drafts.get(page) is none
}

pub spec fn Memory.has_same_page(self, page: Int, other: Memory) -> Bool {
  @copies.get(page) == other.copies.get(page) and @drafts.get(page) == other.drafts.get(page)
}
