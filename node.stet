// One node's view of the shared memory, and the faults that fill it.

part numbers

import ./homes { Homes }
import ./layout { OutOfRange }
import ./merge { Conflict }
import ./page_table { PageTable }

// What a node holds, apart from the pages whose home it is. `copies` are other homes' pages as they
// were fetched, and are never written. `drafts` are the pages that it has written in this round, so
// a draft's twin is the copy that it started from.
pub data Memory { copies: PageTable, drafts: PageTable, faults: Int = 0 }

pub fn Memory.new(page_count: Size) -> Memory {
  Memory { copies: PageTable.new(page_count), drafts: PageTable.new(page_count) }
}

// What a program uses to read and write the shared memory from one node. It sees the memory as it
// was at the last barrier, with the node's own writes since then.
pub unique type Node {
  pub readonly id: Int,
  homes: read Homes,
  all_conflicts: [Conflict],
  memory: Memory,
}

// Calls `work` as the node that has this memory. A node only reads `homes`, so several can run at
// the same time.
pub fn run<T, E>(
  id: Int,
  homes: Homes,
  all_conflicts: [Conflict],
  edit memory: Memory,
  work: fn(edit Node) -> T fails E,
) -> T fails E {
  // A record can't borrow a value to edit it, so the memory moves into the Node and back.
  var node = Node { id, homes, all_conflicts, memory: replace(edit memory, Memory.new(0)) }
  answer = work(edit node) catch failure {
    memory = take node.memory
    fail failure
  }

  memory = take node.memory
  answer
}

// Returns the conflicts at the last barrier that this node had a part in.
pub fn Node.conflicts(self) -> List<Conflict> {
  @all_conflicts.filter(conflict => conflict.changes.any(change => change.node == @id))
}

// Fills `out` with the bytes that start at `address`.
pub fn Node.read_into(edit self, address: Int, edit out: [u8]) fails OutOfRange {
  @homes.layout.check_range(address, out.size)

  var done = 0
  while done < out.size {
    count = min(out.size - done, @homes.layout.left_in_page(address + done))
    @reading(address + done, rest => out[done..done + count].copy_from(rest[..count]))
    done += count
  }
}

// Returns the `size` bytes that start at `address`.
pub fn Node.read_bytes(edit self, address: Int, size: Int) -> List<u8> fails OutOfRange {
  @homes.layout.check_range(address, size)  // A bad size mustn't be allocated.
  var out = List.filled(size, u8(0))
  @read_into(address, edit out)
  out
}

// Writes `bytes` from `address` on. Other nodes see them after the next barrier.
pub fn Node.write_bytes(edit self, address: Int, bytes: [u8]) fails OutOfRange {
  claim succeeds == (old @homes.layout).holds(address, bytes.size)
  claim if fails { identical(@memory, old @memory) }

  @homes.layout.check_range(address, bytes.size)

  var done = 0
  while done < bytes.size {
    count = min(bytes.size - done, @homes.layout.left_in_page(address + done))
    @to_write(address + done)[..count].copy_from(bytes[done..done + count])
    done += count
  }
}

// Calls `visit` with the bytes from `address` to the end of its page.
inline fn Node.reading<T: Owned>(edit self, address: Size, visit: fn([u8]) -> T) -> T {
  (page, offset) = @homes.layout.locate(address)
  if @memory.drafts.has(page) { return visit(@memory.drafts.bytes(page)[offset..]) }
  if @homes.home(page) == @id { return visit(@homes.contents(page)[offset..]) }
  if not @memory.copies.has(page) { @fetch(page) }
  visit(@memory.copies.bytes(page)[offset..])
}

// Returns the bytes from `address` to the end of its page, in the page's draft.
inline fn Node.to_write(edit self, address: Size) -> edit [u8] {
  (page, offset) = @homes.layout.locate(address)
  if not @memory.drafts.has(page) { @start_draft(page) }
  @memory.drafts.bytes(page)[offset..]
}

fn Node.fetch(edit self, page: Int) {
  @memory.copies.add(page, copy @homes.contents(page))
  @memory.faults += 1
}

fn Node.start_draft(edit self, page: Int) {
  if @homes.home(page) != @id and not @memory.copies.has(page) { @fetch(page) }
  bytes = copy @memory.twin(@id, page, @homes)
  @memory.drafts.add(page, bytes)
}

// Returns the untouched twin of a page that node `id` is writing.
pub fn Memory.twin(self, id: Int, page: Int, homes: Homes) -> [u8] {
  if homes.home(page) == id { homes.contents(page) } else { @copies.bytes(page)[..] }
}

// Drops the round's drafts, and the copies that its changes made stale. A home only moves when its
// page changes, so a node is never left with a copy of a page whose home it is.
pub fn Memory.start_round(edit self, changed_pages: [Int]) {
  @drafts.clear()
  for page in changed_pages { @copies.remove(page) }
  @faults = 0
}
