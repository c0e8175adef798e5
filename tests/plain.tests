// A plain version of the cluster, written from SPEC.md and NOTES.md. It has no twins or diffs:
// every node has the whole memory, and a barrier looks at each byte or number in turn.

import dsm { Change, Conflict, DeclareError, Move, NumberChange, NumberConflict, Traffic }
import ./plain_numbers { Declared, bits_of }

// A report whose conflicts are a plain list.
pub data Report {
  conflicts: List<Conflict> = [],
  moves: List<Move> = [],
  traffic: Traffic = Traffic {},
}

pub fn Report.of(report: dsm.Report) -> Report {
  Report { conflicts: list_of(report.conflicts), moves: report.moves, traffic: report.traffic }
}

// Goes through the conflicts, and checks that the other ways to look at them agree.
pub fn list_of(conflicts: dsm.Conflicts) -> List<Conflict> {
  all = conflicts.iter().list()
  expect conflicts.size == all.size and conflicts.is_empty() == all.is_empty()
  expect conflicts.first_items(3) == all.first_items(3)
  all
}

pub data Plain {
  page_size: Int,
  // The memory as it was at the last barrier, and as each node sees it now.
  agreed: List<u8>,
  views: List<List<u8>>,
  homes: List<Int>,
  // The (node, page) pairs for which a node has an up-to-date copy of another home's page.
  fetched: Set<(Int, Int)> = Set(),
  fetch_count: Int = 0,
  // Each number by its address, and for each declared byte, the address of its declaration.
  numbers: Map<Int, Declared> = Map(),
  declared_at: Map<Int, Int> = Map(),
}

pub fn Plain.new(node_count: Int, size: Int, page_size: Int) -> Plain {
  page_count = size.ceil_div(page_size)
  zeros = List.filled(size, u8(0))
  Plain {
    page_size,
    agreed: zeros,
    views: List.filled(node_count, zeros),
    homes: List.filled_by(page_count, page => page * node_count / page_count),
  }
}

// Returns why it's refused, if it is.
pub fn Plain.declare(edit self, address: Int, count: Int, number: Declared) -> DeclareError? {
  (width, end) = (number.width(), address + count * number.width())
  if count < 1 { return :no_numbers }
  if address.floor_mod(width) != 0 { return :misaligned(width) }
  if address < 0 or end > @agreed.size { return :out_of_range }
  for at in address..end {
    if @declared_at.get(at) is some(earlier) { return :overlaps(earlier) }
  }

  for at in address..end { @declared_at[at] = address }
  for at in address..end by width { @numbers[at] = number }
  none
}

pub fn Plain.read_bytes(edit self, node: Int, address: Int, size: Int) -> List<u8> {
  @touch(node, address, size)
  copy @views[node][address..address + size]
}

pub fn Plain.write_bytes(edit self, node: Int, address: Int, bytes: [u8]) {
  @touch(node, address, bytes.size)
  for at, byte in bytes { @views[node][address + at] = byte }
}

// Writes the floats that have these bytes, each of which is `width` bytes long.
pub fn Plain.write_floats(edit self, node: Int, address: Int, bytes: [u8], width: Int) {
  for at in 0..bytes.size by width {
    float = bytes[at..at + width]
    seen = @read_bytes(node, address + at, width)
    if is_nan(float) and is_nan(seen) { continue }
    @write_bytes(node, address + at, as_floats(float, width))
  }
}

// Returns what's left of these bytes once they've been floats, which have just one NaN.
pub fn as_floats(bytes: [u8], width: Int) -> List<u8> {
  nan: List<u8> = if width == 4 { [0, 0, 0xc0, 0x7f] } else { [0, 0, 0, 0, 0, 0, 0xf8, 0x7f] }
  var floats = List<u8>()
  for float in bytes.chunks(width) {
    floats.extend(if is_nan(float) { nan[..] } else { float })
  }

  floats
}

// Apart from its sign, a NaN's bits are above infinity's.
fn is_nan(float: [u8]) -> Bool {
  if float.size == 4 { return (float.load_le32(0) & 0x7fff_ffff) > 0x7f80_0000 }
  (float.load_le64(0) & 0x7fff_ffff_ffff_ffff) > 0x7ff0_0000_0000_0000
}

fn Plain.touch(edit self, node: Int, address: Int, size: Int) {
  for at in address..address + size {
    page = at / @page_size
    if @homes[page] != node and not @fetched.has((node, page)) {
      _ = @fetched.add((node, page))
      @fetch_count += 1
    }
  }
}

// Returns how many pages the node gave back.
pub fn Plain.release(edit self, node: Int, address: Int, size: Int) -> Int {
  held = @fetched.size
  for page in Set.of(List.filled_by(size, i => (address + i) / @page_size)) {
    if @changed_addresses(node, page).is_empty() { _ = @fetched.swap_remove((node, page)) }
  }

  held - @fetched.size
}

pub fn Plain.barrier(edit self) -> Report {
  var report = Report {
    traffic: Traffic { fetched_pages: @fetch_count, fetched_bytes: @fetch_count * @page_size },
  }

  for page in 0..@homes.size { @settle_home(page, edit report) }
  for address in 0..@agreed.size {
    if not @declared_at.has(address) { @settle_byte(address, edit report) }
    if @numbers.get(address) is some(number) { @settle_number(address, number, edit report) }
  }

  @views = List.filled(@views.size, @agreed)
  @fetch_count = 0
  report
}

fn Plain.settle_home(edit self, page: Int, edit report: Report) {
  changed = List.filled_by(@views.size, node => @changed_addresses(node, page))
  most = changed.map(addresses => addresses.size).max() else panic("there's always a node")
  if most == 0 { return }

  if changed[@homes[page]].size < most {
    to = changed.find_where(addresses => addresses.size == most) else panic("someone has the most")
    report.moves.push(Move { page, from: @homes[page], to })
    @homes[page] = to
  }

  for node, addresses in changed {
    if node == @homes[page] or addresses.is_empty() { continue }
    blocks = Set.of(addresses.map(address => address / 64))
    report.traffic.diffs += 1
    report.traffic.diff_bytes += addresses.size + 12 * blocks.size
  }

  @fetched.retain(pair => pair.1 != page)
}

fn Plain.changed_addresses(self, node: Int, page: Int) -> List<Int> {
  var addresses = List<Int>()
  for address in page * @page_size..min((page + 1) * @page_size, @agreed.size) {
    if @views[node][address] != @agreed[address] { addresses.push(address) }
  }

  addresses
}

fn Plain.settle_byte(edit self, address: Int, edit report: Report) {
  var changes = List<Change>()
  for node, view in @views {
    if view[address] != @agreed[address] { changes.push(Change { node, value: view[address] }) }
  }

  first = changes.first() else return
  @agreed[address] = first.value
  if changes.any(change => change.value != first.value) {
    report.conflicts.push(Conflict { address, changes })
  }
}

fn Plain.settle_number(edit self, address: Int, declared: Declared, edit report: Report) {
  end = address + declared.width()
  was = copy @agreed[address..end]
  var values = List<List<u8>>(), changes = List<NumberChange>()
  for node, view in @views {
    if view[address..end] == was { continue }
    values.push(view[address..end])
    changes.push(NumberChange { node, bits: bits_of(view[address..end]) })
  }

  first = values.first() else return
  if values.size > 1 and declared.combined(values, was) is some(value) {
    @agreed[address..end].copy_from(value)
    return
  }

  @agreed[address..end].copy_from(first)
  if values.any(value => value != first)
      or (values.size > 1 and declared.reports_agreement(first, was)) {
    number = NumberConflict { kind: declared.kind, changes }
    report.conflicts.push(Conflict { address, number })
  }
}
