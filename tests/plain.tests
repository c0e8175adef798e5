// A plain version of the cluster, written from SPEC.md and NOTES.md. It has no twins or diffs:
// every node has the whole memory, and a barrier looks at each byte in turn.

import dsm { Change, Conflict, Move, Report, Traffic }

pub data Plain {
  page_size: Int,
  // The memory as it was at the last barrier, and as each node sees it now.
  agreed: List<u8>,
  views: List<List<u8>>,
  homes: List<Int>,
  // The (node, page) pairs for which a node has an up-to-date copy of another home's page.
  fetched: Set<(Int, Int)> = Set(),
  fetch_count: Int = 0,
}

pub fn Plain.new(node_count: Int, size: Int, page_size: Int) -> Plain {
  page_count = size.ceil_div(page_size)
  zeros = List.filled(size, u8(0))
  Plain {
    page_size,
    agreed: zeros,
    views: List.filled(node_count, zeros),
    homes: List.filled_by(page_count, page => page * node_count / page_count),
  }
}

pub fn Plain.read_bytes(edit self, node: Int, address: Int, size: Int) -> List<u8> {
  @touch(node, address, size)
  copy @views[node][address..address + size]
}

pub fn Plain.write_bytes(edit self, node: Int, address: Int, bytes: [u8]) {
  @touch(node, address, bytes.size)
  for at, byte in bytes { @views[node][address + at] = byte }
}

fn Plain.touch(edit self, node: Int, address: Int, size: Int) {
  for at in address..address + size {
    page = at / @page_size
    if @homes[page] != node and not @fetched.has((node, page)) {
      _ = @fetched.add((node, page))
      @fetch_count += 1
    }
  }
}

pub fn Plain.barrier(edit self) -> Report {
  var report = Report {
    traffic: Traffic { fetched_pages: @fetch_count, fetched_bytes: @fetch_count * @page_size },
  }

  for page in 0..@homes.size { @settle_home(page, edit report) }
  for address in 0..@agreed.size { @settle_byte(address, edit report) }
  @views = List.filled(@views.size, @agreed)
  @fetch_count = 0
  report
}

fn Plain.settle_home(edit self, page: Int, edit report: Report) {
  changed = List.filled_by(@views.size, node => @changed_addresses(node, page))
  most = changed.map(addresses => addresses.size).max() else panic("there's always a node")
  if most == 0 { return }

  if changed[@homes[page]].size < most {
    to = changed.find_where(addresses => addresses.size == most) else panic("someone has the most")
    report.moves.push(Move { page, from: @homes[page], to })
    @homes[page] = to
  }

  for node, addresses in changed {
    if node == @homes[page] or addresses.is_empty() { continue }
    blocks = Set.of(addresses.map(address => address / 64))
    report.traffic.diffs += 1
    report.traffic.diff_bytes += addresses.size + 12 * blocks.size
  }

  @fetched.retain(pair => pair.1 != page)
}

fn Plain.changed_addresses(self, node: Int, page: Int) -> List<Int> {
  var addresses = List<Int>()
  for address in page * @page_size..min((page + 1) * @page_size, @agreed.size) {
    if @views[node][address] != @agreed[address] { addresses.push(address) }
  }

  addresses
}

fn Plain.settle_byte(edit self, address: Int, edit report: Report) {
  var changes = List<Change>()
  for node, view in @views {
    if view[address] != @agreed[address] { changes.push(Change { node, value: view[address] }) }
  }

  first = changes.first() else return
  @agreed[address] = first.value
  if changes.any(change => change.value != first.value) {
    report.conflicts.push(Conflict { address, changes })
  }
}
