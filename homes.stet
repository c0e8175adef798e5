// Which node is each page's home, and the copy of the page that it keeps.

import ./layout { Layout }

// The bytes are the home's copy, as it was at the last barrier. They're only replaced at a barrier,
// so nodes can fetch them while the home is writing, and they serve as the home's own twin. A page
// that has never changed has none.
type Entry { home: Int, bytes: List<u8> = [] }

pub type Homes { pub readonly layout: Layout, entries: List<Entry>, zeros: List<u8> }
  claim @entries.size == @layout.page_count()
  claim every entry in @entries { entry.bytes.is_empty() or entry.bytes.size == @zeros.size }
  claim @zeros.size == @layout.held_page_size() and every byte in @zeros { byte == 0 }

// Gives each node an equal run of pages, which are all zeros.
pub fn Homes.new(layout: Layout, node_count: Int) -> Homes {
  require node_count > 0

  claim result.layout == layout and every address: Int { result.byte(address) == 0 }
  claim every page in 0..layout.page_count() {
    result.home_of(page) is some(home) and 0 <= home < node_count
  }

  page_count = layout.page_count()
  entries =
    List.filled_by(page_count, page => Entry { home: Int(i128(page) * node_count / page_count) })

  Homes { layout, entries, zeros: List.filled(layout.held_page_size(), u8(0)) }
}

pub inline fn Homes.home(self, page: Int) -> Int { @entries[page].home }

// Returns the page as it was at the last barrier.
pub inline fn Homes.contents(self, page: Int) -> [u8] {
  bytes = @entries[page].bytes[..]
  if bytes.is_empty() { @zeros[..] } else { bytes }
}

// Makes `bytes` the page's contents, at `home`.
pub fn Homes.publish(edit self, page: Int, home: Int, take bytes: List<u8>) {
  require bytes.size == @zeros.size

  claim @layout == old @layout and @home_of(page) == home and @page(page) == bytes
  claim every other: Int {
    other == page
      or (@home_of(other) == (old self).home_of(other) and @page(other) == (old self).page(other))
  }

  @entries[page] = Entry { home, bytes }
}

// What `home` returns, or none if there's no such page.
pub spec fn Homes.home_of(self, page: Int) -> Int? { @entries.get(page)?.home }

// What `contents` returns.
pub spec fn Homes.page(self, page: Int) -> List<u8> {
  claim result.size == @layout.held_page_size()

  if @entries.get(page) is some(entry) and not entry.bytes.is_empty() {
    entry.bytes
  } else {
    @zeros
  }
}

// A byte as it was at the last barrier.
pub spec fn Homes.byte(self, address: Int) -> u8 {
  @page(@layout.page_of(address))[@layout.offset_of(address)]
}

// How many bytes of a page a node changed in one round.
pub data Tally { node: Int, changed: Size }

// Returns a page's home for the next round. A tie leaves the page where it is if the home is part
// of it, and otherwise goes to the node that's listed first.
pub fn next_home(home: Int, tallies: [Tally]) -> Int {
  // It moves only to a node that changed it, and changed it at least as much as any other.
  claim result == home or any winner in tallies {
    winner.node == result and winner.changed > 0 and is_most(winner, tallies)
  }

  // It stays exactly when nobody changed it more than the home did.
  claim (result == home)
    == ((every tally in tallies { tally.changed == 0 })
      or any own in tallies { own.node == home and is_most(own, tallies) })

  // When it moves, it's to the first of the nodes that changed it most.
  claim result == home or any first, winner in tallies {
    winner.node == result
      and is_most(winner, tallies)
      and every earlier in tallies[..first] { earlier.changed < winner.changed }
  }

  var best = Tally { node: home, changed: 0 }
  for at, tally in tallies {
    invariant is_most(best, tallies[..at])
    invariant if best.changed == 0 { best.node == home } else { tallies[..at].has(best) }

    if tally.changed > best.changed or (tally.changed == best.changed and tally.node == home) {
      best = tally
    }
  }

  best.node
}

pub spec fn is_most(tally: Tally, tallies: [Tally]) -> Bool {
  every other in tallies { other.changed <= tally.changed }
}
