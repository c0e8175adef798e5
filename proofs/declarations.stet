// Lemmas that relate the map of declarations to a list of them.

part of declarations

// The number of ranges that are wholly below an address.
spec fn Declarations.count_below(self, address: Size) -> Int {
  sorted.count_up_to(@by_end.entries(), address)
}

// The map splits its entries where the ranges pass an address.
proof fn splits_at(declared: Declarations, address: Size) {
  claim every i, range in declared.ranges() {
    (i < declared.count_below(address)) == (range.end <= address)
      and (i < sorted.count_below(declared.by_end.entries(), address)) == (range.end < address)
  }

  counts_keys_below(declared.by_end.entries(), address)
}

proof fn counts_keys_below(entries: [Entry<Size, Stored>], key: Size) {
  require every j, entry in entries {
    every i in 0..j { entries[i].key < entry.key }
  }

  decreases entries.size

  claim every i, entry in entries { (i < sorted.count_below(entries, key)) == (entry.key < key) }

  if entries.size > 0 { counts_keys_below(entries[1..], key) }
}

// A range that's put in a gap declares its own bytes, and no others.
proof fn inserted(was: [Declaration], now: [Declaration], position: Int, added: Declaration) {
  require are_separate(was), are_separate([added]), 0 <= position <= was.size
  require every i, range in was {
    if i < position { range.end <= added.start } else { added.end <= range.start }
  }

  require now == was[..position] + [added] + was[position..]

  claim are_separate(now)
  claim every at: Int {
    if added.start <= at < added.end {
      number_in(now, at) is some(number) and number.kind == added.kind and number.rule == added.rule
    } else {
      number_in(now, at) == number_in(was, at)
    }
  }
}
