// Lemmas that relate the map of declarations to a list of them.

part of declarations

// The number of ranges that are wholly below an address.
spec fn Declarations.count_below(self, address: Size) -> Int {
  sorted.count_up_to(@by_end.entries(), address)
}

// The map splits its entries where the ranges pass an address.
proof fn splits_at(declared: Declarations, address: Size) {
  claim every i, range in declared.by_end.entries() {
    (i < declared.count_below(address)) == (end_of(range) <= address)
      and (i < sorted.count_below(declared.by_end.entries(), address)) == (end_of(range) < address)
  }

  counts_keys_below(declared.by_end.entries(), address)
}

proof fn counts_keys_below(entries: [Declaration], key: Size) {
  require every j, entry in entries {
    every i in 0..j { entries[i].key < entry.key }
  }

  decreases entries.size

  claim every i, entry in entries { (i < sorted.count_below(entries, key)) == (entry.key < key) }

  if entries.size > 0 { counts_keys_below(entries[1..], key) }
}

// Putting a range whose bytes are all free in the map declares those bytes, and no others.
proof fn fills_a_gap(before: Declarations, added: Declaration, now: [Declaration]) {
  spec was = before.by_end.entries()
  spec position = sorted.count_below(was, end_of(added))

  require are_separate([added])
  require every at in start_of(added)..end_of(added) { before.listed().number_at(at) is none }
  require now == sorted.with_entry(was, added)

  claim are_separate(now) and declares_just(added, now, was)

  prove every range in was {
    end_of(range) <= start_of(added) or end_of(added) <= start_of(range)
  } by {
    at = max(start_of(range), start_of(added))
    prove at >= end_of(range) or before.listed().number_at(at) is not none
  }

  splits_at(before, end_of(added))
  inserted(was, now, position, added)
}

// Whether `now` gives the added range's bytes its kind and rule, and is like `was` elsewhere.
spec fn declares_just(added: Declaration, now: [Declaration], was: [Declaration]) -> Bool {
  every at: Int {
    if start_of(added) <= at < end_of(added) {
      number_in(now, at) is some(number)
        and number.kind == added.value.kind
        and number.rule == added.value.rule
    } else {
      number_in(now, at) == number_in(was, at)
    }
  }
}

// A range that's inserted in a list, between its neighbors, leaves the others as they were.
proof fn inserted(was: [Declaration], now: [Declaration], position: Int, added: Declaration) {
  require are_separate(was), are_separate([added]), 0 <= position <= was.size
  require every i, range in was {
    if i < position { end_of(range) <= start_of(added) } else { end_of(added) <= start_of(range) }
  }

  require now == was[..position] + [added] + was[position..]

  claim are_separate(now) and declares_just(added, now, was)
}
