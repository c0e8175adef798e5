// How a declared number is settled, from the values that its changers left.

import ./kind { Kind }

pub type Rule = single | sum | min | max

// A declared number, by the address of its first byte.
pub data Number { address: Int, kind: Kind, rule: Rule }

// The whole value that a node left in a number, of which it changed at least one byte.
pub data NumberChange { node: Int, bits: u64 }

pub data Settlement { bits: u64, is_conflict: Bool = false }

// The changes are in the order of the nodes, and `was` is the old value.
pub fn Number.settle(self, changes: [NumberChange], was: u64) -> Settlement {
  claim result.bits == @settled(changes, was)
  claim result.is_conflict == @is_conflict(changes, was)

  first = changes.first() else return Settlement { bits: was }
  if not @can_combine(changes, was) {
    // A sum's equal values each count, so keeping just one loses a part. A NaN isn't a part.
    loses_a_part = @rule == :sum and changes.size > 1 and not @kind.is_nan(first.bits)
    is_conflict = loses_a_part or changes.any(change => change.bits != first.bits)
    return Settlement { bits: first.bits, is_conflict }
  }

  var bits = first.bits
  for done in 1..changes.size {
    invariant bits == @combined(changes[..done], was)

    bits = @combine(bits, changes[done].bits, was)
  }

  Settlement { bits }
}

// A NaN marks missing data, and nobody's share of a sum can be told from a value that isn't finite.
fn Number.can_combine(self, changes: [NumberChange], was: u64) -> Bool {
  @rule != :single
    and (@rule != :sum or @kind.is_finite(was))
    and not changes.any(change => @kind.is_nan(change.bits))
}

// Adds one more changer's value to what the earlier ones came to.
fn Number.combine(self, earlier: u64, value: u64, was: u64) -> u64 {
  match @rule {
    :single => earlier
    :sum => @kind.add_difference(earlier, value, was)
    :min => if @kind.is_less(value, earlier) { value } else { earlier }
    :max => if @kind.is_less(earlier, value) { value } else { earlier }
  }
}

// The bits that a number has after these changes, if it had `was` before.
pub spec fn Number.settled(self, changes: [NumberChange], was: u64) -> u64 {
  opaque

  first = changes.first() else return was
  if @is_as_single(changes, was) { first.bits } else { @combined(changes, was) }
}

pub spec fn Number.is_conflict(self, changes: [NumberChange], was: u64) -> Bool {
  opaque

  if any change in changes { change.bits != changes[0].bits } { return @is_as_single(changes, was) }
  @rule == :sum
    and not @kind.is_finite(was)
    and changes.size > 1
    and not @kind.is_nan(changes[0].bits)
}

pub spec fn Number.is_as_single(self, changes: [NumberChange], was: u64) -> Bool {
  @rule == :single
    or (@rule == :sum and not @kind.is_finite(was))
    or any change in changes { @kind.is_nan(change.bits) }
}

pub spec fn Number.combined(self, changes: [NumberChange], was: u64) -> u64 {
  last = changes.last() else return was
  if changes.size == 1 { return last.bits }
  earlier = @combined(changes[..changes.size - 1], was)
  if @rule == :sum { return @kind.add_difference(earlier, last.bits, was) }
  if @prefers(last.bits, earlier) { last.bits } else { earlier }
}

// Whether this is a min or a max for which `a` beats `b`.
pub spec fn Number.prefers(self, a: u64, b: u64) -> Bool {
  (@rule == :min and @kind.is_less(a, b)) or (@rule == :max and @kind.is_less(b, a))
}

pub spec fn Number.end(self) -> Int { @address + @kind.width }

pub spec fn are_by_node(changes: [NumberChange]) -> Bool {
  every j in 0..changes.size {
    every i in 0..j { changes[i].node < changes[j].node }
  }
}

// The rest say what the rules come to, so they'd catch a mistake in `settled`.

// Only a sum of several values, with no conflict, can leave bits that no changer did.
pub proof fn nothing_is_blended(number: Number, changes: [NumberChange], was: u64) {
  spec bits = number.settled(changes, was)

  claim if changes.is_empty() { bits == was }
  claim if changes.size <= 1 { not number.is_conflict(changes, was) }
  claim if changes.size == 1 or number.is_conflict(changes, was) { bits == changes[0].bits }
  claim changes.is_empty() or number.rule == :sum or any change in changes { change.bits == bits }
}

// A min or a max keeps a value that no other beats, and that beats every one before it.
pub proof fn first_extreme_is_kept(number: Number, changes: [NumberChange], was: u64) {
  spec bits = number.combined(changes, was)

  require number.rule != :sum, changes.size > 0
  require every change in changes { not number.kind.is_nan(change.bits) }
  decreases changes.size

  claim every change in changes { not number.prefers(change.bits, bits) }
  claim any first, kept in changes {
    kept.bits == bits and every i in 0..first { number.prefers(bits, changes[i].bits) }
  }

  if changes.size > 1 {
    first_extreme_is_kept(number, changes[..changes.size - 1], was)
  }
}

// A sum that isn't reported has been added up from all of its changers, unless they all left the
// same NaN, which it keeps.
pub proof fn no_part_is_lost_silently(number: Number, changes: [NumberChange], was: u64) {
  spec bits = number.settled(changes, was)

  require number.rule == :sum, not number.is_conflict(changes, was)

  claim bits == number.combined(changes, was)
    or (number.kind.is_nan(bits) and every change in changes { change.bits == bits })
}

// A sum of integers has every changer's part, apart from wrapping.
pub proof fn every_part_is_added(number: Number, changes: [NumberChange], was: u64) {
  spec total = was + changes.sum(change => change.bits - was)

  require number.rule == :sum
  decreases changes.size

  claim if number.kind == :u32 { (number.combined(changes, was) - total) % (1 << 32) == 0 }
  claim if number.kind == :u64 { (number.combined(changes, was) - total) % (1 << 64) == 0 }

  if changes.size > 1 {
    every_part_is_added(number, changes[..changes.size - 1], was)
  }
}
