// How a declared number is settled, from the values that its changers left.

import ./kind { Kind }

pub type Rule = single | sum | min | max

// A declared number, by the address of its first byte.
pub data Number { address: Int, kind: Kind, rule: Rule }

// The whole value that a node left in a number, of which it changed at least one byte.
pub data NumberChange { node: Int, bits: u64 }

pub data Settlement { bits: u64, is_conflict: Bool = false }

// The changes are in the order of the nodes, and `was` is the old value.
pub fn Number.settle(self, changes: [NumberChange], was: u64) -> Settlement {
  first = changes.first() else return Settlement { bits: was }
  if not @can_combine(changes, was) {
    is_conflict = changes.any(change => change.bits != first.bits)
    return Settlement { bits: first.bits, is_conflict }
  }

  var bits = first.bits
  for change in changes[1..] { bits = @combine(bits, change.bits, was) }
  Settlement { bits }
}

// A NaN marks missing data, and nobody's share of a sum can be told from a value that isn't finite.
fn Number.can_combine(self, changes: [NumberChange], was: u64) -> Bool {
  @rule != :single
    and (@rule != :sum or @kind.is_finite(was))
    and not changes.any(change => @kind.is_nan(change.bits))
}

// Adds one more changer's value to what the earlier ones came to.
fn Number.combine(self, earlier: u64, value: u64, was: u64) -> u64 {
  match @rule {
    :single => earlier
    :sum => @kind.add_difference(earlier, value, was)
    :min => if @kind.is_less(value, earlier) { value } else { earlier }
    :max => if @kind.is_less(earlier, value) { value } else { earlier }
  }
}
