// The ranges of the memory that a program has declared to be numbers.

import ./kind { Kind }
import ./rule { Number, Rule }

// Why a declaration was refused. `misaligned` holds the number's width, and `overlaps` the address
// of the first declaration that's in the way.
pub type DeclareError = no_numbers | misaligned(Int) | out_of_range | overlaps(Int)

DeclareError is Shown {
  fn text(self) -> Text {
    match self {
      :no_numbers => "a declaration's count has to be at least 1"
      :misaligned(width) => "the numbers' address has to be a multiple of {width}"
      :out_of_range => "the numbers aren't wholly in the memory"
      :overlaps(address) => "the numbers overlap those that were declared at address {address}"
    }
  }
}

// The numbers from address `start` up to `end`.
data Declaration { start: Size, end: Size, kind: Kind, rule: Rule }

// The ranges are in the order of their addresses.
pub type Declarations { ranges: List<Declaration> = [] }

pub fn Declarations.empty() -> Declarations { Declarations {} }

pub fn Declarations.is_empty(self) -> Bool { @ranges.is_empty() }

pub fn Declarations.add(
  edit self,
  address: Int,
  count: Int,
  kind: Kind,
  rule: Rule,
  memory_size: Size,
) fails DeclareError {
  if count < 1 { fail :no_numbers }
  if address % kind.width != 0 { fail :misaligned(kind.width) }

  // This divides, since the size of a huge count would overflow.
  if address < 0 or count > (memory_size - address) / kind.width { fail :out_of_range }

  end = address + count * kind.width
  position = @count_below(address)
  if @ranges.get(position) is some(next) and next.start < end { fail :overlaps(next.start) }
  @ranges.insert(position, Declaration { start: address, end, kind, rule })
}

// Returns the number that a byte is part of, or none if the byte isn't declared.
pub fn Declarations.find(self, address: Int) -> Number? {
  range = try @ranges.get(@count_below(address))
  if address < range.start { return none }
  Number { address: address - address % range.kind.width, kind: range.kind, rule: range.rule }
}

// Returns just the declarations that have a byte from `start` up to `end`.
pub fn Declarations.between(self, start: Int, end: Int) -> Declarations {
  later = @ranges[@count_below(start)..]
  Declarations { ranges: later[..later.partition_point(range => range.start < end)] }
}

// The number of ranges that are wholly below an address.
fn Declarations.count_below(self, address: Int) -> Size {
  @ranges.partition_point(range => range.end <= address)
}
