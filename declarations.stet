// The ranges of the memory that a program has declared to be numbers.

import ./kind { Kind }
import ./rule { Number, Rule }

// Why a declaration was refused. `misaligned` holds the number's width, and `overlaps` the address
// of the first declaration that's in the way.
pub type DeclareError = no_numbers | misaligned(Int) | out_of_range | overlaps(Int)

DeclareError is Shown {
  fn text(self) -> Text {
    match self {
      :no_numbers => "a declaration's count has to be at least 1"
      :misaligned(width) => "the numbers' address has to be a multiple of {width}"
      :out_of_range => "the numbers aren't wholly in the memory"
      :overlaps(address) => "the numbers overlap those that were declared at address {address}"
    }
  }
}

// The numbers from address `start` up to `end`.
data Declaration { start: Size, end: Size, kind: Kind, rule: Rule }

pub type Declarations { ranges: List<Declaration> = [] }
  claim every range in @ranges {
    range.start < range.end
      and range.start % range.kind.width == 0
      and range.end % range.kind.width == 0
  }
  claim every j, range in @ranges {
    every i in 0..j { @ranges[i].end <= range.start }
  }

pub fn Declarations.empty() -> Declarations {
  claim every at: Int { result.number_at(at) is none }

  Declarations {}
}

pub fn Declarations.is_empty(self) -> Bool {
  claim if result {
    every at: Int { @number_at(at) is none }
  }

  @ranges.is_empty()
}

pub fn Declarations.add(
  edit self,
  address: Int,
  count: Int,
  kind: Kind,
  rule: Rule,
  memory_size: Size,
) fails DeclareError {
  claim succeeds == (old self).allows(address, count, kind, memory_size)
  claim if succeeds { @has_added(address, count, kind, rule, old self) }
  claim if fails { identical(self, old self) }

  if count < 1 { fail :no_numbers }
  if address % kind.width != 0 { fail :misaligned(kind.width) }

  // This divides, since the size of a huge count would overflow.
  if address < 0 or count > (memory_size - address) / kind.width { fail :out_of_range }

  end = address + count * kind.width
  position = @count_below(address)
  if @ranges.get(position) is some(next) and next.start < end {
    prove @number_at(max(address, next.start)) is not none
    fail :overlaps(next.start)
  }

  @ranges.insert(position, Declaration { start: address, end, kind, rule })
}

// Returns the number that a byte is part of, or none if the byte isn't declared.
pub fn Declarations.find(self, address: Int) -> Number? {
  claim result == @number_at(address)

  range = try @ranges.get(@count_below(address))
  if address < range.start { return none }
  Number { address: address - address % range.kind.width, kind: range.kind, rule: range.rule }
}

// Returns just the declarations that have a byte from `start` up to `end`.
pub fn Declarations.between(self, start: Int, end: Int) -> Declarations {
  claim every at in start..end { result.number_at(at) == @number_at(at) }

  later = @ranges[@count_below(start)..]
  Declarations { ranges: later[..later.partition_point(range => range.start < end)] }
}

// The number of ranges that are wholly below an address.
fn Declarations.count_below(self, address: Int) -> Size {
  claim result <= @ranges.size
  claim every i, range in @ranges { (i < result) == (range.end <= address) }

  @ranges.partition_point(range => range.end <= address)
}

// The number that a byte is part of.
pub spec fn Declarations.number_at(self, at: Int) -> Number? {
  opaque

  claim if result is some(number) {
    0 <= number.address <= at < number.end() and number.address % number.kind.width == 0
  }

  range = try @ranges.first_where(range => range.start <= at < range.end)
  address = try Size.of(at - at % range.kind.width)
  Number { address, kind: range.kind, rule: range.rule }
}

pub spec fn Declarations.allows(
  self,
  address: Int,
  count: Int,
  kind: Kind,
  memory_size: Int,
) -> Bool {
  end = address + count * kind.width
  count >= 1
    and address % kind.width == 0
    and 0 <= address
    and end <= memory_size
    and every at in address..end { @number_at(at) is none }
}

// Whether the range's bytes are now these numbers, and every other byte is as it was.
pub spec fn Declarations.has_added(
  self,
  address: Int,
  count: Int,
  kind: Kind,
  rule: Rule,
  before: Declarations,
) -> Bool {
  every at: Int {
    if address <= at < address + count * kind.width {
      @number_at(at) is some(number) and number.kind == kind and number.rule == rule
    } else {
      @number_at(at) == before.number_at(at)
    }
  }
}

// All of a number's bytes are part of that number.
pub proof fn number_is_whole(declared: Declarations, address: Int) {
  claim if declared.number_at(address) is some(number) {
    every at in number.address..number.end() { declared.number_at(at) == number }
  }
}
