// The ranges of the memory that a program has declared to be numbers.

part proofs/declarations

import sorted { Entry, SortedMap }
import ./kind { Kind }
import ./rule { Number, Rule }

// Why a declaration was refused. `misaligned` holds the number's width, and `overlaps` the address
// of the first declaration that's in the way.
pub type DeclareError = no_numbers | misaligned(Int) | out_of_range | overlaps(Int)

DeclareError is Shown {
  fn text(self) -> Text {
    match self {
      :no_numbers => "a declaration's count has to be at least 1"
      :misaligned(width) => "the numbers' address has to be a multiple of {width}"
      :out_of_range => "the numbers aren't wholly in the memory"
      :overlaps(address) => "the numbers overlap those that were declared at address {address}"
    }
  }
}

// The numbers from address `start` up to `end`.
data Declaration { start: Size, end: Size, kind: Kind, rule: Rule }

// A declaration as it's stored, without the end that's its key.
data Stored { start: Size, kind: Kind, rule: Rule }

fn declaration_in(entry: Entry<Size, Stored>) -> Declaration {
  Stored { start, kind, rule } = entry.value
  Declaration { start, end: entry.key, kind, rule }
}

// All of a cluster's declarations, which are cheap to add in any order.
pub type Declarations { by_end: SortedMap<Size, Stored> = SortedMap.new() }
  claim @by_end.is_valid() and are_separate(@ranges())

// Those on one page. A merge looks up each of its numbers, which is faster in a list.
pub type PageDeclarations { ranges: List<Declaration> }
  claim are_separate(@ranges)

pub fn Declarations.empty() -> Declarations {
  claim every at: Int { result.number_at(at) is none }

  Declarations {}
}

pub fn Declarations.add(
  edit self,
  address: Int,
  count: Int,
  kind: Kind,
  rule: Rule,
  memory_size: Size,
) fails DeclareError {
  claim succeeds == (old self).allows(address, count, kind, memory_size)
  claim if succeeds { @has_added(address, count, kind, rule, old self) }
  claim if fails { identical(self, old self) }

  if count < 1 { fail :no_numbers }
  if address % kind.width != 0 { fail :misaligned(kind.width) }

  // This divides, since the size of a huge count would overflow.
  if address < 0 or count > (memory_size - address) / kind.width { fail :out_of_range }

  end = address + count * kind.width
  proof splits_at(self, address)
  if @by_end.iter().greater_than(address).first() is some(next) and next.value.start < end {
    prove @number_at(max(address, next.value.start)) is not none
    fail :overlaps(next.value.start)
  }

  spec position = @count_below(address)
  spec was = @ranges()
  prove every i, range in was {
    if i < position { range.end <= address } else { end <= range.start }
  }

  prove every at in address..end { @number_at(at) is none }
  proof splits_at(self, end)
  prove sorted.count_below(@by_end.entries(), end) == position and @count_below(end) == position
  _ = @by_end.put(end, Stored { start: address, kind, rule })
  spec added = Declaration { start: address, end, kind, rule }
  spec now = @by_end.entries().map(entry => declaration_in(entry))
  prove now == was[..position] + [added] + was[position..]
  proof inserted(was, now, position, added)
}

// Returns just the declarations that have a byte from `start` up to `end`.
pub fn Declarations.between(self, start: Size, end: Int) -> PageDeclarations {
  claim every at in start..end { result.number_at(at) == @number_at(at) }

  proof splits_at(self, start)
  spec first = @count_below(start)
  var ranges = List<Declaration>()
  for entry in @by_end.iter().greater_than(start) {
    invariant _rest.entries() == @by_end.entries()[first + ranges.size..]
    invariant ranges == @ranges()[first..first + ranges.size]

    if entry.value.start >= end { break }
    ranges.push(declaration_in(entry))
  }

  prove every range in @ranges()[first + ranges.size..] { end <= range.start }
  PageDeclarations { ranges }
}

pub fn PageDeclarations.is_empty(self) -> Bool {
  claim if result {
    every at: Int { @number_at(at) is none }
  }

  @ranges.is_empty()
}

// Returns the number that a byte is part of, or none if the byte isn't declared.
pub fn PageDeclarations.find(self, address: Int) -> Number? {
  claim result == @number_at(address)

  range = try @ranges.get(@ranges.partition_point(range => range.end <= address))
  if address < range.start { return none }
  Number { address: address - address % range.kind.width, kind: range.kind, rule: range.rule }
}

spec fn Declarations.ranges(self) -> List<Declaration> {
  @by_end.entries().map(entry => declaration_in(entry))
}

// Whether each range has whole numbers, and ends before the next one starts.
spec fn are_separate(ranges: [Declaration]) -> Bool {
  (every range in ranges {
    range.start < range.end
      and range.start % range.kind.width == 0
      and range.end % range.kind.width == 0
  })
    and every j, range in ranges {
      every i in 0..j { ranges[i].end <= range.start }
    }
}

// The number that a byte is part of.
pub spec fn Declarations.number_at(self, at: Int) -> Number? { number_in(@ranges(), at) }

pub spec fn PageDeclarations.number_at(self, at: Int) -> Number? { number_in(@ranges, at) }

spec fn number_in(ranges: [Declaration], at: Int) -> Number? {
  opaque

  claim if result is some(number) {
    0 <= number.address <= at < number.end() and number.address % number.kind.width == 0
  }

  range = try ranges.first_where(range => range.start <= at < range.end)
  address = try Size.of(at - at % range.kind.width)
  Number { address, kind: range.kind, rule: range.rule }
}

pub spec fn Declarations.allows(
  self,
  address: Int,
  count: Int,
  kind: Kind,
  memory_size: Int,
) -> Bool {
  end = address + count * kind.width
  count >= 1
    and address % kind.width == 0
    and 0 <= address
    and end <= memory_size
    and every at in address..end { @number_at(at) is none }
}

// Whether the range's bytes are now these numbers, and every other byte is as it was.
pub spec fn Declarations.has_added(
  self,
  address: Int,
  count: Int,
  kind: Kind,
  rule: Rule,
  before: Declarations,
) -> Bool {
  every at: Int {
    if address <= at < address + count * kind.width {
      @number_at(at) is some(number) and number.kind == kind and number.rule == rule
    } else {
      @number_at(at) == before.number_at(at)
    }
  }
}

// All of a number's bytes are part of that number.
pub proof fn number_is_whole(declared: Declarations, address: Int) {
  claim if declared.number_at(address) is some(number) {
    every at in number.address..number.end() { declared.number_at(at) == number }
  }
}

pub proof fn page_number_is_whole(declared: PageDeclarations, address: Int) {
  claim if declared.number_at(address) is some(number) {
    every at in number.address..number.end() { declared.number_at(at) == number }
  }
}
