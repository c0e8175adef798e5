// The ranges of the memory that a program has declared to be numbers.

part proofs/declarations

import sorted { Entry, SortedMap }
import ./kind { Kind }
import ./rule { Number, Rule }

// Why a declaration was refused. `misaligned` holds the number's width, and `overlaps` the address
// of the first declaration that's in the way.
pub type DeclareError = no_numbers | misaligned(Int) | out_of_range | overlaps(Int)

DeclareError is Shown {
  fn text(self) -> Text {
    match self {
      :no_numbers => "a declaration's count has to be at least 1"
      :misaligned(width) => "the numbers' address has to be a multiple of {width}"
      :out_of_range => "the numbers aren't wholly in the memory"
      :overlaps(address) => "the numbers overlap those that were declared at address {address}"
    }
  }
}

// A range of numbers. It's an entry of a map whose key is the address where the range ends, since
// storing that end a second time would take a third more memory, and make declaring slower.
type Declaration = Entry<Size, Numbers>

data Numbers { start: Size, kind: Kind, rule: Rule }

fn start_of(range: Declaration) -> Size { range.value.start }

fn end_of(range: Declaration) -> Size { range.key }

// All of a cluster's declarations, which are cheap to add in any order.
pub type Declarations { by_end: SortedMap<Size, Numbers> = SortedMap.new() }
  claim @by_end.is_valid() and are_separate(@by_end.entries())

// Some of them, in address order. A merge looks up many numbers, which is faster in a list.
pub type DeclarationList { ranges: List<Declaration> }
  claim are_separate(@ranges)

pub fn Declarations.empty() -> Declarations {
  claim every at: Int { result.listed().number_at(at) is none }

  Declarations {}
}

pub fn Declarations.add(
  edit self,
  address: Int,
  count: Int,
  kind: Kind,
  rule: Rule,
  memory_size: Size,
) fails DeclareError {
  claim succeeds == (old self).allows(address, count, kind, memory_size)
  claim if succeeds { @has_added(address, count, kind, rule, old self) }
  claim if fails { identical(self, old self) }

  if count < 1 { fail :no_numbers }
  if address % kind.width != 0 { fail :misaligned(kind.width) }

  // This divides, since the size of a huge count would overflow.
  if address < 0 or count > (memory_size - address) / kind.width { fail :out_of_range }

  end = address + count * kind.width
  if @first_overlap(address, end) is some(start) { fail :overlaps(start) }

  added: Declaration = Entry { key: end, value: Numbers { start: address, kind, rule } }
  _ = @by_end.put(added.key, added.value)
  proof fills_a_gap(old self, added, @by_end.entries())
}

// Returns the start of the lowest declaration that has a byte from `start` up to `end`.
fn Declarations.first_overlap(self, start: Size, end: Size) -> Size? {
  require start < end

  claim (result is none) == every at in start..end { @listed().number_at(at) is none }

  next = try @by_end.iter().greater_than(start).first()
  if start_of(next) >= end { return none }
  prove @listed().number_at(max(start, start_of(next))) is not none
  start_of(next)
}

// Returns just the declarations that have a byte from `start` up to `end`.
pub fn Declarations.between(self, start: Size, end: Int) -> DeclarationList {
  claim every at in start..end { result.number_at(at) == @listed().number_at(at) }

  proof splits_at(self, start)
  spec first = @count_below(start)
  var ranges = List<Declaration>()
  for range in @by_end.iter().greater_than(start) {
    invariant _rest.entries() == @by_end.entries()[first + ranges.size..]
    invariant ranges == @by_end.entries()[first..first + ranges.size]

    if start_of(range) >= end { break }
    ranges.push(range)
  }

  prove every range in @by_end.entries()[first + ranges.size..] { end <= start_of(range) }
  DeclarationList { ranges }
}

pub fn DeclarationList.is_empty(self) -> Bool {
  claim if result {
    every at: Int { @number_at(at) is none }
  }

  @ranges.is_empty()
}

// Returns the number that a byte is part of, or none if the byte isn't declared.
pub fn DeclarationList.find(self, address: Int) -> Number? {
  claim result == @number_at(address)

  range = try @ranges.get(@ranges.partition_point(range => end_of(range) <= address))
  if address < start_of(range) { return none }
  Number {
    address: address - address % range.value.kind.width,
    kind: range.value.kind,
    rule: range.value.rule,
  }
}

// Whether each range has whole numbers, and ends before the next one starts.
spec fn are_separate(ranges: [Declaration]) -> Bool {
  (every range in ranges {
    start_of(range) < end_of(range)
      and start_of(range) % range.value.kind.width == 0
      and end_of(range) % range.value.kind.width == 0
  })
    and every j, range in ranges {
      every i in 0..j { end_of(ranges[i]) <= start_of(range) }
    }
}

// All of the declarations as a list, which is how claims look at them.
pub spec fn Declarations.listed(self) -> DeclarationList {
  DeclarationList { ranges: @by_end.entries() }
}

// The number that a byte is part of.
pub spec fn DeclarationList.number_at(self, at: Int) -> Number? { number_in(@ranges, at) }

spec fn number_in(ranges: [Declaration], at: Int) -> Number? {
  opaque

  claim if result is some(number) {
    0 <= number.address <= at < number.end() and number.address % number.kind.width == 0
  }

  range = try ranges.first_where(range => start_of(range) <= at < end_of(range))
  address = try Size.of(at - at % range.value.kind.width)
  Number { address, kind: range.value.kind, rule: range.value.rule }
}

pub spec fn Declarations.allows(
  self,
  address: Int,
  count: Int,
  kind: Kind,
  memory_size: Int,
) -> Bool {
  end = address + count * kind.width
  count >= 1
    and address % kind.width == 0
    and 0 <= address
    and end <= memory_size
    and every at in address..end { @listed().number_at(at) is none }
}

// Whether the range's bytes are now these numbers, and every other byte is as it was.
pub spec fn Declarations.has_added(
  self,
  address: Int,
  count: Int,
  kind: Kind,
  rule: Rule,
  before: Declarations,
) -> Bool {
  every at: Int {
    if address <= at < address + count * kind.width {
      @listed().number_at(at) is some(number) and number.kind == kind and number.rule == rule
    } else {
      @listed().number_at(at) == before.listed().number_at(at)
    }
  }
}

// All of a number's bytes are part of that number.
pub proof fn number_is_whole(declared: DeclarationList, address: Int) {
  claim if declared.number_at(address) is some(number) {
    every at in number.address..number.end() { declared.number_at(at) == number }
  }
}
