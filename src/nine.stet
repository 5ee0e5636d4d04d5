// A set of the numbers 0 to 8, which is enough for any set of singers or of spots.

pub type Index = Int where 0 <= it <= 8

pub type Nine { bits: u16 } where bits < 512

pub const nothing = Nine { bits: 0 }
pub const everything = Nine { bits: 511 }

pub fn only(member: Index) -> Nine { Nine { bits: u16(1) << member } }

pub fn of(members: [Index]) -> Nine {
  var set = nothing
  for member in members { set = set.union(only(member)) }
  set
}

// Returns the numbers that pass the test.
pub fn matching(passes: fn(Index) -> Bool) -> Nine {
  var set = nothing
  for number in 0..9 {
    if passes(number) { set = set.union(only(number)) }
  }

  set
}

pub fn Nine.has(self, member: Index) -> Bool { ((@bits >> member) & 1) == 1 }
pub fn Nine.size(self) -> Int { @bits.count_ones() }
pub fn Nine.is_empty(self) -> Bool { @bits == 0 }
pub fn Nine.is_within(self, other: Nine) -> Bool { (@bits & ~other.bits) == 0 }

pub fn Nine.union(self, other: Nine) -> Nine { Nine { bits: @bits | other.bits } }
pub fn Nine.intersection(self, other: Nine) -> Nine { Nine { bits: @bits & other.bits } }
pub fn Nine.difference(self, other: Nine) -> Nine { Nine { bits: @bits & ~other.bits } }
pub fn Nine.without(self, member: Index) -> Nine { @difference(only(member)) }
pub fn Nine.complement(self) -> Nine { everything.difference(self) }

// Returns the member if there's exactly one.
pub fn Nine.sole(self) -> Index? {
  if @size() == 1 { Index(@bits.trailing_zeros()) } else { none }
}

// A loop visits the members from the lowest to the highest.
pub Nine is Iterator {
  fn next(edit self) -> Index? {
    if @bits == 0 { return none }
    lowest = Index(@bits.trailing_zeros())
    self = @without(lowest)
    lowest
  }
}

test "a set agrees with a list of its members" (left: List<Index>, right: List<Index>) {
  (a, b) = (of(left), of(right))
  for number in 0..9 {
    (is_in_a, is_in_b) = (left.has(number), right.has(number))
    expect a.has(number) == is_in_a and a.complement().has(number) != is_in_a
    expect a.union(b).has(number) == (is_in_a or is_in_b)
    expect a.intersection(b).has(number) == (is_in_a and is_in_b)
    expect a.difference(b).has(number) == (is_in_a and not is_in_b)
  }

  var members = left.sorted()
  members.dedup()
  expect a.list() == members and a.size() == members.size
  expect a.is_within(b) == left.all(member => right.has(member))
  expect a.sole() == if members.size == 1 { members.first() } else { none }
  expect matching(number => left.has(number)) == a
}
