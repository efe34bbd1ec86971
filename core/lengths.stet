// The lengths that a list may have.

import ./values { longest_tuple }

pub type Length = Int where 0 <= it <= longest_tuple

// Both ends are included. A list with no greatest length goes up to the longest that a tuple can
// be.
pub data Lengths { low: Length = 0, high: Length = longest_tuple } where low <= high

pub fn Lengths.only(length: Length) -> Lengths { Lengths { low: length, high: length } }

// Returns none if there are no such lengths.
pub fn Lengths.between(low: Int, high: Int) -> Lengths? {
  (first, last) = (max(low, 0), min(high, longest_tuple))
  if first <= last { Lengths { low: first, high: last } } else { none }
}

pub spec fn Lengths.has(self, length: Int) -> Bool { @low <= length <= @high }

pub fn Lengths.allows(self, length: Int) -> Bool { @low <= length <= @high }

pub spec fn Lengths.is_within(self, other: Lengths) -> Bool {
  other.low <= @low and @high <= other.high
}

pub fn Lengths.is_unlimited(self) -> Bool { @high == longest_tuple }

pub fn Lengths.intersection(self, other: Lengths) -> Lengths? {
  Lengths.between(max(@low, other.low), min(@high, other.high))
}

// Returns none if there's a gap between the two.
pub fn Lengths.union(self, other: Lengths) -> Lengths? {
  if @high + 1 < other.low or other.high + 1 < @low { return none }
  Lengths { low: min(@low, other.low), high: max(@high, other.high) }
}
