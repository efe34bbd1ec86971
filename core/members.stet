// The sets that can be written without a complement at the top. A Type is one of these, or all of
// the values outside one.

import ./scalars { Scalars }
import ./values { Value }

pub data Members { scalars: Scalars = Scalars {} }

pub spec fn Members.has(self, value: Value) -> Bool { @scalars.has(value) }

pub fn Members.allows(self, value: Value) -> Bool {
  claim result == @has(value)

  @scalars.allows(value)
}

pub fn Members.is_empty(self) -> Bool { @scalars.is_empty() }

pub fn Members.example(self) -> Value? {
  claim (result is none) == @is_empty()
  claim if result is some(value) { @has(value) }

  @scalars.example()
}

// Returns a value that isn't a member. There always is one, since tuples come in every size.
pub fn Members.outsider(self) -> Value {
  claim not @has(result)

  @scalars.complement().example() else :tuple([])
}

pub fn Members.union(self, other: Members) -> Members {
  claim every value: Value { result.has(value) == (@has(value) or other.has(value)) }

  Members { scalars: @scalars.union(other.scalars) }
}

pub fn Members.intersection(self, other: Members) -> Members {
  claim every value: Value { result.has(value) == (@has(value) and other.has(value)) }

  Members { scalars: @scalars.intersection(other.scalars) }
}

pub fn Members.difference(self, other: Members) -> Members {
  claim every value: Value { result.has(value) == (@has(value) and not other.has(value)) }

  Members { scalars: @scalars.difference(other.scalars) }
}
