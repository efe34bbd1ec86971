// Sets of the values that have no parts.

import ./integers { Integers }
import ./samples { Sample }
import ./texts { Texts }
import ./values { Value }

pub data Scalars {
  has_null: Bool = false,
  has_false: Bool = false,
  has_true: Bool = false,
  integers: Integers = Integers.empty(),
  texts: Texts = Texts.empty(),
}

pub spec fn Scalars.has(self, value: Value) -> Bool {
  match value {
    :null => @has_null
    :boolean(truth) => if truth { @has_true } else { @has_false }
    :integer(number) => @integers.has(number)
    :text(text) => @texts.allows(text)
    :tuple(_) | :record(_) => false
  }
}

// It's empty for a value that has parts.
pub fn Scalars.only(value: Value) -> Scalars {
  match value {
    :null => Scalars { has_null: true }
    :boolean(truth) => Scalars { has_false: not truth, has_true: truth }
    :integer(number) => Scalars { integers: Integers.between(number, number) }
    :text(text) => Scalars { texts: Texts.only(text) }
    :tuple(_) | :record(_) => Scalars {}
  }
}

pub fn Scalars.allows(self, value: Value) -> Bool {
  claim result == @has(value)

  match value {
    :null => @has_null
    :boolean(truth) => if truth { @has_true } else { @has_false }
    :integer(number) => @integers.allows(number)
    :text(text) => @texts.allows(text)
    :tuple(_) | :record(_) => false
  }
}

pub fn Scalars.is_empty(self) -> Bool {
  claim result or any value: Value { @has(value) }

  proof {
    prove @has(:null) == @has_null
    prove @has(:boolean(false)) == @has_false and @has(:boolean(true)) == @has_true
    prove if @integers.ranges.first() is some(range) { @has(:integer(range.low)) }
    prove every text: Text { @has(:text(text)) == @texts.allows(text) }
  }

  not (@has_null or @has_false or @has_true) and @integers.ranges.is_empty() and @texts.is_empty()
}

pub fn Scalars.example(self) -> Value? {
  claim (result is none) == @is_empty()
  claim if result is some(value) { @has(value) }

  if @has_null { return :null }
  if @has_false or @has_true { return :boolean(not @has_false) }
  if @integers.example() is some(number) { return :integer(number) }
  :text(try @texts.example())
}

pub fn Scalars.sample(self) -> Sample? {
  claim (result is none) == @is_empty()
  claim if result is some(sample) { @has(sample.value) }

  Sample.scalar(try @example())
}

// Returns the other scalars.
pub fn Scalars.complement(self) -> Scalars {
  claim every value: Value {
    result.has(value) == (value is not (:tuple(_) | :record(_)) and not @has(value))
  }

  Scalars {
    has_null: not @has_null,
    has_false: not @has_false,
    has_true: not @has_true,
    integers: @integers.complement(),
    texts: @texts.complement(),
  }
}

pub fn Scalars.union(self, other: Scalars) -> Scalars {
  claim every value: Value { result.has(value) == (@has(value) or other.has(value)) }

  Scalars {
    has_null: @has_null or other.has_null,
    has_false: @has_false or other.has_false,
    has_true: @has_true or other.has_true,
    integers: @integers.union(other.integers),
    texts: @texts.union(other.texts),
  }
}

pub fn Scalars.intersection(self, other: Scalars) -> Scalars {
  claim every value: Value { result.has(value) == (@has(value) and other.has(value)) }

  Scalars {
    has_null: @has_null and other.has_null,
    has_false: @has_false and other.has_false,
    has_true: @has_true and other.has_true,
    integers: @integers.intersection(other.integers),
    texts: @texts.intersection(other.texts),
  }
}

pub fn Scalars.difference(self, other: Scalars) -> Scalars {
  claim every value: Value { result.has(value) == (@has(value) and not other.has(value)) }

  Scalars {
    has_null: @has_null and not other.has_null,
    has_false: @has_false and not other.has_false,
    has_true: @has_true and not other.has_true,
    integers: @integers.difference(other.integers),
    texts: @texts.difference(other.texts),
  }
}

// Names a value of each kind, for the prover to try as one that tells two sets apart.
proof fn Scalars.has_by_kind(self) {
  claim @has(:null) == @has_null
  claim @has(:boolean(false)) == @has_false and @has(:boolean(true)) == @has_true
  claim every number: Int {
    if @integers.has(number) { @has(:integer(number)) }
  }

  claim every text: Text { @has(:text(text)) == @texts.allows(text) }
}

pub fn Scalars.is_within(self, other: Scalars) -> Bool {
  claim if result {
    every value: Value {
      if @has(value) { other.has(value) }
    }
  }

  claim result or any value: Value { @has(value) and not other.has(value) }

  proof @has_by_kind()
  (other.has_null or not @has_null)
    and (other.has_false or not @has_false)
    and (other.has_true or not @has_true)
    and @integers.is_within(other.integers)
    and @texts.is_within(other.texts)
}

pub fn Scalars.overlaps(self, other: Scalars) -> Bool {
  claim if not result {
    every value: Value { not (@has(value) and other.has(value)) }
  }

  claim not result or any value: Value { @has(value) and other.has(value) }

  proof @has_by_kind()
  (@has_null and other.has_null)
    or (@has_false and other.has_false)
    or (@has_true and other.has_true)
    or @integers.overlaps(other.integers)
    or @texts.overlaps(other.texts)
}
