// The sets that can be written without a complement at the top. A Type is one of these, or all of
// the values outside one.

import ../typesets { anything, nothing }
import ./clauses { Clause, in_any }
import ./depths
import ./gathering { gather }
import ./items
import ./lengths { Lengths }
import ./list_forms
import ./samples { Sample }
import ./scalars { Scalars }
import ./shapes { Shape }
import ./slots { Slot }
import ./unions
import ./values { Key, Value, longest_tuple, too_many_items }

// The tuples and records are the union of the clauses.
pub data Members { scalars: Scalars = Scalars {}, clauses: List<Clause> = [] }

pub spec fn Members.has(self, value: Value) -> Bool {
  @scalars.has(value) or in_any(@clauses, value)
}

pub spec fn Members.depth(self) -> Int { depths.of_clauses(@clauses) }

pub fn Members.allows(self, value: Value) -> Bool {
  decreases (@depth(), 12)
  claim result == @has(value)

  @scalars.allows(value) or @clauses.any(clause => clause.allows(value))
}

pub fn Members.allows_sample(self, sample: Sample) -> Bool {
  decreases (@depth(), 12)
  claim result == @has(sample.value)

  if sample.form is :scalar(value) { return @scalars.allows(value) }
  @clauses.any(clause => clause.allows_sample(sample))
}

pub fn Members.is_empty(self) -> Bool {
  claim result or any value: Value { @has(value) }

  // A clause's example is such a value.
  prove if @clauses.first() is some(clause) { @has(clause.example.value) }
  @scalars.is_empty() and @clauses.is_empty()
}

pub fn Members.example(self) -> Sample? {
  claim (result is none) == @is_empty()
  claim if result is some(sample) { @has(sample.value) }

  @scalars.sample() else (try @clauses.first()).example
}

pub fn Members.example_outside(self, other: Members) -> Sample? {
  decreases (max(@depth(), other.depth()), 12, 3)
  claim if result is some(sample) {
    @has(sample.value) and not other.has(sample.value)
  } else {
    every value: Value {
      if @has(value) { other.has(value) }
    }
  }

  @scalars.difference(other.scalars).sample() else unions.example_outside(@clauses, other.clauses)
}

// Without a list, the members can't have tuples of every size.
pub spec fn Members.has_plain_outsider(self) -> Bool {
  (every clause in @clauses { not clause.base.is_list() }) or any value: Value {
    value is not (:tuple(_) | :record(_)) and not @scalars.has(value)
  }
}

pub proof fn Members.lacks_a_non_record(self) {
  require @has_plain_outsider()
  claim any value: Value { not @has(value) and value is not :record(_) }

  long = Value.tuple(range_list(0, too_many_items).map(_ => Value.null))
  if every clause in @clauses { not clause.base.is_list() } {
    prove every value: Value {
      if value is :tuple(parts) and parts.size == too_many_items { not @has(value) }
    }

    prove not @has(long)
  }
}

pub fn Members.has_unlimited_list(self) -> Bool {
  @clauses.any(clause => clause.base.outline is :list(lengths) and lengths.is_unlimited())
}

pub fn Members.may_be_everything(self) -> Bool {
  claim result or @has_plain_outsider()
  claim if result {
    @depth() > 0 and every value: Value { value is :tuple(_) | :record(_) or @has(value) }
  }

  prove @scalars.has(:null) == @scalars.has_null
  @scalars.has_null and @has_list() and @scalars.complement().is_empty()
}

// Returns a tuple or a record that isn't a member.
pub fn Members.search_for_outsider(self) -> Sample? {
  decreases (max(@depth(), 1), 12, 4)
  claim if result is some(sample) {
    not @has(sample.value)
  } else {
    every value: Value {
      if value is :tuple(_) | :record(_) { @has(value) }
    }
  }

  @outsider_in(Shape.list(anything(), Lengths {}))
    else @outsider_in(Shape.record(Map(), is_open: true))
}

fn Members.outsider_in(self, shape: Shape) -> Sample? {
  decreases (max(@depth(), shape.depth()), 12, 3)
  claim if result is some(sample) {
    not @has(sample.value)
  } else {
    every value: Value {
      if shape.has(value) { @has(value) }
    }
  }

  unions.example_outside([try Clause.of(shape, [])], @clauses)
}

// Returns a value that isn't a member.
pub fn Members.plain_outsider(self) -> Sample {
  claim if @has_plain_outsider() { not @has(result.value) }

  if @scalars.complement().sample() is some(scalar) { return scalar }
  for size in 0..too_many_items {
    if not @clauses.any(clause => clause.base.outline == :tuple(size)) { return Sample.nulls(size) }
  }

  Sample.nulls(too_many_items)
}

pub fn Members.union(self, other: Members) -> Members {
  decreases (max(@depth(), other.depth()), 12)
  claim result.depth() <= max(@depth(), other.depth())
  claim every value: Value { result.has(value) == (@has(value) or other.has(value)) }

  Members { scalars: @scalars.union(other.scalars), clauses: unions.union(@clauses, other.clauses) }
}

pub fn Members.intersection(self, other: Members) -> Members {
  decreases (max(@depth(), other.depth()), 12, 5)
  claim result.depth() <= max(@depth(), other.depth())
  claim every value: Value { result.has(value) == (@has(value) and other.has(value)) }

  common = Members {
    scalars: @scalars.intersection(other.scalars),
    clauses: unions.intersection(@clauses, other.clauses),
  }

  list_forms.keeping_tuples(self, other, common)
}

pub fn Members.has_list(self) -> Bool { @clauses.any(clause => clause.base.outline is :list(_)) }

pub fn Members.difference(self, other: Members) -> Members {
  decreases (max(@depth(), other.depth()), 12)
  claim result.depth() <= max(@depth(), other.depth())
  claim every value: Value { result.has(value) == (@has(value) and not other.has(value)) }

  Members {
    scalars: @scalars.difference(other.scalars),
    clauses: unions.difference(@clauses, other.clauses),
  }
}

pub spec fn Members.can_hold(self, key: Key, part: Value?) -> Bool {
  any value: Value { @has(value) and identical(value.part(key), part) }
}

// Returns all that one part can be among the members.
pub fn Members.part(self, key: Key) -> Slot {
  proved require key is not :position(at) or 0 <= at < longest_tuple
  claim every value: Value {
    if @has(value) { result.has(value.part(key)) }
  }

  claim every part: Value? {
    if result.has(part) { @can_hold(key, part) }
  }

  var found = Slot { values: nothing(), is_optional: @scalars.example() is not none }
  for count, clause in @clauses {
    // The prover can find this, but only by a long search.
    invariant every value: Value {
      if @scalars.has(value) or in_any(@clauses[..count], value) { found.has(value.part(key)) }
    }

    // Nothing is found that the members can't hold.
    invariant every part: Value? {
      if found.has(part) { @can_hold(key, part) }
    }

    found = if key is :position(at) and clause.base.outline is :list(_) {
      found.union(items.slot_of_list(clause, at))
    } else {
      gather(clause, key, found)
    }
  }

  found
}

// See Shape.is_plainly_within.
pub fn Members.is_plainly_within(self, other: Members) -> Bool {
  decreases (max(@depth(), other.depth()), 12)
  claim if result {
    every value: Value {
      if @has(value) { other.has(value) }
    }
  }

  if not @scalars.is_within(other.scalars) { return false }
  for clause in @clauses {
    if not unions.plainly_covers(other.clauses, clause) { return false }
  }

  true
}

// See Shape.is_plainly_apart_from.
pub fn Members.is_plainly_apart_from(self, other: Members) -> Bool {
  decreases (max(@depth(), other.depth()), 12)
  claim if result {
    every value: Value { not (@has(value) and other.has(value)) }
  }

  if @scalars.overlaps(other.scalars) { return false }
  for clause in @clauses {
    for other_clause in other.clauses {
      if not clause.is_plainly_apart_from(other_clause) { return false }
    }
  }

  // No clause has a scalar, so the two halves can be compared separately.
  prove every value: Value {
    if in_any(@clauses, value) or in_any(other.clauses, value) { value is :tuple(_) | :record(_) }
  }

  true
}
