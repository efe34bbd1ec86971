// A clause is a shape with some others taken away from it.
//
// The exceptions are kept as they are, because writing the same set as a union of plain shapes can
// take exponentially many, and an open record less a closed one can't be written that way at all.
// So it takes a search to tell whether a clause is empty. That's done when it's built, by
// search.stet or lists.stet.

import ../typesets { Type }
import ./choices { Weights }
import ./depths
import ./list_forms
import ./lists
import ./samples { Sample }
import ./search { Draft, Met, meeting }
import ./shapes { Outline, Shape }
import ./slots { Slot }
import ./values { Key, Value }

// A clause is never empty, and carries a value that shows it.
pub type Clause {
  pub readonly base: Shape,
  pub readonly exceptions: List<Shape>,
  pub readonly example: Sample,
}
  claim is_left(@base, @exceptions, @example.value)

pub spec fn is_left(base: Shape, exceptions: [Shape], value: Value) -> Bool {
  base.has(value) and every exception in exceptions { not exception.has(value) }
}

pub spec fn Clause.has(self, value: Value) -> Bool { is_left(@base, @exceptions, value) }

pub spec fn Clause.depth(self) -> Int { depths.of_clause(self) }

pub spec fn depth_of(base: Shape, exceptions: [Shape]) -> Int {
  max(base.depth(), depths.of_shapes(exceptions))
}

pub spec fn are_among(shapes: [Shape], others: [Shape]) -> Bool {
  every shape in shapes {
    any other in others { identical(shape, other) }
  }
}

pub spec fn Clause.can_hold(self, key: Key, part: Value?) -> Bool {
  any value: Value { @has(value) and identical(value.part(key), part) }
}

// Returns none if the exceptions leave nothing of the base.
// allow(deep-input): the types' size limits the depth, and README.md says to limit that.
pub fn Clause.of(base: Shape, exceptions: [Shape], met: Met = :unknown) -> Clause? {
  decreases (depth_of(base, exceptions), 3, if base.is_list() { 2 } else { 0 })
  claim terminates
  claim if result is some(clause) { clause.depth() <= depth_of(base, exceptions) }
  claim every value: Value {
    is_left(base, exceptions, value) == (result is some(clause) and clause.has(value))
  }

  claim if result is some(clause) { clause.exceptions.size <= exceptions.size }
  claim if result is some(clause) {
    (if base.is_list() { clause.base.is_list() } else { clause.base.narrows(base) })
      and are_among(clause.exceptions, exceptions)
  }

  if base.outline is :list(_) {
    list = try lists.trimmed(base, exceptions)
    kept = meeting(list, exceptions, if list.outline == base.outline { met } else { :unknown })
    return Clause { example: try lists.example(list, kept), base: list, exceptions: kept }
  }

  var weights = Weights.of(exceptions)
  draft = try Draft.of(base, exceptions, weights, met)
  example = try draft.search(edit weights)
  Clause { base: draft.base, exceptions: draft.exceptions, example }
}

// Returns a plain clause with this example, or none if the base rejects it.
pub fn Clause.around(base: Shape, example: Sample) -> Clause? {
  claim if result is some(clause) { clause.depth() == base.depth() }
  claim if result is some(clause) {
    identical(clause.base, base) and clause.exceptions.is_empty()
  }

  if base.allows_sample(example) { Clause { base, exceptions: [], example } } else { none }
}

pub fn Clause.allows(self, value: Value) -> Bool {
  decreases (@depth(), 1)
  claim result == @has(value)

  @base.allows(value) and not @exceptions.any(exception => exception.allows(value))
}

// allow(deep-input): it goes as deep as the type is nested.
pub fn Clause.allows_sample(self, sample: Sample) -> Bool {
  decreases (@depth(), 1)
  claim terminates
  claim result == @has(sample.value)

  @base.allows_sample(sample) and not @exceptions.any(exception => exception.allows_sample(sample))
}

pub fn Clause.intersection(self, other: Clause) -> Clause? {
  decreases (max(@depth(), other.depth()), 4)
  claim if result is some(common) { common.depth() <= max(@depth(), other.depth()) }
  claim every value: Value {
    (@has(value) and other.has(value)) == (result is some(common) and common.has(value))
  }

  Clause.of(try @base.intersection(other.base), joined(@exceptions, other.exceptions))
}

pub fn Clause.without_shapes(self, shapes: [Shape]) -> Clause? {
  decreases (max(@depth(), depths.of_shapes(shapes)), 4)
  claim if result is some(left) { left.depth() <= max(@depth(), depths.of_shapes(shapes)) }
  claim if result is some(left) { left.base.is_list() == @base.is_list() }
  claim every value: Value {
    (@has(value) and every shape in shapes { not shape.has(value) })
      == (result is some(left) and left.has(value))
  }

  Clause.of(@base, joined(@exceptions, shapes), :first(@exceptions.size))
}

// Returns clauses whose union is what's left. A value gets past the other clause by being outside
// its base, or else inside one of its exceptions.
pub fn Clause.without(self, other: Clause) -> List<Clause> {
  decreases (max(@depth(), other.depth()), 5)
  claim depths.of_clauses(result) <= max(@depth(), other.depth())
  claim every value: Value {
    in_any(result, value) == (@has(value) and not other.has(value))
  }

  var left = List<Clause>()
  if @without_shapes([other.base]) is some(outside) { left.push(outside) }
  if other.exceptions.is_empty() { return left }

  // The pieces may overlap, which saves a list from intersecting the types of its items.
  common = if @base.outline is :list(_) {
    @base
  } else {
    list_forms.narrowed(@base, other.base) else return left
  }

  for at, exception in other.exceptions {
    // The prover can find this, but only by a long search.
    invariant every value: Value {
      in_any(left, value)
        == (@has(value) and not is_left(other.base, other.exceptions[..at], value))
    }

    base = list_forms.narrowed(common, exception) else continue
    if Clause.of(base, @exceptions) is some(excepted) { left.push(excepted) }
  }

  left
}

// Returns a list's values of one of its lengths, as a clause of tuples.
pub fn Clause.at_size(self, size: Size) -> Clause? {
  proved require @base.outline is :list(lengths) and lengths.has(size)
  decreases (@depth(), 4)
  claim if result is some(tuple) {
    tuple.base.outline == :tuple(size) and tuple.depth() <= @depth()
  }

  claim every value: Value {
    (@has(value) and Outline.tuple(size).has(value)) == (result is some(tuple) and tuple.has(value))
  }

  Clause.of(@base.at_size(size), @exceptions)
}

// See Shape.widened_at.
pub fn Clause.widened_at(self, keys: [Key]) -> Clause {
  claim result.depth() <= @depth()
  claim every value: Value {
    if @has(value) { result.has(value) }
  }

  claim every value: Value {
    if result.has(value) and not @has(value) {
      any key in keys {
        value.part(key) is not none and not @base.admits(key, value.part(key))
      }
    }
  }

  Clause { ..self, base: @base.widened_at(keys) }
}

// Replaces the type of one part.
pub fn Clause.with_part(self, key: Key, values: Type) -> Clause? {
  decreases (max(@depth(), values.depth() + 1), 4)
  claim if result is some(changed) { changed.depth() <= max(@depth(), values.depth() + 1) }

  if not @base.can_have(key) { return none }
  Clause.of(@base.with_slot(key, Slot { values }), @exceptions)
}

// Leaves out repeats, or else intersecting a clause with itself would double its exceptions.
fn joined(exceptions: [Shape], more: [Shape]) -> List<Shape> {
  claim depths.of_shapes(result) <= max(depths.of_shapes(exceptions), depths.of_shapes(more))
  claim every value: Value {
    (any shape in result { shape.has(value) })
      == ((any shape in exceptions { shape.has(value) }) or any shape in more { shape.has(value) })
  }

  var all = copy exceptions
  for at, shape in more {
    // The prover can find this, but only by a long search.
    invariant every value: Value {
      (any kept in all { kept.has(value) })
        == ((any known in exceptions { known.has(value) })
          or any done in more[..at] { done.has(value) })
    }

    if not is_plainly_in_any(shape, exceptions) { all.push(shape) }
  }

  all
}

// See Shape.is_plainly_within.
// allow(deep-input): it goes as deep as the types are nested.
pub fn Clause.is_plainly_within(self, other: Clause) -> Bool {
  decreases (max(@depth(), other.depth()), 6)
  claim terminates
  claim if result {
    every value: Value {
      if @has(value) { other.has(value) }
    }
  }

  // The example settles most cases at little cost.
  if not other.base.may_allow(@example) { return false }
  if other.exceptions.any(exception => exception.allows_sample(@example)) { return false }
  if not @base.is_plainly_within(other.base) { return false }
  for exception in other.exceptions {
    if not (exception.is_plainly_apart_from(@base) or is_plainly_in_any(exception, @exceptions)) {
      return false
    }
  }

  true
}

// See Shape.is_plainly_apart_from.
pub fn Clause.is_plainly_apart_from(self, other: Clause) -> Bool {
  decreases (max(@depth(), other.depth()), 2)
  claim if result {
    every value: Value { not (@has(value) and other.has(value)) }
  }

  @base.is_plainly_apart_from(other.base)
    or is_plainly_in_any(@base, other.exceptions)
    or is_plainly_in_any(other.base, @exceptions)
}

fn is_plainly_in_any(shape: Shape, others: [Shape]) -> Bool {
  decreases (max(shape.depth(), depths.of_shapes(others)), 1)
  claim if result {
    every value: Value {
      if shape.has(value) {
        any other in others { other.has(value) }
      }
    }
  }

  others.any(other => shape.is_plainly_within(other))
}

// Returns the union of two plain clauses that differ in at most one part.
pub fn Clause.merged_with(self, other: Clause) -> Clause? {
  decreases (max(@depth(), other.depth()), 4)
  claim if result is some(merged) { merged.depth() <= max(@depth(), other.depth()) }
  claim if result is some(merged) {
    every value: Value { merged.has(value) == (@has(value) or other.has(value)) }
  }

  claim if result is some(merged) { merged.exceptions.is_empty() }

  if not (@exceptions.is_empty() and other.exceptions.is_empty()) { return none }

  // The examples rule out most pairs, without going through the parts that they share.
  if @parts_against(other) > 1 or other.parts_against(self) > 1 { return none }
  Clause.of(try @base.merged_with(other.base), [])
}

// The number of parts at which this clause's base rejects the other's example.
fn Clause.parts_against(self, other: Clause) -> Int {
  @base.slots.count((key, slot) => not slot.allows_sample(other.example.part(key)))
}

pub spec fn in_any(clauses: [Clause], value: Value) -> Bool {
  any clause in clauses { clause.has(value) }
}
