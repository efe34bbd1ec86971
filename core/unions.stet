// Operations on a union of clauses. They keep it short, since repeated operations would otherwise
// multiply its size with clauses that add nothing.

import ./clauses { Clause, in_any }
import ./depths
import ./list_forms
import ./nested
import ./samples { Sample }
import ./values { Value }

// A plain clause is just its base.
pub spec fn are_plain(clauses: [Clause]) -> Bool {
  every clause in clauses { clause.exceptions.is_empty() }
}

spec fn deepest_of(a: [Clause], b: [Clause]) -> Int {
  max(depths.of_clauses(a), depths.of_clauses(b))
}

// Adds a clause, unless another plainly covers it. It replaces any that it plainly covers or can be
// merged with.
pub fn add(edit clauses: List<Clause>, clause: Clause) {
  decreases (max(depths.of_clauses(clauses), clause.depth()), 8, clauses.size)
  claim depths.of_clauses(clauses) <= max(depths.of_clauses(old clauses), clause.depth())
  claim every value: Value {
    in_any(clauses, value) == (in_any(old clauses, value) or clause.has(value))
  }

  claim if are_plain(old clauses) and clause.exceptions.is_empty() { are_plain(clauses) }

  if plainly_covers(clauses, clause) { return }
  drop_within(edit clauses, clause)
  added = list_forms.with_tuples_as_lists(edit clauses, clause)
  for at in 0..clauses.size {
    if clauses[at].merged_with(added) is some(merged) {
      _ = clauses.remove(at)
      return add(edit clauses, merged)
    }
  }

  clauses.push(added)
}

fn drop_within(edit clauses: List<Clause>, cover: Clause) {
  decreases (max(depths.of_clauses(clauses), cover.depth()), 7)
  claim depths.of_clauses(clauses) <= depths.of_clauses(old clauses)
  claim clauses.size <= old clauses.size
  claim every value: Value {
    cover.has(value) or in_any(clauses, value) == in_any(old clauses, value)
  }

  claim if are_plain(old clauses) { are_plain(clauses) }

  for at in reverse 0..clauses.size {
    if clauses[at].is_plainly_within(cover) { _ = clauses.remove(at) }
  }
}

pub fn add_all(edit clauses: List<Clause>, more: [Clause]) {
  decreases (deepest_of(clauses, more), 9)
  claim depths.of_clauses(clauses) <= deepest_of(old clauses, more)
  claim every value: Value {
    in_any(clauses, value) == (in_any(old clauses, value) or in_any(more, value))
  }

  claim if are_plain(old clauses) and are_plain(more) { are_plain(clauses) }

  for clause in more { add(edit clauses, clause) }
}

pub fn union(a: [Clause], b: [Clause]) -> List<Clause> {
  decreases (deepest_of(a, b), 10)
  claim depths.of_clauses(result) <= deepest_of(a, b)
  claim every value: Value {
    in_any(result, value) == (in_any(a, value) or in_any(b, value))
  }

  claim if are_plain(a) and are_plain(b) { are_plain(result) }

  var clauses = copy a
  add_all(edit clauses, b)
  clauses
}

pub fn intersection(a: [Clause], b: [Clause]) -> List<Clause> {
  decreases (deepest_of(a, b), 9)
  claim depths.of_clauses(result) <= deepest_of(a, b)
  claim every value: Value {
    in_any(result, value) == (in_any(a, value) and in_any(b, value))
  }

  var clauses = List<Clause>()
  for clause in a {
    for other in b {
      if clause.intersection(other) is some(common) { add(edit clauses, common) }
    }
  }

  clauses
}

pub fn difference(a: [Clause], b: [Clause]) -> List<Clause> {
  decreases (deepest_of(a, b), 11, b.size, 1)
  claim depths.of_clauses(result) <= deepest_of(a, b)
  claim every value: Value {
    in_any(result, value) == (in_any(a, value) and not in_any(b, value))
  }

  // Handling one case of a large union leaves most clauses alone, and those needn't be added again.
  var untouched = List<Clause>(), changed = List<Clause>()
  for at, clause in a {
    invariant every kept in untouched { kept.depth() <= deepest_of(a, b) }
    invariant every left in changed { left.depth() <= deepest_of(a, b) }
    invariant every value: Value {
      (in_any(untouched, value) or in_any(changed, value))
        == (in_any(a[..at], value) and not in_any(b, value))
    }

    near = b.filter(other => not clause.is_plainly_apart_from(other))
    if plainly_covers(near, clause) { continue }
    if near.is_empty() {
      untouched.push(clause)
    } else {
      changed.append(left_of(clause, in_splitting_order(clause, near)))
    }
  }

  union(untouched, changed)
}

fn left_of(clause: Clause, removed: [Clause]) -> List<Clause> {
  decreases (max(clause.depth(), depths.of_clauses(removed)), 11, removed.size, 0)
  claim depths.of_clauses(result) <= max(clause.depth(), depths.of_clauses(removed))
  claim every value: Value {
    in_any(result, value) == (clause.has(value) and not in_any(removed, value))
  }

  if removed is [only] { return clause.without(only) }

  // The plain clauses are all taken away in one search.
  plain = removed.filter(other => other.exceptions.is_empty()).map(other => other.base)
  var left: List<Clause> = [clause]
  if not plain.is_empty() { left = [clause.without_shapes(plain) else return []] }

  for at, other in removed {
    invariant depths.of_clauses(left) <= max(clause.depth(), depths.of_clauses(removed))
    invariant every value: Value {
      in_any(left, value)
        == (clause.has(value)
          and (every shape in plain { not shape.has(value) })
          and not in_any(removed[..at], value))
    }

    if not other.exceptions.is_empty() { left = difference(left, [other]) }
  }

  left
}

// Each of the others can split every piece that's left of the clause, so those that split least go
// first. The rest often miss what those leave.
fn in_splitting_order(clause: Clause, others: [Clause]) -> List<Clause> {
  claim result.size == others.size and depths.of_clauses(result) <= depths.of_clauses(others)
  claim every value: Value { in_any(result, value) == in_any(others, value) }

  others.sorted_by(other => ways_past(clause, other))
}

// See Clause.without.
fn ways_past(clause: Clause, other: Clause) -> Int {
  other.exceptions.size + Int(not clause.base.is_plainly_within(other.base))
}

// Returns a value that's in a and not in b. Their difference can double in size with each clause of
// b that has exceptions, so it's the last resort. Comparing part by part settles most clauses. The
// rest lose b's plain clauses, and then a guess may get past those with exceptions.
pub fn example_outside(a: [Clause], b: [Clause]) -> Sample? {
  decreases (deepest_of(a, b), 12, if any clause in a { clause.base.is_list() } { 2 } else { 0 })
  claim if result is some(sample) {
    in_any(a, sample.value) and not in_any(b, sample.value)
  } else {
    every value: Value {
      if in_any(a, value) { in_any(b, value) }
    }
  }

  var doubtful = List<Clause>()
  for at, clause in a {
    invariant every kept in doubtful { kept.depth() <= deepest_of(a, b) }
    invariant every value: Value {
      in_any(b, value) or in_any(doubtful, value) == in_any(a[..at], value)
    }

    if plainly_covers(b, clause) { continue }
    if clause.base.outline is :list(_) { return nested.list_outside(clause, b) else continue }

    match nested.compare_by_slots(clause, b) {
      :outside(sample) => return sample
      :covered => {}
      :undecided => doubtful.push(clause)
    }
  }

  left = difference(doubtful, b.filter(other => other.exceptions.is_empty()))
  splitting = b.filter(other => not other.exceptions.is_empty())
  for clause in left {
    if guess_outside(clause, splitting) is some(sample) { return sample }
  }

  (try difference(left, splitting).first()).example
}

// How hard a guess tries. An easy one leaves the nested parts alone, since subtracting those is
// slow if they're deep. It also gives up at a list or an exception, and after a few steps.
pub type Effort = full | easy

// Each step gets past one more clause, and looks through them all again.
const most_easy_steps = 8

// Takes the first way past each clause that has the current example, and never goes back.
pub fn guess_outside(clause: Clause, others: [Clause], effort: Effort = :full) -> Sample? {
  decreases (max(clause.depth(), depths.of_clauses(others)), 7, 1)
  claim if result is some(sample) {
    clause.has(sample.value) and not in_any(others, sample.value)
  }

  most_steps = if effort is :easy { most_easy_steps } else { others.size + 1 }
  var left = clause
  for _ in 0..most_steps {
    invariant left.depth() <= max(clause.depth(), depths.of_clauses(others))
    invariant every value: Value {
      if left.has(value) { clause.has(value) }
    }

    in_the_way =
      others.first_where(other => other.allows_sample(left.example)) else return left.example
    left = match effort {
      :full => try left.without(in_the_way).first()
      :easy => try easy_way_past(left, in_the_way)
    }
  }

  none
}

// Returns the values that get past the other by a part that isn't nested.
fn easy_way_past(clause: Clause, other: Clause) -> Clause? {
  decreases (max(clause.depth(), other.depth()), 7, 0)
  claim if result is some(left) {
    left.depth() <= max(clause.depth(), other.depth()) and every value: Value {
      if left.has(value) { clause.has(value) }
    }
  }

  if not is_just_slots(other) { return none }
  keys = other.base.slots.keys().filter(key => clause.base.is_nested_at(key))
  clause.without_shapes([other.base.widened_at(keys)])
}

fn is_just_slots(clause: Clause) -> Bool {
  clause.exceptions.is_empty() and clause.base.item is none
}

pub fn plainly_covers(clauses: [Clause], clause: Clause) -> Bool {
  decreases (max(depths.of_clauses(clauses), clause.depth()), 7)
  claim if result {
    every value: Value {
      if clause.has(value) { in_any(clauses, value) }
    }
  }

  for other in clauses {
    if clause.is_plainly_within(other) { return true }
  }

  false
}

pub fn covers(clauses: [Clause], clause: Clause) -> Bool {
  claim if result {
    every value: Value {
      if clause.has(value) { in_any(clauses, value) }
    }
  }

  if not clauses.any(other => other.allows_sample(clause.example)) { return false }

  // A full comparison subtracts every case that's near the clause, which is slow if those are deep.
  if is_just_slots(clause) and guess_outside(clause, clauses, :easy) is not none { return false }
  example_outside([clause], clauses) is none
}
