// Operations on a union of clauses. They keep it short, since repeated operations would otherwise
// multiply its size with clauses that add nothing.

import ./clauses { Clause, in_any }
import ./values { Value }

// Adds a clause, unless another covers it. It replaces any that it covers or can be merged with.
// allow(may-not-terminate): it only starts again after removing a clause.
pub fn add(edit clauses: List<Clause>, clause: Clause) {
  claim every value: Value {
    in_any(clauses, value) == (in_any(old clauses, value) or clause.has(value))
  }

  if clauses.any(other => clause.is_within(other)) { return }
  clauses.retain(other => not other.is_within(clause))
  for at in 0..clauses.size {
    if clauses[at].merged_with(clause) is some(merged) {
      _ = clauses.remove(at)
      return add(edit clauses, merged)
    }
  }

  clauses.push(clause)
}

pub fn union(a: [Clause], b: [Clause]) -> List<Clause> {
  claim every value: Value {
    in_any(result, value) == (in_any(a, value) or in_any(b, value))
  }

  var clauses = copy a
  for clause in b { add(edit clauses, clause) }
  clauses
}

pub fn intersection(a: [Clause], b: [Clause]) -> List<Clause> {
  claim every value: Value {
    in_any(result, value) == (in_any(a, value) and in_any(b, value))
  }

  var clauses = List<Clause>()
  for clause in a {
    for other in b {
      if clause.intersection(other) is some(common) { add(edit clauses, common) }
    }
  }

  clauses
}

pub fn difference(a: [Clause], b: [Clause]) -> List<Clause> {
  claim every value: Value {
    in_any(result, value) == (in_any(a, value) and not in_any(b, value))
  }

  // Handling one case of a large union leaves most clauses alone, and those needn't be added again.
  var untouched = List<Clause>(), changed = List<Clause>()
  for clause in a {
    near = b.filter(other => not clause.base.is_plainly_apart_from(other.base))
    if near.is_empty() { untouched.push(clause) } else { changed.append(left_of(clause, near)) }
  }

  union(untouched, changed)
}

// allow(may-not-terminate): it only calls `difference` with one clause to remove.
fn left_of(clause: Clause, removed: [Clause]) -> List<Clause> {
  claim every value: Value {
    in_any(result, value) == (clause.has(value) and not in_any(removed, value))
  }

  if removed is [only] { return clause.without(only) }

  // The plain clauses are all taken away in one search.
  plain = removed.filter(other => other.exceptions.is_empty()).map(other => other.base)
  var left: List<Clause> = [clause]
  if not plain.is_empty() { left = [clause.without_shapes(plain) else return []] }

  for other in removed {
    if not other.exceptions.is_empty() { left = difference(left, [other]) }
  }

  left
}

pub fn covers(clauses: [Clause], clause: Clause) -> Bool {
  claim if result {
    every value: Value {
      if clause.has(value) { in_any(clauses, value) }
    }
  }

  clauses.any(other => other.allows(clause.example.value))
    and difference([clause], clauses).is_empty()
}
