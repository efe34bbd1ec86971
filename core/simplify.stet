// Rewrites a union of clauses for people to read. This looks at the union as a whole, which costs
// too much to do after every operation.

import ./clauses { Clause, in_any, is_left }
import ./depths
import ./shapes { Shape }
import ./unions
import ./values { Value }

pub fn simplified(clauses: [Clause]) -> List<Clause> {
  claim depths.of_clauses(result) <= depths.of_clauses(clauses)
  claim every value: Value { in_any(result, value) == in_any(clauses, value) }

  var rewritten = List<Clause>()
  for at, clause in clauses {
    invariant every value: Value {
      if in_any(rewritten, value) { in_any(clauses, value) }
    }

    invariant every value: Value {
      if in_any(clauses[..at], value) { in_any(rewritten, value) }
    }

    unions.add_all(edit rewritten, shortest_form(widened(clause, clauses)))
  }

  without_spares(rewritten)
}

// Drops each exception that keeps nothing out of the whole union.
fn widened(clause: Clause, whole: [Clause]) -> Clause {
  claim result.depth() <= clause.depth()
  claim every value: Value {
    if clause.has(value) { result.has(value) }
  }

  claim every value: Value {
    if result.has(value) { clause.has(value) or in_any(whole, value) }
  }

  if clause.exceptions.is_empty() { return clause }
  var needed = merged(clause.exceptions)
  for at in reverse 0..needed.size {
    invariant every shape in needed { shape.depth() <= clause.depth() }
    invariant every value: Value {
      if clause.has(value) { is_left(clause.base, needed, value) }
    }

    invariant every value: Value {
      if is_left(clause.base, needed, value) { clause.has(value) or in_any(whole, value) }
    }

    exception = needed.remove(at)
    if keeps_something_out(clause.base, exception, needed, whole) { needed.insert(at, exception) }
  }

  // The clause's example is still left.
  Clause.of(clause.base, needed) else never
}

fn keeps_something_out(base: Shape, exception: Shape, others: [Shape], whole: [Clause]) -> Bool {
  claim if not result {
    every value: Value {
      if is_left(base, others, value) and exception.has(value) { in_any(whole, value) }
    }
  }

  common = base.intersection(exception) else return false
  Clause.of(common, others) is some(kept_out) and not unions.covers(whole, kept_out)
}

fn merged(shapes: [Shape]) -> List<Shape> {
  claim depths.of_shapes(result) <= depths.of_shapes(shapes)
  claim every value: Value {
    (any shape in result { shape.has(value) }) == any shape in shapes { shape.has(value) }
  }

  unions.union([], shapes.filter_map(shape => Clause.of(shape, []))).map(clause => clause.base)
}

// Lists what's left in place of what was taken away, unless that takes more shapes.
fn shortest_form(clause: Clause) -> List<Clause> {
  claim depths.of_clauses(result) <= clause.depth()
  claim every value: Value { in_any(result, value) == clause.has(value) }

  if clause.exceptions.is_empty() { return [clause] }

  // Pieces often merge, so it's worth finding a few times as many as could be accepted.
  pieces = clause.pieces(limit: 4 * (1 + clause.exceptions.size)) else return [clause]
  listed = unions.union([], pieces)
  if shape_count(listed) <= shape_count([clause]) { listed } else { [clause] }
}

// Counts nested shapes too, since each piece repeats the parts that it wasn't cut on. The count
// only chooses between two right answers, so it can stop at the largest Int.
// allow(deep-input): it goes as deep as the type is nested.
fn shape_count(clauses: [Clause]) -> Int {
  decreases depths.of_clauses(clauses)
  claim terminates

  var count = 0
  for clause in clauses {
    for shape in [clause.base] + clause.exceptions {
      prove shape.depth() <= clause.depth() <= depths.of_clauses(clauses)
      count = count.saturating_add(1)
      if shape.item is some(item) {
        count = count.saturating_add(shape_count(item.members.clauses))
      }

      for _, slot in shape.slots.value {
        count = count.saturating_add(shape_count(slot.values.members.clauses))
      }
    }
  }

  count
}

// Drops each clause that the others cover between them.
fn without_spares(take clauses: List<Clause>) -> List<Clause> {
  claim depths.of_clauses(result) <= depths.of_clauses(old clauses)
  claim every value: Value { in_any(result, value) == in_any(old clauses, value) }

  for at in reverse 0..clauses.size {
    clause = clauses.remove(at)
    if not unions.covers(clauses, clause) { clauses.insert(at, clause) }
  }

  clauses
}
