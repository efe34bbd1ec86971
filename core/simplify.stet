// Rewrites a union of clauses for people to read. This looks at the union as a whole, which costs
// too much to do after every operation.

import ./clauses { Clause, in_any, is_left }
import ./depths
import ./pieces { shortest_form }
import ./samples { Sample }
import ./shapes { Shape }
import ./unions
import ./values { Value }

pub fn simplified(clauses: [Clause]) -> List<Clause> {
  claim depths.of_clauses(result) <= depths.of_clauses(clauses)
  claim every value: Value { in_any(result, value) == in_any(clauses, value) }

  // One clause's pieces are already merged, and none is spare.
  if clauses is [only] {
    return shortest_form(without_spare_exceptions(only, clauses))
  }

  var rewritten = List<Clause>()
  for at, clause in clauses {
    invariant every value: Value {
      if in_any(rewritten, value) { in_any(clauses, value) }
    }

    invariant every value: Value {
      if in_any(clauses[..at], value) { in_any(rewritten, value) }
    }

    unions.add_all(edit rewritten, shortest_form(without_spare_exceptions(clause, clauses)))
  }

  without_spare_clauses(rewritten)
}

// Lists of different items all share `()`, so each clause of a union can have an exception for each
// case that was taken away. Merging them all reads a little better, but takes cubic time.
const most_merged_in_full = 16

// Drops each exception that keeps nothing out of the whole union.
fn without_spare_exceptions(clause: Clause, whole: [Clause]) -> Clause {
  claim result.depth() <= clause.depth()
  claim every value: Value {
    if clause.has(value) { result.has(value) }
  }

  claim every value: Value {
    if result.has(value) { clause.has(value) or in_any(whole, value) }
  }

  if clause.exceptions.is_empty() { return clause }
  is_large = min(whole.size, clause.exceptions.size) > most_merged_in_full
  var needed = if is_large { merged(without_repeats(clause)) } else { merged(clause.exceptions) }
  var last_guess = clause.example
  for at in reverse 0..needed.size {
    invariant every shape in needed { shape.depth() <= clause.depth() }
    invariant every value: Value {
      if clause.has(value) { is_left(clause.base, needed, value) }
    }

    invariant every value: Value {
      if is_left(clause.base, needed, value) { clause.has(value) or in_any(whole, value) }
    }

    exception = needed.remove(at)
    if guess_kept_out(clause.base, exception, needed, last_guess) is some(guess)
        and not whole.any(other => other.allows_sample(guess)) {
      last_guess = guess
    } else if not keeps_something_out(clause.base, exception, needed, whole) {
      continue
    }

    needed.insert(at, exception)
  }

  // The clause's example is still left.
  Clause.of(clause.base, needed) else never
}

// Leaves out each exception that plainly takes no more from the base than one of the others does.
fn without_repeats(clause: Clause) -> List<Shape> {
  claim depths.of_shapes(result) <= clause.depth()
  claim every value: Value { is_left(clause.base, result, value) == clause.has(value) }

  var needed = copy clause.exceptions
  for at in reverse 0..needed.size {
    exception = needed.remove(at)
    common = clause.base.intersection(exception) else continue
    if not needed.any(other => common.is_plainly_within(other)) { needed.insert(at, exception) }
  }

  needed
}

// Each try gets past the exceptions that stopped those before it.
const most_tries = 4

// Looks for a record that just one exception takes from the base, by changing a few fields of one
// that gets past most of them. A new search might have to make a choice for every exception.
fn guess_kept_out(base: Shape, exception: Shape, others: [Shape], start: Sample) -> Sample? {
  claim if result is some(guess) {
    is_left(base, others, guess.value) and exception.has(guess.value)
  }

  :record(known) = start.form else return none
  common = try base.intersection(exception)
  var fields = copy known.value, near = List<Shape>()
  for _ in 0..most_tries {
    changes = (try Clause.of(common, near)).example
    for name in exception.names() + near.flat_map(other => other.names()) {
      if changes.part(:name(name)) is some(part) {
        fields[name] = part
      } else {
        _ = fields.swap_remove(name)
      }
    }

    guess = Sample.record(copy fields)
    if not common.allows_sample(guess) { return none }
    in_the_way = others.filter(other => other.allows_sample(guess))
    if in_the_way.is_empty() { return guess }
    near.append(in_the_way)
  }

  none
}

fn keeps_something_out(base: Shape, exception: Shape, others: [Shape], whole: [Clause]) -> Bool {
  claim if not result {
    every value: Value {
      if is_left(base, others, value) and exception.has(value) { in_any(whole, value) }
    }
  }

  common = base.intersection(exception) else return false
  Clause.of(common, others) is some(kept_out) and not unions.covers(whole, kept_out)
}

fn merged(shapes: [Shape]) -> List<Shape> {
  claim depths.of_shapes(result) <= depths.of_shapes(shapes)
  claim every value: Value {
    (any shape in result { shape.has(value) }) == any shape in shapes { shape.has(value) }
  }

  var clauses = List<Clause>()
  for at, shape in shapes {
    invariant unions.are_plain(clauses) and depths.of_clauses(clauses) <= depths.of_shapes(shapes)
    invariant every value: Value {
      in_any(clauses, value) == any done in shapes[..at] { done.has(value) }
    }

    if Clause.of(shape, []) is some(clause) { unions.add(edit clauses, clause) }
  }

  clauses.map(clause => clause.base)
}

// Drops each clause that the others cover between them.
fn without_spare_clauses(take clauses: List<Clause>) -> List<Clause> {
  claim depths.of_clauses(result) <= depths.of_clauses(old clauses)
  claim every value: Value { in_any(result, value) == in_any(old clauses, value) }

  for at in reverse 0..clauses.size {
    clause = clauses.remove(at)
    if not unions.covers(clauses, clause) { clauses.insert(at, clause) }
  }

  clauses
}
