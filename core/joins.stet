// Joins the cases that add lengths to a list or take them away, so that they print as one list.
// That's point 5 of the rule in list_forms.stet.

import ../typesets { Type }
import ./clauses { Clause, in_any }
import ./depths
import ./lengths { Lengths }
import ./shapes { Shape }
import ./unions
import ./values { Value }

// The joined lists come first, and replace the clauses that they cover.
pub fn with_lists_joined(clauses: [Clause]) -> List<Clause> {
  claim depths.of_clauses(result) <= depths.of_clauses(clauses)
  claim every value: Value { in_any(result, value) == in_any(clauses, value) }

  empties = empty_tuples(clauses)
  var joined = List<Clause>()
  for clause in clauses {
    invariant every list in joined { list.depth() <= depths.of_clauses(clauses) }
    invariant every value: Value {
      if in_any(joined, value) { in_any(clauses, value) }
    }

    if unions.plainly_covers(joined, clause) { continue }
    if stretched(clause, clauses, empties) is some(list) { joined.push(list) }
  }

  joined + uncovered(clauses, joined)
}

fn uncovered(clauses: [Clause], cover: [Clause]) -> List<Clause> {
  claim depths.of_clauses(result) <= depths.of_clauses(clauses)
  claim every value: Value {
    in_any(cover, value) or in_any(result, value) == in_any(clauses, value)
  }

  var kept = List<Clause>()
  for clause in clauses {
    if not unions.covers(cover, clause) { kept.push(clause) }
  }

  kept
}

// Returns the plain list of the clause's items that the union has around the clause, or none if
// that wouldn't replace anything.
fn stretched(clause: Clause, whole: [Clause], empties: [Clause]) -> Clause? {
  claim if result is some(list) {
    list.depth() <= clause.depth() and every value: Value {
      if list.has(value) { in_any(whole, value) or in_any(empties, value) }
    }
  }

  (item, _) = try clause.base.as_list()
  :tuple(_, size) = clause.example.form else return none
  cases = try lists_of(item, whole, empties)
  if cases.size == 1 and clause.exceptions.is_empty() { return none }

  joined = [try Clause.of(Shape.list(item, try run_around(size, item, cases)), [])]
  if not (unions.covers(joined, clause) and unions.covers(cases, joined[0])) { return none }

  replaced = cases.count(case => unions.covers(joined, case))
  if replaced == 1 and clause.exceptions.is_empty() { none } else { joined[0] }
}

// Returns the clauses whose only value is `()`.
fn empty_tuples(clauses: [Clause]) -> List<Clause> {
  claim every value: Value {
    if in_any(result, value) { in_any(clauses, value) }
  }

  empty = [Clause.of(Shape.tuple([]), []) else return []]
  clauses.filter(clause => unions.covers(empty, clause))
}

// Returns the clauses that only have lists of the item. Those that only have `()` count for every
// item, and finding them beforehand saves comparing each list with all the others.
fn lists_of(item: Type, whole: [Clause], empties: [Clause]) -> List<Clause>? {
  claim if result is some(cases) {
    every value: Value {
      if in_any(cases, value) { in_any(whole, value) or in_any(empties, value) }
    }
  }

  any_length = [try Clause.of(Shape.list(item, Lengths {}), [])]
  filled = Shape.list(item, Lengths { low: 1 })
  near = whole.filter(other => {
    not other.base.is_plainly_apart_from(filled) and unions.covers(any_length, other)
  })

  near + empties.filter(other => other.base.is_plainly_apart_from(filled))
}

// Returns the lengths around a size at which the cases have every list of the item.
fn run_around(size: Int, item: Type, cases: [Clause]) -> Lengths? {
  starts = possible_starts(cases)
  (lows, highs) = (starts.filter(start => start <= size), starts.filter(start => start > size))
  low = try lows.get(lows.partition_point(start => not has_all(cases, item, start, size)))
  count = highs.partition_point(start => has_all(cases, item, size, start - 1))
  Lengths.between(low, (try highs.get(count - 1)) - 1)
}

// A run can only start where a shape starts or has just ended, or else at 1, since the empty tuple
// is a list of every type.
fn possible_starts(cases: [Clause]) -> List<Size> {
  var starts: List<Size> = [1]
  for case in cases {
    for shape in [case.base] + case.exceptions {
      lengths = shape.outline.lengths() else continue
      starts.extend([lengths.low, lengths.high + 1])
    }
  }

  starts.sort()
  starts.dedup()
  starts
}

fn has_all(cases: [Clause], item: Type, low: Int, high: Int) -> Bool {
  lengths = Lengths.between(low, high) else return true
  Clause.of(Shape.list(item, lengths), []) is not some(list) or unions.covers(cases, list)
}
