// Finds all that can stand at some positions of a clause's tuples.

import ../typesets { Type, anything, nothing, union_of }
import ./clauses { Clause }
import ./lengths { Lengths }
import ./lists
import ./mixes
import ./shapes { Shape }
import ./slots { Slot }
import ./values { Value, longest_tuple }

// Both ends are included.
pub data Positions { first: Int = 0, last: Int = longest_tuple - 1 }
  where 0 <= first <= last < longest_tuple

pub spec fn Positions.have(self, part: Value, value: Value) -> Bool {
  value is :tuple(parts)
    and any at, item in parts { @first <= at <= @last and identical(item, part) }
}

pub spec fn can_show(clause: Clause, positions: Positions, part: Value) -> Bool {
  any value: Value { clause.has(value) and positions.have(part, value) }
}

pub fn of_clauses(clauses: [Clause]) -> Type {
  claim every part: Value {
    result.has(part) == any clause in clauses { can_show(clause, Positions {}, part) }
  }

  union_of(clauses.map(clause => of_clause(clause, Positions {})))
}

fn of_clause(clause: Clause, positions: Positions) -> Type {
  claim every part: Value { result.has(part) == can_show(clause, positions, part) }

  match clause.base.outline {
    :tuple(size) => of_tuple(clause, size, positions)
    :list(_) => of_list(clause, positions)
    :open_record | :closed_record => nothing()
  }
}

fn of_tuple(clause: Clause, size: Size, positions: Positions) -> Type {
  proved require clause.base.outline == :tuple(size)
  claim every part: Value { result.has(part) == can_show(clause, positions, part) }

  // Changing one item of the example finds most of them, and takes no search.
  end = min(positions.last + 1, size)
  var nearby = List<Type>()
  for at in positions.first..end { nearby.push(clause.substitutes(:position(at)).values) }

  var found = Slot { values: union_of(nearby) }
  if clause.exceptions.is_empty() { return found.values }

  for at in positions.first..end { found = clause.gather(:position(at), found) }
  found.values
}

fn of_list(clause: Clause, positions: Positions) -> Type {
  proved require clause.base.is_list()
  claim every part: Value { result.has(part) == can_show(clause, positions, part) }

  // The longest lists have the most room, so they often have every item.
  (item, _) = clause.base.as_list() else never
  runs = lists.runs(clause.base, clause.exceptions)
  var found = nothing()
  for run in reverse runs {
    size = run.lengths.high
    if size <= positions.first or item.is_plainly_within(found) { continue }
    if not run.has_tuples {
      found = found.union(mixes.possible_items(item, run.needs, room: size))
    } else if clause.at_size(size) is some(tuple) {
      found = found.union(of_tuple(tuple, size, positions))
    }
  }

  found
}

// What Clause.gather finds for a tuple.
pub fn slot_of_list(clause: Clause, position: Int) -> Slot {
  proved require clause.base.is_list() and 0 <= position < longest_tuple
  claim every part: Value? {
    result.has(part) == clause.can_hold(:position(position), part)
  }

  longer = Shape.list(anything(), Lengths { low: position + 1 })
  Slot {
    values: of_list(clause, Positions { first: position, last: position }),
    is_optional: clause.without_shapes([longer]) is not none,
  }
}
