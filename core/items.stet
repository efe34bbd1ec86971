// Finds all that can stand at some positions of a clause's tuples.

import ../typesets { Type, anything, nothing, union_of }
import ./clauses { Clause, in_any }
import ./gathering { gather, substitutes }
import ./lengths { Lengths }
import ./lists { Run }
import ./mixes { is_mix }
import ./shapes { Outline, Shape, is_list_of }
import ./slots { Slot }
import ./values { Value, longest_tuple }

// Both ends are included.
pub data Positions { first: Int = 0, last: Int = longest_tuple - 1 }
  where 0 <= first <= last < longest_tuple

pub spec fn can_show(clause: Clause, positions: Positions, part: Value) -> Bool {
  any at in positions.first..positions.last + 1 { clause.can_hold(:position(at), part) }
}

pub spec fn has_nothing_extra(found: Type, clause: Clause, positions: Positions) -> Bool {
  every part: Value {
    if found.has(part) { can_show(clause, positions, part) }
  }
}

// Whether the type has all of a value's items at these positions.
pub spec fn has_items(found: Type, first: Int, last: Int, value: Value) -> Bool {
  value is not :tuple(parts) or every at, part in parts {
    if first <= at <= last { found.has(part) }
  }
}

pub spec fn is_exact(found: Type, clause: Clause, positions: Positions) -> Bool {
  has_nothing_extra(found, clause, positions) and every value: Value {
    if clause.has(value) { has_items(found, positions.first, positions.last, value) }
  }
}

pub fn of_clauses(clauses: [Clause]) -> Type {
  claim every item: Value {
    result.has(item) == any value: Value { in_any(clauses, value) and value.has_item(item) }
  }

  union_of(clauses.map(of_clause))
}

fn of_clause(clause: Clause) -> Type {
  claim every item: Value {
    result.has(item) == any value: Value { clause.has(value) and value.has_item(item) }
  }

  match clause.base.outline {
    :tuple(size) => of_tuple(clause, size, Positions {})
    :list(_) => of_list(clause, Positions {})
    :open_record | :closed_record => nothing()
  }
}

fn of_tuple(clause: Clause, size: Size, positions: Positions) -> Type {
  proved require clause.base.outline == :tuple(size)
  claim is_exact(result, clause, positions)

  // Changing one item of the example finds most of them, and takes no search.
  end = min(positions.last + 1, size)
  var nearby = List<Type>()
  for at in positions.first..end {
    invariant every some_items in nearby { has_nothing_extra(some_items, clause, positions) }
    invariant every value: Value {
      if clause.exceptions.is_empty() and clause.has(value) and value is :tuple(parts) {
        every done, part in parts {
          if positions.first <= done < at {
            any some_items in nearby { some_items.has(part) }
          }
        }
      }
    }

    proof clause.base.allows_by_part()
    nearby.push(substitutes(clause, :position(at)).values)
  }

  var found = Slot { values: union_of(nearby) }
  if clause.exceptions.is_empty() { return found.values }

  for at in positions.first..end {
    invariant has_nothing_extra(found.values, clause, positions)
    invariant every value: Value {
      if clause.has(value) { has_items(found.values, positions.first, at - 1, value) }
    }

    found = gather(clause, :position(at), found)
  }

  found.values
}

fn of_list(clause: Clause, positions: Positions) -> Type {
  proved require clause.base.is_list()
  claim is_exact(result, clause, positions)

  // The longest lists have the most room, so they often have every item.
  (item, lengths) = clause.base.as_list() else never
  runs = lists.runs(item, lengths, clause.exceptions)
  var found = nothing()
  for at, run in reverse runs {
    invariant has_nothing_extra(found, clause, positions)
    invariant every done in runs[at..] { has_run(found, clause, positions, done.lengths) }

    if item.is_plainly_within(found) { return found }
    found = found.union(of_run(clause, item, run, positions))
  }

  found
}

spec fn has_run(found: Type, clause: Clause, positions: Positions, lengths: Lengths) -> Bool {
  every value: Value {
    if clause.has(value) and Outline.list(lengths).has(value) {
      has_items(found, positions.first, positions.last, value)
    }
  }
}

spec fn is_run_of(run: Run, clause: Clause, item: Type) -> Bool {
  run.is_for(item, clause.exceptions)
    and clause.base.outline is :list(lengths)
    and run.lengths.is_within(lengths)
    and every value: Value { clause.base.has(value) == is_list_of(item, lengths, value) }
}

fn of_run(clause: Clause, item: Type, run: Run, positions: Positions) -> Type {
  proved require clause.base.outline is :list(lengths) and run.lengths.is_within(lengths)
  proved require mixes.are_from(item, run.needs)
  claim if is_run_of(run, clause, item) { has_nothing_extra(result, clause, positions) }
  claim if is_run_of(run, clause, item) { has_run(result, clause, positions, run.lengths) }

  size = run.lengths.high
  if size <= positions.first { return nothing() }
  if run.has_tuples {
    return of_tuple(clause.at_size(size) else return nothing(), size, positions)
  }

  // The items of a mix can stand in any order.
  found = mixes.possible_items(item, run.needs, room: size)
  prove every parts: List<Value> {
    if is_run_of(run, clause, item) and 0 < parts.size <= size and is_mix(item, run.needs, parts) {
      clause.can_hold(:position(positions.first), parts[0])
    }
  } by {
    first_item_can_move(clause, item, run, parts, positions.first)
  }

  prove every value: Value {
    if value is :tuple(parts) and parts.size <= size and is_mix(item, run.needs, parts) {
      every part in parts { found.has(part) }
    }
  } by {
    if value is :tuple(all) { mixes.any_item_can_start(item, run.needs, size, all) }
  }

  found
}

proof fn first_item_can_move(clause: Clause, item: Type, run: Run, parts: [Value], position: Int) {
  require is_run_of(run, clause, item), not run.has_tuples, 0 <= position < run.lengths.high
  require 0 < parts.size <= run.lengths.high, is_mix(item, run.needs, parts)
  claim clause.can_hold(:position(position), parts[0])

  padded = parts + range_list(parts.size, run.lengths.high).map(_ => parts[0])
  prove every at, part in parts { identical(padded[at], part) }
  mixes.swapping_keeps_a_mix(item, run.needs, padded, 0, position)
  moved = Value.tuple(mixes.swapped(padded, 0, position))
  prove is_list_of(item, run.lengths, moved)
  prove clause.has(moved) and identical(moved.part(:position(position)), some(parts[0]))
}

// What `gather` finds for a tuple.
pub fn slot_of_list(clause: Clause, position: Size) -> Slot {
  require position < longest_tuple
  proved require clause.base.is_list()
  claim every part: Value? {
    result.has(part) == clause.can_hold(:position(position), part)
  }

  values = of_list(clause, Positions { first: position, last: position })
  shorter = clause.without_shapes([Shape.list(anything(), Lengths { low: position + 1 })])

  Slot { values, is_optional: shorter is not none }
}
