// Decides whether tuples of one length are kept as a tuple or as a list. `(int, int)` and
// `[int; 2]` have the same values, but only a list merges with other lengths, so that a run of them
// prints as one list. This is the whole rule:
//
// 1. Tuples alone never become a list.
// 2. In a union, a tuple with no exceptions becomes a list if the union has a list of just its
//    items, whatever that list's lengths. So `(int, int) | [int; 4..]` has `[int; 2]`.
// 3. In an intersection, a list stays a list if a tuple only limits its length. So `[int]` and
//    `(any, any)` give `[int; 2]`, but `[int]` and `(any, 0)` give `(int, 0)`.
// 4. Despite 3, a type that has no list and loses nothing stays as it is, so `[int]` and
//    `() | (int,)` give `() | (int,)`. In a difference, so does a tuple that a list has all of.
// 5. When a union is printed, a list takes in the lengths next to it that the other cases fill
//    between them, and replaces those cases. joins.stet does that, since it costs too much to do
//    after every operation.
//
// `()` is a list of every type, so 2 and 3 leave it a tuple, and only 5 takes it in.
// Items are compared by meaning, so how their types were built makes no difference.

import ../typesets { Type }
import ./clauses { Clause, in_any }
import ./depths
import ./lengths { Lengths }
import ./members { Members }
import ./shapes { Shape }
import ./unions { are_plain }
import ./values { Value }

// Point 2, for a clause that's about to join a union. Either it or the union's tuples may change.
// Then they can merge, and the tuple stays a list if the other's lengths are taken away.
pub fn with_tuples_as_lists(edit clauses: List<Clause>, clause: Clause) -> Clause {
  decreases (max(depths.of_clauses(clauses), clause.depth()), 7)
  spec deepest = max(depths.of_clauses(old clauses), clause.depth())
  claim max(depths.of_clauses(clauses), result.depth()) <= deepest
    and clauses.size == old clauses.size
  claim every value: Value {
    in_any(clauses, value) == in_any(old clauses, value) and result.has(value) == clause.has(value)
  }

  claim if are_plain(old clauses) { are_plain(clauses) }
  claim if clause.exceptions.is_empty() { result.exceptions.is_empty() }

  if clause.base.outline.lengths() is none { return clause }
  for at in 0..clauses.size {
    if as_list_like(clause, clauses[at]) is some(list) { return list }
    if as_list_like(clauses[at], clause) is some(list) { clauses[at] = list }
  }

  clause
}

// Rewrites a plain tuple as a list, if it has the items of another clause's list.
fn as_list_like(clause: Clause, other: Clause) -> Clause? {
  decreases (max(clause.depth(), other.depth()), 4)
  claim if result is some(list) {
    list.exceptions.is_empty()
      and list.depth() <= other.depth()
      and every value: Value { list.has(value) == clause.has(value) }
  }

  if not clause.exceptions.is_empty() { return none }
  Clause.around(try as_list_of(clause.base, (try other.base.item).value), clause.example)
}

// Rewrites a tuple as a list, if each of its items has just this type's values.
fn as_list_of(shape: Shape, item: Type) -> Shape? {
  decreases (max(shape.depth(), item.depth() + 1), 0, 1)
  claim if result is some(list) {
    list.depth() <= item.depth() + 1 and every value: Value { list.has(value) == shape.has(value) }
  }

  if shape.outline is not :tuple(_) { return none }
  any_length = Shape.list(item, Lengths {})
  if is_tuple_within(shape, any_length) { cut_to_length(any_length, shape) } else { none }
}

// Point 3. Returns the intersection as a list, or none if the tuple limits more than its length.
pub fn cut_to_length(list: Shape, tuple: Shape) -> Shape? {
  decreases (max(list.depth(), tuple.depth()), 0, 0)
  claim if result is some(common) {
    common.depth() <= list.depth()
      and every value: Value { common.has(value) == (list.has(value) and tuple.has(value)) }
  }

  (item, lengths) = try list.as_list()
  :tuple(size) = tuple.outline else return none
  if size == 0 or not lengths.allows(size) { return none }
  for at in 0..size {
    invariant every done in 0..at {
      every part: Value {
        if item.has(part) { tuple.admits(:position(done), part) }
      }
    }

    if not item.is_subset_sharing_memo(tuple.slot(:position(at)).values) { return none }
  }

  proof tuple.allows_by_part()
  Shape.list(item, Lengths.only(size))
}

// Point 4, for two types whose intersection is `common`. It returns one that has no list and lost
// nothing, as Type.work_out_intersection does when that's plain from the start.
pub fn keeping_tuples(a: Members, b: Members, take common: Members) -> Members {
  decreases (max(max(a.depth(), b.depth()), common.depth()), 12, 4)
  claim result.depth() <= max(max(a.depth(), b.depth()), (old common).depth())
  claim if every value: Value { (old common).has(value) == (a.has(value) and b.has(value)) } {
    every value: Value { result.has(value) == (old common).has(value) }
  }

  if not common.has_list() { return common }
  if not a.has_list() and a.example_outside(common) is none { return a }
  if not b.has_list() and b.example_outside(common) is none { return b }
  common
}

// Point 4, for the intersections that a difference makes. A tuple stays if a list has all of it.
pub fn narrowed(shape: Shape, other: Shape) -> Shape? {
  decreases (max(shape.depth(), other.depth()), 0, 2)
  claim if result is some(common) { common.depth() <= max(shape.depth(), other.depth()) }
  claim every value: Value {
    (shape.has(value) and other.has(value)) == (result is some(common) and common.has(value))
  }

  if is_tuple_within(shape, other) { shape } else { shape.intersection(other) }
}

fn is_tuple_within(shape: Shape, list: Shape) -> Bool {
  decreases (max(shape.depth(), list.depth()), 0, 0)
  claim if result {
    every value: Value {
      if shape.has(value) { list.has(value) }
    }
  }

  :tuple(size) = shape.outline else return false
  (item, lengths) = list.as_list() else return false
  if not lengths.allows(size) { return false }
  for _, slot in shape.slots.value {
    if not slot.values.is_subset_sharing_memo(item) { return false }
  }

  true
}
