// Times the built package on unions that are nested 50 deep, with their cases in either order. See
// support/timing.stet.

import typesets {
  Type, Value, any_integer, any_text, anything, closed_record, list, named, open_record, optional,
  range, required, tuple,
}
import ../support/timing { check }

type Order = as_written | reversed

fn main() {
  for order in Order.all {
    check("lists_beside_pairs, {order}", 2s, () => lists_beside_pairs(order))
    check("closed_beside_open, {order}", 2s, () => closed_beside_open(order))
    check("compared_lists, {order}", 2s, () => {
      compared_lists(:lists, order) and compared_lists(:short_lists, order)
    })

    check("named_lists, {order}", 2s, () => named_lists(order))
    check("overlapping_records, {order}", 2s, () => overlapping_records(order))
    check("either_field, {order}", 2s, () => either_field(order))
    check("repeated_levels, {order}", 2s, () => repeated_levels(order))
    check("untagged_cases, {order}", 2s, () => untagged_cases(order))
  }
}

type Level = lists | short_lists | pairs | closed | overlap | either | loose | untagged

fn Level.cases(self, below: Type, leaf: Type) -> (Type, Type) {
  match self {
    :lists => (list(any_text(), greatest: 1), list(below))
    :short_lists => (list(any_text()), list(below, greatest: 1))
    :pairs => (tuple([anything(), anything()]), list(closed_record([required("c", below)])))
    :closed =>
      (having("c", counted(below)), closed_record([required("c", having("c", anything()))]))
    :overlap => (having("b", below), counted(having("a", any_text())))
    :either => (open_record([optional("c", below)]), having("a", leaf))
    :untagged => (having("c", below), having("a", leaf).union(open_record([optional("b", leaf)])))
    :loose => (having("c", below), open_record([optional("a", leaf)]))
  }
}

fn having(name: Str, allowed: Type) -> Type { open_record([required(name, allowed)]) }

fn counted(body: Type) -> Type {
  open_record([required("b", body), required("c", any_integer())])
}

fn nested(level: Level, order: Order, leaf: Type, depth: Int = 50) -> Type {
  var below = leaf
  for _ in 0..depth {
    (first, second) = level.cases(below, leaf)
    below = if order is :as_written { first.union(second) } else { second.union(first) }
  }

  below
}

fn lists_beside_pairs(order: Order) -> Bool {
  both = nested(:pairs, order, range(0, 5)).intersection(nested(:pairs, order, range(3, 9)))
  "{both}" == "{nested(:pairs, order, range(3, 5))}"
}

fn closed_beside_open(order: Order) -> Bool {
  left = nested(:closed, order, range(0, 5)).difference(nested(:closed, order, range(3, 9)))
  "{left}".contains("0..=2")
}

fn compared_lists(level: Level, order: Order) -> Bool {
  (wide, narrow) = (nested(level, order, any_integer()), nested(level, order, range(0)))
  value = wide.example_outside(narrow) else return false
  wide.allows(value)
    and not narrow.allows(value)
    and not wide.is_subset_of(narrow)
    and not wide.is_equivalent_to(narrow)
    and narrow.is_subset_of(wide)
}

fn named_lists(order: Order) -> Bool {
  names = [named("Inner", nested(:lists, order, any_integer(), depth: 49))]
  nested(:lists, order, any_integer()).described_with(names) == "[Inner] | [text; ..=1]"
}

fn overlapping_records(order: Order) -> Bool {
  left = nested(:overlap, order, any_integer()).difference(nested(:overlap, order, range(0)))
  "{left}".size <= 2_600 and left.allows(buried(-1)) and not left.allows(buried(0))
}

fn buried(number: Int) -> Value {
  var value = Value.integer(number)
  for _ in 0..50 { value = :record(Map.of_pairs([("b", value)])) }
  value
}

fn either_field(order: Order) -> Bool {
  both = nested(:either, order, range(0, 5)).intersection(nested(:either, order, range(3, 9)))
  "{both}".size <= 76_000 and both.allows(beside_null(4)) and not both.allows(beside_null(9))
}

// Here the second case allows the first one's example, so they're harder to tell apart.
fn repeated_levels(order: Order) -> Bool {
  both = nested(:loose, order, range(0, 5)).intersection(nested(:loose, order, range(3, 9)))
  "{both}".count("3..=5") == 51
}

fn untagged_cases(order: Order) -> Bool {
  both = nested(:untagged, order, range(0, 5)).intersection(nested(:untagged, order, range(3, 9)))
  "{both}".count("3..=5") == 101
}

fn beside_null(number: Int) -> Value {
  :record(Map.of_pairs([("a", Value.integer(number)), ("c", Value.null)]))
}
