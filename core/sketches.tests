import ../typesets { any_text, boolean, integer, list, range, text, tuple, union_of }
import ./memo { Answers, Memo }

with Memo = Answers {}

// Several of these allow the same values, and are written differently. None leaves a field unnamed.
fn ways_to_write_a_field() -> List<Slot?> {
  codes = List.filled_by(most_literals_hashed + 1, n => text("code {n}"))
  cases = [tuple([integer(1)]), list(any_text(), 2)]
  types = [
    union_of(codes),
    union_of(codes.reversed()),
    union_of(codes[1..]),
    union_of(codes[1..].reversed()),
    union_of(cases),
    union_of(cases.reversed()),
    range(0, 1),
    integer(1).union(integer(0)),
  ]

  var ways: List<Slot?> = [none, absent(), unrestricted()]
  for values in types { ways.push(Slot { values }) }
  ways
}

fn record(fields: [(Text, Slot?)], is_open: Bool) -> Shape {
  Shape.record(Map.of_pairs(fields.filter_map(((name, slot)) => (name, try slot))), is_open)
}

test "it never rules out two records that can be merged" {
  (ways, is_open) = (ways_to_write_a_field(), each(false, true))
  (yes, no) = (Slot { values: boolean(true) }, Slot { values: boolean(false) })
  for first in ways {
    for second in ways {
      a = record([("x", first), ("y", yes)], is_open)
      for y in [yes, no] {
        b = record([("y", y), ("x", second)], is_open)
        expect a.merged_with(b) is none or Sketch.of(a).may_merge_with(Sketch.of(b))
      }
    }
  }
}

test "it rules out wide tuples that differ in any two parts" {
  items = List.filled(12, integer(0))
  (first, second) = (each(0..items.size), each(0..items.size))
  var changed = copy items
  changed[first] = integer(1)
  changed[second] = integer(1)
  (a, b) = (Sketch.of(Shape.tuple(items)), Sketch.of(Shape.tuple(changed)))
  expect a.may_merge_with(b) == (first == second)
}
