// Small types that could take an operation exponential time. A test that does runs out of time.

import typesets {
  Type, any_integer, any_text, integer, list, named, open_record, range, required, tuple, union_of,
}
import ./model { Drawer, Line, Written }

// Types have no recursion, so a recursive schema is unrolled like this.
fn nested_reply(leaf: Type) -> Type {
  var nested = leaf
  for _ in 0..20 {
    nested = union_of([
      open_record([required("inner", nested), required("code", leaf)]),
      open_record([required("link", any_text())]),
      open_record([required("error", any_text()), required("retries", leaf)]),
    ])
  }

  nested
}

test "a nested union is included in itself, and in a wider version" {
  expect nested_reply(each(range(0, 9), range(0, 5))).is_subset_of(nested_reply(range(0, 9)))
}

test "a nested union isn't included in a version that lacks some of its values" {
  expect not nested_reply(range(0, 9)).is_subset_of(nested_reply(each(range(0, 5), range(5, 15))))
}

test "unions of any cases can be nested, and then combined and compared" (seed: u32) {
  level = Level.drawn(seed)
  (a, b) = (level.nested_around(:range(0, 9)), level.nested_around(:range(5, 15)))
  (built_a, built_b) = (a.build(), b.build())
  expect built_a.is_equivalent_to(a.build())
  if built_a.example_outside(built_b) is some(value) {
    expect a.allows(value) and not b.allows(value)
    expect built_a.union(built_b).allows(value) and not built_a.intersection(built_b).allows(value)
  }
}

// A union in which one record holds the next level. The other cases name the same fields.
type Level {
  names: List<Text>,
  neighbor: Written,
  other_cases: List<Written>,
  is_open: Bool,
  is_optional: Bool,
}

fn Level.drawn(seed: u32) -> Level {
  var drawer = Drawer(seed)
  Level {
    names: copy drawer.vocabulary.names,
    neighbor: drawer.draw(operators: 1, depth: 0),
    other_cases: [drawer.draw(operators: 0, depth: 1), drawer.draw(operators: 0, depth: 1)],
    is_open: seed % 2 == 0,
    is_optional: seed % 4 < 2,
  }
}

fn Level.nested_around(self, leaf: Written) -> Written {
  var nested = leaf
  for _ in 0..16 {
    inner = Line { name: @names[0], allowed: nested, is_optional: @is_optional }
    neighbor = Line { name: @names[1], allowed: @neighbor, is_optional: true }
    nested = :record([inner, neighbor], @is_open)
    for other in @other_cases { nested = :either(nested, other) }
  }

  nested
}

// Each case has its own two fields and no tag, so they all overlap.
fn untagged(n: u8, allowed: Type) -> Type {
  open_record([required("a{n}", allowed), required("b{n}", allowed)])
}

fn untagged_cases() -> List<Type> { List.filled_by(20, n => untagged(u8(n), any_integer())) }

test "what's left of a union once exactly one case is ruled out is where two cases meet" {
  cases = untagged_cases()
  others = List.filled_by(cases.size, n => union_of(cases[..n] + cases[n + 1..]))
  exactly_one = union_of(List.filled_by(cases.size, n => cases[n].difference(others[n])))
  several = union_of(List.filled_by(cases.size, n => cases[n].intersection(others[n])))
  expect union_of(cases).difference(exactly_one).is_equivalent_to(several)
}

test "a missing case is found, though every case has an exception" {
  var cases = untagged_cases()
  for n in 0..cases.size { cases[n] = cases[n].difference(untagged(u8(n), integer(0))) }
  expect union_of(cases).example_outside(union_of(cases[1..])) is some(value)
    and cases[0].allows(value)
}

test "unions of any overlapping cases can be compared after one case changes" (seed: u32) {
  var drawer = Drawer(seed)
  var shared = Written.nothing
  for n in 1..24 { shared = :either(shared, drawn_case(edit drawer, u8(n))) }

  before = Written.either(shared, drawn_case(edit drawer, 0))
  after = Written.either(shared, drawn_case(edit drawer, 0))
  if before.build().example_outside(after.build()) is some(value) {
    expect before.allows(value) and not after.allows(value)
  }
}

// An open record less a narrower one. Some have only optional fields, and so allow most records.
fn drawn_case(edit drawer: Drawer, n: u8) -> Written {
  var wide = List<Line>(), narrow = List<Line>()
  for name in ["a{n}", "b{n}"] {
    excepted = drawer.draw(operators: 0, depth: 0)
    more = Written.either(:null, drawer.draw(operators: 0, depth: 0))
    wide.push(Line { name, allowed: :either(excepted, more), is_optional: n % 3 == 1 })
    narrow.push(Line { name, allowed: excepted, is_optional: false })
  }

  :minus(:record(wide, true), :record(narrow, true))
}

test "a tuple that adds a length to a list doesn't double it at each level" {
  var nested = any_integer(), expected = any_integer()
  for _ in 0..40 {
    nested = list(nested, 2).union(tuple([nested]))
    expected = list(expected, 1)
  }

  expect "{nested}" == "{expected}"
}

test "nested unions of any cases can be described with a name that nearly fits" (seed: u32) {
  level = Level.drawn(seed)
  (a, b) = (level.nested_around(:range(0, 9)).build(), level.nested_around(:range(0, 5)).build())
  names = [named("Narrow", b)]
  expect (a.described_with(names) == "Narrow") == a.is_equivalent_to(b)
  expect tuple([b]).described_with(names) == "(Narrow,)"
}
