// Small types that could take an operation exponential time. A test that does runs out of time.

import typesets { Type, any_text, open_record, range, required, union_of }
import ./model { Drawer, Line, Written }

// Types have no recursion, so a recursive schema is unrolled like this.
fn nested_reply(leaf: Type) -> Type {
  var nested = leaf
  for _ in 0..20 {
    nested = union_of([
      open_record([required("inner", nested), required("code", leaf)]),
      open_record([required("link", any_text())]),
      open_record([required("error", any_text()), required("retries", leaf)]),
    ])
  }

  nested
}

test "a nested union is included in itself, and in a wider version" {
  expect nested_reply(each(range(0, 9), range(0, 5))).is_subset_of(nested_reply(range(0, 9)))
}

test "a nested union isn't included in a version that lacks some of its values" {
  expect not nested_reply(range(0, 9)).is_subset_of(nested_reply(each(range(0, 5), range(5, 15))))
}

test "unions of any cases can be nested, and then combined and compared" (seed: u32) {
  var drawer = Drawer(seed)
  level = Level {
    names: copy drawer.vocabulary.names,
    neighbor: drawer.draw(operators: 1, depth: 0),
    other_cases: [drawer.draw(operators: 0, depth: 1), drawer.draw(operators: 0, depth: 1)],
    is_open: seed % 2 == 0,
    is_optional: seed % 4 < 2,
  }

  (a, b) = (level.nested_around(:range(0, 9)), level.nested_around(:range(5, 15)))
  (built_a, built_b) = (a.build(), b.build())
  expect built_a.is_equivalent_to(a.build())
  if built_a.example_outside(built_b) is some(value) {
    expect a.allows(value) and not b.allows(value)
    expect built_a.union(built_b).allows(value) and not built_a.intersection(built_b).allows(value)
  }
}

// A union in which one record holds the next level. The other cases name the same fields.
type Level {
  names: List<Text>,
  neighbor: Written,
  other_cases: List<Written>,
  is_open: Bool,
  is_optional: Bool,
}

fn Level.nested_around(self, leaf: Written) -> Written {
  var nested = leaf
  for _ in 0..16 {
    inner = Line { name: @names[0], allowed: nested, is_optional: @is_optional }
    neighbor = Line { name: @names[1], allowed: @neighbor, is_optional: true }
    nested = :record([inner, neighbor], @is_open)
    for other in @other_cases { nested = :either(nested, other) }
  }

  nested
}
