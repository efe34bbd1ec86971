import typesets {
  Type, Value, any_boolean, any_integer, any_text, anything, boolean, closed_record, integer,
  literal, nothing, null, open_record, optional, range, required, text, tuple, union_of,
}
import ../support/fixtures { outside }
import ./model { non_tuples }
import ./vocabulary { Vocabulary }

test "a tuple of unions is a union of tuples" {
  (a, b) = (integer(1), text("b"))
  pairs = [tuple([a, a]), tuple([a, b]), tuple([b, a]), tuple([b, b])]
  expect tuple([a.union(b), a.union(b)]).is_equivalent_to(union_of(pairs))
  expect outside(tuple([a.union(b), a.union(b)]), union_of(pairs[..3])) == `("b", "b")`
}

test "a tuple or a record with an impossible part is empty" {
  expect tuple([any_integer(), range(1, 2).intersection(range(3, 4))]).is_empty()
  expect open_record([required("a", tuple([nothing()]))]).is_empty()
  expect closed_record([optional("a", nothing())]).is_equivalent_to(closed_record([]))
}

test "a closed record is inside the open one, and not the other way around" {
  fields = [required("id", any_integer())]
  expect closed_record(fields).is_subset_of(open_record(fields))
  expect outside(open_record(fields), closed_record(fields)) == `{id: 0, other: null}`
}

test "an absent field isn't a null one" {
  maybe = closed_record([optional("a", any_integer())])
  nullable = closed_record([required("a", any_integer().union(null()))])
  expect outside(maybe, nullable) == `{}`
  expect outside(nullable, maybe) == `{a: null}`
  expect maybe.is_equivalent_to(closed_record([]).union(closed_record([required("a", range())])))
}

test "a field that's listed twice has to pass both rules" {
  twice = closed_record([optional("a", range(1, 5)), required("a", range(4, 9))])
  expect twice.is_equivalent_to(closed_record([required("a", range(4, 5))]))
}

test "what an exception took away can be found again" {
  flags = tuple([any_boolean(), any_boolean()])
  both = tuple([boolean(true), boolean(true)])
  expect flags.difference(flags.difference(both)).is_equivalent_to(both)
  expect flags.difference(both).intersection(both).is_empty()
}

test "no list of tuples covers every size" {
  short = [tuple([]), tuple([anything()]), tuple([anything(), anything(), anything()])]
  expect outside(anything(), non_tuples().build().union(union_of(short))) == "(null, null)"
}

test "a literal allows its value and no other" (value: Value, other: Value) {
  expect literal(value).example() == value
  expect literal(value).allows(value)
  expect literal(value).allows(other) == (other == value)
}

test "a literal rejects the values that differ from it in one part" {
  values = Vocabulary.plain().sample_values()
  for value in values {
    only = literal(value)
    expect values.all(other => only.allows(other) == (other == value))
  }
}

test "a literal allows its fields in any order" {
  fields: List<(Text, Value)> = [("a", :null), ("b", :integer(1))]
  expect literal(:record(Map.of_pairs(fields))).allows(:record(Map.of_pairs(fields.reversed())))
}
