import typesets {
  Value, any_boolean, any_integer, any_text, anything, boolean, integer, nothing, null, range, text,
  union_of,
}

test "literals and ranges allow just their own values" {
  expect null().allows(:null) and not null().allows(:boolean(false))
  expect integer(1).allows(:integer(1)) and not integer(1).allows(:text("1"))
  expect range(1, 3).allows(:integer(each(1, 2, 3)))
  expect not range(1, 3).allows(:integer(each(0, 4)))
  expect range(3, 1).is_empty()
}

test "types that allow the same scalars are equivalent" {
  expect boolean(true).union(boolean(false)).is_equivalent_to(any_boolean())
  expect union_of([integer(3), integer(1), integer(2)]).is_equivalent_to(range(1, 3))
  expect range(high: 0).union(range(1)).is_equivalent_to(any_integer())
  expect any_text().difference(text("a")).union(text("a")).is_equivalent_to(any_text())
  expect null().union(null().complement()).is_equivalent_to(anything())
  expect union_of([]).is_equivalent_to(nothing())
  expect not range(1, 3).is_equivalent_to(range(1, 4))
}

test "a failed inclusion comes with a value" {
  expect range(1, 9).example_outside(range(0, 9)) is none
  expect range(1, 9).example_outside(range(0, 8)) == Value.integer(9)
  expect any_text().example_outside(text("")) == Value.text("other")
  expect any_integer().example_outside(range(Int.min_value() + 1)) == Value.integer(Int.min_value())
}

test "there's more to anything than the scalars" {
  scalars = union_of([null(), any_boolean(), any_integer(), any_text()])
  expect anything().example_outside(scalars) == Value.tuple([])
}
