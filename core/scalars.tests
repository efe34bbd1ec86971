test "taking examples away, one kind at a time, leaves nothing" {
  var left = Scalars {}.complement()
  expect not left.allows(:tuple([])) and not left.allows(:record(Map()))

  kinds: List<(Value, Scalars)> = [
    (:null, Scalars { has_null: true }),
    (:boolean(false), Scalars { has_false: true }),
    (:boolean(true), Scalars { has_true: true }),
    (:integer(0), Scalars { integers: Integers.empty().complement() }),
    (:text(""), Scalars { texts: Texts.empty().complement() }),
  ]

  for (example, kind) in kinds {
    expect left.example() == example and left.intersection(kind) == kind
    left = left.difference(kind)
    expect not left.allows(example) and left.union(kind).allows(example)
  }

  expect left.is_empty() and left.example() is none
}
