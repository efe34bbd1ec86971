import ../typesets {
  any_integer, any_text, closed_record, list, open_record, optional, range, required, text, tuple,
}

fn near_misses() -> List<Type> {
  number = any_integer()
  [
    number,
    number.complement(),
    range(0),
    text("a"),
    any_text().difference(text("a")),
    tuple([number, range(0)]),
    tuple([range(0), number]),
    list(number),
    list(number, 1),
    list(number).union(list(any_text())),
    list(number).difference(list(any_text())),
    open_record([required("a", number)]),
    open_record([required("b", number)]),
    open_record([optional("a", number)]),
    closed_record([required("a", number)]),
  ]
}

test "types are copies, and share a fingerprint, only if they're written alike" {
  (types, again) = (near_misses(), near_misses())
  (at, other) = (each(0..types.size), each(0..again.size))
  expect are_copies(types[at], again[other]) == (at == other)
  expect (of_type(types[at]).hash == of_type(again[other]).hash) == (at == other)
}

// The order can decide which example is chosen, and how a description is cut into pieces.
test "a copy has its fields and texts in the same order" {
  (a, b) = (required("a", range(0)), required("b", range(0)))
  expect not are_copies(closed_record([a, b]), closed_record([b, a]))
  expect not are_copies(text("x").union(text("y")), text("y").union(text("x")))
}
