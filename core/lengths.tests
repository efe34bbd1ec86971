fn lengths(low: Length, high: Length) -> Lengths { Lengths { low, high } }

test "lengths join unless there's a gap between them" {
  expect lengths(0, 3).union(lengths(each(2, 4), 9)) == lengths(0, 9)
  expect lengths(5, 9).union(lengths(0, 3)) is none
  expect lengths(0, 0).union(Lengths { low: 1 }) == Lengths {}
}

test "lengths that only touch have nothing in common" {
  expect lengths(0, 3).intersection(lengths(3, 9)) == Lengths.only(3)
  expect lengths(0, 3).intersection(lengths(4, 9)) is none
}
