const lowest = Int.min_value()
const highest = Int.max_value()

// Few enough ends that ranges often touch, with those at which arithmetic could overflow.
const points = [lowest, lowest + 1, -2, -1, 0, 1, 2, 3, highest - 1, highest]

type Point = Int where 0 <= it < 10

fn set_of(ends: [(Point, Point)]) -> Integers {
  var set = Integers.empty()
  for (low, high) in ends { set = set.union(Integers.between(points[low], points[high])) }
  set
}

test "the operations follow logic" (first: List<(Point, Point)>, second: List<(Point, Point)>) {
  a = set_of(first)
  b = set_of(second)
  expect a.is_within(b) == a.difference(b).ranges.is_empty()
  expect a.overlaps(b) == not a.intersection(b).ranges.is_empty()
  for at, number in points {
    is_in_a = first.any(((low, high)) => low <= at <= high)
    is_in_b = second.any(((low, high)) => low <= at <= high)
    expect a.allows(number) == is_in_a
    expect a.complement().allows(number) == not is_in_a
    expect a.intersection(b).allows(number) == (is_in_a and is_in_b)
    expect a.difference(b).allows(number) == (is_in_a and not is_in_b)
  }
}

test "ranges that touch become one" {
  expect Integers.between(4, 6).union(Integers.between(1, 3)) == Integers.between(1, 6)
  expect Integers.between(lowest, highest).complement() == Integers.empty()
}

test "the example is the member nearest to zero" {
  expect Integers.between(-5, 5).example() == 0
  expect Integers.between(-9, -2).union(Integers.between(3, 4)).example() == -2
  expect Integers.between(lowest, lowest).example() == lowest
  expect Integers.between(1, 0).example() is none
}
