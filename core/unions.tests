import ../typesets { range }
import ./memo { Answers, Memo }
import ./shapes { Shape }

with Memo = Answers {}

fn block(left: Int, right: Int, top: Int, bottom: Int) -> Clause {
  Clause.of(Shape.tuple([range(left, right), range(top, bottom)]), []) else panic("it's empty")
}

fn is_just(clauses: [Clause], expected: Clause) -> Bool {
  clauses is [only] and only.without(expected).is_empty() and expected.without(only).is_empty()
}

test "a clause that another covers is dropped, whichever comes first" {
  (small, large) = (block(2, 3, 2, 3), block(0, 9, 0, 9))
  expect is_just(union([small], [large]), large) and is_just(union([large], [small]), large)
}

test "one merge can lead to another" {
  corners = [block(0, 0, 0, 0), block(1, 1, 1, 1), block(0, 0, 1, 1), block(1, 1, 0, 0)]
  expect union([], corners[..2]).size == 2
  expect is_just(union([], corners), block(0, 1, 0, 1))
}

test "intersecting a union with itself again and again doesn't grow it" {
  var clauses = difference([block(0, 5, 0, 5), block(3, 9, 3, 9)], [block(4, 4, 4, 4)])
  for _ in 0..20 { clauses = intersection(clauses, clauses) }
  expect clauses.size == 2 and clauses.all(clause => clause.exceptions.size == 1)
}
