import ../support/fixtures { block }
import ../typesets { Type }
import ./memo { Answers, Memo }

with Memo = Answers {}

fn clause_of(plain: Type) -> Clause { plain.members.clauses[0] }

fn is_just(clauses: [Clause], expected: Clause) -> Bool {
  clauses is [only] and only.without(expected).is_empty() and expected.without(only).is_empty()
}

test "a clause that another covers is dropped, whichever comes first" {
  (small, large) = (clause_of(block(2, 3, 2, 3)), clause_of(block(0, 9, 0, 9)))
  expect is_just(union([small], [large]), large) and is_just(union([large], [small]), large)
}

test "one merge can lead to another" {
  corners = [(0, 0), (1, 1), (0, 1), (1, 0)].map(((x, y)) => clause_of(block(x, x, y, y)))
  expect union([], corners[..2]).size == 2
  expect is_just(union([], corners), clause_of(block(0, 1, 0, 1)))
}

test "intersecting a union with itself again and again doesn't grow it" {
  overlapping = [block(0, 5, 0, 5), block(3, 9, 3, 9)].map(clause_of)
  var clauses = difference(overlapping, [clause_of(block(4, 4, 4, 4))])
  for _ in 0..20 { clauses = intersection(clauses, clauses) }
  expect clauses.size == 2 and clauses.all(clause => clause.exceptions.size == 1)
}
