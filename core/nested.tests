import ../typesets { Type, range, tuple }
import ./memo { Answers, Memo }

with Memo = Answers {}

fn pair(first: Type, second: Type) -> Clause {
  Clause.of(Shape.tuple([first, second]), []) else panic("it's empty")
}

fn boxed(low: Int, high: Int) -> Type { tuple([range(low, high)]) }

fn finding(clause: Clause, others: [Clause]) -> Text {
  match compare(clause, others) {
    :outside(sample) => "{sample.written_out()}"
    :covered => "covered"
    :undecided => "undecided"
  }
}

test "a nested part is only asked about if the others won't do" {
  clause = pair(boxed(0, 1), range(0, 1))
  expect finding(clause, [pair(boxed(0, 0), range(0, 0))]) == "((0,), 1)"
  expect finding(clause, [pair(boxed(0, 0), range(0, 1))]) == "((1,), 0)"
}

test "one value gets past all the clauses that have no other way out" {
  others = [pair(boxed(0, 0), range(0, 5)), pair(boxed(1, 1), range(0, 6))]
  expect finding(pair(boxed(0, 2), range(0, 1)), others) == "((2,), 0)"
  expect finding(pair(boxed(0, 1), range(0, 1)), others) == "covered"
}

test "a poor choice of part leaves the answer to the difference" {
  clause = pair(boxed(0, 1), boxed(0, 1))
  corners = [(0, 0), (1, 0), (1, 1), (0, 1)].map(((x, y)) => pair(boxed(x, x), boxed(y, y)))
  expect finding(clause, corners[..3]) == "undecided" and finding(clause, corners) == "undecided"
  expect unions.example_outside([clause], corners[..3]) is some(sample)
    and "{sample.written_out()}" == "((0,), (1,))"
  expect unions.example_outside([clause], corners) is none
}
