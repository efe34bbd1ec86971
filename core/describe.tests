import ../typesets { any_integer, nothing, null }
import ./memo { Answers, Memo }

with Memo = Answers {}

fn described(lengths: Lengths, item: Type = any_integer()) -> Text {
  shape_phrase(Shape.list(item, lengths), Glossary.of([])).text
}

test "a list's lengths print as a range does" {
  expect described(Lengths {}) == "[int]"
  expect described(Lengths { low: 1 }) == "[int; 1..]"
  expect described(Lengths { high: 5 }) == "[int; ..=5]"
  expect described(Lengths { low: 2, high: 5 }) == "[int; 2..=5]"
  expect described(Lengths.only(30), null().union(any_integer())) == "[null | int; 30]"
}

test "a list that can have no items prints as the empty tuple" {
  expect described(Lengths.only(0)) == "()" and described(Lengths {}, nothing()) == "()"
}
