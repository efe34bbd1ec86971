import ../typesets { Type, any_boolean, any_integer, boolean, integer }
import ./memo { Answers, Memo }
import ./slots { Slot }

with Memo = Answers {}

fn pair(first: Bool?, second: Bool?) -> Shape { Shape.tuple([truth(first), truth(second)]) }

fn truth(wanted: Bool?) -> Type {
  if wanted is some(it) { boolean(it) } else { any_boolean() }
}

fn record(names: [Text], is_open: Bool = false) -> Shape {
  Shape.record(Map.of(names, name => (name, Slot { values: any_integer() })), is_open)
}

fn example_of(base: Shape, exceptions: [Shape]) -> Text? {
  "{(try Clause.of(base, exceptions)).example.written_out()}"
}

test "exceptions can cover together what none covers alone" {
  corners = [pair(false, false), pair(false, true), pair(true, false), pair(true, true)]
  expect example_of(pair(none, none), corners) is none
  expect example_of(pair(none, none), corners[1..]) == "(false, false)"
  expect example_of(pair(none, none), corners[..3]) == "(true, true)"
  expect example_of(pair(none, none), [corners[0], corners[2], corners[3]]) == "(false, true)"
}

test "an exception that differs in one part only narrows the base" {
  clause = Clause.of(pair(none, none), [pair(true, true), pair(false, none)]) else panic("empty")
  expect clause.exceptions.is_empty()
  expect "{clause.example.written_out()}" == "(true, false)"
}

test "an exception that shares no value with the base is dropped" {
  apart = [Shape.tuple([integer(1), any_boolean()]), Shape.tuple([]), record([], is_open: true)]
  expect Clause.of(pair(none, none), apart)?.exceptions.size == 0
}

test "closed records never cover an open one" {
  open = record(["a"], is_open: true)
  expect example_of(open, [record(["a"])]) == `{a: 0, other: null}`
  expect example_of(open, [record(["a"]), record(["a", "other"])]) == `{a: 0, other2: null}`
  expect example_of(open, [record(["a", "b"])]) == `{a: 0}`
  expect example_of(record(["a"]), [open]) is none
}
