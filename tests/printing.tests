import typesets { Type, Value, any_integer, anything, list, literal, range, tuple }
import ./model { Drawer }
import ./reader { read_description }

fn simplified(description: Str) -> Text { "{read_description(description).build()}" }

test "a description that's already simple prints as it was written" {
  description = each(
    "never",
    "any",
    `null | bool | ..=-1 | 3 | 5..=9 | "a" | "b"`,
    "false | 10..",
    "-9223372036854775808",
    "9223372036854775807",
    "int except (0 | 5..=9)",
    `true | (text except "a")`,
    "any except null",
    "any except (int except 0)",
    "() | (int, (1 | 3,))",
    `{}`,
    `{...}`,
    `{a: int, "b c"?: null | text}`,
    `{a?: never, ...}`,
    `{a: int, ...} except {a: int}`,
    "[[int; 1..]; ..=5]",
    "[int; 1..] | [text]",
    "() | [int; 2..]",
    "[int] except (any, any)",
    "[0..=1] except [0]",
    "() | (int, int) | (int,)",
  )

  expect simplified(description) == description
}

const lowest = Int.min_value()
const highest = Int.max_value()
const inner_ends = [lowest + 1, -(1 << 32), -1_000_001, -1, 0, 1, 1_000_001, 1 << 53, highest - 1]

test "a range leaves out an end only if no integer is past it" {
  (low, high) = (each(inner_ends), each(inner_ends))
  expect "{range(low)}" == "{low}.."
  expect "{range(high: high)}" == "..={high}"
  if low < high {
    expect "{range(low, high)}" == "{low}..={high}"
    expect "{any_integer().difference(range(low, high))}" == "int except {low}..={high}"
  }
}

test "scalars are joined and put in order" {
  expect simplified(`"b" | 4..=6 | true | 1..=3 | "a" | false | 2`) == `bool | 1..=6 | "a" | "b"`
  expect simplified("..=0 | 1..") == "int"
  expect simplified("1..=9 except 5") == "1..=4 | 6..=9"
}

test "what's empty or allows everything says so" {
  expect simplified("(1, 1 except 1)") == "never"
  expect simplified("(any except (int, int)) | (any, any)") == "any"
}

test "shapes that are covered or alike are joined" {
  expect simplified(`{a: 1, b: 2} | {a: int, ...}`) == `{a: int, ...}`
  expect simplified(`{kind: "a", n: int} | {kind: "b", n: int}`) == `{kind: "a" | "b", n: int}`
  expect simplified(`{a: 1} | {a: 1, b: 2}`) == `{a: 1, b?: 2}`
}

test "what's left is listed, when that's no longer than what was taken away" {
  expect simplified("(bool, bool) except (true, true)") == "(false, bool) | (true, false)"
  expect simplified("(1..=3, 1..=3) except ((1, 1) | (2, 2) | (3, 3))")
    == "(1, 2..=3) | (2, 1 | 3) | (3, 1..=2)"
  expect simplified("(bool, bool, bool) except (true, true, true)")
    == "(bool, bool, bool) except (true, true, true)"
  expect simplified("(bool, (int, int)) except (true, (0, 0))")
    == "(bool, (int, int)) except (true, (0, 0))"
}

test "what's left of a pair of two variants is listed" {
  (first, second) = (`{f0: int, kind: "k0"}`, `{f1: int, kind: "k1"}`)
  (event, matching) = ("{first} | {second}", "({first}, {first}) | ({second}, {second})")
  expect simplified("({event}, {event}) except ({matching})")
    == "({first}, {second}) | ({second}, {first})"
}

test "pieces that each repeat a large part are listed if they merge" {
  row = "({List.filled(100, "()").join(", ")})"
  handled = List.filled_by(9, n => "(any, {n}, 1..={n + 1})").join(" | ")
  expect simplified("({row}, 0..=8, 0..=1) except ({handled})") == "({row}, 0..=8, 0)"
}

test "an exception that's given back, or that others cover, is dropped" {
  expect simplified(`({...} except {}) | {}`) == `{...}`
  expect simplified("((int, int, int) except (0, 0, 0)) | (0, 0, 0)") == "(int, int, int)"
  expect simplified("((int, int, int) except (0, 0, 0)) except (0..=1, 0..=1, 0)")
    == "(int, int, int) except (0..=1, 0..=1, 0)"
}

test "a shape that others cover between them is dropped" {
  expect simplified("(1..=2, 0) | (0..=1, 0..=1) | (2..=3, -1..=0)")
    == "(0..=1, 0..=1) | (2..=3, -1..=0)"
}

test "cases that leave one run of lengths print as one list" {
  expect simplified("[int] except (() | (any,))") == "[int; 2..]"
  expect simplified("() | [int; 1..]") == "[int]"
  expect simplified("[text; ..=3] | [text; 4..=9]") == "[text; ..=9]"
  expect simplified("null | (int,) | [int; 3..] | (int, int)") == "null | [int; 1..]"
  expect simplified("[int] except [text]") == "[int; 1..]"
  expect simplified("[int; ..=100000] except [int; ..=99999]") == "[int; 100000]"
  expect simplified("[int] except [int; ..=100000]") == "[int; 100001..]"
  expect simplified(each("[never; 1..]", "[int; 3..=2]")) == "never"
}

test "it may take several cases to add one length or take it away" {
  expect simplified("[bool; 2..] except ((true, any) | (false, any))") == "[bool; 3..]"
  expect simplified("[bool; 3..] | (true, bool) | (bool, true) | (false, false)") == "[bool; 2..]"
  expect simplified("[1..=3] except ([1..=2; ..=2] | [2..=3; ..=2] | [1 | 3; ..=2])")
    == "[1..=3; 3..]"
}

test "a tuple adds its length to a list, however its item was built" {
  item = each("[int]", "([int] except [0]) | [0]")
  expect simplified("([[int]; 4..] | ({item},) | ()) except [[int]; 4..]") == "[[int]; ..=1]"
}

// Prints the result with the two types in each order.
fn both_ways(a: Str, b: Str, combine: fn(Type, Type) -> Type) -> List<Text> {
  (first, second) = (read_description(a).build(), read_description(b).build())
  ["{combine(first, second)}", "{combine(second, first)}"]
}

test "an intersection is a list if the tuple only limits its length, and loses something" {
  (tuples, expected) =
    each(("() | (int,)", "() | (int,)"), ("(any, any)", "[int; 2]"), ("(any, 0)", "(int, 0)"))

  expect both_ways("[int]", tuples, (a, b) => a.intersection(b)) == [expected, expected]
}

test "a tuple in a union becomes a list only beside a list of its own items" {
  (lists, expected) =
    each(("[int; 4..]", "[int; 2] | [int; 4..]"), ("[text; 4..]", "(int, int) | [text; 4..]"))

  expect both_ways(lists, "(int, int)", (a, b) => a.union(b)) == [expected, expected]
}

type Short = Int where 0 <= it <= 5
data LengthCase { is_added: Bool, low: Short, high: Short?, is_tuple: Bool }

test "lengths that come and go in any order print as one list if they're one run" (
  cases: List<LengthCase>,
) {
  // The length 6 stands for all that are longer too.
  var built = list(any_integer(), 2, 4), lengths: List<Int> = [2, 3, 4]
  for case in cases {
    item = if case.is_added { any_integer() } else { anything() }
    high = if case.is_tuple { some(case.low) } else { case.high }
    other = if case.is_tuple {
      tuple(List.filled(case.low, item))
    } else {
      list(item, case.low, high.map(it => Int(it)))
    }

    built = if case.is_added { built.union(other) } else { built.difference(other) }
    lengths = List.filled_by(7, n => Int(n)).filter(n => {
      if case.low <= n <= (high else 6) { case.is_added } else { lengths.has(n) }
    })

    // Once it has no items, there's no list to add to.
    if lengths.all(length => length == 0) { return }
    (first, last) = (lengths[0], lengths[lengths.size - 1])
    if lengths.size == last - first + 1 {
      expect "{built}" == "{list(any_integer(), first, if last < 6 { some(last) } else { none })}"
    }
  }
}

test "fields that say nothing are left out" {
  expect simplified(`{a: int, b?: never}`) == `{a: int}`
  expect simplified(`{a: int, ...} | {a?: any except int, ...}`) == `{...}`
}

test "a value prints as its own type does, and reads back" (value: Value) {
  expect "{literal(value)}" == "{value}"
  expect read_description("{value}").build().example() == value
}

test "a description means the same set as its type" (seed: u32) {
  var drawer = Drawer(seed)
  written = drawer.draw(operators: 4)
  built = written.build()
  described = read_description("{built}")
  expect described.build().is_equivalent_to(built)
  expect drawer.vocabulary.sample_values()
    .all(value => described.allows(value) == written.allows(value))
}
