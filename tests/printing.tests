import typesets { Value, any_integer, literal, range }
import ./model { Drawer }
import ./reader { read_description }

fn simplified(description: Str) -> Text { "{read_description(description).build()}" }

test "a description that's already simple prints as it was written" {
  description = each(
    "never",
    "any",
    `null | bool | ..=-1 | 3 | 5..=9 | "a" | "b"`,
    "false | 10..",
    "-9223372036854775808",
    "9223372036854775807",
    "int except (0 | 5..=9)",
    `true | (text except "a")`,
    "any except null",
    "any except (int except 0)",
    "() | (int, (1 | 3,))",
    `{}`,
    `{...}`,
    `{a: int, "b c"?: null | text}`,
    `{a?: never, ...}`,
    `{a: int, ...} except {a: int}`,
  )

  expect simplified(description) == description
}

const lowest = Int.min_value()
const highest = Int.max_value()
const inner_ends = [lowest + 1, -(1 << 32), -1_000_001, -1, 0, 1, 1_000_001, 1 << 53, highest - 1]

test "a range leaves out an end only if no integer is past it" {
  (low, high) = (each(inner_ends), each(inner_ends))
  expect "{range(low)}" == "{low}.."
  expect "{range(high: high)}" == "..={high}"
  if low < high {
    expect "{range(low, high)}" == "{low}..={high}"
    expect "{any_integer().difference(range(low, high))}" == "int except {low}..={high}"
  }
}

test "scalars are joined and put in order" {
  expect simplified(`"b" | 4..=6 | true | 1..=3 | "a" | false | 2`) == `bool | 1..=6 | "a" | "b"`
  expect simplified("..=0 | 1..") == "int"
  expect simplified("1..=9 except 5") == "1..=4 | 6..=9"
}

test "what's empty or allows everything says so" {
  expect simplified("(1, 1 except 1)") == "never"
  expect simplified("(any except (int, int)) | (any, any)") == "any"
}

test "shapes that are covered or alike are joined" {
  expect simplified(`{a: 1, b: 2} | {a: int, ...}`) == `{a: int, ...}`
  expect simplified(`{kind: "a", n: int} | {kind: "b", n: int}`) == `{kind: "a" | "b", n: int}`
  expect simplified(`{a: 1} | {a: 1, b: 2}`) == `{a: 1, b?: 2}`
}

test "what's left is listed, when that's no longer than what was taken away" {
  expect simplified("(bool, bool) except (true, true)") == "(false, bool) | (true, false)"
  expect simplified("(1..=3, 1..=3) except ((1, 1) | (2, 2) | (3, 3))")
    == "(1, 2..=3) | (2, 1 | 3) | (3, 1..=2)"
  expect simplified("(bool, bool, bool) except (true, true, true)")
    == "(bool, bool, bool) except (true, true, true)"
  expect simplified("(bool, (int, int)) except (true, (0, 0))")
    == "(bool, (int, int)) except (true, (0, 0))"
}

test "an exception that's given back, or that others cover, is dropped" {
  expect simplified(`({...} except {}) | {}`) == `{...}`
  expect simplified("((int, int, int) except (0, 0, 0)) | (0, 0, 0)") == "(int, int, int)"
  expect simplified("((int, int, int) except (0, 0, 0)) except (0..=1, 0..=1, 0)")
    == "(int, int, int) except (0..=1, 0..=1, 0)"
}

test "a shape that others cover between them is dropped" {
  expect simplified("(1..=2, 0) | (0..=1, 0..=1) | (2..=3, -1..=0)")
    == "(0..=1, 0..=1) | (2..=3, -1..=0)"
}

test "fields that say nothing are left out" {
  expect simplified(`{a: int, b?: never}`) == `{a: int}`
  expect simplified(`{a: int, ...} | {a?: any except int, ...}`) == `{...}`
}

test "a value prints as its own type does, and reads back" (value: Value) {
  expect "{literal(value)}" == "{value}"
  expect read_description("{value}").build().example() == value
}

test "a description means the same set as its type" (seed: u32) {
  var drawer = Drawer(seed)
  written = drawer.draw(operators: 4)
  built = written.build()
  described = read_description("{built}")
  expect described.build().is_equivalent_to(built)
  expect drawer.vocabulary.sample_values()
    .all(value => described.allows(value) == written.allows(value))
}
