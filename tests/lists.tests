import typesets { InvalidLimit, Type, Value, any_integer, anything, list, range }
import ../support/fixtures { outside }
import ./model { non_tuples }
import ./reader { described }

fn value(description: Str) -> Value { described(description).example() else panic("it's empty") }

fn counterexample(a: Str, b: Str) -> Text? { outside(described(a), described(b)) }

test "a list allows the tuples of its lengths whose items are all allowed" {
  digits = list(range(1, 9), 1, 3)
  expect "{digits}" == "[1..=9; 1..=3]"
  expect digits.allows(value(each("(1,)", "(9, 9, 9)")))
  expect not digits.allows(value(each("()", "(1, 2, 3, 4)", "(1, 0)", "1", `{}`)))
}

test "a limit is refused unless it's from 0 to 100,000" {
  bad = each(-1, 100_001, Int.min_value(), Int.max_value())
  expect list(any_integer(), bad) fails InvalidLimit { .. }
  expect list(any_integer(), bad, 2) fails InvalidLimit { .. }
  expect list(any_integer(), greatest: bad) fails InvalidLimit { .. }

  good = each(0, 100_000)
  expect not list(any_integer(), good, good).is_empty()
}

test "a refusal says which limit was wrong" {
  message = ("{list(any_integer(), 5, 100_001)}") catch refusal { "{refusal}" }
  expect message == "a limit on a list's length has to be from 0 to 100000, and not 100001"
}

test "lists and tuples overlap" {
  expect described("[bool; 2]").is_equivalent_to(described("(bool, bool)"))
  expect described("[never]").is_equivalent_to(described("()"))
  expect described("[int]").intersection(described("[text]")).is_equivalent_to(described("()"))
  expect described(each("[never; 1..]", "[int; 3..=2]")).is_empty()
}

test "a list of a union isn't a union of lists, unless it's too short to mix them" {
  expect counterexample("[int | text]", "[int] | [text]") == `("", 0)`
  expect counterexample("[1..=3; ..=2]", "[1..=2] | [2..=3] | [1 | 3]") is none
  expect counterexample("[1..=3; ..=3]", "[2..=3] | [1 | 3] | [1..=2]") == "(1, 2, 3)"
}

test "a narrower item is found in a long list, and in a field" {
  expect counterexample(
    `{lines: [{qty: 0.., sku: text}; 1..=500]}`,
    `{lines: [{qty: 1.., sku: text}; 1..=500]}`,
  ) == `{lines: ({qty: 0, sku: ""},)}`

  expect counterexample("[int; ..=500]", "[1..; ..=100]") == "(0,)"
}

fn with_non_tuples(description: Str) -> Type { non_tuples().build().union(described(description)) }

test "with lists, a union can have every value" {
  all = with_non_tuples(each("[any]", "() | [any; 1..]", "[int] | ([any] except [int])"))
  expect all.is_equivalent_to(anything()) and "{all}" == "any"
  expect all.complement().is_empty() and "{all.complement()}" == "never"
  expect list(all.complement(), 1).is_empty()
}

test "a complement has just the lengths, or the records, that are missing" {
  long = with_non_tuples("[any; ..=2]").complement()
  expect long.is_equivalent_to(described("[any; 3..]"))
  expect long.example() == value("(null, null, null)")
  expect counterexample("any", "null | bool | int | text | [any]") == `{}`
}

fn item_at(allowed: Type, position: Size) -> Text {
  slot = allowed.item(position)
  if slot.is_optional { "{slot.values}, or absent" } else { "{slot.values}" }
}

test "a list's item can be absent only past its least length" {
  numbers = described("[int; 2..=100000]")
  expect item_at(numbers, 1) == "int"
  expect item_at(numbers, each(2, 99_999)) == "int, or absent"
  expect item_at(numbers, each(100_000, 1 << 50)) == "never, or absent"
  expect item_at(described("[int]"), each(100_000, 1 << 50)) == "int, or absent"
  expect numbers.field("a").is_optional and numbers.field("a").values.is_empty()
}

test "an exception only narrows an item if no other item can get past it" {
  expect item_at(described("[0..=1] except [0]"), 0) == "0..=1"
  expect item_at(described("[0..=1; ..=1] except [0]"), 0) == "1"
  expect item_at(described("[0..=1; ..=2] except (any, 0)"), 1) == "1, or absent"
}

test "a complement's items and fields go by the lists that it lacks" {
  long = with_non_tuples("[any; ..=2]").complement()
  expect item_at(long, 2) == "any" and item_at(long, 3) == "any, or absent"
  expect item_at(described("any except ([any] except [int])"), 7) == "int, or absent"

  records = described(`any except (null | bool | int | text | [any] | {a?: int, ...})`)
  expect not records.field("a").is_optional and "{records.field("a").values}" == "any except int"
  expect item_at(records, 0) == "never, or absent"
}

fn item_type(description: Str) -> Text { "{described(description).item_type()}" }

test "an item type has what a loop over any of the tuples can see" {
  expect item_type("(int, text) | [null] | true") == "null | int | text"
  expect item_type(each("() | int", `{a: [int]}`, "[int; 0]", "any except [any]")) == "never"
  expect item_type("[0..=1] except [0]") == "0..=1"
  expect item_type("[0..=1; ..=1] except [0]") == "1"
  expect item_type("[0..=2; ..=2] except ([0 | 2] | [1..=2])") == "0..=1"
  expect item_type("(0..=2, 0..=2) except [0..=1]") == "0..=2"
  expect item_type(each("any", "any except [int]")) == "any"
  expect item_type("[[int; 2]]") == "[int; 2]"
}
