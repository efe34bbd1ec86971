import typesets { NamedType, list, named }
import ./reader { described }

const address = `{city: text, zip: text}`
const line = `{qty: 1.., sku: text}`
const order = "\{bill: {address}, lines: [{line}; 1..=500], ship?: null | {address}}"

fn called(name: Str, description: Str) -> NamedType { named(name, described(description)) }

fn usual_names() -> List<NamedType> { [called("Address", address), called("Line", line)] }

fn shortened(description: Str, names: [NamedType]) -> Text {
  described(description).described_with(names)
}

test "a name replaces a field's type, a list's items and a case of a union" {
  expect shortened(order, usual_names())
    == `{bill: Address, lines: [Line; 1..=500], ship?: null | Address}`
}

test "with no names, or none that fit, it's the ordinary description" {
  expect shortened(order, []) == order
  expect shortened(order, [called("Flag", "bool"), called("Place", `{city: text}`)]) == order
}

test "the outer part wins, even if its name is last" {
  names = usual_names() + [called("Order", order)]
  expect shortened(order, names) == "Order"
  expect list(described(order)).described_with(names) == "[Order]"
}

test "names are used on both sides of an except" {
  left = described(`[{qty: 0.., sku: text}]`).difference(list(described(line)))
  expect left.described_with(usual_names()) == `[{qty: 0.., sku: text}] except [Line]`
  expect described(address).complement().described_with(usual_names()) == "any except Address"
  expect shortened("\{...} except {address}", usual_names() + [called("Record", `{...}`)])
    == "Record except Address"
}

test "a name fits by its values, however they were written" {
  expect shortened(`{a: [bool; 2], b: (bool, true)}`, [called("Pair", "(bool, bool)")])
    == `{a: Pair, b: (bool, true)}`
  expect shortened(`{city: text, zip: text, ...}`, usual_names()) == `{city: text, zip: text, ...}`
  expect shortened(`[any except {...}]`, [called("Flat", "null | bool | int | text | [any]")])
    == "[Flat]"
}

test "the first name wins, and lengths and a union's scalars stay as they are" {
  names = [called("Stars", "1..=5"), called("Level", "1..=5")]
  expect shortened(`{a: 1..=5, b: [1..=5; 1..=5], c: null | 1..=5}`, names)
    == `{a: Stars, b: [Stars; 1..=5], c: null | 1..=5}`
}

test "named records that print as one lose their names" {
  (a, b) = (`{kind: "a"}`, `{kind: "b"}`)
  expect shortened("{a} | {b}", [called("A", a), called("B", b)]) == `{kind: "a" | "b"}`
}

test "nothing but a part is replaced" {
  (description, piece) = each(
    ("any except null", "any"),
    ("any except null", "null"),
    ("int except 0", "int"),
    ("any except (() | (1,))", "() | (1,)"),
    ("null | ([0..=1] except [0])", "[0..=1] except [0]"),
    (`{a: "a" | "b"}`, `"a"`),
  )

  expect shortened(description, [called("Piece", piece)]) == description
}

test "types that allow nothing, everything or the empty tuple can be named" {
  names = [called("None", "never"), called("All", "any"), called("Unit", "[never]")]
  expect shortened(`{a?: never, b: any, c: null | [int; 0], d?: any, ...}`, names)
    == `{a?: None, b: All, c: null | Unit, ...}`
}

test "a name that can't be used is passed over" {
  spaced = called("Home Address", address)
  expect shortened(address, [spaced]) == address
  expect shortened(address, [spaced, called("home_2", address)]) == "home_2"
  expect shortened("({address}, text)", [called("text", address)]) == "({address}, text)"
}

test "one name never stands for two types" {
  names = [called("Id", "int"), called("Id", "text")]
  expect shortened("(int, text)", names) == "(Id, text)"
  expect shortened("text", names) == "text"
}
