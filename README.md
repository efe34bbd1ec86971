# typesets
This Stet package is for schema tools and editors. It tells you what's left of a type once some cases have been handled, and whether one type fits inside another. If it doesn't fit, you get a value that shows why.

You build types from literals, integer ranges, tuples, lists and records, without recursion, and combine them by union, intersection, difference and complement. Each type stands for the set of values that it allows, so how you wrote it never changes whether it fits.

Add it to your project with `stet add PATH/TO/THIS/FOLDER local/typesets`. This program describes a server's replies, and finds those that a handler misses. Each comment shows what its line prints.

```stet
import local/typesets { any_text, closed_record, integer, named, open_record, range, required }

fn main() {
  ok = closed_record([required("status", integer(200)), required("body", any_text())])
  failed = closed_record([required("status", range(400, 599))])
  reply = ok.union(failed)
  handled = open_record([required("status", range(200, 499))])

  left = reply.difference(handled)
  Console.print("{left}")  // {status: 500..=599}
  Console.print("{reply.field("status").values}")  // 200 | 400..=599

  if reply.example_outside(handled) is some(value) {
    Console.print("not handled: {value}")  // not handled: {status: 500}
  }

  names = [named("Ok", ok), named("ErrorCode", range(400, 599))]
  Console.print(reply.described_with(names))  // Ok | {status: ErrorCode}
}
```
demo/main.stet is a longer program, which checks a handler's cases, a schema's upgrade, and changes to an order's list of lines.

## Building types
A `Value` is `:null`, `:boolean(Bool)`, `:integer(Int)`, `:text(Text)`, `:tuple(List<Value>)` or `:record(Map<Text, Value>)`. A `Type` is a set of those. It never changes, and it's cheap to copy.

| Call | Allows | Prints as |
|-|-|-|
| `nothing()`, `anything()` | No value, or every value | `never`, `any` |
| `null()`, `boolean(true)`, `integer(7)`, `text("a")`, `literal(value)` | That one value | `null`, `true`, `7`, `"a"` |
| `any_boolean()`, `any_integer()`, `any_text()` | Every value of that kind | `bool`, `int`, `text` |
| `range(1, 9)`, `range(1)`, `range(high: 9)` | Those integers, including the ends | `1..=9`, `1..`, `..=9` |
| `tuple([a, b])` | Tuples of just that size | `(a, b)`, `(a,)`, `()` |
| `list(a)`, `list(a, 1)`, `list(a, greatest: 5)`, `list(a, 2, 5)`, `list(a, 30, 30)` | Tuples of those lengths, including the ends, whose items `a` all allows | `[a]`, `[a; 1..]`, `[a; ..=5]`, `[a; 2..=5]`, `[a; 30]` |
| `closed_record([required("x", a), optional("y", b)])` | Records with those fields and no others | `{x: a, y?: b}` |
| `open_record([required("x", a)])` | Records with those fields and any others | `{x: a, ...}` |
| `a.union(b)`, `union_of([a, b])` | What either allows | `a \| b` |
| `a.intersection(b)` | What both allow | What they have in common |
| `a.difference(b)`, `b.complement()` | What `b` rejects, out of `a` or of everything | `a except b`, `any except b` |

A description is simplified, so `1..=9` less `5` prints as `1..=4 | 6..=9`. Where `|` and `except` meet, there are always parentheses. Texts are quoted as in JSON, and so is a field's name unless it's a plain word.

## Lists
A list's values are tuples, so list types and tuple types overlap: `[bool; 2]` is equivalent to `(bool, bool)`, and `[never]` to `()`. A least length above the greatest gives an empty type.

**A limit is from 0 to 100,000,** which is `max_length_limit`. With no greatest length, a list may be longer than that. `list` fails with an `InvalidLimit` for any other limit, so catch that where you read limits from a schema: `list(item, least, greatest) catch refusal { … }`.

When one list type isn't included in another, with no unions or exceptions around them, the counterexample has as few items as it can. When cases only add lengths to a list or take them away, and leave one run of lengths, it prints as one list. So `[int]` less `() | (any,)` prints as `[int; 2..]`. It makes no difference how the items' type was built.

**Nested limits multiply.** The smallest value of `[[int; 100000]; 100000]` has ten billion integers. `example` and `example_outside` write their value out in full, and can run out of memory on such a type, or on a long list of very large items. No other call writes one out, so use `is_empty` or `is_subset_of` if you only need the answer.

## Asking about them
| Call | Returns |
|-|-|
| `a.allows(value)` | Whether the value belongs to `a` |
| `a.is_empty()` | Whether no value does |
| `a.example()` | A value that does, or none |
| `a.is_subset_of(b)` | Whether `b` allows all that `a` does |
| `a.example_outside(b)` | A value that `a` allows and `b` rejects, or none |
| `a.is_equivalent_to(b)` | Whether they allow the same values. Types have no `==` |
| `a.field("x")`, `a.item(0)` | A `Slot`, whose `values` is the type of that field or tuple item, and whose `is_optional` says whether some value of `a` lacks it |
| `a.item_type()` | The type of every item, at any position, of the tuples that `a` allows. It's what a loop over one can see |
| `"{a}"` | The description |
| `a.described_with([named("Line", b)])` | The description, using your names |

A `Slot` has its own `allows`, `is_empty`, `union`, `intersection`, `difference` and `is_equivalent_to`, which treat being absent as one more value.

## Names
To shorten a description, give `described_with` a list of names, each with its type. `order.described_with([named("Address", address), named("Line", line)])` might return `{bill: Address, lines: [Line; 1..=500], ship?: null | Address}`.

It's the ordinary description, except that a part which allows just the same values as a named type prints as that name, and that a union's cases may come in another order. These are the parts, at any depth:
- The whole type.
- The type of a field, of a tuple's item, or of a list's items.
- Each record, tuple or list that's written out, including one beside a `|` or an `except`.

Nothing else is replaced, so a name for `1..=5` isn't used in `null | 1..=5`. Where one named part is inside another, the outer one wins, so leave a type's own name out to see what's in it. Where several names fit a part, the first in your list wins.

**A name that can't be used is passed over,** without an error. To be used, it has to:
- Be a plain word, of ASCII letters, digits and underscores, that doesn't start with a digit.
- Not be `any`, `never`, `null`, `bool`, `true`, `false`, `int`, `text` or `except`.
- Not have come earlier in your list, so that one name never stands for two types.

## Speed
Deciding inclusion is as hard as Boolean satisfiability, and no call gives up, so some types take exponential time to combine or print. Calls recurse for each level of nesting and each choice in a search, and running out of stack is a panic. So limit the size and depth of schemas that you don't trust, and give the work a time limit with `tasks.isolated`.

### What's quick
Building, comparing and printing 200,000 literals, 1,000 tagged records, 10,000 fields, or records or lists nested 50 deep takes about a second or less. So, usually, does combining two unions nested 50 deep, in any order. A list's limits only matter when an example is written out. Two types stay quick to compare inside the same fields, items, lists or tagged variants, though each level looks through them again.

Unions of records take quadratic time. So does printing what's left of tagged ones, even inside tuples or lists, where 1,000 can take 3 s. Printing a record that has many rules taken away is quadratic in memory too, and 400 rules take 0.6 GB.

### What's slow
- Intersecting or subtracting deep unions is slow if a level's other cases overlap the one that holds the next level. That happens with untagged open records, and with a list beside tuples that it could hold. At 50 deep, it can take a minute and print megabytes.
- A record with many rules also prints more slowly as its fields grow, if the rules leave a case or two each, and either the union has other records, tuples or lists, or those cases only differ in a tag and inside a nested field.
- `described_with` is slow wherever `is_equivalent_to` is, since it compares each part with each name. Names that nearly fit a deep type cost the most.

The time is exponential if you do any of these:
- Intersect many unions that name different fields, such as `{a1: any, ...} | {b1: any, ...}`, then the same with `a2` and `b2`. Twelve take about 6 s.
- Subtract a union of untagged cases that each have an exception on their own fields. Twelve take 40 s to print.
- Use one type several times at each level, as an unrolled binary tree does. An example is that large too, if those parts are required.
- Take many lists away from a list with a small greatest length, so that each item has to get past several.
- Nest a type inside a complement or an exception at every level. In some unions, thirty levels take over a second.

### What to write instead
Give each case of a deep union a tag.

To learn whether anything is left, call `is_subset_of` and not `difference`. That usually avoids subtracting untagged cases. It may not if their union is inside an exception, or in a field or a list that overlapping, untagged cases limit in different ways.

For rules like "if `a` is there, so is `b`", don't intersect a union for each rule. Write `{...}` less the union of the records that break them. It allows the same values, and 200 such rules are built and printed in about 0.2 s.

```stet
import local/typesets { Type, anything, nothing, open_record, optional, required, union_of }

fn has_without(present: Str, missing: Str) -> Type {
  open_record([required(present, anything()), optional(missing, nothing())])
}

fn main() {
  broken = union_of([has_without("a", "b"), has_without("c", "d")])
  form = open_record([]).difference(broken)
  Console.print("{form}")  // {...} except ({a: any, b?: never, ...} | {c: any, d?: never, ...})
}
```

## What's proved
Every call ends, and none panics unless it runs out of stack or memory. That says nothing of how long it takes. For every call that returns:
- Each way to build a type allows just the values that the table says. For `literal`, those are the values of the same kind with the same contents, whatever the order of a record's fields.
- `list` refuses a limit exactly when it isn't from 0 to 100,000.
- A value belongs to a union, an intersection, a difference or a complement exactly as ordinary logic says.
- A type is called empty exactly when it allows no value. Otherwise `example` returns a value that it allows.
- One type is called a subset of another exactly when it is one. Otherwise `example_outside` returns a value that the first allows and the second rejects.
- Two types are called equivalent exactly when they allow the same values.
- The type of a field or an item has everything that it can hold and nothing more, and it's optional exactly when it can be absent. For a position of 2^48 or more, which no tuple can reach, it's only proved that the answer leaves nothing out.
- `item_type` has every item of the tuples that a type allows, and nothing more.
- A type's printed text is a description that means the same set, and it can't be read in any other way. core/notation.stet defines how descriptions are spelled and what they mean.
- A description with names also means the same set and has one reading, whatever names you give. A name that you list twice means its first type.
- A name replaces a part only if its type allows just the same values as that part. With no names, you get the ordinary description.

A remembered answer is only used once its types have been compared in full, so nothing above rests on a hash. The prover assumes that the three operations of `Memo` return. Their only provider is in core/memo.stet, and has no loop or recursion.

`stet add` still reports 24 unproved guards and 2 loops that may not terminate, since it counts them without proving the claims. The claims show that the loops end, and that only a guard on the stack's depth can fail. `stet prove deps` proves them in your project. After changing a claim here, run slow/importer.sh, which takes a few minutes and checks that an importer can still say `must terminate`.

## What's only tested
- `literal(a)` allows `b` exactly when `a == b`. The proof uses its own definition of the same contents, since the prover can't follow `==` into a record's fields.
- A `Value`, such as a counterexample, prints as its literal type does.
- Descriptions are short. In particular, one run of lengths prints as one list, however its items were built.
- Every part that a usable name fits is replaced, nothing else is, and the outer part and the first name win. Names that fit nothing leave the ordinary description. tests/drawn_names.tests checks those against a model.
- The two programs above print what their comments say. test/readme.sh runs them.
- The counterexample for two lists has as few items as it can. The proofs say nothing of which example is chosen.
- Large and deep types are quick. tests/growth.tests, tests/places.tests and tests/drawn_nesting.tests check that, as do the timing programs that support/timing.stet lists.

Whether there's enough stack is checked at run time. There's no fixed limit on depth.

## Where the proofs are
Most claims are on the functions that they're about. These files are only for proofs:

| File | What it has |
|-|-|
| proved.stet | The claims that no public call panics. Add any new call there |
| core/depths.stet, core/ways_out.stet, core/classes.stet | Why the set operations, the search for an example and the search for a field's type end |
| core/notation.stet | The spelling and meaning of descriptions |
| core/readings.stet, core/words.stet | Why a description has only one reading |
