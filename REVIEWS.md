# Reviews

## 2027-01-08, at 0fc9c6d
Two bugs: one of speed, and a small one of printing. No answer had the wrong meaning, and nothing panicked. Times are from `stet build`.

### Bugs
**1. Comparing nested unions of two lists takes twice as long with each level.**

```stet
fn nest(depth: Int, leaf: Type) -> Type {
  var nested = leaf
  for _ in 0..depth { nested = list(any_text(), 0, 1).union(list(nested)) }
  nested
}
```
So each level is `[text; ..=1] | [the level below]`. With `a = nest(depth, any_integer())` and `b = nest(depth, range(0))`:

| Depth | `a.is_subset_of(b)` | `a.described_with([named("Inner", nest(depth - 1, any_integer()))])` |
|-|-|-|
| 20 | 1.3 s | 0.7 s |
| 24 | 25 s | 12 s |
| 26 | 110 s | 52 s |

- The answers, `false` and `[Inner] | [text; ..=1]`, are right, but should come at once. Rules 8 and 9 in NOTES.md and README.md's "Speed" say that two types stay quick to compare in the same surroundings, and 50 deep. It's none of the slow kinds that README.md lists: there's no exception or complement, each level uses the one below once, and a union has only two lists.
- With the union written the other way round, as `list(nested).union(list(any_text(), 0, 1))`, both calls take under 1 ms at depth 50. At depth 26, `"{a}"` is 445 bytes and takes 0.2 ms.
- `example_outside` and `is_equivalent_to` are as slow (1.6 s at depth 20). So is inclusion with levels of `[text] | [the level below; ..=1]`.

**2. One run of lengths can print as a union of tuples, depending on how an item's type was built.** The description still means the right set.

```stet
item = list(any_integer())
same = item.difference(list(integer(0))).union(list(integer(0)))  // This prints as [int] too.
left = list(item, 4).union(tuple([same])).union(tuple([])).difference(list(item, 4))
```
`left` should print as `[[int]; ..=1]`, by rule 15: the cases only add lengths to a list or take them away, and leave 0 to 1. It does with `tuple([item])`. With `tuple([same])` it prints as `() | ([int],)`.

### For the owner to decide
README.md or NOTES.md allows each of these, but a user could be hurt by it.
- **A short description with names can take as long as one that's written out in full.** That could freeze a tooltip, for just the schemas that names are for.
  - A record of 1,000 fields that are all `Event`, a named union of 1,000 tagged records, took 28 s. With a named enum of 200,000 texts it took 13 s.
  - With `T0` for `{l: int, r: int}`, `T1` for `{l: T0, r: T0}` and so on, describing the last of them as `T21` took 11 s, and each level doubles that.
- **Time runs out long before the stack does.** With `null | {n: …}` nested 300 deep, one name that only differs at the bottom made a description take 14 s, against under 1 ms without it. Inclusion of those two types took 5 s at 1,000 deep.
- **Named variants can lose their names in their own union.** With the ticket's `K1` and `K2`, their union is described as `{id: int, kind: "k1" | "k2"}`.
- **A name that's given twice is never used for its second type,** even if its first fits nothing. This is the open question in NOTES.md. It would come up when two schemas' names are put in one list.

### What was tried
All of it went through a caller that isn't committed.
- 20,000 drawn types with names taken from their own pieces, against a separately written model of the ticket's rules. Also empty, reserved, repeated and non-ASCII names, and a field and a text that are spelled like a name.
- 20,000 pairs of lists, for the shortest counterexample, and about 9,700 ways to leave one run of lengths. One of those showed bug 2.
- 20,000 pairs of drawn types with limits up to 100,000, timing their descriptions, comparisons, fields and items. Also 200 drawn schemas of 60 definitions, with names and against an edited version.
- Pairs of types in thousands of drawn surroundings up to 40 deep, which showed bug 1, and the union of 30 cases with exceptions in shallower ones.
- Unions of 1,000 records, tuples or lists, records of 10,000 fields, and a list of 100,000 less its own example.

## 2027-01-08, again, at ce96cbc
Three more bugs, all of speed. The review above mostly timed comparisons and names, so this one timed combining types and printing the result. I saw no wrong answer and no panic. Times are from `stet build`.

### Bugs
None of these is a slow kind that README.md lists. Each is one operation on two types that have no exception or complement, and in the nested ones each level uses the one below once.

**1. The difference of two nested unions of records takes twice as long with each level.**

```stet
fn overlapping(depth: Int, leaf: Type) -> Type {
  labeled = open_record([required("a", any_text())])
  other = open_record([required("b", labeled), required("c", any_integer())])
  var nested = leaf
  for _ in 0..depth { nested = open_record([required("b", nested)]).union(other) }
  nested
}
```
So each level is `{b: the level below, ...} | {b: {a: text, ...}, c: int, ...}`. With `a = overlapping(depth, any_integer())` and `b = overlapping(depth, range(0))`:

| Depth | `a.difference(b)` | Printing that | Its description |
|-|-|-|-|
| 16 | 0.2 s | 0.6 s | 803 bytes |
| 20 | 4 s | 9 s | 1,003 bytes |
| 24 | 55 s | 139 s | 1,203 bytes |

- Both should come at once. Asking what's left is the spec's main job, the answer grows by just 50 bytes a level, and rule 9 says that unions nested 50 deep stay quick. `a.is_subset_of(b)` takes 10 ms at depth 50.
- Unlike the first review's bug 1, it needs no lists, and it's as slow with the union's operands swapped.
- It's milder with levels of `{c: {b: the level below, c: int, ...}, ...} | {c: {c: any, ...}}`, where `0..=5` less `3..=9` takes 18 s at depth 50.

**2. Printing what's left of a pair of tagged unions takes minutes for a few hundred variants.**

```stet
variants = List.filled_by(count, n => {
  closed_record([required("kind", text("k{n}")), required("f{n}", any_integer())])
})
event = union_of(variants)
matching = union_of(variants.map(variant => tuple([variant, variant])))
left = tuple([event, event]).difference(matching)
```
That's what is left once a handler has a case for each pair of events of the same kind.

| Variants | Building `left` | `"{left}"` | Its description |
|-|-|-|-|
| 100 | 3 ms | 0.4 s | 10 KB |
| 200 | 11 ms | 5 s | 22 KB |
| 400 | 43 ms | 66 s | 44 KB |
| 500 | 58 ms | 150 s | 56 KB |

- It should take seconds at most. Rule 9 and README.md's "Speed" say that unions of 1,000 tagged records stay quick, and take quadratic time. Here twice as many take 12 to 14 times as long.
- `{e: event, t: 0..=399}` less the 400 cases `{e: variant n, t: n}` takes 77 s to print.
- The union of 1,000 lists `[variant n]`, less the same with `0..` for `int`, takes 1.4 s to build and 131 s to print, as 67 KB.

**3. Printing the intersection of two nested unions takes twice as long with each level.**

```stet
fn either(depth: Int, leaf: Type) -> Type {
  var nested = leaf
  for _ in 0..depth {
    nested = open_record([optional("c", nested)]).union(open_record([required("a", leaf)]))
  }

  nested
}
```
With `both = either(depth, range(0, 5)).intersection(either(depth, range(3, 9)))`:

| Depth | Building `both` | `"{both}"` | Its description |
|-|-|-|-|
| 16 | 1 ms | 1 s | 8 KB |
| 20 | 2 ms | 15 s | 13 KB |
| 24 | 3 ms | 228 s | 18 KB |

- It should come at once, by rule 9. The description only grows with the square of the depth, and either operand prints in under 1 ms at depth 50. README.md warns of intersecting many unions that name different fields, but these are two, with the same fields.
- It's milder with levels of `(any, any) | [{c: the level below}]`, where the intersection takes 14 s to print at depth 50, as 1,005 bytes.

The first review's bug 1 is still there.

### For the owner to decide
README.md allows each of these, but a user could be hurt by it.
- **A dozen rules like "if `a` is there, so is `b`" are too many,** though schemas often have them. Intersecting `{a1?: never, ...} | {b1: any, ...}` and so on took 8 s for 12 rules and 31 s for 13. Written as `{...}` less the union of `{a1: any, b1?: never, ...}` and so on, the same 13 are built and printed in under 2 ms. README.md names the slow way, but not the quick one.
- **Adding one limit to a list can make a counterexample of gigabytes.** For a `row` of 200 integer fields, finding and printing the example of `[row]` outside `[row; ..=100000]` took 4.5 GB.
- **A complement is never turned back into what it allows.** The complement of `null | bool | text | [any] | {...}` is just `int`, but prints as `any except (null | bool | text | [any] | {...})`. An editor would show that once the other kinds of an unknown value were handled.

### What was tried
All of it went through callers that aren't committed.
- Unions, intersections, differences, their descriptions, and the fields and items of differences and complements, timed in 31 chosen surroundings 50 deep and thousands of drawn ones 26 deep. That showed bugs 1 and 3.
- Common patterns of schemas, with 10 and 30 cases: if-then rules on a tag, exactly one of, the first match, lists that must contain an item, and versions of a record. All were quick.
- Up to 1,000 variants in envelopes, pairs and lists, or added and handled one at a time, which showed bug 2. With a shared header of 100 nested fields, their union took 4 s to build. Also tuples of 10,000 items.
- Awkward texts and fields' names, including control characters, where a value has to print as its literal does. Also the ends of the integers, item positions up to 2^56, and types that use the made-up name `other`.
- 10,000 drawn types or pairs for each of three rules in NOTES.md: tuples alone never print as a list, a union with every value prints as `any`, and a list that can have no items prints as `()`. All held.
