# Reviews

## 2027-01-08, at 0fc9c6d
Two bugs: one of speed, and a small one of printing. No answer had the wrong meaning, and nothing panicked. Times are from `stet build`.

### Bugs
**1. Comparing nested unions of two lists takes twice as long with each level.**

```stet
fn nest(depth: Int, leaf: Type) -> Type {
  var nested = leaf
  for _ in 0..depth { nested = list(any_text(), 0, 1).union(list(nested)) }
  nested
}
```
So each level is `[text; ..=1] | [the level below]`. With `a = nest(depth, any_integer())` and `b = nest(depth, range(0))`:

| Depth | `a.is_subset_of(b)` | `a.described_with([named("Inner", nest(depth - 1, any_integer()))])` |
|-|-|-|
| 20 | 1.3 s | 0.7 s |
| 24 | 25 s | 12 s |
| 26 | 110 s | 52 s |

- The answers, `false` and `[Inner] | [text; ..=1]`, are right, but should come at once. Rules 8 and 9 in NOTES.md and README.md's "Speed" say that two types stay quick to compare in the same surroundings, and 50 deep. It's none of the slow kinds that README.md lists: there's no exception or complement, each level uses the one below once, and a union has only two lists.
- With the union written the other way round, as `list(nested).union(list(any_text(), 0, 1))`, both calls take under 1 ms at depth 50. At depth 26, `"{a}"` is 445 bytes and takes 0.2 ms.
- `example_outside` and `is_equivalent_to` are as slow (1.6 s at depth 20). So is inclusion with levels of `[text] | [the level below; ..=1]`.

**2. One run of lengths can print as a union of tuples, depending on how an item's type was built.** The description still means the right set.

```stet
item = list(any_integer())
same = item.difference(list(integer(0))).union(list(integer(0)))  // This prints as [int] too.
left = list(item, 4).union(tuple([same])).union(tuple([])).difference(list(item, 4))
```
`left` should print as `[[int]; ..=1]`, by rule 15: the cases only add lengths to a list or take them away, and leave 0 to 1. It does with `tuple([item])`. With `tuple([same])` it prints as `() | ([int],)`.

### For the owner to decide
README.md or NOTES.md allows each of these, but a user could be hurt by it.
- **A short description with names can take as long as one that's written out in full.** That could freeze a tooltip, for just the schemas that names are for.
  - A record of 1,000 fields that are all `Event`, a named union of 1,000 tagged records, took 28 s. With a named enum of 200,000 texts it took 13 s.
  - With `T0` for `{l: int, r: int}`, `T1` for `{l: T0, r: T0}` and so on, describing the last of them as `T21` took 11 s, and each level doubles that.
- **Time runs out long before the stack does.** With `null | {n: …}` nested 300 deep, one name that only differs at the bottom made a description take 14 s, against under 1 ms without it. Inclusion of those two types took 5 s at 1,000 deep.
- **Named variants can lose their names in their own union.** With the ticket's `K1` and `K2`, their union is described as `{id: int, kind: "k1" | "k2"}`.
- **A name that's given twice is never used for its second type,** even if its first fits nothing. This is the open question in NOTES.md. It would come up when two schemas' names are put in one list.

### What was tried
All of it went through a caller that isn't committed.
- 20,000 drawn types with names taken from their own pieces, against a separately written model of the ticket's rules. Also empty, reserved, repeated and non-ASCII names, and a field and a text that are spelled like a name.
- 20,000 pairs of lists, for the shortest counterexample, and about 9,700 ways to leave one run of lengths. One of those showed bug 2.
- 20,000 pairs of drawn types with limits up to 100,000, timing their descriptions, comparisons, fields and items. Also 200 drawn schemas of 60 definitions, with names and against an edited version.
- Pairs of types in thousands of drawn surroundings up to 40 deep, which showed bug 1, and the union of 30 cases with exceptions in shallower ones.
- Unions of 1,000 records, tuples or lists, records of 10,000 fields, and a list of 100,000 less its own example.
