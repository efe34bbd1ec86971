# Notes

## Open questions about the spec
None.

## Rules that always hold
1. A type allows just the values that I described, and a value belongs to a union, an intersection, a difference or a complement exactly as ordinary logic says.
2. I'm told that a type is empty, or is included in another, exactly when that's so.
3. Every failed inclusion comes with a value that the first type allows and the second rejects.
4. Types that allow the same values are equivalent, however I wrote them.
5. The type of a field has everything that the field can hold, and nothing that it can't.
6. A printed description means the same set as the type that it describes, with each name read as the type that I gave it.
7. Every call gives me an answer in the end, unless it runs out of stack or memory.
8. Putting two types in the same field, item, list or field of a tagged variant, at any depth, doesn't make them much slower to compare, unless that makes a slow kind that README.md names.
9. What's quick stays quick, including unions of 1,000 tagged records.
10. A list type allows a value exactly when it's a tuple of an allowed length whose items are all allowed.
11. A type's item type has everything that a loop over one of its tuples can see, and nothing that it can't.
12. A limit on a list's length is from 0 to 100,000. Any other is refused, never quietly changed, and I can carry on afterward.
13. A limit of 100,000 doesn't make a call hang or a description long, unless nested limits multiply into a huge value.
14. When one list type isn't included in another, with no unions or exceptions around them, the counterexample has as few items as it can.
15. When cases only add lengths to a list or take them away, and leave one unbroken run of lengths, it prints as one list.
16. A name replaces a part of a description only if its type allows just the same values as that part.
17. With no names, or none that fit, I get the ordinary description.
18. One comparison, difference or intersection of two unions nested 50 deep is quick, and so is printing the result, whichever way round their cases are written, unless they're of a slow kind that README.md names.
19. Printing what's left of a union of tagged records takes about four times as long for twice as many, and no more, also where they're inside tuples or lists.
20. Whether one run of lengths prints as one list doesn't depend on how its items' type was built.
21. Printing a record that has many rules taken away from it takes about four times as long for twice as many rules, and no more, whether or not they have a tag. README.md says when the number of fields counts too.

## Other rules that a user would notice
- The integers are the 64-bit ones, so the range from the lowest to the highest is the same type as "any integer".
- A value that isn't a record lacks every field.
- Equivalent types needn't print alike.
- An absent field isn't the same as one that holds null.
- If a record type lists a name twice, both rules apply.
- A range whose low end is above its high end is empty, and isn't an error.
- The order of a record's fields never matters, and they print in the order of their names.
- Where an example needs a text or an extra field that the types don't name, it makes one up, such as `"other"` or `other2: null`.
- A limit outside 0 to 100,000 is refused even if the list would be empty anyway.
- Combining types can give a length that I couldn't give as a limit: `[int]` less `[int; ..=100000]` prints as `[int; 100001..]`.
- Tuples alone never print as a list, so `() | (int,)` stays as it is. Beside a list of the same items, `(int, int)` may print as `[int; 2]`.
- Tuples that lose nothing in an intersection stay tuples, so `[int]` and `() | (int,)` have `() | (int,)` in common.
- A list that can have no items prints as `()`, and a union that has every value prints as `any`.
- A word that descriptions already use, such as `text` or `except`, can't be a name, even for the type that it already means. Case matters, so `Text` can.
- A name that I give twice keeps its first type, even where that fits nothing.
- Names don't change how a type is simplified. Two named records that ordinarily print as one, such as `{kind: "a" | "b"}`, still do, without their names.
