# Notes

## Rules that always hold
1. A type allows just the values that I described, and a value belongs to a union, an intersection, a difference or a complement exactly as ordinary logic says.
2. I'm told that a type is empty, is included in another or is equivalent to another exactly when that's so, however I wrote them.
3. Every failed inclusion comes with a value that the first type allows and the second rejects.
4. The type of a field has everything that the field can hold, and nothing that it can't.
5. A printed description means the same set as its type, with each name read as the type that I gave it. A name only replaces a part that allows just the same values, and if no name fits, I get the ordinary description.
6. Every call gives me an answer in the end, unless it runs out of stack or memory.
7. Apart from the slow kinds that README.md names, large and deep types are quick:
   - Unions of 1,000 tagged records are quick. So is one comparison, difference or intersection of two unions nested 50 deep, and printing the result, whichever way round their cases are written.
   - Two types aren't much slower to compare inside the same field, item, list or field of a tagged variant, at any depth.
   - Printing takes about four times as long, and no more, for twice as many tagged records in what's left of a union, also inside tuples or lists. The same goes for twice as many rules taken away from a record, with or without a tag.
8. A list type allows a value exactly when it's a tuple of an allowed length whose items are all allowed.
9. A type's item type has everything that a loop over one of its tuples can see, and nothing that it can't.
10. A limit on a list's length is from 0 to 100,000. Any other is refused, never quietly changed, and I can carry on afterward.
11. A limit of 100,000 doesn't make a call hang or a description long, unless nested limits multiply into a huge value.
12. When one list type isn't included in another, with no unions or exceptions around them, the counterexample has as few items as it can.
13. When cases only add lengths to a list or take them away, and leave one unbroken run of lengths, it prints as one list, however its items' type was built.

## Other rules that a user would notice
- The integers are the 64-bit ones, so the range from the lowest to the highest is the same type as "any integer".
- A value that isn't a record lacks every field.
- Equivalent types needn't print alike.
- An absent field isn't the same as one that holds null.
- If a record type lists a name twice, both rules apply.
- A range whose low end is above its high end is empty, and isn't an error.
- The order of a record's fields never matters, and they print in the order of their names.
- Where an example needs a text or an extra field that the types don't name, it makes one up, such as `"other"` or `other2: null`.
- A limit outside 0 to 100,000 is refused even if the list would be empty anyway.
- Combining types can give a length that I couldn't give as a limit: `[int]` less `[int; ..=100000]` prints as `[int; 100001..]`.
- Tuples alone never print as a list, so `() | (int,)` stays as it is. Beside a list of the same items, `(int, int)` may print as `[int; 2]`.
- Tuples that lose nothing in an intersection stay tuples, so `[int]` and `() | (int,)` have `() | (int,)` in common.
- A list that can have no items prints as `()`, and a union that has every value prints as `any`.
- Case matters in a type's name, so `Text` can be one, though `text` can't.
- A type is simplified before names are put in. So two named records that print as one, such as `{kind: "a" | "b"}`, lose their names.
