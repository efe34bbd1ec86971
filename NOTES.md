# Notes

## Open questions about the spec
- **Which values are there?** The spec names literals, integers, tuples and records. Here a value is null, a boolean, an integer, a text, a tuple or a record. There are no floats, and no lists apart from tuples.
- **Do the integers end?** Here they're the 64-bit ones, so that every counterexample is a value that a caller can hold. The range from the lowest to the highest is the same type as "any integer".
- **What is the type of a field that some values lack?** Here the answer has two parts: the values that the field can hold, and whether it can be absent. A value that isn't a record lacks every field.
- **Do equivalent types have to print alike?** Here they don't. A single spelling for each set can be exponentially longer than the type as it was written.
- **Should a call give up on a type that's too hard or too deep?** Here none does, so every answer is exact, but a small schema can take hours and a very deep one panics. README.md lists the known slow kinds. A limit would make nearly every call able to fail.

## Rules that always hold
1. A type allows just the values that I described, and a value belongs to a union, an intersection, a difference or a complement exactly as ordinary logic says.
2. I'm told that a type is empty, or is included in another, only when that's so.
3. Every failed inclusion comes with a value that the first type allows and the second rejects.
4. Types that allow the same values are equivalent, however I wrote them.
5. The type of a field has everything that the field can hold, and nothing that it can't.
6. A printed description means the same set as the type that it describes.
7. Every call gives me an answer in the end, unless it runs out of stack or memory.

## Other rules that a user would notice
- An absent field isn't the same as one that holds null.
- If a record type lists a name twice, both rules apply.
- A range whose low end is above its high end is empty, and isn't an error.
- The order of a record's fields never matters, and they print in the order of their names.
- Where an example needs a text or an extra field that the types don't name, it makes one up, such as `"other"` or `other2: null`.
