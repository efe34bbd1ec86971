// Descriptions of data shapes, each of which stands for the set of values that it allows.
//
// Build types with the functions below, combine them by `union`, `intersection`, `difference` and
// `complement`, and then ask about them. Every answer goes by what a type allows, and not by how it
// was written. A type never changes, and copying one is cheap.

pub module

must only panic explicitly
must terminate

import ./core/clauses { Clause }
import ./core/depths
import ./core/describe { describe }
import ./core/fingerprints { Fingerprint, are_copies }
import ./core/glossary { Glossary }
import ./core/integers { Integers }
import ./core/items
import ./core/lengths { Lengths }
import ./core/members { Members }
import ./core/memo { Answers, Memo }
import ./core/notation { Names, Syntax }
import ./core/phrases { Phrase }
import ./core/readings
import ./core/samples { Sample }
import ./core/scalars { Scalars }
import ./core/shapes { Shape }
import ./core/sizes
import ./core/slots
import ./core/texts { Texts }
import ./core/values { longest_tuple }

pub type Value = values.Value
pub type Key = values.Key
pub type Slot = slots.Slot

// A set of values. Compare two with `is_equivalent_to`.
pub type Type {
  internal is_complement: Bool,
  internal readonly members: Frozen<Members>,
  internal readonly known_depth: Int = 0,
  internal readonly members_fingerprint: Fingerprint,
  outsider: Frozen<Outsider>? = none,
}
  claim @known_depth <= @members.value.depth()
  // Some value is outside the members, so a complement is never empty. That value is kept if it
  // took a search to find.
  claim if @outsider is some(found) {
    not @members.value.has(found.sample.value)
  } else {
    @members.value.has_plain_outsider()
  }

type Outsider { sample: Sample }

// What `allows` returns, in the form that claims use.
pub spec fn Type.has(self, value: Value) -> Bool { @is_complement != @members.value.has(value) }

internal spec fn Type.depth(self) -> Int { depths.of_type(self) }

// Whether its members include a tuple, a list or a record.
internal fn Type.has_shapes(self) -> Bool { not @members.clauses.is_empty() }

internal fn type_of(take members: Members) -> Type {
  decreases (members.depth(), 12, 5)
  claim result.depth() <= (old members).depth()
  claim every value: Value { result.has(value) == (old members).has(value) }

  var outsider: Frozen<Outsider>? = none
  if members.may_be_everything() {
    outsider = Frozen.of(Outsider { sample: members.search_for_outsider() else return anything() })
  }

  Type {
    is_complement: false,
    known_depth: sizes.known_depth(members.clauses),
    members_fingerprint: fingerprints.of_members(members),
    members: Frozen.of(members),
    outsider,
  }
}

internal fn scalar_type(take scalars: Scalars) -> Type {
  members = Members { scalars }
  members_fingerprint = fingerprints.of_members(members)
  Type { is_complement: false, members: Frozen.of(members), members_fingerprint }
}

internal fn shape_type(shape: Shape) -> Type {
  claim every value: Value { result.has(value) == shape.has(value) }

  with Memo = Answers {} { type_of(shape_members(shape)) }
}

fn shape_members(shape: Shape) -> Members {
  claim every value: Value { result.has(value) == shape.has(value) }

  Members { clauses: if Clause.of(shape, []) is some(clause) { [clause] } else { [] } }
}

pub fn nothing() -> Type {
  claim every value: Value { not result.has(value) }

  scalar_type(Scalars {})
}

pub fn anything() -> Type {
  claim every value: Value { result.has(value) }

  nothing().complement()
}

pub fn null() -> Type {
  claim every value: Value { result.has(value) == (value is :null) }

  scalar_type(Scalars { has_null: true })
}

pub fn boolean(truth: Bool) -> Type {
  claim every value: Value { result.has(value) == (value is :boolean(it) and it == truth) }

  scalar_type(Scalars { has_false: not truth, has_true: truth })
}

pub fn any_boolean() -> Type {
  claim every value: Value { result.has(value) == (value is :boolean(_)) }

  scalar_type(Scalars { has_false: true, has_true: true })
}

pub fn integer(number: Int) -> Type {
  claim every value: Value {
    result.has(value) == (value is :integer(it) and it == number)
  }

  range(number, number)
}

// The integers from low to high, including both. It's empty if low is above high. Leave out either
// end to leave that side unlimited, as in `range(1)` or `range(high: 0)`.
pub fn range(low: Int = Int.min_value(), high: Int = Int.max_value()) -> Type {
  claim every value: Value {
    result.has(value) == (value is :integer(it) and low <= it <= high)
  }

  scalar_type(Scalars { integers: Integers.between(low, high) })
}

pub fn any_integer() -> Type {
  claim every value: Value { result.has(value) == (value is :integer(_)) }

  range()
}

pub fn text(content: Str) -> Type {
  claim every value: Value { result.has(value) == (value is :text(it) and it == content) }

  scalar_type(Scalars { texts: Texts.only(content) })
}

pub fn any_text() -> Type {
  claim every value: Value { result.has(value) == (value is :text(_)) }

  scalar_type(Scalars { texts: Texts.empty().complement() })
}

// The tuples of just this size, each of whose items has the type at its position.
pub fn tuple(items: [Type]) -> Type {
  claim every value: Value {
    result.has(value)
      == (value is :tuple(parts)
        and parts.size == items.size
        and every at, item in items { item.has(parts[at]) })
  }

  shape_type(Shape.tuple(items))
}

// The most that a limit on a list's length can be, since a counterexample may have to be that long.
pub const max_length_limit = 100_000

// How `list` refuses a limit that's negative, or above `max_length_limit`.
pub data InvalidLimit { limit: Int }

pub InvalidLimit is Shown {
  fn text(self) -> Text {
    "a limit on a list's length has to be from 0 to {max_length_limit}, and not {@limit}"
  }
}

// The tuples whose items all have one type, and whose length is from least to greatest, including
// both. It's empty if least is above greatest. Leave out either, as in `list(item, greatest: 5)`.
pub fn list(item: Type, least: Int = 0, greatest: Int? = none) -> Type fails InvalidLimit {
  claim succeeds == (0 <= least <= 100_000 and (greatest is not some(it) or 0 <= it <= 100_000))
  claim if succeeds {
    every value: Value {
      result.has(value)
        == (value is :tuple(parts)
          and least <= parts.size
          and (greatest is not some(it) or parts.size <= it)
          and every part in parts { item.has(part) })
    }
  }

  low = checked_limit(least)
  high = if greatest is some(limit) { checked_limit(limit) } else { longest_tuple }
  lengths = Lengths.between(low, high) else return nothing()
  shape_type(Shape.list(item, lengths))
}

fn checked_limit(limit: Int) -> Int {
  if not (0 <= limit <= max_length_limit) { fail InvalidLimit { limit } }
  limit
}

// One line of a record type, from `required` or `optional`.
pub data Field { name: Text, slot: Slot }

pub fn required(name: Str, allowed: Type) -> Field {
  claim result.name == name and not result.slot.has(none)
  claim every value: Value { result.slot.has(value) == allowed.has(value) }

  Field { name, slot: Slot { values: allowed } }
}

// A field that may be absent, which isn't the same as holding null.
pub fn optional(name: Str, allowed: Type) -> Field {
  claim result.name == name and result.slot.has(none)
  claim every value: Value { result.slot.has(value) == allowed.has(value) }

  Field { name, slot: Slot { values: allowed, is_optional: true } }
}

// The records that have these fields and any others. If a name is listed twice, both rules apply.
pub fn open_record(fields: [Field]) -> Type {
  claim every value: Value {
    result.has(value)
      == (value is :record(parts)
        and every field in fields { field.slot.has(parts.get(field.name)) })
  }

  shape_type(Shape.record(slots_by_name(fields), is_open: true))
}

// The records that have these fields and no others. If a name is listed twice, both rules apply.
pub fn closed_record(fields: [Field]) -> Type {
  claim every value: Value {
    result.has(value)
      == (value is :record(parts)
        and (every field in fields { field.slot.has(parts.get(field.name)) })
        and every name, _ in parts {
          any field in fields { field.name == name }
        })
  }

  shape_type(Shape.record(slots_by_name(fields), is_open: false))
}

fn slots_by_name(fields: [Field]) -> Map<Text, Slot> {
  claim gathers(result, fields)

  var by_name = Map<Text, Slot>()
  for field in fields {
    by_name[field.name] = by_name.get(field.name)?.intersection(field.slot) else field.slot
  }

  by_name
}

// Each name that's listed has one slot, which applies all of that name's rules.
spec fn gathers(by_name: Map<Text, Slot>, fields: [Field]) -> Bool {
  (every field in fields { by_name.has(field.name) }) and every name, slot in by_name {
    (any field in fields { field.name == name }) and every part: Value? {
      slot.has(part) == every field in fields {
        if field.name == name { field.slot.has(part) }
      }
    }
  }
}

// The type that allows this value and no other.
pub fn literal(value: Value) -> Type {
  claim every other: Value { result.has(other) == value.is_same_as(other) }
  tested claim every other: Value { result.has(other) == (other == value) }

  match value {
    :null => null()
    :boolean(truth) => boolean(truth)
    :integer(number) => integer(number)
    :text(content) => text(content)
    :tuple(items) => tuple(literal_items(items))
    :record(fields) => shape_type(Shape.record(literal_fields(fields), is_open: false))
  }
}

fn literal_items(items: [Value]) -> List<Type> {
  claim result.size == items.size and every at, item in items {
    every other: Value { result[at].has(other) == item.is_same_as(other) }
  }

  items.map(item => literal(item))
}

fn literal_fields(fields: Map<Text, Value>) -> Map<Text, Slot> {
  claim every name: Text { result.has(name) == fields.has(name) }
  claim every name, slot in result {
    fields.get(name) is some(field)
      and not slot.is_optional
      and every other: Value { slot.values.has(other) == field.is_same_as(other) }
  }

  var by_name = Map<Text, Slot>()
  for name, field in fields { by_name[name] = Slot { values: literal(field) } }
  by_name
}

pub fn Type.complement(self) -> Type {
  claim every value: Value { result.has(value) == not @has(value) }

  Type { ..self, is_complement: not @is_complement }
}

pub fn Type.intersection(self, other: Type) -> Type {
  claim result.depth() <= max(@depth(), other.depth())
  claim every value: Value { result.has(value) == (@has(value) and other.has(value)) }

  with Memo = Answers {} { @intersection_sharing_memo(other) }
}

// A name that ends in `_sharing_memo` does what the public call does, but uses its caller's Memo.
internal fn Type.intersection_sharing_memo(self, other: Type) -> Type {
  decreases (max(@depth(), other.depth()), 13, 5)
  claim result.depth() <= max(@depth(), other.depth())
  claim every value: Value { result.has(value) == (@has(value) and other.has(value)) }

  memo.intersection(self, other)
}

// Works out an intersection that the Memo doesn't have.
internal fn Type.work_out_intersection(self, other: Type) -> Type {
  decreases (max(@depth(), other.depth()), 13, 1)
  claim result.depth() <= max(@depth(), other.depth())
  claim every value: Value { result.has(value) == (@has(value) and other.has(value)) }

  if @is_plainly_within(other) { return self }
  if other.is_plainly_within(self) { return other }

  match (@is_complement, other.is_complement) {
    (false, false) => type_of(@members.intersection(other.members.value))
    (false, true) => type_of(@members.difference(other.members.value))
    (true, false) => type_of(other.members.difference(@members.value))
    (true, true) => type_of(@members.union(other.members.value)).complement()
  }
}

// See Shape.is_plainly_within.
internal fn Type.is_plainly_within(self, other: Type) -> Bool {
  decreases (max(@depth(), other.depth()), 13)
  claim if result {
    every value: Value {
      if @has(value) { other.has(value) }
    }
  }

  // A copy takes one pass to recognize, where the test below tries each clause against the others.
  // With no shapes, that test is one pass too.
  if @has_shapes() and are_copies(self, other) { return true }
  match (@is_complement, other.is_complement) {
    (false, false) => @members.is_plainly_within(other.members.value)
    (false, true) => @members.is_plainly_apart_from(other.members.value)
    (true, false) => false
    (true, true) => other.members.is_plainly_within(@members.value)
  }
}

internal fn Type.is_plainly_same_as(self, other: Type) -> Bool {
  claim if result {
    every value: Value { @has(value) == other.has(value) }
  }

  @is_plainly_within(other) and other.is_plainly_within(self)
}

pub fn Type.difference(self, other: Type) -> Type {
  claim result.depth() <= max(@depth(), other.depth())
  claim every value: Value { result.has(value) == (@has(value) and not other.has(value)) }

  with Memo = Answers {} { @difference_sharing_memo(other) }
}

internal fn Type.difference_sharing_memo(self, other: Type) -> Type {
  decreases (max(@depth(), other.depth()), 14)
  claim result.depth() <= max(@depth(), other.depth())
  claim every value: Value { result.has(value) == (@has(value) and not other.has(value)) }

  @intersection_sharing_memo(other.complement())
}

pub fn Type.union(self, other: Type) -> Type {
  claim result.depth() <= max(@depth(), other.depth())
  claim every value: Value { result.has(value) == (@has(value) or other.has(value)) }

  with Memo = Answers {} { @union_sharing_memo(other) }
}

internal fn Type.union_sharing_memo(self, other: Type) -> Type {
  decreases (max(@depth(), other.depth()), 15)
  claim result.depth() <= max(@depth(), other.depth())
  claim every value: Value { result.has(value) == (@has(value) or other.has(value)) }

  @complement().difference_sharing_memo(other).complement()
}

// The union of all the types. For a long list, this is faster than adding them one at a time.
pub fn union_of(types: [Type]) -> Type {
  decreases types.size
  claim every value: Value {
    result.has(value) == any each_type in types { each_type.has(value) }
  }

  match types {
    [] => nothing()
    [only] => only
    else => union_of(types[..types.size / 2]).union(union_of(types[types.size / 2..]))
  }
}

pub fn Type.allows(self, value: Value) -> Bool {
  decreases (@depth(), 13)
  claim result == @has(value)

  @is_complement != @members.allows(value)
}

internal fn Type.allows_sample(self, sample: Sample) -> Bool {
  decreases (@depth(), 13)
  claim result == @has(sample.value)

  @is_complement != @members.allows_sample(sample)
}

// Returns a value that the type allows, or none if it's empty.
pub fn Type.example(self) -> Value? {
  claim (result is none) == @is_empty()
  claim if result is some(value) {
    @has(value)
  } else {
    every value: Value { not @has(value) }
  }

  (try @sample()).written_out()
}

internal fn Type.sample(self) -> Sample? {
  claim (result is none) == @is_empty()
  claim if result is some(sample) {
    @has(sample.value)
  } else {
    every value: Value { not @has(value) }
  }

  if not @is_complement { return @members.example() }
  if @outsider is some(found) { found.sample } else { @members.plain_outsider() }
}

pub fn Type.is_empty(self) -> Bool {
  claim result == every value: Value { not @has(value) }

  proof if @outsider is none { @members.value.lacks_a_non_record() }
  not @is_complement and @members.is_empty()
}

// Returns a value that this type allows and the other rejects, or none if the other allows them
// all.
pub fn Type.example_outside(self, other: Type) -> Value? {
  claim if result is some(value) {
    @has(value) and not other.has(value)
  } else {
    every value: Value {
      if @has(value) { other.has(value) }
    }
  }

  outside = with Memo = Answers {} { @sample_outside(other) }
  (try outside).written_out()
}

internal fn Type.sample_outside(self, other: Type) -> Sample? {
  decreases (max(@depth(), other.depth()), 15, 5)
  claim if result is some(sample) {
    @has(sample.value) and not other.has(sample.value)
  } else {
    every value: Value {
      if @has(value) { other.has(value) }
    }
  }

  memo.sample_outside(self, other)
}

// Works out a comparison that the Memo doesn't have.
internal fn Type.work_out_sample_outside(self, other: Type) -> Sample? {
  decreases (max(@depth(), other.depth()), 15, 1)
  claim memo.settles(result, self, other)

  match (@is_complement, other.is_complement) {
    (false, false) => @members.example_outside(other.members.value)
    (true, true) => other.members.example_outside(@members.value)
    // The members are intersected or joined, so no clause is split.
    else => @difference_sharing_memo(other).sample()
  }
}

// Unlike `is_subset_of`, it tries the quick tests first.
internal fn Type.is_subset_sharing_memo(self, other: Type) -> Bool {
  decreases (max(@depth(), other.depth()), 16)
  claim result == every value: Value {
    if @has(value) { other.has(value) }
  }

  if @is_plainly_within(other) { return true }
  if @sample() is some(sample) and not other.allows_sample(sample) { return false }
  @sample_outside(other) is none
}

// Whether the other type allows all that this one does. If it doesn't, `example_outside` says why.
pub fn Type.is_subset_of(self, other: Type) -> Bool {
  claim result == every value: Value {
    if @has(value) { other.has(value) }
  }

  with Memo = Answers {} { @sample_outside(other) is none }
}

pub fn Type.is_equivalent_to(self, other: Type) -> Bool {
  claim result == every value: Value { @has(value) == other.has(value) }

  @is_subset_of(other) and other.is_subset_of(self)
}

// Whether some value of the type has just this part there, or for none, has nothing there.
pub spec fn Type.can_hold(self, key: Key, part: Value?) -> Bool {
  any value: Value { @has(value) and identical(value.part(key), part) }
}

// Returns the values that a field holds among this type's records, and whether the type has a value
// without that field. A value that isn't a record counts as being without it.
pub fn Type.field(self, name: Str) -> Slot {
  claim every value: Value {
    if @has(value) { result.has(value.part(:name(name))) }
  }

  claim every part: Value? {
    if result.has(part) { @can_hold(:name(name), part) }
  }

  with Memo = Answers {} {
    if not @is_complement { return @members.part(:name(name)) }

    slot = @members_among(Shape.record(Map(), is_open: true)).part(:name(name))
    Slot { values: slot.values, is_optional: slot.is_optional or @has_non_record() }
  }
}

// The same as `field`, for the item of a tuple. The first position is 0.
pub fn Type.item(self, position: Size) -> Slot {
  claim every value: Value {
    if @has(value) { result.has(value.part(:position(position))) }
  }

  claim every part: Value? {
    if result.has(part) and position < longest_tuple { @can_hold(:position(position), part) }
  }

  with Memo = Answers {} {
    // No List reaches this far, and no type tells such positions apart.
    if position >= longest_tuple {
      return Slot {
        values: @reachable_item(longest_tuple - 1).values,
        is_optional: not @is_empty(),
      }
    }

    @reachable_item(position)
  }
}

fn Type.reachable_item(self, position: Size) -> Slot {
  proved require position < longest_tuple
  claim every part: Value? { result.has(part) == @can_hold(:position(position), part) }

  if not @is_complement { return @members.part(:position(position)) }

  is_optional = @has_non_tuple() or @has_tuple_among(Lengths { high: position })
  if @members.has_unlimited_list() {
    tuples = @members_among(Shape.list(anything(), Lengths {}))
    return Slot { values: tuples.part(:position(position)).values, is_optional }
  }

  // Any other complement has every tuple that's long enough.
  prove every item: Value { @can_hold(:position(position), item) } by {
    complement_has_long_tuples(self, position, item)
  }

  Slot { values: anything(), is_optional }
}

// Whether some tuple of the type has this value as an item.
pub spec fn Type.has_item(self, item: Value) -> Bool {
  any value: Value { @has(value) and value.has_item(item) }
}

// Returns all that a loop over one of this type's tuples can see. Its other values add nothing.
pub fn Type.item_type(self) -> Type {
  claim every item: Value { result.has(item) == @has_item(item) }

  with Memo = Answers {} {
    if not @is_complement { return items.of_clauses(@members.clauses) }
    if @members.has_unlimited_list() {
      return items.of_clauses(@members_among(Shape.list(anything(), Lengths {})).clauses)
    }
  }

  prove every item: Value { @has_item(item) } by { complement_has_long_tuples(self, 0, item) }
  anything()
}

// Returns a complement's values of one shape.
fn Type.members_among(self, shape: Shape) -> Members {
  proved require @is_complement
  claim every value: Value { result.has(value) == (@has(value) and shape.has(value)) }

  shape_members(shape).difference(@members.value)
}

proof fn complement_has_long_tuples(outside: Type, position: Int, item: Value) {
  require outside.is_complement,
    not outside.members.has_unlimited_list(),
    0 <= position < longest_tuple
  claim outside.can_hold(:position(position), item)

  long = Value.tuple(range_list(0, longest_tuple).map(_ => item))
  prove every value: Value {
    if value is :tuple(items) and items.size == longest_tuple { outside.has(value) }
  }

  prove outside.has(long) and identical(long.part(:position(position)), some(item))
}

fn Type.has_non_tuple(self) -> Bool {
  claim result == any value: Value { @has(value) and value is not :tuple(_) }

  non_tuples = scalar_type(Scalars {}.complement()).union(open_record([]))
  @overlaps(non_tuples)
}

fn Type.has_non_record(self) -> Bool {
  proved require @is_complement
  claim result == any value: Value { @has(value) and value is not :record(_) }

  proof if @members.value.has_plain_outsider() { @members.value.lacks_a_non_record() }
  not @members.may_be_everything() or @has_tuple_among(Lengths {})
}

fn Type.has_tuple_among(self, lengths: Lengths) -> Bool {
  claim result == any value: Value {
    @has(value) and value is :tuple(parts) and lengths.has(parts.size)
  }

  shape_type(Shape.list(anything(), lengths)).sample_outside(@complement()) is not none
}

fn Type.overlaps(self, other: Type) -> Bool {
  claim result == any value: Value { @has(value) and other.has(value) }

  @intersection(other).sample() is not none
}

fn Type.phrase(self, glossary: Glossary) -> Phrase {
  claim every value: Value, names: Names {
    if glossary.is_from(names) { result.has(value, names) == @has(value) }
  }

  with Memo = Answers {} { describe(self, glossary) }
}

// A type prints as a simplified description, such as `null | {id: 1.., name?: text, ...}`.
pub Type is Shown {
  fn text(self) -> Text {
    claim any syntax: Syntax {
      syntax.spelling() == result
        and every value: Value, names: Names { syntax.has(value, names) == @has(value) }
    }

    // It can't be read as any other set.
    claim every syntax: Syntax {
      if syntax.spelling() == result {
        every value: Value, names: Names { syntax.has(value, names) == @has(value) }
      }
    }

    phrase = @phrase(Glossary.of([]))
    prove every syntax: Syntax {
      if syntax.spelling() == phrase.text { identical(syntax, phrase.syntax) }
    } by {
      readings.a_description_has_one_reading(syntax, phrase.syntax)
    }

    phrase.text
  }
}

// A type and the name to print for it, from `named`.
pub data NamedType { name: Text, allowed: Type }

pub fn named(name: Str, allowed: Type) -> NamedType {
  claim result.name == name and identical(result.allowed, allowed)

  NamedType { name, allowed }
}

// Returns the description, with a name in place of each part that has just that name's values. The
// outermost part and the first name win. A name is passed over if it isn't a plain word, if it's
// one that descriptions already use, such as `text`, or if it came earlier in the list.
pub fn Type.described_with(self, names: [NamedType]) -> Text {
  claim any syntax: Syntax {
    syntax.spelling() == result and every value: Value { syntax.has(value, names) == @has(value) }
  }

  // No name, however odd, lets it be read as any other set.
  claim every syntax: Syntax {
    if syntax.spelling() == result {
      every value: Value { syntax.has(value, names) == @has(value) }
    }
  }

  claim if @text() returns ordinary { not names.is_empty() or result == ordinary }

  phrase = @phrase(Glossary.of(names))
  prove every syntax: Syntax {
    if syntax.spelling() == phrase.text { identical(syntax, phrase.syntax) }
  } by {
    readings.a_description_has_one_reading(syntax, phrase.syntax)
  }

  phrase.text
}
