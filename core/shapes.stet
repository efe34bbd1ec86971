// A shape is one tuple type, list type or record type. It limits each part of a value on its own,
// with no regard to the other parts.
//
// This file builds shapes, and reads and changes their slots. Each other job has a file in shapes/.

part shapes/membership, shapes/quick_tests, shapes/intersection, shapes/subtraction, shapes/merging

import ../typesets { Type, anything }
import ./depths
import ./lengths { Lengths }
import ./list_forms { cut_to_length }
import ./samples { Sample }
import ./slots { Slot, absent, unrestricted }
import ./texts { unused_name }
import ./values { Key, Value, too_many_items }

pub type Outline = tuple(Size) | list(Lengths) | open_record | closed_record

// A list has no slots. It has one type for all of its items instead.
pub type Shape {
  pub readonly outline: Outline,
  pub readonly slots: Frozen<Map<Key, Slot>>,
  pub readonly item: Frozen<Type>? = none,
}
  claim (@item is not none) == (@outline is :list(_))
  claim every key, slot in @slots.value { fits(@outline, key, slot) }
  claim every key: Key {
    if @outline is :tuple(size) and key is :position(at) and 0 <= at < size { @slots.has(key) }
  }
  claim if @outline is :tuple(size) { size < too_many_items }

// A tuple has every position below its size and no other, and a record has only names.
pub spec fn fits(outline: Outline, key: Key, slot: Slot) -> Bool {
  match outline {
    :tuple(size) => key is :position(at) and 0 <= at < size and not slot.is_optional
    :list(_) => false
    :open_record | :closed_record => key is :name(_)
  }
}

pub spec fn Outline.has(self, value: Value) -> Bool {
  match self {
    :tuple(size) => value is :tuple(items) and items.size == size
    :list(lengths) => value is :tuple(items) and lengths.low <= items.size <= lengths.high
    :open_record | :closed_record => value is :record(_)
  }
}

pub spec fn Shape.has(self, value: Value) -> Bool {
  @outline.has(value) and every key: Key {
    if @slots.get(key) is some(slot) {
      if value.part(key) is some(part) { slot.values.has(part) } else { slot.is_optional }
    } else if @item is some(item) {
      value.part(key) is not some(part) or item.value.has(part)
    } else {
      value.part(key) is none or @outline is :open_record
    }
  }
}

// What `has` asks of each part. If `has` called this, the prover couldn't see its recursion end.
pub spec fn Shape.admits(self, key: Key, part: Value?) -> Bool {
  if @slots.get(key) is some(slot) {
    slot.has(part)
  } else if @item is some(item) {
    part is not some(value) or item.value.has(value)
  } else {
    part is none or @outline is :open_record
  }
}

pub proof fn Shape.allows_by_part(self) {
  claim every value: Value {
    @has(value) == match value {
      :tuple(items) => @outline.has(value)
        and every at, item in items { @admits(:position(at), item) }
      :record(fields) => @outline.has(value)
        and every name: Text { @admits(:name(name), fields.get(name)) }
      else => false
    }
  }
}

spec fn Shape.is_within_at(self, key: Key, other: Shape) -> Bool {
  every part: Value? {
    if @admits(key, part) { other.admits(key, part) }
  }
}

pub spec fn Shape.narrows(self, other: Shape) -> Bool {
  @outline == other.outline and every key: Key { @is_within_at(key, other) }
}

pub spec fn Shape.depth(self) -> Int { depths.of_shape(self) }

pub fn Shape.tuple(items: [Type]) -> Shape {
  claim result.depth() == 1 or any item in items { result.depth() == item.depth() + 1 }
  claim every value: Value {
    result.has(value)
      == (value is :tuple(parts)
        and parts.size == items.size
        and every at, item in items { item.has(parts[at]) })
  }

  var slots = Map<Key, Slot>()
  for at, item in items {
    invariant slots.size == at
    invariant every key: Key {
      identical(
        slots.get(key),
        if key is :position(i) and 0 <= i < at { some(Slot { values: items[i] }) } else { none },
      )
    }

    slots[:position(at)] = Slot { values: item }
  }

  Shape { outline: :tuple(items.size), slots: Frozen.of(slots) }
}

pub spec fn is_list_of(item: Type, lengths: Lengths, value: Value) -> Bool {
  value is :tuple(parts)
    and lengths.low <= parts.size <= lengths.high
    and every part in parts { item.has(part) }
}

pub fn Shape.list(item: Type, lengths: Lengths) -> Shape {
  claim result.depth() == item.depth() + 1
  claim result.item is some(it) and identical(it.value, item)
  claim every value: Value { result.has(value) == is_list_of(item, lengths, value) }

  list = Shape { outline: :list(lengths), slots: Frozen.of(Map()), item: Frozen.of(item) }
  proof list.allows_by_part()
  list
}

pub fn Shape.record(fields: Map<Text, Slot>, is_open: Bool) -> Shape {
  claim result.depth() == 1 or any _, slot in fields { result.depth() == slot.depth() + 1 }
  claim every value: Value {
    result.has(value)
      == (value is :record(parts)
        and (every name, slot in fields { slot.has(parts.get(name)) })
        and (is_open or every name, _ in parts { fields.has(name) }))
  }

  var slots = Map<Key, Slot>()
  for name, slot in fields {
    invariant every key: Key {
      identical(
        slots.get(key),
        if key is :name(it) and not _rest.has(it) { fields.get(it) } else { none },
      )
    }

    slots[:name(name)] = slot
  }

  shape = Shape {
    outline: if is_open { :open_record } else { :closed_record },
    slots: Frozen.of(slots),
  }

  prove every name, slot in fields { identical(shape.slots.get(:name(name)), some(slot)) }
  prove every value: Value {
    if value is :record(parts) and shape.has(value) {
      (every name, _ in fields { shape.admits(:name(name), parts.get(name)) })
        and every name, _ in parts { shape.admits(:name(name), parts.get(name)) }
    }
  }

  shape
}

pub spec fn Shape.is_list(self) -> Bool { @outline is :list(_) }

// Returns the type of a list's items and its lengths, or none for any other shape.
pub fn Shape.as_list(self) -> (Type, Lengths)? {
  claim (result is not none) == @is_list()
  claim if result is some((item, lengths)) {
    @outline == :list(lengths)
      and item.depth() < @depth()
      and every value: Value { @has(value) == is_list_of(item, lengths, value) }
  }

  proof @allows_by_part()
  :list(lengths) = @outline else return none
  ((try @item).value, lengths)
}

// Writes a list out as a tuple of one of its lengths.
pub fn Shape.at_size(self, size: Size) -> Shape {
  proved require @outline is :list(lengths) and lengths.has(size)
  claim result.outline == :tuple(size) and result.depth() <= @depth()
  claim every value: Value {
    result.has(value) == (@has(value) and result.outline.has(value))
  }

  (item, _) = @as_list() else never
  Shape.tuple(List.filled(size, item))
}

// Returns none for a record.
pub fn Outline.lengths(self) -> Lengths? {
  match self {
    :tuple(size) => Lengths.between(size, size)
    :list(lengths) => lengths
    :open_record | :closed_record => none
  }
}

fn Outline.intersection(self, other: Outline) -> Outline? {
  claim (result == self) == @is_within(other)
  claim every value: Value {
    (@has(value) and other.has(value)) == (result is some(common) and common.has(value))
  }

  match (self, other) {
    (:open_record, :closed_record) | (:closed_record, :open_record) => :closed_record
    (:list(a), :list(b)) => :list(try a.intersection(b))
    (:list(lengths), :tuple(size)) | (:tuple(size), :list(lengths)) => if lengths.allows(size) {
      :tuple(size)
    } else {
      none
    }
    else => if self == other { self } else { none }
  }
}

spec fn Outline.is_within(self, other: Outline) -> Bool {
  self == other
    or (self is :closed_record and other is :open_record)
    or (self is :list(own) and other is :list(wider) and own.is_within(wider))
    or (self is :tuple(size) and other is :list(lengths) and lengths.low <= size <= lengths.high)
}

// Whether the shape could have a slot for such a part.
pub fn Shape.can_have(self, key: Key) -> Bool {
  match @outline {
    :tuple(size) => key is :position(at) and 0 <= at < size
    :list(_) => false
    :open_record | :closed_record => key is :name(_)
  }
}

// Returns what the shape says of a part, whether or not it names it.
pub fn Shape.slot(self, key: Key) -> Slot {
  claim result.depth() < @depth()
  claim every part: Value? { result.has(part) == @admits(key, part) }
  claim if @slots.get(key) is some(slot) { identical(result, slot) }

  if @item is some(item) { return Slot { values: item.value, is_optional: true } }
  @slots.get(key) else if @outline is :open_record { unrestricted() } else { absent() }
}

pub fn Shape.with_slot(self, key: Key, slot: Slot) -> Shape {
  proved require fits(@outline, key, slot)
  claim result.depth() <= max(@depth(), slot.depth() + 1)
  claim result.outline == @outline
  claim every any_key: Key {
    every part: Value? {
      result.admits(any_key, part)
        == if any_key == key { slot.has(part) } else { @admits(any_key, part) }
    }
  }

  var changed = self
  changed.set_slot(key, slot)
  changed
}

// The other slots are only copied if another shape shares them.
fn Shape.set_slot(edit self, key: Key, slot: Slot) {
  proved require fits(@outline, key, slot)
  claim @depth() <= max((old self).depth(), slot.depth() + 1)
  claim @outline == old @outline
  claim every any_key: Key {
    every part: Value? {
      @admits(any_key, part)
        == if any_key == key { slot.has(part) } else { (old self).admits(any_key, part) }
    }
  }

  @slots.edit_value(slots => { slots[key] = slot })
}

// Whether the type of a part has shapes of its own.
pub fn Shape.is_nested_at(self, key: Key) -> Bool {
  @slots.get(key) is some(slot) and slot.values.has_shapes()
}

// Allows any value at each of these parts that the shape names.
pub fn Shape.widened_at(self, keys: [Key]) -> Shape {
  claim @narrows(result)
  claim result.depth() <= @depth()
  claim every key: Key {
    every part: Value? {
      if part is none or not keys.has(key) { result.admits(key, part) == @admits(key, part) }
    }
  }

  var slots = copy @slots.value
  for key in keys {
    invariant every any_key: Key {
      if @slots.get(any_key) is some(was) {
        slots.get(any_key) is some(slot)
          and slot.is_optional == was.is_optional
          and (identical(slot, was)
            or (keys.has(any_key)
              and slot.depth() == 0
              and every value: Value { slot.values.has(value) }))
      } else {
        not slots.has(any_key)
      }
    }

    if edit slots.get(key) is some(slot) { slot.values = anything() }
  }

  Shape { ..self, slots: Frozen.of(slots) }
}

// Returns a name that neither this shape nor any of the others has.
pub fn Shape.unused_name(self, others: [Shape]) -> Text {
  claim not @slots.has(:name(result))
  claim every other in others { not other.slots.has(:name(result)) }

  var taken = Set.of(@names())
  for other in others { taken.extend(other.names()) }
  unused_name(taken)
}

pub fn Shape.names(self) -> List<Text> {
  claim every name: Text { result.has(name) == @slots.has(:name(name)) }

  @slots.filter_map((key, _) => if key is :name(name) { name } else { none })
}

// Returns the keys that either shape names.
fn Shape.keys_with(self, other: Shape) -> List<Key> {
  claim every key: Key { result.has(key) == (@slots.has(key) or other.slots.has(key)) }

  @slots.keys() + other.slots.keys().filter(key => not @slots.has(key))
}
