// A shape is one tuple type, list type or record type. It limits each part of a value on its own,
// with no regard to the other parts.

import ../typesets { Type, anything }
import ./depths
import ./lengths { Lengths }
import ./samples { Sample }
import ./slots { Slot, absent, unrestricted }
import ./texts { unused_name }
import ./values { Key, Value, too_many_items }

pub type Outline = tuple(Size) | list(Lengths) | open_record | closed_record

// A list has no slots. It has one type for all of its items instead.
pub type Shape {
  pub readonly outline: Outline,
  pub readonly slots: Frozen<Map<Key, Slot>>,
  pub readonly item: Frozen<Type>? = none,
}
  claim (@item is not none) == (@outline is :list(_))
  claim every key, slot in @slots.value { fits(@outline, key, slot) }
  claim every key: Key {
    if @outline is :tuple(size) and key is :position(at) and 0 <= at < size { @slots.has(key) }
  }
  claim if @outline is :tuple(size) { size < too_many_items }

// A tuple has every position below its size and no other, and a record has only names.
pub spec fn fits(outline: Outline, key: Key, slot: Slot) -> Bool {
  match outline {
    :tuple(size) => key is :position(at) and 0 <= at < size and not slot.is_optional
    :list(_) => false
    :open_record | :closed_record => key is :name(_)
  }
}

pub spec fn Outline.has(self, value: Value) -> Bool {
  match self {
    :tuple(size) => value is :tuple(items) and items.size == size
    :list(lengths) => value is :tuple(items) and lengths.low <= items.size <= lengths.high
    :open_record | :closed_record => value is :record(_)
  }
}

pub spec fn Shape.has(self, value: Value) -> Bool {
  @outline.has(value) and every key: Key {
    if @slots.get(key) is some(slot) {
      if value.part(key) is some(part) { slot.values.has(part) } else { slot.is_optional }
    } else if @item is some(item) {
      value.part(key) is not some(part) or item.value.has(part)
    } else {
      value.part(key) is none or @outline is :open_record
    }
  }
}

// What `has` asks of each part. If `has` called this, the prover couldn't see its recursion end.
pub spec fn Shape.admits(self, key: Key, part: Value?) -> Bool {
  if @slots.get(key) is some(slot) {
    slot.has(part)
  } else if @item is some(item) {
    part is not some(value) or item.value.has(value)
  } else {
    part is none or @outline is :open_record
  }
}

pub proof fn Shape.allows_by_part(self) {
  claim every value: Value {
    @has(value) == match value {
      :tuple(items) => @outline.has(value)
        and every at, item in items { @admits(:position(at), item) }
      :record(fields) => @outline.has(value)
        and every name: Text { @admits(:name(name), fields.get(name)) }
      else => false
    }
  }
}

pub spec fn Shape.depth(self) -> Int { depths.of_shape(self) }

pub fn Shape.tuple(items: [Type]) -> Shape {
  claim result.depth() == 1 or any item in items { result.depth() == item.depth() + 1 }
  claim every value: Value {
    result.has(value)
      == (value is :tuple(parts)
        and parts.size == items.size
        and every at, item in items { item.has(parts[at]) })
  }

  var slots = Map<Key, Slot>()
  for at, item in items {
    invariant slots.size == at
    invariant every key: Key {
      identical(
        slots.get(key),
        if key is :position(i) and 0 <= i < at { some(Slot { values: items[i] }) } else { none },
      )
    }

    slots[:position(at)] = Slot { values: item }
  }

  Shape { outline: :tuple(items.size), slots: Frozen.of(slots) }
}

pub spec fn is_list_of(item: Type, lengths: Lengths, value: Value) -> Bool {
  value is :tuple(parts)
    and lengths.low <= parts.size <= lengths.high
    and every part in parts { item.has(part) }
}

pub fn Shape.list(item: Type, lengths: Lengths) -> Shape {
  claim result.depth() == item.depth() + 1
  claim result.item is some(it) and identical(it.value, item)
  claim every value: Value { result.has(value) == is_list_of(item, lengths, value) }

  list = Shape { outline: :list(lengths), slots: Frozen.of(Map()), item: Frozen.of(item) }
  proof list.allows_by_part()
  list
}

pub fn Shape.record(fields: Map<Text, Slot>, is_open: Bool) -> Shape {
  claim result.depth() == 1 or any _, slot in fields { result.depth() == slot.depth() + 1 }
  claim every value: Value {
    result.has(value)
      == (value is :record(parts)
        and (every name, slot in fields { slot.has(parts.get(name)) })
        and (is_open or every name, _ in parts { fields.has(name) }))
  }

  var slots = Map<Key, Slot>()
  for name, slot in fields {
    invariant every key: Key {
      identical(
        slots.get(key),
        if key is :name(it) and not _rest.has(it) { fields.get(it) } else { none },
      )
    }

    slots[:name(name)] = slot
  }

  shape = Shape {
    outline: if is_open { :open_record } else { :closed_record },
    slots: Frozen.of(slots),
  }

  prove every name, slot in fields { identical(shape.slots.get(:name(name)), some(slot)) }
  prove every value: Value {
    if value is :record(parts) and shape.has(value) {
      (every name, _ in fields { shape.admits(:name(name), parts.get(name)) })
        and every name, _ in parts { shape.admits(:name(name), parts.get(name)) }
    }
  }

  shape
}

pub spec fn Shape.is_list(self) -> Bool { @outline is :list(_) }

// Returns the type of a list's items and its lengths, or none for any other shape.
pub fn Shape.as_list(self) -> (Type, Lengths)? {
  claim (result is not none) == @is_list()
  claim if result is some((item, lengths)) {
    @outline == :list(lengths)
      and item.depth() < @depth()
      and every value: Value { @has(value) == is_list_of(item, lengths, value) }
  }

  proof @allows_by_part()
  :list(lengths) = @outline else return none
  ((try @item).value, lengths)
}

// Writes a list out as a tuple of one of its lengths.
pub fn Shape.at_size(self, size: Size) -> Shape {
  proved require @outline is :list(lengths) and lengths.has(size)
  claim result.outline == :tuple(size) and result.depth() <= @depth()
  claim every value: Value {
    result.has(value) == (@has(value) and result.outline.has(value))
  }

  (item, _) = @as_list() else never
  Shape.tuple(List.filled(size, item))
}

// Returns none for a record.
pub fn Outline.lengths(self) -> Lengths? {
  match self {
    :tuple(size) => Lengths.between(size, size)
    :list(lengths) => lengths
    :open_record | :closed_record => none
  }
}

// Whether the shape could have a slot for such a part.
pub fn Shape.can_have(self, key: Key) -> Bool {
  match @outline {
    :tuple(size) => key is :position(at) and 0 <= at < size
    :list(_) => false
    :open_record | :closed_record => key is :name(_)
  }
}

// Returns what the shape says of a part, whether or not it names it.
pub fn Shape.slot(self, key: Key) -> Slot {
  claim result.depth() < @depth()
  claim every part: Value? { result.has(part) == @admits(key, part) }
  claim if @slots.get(key) is some(slot) { identical(result, slot) }

  if @item is some(item) { return Slot { values: item.value, is_optional: true } }
  @slots.get(key) else if @outline is :open_record { unrestricted() } else { absent() }
}

pub fn Shape.allows(self, value: Value) -> Bool {
  decreases (@depth(), 0)
  claim result == @has(value)

  if @as_list() is some((item, lengths)) {
    :tuple(parts) = value else return false
    return lengths.allows(parts.size) and parts.all(part => item.allows(part))
  }

  has_outline = match (@outline, value) {
    (:tuple(size), :tuple(items)) => items.size == size
    (:open_record, :record(_)) => true
    (:closed_record, :record(fields)) => fields.all((name, _) => @slots.has(:name(name)))
    else => false
  }

  if not has_outline { return false }
  for key, slot in @slots.value {
    if not slot.allows(value.part(key)) { return false }
  }

  true
}

pub fn Shape.allows_sample(self, sample: Sample) -> Bool {
  decreases (@depth(), 0, 2)
  claim result == @has(sample.value)

  (item, lengths) = @as_list() else return @allows_apart_from(none, sample)
  :tuple(parts, size) = sample.form else return false
  lengths.allows(size) and parts.all(part => item.allows_sample(part))
}

// Comparing a smaller part than this costs little more than testing a sample against it.
const large_part_size = 200

// A test to make before comparing parts in order. It passes over the first large one, which is
// tested when its turn comes. Otherwise a deep type would be tested again at every level.
pub fn Shape.may_allow(self, sample: Sample) -> Bool {
  for key, slot in @slots.value {
    if slot.values.members_fingerprint.size >= large_part_size {
      return @allows_apart_from(key, sample)
    }
  }

  @allows_sample(sample)
}

// Whether the shape allows all of a sample but one part, which it may or may not allow.
pub fn Shape.allows_apart_from(self, ignored: Key?, sample: Sample) -> Bool {
  decreases (@depth(), 0, 1)
  claim result
    == (@outline.has(sample.value)
      and every key: Key { ignored == key or @admits(key, sample.value.part(key)) })

  has_outline = match (@outline, sample.form) {
    (:tuple(size), :tuple(_, length)) => length == size
    (:list(lengths), :tuple(_, length)) =>
      lengths.allows(length) and @allows_items_apart_from(ignored, sample, length)
    (:open_record, :record(_)) => true
    (:closed_record, :record(fields)) =>
      fields.all((name, _) => @slots.has(:name(name)) or ignored == Key.name(name))
    else => false
  }

  if not has_outline { return false }
  for key, slot in @slots.value {
    invariant every done: Key {
      if @slots.has(done) and not _rest.has(done) {
        ignored == done or @admits(done, sample.value.part(done))
      }
    }

    if ignored != key and not slot.allows_sample(sample.part(key)) { return false }
  }

  true
}

fn Shape.allows_items_apart_from(self, ignored: Key?, sample: Sample, count: Size) -> Bool {
  decreases (@depth(), 0, 0)
  claim result == every at in 0..count {
    ignored == Key.position(at) or @admits(:position(at), sample.value.part(:position(at)))
  }

  for at in 0..count {
    key = Key.position(at)
    if ignored != key and not @slot(key).allows_sample(sample.part(key)) { return false }
  }

  true
}

// Returns a value with as few fields or items as the shape allows, or none if it's empty.
pub fn Shape.example(self) -> Sample? {
  claim if result is some(sample) {
    @has(sample.value)
  } else {
    every value: Value { not @has(value) }
  }

  if @as_list() is some((item, lengths)) {
    return Sample.tuple(if lengths.low == 0 { [] } else { [try item.sample()] }, lengths.low)
  }

  if @outline is :tuple(size) {
    var items = List<Sample>()
    for at in 0..size {
      invariant items.size == at
        and every done, item in items { @admits(:position(done), item.value) }

      items.push(try @slots.value[:position(at)].values.sample())
    }

    return Sample.tuple(items, size)
  }

  var fields = Map<Text, Sample>()
  for key, slot in @slots.value {
    invariant every name, part in fields {
      @slots.get(:name(name)) is some(it) and it.values.has(part.value)
    }

    invariant every done, it in @slots.value {
      if done is :name(name) and not _rest.has(done) { it.is_optional or fields.has(name) }
    }

    if key is :name(name) and not slot.is_optional { fields[name] = try slot.values.sample() }
  }

  Sample.record(fields)
}

// A quick test that builds nothing. If it's true, no value has both shapes, but it misses some such
// pairs. It's what keeps a union of many tagged records fast.
pub fn Shape.is_plainly_apart_from(self, other: Shape) -> Bool {
  decreases (max(@depth(), other.depth()), 0, 1)
  claim if result {
    every value: Value { not (@has(value) and other.has(value)) }
  }

  if @outline.intersection(other.outline) is none { return true }
  if @outline is :list(_) { return other.is_plainly_apart_from_list(self) }
  if other.outline is :list(_) { return @is_plainly_apart_from_list(other) }

  @slots.any((key, slot) => {
    if other.slots.get(key) is some(other_slot) {
      slot.is_plainly_apart_from(other_slot)
    } else {
      not slot.is_optional and other.outline is :closed_record
    }
  })
}

fn Shape.is_plainly_apart_from_list(self, list: Shape) -> Bool {
  decreases (max(@depth(), list.depth()), 0, 0)
  claim if result {
    every value: Value { not (@has(value) and list.has(value)) }
  }

  (item, lengths) = list.as_list() else return false
  if @as_list() is some((own_item, own_lengths)) {
    return max(lengths.low, own_lengths.low) > 0 and own_item.is_plainly_within(item.complement())
  }

  @slots.any((key, slot) => slot.is_plainly_apart_from(list.slot(key)))
}

// Another quick test that builds nothing. If it's true, the other shape has every value of this
// one. It misses a part that only several clauses cover between them. An exact test would subtract
// the parts' types, and doing that more than once at each level takes time exponential in how
// deeply types are nested.
pub fn Shape.is_plainly_within(self, other: Shape) -> Bool {
  decreases (max(@depth(), other.depth()), 0, 2)
  claim if result {
    every value: Value {
      if @has(value) { other.has(value) }
    }
  }

  if @outline.intersection(other.outline) != @outline { return false }
  if other.outline is :list(_) {
    @has_items_plainly_within(other)
  } else {
    @has_slots_plainly_within(other)
  }
}

fn Shape.has_slots_plainly_within(self, other: Shape) -> Bool {
  proved require @outline.is_within(other.outline) and not other.is_list()
  decreases (max(@depth(), other.depth()), 0, 1)
  claim if result {
    every key: Key { @is_within_at(key, other) }
  }

  other.slots.all((key, _) => @is_plainly_within_at(key, other))
    and (other.outline is :open_record
      or @slots.all((key, slot) => other.slots.has(key) or slot.values.is_empty()))
}

fn Shape.has_items_plainly_within(self, list: Shape) -> Bool {
  proved require @outline.is_within(list.outline) and list.is_list()
  decreases (max(@depth(), list.depth()), 0, 1)
  claim if result {
    every key: Key { @is_within_at(key, list) }
  }

  if @outline is :list(_) { return @is_plainly_within_at(:position(0), list) }
  @slots.all((key, _) => @is_plainly_within_at(key, list))
}

// Whether a tuple or a list plainly allows every value of a type at each of its positions.
pub fn Shape.plainly_takes_any(self, item: Type) -> Bool {
  claim if result and @outline.lengths() is some(lengths) {
    every value: Value {
      if is_list_of(item, lengths, value) { @has(value) }
    }
  }

  if @item is some(own) { return item.is_plainly_within(own.value) }
  @slots.all((_, slot) => item.is_plainly_within(slot.values))
}

fn Shape.is_plainly_within_at(self, key: Key, other: Shape) -> Bool {
  decreases (max(@depth(), other.depth()), 0, 0)
  claim if result { @is_within_at(key, other) }

  @slot(key).is_plainly_within(other.slot(key))
}

// Returns none if no value has both shapes.
pub fn Shape.intersection(self, other: Shape) -> Shape? {
  decreases (max(@depth(), other.depth()), 0, 1)
  claim if result is some(common) { common.depth() <= max(@depth(), other.depth()) }
  claim every value: Value {
    (@has(value) and other.has(value)) == (result is some(common) and common.has(value))
  }

  if @is_plainly_apart_from(other) { return none }
  if @as_list() is some((item, lengths)) and other.as_list() is some((other_item, other_lengths)) {
    return Shape.list(item.common_with(other_item), try lengths.intersection(other_lengths))
  }

  @cut_to_length_of(other) else other.cut_to_length_of(self) else @intersection_by_slots(other)
}

// The same as `intersection`, but a tuple stays a tuple if a list has all of it.
pub fn Shape.narrowed_to(self, other: Shape) -> Shape? {
  decreases (max(@depth(), other.depth()), 0, 2)
  claim if result is some(common) { common.depth() <= max(@depth(), other.depth()) }
  claim every value: Value {
    (@has(value) and other.has(value)) == (result is some(common) and common.has(value))
  }

  if @is_tuple_within(other) { self } else { @intersection(other) }
}

// A list stays a list if a tuple only limits its length, so that it can still print as one. The
// items are compared by meaning, since how they were built mustn't decide that.
fn Shape.cut_to_length_of(self, tuple: Shape) -> Shape? {
  decreases (max(@depth(), tuple.depth()), 0, 0)
  claim if result is some(common) {
    common.depth() <= @depth()
      and every value: Value { common.has(value) == (@has(value) and tuple.has(value)) }
  }

  (item, lengths) = try @as_list()
  :tuple(size) = tuple.outline else return none
  if size == 0 or not lengths.allows(size) { return none }
  for at in 0..size {
    invariant every done in 0..at {
      every part: Value {
        if item.has(part) { tuple.admits(:position(done), part) }
      }
    }

    if not item.is_within(tuple.slot(:position(at)).values) { return none }
  }

  proof tuple.allows_by_part()
  Shape.list(item, Lengths.only(size))
}

fn Shape.is_tuple_within(self, list: Shape) -> Bool {
  decreases (max(@depth(), list.depth()), 0, 0)
  claim if result {
    every value: Value {
      if @has(value) { list.has(value) }
    }
  }

  :tuple(size) = @outline else return false
  (item, lengths) = list.as_list() else return false
  if not lengths.allows(size) { return false }
  for _, slot in @slots.value {
    if not slot.values.is_within(item) { return false }
  }

  true
}

// Rewrites a tuple as a list, if each of its items has just this type's values.
pub fn Shape.as_list_of(self, item: Type) -> Shape? {
  decreases (max(@depth(), item.depth() + 1), 0, 1)
  claim if result is some(list) {
    list.depth() <= item.depth() + 1 and every value: Value { list.has(value) == @has(value) }
  }

  if @outline is not :tuple(_) { return none }
  any_length = Shape.list(item, Lengths {})
  if @is_tuple_within(any_length) { any_length.cut_to_length_of(self) } else { none }
}

fn Shape.intersection_by_slots(self, other: Shape) -> Shape? {
  proved require not (@is_list() and other.is_list())
  decreases (max(@depth(), other.depth()), 0, 0)
  claim if result is some(common) { common.depth() <= max(@depth(), other.depth()) }
  claim every value: Value {
    (@has(value) and other.has(value)) == (result is some(common) and common.has(value))
  }

  outline = try @outline.intersection(other.outline)
  var slots = Map<Key, Slot>()
  keys = @keys_with(other)
  for at, key in keys {
    invariant every done: Key { slots.has(done) == keys[..at].has(done) }
    invariant every _, slot in slots { slot.depth() < max(@depth(), other.depth()) }
    invariant every done, slot in slots {
      fits(outline, done, slot) and every part: Value? {
        slot.has(part) == (@admits(done, part) and other.admits(done, part))
      }
    }

    slot = @slot(key).common_with(other.slot(key))
    if slot.is_empty() { return none }
    slots[key] = slot
  }

  Shape { outline, slots: Frozen.of(slots) }
}

fn Outline.intersection(self, other: Outline) -> Outline? {
  claim (result == self) == @is_within(other)
  claim every value: Value {
    (@has(value) and other.has(value)) == (result is some(common) and common.has(value))
  }

  match (self, other) {
    (:open_record, :closed_record) | (:closed_record, :open_record) => :closed_record
    (:list(a), :list(b)) => :list(try a.intersection(b))
    (:list(lengths), :tuple(size)) | (:tuple(size), :list(lengths)) => if lengths.allows(size) {
      :tuple(size)
    } else {
      none
    }
    else => if self == other { self } else { none }
  }
}

// What's left of a shape once another is taken away from it.
pub type Remainder =
  | everything
  | nothing
  | narrower           // Just one part can fall outside the other shape, so it has to.
  | forked(List<Key>)  // Any of these parts may be a way out, and no other is.
  | extra_fields       // An open record lost a closed one, so at least its larger records are left.

// One part of a shape, cut into what another shape allows there and what it doesn't.
pub data Fork { key: Key, inside: Slot, outside: Slot }

pub spec fn Fork.divides(self, shape: Shape, other: Shape) -> Bool {
  fits(shape.outline, @key, @inside)
    and fits(shape.outline, @key, @outside)
    and shape.has_way_out(@key, other)
    and max(@inside.depth(), @outside.depth()) < max(shape.depth(), other.depth())
    and every part: Value? {
      @inside.has(part) == (shape.admits(@key, part) and other.admits(@key, part))
        and @outside.has(part) == (shape.admits(@key, part) and not other.admits(@key, part))
    }
}

// Narrows this shape to what the other leaves of it, if that's one shape, and otherwise leaves it
// alone. A search asks this again after each choice, so it only subtracts a part's type if that
// settles the other shape for good. See is_plainly_within.
pub fn Shape.take_away(edit self, other: Shape) -> Remainder {
  proved require not @is_list()
  decreases (max(@depth(), other.depth()), 0, 2)
  claim if result is :narrower {
    @narrows(old self) and @depth() <= max((old self).depth(), other.depth())
  } else {
    identical(self, old self)
  }

  claim match result {
    :everything => every value: Value { not (@has(value) and other.has(value)) }
    :nothing => every value: Value {
      if @has(value) { other.has(value) }
    }
    :narrower => every value: Value {
      @has(value) == ((old self).has(value) and not other.has(value))
    }
    :forked(keys) => @is_within_apart_from(keys, other)
    :extra_fields => @outline is :open_record and other.outline is :closed_record
  }

  if @outline.intersection(other.outline) is none { return :everything }
  keys = @possible_ways_out(other) else return :extra_fields
  if keys.size > 1 { return :forked(keys) }

  only = @first_fork(keys, other) else return :nothing
  prove every key: Key { key == only.key or @is_within_at(key, other) }
  prove every value: Value {
    if @has(value) {
      other.has(value) == other.admits(only.key, value.part(only.key))
    }
  }

  if only.inside.is_empty() { return :everything }
  @set_slot(only.key, only.outside)
  :narrower
}

// Returns the parts at which a value of this shape may fall outside the other, or none if it can do
// that by its outline alone.
pub fn Shape.possible_ways_out(self, other: Shape) -> List<Key>? {
  proved require not @is_list()
  decreases (max(@depth(), other.depth()), 0, 1)
  claim (result is none) == (@outline.intersection(other.outline) != @outline)
  claim if result is some(keys) { @is_within_apart_from(keys, other) }

  if @outline.intersection(other.outline) != @outline { return none }

  // An open record only limits the fields that it names.
  named = if other.outline is :open_record { other.slots.keys() } else { @keys_with(other) }
  named.filter(key => not @is_plainly_within_at(key, other))
}

// Cuts the first of these parts that's a way out of the other shape.
pub fn Shape.first_fork(self, keys: [Key], other: Shape) -> Fork? {
  decreases (max(@depth(), other.depth()), 0, 0)
  claim if @is_within_apart_from(keys, other) {
    if result is some(fork) {
      keys.has(fork.key) and fork.divides(self, other)
    } else {
      every value: Value {
        if @has(value) { other.has(value) }
      }
    }
  }

  for at, key in keys {
    invariant every done in keys[..at] { @is_within_at(done, other) }

    (slot, other_slot) = (@slot(key), other.slot(key))
    outside = slot.minus(other_slot)
    if outside.is_empty() { continue }
    return Fork { key, inside: slot.common_with(other_slot), outside }
  }

  none
}

pub spec fn Shape.is_within_apart_from(self, keys: [Key], other: Shape) -> Bool {
  @outline is not :list(_)
    and @outline.is_within(other.outline)
    and every key: Key { keys.has(key) or @is_within_at(key, other) }
}

spec fn Outline.is_within(self, other: Outline) -> Bool {
  self == other
    or (self is :closed_record and other is :open_record)
    or (self is :list(own) and other is :list(wider) and own.is_within(wider))
    or (self is :tuple(size) and other is :list(lengths) and lengths.low <= size <= lengths.high)
}

pub proof fn Shape.one_part_decides(self, key: Key, other: Shape) {
  require @is_within_apart_from([key], other)
  claim every value: Value {
    if @has(value) { other.has(value) == other.admits(key, value.part(key)) }
  }
}

spec fn Shape.is_within_at(self, key: Key, other: Shape) -> Bool {
  every part: Value? {
    if @admits(key, part) { other.admits(key, part) }
  }
}

// Whether a value of this shape could get past the other by what it has at one part. The extra
// fields of an open record and the items of a list don't count, since the search doesn't branch on
// them.
pub spec fn Shape.has_way_out(self, key: Key, other: Shape) -> Bool {
  not @is_within_at(key, other)
    and @outline is not :list(_)
    and (@outline is not :open_record or other.outline is :open_record)
}

pub spec fn Shape.narrows(self, other: Shape) -> Bool {
  @outline == other.outline and every key: Key { @is_within_at(key, other) }
}

// Returns the union of two shapes that are plainly the same in all but one part, or in all but
// their lengths.
pub fn Shape.merged_with(self, other: Shape) -> Shape? {
  decreases (max(@depth(), other.depth()), 0)
  claim if result is some(merged) { merged.depth() <= max(@depth(), other.depth()) }
  claim if result is some(merged) {
    every value: Value { merged.has(value) == (@has(value) or other.has(value)) }
  }

  if @as_list() is some((item, lengths)) {
    (other_item, other_lengths) = try other.as_list()
    both = try lengths.union(other_lengths)
    return if item.is_plainly_same_as(other_item) { Shape.list(item, both) } else { none }
  }

  if @outline != other.outline { return none }
  var differing: Key? = none
  keys = @keys_with(other)
  for at, key in keys {
    invariant if differing is some(it) { keys.has(it) }
    invariant every done in keys[..at] {
      differing == done or every part: Value? { @admits(done, part) == other.admits(done, part) }
    }

    if @is_plainly_within_at(key, other) and other.is_plainly_within_at(key, self) { continue }
    if differing is not none { return none }
    differing = key
  }

  prove every key: Key {
    differing == key or every part: Value? { @admits(key, part) == other.admits(key, part) }
  }

  key = differing else return self
  @with_slot(key, @slot(key).plus(other.slot(key)))
}

pub fn Shape.with_slot(self, key: Key, slot: Slot) -> Shape {
  proved require fits(@outline, key, slot)
  claim result.depth() <= max(@depth(), slot.depth() + 1)
  claim result.outline == @outline
  claim every any_key: Key {
    every part: Value? {
      result.admits(any_key, part)
        == if any_key == key { slot.has(part) } else { @admits(any_key, part) }
    }
  }

  var changed = self
  changed.set_slot(key, slot)
  changed
}

// The other slots are only copied if another shape shares them.
fn Shape.set_slot(edit self, key: Key, slot: Slot) {
  proved require fits(@outline, key, slot)
  claim @depth() <= max((old self).depth(), slot.depth() + 1)
  claim @outline == old @outline
  claim every any_key: Key {
    every part: Value? {
      @admits(any_key, part)
        == if any_key == key { slot.has(part) } else { (old self).admits(any_key, part) }
    }
  }

  @slots.edit_value(slots => { slots[key] = slot })
}

// Whether the type of a part has shapes of its own.
pub fn Shape.is_nested_at(self, key: Key) -> Bool {
  @slots.get(key) is some(slot) and not slot.values.members.clauses.is_empty()
}

// Allows any value at each of these parts that the shape names.
pub fn Shape.widened_at(self, keys: [Key]) -> Shape {
  claim @narrows(result)
  claim result.depth() <= @depth()
  claim every key: Key {
    every part: Value? {
      if part is none or not keys.has(key) { result.admits(key, part) == @admits(key, part) }
    }
  }

  var slots = copy @slots.value
  for key in keys {
    invariant every any_key: Key {
      if @slots.get(any_key) is some(was) {
        slots.get(any_key) is some(slot)
          and slot.is_optional == was.is_optional
          and (identical(slot, was)
            or (keys.has(any_key)
              and slot.depth() == 0
              and every value: Value { slot.values.has(value) }))
      } else {
        not slots.has(any_key)
      }
    }

    if edit slots.get(key) is some(slot) { slot.values = anything() }
  }

  Shape { ..self, slots: Frozen.of(slots) }
}

// Returns a name that neither this shape nor any of the others has.
pub fn Shape.unused_name(self, others: [Shape]) -> Text {
  claim not @slots.has(:name(result))
  claim every other in others { not other.slots.has(:name(result)) }

  var taken = Set.of(@names())
  for other in others { taken.extend(other.names()) }
  unused_name(taken)
}

pub fn Shape.names(self) -> List<Text> {
  claim every name: Text { result.has(name) == @slots.has(:name(name)) }

  @slots.filter_map((key, _) => if key is :name(name) { name } else { none })
}

// Returns the keys that either shape names.
fn Shape.keys_with(self, other: Shape) -> List<Key> {
  claim every key: Key { result.has(key) == (@slots.has(key) or other.slots.has(key)) }

  @slots.keys() + other.slots.keys().filter(key => not @slots.has(key))
}
