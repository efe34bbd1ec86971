// What two shapes have in common.

part of shapes

// Returns none if no value has both shapes.
pub fn Shape.intersection(self, other: Shape) -> Shape? {
  decreases (max(@depth(), other.depth()), 0, 1)
  claim if result is some(common) { common.depth() <= max(@depth(), other.depth()) }
  claim every value: Value {
    (@has(value) and other.has(value)) == (result is some(common) and common.has(value))
  }

  if @is_plainly_apart_from(other) { return none }
  if @as_list() is some((item, lengths)) and other.as_list() is some((other_item, other_lengths)) {
    return Shape.list(item.common_with(other_item), try lengths.intersection(other_lengths))
  }

  @cut_to_length_of(other) else other.cut_to_length_of(self) else @intersection_by_slots(other)
}

// The same as `intersection`, but a tuple stays a tuple if a list has all of it.
pub fn Shape.narrowed_to(self, other: Shape) -> Shape? {
  decreases (max(@depth(), other.depth()), 0, 2)
  claim if result is some(common) { common.depth() <= max(@depth(), other.depth()) }
  claim every value: Value {
    (@has(value) and other.has(value)) == (result is some(common) and common.has(value))
  }

  if @is_tuple_within(other) { self } else { @intersection(other) }
}

// A list stays a list if a tuple only limits its length, so that it can still print as one. The
// items are compared by meaning, since how they were built mustn't decide that.
fn Shape.cut_to_length_of(self, tuple: Shape) -> Shape? {
  decreases (max(@depth(), tuple.depth()), 0, 0)
  claim if result is some(common) {
    common.depth() <= @depth()
      and every value: Value { common.has(value) == (@has(value) and tuple.has(value)) }
  }

  (item, lengths) = try @as_list()
  :tuple(size) = tuple.outline else return none
  if size == 0 or not lengths.allows(size) { return none }
  for at in 0..size {
    invariant every done in 0..at {
      every part: Value {
        if item.has(part) { tuple.admits(:position(done), part) }
      }
    }

    if not item.is_within(tuple.slot(:position(at)).values) { return none }
  }

  proof tuple.allows_by_part()
  Shape.list(item, Lengths.only(size))
}

fn Shape.is_tuple_within(self, list: Shape) -> Bool {
  decreases (max(@depth(), list.depth()), 0, 0)
  claim if result {
    every value: Value {
      if @has(value) { list.has(value) }
    }
  }

  :tuple(size) = @outline else return false
  (item, lengths) = list.as_list() else return false
  if not lengths.allows(size) { return false }
  for _, slot in @slots.value {
    if not slot.values.is_within(item) { return false }
  }

  true
}

// Rewrites a tuple as a list, if each of its items has just this type's values.
pub fn Shape.as_list_of(self, item: Type) -> Shape? {
  decreases (max(@depth(), item.depth() + 1), 0, 1)
  claim if result is some(list) {
    list.depth() <= item.depth() + 1 and every value: Value { list.has(value) == @has(value) }
  }

  if @outline is not :tuple(_) { return none }
  any_length = Shape.list(item, Lengths {})
  if @is_tuple_within(any_length) { any_length.cut_to_length_of(self) } else { none }
}

fn Shape.intersection_by_slots(self, other: Shape) -> Shape? {
  proved require not (@is_list() and other.is_list())
  decreases (max(@depth(), other.depth()), 0, 0)
  claim if result is some(common) { common.depth() <= max(@depth(), other.depth()) }
  claim every value: Value {
    (@has(value) and other.has(value)) == (result is some(common) and common.has(value))
  }

  outline = try @outline.intersection(other.outline)
  var slots = Map<Key, Slot>()
  keys = @keys_with(other)
  for at, key in keys {
    invariant every done: Key { slots.has(done) == keys[..at].has(done) }
    invariant every _, slot in slots { slot.depth() < max(@depth(), other.depth()) }
    invariant every done, slot in slots {
      fits(outline, done, slot) and every part: Value? {
        slot.has(part) == (@admits(done, part) and other.admits(done, part))
      }
    }

    slot = @slot(key).common_with(other.slot(key))
    if slot.is_empty() { return none }
    slots[key] = slot
  }

  Shape { outline, slots: Frozen.of(slots) }
}
