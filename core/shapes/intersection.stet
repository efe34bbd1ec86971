// What two shapes have in common. list_forms.stet says when that's a list.

part of shapes

// Returns none if no value has both shapes.
pub fn Shape.intersection(self, other: Shape) -> Shape? {
  decreases (max(@depth(), other.depth()), 0, 1)
  claim if result is some(common) { common.depth() <= max(@depth(), other.depth()) }
  claim every value: Value {
    (@has(value) and other.has(value)) == (result is some(common) and common.has(value))
  }

  if @is_plainly_apart_from(other) { return none }
  if @as_list() is some((item, lengths)) and other.as_list() is some((other_item, other_lengths)) {
    return Shape.list(
      item.intersection_sharing_memo(other_item),
      try lengths.intersection(other_lengths),
    )
  }

  cut_to_length(self, other) else cut_to_length(other, self) else @intersection_by_slots(other)
}

fn Shape.intersection_by_slots(self, other: Shape) -> Shape? {
  proved require not (@is_list() and other.is_list())
  decreases (max(@depth(), other.depth()), 0, 0)
  claim if result is some(common) { common.depth() <= max(@depth(), other.depth()) }
  claim every value: Value {
    (@has(value) and other.has(value)) == (result is some(common) and common.has(value))
  }

  outline = try @outline.intersection(other.outline)
  var slots = Map<Key, Slot>()
  keys = @keys_with(other)
  for at, key in keys {
    invariant every done: Key { slots.has(done) == keys[..at].has(done) }
    invariant every _, slot in slots { slot.depth() < max(@depth(), other.depth()) }
    invariant every done, slot in slots {
      fits(outline, done, slot) and every part: Value? {
        slot.has(part) == (@admits(done, part) and other.admits(done, part))
      }
    }

    slot = @slot(key).intersection_sharing_memo(other.slot(key))
    if slot.is_empty() { return none }
    slots[key] = slot
  }

  Shape { outline, slots: Frozen.of(slots) }
}
