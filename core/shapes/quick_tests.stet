// Quick tests of two shapes. Each is right if it says yes, but may say no when the answer is yes.

part of shapes

// A quick test that builds nothing. If it's true, no value has both shapes, but it misses some such
// pairs. It's what keeps a union of many tagged records fast.
pub fn Shape.is_plainly_apart_from(self, other: Shape) -> Bool {
  decreases (max(@depth(), other.depth()), 0, 1)
  claim if result {
    every value: Value { not (@has(value) and other.has(value)) }
  }

  if @outline.intersection(other.outline) is none { return true }
  if @outline is :list(_) { return other.is_plainly_apart_from_list(self) }
  if other.outline is :list(_) { return @is_plainly_apart_from_list(other) }

  @slots.any((key, slot) => {
    if other.slots.get(key) is some(other_slot) {
      slot.is_plainly_apart_from(other_slot)
    } else {
      not slot.is_optional and other.outline is :closed_record
    }
  })
}

fn Shape.is_plainly_apart_from_list(self, list: Shape) -> Bool {
  decreases (max(@depth(), list.depth()), 0, 0)
  claim if result {
    every value: Value { not (@has(value) and list.has(value)) }
  }

  (item, lengths) = list.as_list() else return false
  if @as_list() is some((own_item, own_lengths)) {
    return max(lengths.low, own_lengths.low) > 0 and own_item.is_plainly_within(item.complement())
  }

  @slots.any((key, slot) => slot.is_plainly_apart_from(list.slot(key)))
}

// Another quick test that builds nothing. If it's true, the other shape has every value of this
// one. It misses a part that only several clauses cover between them. An exact test would subtract
// the parts' types, and doing that more than once at each level takes time exponential in how
// deeply types are nested.
pub fn Shape.is_plainly_within(self, other: Shape) -> Bool {
  decreases (max(@depth(), other.depth()), 0, 2)
  claim if result {
    every value: Value {
      if @has(value) { other.has(value) }
    }
  }

  if @outline.intersection(other.outline) != @outline { return false }
  if other.outline is :list(_) {
    @has_items_plainly_within(other)
  } else {
    @has_slots_plainly_within(other)
  }
}

fn Shape.has_slots_plainly_within(self, other: Shape) -> Bool {
  proved require @outline.is_within(other.outline) and not other.is_list()
  decreases (max(@depth(), other.depth()), 0, 1)
  claim if result {
    every key: Key { @is_within_at(key, other) }
  }

  other.slots.all((key, _) => @is_plainly_within_at(key, other))
    and (other.outline is :open_record
      or @slots.all((key, slot) => other.slots.has(key) or slot.values.is_empty()))
}

fn Shape.has_items_plainly_within(self, list: Shape) -> Bool {
  proved require @outline.is_within(list.outline) and list.is_list()
  decreases (max(@depth(), list.depth()), 0, 1)
  claim if result {
    every key: Key { @is_within_at(key, list) }
  }

  if @outline is :list(_) { return @is_plainly_within_at(:position(0), list) }
  @slots.all((key, _) => @is_plainly_within_at(key, list))
}

// Whether a tuple or a list plainly allows every value of a type at each of its positions.
pub fn Shape.plainly_takes_any(self, item: Type) -> Bool {
  claim if result and @outline.lengths() is some(lengths) {
    every value: Value {
      if is_list_of(item, lengths, value) { @has(value) }
    }
  }

  if @item is some(own) { return item.is_plainly_within(own.value) }
  @slots.all((_, slot) => item.is_plainly_within(slot.values))
}

fn Shape.is_plainly_within_at(self, key: Key, other: Shape) -> Bool {
  decreases (max(@depth(), other.depth()), 0, 0)
  claim if result { @is_within_at(key, other) }

  @slot(key).is_plainly_within(other.slot(key))
}
