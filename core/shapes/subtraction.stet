// Takes one shape away from another, or finds the parts at which search.stet has to branch.

part of shapes

// What's left of a shape once another is taken away from it.
pub type Remainder =
  | everything
  | nothing
  | narrower           // Just one part can fall outside the other shape, so it has to.
  | forked(List<Key>)  // Any of these parts may be a way out, and no other is.
  | extra_fields       // An open record lost a closed one, so at least its larger records are left.

// One part of a shape, cut into what another shape allows there and what it doesn't.
pub data Fork { key: Key, inside: Slot, outside: Slot }

pub spec fn Fork.divides(self, shape: Shape, other: Shape) -> Bool {
  fits(shape.outline, @key, @inside)
    and fits(shape.outline, @key, @outside)
    and shape.has_way_out(@key, other)
    and max(@inside.depth(), @outside.depth()) < max(shape.depth(), other.depth())
    and every part: Value? {
      @inside.has(part) == (shape.admits(@key, part) and other.admits(@key, part))
        and @outside.has(part) == (shape.admits(@key, part) and not other.admits(@key, part))
    }
}

// Narrows this shape to what the other leaves of it, if that's one shape, and otherwise leaves it
// alone. A search asks this again after each choice, so it only subtracts a part's type if that
// settles the other shape for good. See is_plainly_within.
pub fn Shape.take_away(edit self, other: Shape) -> Remainder {
  proved require not @is_list()
  decreases (max(@depth(), other.depth()), 0, 2)
  claim if result is :narrower {
    @narrows(old self) and @depth() <= max((old self).depth(), other.depth())
  } else {
    identical(self, old self)
  }

  claim match result {
    :everything => every value: Value { not (@has(value) and other.has(value)) }
    :nothing => every value: Value {
      if @has(value) { other.has(value) }
    }
    :narrower => every value: Value {
      @has(value) == ((old self).has(value) and not other.has(value))
    }
    :forked(keys) => @is_within_apart_from(keys, other)
    :extra_fields => @outline is :open_record and other.outline is :closed_record
  }

  if @outline.intersection(other.outline) is none { return :everything }
  keys = @possible_ways_out(other) else return :extra_fields
  if keys.size > 1 { return :forked(keys) }

  only = @first_fork(keys, other) else return :nothing
  prove every key: Key { key == only.key or @is_within_at(key, other) }
  prove every value: Value {
    if @has(value) {
      other.has(value) == other.admits(only.key, value.part(only.key))
    }
  }

  if only.inside.is_empty() { return :everything }
  @set_slot(only.key, only.outside)
  :narrower
}

// Returns the parts at which a value of this shape may fall outside the other, or none if it can do
// that by its outline alone.
pub fn Shape.possible_ways_out(self, other: Shape) -> List<Key>? {
  proved require not @is_list()
  decreases (max(@depth(), other.depth()), 0, 1)
  claim (result is none) == (@outline.intersection(other.outline) != @outline)
  claim if result is some(keys) { @is_within_apart_from(keys, other) }

  if @outline.intersection(other.outline) != @outline { return none }

  // An open record only limits the fields that it names.
  named = if other.outline is :open_record { other.slots.keys() } else { @keys_with(other) }
  named.filter(key => not @is_plainly_within_at(key, other))
}

// Cuts the first of these parts that's a way out of the other shape.
pub fn Shape.first_fork(self, keys: [Key], other: Shape) -> Fork? {
  decreases (max(@depth(), other.depth()), 0, 0)
  claim if @is_within_apart_from(keys, other) {
    if result is some(fork) {
      keys.has(fork.key) and fork.divides(self, other)
    } else {
      every value: Value {
        if @has(value) { other.has(value) }
      }
    }
  }

  for at, key in keys {
    invariant every done in keys[..at] { @is_within_at(done, other) }

    (slot, other_slot) = (@slot(key), other.slot(key))
    outside = slot.difference_sharing_memo(other_slot)
    if outside.is_empty() { continue }
    return Fork { key, inside: slot.intersection_sharing_memo(other_slot), outside }
  }

  none
}

pub spec fn Shape.is_within_apart_from(self, keys: [Key], other: Shape) -> Bool {
  @outline is not :list(_)
    and @outline.is_within(other.outline)
    and every key: Key { keys.has(key) or @is_within_at(key, other) }
}

pub proof fn Shape.one_part_decides(self, key: Key, other: Shape) {
  require @is_within_apart_from([key], other)
  claim every value: Value {
    if @has(value) { other.has(value) == other.admits(key, value.part(key)) }
  }
}

// Whether a value of this shape could get past the other by what it has at one part. The extra
// fields of an open record and the items of a list don't count, since the search doesn't branch on
// them.
pub spec fn Shape.has_way_out(self, key: Key, other: Shape) -> Bool {
  not @is_within_at(key, other)
    and @outline is not :list(_)
    and (@outline is not :open_record or other.outline is :open_record)
}
