// Joins two shapes whose union is one shape.

part of shapes

// Returns the union of two shapes that are plainly the same in all but one part, or in all but
// their lengths.
pub fn Shape.merged_with(self, other: Shape) -> Shape? {
  decreases (max(@depth(), other.depth()), 0)
  claim if result is some(merged) { merged.depth() <= max(@depth(), other.depth()) }
  claim if result is some(merged) {
    every value: Value { merged.has(value) == (@has(value) or other.has(value)) }
  }

  if @as_list() is some((item, lengths)) {
    (other_item, other_lengths) = try other.as_list()
    both = try lengths.union(other_lengths)
    return if item.is_plainly_same_as(other_item) { Shape.list(item, both) } else { none }
  }

  if @outline != other.outline { return none }
  var differing: Key? = none
  keys = @keys_with(other)
  for at, key in keys {
    invariant if differing is some(it) { keys.has(it) }
    invariant every done in keys[..at] {
      differing == done or every part: Value? { @admits(done, part) == other.admits(done, part) }
    }

    if @is_plainly_within_at(key, other) and other.is_plainly_within_at(key, self) { continue }
    if differing is not none { return none }
    differing = key
  }

  prove every key: Key {
    differing == key or every part: Value? { @admits(key, part) == other.admits(key, part) }
  }

  key = differing else return self
  @with_slot(key, @slot(key).union_sharing_memo(other.slot(key)))
}
