// What one field of a record, or one item of a tuple, can be.

import ../typesets { Type, anything, nothing }
import ./memo { Answers, Memo }
import ./samples { Sample, value_of }
import ./values { Value }

// A set of values, which may have "absent" as one more member.
pub data Slot { values: Type, is_optional: Bool = false }

pub spec fn Slot.has(self, part: Value?) -> Bool {
  if part is some(value) { @values.has(value) } else { @is_optional }
}

internal spec fn Slot.depth(self) -> Int { @values.depth() }

// What an open record says of a field that it doesn't name.
pub fn unrestricted() -> Slot { Slot { values: anything(), is_optional: true } }

// What a closed record says of one.
pub fn absent() -> Slot { Slot { values: nothing(), is_optional: true } }

pub fn Slot.allows(self, part: read Value?) -> Bool {
  decreases (@depth(), 18)
  claim result == @has(part)

  if part is some(value) { @values.allows(value) } else { @is_optional }
}

internal fn Slot.allows_sample(self, part: read Sample?) -> Bool {
  decreases (@depth(), 18)
  claim result == @has(value_of(part))

  if part is some(sample) { @values.allows_sample(sample) } else { @is_optional }
}

pub fn Slot.is_empty(self) -> Bool {
  claim result == every part: Value? { not @has(part) }

  prove @has(none) == @is_optional
  prove every value: Value { @has(value) == @values.has(value) }
  not @is_optional and @values.is_empty()
}

pub fn Slot.intersection(self, other: Slot) -> Slot {
  claim result.depth() <= max(@depth(), other.depth())
  claim every part: Value? { result.has(part) == (@has(part) and other.has(part)) }
  claim result.is_optional == (@is_optional and other.is_optional)

  with Memo = Answers {} { @intersection_sharing_memo(other) }
}

// See Type.intersection_sharing_memo.
internal fn Slot.intersection_sharing_memo(self, other: Slot) -> Slot {
  decreases (max(@depth(), other.depth()), 18)
  claim result.depth() <= max(@depth(), other.depth())
  claim every part: Value? { result.has(part) == (@has(part) and other.has(part)) }
  claim result.is_optional == (@is_optional and other.is_optional)

  Slot {
    values: @values.intersection_sharing_memo(other.values),
    is_optional: @is_optional and other.is_optional,
  }
}

pub fn Slot.difference(self, other: Slot) -> Slot {
  claim result.depth() <= max(@depth(), other.depth())
  claim every part: Value? { result.has(part) == (@has(part) and not other.has(part)) }
  claim result.is_optional == (@is_optional and not other.is_optional)

  with Memo = Answers {} { @difference_sharing_memo(other) }
}

internal fn Slot.difference_sharing_memo(self, other: Slot) -> Slot {
  decreases (max(@depth(), other.depth()), 18)
  claim result.depth() <= max(@depth(), other.depth())
  claim every part: Value? { result.has(part) == (@has(part) and not other.has(part)) }
  claim result.is_optional == (@is_optional and not other.is_optional)

  Slot {
    values: @values.difference_sharing_memo(other.values),
    is_optional: @is_optional and not other.is_optional,
  }
}

pub fn Slot.union(self, other: Slot) -> Slot {
  claim result.depth() <= max(@depth(), other.depth())
  claim every part: Value? { result.has(part) == (@has(part) or other.has(part)) }
  claim result.is_optional == (@is_optional or other.is_optional)

  with Memo = Answers {} { @union_sharing_memo(other) }
}

internal fn Slot.union_sharing_memo(self, other: Slot) -> Slot {
  decreases (max(@depth(), other.depth()), 18)
  claim result.depth() <= max(@depth(), other.depth())
  claim every part: Value? { result.has(part) == (@has(part) or other.has(part)) }
  claim result.is_optional == (@is_optional or other.is_optional)

  Slot {
    values: @values.union_sharing_memo(other.values),
    is_optional: @is_optional or other.is_optional,
  }
}

pub fn Slot.is_equivalent_to(self, other: Slot) -> Bool {
  claim result == every part: Value? { @has(part) == other.has(part) }

  prove @has(none) == @is_optional and other.has(none) == other.is_optional
  prove every value: Value {
    @has(value) == @values.has(value) and other.has(value) == other.values.has(value)
  }

  @is_optional == other.is_optional and @values.is_equivalent_to(other.values)
}

// See Shape.is_plainly_within.
internal fn Slot.is_plainly_within(self, other: Slot) -> Bool {
  decreases (max(@depth(), other.depth()), 18)
  claim if result {
    every part: Value? {
      if @has(part) { other.has(part) }
    }
  }

  (other.is_optional or not @is_optional) and @values.is_plainly_within(other.values)
}

// See Shape.is_plainly_apart_from.
internal fn Slot.is_plainly_apart_from(self, other: Slot) -> Bool {
  decreases (max(@depth(), other.depth()), 18)
  claim if result {
    every part: Value? { not (@has(part) and other.has(part)) }
  }

  not (@is_optional and other.is_optional) and @values.is_plainly_within(other.values.complement())
}
