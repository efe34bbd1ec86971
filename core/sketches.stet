// Tells in a few steps that two tuples or records differ in several parts, however many they have.
// Then they can't be merged, and needn't be compared.

import fnv
import splitmix { mix }
import ./members { Members }
import ./scalars { Scalars }
import ./shapes { Shape }
import ./slots { Slot, absent, unrestricted }

// Three sums over a shape's parts: of h, h * k and h * k * k, where h is a hash of what the part
// allows and k is a hash of its key.
pub type Sketch { plain: u64 = 0, by_key: u64 = 0, by_square: u64 = 0 }

pub fn Sketch.of(shape: Shape) -> Sketch {
  // A field that goes without saying adds nothing, whether or not the shape names it.
  unnamed = rough_hash(if shape.outline is :open_record { unrestricted() } else { absent() })
  var sums = Sketch {}
  for key, slot in shape.slots.value {
    allowed = rough_hash(slot) -% unnamed
    place = mix(match key {
      :position(at) => u64.wrap(at)
      :name(name) => fnv.hash_64(name)
    })

    sums.plain = sums.plain +% allowed
    sums.by_key = sums.by_key +% allowed *% place
    sums.by_square = sums.by_square +% allowed *% place *% place
  }

  sums
}

// It's true of any two shapes that can be merged. They differ in at most one part, so their sums
// differ by some d, d * k and d * k * k.
pub fn Sketch.may_merge_with(self, other: Sketch) -> Bool {
  by_key = @by_key -% other.by_key
  by_key *% by_key == (@plain -% other.plain) *% (@by_square -% other.by_square)
}

// Every piece repeats a large enum, so little more than its size is hashed.
const most_literals_hashed = 8

// Slots that are plainly within each other share this, even if they aren't copies. So unlike a
// fingerprint, it ignores the order of their texts, and what's in their clauses.
fn rough_hash(slot: Slot) -> u64 {
  Members { scalars, clauses } = slot.values.members.value
  Scalars { has_null, has_false, has_true, integers, texts } = scalars
  flags = [
    slot.is_optional,
    slot.values.is_complement,
    clauses.is_empty(),
    has_null,
    has_false,
    has_true,
    texts.is_complement,
  ]

  var hash = mix(u64.wrap(integers.ranges.size)) +% u64.wrap(texts.listed.size)
  for flag in flags { hash = hash *% 2 +% u64.wrap(Int(flag)) }
  for range in integers.ranges.first_items(most_literals_hashed) {
    hash = mix(mix(hash) +% u64.wrap(range.low)) +% u64.wrap(range.high)
  }

  if texts.listed.size <= most_literals_hashed {
    for text in texts.listed { hash = hash +% fnv.hash_64(text) }
  }

  mix(hash)
}
