// Finds the items that get a list past some other lists. It takes one item that another list
// rejects to get past it, wherever that item stands. A mix has such an item for each of the others.
// If there's no room for that many, some items have to get past several at once.

import ../typesets { Type, nothing }
import ./classes
import ./lengths { Lengths }
import ./samples { Sample }
import ./shapes { Shape }
import ./slots { Slot }
import ./values { Value, longest_tuple }

// An item that was picked for being outside a type. It remembers the type that it came from, since
// an importer's `must terminate` can't rest on a `proved require` that asks what a type has.
pub type Pick {
  pub readonly avoided: Type,
  pub readonly sample: Sample,
  pub readonly item: ProofOnly<Type>,
}
  claim @item.has(@sample.value) and not @avoided.has(@sample.value)

// Returns none if every item is in the avoided type.
pub fn Pick.of(item: Type, avoided: Type) -> Pick? {
  decreases (max(item.depth(), avoided.depth()), 18)
  claim is_answer(result, item, avoided)

  Pick { avoided, sample: try item.sample_outside(avoided), item: proof_only(item) }
}

pub spec fn is_answer(answer: Pick?, item: Type, avoided: Type) -> Bool {
  if answer is some(pick) {
    identical(pick.avoided, avoided) and identical(pick.item, item)
  } else {
    every value: Value {
      if item.has(value) { avoided.has(value) }
    }
  }
}

pub spec fn are_from(item: Type, picks: [Pick]) -> Bool {
  every pick in picks { identical(pick.item, item) }
}

pub spec fn are_within_depth(picks: [Pick], depth: Int) -> Bool {
  every pick in picks { pick.avoided.depth() <= depth }
}

pub spec fn depth_of(picks: [Pick]) -> Int {
  opaque

  claim result >= 0 and are_within_depth(picks, result)
  claim result == 0 or any pick in picks { pick.avoided.depth() == result }

  var deepest = 0
  for pick in picks { deepest = max(deepest, pick.avoided.depth()) }
  deepest
}

pub spec fn is_mix(item: Type, needs: [Pick], parts: [Value]) -> Bool {
  (every part in parts { item.has(part) }) and every need in needs {
    any part in parts { not need.avoided.has(part) }
  }
}

spec fn starts_with(picks: [Pick], parts: [Value]) -> Bool {
  picks.size <= parts.size and every at, pick in picks { not pick.avoided.has(parts[at]) }
}

spec fn is_wanted(item: Type, picks: [Pick], needs: [Pick], room: Int, parts: [Value]) -> Bool {
  parts.size <= room and is_mix(item, needs, parts) and starts_with(picks, parts)
}

pub spec fn values_of(samples: [Sample]) -> [Value] { samples.map(sample => sample.value) }

// Returns a mix of up to `room` items, or none if there isn't one. It starts with an item for each
// of the picks, which avoids what that pick does.
// allow(deep-input): it recurses once for each need, and README.md says to limit the types' size.
pub fn find(item: Type, picks: [Pick], needs: [Pick], room: Int) -> List<Sample>? {
  proved require picks.size <= room and are_from(item, picks) and are_from(item, needs)
  decreases (max(item.depth(), max(depth_of(picks), depth_of(needs))), 19, needs.size)
  claim terminates
  claim if result is some(items) {
    is_wanted(item, picks, needs, room, values_of(items))
  } else {
    every parts: List<Value> { not is_wanted(item, picks, needs, room, parts) }
  }

  items = picks.map(pick => pick.sample)
  unmet = needs.find_where(need => not need.is_met_by(items)) else return items
  var others = copy needs
  need = others.remove(unmet)

  // The unused positions are all alike, so only the first of them is tried.
  if picks.size < room {
    more = picks + [need]
    if find(item, more, others, room) is some(mix) { return mix }
    prove every parts: List<Value> {
      if is_wanted(item, picks, others, room, parts) {
        every at in picks.size..parts.size { need.avoided.has(parts[at]) }
      }
    } by {
      prove every at in picks.size..parts.size { need.avoided.has(parts[at]) } by {
        swapping_keeps_a_mix(item, others, parts, picks.size, at)
      }
    }
  }

  for at, pick in picks {
    invariant every parts: List<Value> {
      if is_wanted(item, picks, others, room, parts) {
        every done, part in parts { at <= done < picks.size or need.avoided.has(part) }
      }
    }

    var changed = copy picks
    changed[at] = Pick.of(item, pick.avoided.union_sharing_memo(need.avoided)) else continue
    if find(item, changed, others, room) is some(mix) { return mix }
  }

  none
}

pub spec fn swapped(parts: [Value], a: Int, b: Int) -> [Value] {
  require 0 <= a < parts.size and 0 <= b < parts.size

  parts.with_item_at(a, parts[b]).with_item_at(b, parts[a])
}

pub proof fn swapping_keeps_a_mix(item: Type, needs: [Pick], parts: [Value], a: Int, b: Int) {
  require is_mix(item, needs, parts), 0 <= a < parts.size, 0 <= b < parts.size
  claim is_mix(item, needs, swapped(parts, a, b))
}

fn Pick.is_met_by(self, items: [Sample]) -> Bool {
  claim result == any part in values_of(items) { not @avoided.has(part) }

  items.any(item => not @avoided.allows_sample(item))
}

pub spec fn starts_a_mix(item: Type, needs: [Pick], room: Int, first: Value) -> Bool {
  any parts: List<Value> {
    0 < parts.size <= room and is_mix(item, needs, parts) and identical(parts[0], first)
  }
}

pub proof fn any_item_can_start(item: Type, needs: [Pick], room: Int, parts: [Value]) {
  require is_mix(item, needs, parts), parts.size <= room <= longest_tuple
  claim every part in parts { starts_a_mix(item, needs, room, part) }

  prove every at, part in parts { starts_a_mix(item, needs, room, part) } by {
    swapping_keeps_a_mix(item, needs, parts, 0, at)
  }
}

// Returns every item that's in some mix of up to `room` items.
pub fn possible_items(item: Type, needs: [Pick], room: Int) -> Type {
  proved require 0 < room <= longest_tuple and are_from(item, needs)
  claim terminates
  claim every part: Value { result.has(part) == starts_a_mix(item, needs, room, part) }

  // Each pass finds a mix that starts with a new item, and then all that could stand in its place.
  // Each public operation here has a Memo of its own, and memo.stet says why that's safe.
  var found = nothing()
  loop {
    decreases classes.unseen(any_list(item), Slot { values: found }, :position(0), as_lists(needs))

    start = [Pick.of(item, found) else return found]
    mix = find(item, start, needs, room) else return found
    others = if mix.size < room { mix[..] } else { mix.last_items(room - 1) }
    spec (was_found, first) = (found, mix[0].value)
    more = completing(item, needs, others)
    prove every part: Value {
      if more.has(part) { starts_a_mix(item, needs, room, part) }
    } by {
      prove is_mix(item, needs, [part] + values_of(others))
    }

    prove every need in needs {
      escapes(need, values_of(others)) or not need.avoided.has(first)
    }

    found = found.union(more)
    proof pass_leaves_fewer(item, needs, was_found, found, first)
  }
}

spec fn escapes(need: Pick, parts: [Value]) -> Bool {
  any part in parts { not need.avoided.has(part) }
}

// Returns the items that make a mix when they're added to the others.
fn completing(item: Type, needs: [Pick], others: [Sample]) -> Type {
  claim every part: Value {
    result.has(part)
      == (item.has(part) and every need in needs {
        escapes(need, values_of(others)) or not need.avoided.has(part)
      })
  }

  var left = item
  for need in needs {
    if not need.is_met_by(others) { left = left.difference(need.avoided) }
  }

  left
}

// These put the loop of `possible_items` in the terms of classes.stet, to show that it ends.
spec fn any_list(item: Type) -> Shape {
  opaque

  claim every part: Value? {
    result.admits(:position(0), part) == (part is not some(value) or item.has(value))
  }

  Shape.list(item, Lengths {})
}

spec fn as_lists(needs: [Pick]) -> [Shape] { needs.map(need => any_list(need.avoided)) }

proof fn pass_leaves_fewer(item: Type, needs: [Pick], found: Type, more: Type, first: Value) {
  require item.has(first), not found.has(first)
  require every part: Value {
    if found.has(part)
        or (item.has(part)
          and every need in needs { need.avoided.has(part) == need.avoided.has(first) }) {
      more.has(part)
    }
  }

  spec (list, before, after) = (any_list(item), Slot { values: found }, Slot { values: more })
  claim classes.unseen(list, after, :position(0), as_lists(needs))
    < classes.unseen(list, before, :position(0), as_lists(needs))

  classes.pass_leaves_fewer(list, before, list, after, first, :position(0), as_lists(needs))
}
