// Finds the items that get a list past some other lists. It takes one item that another list
// rejects to get past it, wherever that item stands. A mix has such an item for each of the others.
// If there's no room for that many, some items have to get past several at once.

import ../typesets { Type, nothing }
import ./samples { Sample }
import ./values { Value }

// An item that was picked for being outside a type.
pub type Pick { pub readonly avoided: Type, pub readonly sample: Sample }
  claim not @avoided.has(@sample.value)

// Returns none if every item is in the avoided type.
pub fn Pick.of(item: Type, avoided: Type) -> Pick? {
  decreases (max(item.depth(), avoided.depth()), 18)
  claim if result is some(pick) {
    identical(pick.avoided, avoided) and item.has(pick.sample.value)
  } else {
    every value: Value {
      if item.has(value) { avoided.has(value) }
    }
  }

  Pick { avoided, sample: try item.sample_outside(avoided) }
}

pub spec fn are_from(item: Type, picks: [Pick]) -> Bool {
  every pick in picks { item.has(pick.sample.value) }
}

pub spec fn are_within_depth(picks: [Pick], depth: Int) -> Bool {
  every pick in picks { pick.avoided.depth() <= depth }
}

spec fn depth_of(picks: [Pick]) -> Int {
  opaque

  claim result >= 0 and are_within_depth(picks, result)
  claim result == 0 or any pick in picks { pick.avoided.depth() == result }

  var deepest = 0
  for pick in picks { deepest = max(deepest, pick.avoided.depth()) }
  deepest
}

pub spec fn is_mix(item: Type, needs: [Pick], parts: [Value]) -> Bool {
  (every part in parts { item.has(part) }) and every need in needs {
    any part in parts { not need.avoided.has(part) }
  }
}

spec fn starts_with(picks: [Pick], parts: [Value]) -> Bool {
  picks.size <= parts.size and every at, pick in picks { not pick.avoided.has(parts[at]) }
}

pub spec fn values_of(samples: [Sample]) -> [Value] { samples.map(sample => sample.value) }

// Returns a mix of up to `room` items, or none if there isn't one. It starts with an item for each
// of the picks, which avoids what that pick does.
// allow(deep-input): it recurses once for each need, and README.md says to limit the types' size.
pub fn find(item: Type, picks: [Pick], needs: [Pick], room: Int) -> List<Sample>? {
  proved require picks.size <= room and are_from(item, picks) and are_from(item, needs)
  decreases (max(item.depth(), max(depth_of(picks), depth_of(needs))), 19, needs.size)
  claim terminates
  claim if result is some(items) {
    items.size <= room
      and is_mix(item, needs, values_of(items))
      and starts_with(picks, values_of(items))
  }

  claim if result is none {
    every parts: List<Value> {
      not (parts.size <= room and is_mix(item, needs, parts) and starts_with(picks, parts))
    }
  }

  items = picks.map(pick => pick.sample)
  unmet = needs.find_where(need => not need.is_met_by(items)) else return items
  var others = copy needs
  need = others.remove(unmet)

  // The unused positions are all alike, so only the first of them is tried.
  if picks.size < room and find(item, picks + [need], others, room) is some(mix) { return mix }

  for at, pick in picks {
    var changed = copy picks
    changed[at] = Pick.of(item, pick.avoided.union(need.avoided)) else continue
    if find(item, changed, others, room) is some(mix) { return mix }
  }

  none
}

fn Pick.is_met_by(self, items: [Sample]) -> Bool {
  claim result == any part in values_of(items) { not @avoided.has(part) }

  items.any(item => not @avoided.allows_sample(item))
}

// Returns every item that's in some mix of up to `room` items.
pub fn possible_items(item: Type, needs: [Pick], room: Int) -> Type {
  proved require room > 0 and are_from(item, needs)

  // Each pass finds a mix that starts with a new item, and then all that could stand in its place.
  var found = nothing()
  loop {
    first = Pick.of(item, found) else return found
    mix = find(item, [first], needs, room) else return found
    found = found.union(completing(item, needs, if mix.size < room { mix[..] } else { mix[1..] }))
  }
}

// Returns the items that make a mix when they're added to the others.
fn completing(item: Type, needs: [Pick], others: [Sample]) -> Type {
  var left = item
  for need in needs {
    if not need.is_met_by(others) { left = left.difference(need.avoided) }
  }

  left
}
