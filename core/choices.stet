// Picks where a search branches next. Any choice gives a right answer, but a poor one can take
// exponentially longer.

import ./shapes { Shape }
import ./values { Key }

// An exception, and the parts that may be ways out of it. A search takes the one that costs least.
pub data Candidate { exception: Size, keys: List<Key>, cost: F64 }

// How much each part matters: the number of exceptions that name it, plus the number of times that
// branching on it has found nothing on either side.
pub type Weights { by_key: Map<Key, Int> }

// Branching on a part that many exceptions name, such as a tag, can settle them all at once.
pub fn Weights.of(exceptions: [Shape]) -> Weights {
  var by_key = Map<Key, Int>()
  for exception in exceptions {
    for key, _ in exception.slots.value { by_key.increment(key) }
  }

  Weights { by_key }
}

// Without this, a search would find the same dead end again under every combination of the choices
// that have nothing to do with it.
pub fn Weights.count_dead_end(edit self, key: Key) { @by_key.increment(key) }

fn Weights.of_key(self, key: Key) -> F64 { F64(@by_key.get(key) else 0) }

// An exception with few ways out costs less, since it reaches a dead end sooner.
pub fn Weights.cost(self, keys: [Key]) -> F64 {
  var heaviest = 0.0
  for key in keys { heaviest = max(heaviest, @of_key(key)) }
  F64(keys.size) / (1.0 + heaviest)
}

pub fn Weights.heaviest_first(self, keys: [Key]) -> List<Key> {
  claim every key: Key { result.has(key) == keys.has(key) }

  keys.sorted_by(key => -@of_key(key))
}
