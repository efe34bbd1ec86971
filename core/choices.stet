// Picks where a search branches next. Any choice gives a right answer, but a poor one can take
// exponentially longer.

import ./shapes { Fork, Shape }
import ./values { Key }

// One of the ways out of an exception. A search takes the choice that costs least.
pub data Choice { exception: Size, fork: Fork, ways_out: Size, cost: F64 }

// How much each part matters: the number of exceptions that name it, plus the number of times that
// branching on it has found nothing on either side.
pub type Weights { by_key: Map<Key, Int> }

// Branching on a part that many exceptions name, such as a tag, can settle them all at once.
pub fn Weights.of(exceptions: [Shape]) -> Weights {
  var by_key = Map<Key, Int>()
  for exception in exceptions {
    for key, _ in exception.slots.value { by_key.increment(key) }
  }

  Weights { by_key }
}

// Without this, a search would find the same dead end again under every combination of the choices
// that have nothing to do with it.
pub fn Weights.count_dead_end(edit self, choice: Choice) { @by_key.increment(choice.fork.key) }

fn Weights.of_fork(self, fork: Fork) -> Int { @by_key.get(fork.key) else 0 }

// An exception with few ways out costs less, since it reaches a dead end sooner.
pub fn Weights.choose(self, exception: Size, forks: [Fork]) -> Choice {
  proved require not forks.is_empty()

  fork = forks.max_by(each_fork => @of_fork(each_fork)) else never
  Choice {
    exception,
    fork,
    ways_out: forks.size,
    cost: F64(forks.size) / (1.0 + F64(@of_fork(fork))),
  }
}
