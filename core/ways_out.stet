// Shows that the search for a clause's example ends. A way out of an exception is a part where the
// base allows something that the exception doesn't. Each branch of the search has fewer of them.

import ./shapes { Shape }
import ./values { Key }

pub spec fn count(base: Shape, exceptions: [Shape]) -> Int {
  claim result >= 0

  exceptions.sum(exception => of_one(base, exception).size)
}

spec fn of_one(base: Shape, exception: Shape) -> [Key] {
  opaque

  claim result.all_distinct(key => key)
  claim every key: Key { result.has(key) == base.has_way_out(key, exception) }

  named = base.slots.keys() + exception.slots.keys()
  prove every key: Key {
    if base.has_way_out(key, exception) { base.slots.has(key) or exception.slots.has(key) }
  }

  prove every key: Key {
    if base.has_way_out(key, exception) { named.has(key) }
  }

  distinct(named.filter(key => base.has_way_out(key, exception)))
}

spec fn distinct(keys: [Key]) -> [Key] {
  opaque

  claim result.all_distinct(key => key)
  claim every key: Key { result.has(key) == keys.has(key) }

  last = keys.last() else return []
  others = distinct(keys[..keys.size - 1])
  if others.has(last) { others } else { others + [last] }
}

proof fn narrowing_one(narrow: Shape, base: Shape, exception: Shape) {
  require narrow.narrows(base)
  claim of_one(narrow, exception).size <= of_one(base, exception).size
  claim if of_one(narrow, exception).size == of_one(base, exception).size {
    every key: Key {
      narrow.has_way_out(key, exception) == base.has_way_out(key, exception)
    }
  }

  pigeonhole(of_one(narrow, exception), key => key, of_one(base, exception))
}

pub proof fn narrowing_adds_none(narrow: Shape, base: Shape, exceptions: [Shape]) {
  require narrow.narrows(base)
  claim count(narrow, exceptions) <= count(base, exceptions)

  prove every exception in exceptions {
    of_one(narrow, exception).size <= of_one(base, exception).size
  } by {
    narrowing_one(narrow, base, exception)
  }
}

// A branch either drops the exception, or closes that way out of it.
pub proof fn branching_leaves_fewer(
  narrow: Shape,
  base: Shape,
  exceptions: [Shape],
  at: Int,
  key: Key,
) {
  require narrow.narrows(base), 0 <= at < exceptions.size, base.has_way_out(key, exceptions[at])
  claim count(narrow, exceptions.without(at)) < count(base, exceptions)
  claim narrow.has_way_out(key, exceptions[at])
    or count(narrow, exceptions) < count(base, exceptions)

  narrowing_one(narrow, base, exceptions[at])
  narrowing_adds_none(narrow, base, exceptions.without(at))
  sum_without(exceptions, at, exception => of_one(base, exception).size)
}
