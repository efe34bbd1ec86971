// Shows that gathering a part's type ends. Two things that a part can be are in the same class if
// no exception tells them apart. There are only so many classes, and each pass gathers all of one.

import ./shapes { Shape }
import ./slots { Slot }
import ./values { Key, Value }

pub spec fn are_alike(a: Value?, b: Value?, key: Key, exceptions: [Shape]) -> Bool {
  (a is none) == (b is none)
    and every exception in exceptions { exception.admits(key, a) == exception.admits(key, b) }
}

// The number of classes with something that the base allows, and that hasn't been gathered.
pub spec fn unseen(base: Shape, gathered: Slot, key: Key, exceptions: [Shape]) -> Int {
  opaque

  claim result >= 0

  range_list(0, total(exceptions.size))
    .count(class => is_unseen(class, base, gathered, key, exceptions))
}

spec fn is_unseen(class: Int, base: Shape, gathered: Slot, key: Key, exceptions: [Shape]) -> Bool {
  any part: Value? {
    base.admits(key, part) and not gathered.has(part) and class_of(part, key, exceptions) == class
  }
}

spec fn total(exception_count: Int) -> Int {
  claim result >= 2

  if exception_count <= 0 { 2 } else { 2 * total(exception_count - 1) }
}

// A class's number has a bit for being absent, and one for each exception.
spec fn class_of(part: Value?, key: Key, exceptions: [Shape]) -> Int {
  claim 0 <= result < total(exceptions.size)

  last = exceptions.last() else return Int(part is none)
  2 * class_of(part, key, exceptions[..exceptions.size - 1]) + Int(last.admits(key, part))
}

proof fn same_class_is_alike(a: Value?, b: Value?, key: Key, exceptions: [Shape]) {
  claim if class_of(a, key, exceptions) == class_of(b, key, exceptions) {
    are_alike(a, b, key, exceptions)
  }

  if not exceptions.is_empty() {
    same_class_is_alike(a, b, key, exceptions[..exceptions.size - 1])
  }
}

// A pass narrows the base, finds a new part, and gathers all that's like it.
pub proof fn pass_leaves_fewer(
  base: Shape,
  gathered: Slot,
  narrow: Shape,
  more: Slot,
  found: Value?,
  key: Key,
  exceptions: [Shape],
) {
  require narrow.narrows(base), base.admits(key, found), not gathered.has(found)
  require every part: Value? {
    if narrow.admits(key, part)
        and (gathered.has(part) or are_alike(part, found, key, exceptions)) {
      more.has(part)
    }
  }

  claim unseen(narrow, more, key, exceptions) < unseen(base, gathered, key, exceptions)

  found_class = class_of(found, key, exceptions)
  prove every part: Value? {
    if narrow.admits(key, part) and class_of(part, key, exceptions) == found_class {
      more.has(part)
    }
  } by {
    same_class_is_alike(part, found, key, exceptions)
  }

  // The new part's class was unseen, and now it isn't.
  prove is_unseen(found_class, base, gathered, key, exceptions)
    and not is_unseen(found_class, narrow, more, key, exceptions)

  fewer_pass(
    total(exceptions.size),
    found_class,
    class => is_unseen(class, narrow, more, key, exceptions),
    class => is_unseen(class, base, gathered, key, exceptions),
  )
}

proof fn fewer_pass(count: Int, lost: Int, strict: fn(Int) -> Bool, loose: fn(Int) -> Bool) {
  require 0 <= lost < count, loose(lost), not strict(lost)
  require every number in 0..count {
    if strict(number) { loose(number) }
  }

  claim range_list(0, count).count(strict) < range_list(0, count).count(loose)
}
