// Tells when two types are copies, which were written in just the same way. Copies have the same
// fingerprint, and other types hardly ever do.

import fnv
import splitmix { mix }
import ../typesets { Type }
import ./clauses { Clause, in_any }
import ./members { Members }
import ./scalars { Scalars }
import ./shapes { Shape }
import ./values { Key, Value }

// `steps` is roughly the number that it takes to compare a type with a copy. It only decides
// whether a shortcut is worth taking (see sizes.stet), so it can stop at the largest Int.
pub data Fingerprint { hash: u64, steps: Int = 1 }

pub fn of_type(allowed: Type) -> Fingerprint {
  allowed.members_fingerprint.followed_by(of_number(Int(allowed.is_complement)))
}

// Each type keeps this, so there's no need to look inside the parts' types.
pub fn of_members(members: Members) -> Fingerprint {
  var whole = of_scalars(members.scalars)
  for clause in members.clauses {
    var part = of_shape(clause.base)
    for exception in clause.exceptions { part = part.followed_by(of_shape(exception)) }
    whole = whole.followed_by(part)
  }

  whole
}

fn of_scalars(scalars: Scalars) -> Fingerprint {
  Scalars { has_null, has_false, has_true, integers, texts } = scalars
  var whole =
    of_number(Int(has_null) + 2 * Int(has_false) + 4 * Int(has_true) + 8 * Int(texts.is_complement))
  for range in integers.ranges {
    whole = whole.followed_by(of_number(range.low).followed_by(of_number(range.high)))
  }

  for text in texts.listed { whole = whole.followed_by(of_text(text)) }
  whole
}

fn of_shape(shape: Shape) -> Fingerprint {
  var whole = match shape.outline {
    :tuple(_) => of_number(0)
    :list(lengths) => of_number(lengths.low).followed_by(of_number(lengths.high))
    :open_record => of_number(1)
    :closed_record => of_number(2)
  }

  if shape.item is some(item) { whole = whole.followed_by(of_type(item.value)) }
  for key, slot in shape.slots.value {
    place = match key {
      :position(at) => of_number(at)
      :name(name) => of_text(name).followed_by(of_number(Int(slot.is_optional)))
    }

    whole = whole.followed_by(place.followed_by(of_type(slot.values)))
  }

  whole
}

fn of_number(number: Int) -> Fingerprint { Fingerprint { hash: u64.wrap(number) } }

fn of_text(text: Str) -> Fingerprint { Fingerprint { hash: fnv.hash_64(text) } }

pub fn Fingerprint.followed_by(self, next: Fingerprint) -> Fingerprint {
  hash = mix((@hash +% 1) *% splitmix.increment +% next.hash)
  Fingerprint { hash, steps: @steps.saturating_add(next.steps) }
}

// It compares the types in full, so no answer rests on a fingerprint.
// allow(deep-input): it goes as deep as the types are nested.
pub fn are_copies(a: Type, b: Type) -> Bool {
  decreases (a.depth(), 2)
  claim terminates
  claim if result { a.depth() == b.depth() }
  claim if result {
    every value: Value { a.has(value) == b.has(value) }
  }

  claim if result {
    every value: Value {
      in_any(a.members.clauses, value) == in_any(b.members.clauses, value)
    }
  }

  (own, other) = (a.members, b.members)
  if a.members_fingerprint != b.members_fingerprint or a.is_complement != b.is_complement {
    return false
  }

  if own.clauses.size != other.clauses.size { return false }
  for at, clause in own.clauses {
    invariant every done in 0..at {
      own.clauses[done].depth() == other.clauses[done].depth() and every value: Value {
        own.clauses[done].has(value) == other.clauses[done].has(value)
      }
    }

    if not are_clause_copies(clause, other.clauses[at]) { return false }
  }

  own.scalars.is_within(other.scalars) and other.scalars.is_within(own.scalars)
}

fn are_clause_copies(a: Clause, b: Clause) -> Bool {
  decreases (a.depth(), 1)
  claim if result { a.depth() == b.depth() }
  claim if result {
    every value: Value { a.has(value) == b.has(value) }
  }

  if a.exceptions.size != b.exceptions.size { return false }
  for at, exception in a.exceptions {
    invariant every done in 0..at {
      a.exceptions[done].depth() == b.exceptions[done].depth() and every value: Value {
        a.exceptions[done].has(value) == b.exceptions[done].has(value)
      }
    }

    if not are_shape_copies(exception, b.exceptions[at]) { return false }
  }

  are_shape_copies(a.base, b.base)
}

fn are_shape_copies(a: Shape, b: Shape) -> Bool {
  decreases (a.depth(), 0)
  claim if result { a.depth() == b.depth() }
  claim if result {
    every value: Value { a.has(value) == b.has(value) }
  }

  if a.outline != b.outline { return false }
  if a.item is some(item) {
    return b.item is some(other) and are_copies(item.value, other.value)
  }

  for key, slot in a.slots.value {
    invariant every done, own in a.slots.value {
      _rest.has(done)
        or (b.slots.get(done) is some(other)
          and own.depth() == other.depth()
          and own.is_optional == other.is_optional
          and every value: Value { own.values.has(value) == other.values.has(value) })
    }

    other = b.slots.get(key) else return false
    if slot.is_optional != other.is_optional or not are_copies(slot.values, other.values) {
      return false
    }
  }

  if not b.slots.all((key, _) => a.slots.has(key)) { return false }
  prove every key: Key {
    every part: Value? { a.admits(key, part) == b.admits(key, part) }
  }

  true
}
