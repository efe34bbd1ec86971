// Finds the type of one field of a clause's records, or of one item of its tuples. items.stet does
// that for lists, and classes.stet shows that it ends.

import ./classes
import ./clauses { Clause, are_among, is_left }
import ./slots { Slot, absent }
import ./values { Key, Value }

// Returns `found`, along with all that one part can be among the clause's values.
pub fn gather(clause: Clause, key: Key, found: Slot) -> Slot {
  proved require key is :name(_) or not clause.base.is_list()
  claim terminates
  claim every part: Value? {
    if found.has(part) { result.has(part) }
  }

  claim every value: Value {
    if clause.has(value) { result.has(value.part(key)) }
  }

  claim every part: Value? {
    if result.has(part) { found.has(part) or clause.can_hold(key, part) }
  }

  if not clause.base.can_have(key) { return found.union(absent()) }

  // Each pass finds a value whose part is new, and with it all the parts that could stand there.
  // Each public operation here has a Memo of its own, and memo.stet says why that's safe.
  var gathered = found, left = clause

  loop {
    decreases classes.unseen(left.base, gathered, key, clause.exceptions)
    invariant left.base.can_have(key) and are_among(left.exceptions, clause.exceptions)

    invariant every value: Value {
      if clause.has(value) {
        gathered.has(value.part(key)) or left.has(value)
      } else {
        not left.has(value)
      }
    }

    // Nothing is gathered that the clause can't hold.
    invariant every part: Value? {
      if gathered.has(part) { found.has(part) or clause.can_hold(key, part) }
    }

    spec (was_left, was_gathered) = (left, gathered)
    unseen = left.base.slot(key).difference(gathered)
    if unseen.is_empty() { return gathered }
    base = left.base.with_slot(key, unseen)
    prove every value: Value {
      base.has(value) == (left.base.has(value) and not gathered.has(value.part(key)))
    }

    left = Clause.of(base, left.exceptions) else return gathered
    prove every value: Value {
      if left.has(value) { clause.has(value) }
    }

    gathered = gathered.union(substitutes(left, key))
    proof {
      part = left.example.value.part(key)
      prove base.narrows(was_left.base)
      prove base.has(left.example.value)
      prove base.admits(key, part)
      classes.pass_leaves_fewer(
        was_left.base, was_gathered, left.base, gathered, part, key, clause.exceptions,
      )
    }
  }
}

// Returns all that could replace one part of the example, and leave it in the clause. It doesn't
// try adding or removing that part.
pub fn substitutes(clause: Clause, key: Key) -> Slot {
  claim every part: Value? {
    if result.has(part) { clause.can_hold(key, part) }
  }

  claim every part: Value? {
    if clause.base.admits(key, part)
        and classes.are_alike(part, clause.example.value.part(key), key, clause.exceptions) {
      result.has(part)
    }
  }

  if clause.example.part(key) is none { return absent() }
  var slot = Slot { values: clause.base.slot(key).values }
  for at, exception in clause.exceptions {
    invariant not slot.is_optional
    invariant every part: Value? {
      if clause.base.admits(key, part)
          and classes.are_alike(part, clause.example.value.part(key), key, clause.exceptions) {
        slot.has(part)
      }
    }

    invariant every part: Value {
      slot.has(part)
        == is_left(clause.base, clause.exceptions[..at], clause.example.value.with_part(key, part))
    }

    if exception.allows_apart_from(key, clause.example) {
      slot = slot.difference(exception.slot(key))
    }
  }

  slot
}
