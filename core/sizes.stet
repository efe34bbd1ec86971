// The three measures of a type's size. Choose one by what you need to know:
//
// - `Type.known_depth` is how deeply it's nested. It limits a pin (see pins.stet), since it's
//   proved to be no more than the depth that shows that the operations end.
// - `Fingerprint.steps` is roughly how long it takes to look through all of it, including its
//   literals. Use it to decide whether a shortcut pays, as memo.stet and `Shape.may_allow` do.
// - `shape_count` is how many tuples, lists and records it takes to write out. Use it to choose
//   the shorter of two descriptions, as pieces.stet does.
//
// Each type keeps the first two, so they cost nothing to read. The third looks through the whole
// type. To ask just whether a type has any shapes, call `Type.has_shapes`.

import ./clauses { Clause }
import ./depths
import ./shapes { Shape }

// A lower limit on a pin would still be safe, so it can stop at the largest Int.
pub fn known_depth(clauses: [Clause]) -> Int {
  claim result <= depths.of_clauses(clauses)

  var deepest = 0
  for clause in clauses {
    deepest = max(deepest, depth_in(clause.base))
    for exception in clause.exceptions { deepest = max(deepest, depth_in(exception)) }
  }

  deepest
}

fn depth_in(shape: Shape) -> Int {
  claim result <= depths.of_shape(shape)

  var deepest = shape.item?.known_depth else 0
  for _, slot in shape.slots.value { deepest = max(deepest, slot.values.known_depth) }
  deepest.saturating_add(1)
}

// Counts nested shapes too, since each piece repeats the parts that it wasn't cut on. The count
// only chooses between two right answers, so it can stop at the largest Int.
// allow(deep-input): it goes as deep as the type is nested.
pub fn shape_count(clauses: [Clause]) -> Int {
  decreases depths.of_clauses(clauses)
  claim terminates

  var count = 0
  for clause in clauses {
    for shape in [clause.base] + clause.exceptions {
      prove shape.depth() <= clause.depth() <= depths.of_clauses(clauses)
      count = count.saturating_add(1)
      if shape.item is some(item) {
        count = count.saturating_add(shape_count(item.members.clauses))
      }

      for _, slot in shape.slots.value {
        count = count.saturating_add(shape_count(slot.values.members.clauses))
      }
    }
  }

  count
}
