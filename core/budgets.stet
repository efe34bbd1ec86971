// Limits the work of cutting a clause into pieces, which are only printed if they're no longer than
// the clause.

import ./clauses { Clause }
import ./depths

pub type Budget { pieces_left: Int, most_shapes: Int }

// Pieces often merge, so it's worth finding a few times as much as could be accepted.
pub fn Budget.of(clause: Clause) -> Budget {
  Budget {
    pieces_left: 4 * (1 + clause.exceptions.size),
    most_shapes: shape_count([clause]).saturating_mul(4),
  }
}

// Counts a piece that has been merged into the others. Returns false if it's time to give up.
pub fn Budget.spend(edit self, merged: [Clause]) -> Bool {
  if @pieces_left <= 0 { return false }
  @pieces_left -= 1
  shape_count(merged) <= @most_shapes
}

// Counts nested shapes too, since each piece repeats the parts that it wasn't cut on. The count
// only chooses between two right answers, so it can stop at the largest Int.
// allow(deep-input): it goes as deep as the type is nested.
pub fn shape_count(clauses: [Clause]) -> Int {
  decreases depths.of_clauses(clauses)
  claim terminates

  var count = 0
  for clause in clauses {
    for shape in [clause.base] + clause.exceptions {
      prove shape.depth() <= clause.depth() <= depths.of_clauses(clauses)
      count = count.saturating_add(1)
      if shape.item is some(item) {
        count = count.saturating_add(shape_count(item.members.clauses))
      }

      for _, slot in shape.slots.value {
        count = count.saturating_add(shape_count(slot.values.members.clauses))
      }
    }
  }

  count
}
