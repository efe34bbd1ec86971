// How deeply types are nested, which shows that the operations on them end.
//
// Those operations all call one another: types use members, which use unions, then clauses, then
// shapes, then slots, and slots use types again. So each has a `decreases` that starts with the
// depth of its arguments, and claims that its result is no deeper. The depth falls when a shape
// turns to its slots. Until then the second number does, which is the function's layer:
//
//     0 shapes    1 to 6 clauses    7 to 11 unions    12 members    13 to 16 types    18 slots
//
// The functions in nested.stet count as unions, those in search.stet and lists.stet as clauses, and
// those in mixes.stet and pins.stet as slots. Those in memo.stet count as types, and those in
// list_forms.stet as what they work on. An inclusion takes a difference, so it shares layer 12.

import ../typesets { Type }
import ./clauses { Clause }
import ./shapes { Shape }

pub spec fn of_type(allowed: Type) -> Int { of_clauses(allowed.members.value.clauses) }

pub spec fn of_clauses(clauses: [Clause]) -> Int {
  opaque

  claim result >= 0 and every clause in clauses { of_clause(clause) <= result }
  claim result == 0 or any clause in clauses { of_clause(clause) == result }

  var deepest = 0
  for clause in clauses { deepest = max(deepest, of_clause(clause)) }
  deepest
}

pub spec fn of_clause(clause: Clause) -> Int {
  max(of_shape(clause.base), of_shapes(clause.exceptions))
}

pub spec fn of_shapes(shapes: [Shape]) -> Int {
  opaque

  claim result >= 0 and every shape in shapes { of_shape(shape) <= result }
  claim result == 0 or any shape in shapes { of_shape(shape) == result }

  var deepest = 0
  for shape in shapes { deepest = max(deepest, of_shape(shape)) }
  deepest
}

pub spec fn of_shape(shape: Shape) -> Int {
  opaque

  claim result >= 1 and every _, slot in shape.slots.value { of_type(slot.values) < result }
  claim if shape.item is some(item) { of_type(item.value) < result }
  claim result == 1
    or (shape.item is some(item) and of_type(item.value) == result - 1)
    or any _, slot in shape.slots.value { of_type(slot.values) == result - 1 }

  var deepest = if shape.item is some(item) { of_type(item.value) } else { 0 }
  for _, slot in shape.slots.value { deepest = max(deepest, of_type(slot.values)) }
  1 + deepest
}
