// Makes a small type around a sample, so that a search can pin a part to the value that it chose.
// `literal` won't do, since it would write out a long list, and may be deeper than the types that
// are being compared. The search only ends because the types don't get deeper.

import ../typesets { Type, nothing, scalar_type, type_of }
import ./clauses { Clause }
import ./lengths { Lengths }
import ./members { Members }
import ./samples { Sample }
import ./scalars { Scalars }
import ./shapes { Shape }
import ./slots { Slot }

// The type's example is the sample. It only has other values if the sample repeats an item, or is
// deeper than the limit.
// allow(deep-input): it goes as deep as the sample is nested.
pub fn around(sample: Sample, depth_limit: Int) -> Type {
  decreases (max(depth_limit, 0), 19)
  claim terminates
  claim result.depth() <= max(depth_limit, 0)

  if sample.form is :scalar(value) { return scalar_type(Scalars.only(value)) }
  if depth_limit <= 0 { return scalar_type(Scalars {}.complement()).complement() }

  clause = Clause.around(shape_around(sample, depth_limit - 1), sample) else return nothing()
  type_of(Members { clauses: [clause] })
}

fn shape_around(sample: Sample, part_limit: Int) -> Shape {
  proved require part_limit >= 0
  decreases (part_limit, 20)
  claim result.depth() <= part_limit + 1

  if sample.form is :tuple(items, size) {
    var parts = List<Type>()
    for item in items.value {
      invariant every part in parts { part.depth() <= part_limit }

      parts.push(around(item, part_limit))
    }

    if parts.size == size { return Shape.tuple(parts) }

    var either = nothing()
    for part in parts {
      invariant either.depth() <= part_limit

      either = either.union_sharing_memo(part)
    }

    return Shape.list(either, Lengths.only(size))
  }

  var slots = Map<Text, Slot>()
  if sample.form is :record(fields) {
    for name, field in fields.value {
      invariant every _, slot in slots { slot.depth() <= part_limit }

      slots[name] = Slot { values: around(field, part_limit) }
    }
  }

  Shape.record(slots, is_open: false)
}
