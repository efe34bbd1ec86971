import typesets {
  Slot, Type, Value, any_boolean, any_integer, any_text, anything, boolean, closed_record, integer,
  literal, nothing, null, open_record, optional, range, required, text, tuple, union_of,
}
import ./model { Drawer, Written, non_tuples }

fn is_always(slot: Slot, expected: Type) -> Bool {
  not slot.is_optional and slot.values.is_equivalent_to(expected)
}

fn is_sometimes(slot: Slot, expected: Type) -> Bool {
  slot.is_optional and slot.values.is_equivalent_to(expected)
}

test "a field's type narrows as cases are handled" {
  ok = closed_record([required("status", integer(200)), required("body", any_text())])
  failed = closed_record([required("status", range(400, 599))])
  reply = ok.union(failed)
  expect is_always(reply.field("status"), integer(200).union(range(400, 599)))
  expect is_sometimes(reply.field("body"), any_text())

  left = reply.difference(open_record([required("status", range(400))]))
  expect is_always(left.field("body"), any_text())
}

test "a field that isn't named is absent from a closed record, and anything in an open one" {
  expect is_sometimes(closed_record([]).field("a"), nothing())
  expect is_sometimes(open_record([]).field("a"), anything())
}

test "a value that isn't a record has no fields, and an empty type has no values at all" {
  expect is_sometimes(open_record([required("a", integer(1))]).union(null()).field("a"), integer(1))
  expect is_sometimes(tuple([null()]).field("0"), nothing())
  expect is_always(nothing().field("a"), nothing())
}

test "two fields' types are equivalent when they hold the same values, and are optional alike" {
  record = closed_record([
    required("a", range(1, 2)),
    required("b", integer(2).union(integer(1))),
    optional("c", range(1, 2)),
    required("d", integer(1)),
  ])

  name = each("b", "c", "d")
  expect record.field("a").is_equivalent_to(record.field(name)) == (name == "b")
}

test "exceptions can rule out a value together" {
  grid = tuple([range(1, 3), any_boolean(), any_boolean()])
  taken = union_of([
    tuple([integer(2), boolean(true), boolean(true)]),
    tuple([range(2, 3), boolean(true), boolean(false)]),
    tuple([range(1, 2), boolean(false), any_boolean()]),
  ])

  expect is_always(grid.difference(taken).item(0), integer(1).union(integer(3)))
  expect is_sometimes(grid.difference(taken).item(3), nothing())
}

test "a part's values may each need different neighbors" {
  grid = tuple([range(1, 3), range(1, 3)])
  diagonal = union_of([1, 2, 3].map(n => tuple([integer(n), integer(n)])))
  others = union_of([1, 2, 3].map(n => tuple([integer(n), integer(n).complement()])))
  expect grid.difference(others).is_equivalent_to(diagonal)
  expect is_always(grid.difference(others).item(each(0, 1)), range(1, 3))
}

test "an extra field is the only way past a closed record" {
  left = open_record([]).difference(closed_record([optional("other", anything())]))
  expect is_sometimes(left.field("other"), anything())
}

test "a complement has fields and items too" {
  not_numbered = open_record([required("a", any_integer())]).complement()
  expect is_sometimes(not_numbered.field("a"), any_integer().complement())

  short = non_tuples().build().union(tuple([]))
  expect is_always(short.complement().item(0), anything())
  expect is_sometimes(short.complement().item(each(1, 1_000_000_000_000)), anything())
}

test "a complement's field holds only what its records do" {
  expect is_sometimes(open_record([]).complement().field("a"), nothing())
  expect is_sometimes(open_record([required("a", anything())]).complement().field("a"), nothing())

  one_record = closed_record([required("a", integer(1))])
  left = open_record([]).difference(one_record).complement()
  expect is_sometimes(left.field("a"), integer(1)) and is_sometimes(left.field("b"), nothing())
}

test "a field can be a value just when some record of the type holds it there" (seed: u32) {
  var drawer = Drawer(seed)
  built = drawer.draw().build()
  for name in drawer.vocabulary.names {
    slot = built.field(name)
    expect slot.is_optional == not built.is_subset_of(open_record([required(name, anything())]))
    expect built.intersection(open_record([required(name, slot.values.complement())])).is_empty()
    for part in drawer.vocabulary.sample_parts() + examples_of(slot) {
      holders = built.intersection(open_record([required(name, literal(part))]))
      expect slot.values.allows(part) == not holders.is_empty()
    }
  }
}

test "a flat type's field holds just what it does among the model's values" (seed: u32) {
  var drawer = Drawer(seed)
  drawn = drawer.draw(depth: 1)

  // The second has the same records as the first, but is kept as a complement.
  written = each(drawn, Written.complement(:minus(:record([], true), drawn)))
  allowed = drawer.vocabulary.sample_values().filter(value => written.allows(value))
  for name in drawer.vocabulary.names[..2] {
    slot = written.build().field(name)
    held = allowed.filter_map(value => field_of(value, name))
    expect slot.is_optional == (held.size < allowed.size)
    for part in drawer.vocabulary.sample_parts() {
      expect slot.values.allows(part) == held.has(part)
    }
  }
}

fn field_of(value: Value, name: Str) -> Value? {
  if value is :record(fields) { fields.get(name) } else { none }
}

test "an item can be a value just when some tuple of the type holds it there" (seed: u32) {
  var drawer = Drawer(seed)
  built = drawer.draw().build()
  for position in 0..3 {
    slot = built.item(position)
    shorter = tuples_sized(0, position, position, anything())
    without_item = non_tuples().build().union(shorter)
    expect slot.is_optional == not built.intersection(without_item).is_empty()
    for part in drawer.vocabulary.sample_parts() + examples_of(slot) {
      holders = built.intersection(tuples_sized(position + 1, 3, position, literal(part)))
      expect slot.values.allows(part) == not holders.is_empty()
    }
  }
}

fn examples_of(slot: Slot) -> List<Value> {
  if slot.values.example() is some(value) { [value] } else { [] }
}

// The tuples of these sizes, with a given type at one position if they reach it.
fn tuples_sized(smallest: Int, largest: Int, position: Int, item: Type) -> Type {
  var tuples = nothing()
  for size in smallest..=largest {
    tuples = tuples.union(tuple(List.filled_by(size, at => if at == position {
      item
    } else {
      anything()
    })))
  }

  tuples
}
