// Checks drawn types with lists against the model.

import random
import typesets { Value, anything }
import ./model { Drawer, Written, draw_limits, non_tuples }
import ./reader { read_description }

// A flat type's items only tell these apart. Null stands for all that isn't 0, 1 or 2.
const items: List<Value> = [:integer(0), :integer(1), :integer(2), :null]

// Two flat types can only differ if they differ on one of these. The shortest come first.
const flat_values: List<Value> = all_flat_values()

fn all_flat_values() -> List<Value> {
  var values: List<Value> = [:null], rows: List<List<Value>> = [[]]
  for _ in 0..=4 {
    values.append(rows.map(row => Value.tuple(row)))
    rows = rows.flat_map(row => items.map(item => row + [item]))
  }

  values
}

fn draw_flat(edit rng: random.Rng, operators: Int = 3) -> Written {
  if operators == 0 or rng.below(8) == 0 {
    if rng.below(3) > 0 { return draw_list(edit rng) }
    return :tuple(List.filled_by(rng.below(4), _ => draw_item(edit rng)))
  }

  first = draw_flat(edit rng, operators - 1)
  match rng.below(8) {
    0 => :complement(if rng.below(2) == 0 { first } else { :either(first, non_tuples()) })
    1 => :both(first, draw_flat(edit rng, operators - 1))
    2..=4 => :minus(first, draw_flat(edit rng, operators - 1))
    else => :either(first, draw_flat(edit rng, operators - 1))
  }
}

fn draw_list(edit rng: random.Rng) -> Written {
  (least, greatest) = draw_limits(edit rng)
  :list(draw_item(edit rng), least, greatest)
}

fn draw_item(edit rng: random.Rng) -> Written {
  var item: Written = if rng.below(2) == 0 { :anything } else { :range(0, 2) }
  for number in 0..3 {
    if rng.below(3) == 0 { item = :minus(item, :range(number, number)) }
  }

  item
}

test "a flat type allows what the model does, and is empty when that is" (seed: u32) {
  var rng = random.new(seed)
  written = draw_flat(edit rng)
  built = written.build()
  expect flat_values.all(value => built.allows(value) == written.allows(value))
  expect built.is_empty() == not flat_values.any(value => written.allows(value))
}

test "a flat type is included in another just when the model has no counterexample" (seed: u32) {
  var rng = random.new(seed)
  (a, b) = (draw_flat(edit rng, 2), draw_flat(edit rng))
  if a.build().example_outside(b.build()) is some(value) {
    expect a.allows(value) and not b.allows(value)
  } else {
    expect flat_values.all(value => b.allows(value) or not a.allows(value))
  }
}

test "the counterexample for two lists has as few items as it can" (seed: u32) {
  var rng = random.new(seed)
  (a, b) = (draw_list(edit rng), draw_list(edit rng))
  example = a.build().example_outside(b.build())
  if flat_values.first_where(value => a.allows(value) and not b.allows(value))
      is some(:tuple(fewest)) {
    expect example is some(:tuple(parts)) and parts.size == fewest.size
  } else {
    expect example is none
  }
}

test "a flat type's item holds just what it does among the model's values" (seed: u32) {
  var rng = random.new(seed)
  written = draw_flat(edit rng)
  (built, allowed) = (written.build(), flat_values.filter(value => written.allows(value)))
  for position in 0..4 {
    slot = built.item(position)
    held = allowed.filter_map(value => parts_of(value).get(position))
    expect slot.is_optional == (held.size < allowed.size)
    expect items.all(item => slot.values.allows(item) == held.has(item))
  }
}

test "a flat type's item type has just the items of the model's values" (seed: u32) {
  var rng = random.new(seed)
  written = draw_flat(edit rng)
  (found, allowed) =
    (written.build().item_type(), flat_values.filter(value => written.allows(value)))
  for item in items {
    expect found.allows(item) == allowed.any(value => parts_of(value).has(item))
  }
}

fn parts_of(value: Value) -> [Value] {
  if value is :tuple(parts) { parts } else { [] }
}

test "lists at any depth are compared and printed as the model says" (seed: u32) {
  var drawer = Drawer.with_lists(seed)
  (a, b) = (drawer.draw(depth: 3), drawer.draw(depth: 3))
  (built, other) = (a.build(), b.build())
  (printed, example) = (read_description("{built}"), built.example_outside(other))
  expect printed.build().is_equivalent_to(built)
  if example is some(value) { expect a.allows(value) and not b.allows(value) }
  for value in drawer.vocabulary.sample_values() {
    expect built.allows(value) == a.allows(value) and printed.allows(value) == a.allows(value)
    if example is none and a.allows(value) { expect b.allows(value) }
  }
}

test "the laws of sets hold for lists at any depth" (seed: u32) {
  var drawer = Drawer.with_lists(seed)
  [a, b, c] = List.filled_by(3, _ => drawer.draw(operators: 2, depth: 3).build()) else never
  expect a.intersection(b).union(a.difference(b)).is_equivalent_to(a)
  expect a.difference(b.union(c)).is_equivalent_to(a.difference(c).difference(b))
  expect a.difference(a.difference(b)).is_equivalent_to(b.intersection(a))
  expect a.union(a.complement()).is_equivalent_to(anything())
}
