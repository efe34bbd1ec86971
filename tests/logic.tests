import typesets { anything, nothing }
import ./model { Drawer }

test "a type allows what the model does" (seed: u32) {
  var drawer = Drawer(seed)
  written = drawer.draw()
  built = written.build()
  for value in drawer.vocabulary.sample_values() {
    expect built.allows(value) == written.allows(value)
  }
}

test "an inclusion holds in the model, or else its example fails there" (seed: u32) {
  var drawer = Drawer(seed)
  a = drawer.draw()
  b = drawer.draw()
  example = a.build().example_outside(b.build())
  expect a.build().is_subset_of(b.build()) == (example is none)
  if example is some(value) {
    expect a.allows(value) and not b.allows(value)
  } else {
    expect drawer.vocabulary.sample_values().all(value => b.allows(value) or not a.allows(value))
  }
}

test "a flat type is empty just when no sample is in it" (seed: u32) {
  var drawer = Drawer(seed)
  written = drawer.draw(operators: 4, depth: 1)
  expect written.build().is_empty()
    == not drawer.vocabulary.sample_values().any(value => written.allows(value))
}

test "the laws of sets hold, however a type is written" (seed: u32) {
  var drawer = Drawer(seed)
  a = drawer.draw(operators: 2).build()
  b = drawer.draw(operators: 2).build()
  c = drawer.draw(operators: 2).build()
  expect a.intersection(b).union(a.difference(b)).is_equivalent_to(a)
  expect a.intersection(b.union(c)).is_equivalent_to(c.intersection(a).union(b.intersection(a)))
  expect a.difference(b.union(c)).is_equivalent_to(a.difference(c).difference(b))
  expect a.difference(a.difference(b)).is_equivalent_to(b.intersection(a))
  expect a.union(a.complement()).is_equivalent_to(anything())
  expect a.intersection(a.complement()).is_equivalent_to(nothing())
}
