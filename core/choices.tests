import ../typesets { null }
import ./slots { Slot, absent }

fn naming(names: [Text]) -> Shape {
  Shape.record(Map.of(names, name => (name, Slot { values: null() })), is_open: true)
}

fn fork_on(name: Str) -> Fork {
  Fork { key: :name(name), inside: Slot { values: null() }, outside: absent() }
}

test "the part that most exceptions name is chosen" {
  weights = Weights.of([naming(["a", "tag"]), naming(["b", "tag"])])
  expect weights.choose(0, [fork_on("a"), fork_on("tag"), fork_on("c")]).fork.key == :name("tag")
}

test "a dead end makes its choice cheaper than one that was level with it" {
  var weights = Weights.of([naming(["a", "b"]), naming(["c", "d"])])
  (first, second) = ([fork_on("a"), fork_on("b")], [fork_on("c"), fork_on("d")])
  expect weights.choose(0, first).cost == weights.choose(1, second).cost
  weights.count_dead_end(weights.choose(1, second))
  expect weights.choose(1, second).cost < weights.choose(0, first).cost
}
