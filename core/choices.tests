import ../typesets { null }
import ./slots { Slot }

fn naming(names: [Text]) -> Shape {
  Shape.record(Map.of(names, name => (name, Slot { values: null() })), is_open: true)
}

fn keys(names: [Text]) -> List<Key> { names.map(name => Key.name(name)) }

test "the part that most exceptions name is tried first" {
  weights = Weights.of([naming(["a", "tag"]), naming(["b", "tag"])])
  expect weights.heaviest_first(keys(["a", "tag", "c"])) == keys(["tag", "a", "c"])
}

test "a dead end makes its choice cheaper than one that was level with it" {
  var weights = Weights.of([naming(["a", "b"]), naming(["c", "d"])])
  (first, second) = (keys(["a", "b"]), keys(["c", "d"]))
  expect weights.cost(first) == weights.cost(second)

  weights.count_dead_end(:name("c"))
  expect weights.cost(second) < weights.cost(first)
}
