import ../typesets { any_integer, integer, nothing, range }

fn record(fields: List<(Text, Slot)>, is_open: Bool = false) -> Shape {
  Shape.record(Map.of_pairs(fields), is_open)
}

fn numbers(fields: List<(Text, Int)>) -> Value {
  :record(Map.of(fields, ((name, number)) => (name, Value.integer(number))))
}

fn some_number() -> Slot { Slot { values: any_integer() } }

test "a tuple has exactly its size" {
  pair = Shape.tuple([range(1, 2), integer(3)])
  expect pair.allows(:tuple([:integer(2), :integer(3)]))
  expect not pair.allows(:tuple([:integer(3), :integer(3)]))
  expect not pair.allows(:tuple([:integer(2)]))
  expect not pair.allows(:tuple([:integer(2), :integer(3), :null]))
  expect not Shape.tuple([]).allows(numbers([]))
}

test "only an open record allows fields that it doesn't name" {
  is_open = each(false, true)
  shape =
    record([("a", some_number()), ("b", Slot { ..some_number(), is_optional: true })], is_open)
  expect shape.allows(numbers([("a", 1)])) and shape.allows(numbers([("b", 2), ("a", 1)]))
  expect not shape.allows(numbers([("b", 2)]))
  expect shape.allows(numbers([("a", 1), ("c", 3)])) == is_open
  expect shape.example()?.written_out() == numbers([("a", 0)])
}

test "one empty part empties a shape, unless it's optional" {
  expect Shape.tuple([integer(1), nothing()]).example() is none
  expect record([("a", Slot { values: nothing() })]).example() is none
  expect record([("a", absent())]).example()?.written_out() == numbers([])
}

test "an intersection keeps the rules of both shapes" {
  has_a = record([("a", some_number())], is_open: true)
  has_b = record([("b", some_number())], is_open: true)
  expect has_a.intersection(has_b)?.example()?.written_out() == numbers([("a", 0), ("b", 0)])
  expect has_a.intersection(record([("b", some_number())])) is none
  expect has_a.intersection(record([("a", some_number())]))?.outline == Outline.closed_record
  expect Shape.tuple([]).intersection(each(has_a, Shape.tuple([integer(1)]))) is none
}
