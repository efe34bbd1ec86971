import ../typesets { any_integer, integer, nothing, range }
import ./memo { Answers, Memo }

with Memo = Answers {}

fn record(fields: List<(Text, Slot)>, is_open: Bool = false) -> Shape {
  Shape.record(Map.of_pairs(fields), is_open)
}

fn numbers(fields: List<(Text, Int)>) -> Value {
  :record(Map.of(fields, ((name, number)) => (name, Value.integer(number))))
}

fn some_number() -> Slot { Slot { values: any_integer() } }

test "a tuple has exactly its size" {
  pair = Shape.tuple([range(1, 2), integer(3)])
  expect pair.allows(:tuple([:integer(2), :integer(3)]))
  expect not pair.allows(:tuple([:integer(3), :integer(3)]))
  expect not pair.allows(:tuple([:integer(2)]))
  expect not pair.allows(:tuple([:integer(2), :integer(3), :null]))
  expect not Shape.tuple([]).allows(numbers([]))
}

test "only an open record allows fields that it doesn't name" {
  is_open = each(false, true)
  shape =
    record([("a", some_number()), ("b", Slot { ..some_number(), is_optional: true })], is_open)
  expect shape.allows(numbers([("a", 1)])) and shape.allows(numbers([("b", 2), ("a", 1)]))
  expect not shape.allows(numbers([("b", 2)]))
  expect shape.allows(numbers([("a", 1), ("c", 3)])) == is_open
  expect shape.example()?.written_out() == numbers([("a", 0)])
}

test "one empty part empties a shape, unless it's optional" {
  expect Shape.tuple([integer(1), nothing()]).example() is none
  expect record([("a", Slot { values: nothing() })]).example() is none
  expect record([("a", absent())]).example()?.written_out() == numbers([])
}

test "an intersection keeps the rules of both shapes" {
  has_a = record([("a", some_number())], is_open: true)
  has_b = record([("b", some_number())], is_open: true)
  expect has_a.intersection(has_b)?.example()?.written_out() == numbers([("a", 0), ("b", 0)])
  expect has_a.intersection(record([("b", some_number())])) is none
  expect has_a.intersection(record([("a", some_number())]))?.outline == Outline.closed_record
  expect Shape.tuple([]).intersection(each(has_a, Shape.tuple([integer(1)]))) is none
}

fn row(numbers: [Int]) -> Value { :tuple(numbers.map(number => Value.integer(number))) }

test "a list limits its length and every item" {
  list = Shape.list(range(1, 9), Lengths { low: 2, high: 3 })
  expect list.allows(row([1, 9])) and list.allows(row([1, 2, 3]))
  expect not list.allows(each(row([1]), row([1, 2, 3, 4]), row([1, 2, 0]), numbers([])))
  expect list.example()?.written_out() == row([1, 1])
}

test "a list meets the tuples and the lists that share a length with it" {
  list = Shape.list(range(1, 9), Lengths { high: 3 })
  pair = Shape.tuple([range(high: 5), range(7)])
  expect list.intersection(pair)?.example()?.written_out() == row([1, 7])
  expect list.intersection(Shape.list(range(9), Lengths { low: 3 }))?.example()?.written_out()
    == row([9, 9, 9])

  expect list.intersection(Shape.list(integer(0), Lengths {}))?.example()?.written_out() == row([])
  expect list.is_plainly_apart_from(Shape.list(integer(0), Lengths { low: 1 }))
  expect Shape.tuple([integer(1), integer(2)]).is_plainly_within(list)
  expect not pair.is_plainly_within(list)
}

test "taking a shape away narrows this one, and not its copies" {
  whole = Shape.tuple([range(0, 1), integer(3)])
  var left = copy whole
  expect left.take_away(Shape.tuple([integer(0), any_integer()])) is :narrower
  lost = Value.tuple([:integer(0), :integer(3)])
  expect whole.allows(lost) and not left.allows(lost)
  expect left.allows(:tuple([:integer(1), :integer(3)]))
}
