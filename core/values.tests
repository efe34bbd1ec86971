fn record(fields: List<(Text, Value)>) -> Value { :record(Map.of_pairs(fields)) }

test "tuples have positions, records have names, and nothing else has either" {
  pair = Value.tuple([:null, :integer(7)])
  expect pair.part(:position(1)) == Value.integer(7)
  expect pair.part(each(:position(-1), :position(2), :name("1"))) is none
  expect record([("a", :null)]).part(:name("a")) == Value.null
  expect record([("0", :null)]).part(each(:position(0), :name("a"))) is none
  expect Value.text("abc").part(:position(0)) is none
}

test "the order of a record's fields doesn't matter" {
  forward = record([("a", :null), ("b", :boolean(true))])
  backward = record([("b", :boolean(true)), ("a", :null)])
  expect forward == backward
  expect "{backward}" == `{a: null, b: true}`
}

test "values print without ambiguity" {
  expect "{Value.tuple([])}" == "()"
  expect "{Value.tuple([:integer(-1)])}" == "(-1,)"
  expect "{Value.tuple([:text("1"), :text("say \"hi\"\n")])}" == `("1", "say \"hi\"\n")`
  expect "{record([])}" == `{}`
  expect "{record([("", :null), ("1a", :null), ("a b", :null), ("a_1", :null)])}"
    == `{"": null, "1a": null, "a b": null, a_1: null}`
}
