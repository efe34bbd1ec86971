import ../typesets { any_boolean, any_integer, list, named, null, range, tuple }

test "a part gets the first name whose type has just its values" {
  glossary = Glossary.of([
    named("Stars", range(1, 5)),
    named("Level", range(1, 5)),
    named("Pair", tuple([any_boolean(), any_boolean()])),
  ])

  expect glossary.name_for(range(1, 5)) == "Stars"
  expect glossary.name_for(list(any_boolean(), 2, 2)) == "Pair"
  expect glossary.name_for(each(range(1, 4), range(1, 6))) is none
}

test "any plain word that descriptions don't use can be a name" {
  name = each("a", "_", "home_2", "Text", "integer", "anything")
  expect Glossary.of([named(name, null())]).name_for(null()) == name
}

test "a name that isn't a plain word is passed over" {
  name = each("", "Home Address", "2nd", "7", "a-b", "a.b", "é", "a\n", `"a"`, "...")
  expect Glossary.of([named(name, null()), named("Next", null())]).name_for(null()) == "Next"
}

test "a word that descriptions already use is passed over" {
  name = each("any", "never", "null", "bool", "true", "false", "int", "text", "except")
  expect Glossary.of([named(name, null()), named("Next", null())]).name_for(null()) == "Next"
}

test "a repeated name keeps its first type" {
  glossary =
    Glossary.of([named("Id", any_integer()), named("Id", null()), named("Missing", null())])
  expect glossary.name_for(any_integer()) == "Id" and glossary.name_for(null()) == "Missing"
}
