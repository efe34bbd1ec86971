fn set_of(texts: [Text]) -> Texts { Texts { is_complement: false, listed: Set.of(texts) } }

test "the operations follow logic, for finite sets and their complements" {
  a = Texts { ..set_of(["both", "a"]), is_complement: each(false, true) }
  b = Texts { ..set_of(["b", "both", "b again"]), is_complement: each(false, true) }
  text = each("both", "a", "b", "neither")
  expect a.complement().allows(text) == not a.allows(text)
  expect a.union(b).allows(text) == (a.allows(text) or b.allows(text))
  expect a.intersection(b).allows(text) == (a.allows(text) and b.allows(text))
  expect a.difference(b).allows(text) == (a.allows(text) and not b.allows(text))
}

test "the quick comparisons agree with the operations" {
  sets = [set_of([]), set_of(["a"]), set_of(["b"]), set_of(["a", "b"])]
  a = Texts { ..sets[each(0..4)], is_complement: each(false, true) }
  b = Texts { ..sets[each(0..4)], is_complement: each(false, true) }
  expect a.is_within(b) == a.difference(b).is_empty()
  expect a.overlaps(b) == not a.intersection(b).is_empty()
}

test "a complement's example avoids what's listed" {
  expect Texts.empty().example() is none
  expect Texts.only("a").example() == "a"
  expect Texts.only("a").complement().example() == ""
  expect set_of(["", "other", "other2"]).complement().example() == "other3"
}
