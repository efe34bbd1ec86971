// What's left of a record, and how it prints, once the records that break its rules are taken away.
// bench/rule_scale.stet times larger ones.

import typesets { Field, Type, anything, named, nothing, open_record, optional, required, union_of }

fn has(name: Str) -> Field { required(name, anything()) }

fn lacks(name: Str) -> Field { optional(name, nothing()) }

fn broken(n: Int) -> Type { open_record([has("a{n}"), lacks("b{n}")]) }

fn form(rules: [Type]) -> Type { open_record([]).difference(union_of(rules)) }

test "one rule prints as the ways to keep it" {
  expect "{form([broken(0)])}" == `{a0: any, b0: any, ...} | {a0?: never, ...}`
}

test "two rules print as the ways to break them" {
  both = form([broken(0), broken(1)])
  expect "{both}" == `{...} except ({a0: any, b0?: never, ...} | {a1: any, b1?: never, ...})`
  expect both.described_with([named("Broken", broken(0))])
    == `{...} except (Broken | {a1: any, b1?: never, ...})`
}

test "a rule that follows from the others isn't printed" {
  needed = [open_record([lacks("a"), lacks("b")]), open_record([has("b"), lacks("c")]), broken(0)]
  implied = open_record([lacks("a"), lacks("c")])
  expect "{form(needed + [implied])}" == "{form(needed)}"
}

test "a rule isn't printed if another case allows the records that break it" {
  either = form([broken(0), broken(1), broken(2)]).union(open_record([has("a2")]))
  expect "{either}" == "({form([broken(0), broken(1)])}) | " + `{a2: any, ...}`
}

fn kept(n: Int) -> Type {
  open_record([lacks("a{n}")]).union(open_record([has("b{n}")]))
}

test "taking away what breaks the rules leaves what keeps them all" {
  (both, first) = (form([broken(0), broken(1)]), form([broken(0)]))
  expect both.is_equivalent_to(kept(0).intersection(kept(1)))
  expect both.is_subset_of(first) and not first.is_subset_of(both)
}

test "a chain of rules is followed in both directions" {
  chain = form(List.filled_by(40, n => open_record([has("f{n}"), lacks("f{n + 1}")])))
  last = chain.intersection(open_record([has("f0")])).field("f40")
  expect "{last.values}" == "any" and not last.is_optional

  first = chain.intersection(open_record([lacks("f40")])).field("f0")
  expect "{first.values}" == "never" and first.is_optional
}
