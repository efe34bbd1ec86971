// How a record prints once the records that break its rules are taken away. bench/rule_scale.stet
// times larger ones.

import typesets { Field, Type, anything, named, nothing, open_record, optional, required, union_of }

fn has(name: Str) -> Field { required(name, anything()) }

fn lacks(name: Str) -> Field { optional(name, nothing()) }

fn broken(n: Int) -> Type { open_record([has("a{n}"), lacks("b{n}")]) }

fn form(rules: [Type]) -> Type { open_record([]).difference(union_of(rules)) }

test "one rule prints as the ways to keep it" {
  expect "{form([broken(0)])}" == `{a0: any, b0: any, ...} | {a0?: never, ...}`
}

test "two rules print as the ways to break them" {
  both = form([broken(0), broken(1)])
  expect "{both}" == `{...} except ({a0: any, b0?: never, ...} | {a1: any, b1?: never, ...})`
  expect both.described_with([named("Broken", broken(0))])
    == `{...} except (Broken | {a1: any, b1?: never, ...})`
}
