// Runs the built package on records that have many rules taken away from them. It checks each
// answer, and prints how long each case took.

import random
import typesets {
  Field, Type, Value, any_integer, any_text, anything, boolean, closed_record, list, named, nothing,
  open_record, optional, range, required, text, union_of,
}

fn main() {
  for case in Case.all { check_description(case) }
  var rng = random.new(1)
  for sharing in Sharing.all {
    for tags in Tags.all {
      for is_closed in [false, true] {
        check_growth(Style.drawn(sharing, tags, is_closed, edit rng))
      }
    }
  }

  // Few draws have rules that ask for one of several fields, which the simplest record breaks.
  for tags in Tags.all {
    check_growth(Style {
      ..Style.drawn(:next_rule, tags, false, edit rng),
      tests: [:absent, :absent, :absent],
    })
  }
}

table Case     | rules: Size | bytes: Int | limit: Duration {
  plain        | 200         | 6_392      | 1s
  larger       | 400         | 12_992     | 3s
  with_a_name  | 200         | 6_372      | 1s
  in_rows      | 200         | 6_402      | 1s
  closed       | 200         | 10_967     | 1s
  three_fields | 200         | 8_882      | 1s
  never_both   | 200         | 5_792      | 1s
}

fn check_description(case: Case) {
  start = Clock.monotonic()
  description = case.description()
  elapsed = Clock.monotonic() - start
  Log.line("{case.name}: {elapsed.ms()} ms")
  if description.size != case.bytes { panic("{case.name} gave a wrong answer") }
  if elapsed > case.limit { panic("{case.name} was too slow") }
}

fn Case.description(self) -> Text {
  form = @whole().difference(union_of(List.filled_by(@rules, n => @broken(n))))
  if self is :plain and not needs_b7_for_a7(form) { panic("the form allows the wrong records") }
  match self {
    :with_a_name => form.described_with([named("Broken", @broken(0))])
    :in_rows => "{closed_record([required("rows", list(form))])}"
    else => "{form}"
  }
}

fn needs_b7_for_a7(form: Type) -> Bool {
  form.allows(:record(Map.of_pairs([("a7", Value.integer(1)), ("b7", Value.null)])))
    and not form.allows(:record(Map.of_pairs([("a7", Value.integer(1))])))
}

fn Case.whole(self) -> Type {
  if self is not :closed { return open_record([]) }
  closed_record(["a", "b"].flat_map(letter => numbered_fields(letter, @rules, any_integer())))
}

fn Case.broken(self, n: Int) -> Type {
  match self {
    :three_fields =>
      open_record([required("a{n}", boolean(true)), required("b{n}", boolean(true)), lacks("c{n}")])
    :never_both => open_record([required("a{n}", any_integer()), required("b{n}", any_integer())])
    else => open_record([required("a{n}", anything()), lacks("b{n}")])
  }
}

fn numbered_fields(letter: Str, count: Size, allowed: Type) -> List<Field> {
  List.filled_by(count, n => optional("{letter}{n}", allowed))
}

fn lacks(name: Str) -> Field { optional(name, nothing()) }

// A way to write a form with any number of rules. A record breaks a rule if it has the rule's tag,
// and each of the rule's fields passes its test.
data Style { sharing: Sharing, tags: Tags, is_closed: Bool, has_address: Bool, tests: List<Test> }

// Which other rules name a rule's first field.
type Sharing = unshared | next_rule | every_tenth | every_rule
type Tags = untagged | five_tags | one_each
type Test = present | absent | positive | nested

const letters: List<Text> = ["a", "b", "c"]

fn Style.drawn(sharing: Sharing, tags: Tags, is_closed: Bool, edit rng: random.Rng) -> Style {
  tests = List.filled_by(rng.between(2, letters.size), _ => Test.all[rng.below(Test.all.size)])
  Style { sharing, tags, is_closed, has_address: rng.below(2) == 0, tests }
}

fn check_growth(style: Style) {
  // Other scripts run at the same time, so one try can be unlucky.
  if not (grows_gently(style) or grows_gently(style) or grows_gently(style)) {
    panic("{style} grows faster than the square of its rules")
  }
}

// Four times as many rules should take 16 times as long. Cubic time would take 64.
fn grows_gently(style: Style) -> Bool {
  (few, many) = (time_to_print(style.form(50)), time_to_print(style.form(200)))
  Log.line("{style}: {few.ms()} ms, then {many.ms()} ms")
  many < few * 30 + 50ms
}

fn time_to_print(form: Type) -> Duration {
  start = Clock.monotonic()
  if not "{form}".contains("b49") { panic("a rule was lost") }
  Clock.monotonic() - start
}

fn Style.form(self, rules: Size) -> Type {
  @whole(rules).difference(union_of(List.filled_by(rules, n => @broken(n))))
}

fn Style.whole(self, rules: Size) -> Type {
  var fields: List<Field> = [required("kind", any_text())]
  if @has_address { fields.push(required("address", address())) }
  if not @is_closed { return open_record(fields) }
  closed_record(letters.flat_map(letter => numbered_fields(letter, rules + 1, anything())) + fields)
}

fn Style.broken(self, n: Int) -> Type {
  var fields = List<Field>()
  match @tags {
    :untagged => {}
    :five_tags => fields.push(required("kind", text("k{n % 5}")))
    :one_each => fields.push(required("kind", text("k{n}")))
  }

  for at, test in @tests {
    fields.push(test.at(if at == 0 { @sharing.first_field(n) } else { "{letters[at]}{n}" }))
  }

  open_record(fields)
}

fn Sharing.first_field(self, n: Int) -> Text {
  match self {
    :unshared => "a{n}"
    :next_rule => "b{n + 1}"
    :every_tenth => "a{n % 10}"
    :every_rule => "a0"
  }
}

fn Test.at(self, name: Str) -> Field {
  match self {
    :present => required(name, anything())
    :absent => lacks(name)
    :positive => required(name, range(1))
    :nested => required(name, address())
  }
}

fn address() -> Type { closed_record([required("city", any_text())]) }
