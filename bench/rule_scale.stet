// Times the built package on records that have many rules taken away from them. See
// support/timing.stet.

import random
import typesets {
  Field, Type, Value, any_integer, any_text, anything, boolean, closed_record, list, named, nothing,
  open_record, optional, range, required, text, union_of,
}
import ../support/timing { check, check_growth }

fn main() {
  check("plain", 1s, () => prints_rightly(:plain, rules: 200, bytes: 6_392))
  check("larger", 3s, () => prints_rightly(:plain, rules: 400, bytes: 12_992))
  check("with_a_name", 1s, () => prints_rightly(:with_a_name, rules: 200, bytes: 6_372))
  check("in_rows", 1s, () => prints_rightly(:in_rows, rules: 200, bytes: 6_402))
  check("closed", 1s, () => prints_rightly(:closed, rules: 200, bytes: 10_967))
  check("three_fields", 1s, () => prints_rightly(:three_fields, rules: 200, bytes: 8_882))
  check("never_both", 1s, () => prints_rightly(:never_both, rules: 200, bytes: 5_792))

  for style in drawn_styles() {
    check_growth("{style}", 50, word: "b49", of_size: rules => style.form(rules))
  }
}

type Case = plain | with_a_name | in_rows | closed | three_fields | never_both

fn prints_rightly(case: Case, rules: Size, bytes: Int) -> Bool {
  form = case.whole(rules).difference(union_of(List.filled_by(rules, n => case.broken(n))))
  description = match case {
    :with_a_name => form.described_with([named("Broken", case.broken(0))])
    :in_rows => "{closed_record([required("rows", list(form))])}"
    else => "{form}"
  }

  description.size == bytes and (case is not :plain or needs_b7_for_a7(form))
}

fn needs_b7_for_a7(form: Type) -> Bool {
  form.allows(:record(Map.of_pairs([("a7", Value.integer(1)), ("b7", Value.null)])))
    and not form.allows(:record(Map.of_pairs([("a7", Value.integer(1))])))
}

fn Case.whole(self, rules: Size) -> Type {
  if self is not :closed { return open_record([]) }
  closed_record(["a", "b"].flat_map(letter => numbered_fields(letter, rules, any_integer())))
}

fn Case.broken(self, n: Int) -> Type {
  match self {
    :three_fields =>
      open_record([required("a{n}", boolean(true)), required("b{n}", boolean(true)), lacks("c{n}")])
    :never_both => open_record([required("a{n}", any_integer()), required("b{n}", any_integer())])
    else => open_record([required("a{n}", anything()), lacks("b{n}")])
  }
}

fn numbered_fields(letter: Str, count: Size, allowed: Type) -> List<Field> {
  List.filled_by(count, n => optional("{letter}{n}", allowed))
}

fn lacks(name: Str) -> Field { optional(name, nothing()) }

// A way to write a form with any number of rules. A record breaks a rule if it has the rule's tag,
// and each of the rule's fields passes its test.
data Style { sharing: Sharing, tags: Tags, is_closed: Bool, has_address: Bool, tests: List<Test> }

// Which other rules name a rule's first field.
type Sharing = unshared | next_rule | every_tenth | every_rule
type Tags = untagged | five_tags | one_each
type Test = present | absent | positive | nested

const letters: List<Text> = ["a", "b", "c"]

fn Style.drawn(sharing: Sharing, tags: Tags, is_closed: Bool, edit rng: random.Rng) -> Style {
  tests = List.filled_by(rng.between(2, letters.size), _ => Test.all[rng.below(Test.all.size)])
  Style { sharing, tags, is_closed, has_address: rng.below(2) == 0, tests }
}

fn drawn_styles() -> List<Style> {
  var rng = random.new(1), styles = List<Style>()
  for sharing in Sharing.all {
    for tags in Tags.all {
      for is_closed in [false, true] {
        styles.push(Style.drawn(sharing, tags, is_closed, edit rng))
      }
    }
  }

  // Few draws have rules that ask for one of several fields, which the simplest record breaks.
  for tags in Tags.all {
    drawn = Style.drawn(:next_rule, tags, false, edit rng)
    styles.push(Style { ..drawn, tests: [:absent, :absent, :absent] })
  }

  styles
}

fn Style.form(self, rules: Size) -> Type {
  @whole(rules).difference(union_of(List.filled_by(rules, n => @broken(n))))
}

fn Style.whole(self, rules: Size) -> Type {
  var fields: List<Field> = [required("kind", any_text())]
  if @has_address { fields.push(required("address", address())) }
  if not @is_closed { return open_record(fields) }
  closed_record(letters.flat_map(letter => numbered_fields(letter, rules + 1, anything())) + fields)
}

fn Style.broken(self, n: Int) -> Type {
  var fields = List<Field>()
  match @tags {
    :untagged => {}
    :five_tags => fields.push(required("kind", text("k{n % 5}")))
    :one_each => fields.push(required("kind", text("k{n}")))
  }

  for at, test in @tests {
    fields.push(test.at(if at == 0 { @sharing.first_field(n) } else { "{letters[at]}{n}" }))
  }

  open_record(fields)
}

fn Sharing.first_field(self, n: Int) -> Text {
  match self {
    :unshared => "a{n}"
    :next_rule => "b{n + 1}"
    :every_tenth => "a{n % 10}"
    :every_rule => "a0"
  }
}

fn Test.at(self, name: Str) -> Field {
  match self {
    :present => required(name, anything())
    :absent => lacks(name)
    :positive => required(name, range(1))
    :nested => required(name, address())
  }
}

fn address() -> Type { closed_record([required("city", any_text())]) }
