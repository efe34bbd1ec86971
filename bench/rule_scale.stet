// Runs the built package on records that have many rules taken away from them. It checks each
// answer, and prints how long each case took.

import typesets {
  Field, Type, Value, any_integer, anything, boolean, closed_record, list, named, nothing,
  open_record, optional, required, union_of,
}

fn main() {
  for case in Case.all { check_description(case) }
}

table Case     | rules: Size | bytes: Int | limit: Duration {
  plain        | 200         | 6_392      | 1s
  larger       | 400         | 12_992     | 3s
  with_a_name  | 200         | 6_372      | 1s
  in_rows      | 200         | 6_402      | 1s
  closed       | 200         | 10_967     | 1s
  three_fields | 200         | 8_882      | 1s
  never_both   | 200         | 5_792      | 1s
}

fn check_description(case: Case) {
  start = Clock.monotonic()
  description = case.description()
  elapsed = Clock.monotonic() - start
  Log.line("{case.name}: {elapsed.ms()} ms")
  if description.size != case.bytes { panic("{case.name} gave a wrong answer") }
  if elapsed > case.limit { panic("{case.name} was too slow") }
}

fn Case.description(self) -> Text {
  form = @whole().difference(union_of(List.filled_by(@rules, n => @broken(n))))
  if self is :plain and not needs_b7_for_a7(form) { panic("the form allows the wrong records") }
  match self {
    :with_a_name => form.described_with([named("Broken", @broken(0))])
    :in_rows => "{closed_record([required("rows", list(form))])}"
    else => "{form}"
  }
}

fn needs_b7_for_a7(form: Type) -> Bool {
  form.allows(:record(Map.of_pairs([("a7", Value.integer(1)), ("b7", Value.null)])))
    and not form.allows(:record(Map.of_pairs([("a7", Value.integer(1))])))
}

fn Case.whole(self) -> Type {
  if self is not :closed { return open_record([]) }
  closed_record(["a", "b"].flat_map(letter => numbered_fields(letter, @rules, any_integer())))
}

fn Case.broken(self, n: Int) -> Type {
  match self {
    :three_fields =>
      open_record([required("a{n}", boolean(true)), required("b{n}", boolean(true)), lacks("c{n}")])
    :never_both => open_record([required("a{n}", any_integer()), required("b{n}", any_integer())])
    else => open_record([required("a{n}", anything()), lacks("b{n}")])
  }
}

fn numbered_fields(letter: Str, count: Size, allowed: Type) -> List<Field> {
  List.filled_by(count, n => optional("{letter}{n}", allowed))
}

fn lacks(name: Str) -> Field { optional(name, nothing()) }
