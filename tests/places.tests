// Two types that are quick to compare stay so at the same place in the same surroundings. A test
// that works out their whole difference runs out of time.

import typesets {
  Type, any_integer, any_text, closed_record, null, open_record, optional, required, text, tuple,
  union_of,
}

fn overlapping_cases() -> List<Type> {
  List.filled_by(30, n => {
    excepted = [required("b{n + 1}", any_integer()), required("c{n + 1}", any_integer())]
    open_record([required("a{n + 1}", any_integer())]).difference(open_record(excepted))
  })
}

type Schema = message | pair | reply | outcome

fn Schema.around(self, body: Type) -> Type {
  match self {
    :message => closed_record([required("id", any_integer()), required("body", body)])
    :pair => tuple([any_integer(), body])
    :reply => {
      parts = closed_record([optional("parts", tuple([any_text(), body]))])
      open_record([required("reply", null().union(parts))])
    }
    :outcome => union_of([
      closed_record([required("kind", text("ok")), required("body", body)]),
      closed_record([required("kind", text("error")), required("body", any_text())]),
    ])
  }
}

test "a missing case is found inside a field or an item" {
  (schema, cases) = (each(Schema.all), overlapping_cases())
  (before, after) = (schema.around(union_of(cases)), schema.around(union_of(cases[1..])))
  expect before.example_outside(after) is some(value)
    and before.allows(value)
    and not after.allows(value)

  expect not before.is_subset_of(after)
  expect after.is_subset_of(before) and after.example_outside(before) is none
  expect not before.is_equivalent_to(after) and not after.is_equivalent_to(before)
}
