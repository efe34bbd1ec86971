// Types and helpers that several tests or timing programs share.

import typesets {
  Type, any_integer, any_text, closed_record, list, null, open_record, optional, range, required,
  text, tuple, union_of,
}

// Prints the counterexample, if there is one.
pub fn outside(a: Type, b: Type) -> Text? { "{try a.example_outside(b)}" }

// The pairs of integers in a rectangle, including its edges.
pub fn block(left: Int, right: Int, top: Int, bottom: Int) -> Type {
  tuple([range(left, right), range(top, bottom)])
}

// Each has no tag, and an exception on fields of its own. So subtracting their union takes
// exponential time, which a comparison has to avoid.
pub fn overlapping_cases() -> List<Type> {
  List.filled_by(30, n => {
    excepted = [required("b{n + 1}", any_integer()), required("c{n + 1}", any_integer())]
    open_record([required("a{n + 1}", any_integer())]).difference(open_record(excepted))
  })
}

// The usual places that a schema gives a type.
pub type Schema = message | pair | reply | outcome | page

pub fn Schema.around(self, body: Type) -> Type {
  match self {
    :message => closed_record([required("id", any_integer()), required("body", body)])
    :pair => tuple([any_integer(), body])
    :page => list(body)
    :reply => {
      parts = closed_record([optional("parts", tuple([any_text(), body]))])
      open_record([required("reply", null().union(parts))])
    }
    :outcome => union_of([
      closed_record([required("kind", text("ok")), required("body", body)]),
      closed_record([required("kind", text("error")), required("body", any_text())]),
    ])
  }
}
