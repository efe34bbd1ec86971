// Runs the built package on what's left of large unions of tagged records, inside tuples, records
// and lists. It checks each answer, and prints how long each case took.

import typesets { Type, any_integer, closed_record, list, range, required, text, tuple, union_of }

fn main() {
  check_description(:pairs, count: 400, most_bytes: 45_000, limit: 5s)
  check_description(:lists, count: 1_000, most_bytes: 67_000, limit: 10s)
}

fn check_description(case: Case, count: Size, most_bytes: Int, limit: Duration) {
  start = Clock.monotonic()
  description = "{case.left(count)}"
  elapsed = Clock.monotonic() - start
  Log.line("{case.name}: {elapsed.ms()} ms")
  if description.size > most_bytes { panic("{case.name} printed too much") }
  if description.count("kind") < 2 * count { panic("{case.name} gave a wrong answer") }
  if elapsed > limit { panic("{case.name} was too slow") }
}

type Case = pairs | lists

// Takes away a handler that has one case for each variant.
fn Case.left(self, count: Size) -> Type {
  @whole(List.filled_by(count, variant))
    .difference(union_of(List.filled_by(count, n => @handled(n))))
}

fn Case.whole(self, variants: [Type]) -> Type {
  event = union_of(variants)
  match self {
    :pairs => tuple([event, event])
    :lists => union_of(variants.map(only => list(only)))
  }
}

fn Case.handled(self, n: Int) -> Type {
  match self {
    :pairs => tuple([variant(n), variant(n)])
    :lists => list(narrowed(n))
  }
}

fn variant(n: Int) -> Type { tagged(n, any_integer()) }

fn narrowed(n: Int) -> Type { tagged(n, range(0)) }

fn tagged(n: Int, body: Type) -> Type {
  closed_record([required("kind", text("k{n}")), required("f{n}", body)])
}
