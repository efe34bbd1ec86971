// Times the built package on what's left of large unions of tagged records, inside tuples, records
// and lists. See support/timing.stet.

import typesets {
  Type, any_integer, closed_record, integer, list, null, range, required, text, tuple, union_of,
}
import ../support/timing { check, check_growth }

fn main() {
  check("pairs, 400", 5s, () => prints_rightly(:pairs, count: 400, most_bytes: 45_000))
  check("lists, 1,000", 10s, () => prints_rightly(:lists, count: 1_000, most_bytes: 67_000))
  for case in Case.all {
    check_growth(case.name, 75, word: "kind", of_size: count => case.left(count))
  }
}

fn prints_rightly(case: Case, count: Size, most_bytes: Int) -> Bool {
  description = "{case.left(count)}"
  description.size <= most_bytes and description.count("kind") >= 2 * count
}

type Case =
  | alone
  | pairs
  | triples
  | pairs_less_lists
  | envelopes
  | enveloped_pairs
  | enveloped_lists
  | numbered
  | batches
  | mixed_list
  | lists
  | half_the_lists
  | lists_less_singles
  | lists_with_gaps
  | lists_in_tuples

// Takes away a handler that has one case for each variant.
fn Case.left(self, count: Size) -> Type {
  @whole(List.filled_by(count, variant))
    .difference(union_of(List.filled_by(count, n => @handled(n))))
}

fn Case.whole(self, variants: [Type]) -> Type {
  event = union_of(variants)
  match self {
    :alone => event
    :pairs | :pairs_less_lists => tuple([event, event])
    :triples => tuple([event, event, event])
    :envelopes => envelope(event, any_integer())
    :enveloped_pairs => envelope(tuple([event, event]), any_integer())
    :enveloped_lists => envelope(list(event, 1), any_integer())
    :numbered => tuple([any_integer(), event])
    :batches => tuple([event, list(event)])
    :mixed_list => list(event)
    :lists | :half_the_lists | :lists_less_singles => union_of(variants.map(only => list(only)))
    :lists_with_gaps => union_of(variants.map(only => list(only.union(null()))))
    :lists_in_tuples => union_of(variants.map(only => tuple([list(only)])))
  }
}

fn Case.handled(self, n: Int) -> Type {
  match self {
    :alone => narrowed(n)
    :pairs => tuple([variant(n), variant(n)])
    :triples => tuple([narrowed(n), variant(n), variant(n)])
    :pairs_less_lists | :mixed_list => list(variant(n))
    :envelopes => envelope(variant(n), integer(n))
    :enveloped_pairs => envelope(tuple([variant(n), variant(n)]), integer(n))
    :enveloped_lists => envelope(list(variant(n), 1), integer(n))
    :numbered => tuple([integer(n), variant(n)])
    :batches => tuple([variant(n), list(variant(n))])
    :lists => list(narrowed(n))
    :half_the_lists => list(variant(n / 2))
    :lists_less_singles => tuple([narrowed(n)])
    :lists_with_gaps => list(narrowed(n).union(null()))
    :lists_in_tuples => tuple([list(narrowed(n))])
  }
}

fn envelope(event: Type, time: Type) -> Type {
  closed_record([required("e", event), required("t", time)])
}

fn variant(n: Int) -> Type { tagged(n, any_integer()) }

fn narrowed(n: Int) -> Type { tagged(n, range(0)) }

fn tagged(n: Int, body: Type) -> Type {
  closed_record([required("kind", text("k{n}")), required("f{n}", body)])
}
