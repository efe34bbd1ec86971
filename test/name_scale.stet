// Runs the built package on descriptions with many names, or with large or deep named types. It
// checks each answer, and prints how long each case took.

import typesets {
  NamedType, Type, any_integer, any_text, closed_record, integer, list, named, null, range,
  required, text, union_of,
}

// These have a second each, and take a small part of that.
type Case =
  | many_records
  | many_lists
  | many_variants
  | large_enum_that_fits_nothing
  | deep_unions
  | multiplied_limits

fn main() {
  for case in Case.all {
    Trial { whole, names, expected } = trial(case)
    start = Clock.monotonic()
    if whole.described_with(names) != expected { panic("{case.name} gave a wrong answer") }
    elapsed = Clock.monotonic() - start
    Log.line("{case.name}: {elapsed.ms()} ms")
    if elapsed > 1s { panic("{case.name} was too slow") }
  }
}

type Trial { whole: Type, names: List<NamedType>, expected: Text }

fn trial(case: Case) -> Trial {
  match case {
    :many_records => wide_record(tagged_records())
    // These all have the same example, which is the empty tuple.
    :many_lists => wide_record(tagged_records().map(record => list(record)))
    :many_variants => many_variants(1_000)
    :large_enum_that_fits_nothing => large_enum_that_fits_nothing(100_000)
    :deep_unions => deep_unions(50)
    :multiplied_limits => multiplied_limits(10)
  }
}

fn numbered(types: [Type]) -> List<NamedType> {
  List.filled_by(types.size, n => named("K{n + 1}", types[n]))
}

fn tagged_records() -> List<Type> {
  List.filled_by(200, n => {
    closed_record([required("id", any_integer()), required("kind", text("k{n + 1}"))])
  })
}

fn wide_record(types: [Type]) -> Trial {
  fields = List.filled_by(1_000, n => required("f{n.zero_pad(3)}", types[n % types.size]))
  lines = List.filled_by(1_000, n => "f{n.zero_pad(3)}: K{n % types.size + 1}")
  Trial { whole: closed_record(fields), names: numbered(types), expected: "\{{lines.join(", ")}}" }
}

fn many_variants(count: Size) -> Trial {
  variants = List.filled_by(count, n => {
    closed_record([required("data {n}", any_text()), required("tag", integer(n))])
  })

  names = numbered(variants)
  expected = names.map(given => given.name).sorted().join(" | ")
  Trial { whole: union_of(variants), names, expected }
}

fn large_enum_that_fits_nothing(count: Size) -> Trial {
  codes = union_of(List.filled_by(count, n => text("code {n}")))
  whole = wide_record(tagged_records()).whole
  Trial { whole, names: numbered([codes, codes.complement()]), expected: "{whole}" }
}

// The first name only differs at the bottom, and the second fits the lowest level.
fn deep_unions(depth: Size) -> Trial {
  Trial {
    whole: chain(depth + 1, range(0, 9)),
    names: numbered([chain(depth + 1, range(0, 5)), chain(1, range(0, 9))]),
    expected: `null | {next: `.repeat(depth) + "K2" + `}`.repeat(depth),
  }
}

fn chain(depth: Int, leaf: Type) -> Type {
  var nested = leaf
  for _ in 0..depth {
    nested = null().union(closed_record([required("next", nested)]))
  }

  nested
}

// Their smallest value is far too large to write out.
fn multiplied_limits(depth: Int) -> Trial {
  var wide = any_integer(), narrow = range(0)
  for _ in 0..depth {
    (wide, narrow) = (list(wide, 100_000), list(narrow, 100_000))
  }

  Trial { whole: list(wide), names: numbered([narrow, wide]), expected: "[K2]" }
}
