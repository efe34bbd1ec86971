// Times the built package on descriptions with many names, or with large or deep named types. See
// support/timing.stet.

import typesets {
  NamedType, Type, any_integer, any_text, closed_record, integer, list, named, null, range,
  required, text, union_of,
}
import ../support/timing { check }

fn main() {
  check_trial("many_records", 1s, wide_record(tagged_records()))

  // These all have the same example, which is the empty tuple.
  check_trial("many_lists", 1s, wide_record(tagged_records().map(record => list(record))))
  check_trial("many_variants", 1s, many_variants(1_000))
  check_trial("large_enum_that_fits_nothing", 1s, large_enum_that_fits_nothing(100_000))
  check_trial("deep_unions", 1s, deep_unions(50))
  check_trial("multiplied_limits", 1s, multiplied_limits(10))
}

// Its types are built beforehand, so that only the description is timed.
type Trial { whole: Type, names: List<NamedType>, expected: Text }

fn check_trial(name: Str, limit: Duration, trial: Trial) {
  check(name, limit, () => trial.whole.described_with(trial.names) == trial.expected)
}

fn numbered(types: [Type]) -> List<NamedType> {
  List.filled_by(types.size, n => named("K{n + 1}", types[n]))
}

fn tagged_records() -> List<Type> {
  List.filled_by(200, n => {
    closed_record([required("id", any_integer()), required("kind", text("k{n + 1}"))])
  })
}

fn wide_record(types: [Type]) -> Trial {
  fields = List.filled_by(1_000, n => required("f{n.zero_pad(3)}", types[n % types.size]))
  lines = List.filled_by(1_000, n => "f{n.zero_pad(3)}: K{n % types.size + 1}")
  Trial { whole: closed_record(fields), names: numbered(types), expected: "\{{lines.join(", ")}}" }
}

fn many_variants(count: Size) -> Trial {
  variants = List.filled_by(count, n => {
    closed_record([required("data {n}", any_text()), required("tag", integer(n))])
  })

  names = numbered(variants)
  expected = names.map(given => given.name).sorted().join(" | ")
  Trial { whole: union_of(variants), names, expected }
}

fn large_enum_that_fits_nothing(count: Size) -> Trial {
  codes = union_of(List.filled_by(count, n => text("code {n}")))
  whole = wide_record(tagged_records()).whole
  Trial { whole, names: numbered([codes, codes.complement()]), expected: "{whole}" }
}

// The first name only differs at the bottom, and the second fits the lowest level.
fn deep_unions(depth: Size) -> Trial {
  Trial {
    whole: chain(depth + 1, range(0, 9)),
    names: numbered([chain(depth + 1, range(0, 5)), chain(1, range(0, 9))]),
    expected: `null | {next: `.repeat(depth) + "K2" + `}`.repeat(depth),
  }
}

fn chain(depth: Int, leaf: Type) -> Type {
  var nested = leaf
  for _ in 0..depth {
    nested = null().union(closed_record([required("next", nested)]))
  }

  nested
}

// Their smallest value is far too large to write out.
fn multiplied_limits(depth: Int) -> Trial {
  var wide = any_integer(), narrow = range(0)
  for _ in 0..depth {
    (wide, narrow) = (list(wide, 100_000), list(narrow, 100_000))
  }

  Trial { whole: list(wide), names: numbered([narrow, wide]), expected: "[K2]" }
}
