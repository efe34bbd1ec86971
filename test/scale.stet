// Times the built package on types as large as a big schema's, and on those that make a simple
// algorithm take exponential time. See support/timing.stet.

import random
import typesets {
  Field, Type, any_boolean, any_integer, any_text, boolean, closed_record, integer, null,
  open_record, optional, range, required, text, tuple, union_of,
}
import ../support/fixtures { Schema, overlapping_cases }
import ../support/timing { check, measure }

fn main() {
  check("many_literals", 10s, () => many_literals(100_000))
  check("many_variants", 5s, () => many_variants(1_000))
  check("one_case_at_a_time", 3s, () => one_case_at_a_time(1_000))
  check("unknown_variants", 30s, () => unknown_variants(1_000))
  check("variants_with_exceptions", 3s, () => variants_with_exceptions(300))
  check("unrelated_cases", 3s, () => unrelated_cases(300))
  check("shared_tags", 3s, () => shared_tags(500))
  check("wide_records", 2s, () => wide_records(10_000))
  check("deep_records", 1s, () => deep_records(50))
  check("deep_unions", 1s, () => deep_unions(50))
  check("grid_of_cases", 20s, () => grid_of_cases(20))
  check("many_flags", 3s, () => many_flags(50))

  for schema in Schema.all {
    check("missing_case, {schema.name}", 1s, () => finds_missing_case(schema, depth: 1))
    check("missing_case, {schema.name}, deep", 2s, () => finds_missing_case(schema, depth: 50))
  }

  // A field that every variant has can't tell them apart, so its size should hardly matter.
  if measure("shared_enums, text", () => shared_field(500, any_text())) is some(usual) {
    for (name, allowed) in large_enums() {
      check("shared_enums, {name}", usual * 20 + 1s, () => shared_field(500, allowed))
    }
  }
}

fn many_literals(count: Size) -> Bool {
  literals = List.filled_by(count, n => integer(2 * n).union(text("word {n}")))
  union_of(literals).example_outside(union_of(literals[1..])) == :integer(0)
    and "{union_of(literals)}".count("|") == 2 * count - 1
}

// The tag comes last, and the records are open, so nothing else tells two variants apart.
fn variant(n: Int) -> Type {
  open_record([
    required("data {n}", any_text()),
    optional("id", range(n)),
    required("tag", integer(n)),
  ])
}

fn many_variants(count: Size) -> Bool {
  variants = List.filled_by(count, variant)
  all = union_of(variants)
  all.is_equivalent_to(union_of(variants.reversed()))
    and all.intersection(all).is_equivalent_to(all)
    and all.difference(union_of(variants[1..])).is_equivalent_to(variants[0])
    and all.field("tag").values.is_equivalent_to(range(0, count - 1))
    and "{all}".count("tag") == count
}

fn one_case_at_a_time(count: Size) -> Bool {
  var left = union_of(List.filled_by(count, variant))
  for n in 1..count {
    left = left.difference(open_record([required("tag", integer(n))]))
  }

  left.is_equivalent_to(variant(0))
}

fn unknown_variants(count: Size) -> Bool {
  variants = List.filled_by(count, variant)
  tagged = open_record([required("tag", range(0, count))])
  left = tagged.difference(union_of(variants))
  var stepped = tagged
  for each_variant in variants { stepped = stepped.difference(each_variant) }
  left.is_equivalent_to(stepped)
    and left.field("tag").values.is_equivalent_to(range(0, count))
    and "{left}".count("data") == count
    and "{open_record([]).difference(union_of(variants))}".count("data") == count
    and union_of(variants).complement().field("tag").values.complement().is_empty()
}

fn variants_with_exceptions(count: Size) -> Bool {
  all = union_of(List.filled_by(count, variant))
  retired = open_record([required("old", null()), required("id", range(high: 2 * count))])
  tagged = open_record([required("tag", range(0, count))])
  left = tagged.difference(all.difference(retired))
  left.is_equivalent_to(tagged.difference(all).union(tagged.intersection(retired)))
    and "{all.difference(retired)}".count("tag") == 2 * count
}

// Five tiles cover a square, and no two of them merge. A search that first branched on each of the
// other cases would show that again in every branch.
fn unrelated_cases(count: Size) -> Bool {
  unrelated = List.filled_by(count, n => open_record(flag_pair(n, boolean(false))))
  tiles = [tile(0, 1, 0, 0), tile(2, 2, 0, 1), tile(1, 2, 2, 2), tile(0, 0, 1, 2), tile(1, 1, 1, 1)]

  handled = union_of(unrelated + tiles)
  flagged =
    open_record(List.filled_by(count, n => flag_pair(n, any_boolean())).flat_map(pair => pair))
  [open_record([]), flagged].all(records => {
    left = records.intersection(tile(0, 3, 0, 2)).difference(handled)
    records.intersection(tile(0, 2, 0, 2)).is_subset_of(handled)
      and left.field("x").values.is_equivalent_to(integer(3))
  })
}

fn flag_pair(n: Int, allowed: Type) -> List<Field> {
  [required("a {n}", allowed), required("b {n}", allowed)]
}

// It's an open record, so that it overlaps the unrelated cases.
fn tile(left: Int, right: Int, top: Int, bottom: Int) -> Type {
  open_record([required("x", range(left, right)), required("y", range(top, bottom))])
}

fn shared_tags(count: Size) -> Bool {
  tags = List.filled_by(count, n => text("tag {n}"))
  all = tuple([union_of(tags), range(0, count)])
  low = union_of(List.filled_by(count, n => tuple([tags[n], range(0, n)])))
  high = union_of(List.filled_by(count, n => tuple([tags[n], range(n + 1)])))
  all.difference(low).is_subset_of(high)
    and all.difference(low).item(1).values.is_equivalent_to(range(1, count))
}

fn large_enums() -> List<(Text, Type)> {
  codes = union_of(List.filled_by(1_000, n => text("code {n}")))
  numbers = union_of(List.filled_by(10_000, n => integer(2 * n)))
  [
    ("codes", codes),
    ("other texts", any_text().difference(codes)),
    ("numbers", numbers),
    ("pairs", tuple([codes, numbers])),
  ]
}

fn shared_field(count: Size, allowed: Type) -> Bool {
  shared = open_record([required("shared", allowed)])
  variants = List.filled_by(count, n => shared.intersection(variant(n)))
  union_of(variants).difference(union_of(variants[1..])).is_equivalent_to(variants[0])
}

fn wide_records(count: Size) -> Bool {
  loose = closed_record(List.filled_by(count, n => optional("field {n}", any_integer())))
  strict = closed_record(List.filled_by(count, n => required("field {n}", range(0))))
  left = loose.difference(strict)
  strict.is_subset_of(loose)
    and left.union(strict).is_equivalent_to(loose)
    and left.field("field 7").is_optional
    and "{left}".count("field") == 2 * count
}

fn chain(depth: Int, number: Type) -> Type {
  var chained = null()
  for _ in 0..depth {
    chained = closed_record([required("next", chained), required("number", number)])
  }

  chained
}

fn deep_records(depth: Int) -> Bool {
  all = chain(depth, any_integer())
  left = all.difference(chain(depth, integer(0))).difference(chain(depth, range(0, 1)))
  left.is_equivalent_to(all.difference(chain(depth, range(0, 1))))
    and left.field("next").values.is_equivalent_to(chain(depth - 1, any_integer()))
    and "{left}".count("next") == 2 * depth
}

fn nested_choices(depth: Int, leaf: Type) -> Type {
  var nested = leaf
  for _ in 0..depth {
    nested = union_of([
      leaf,
      open_record([required("kind", text("leaf")), optional("value", leaf)]),
      open_record([
        optional("inner", nested),
        required("kind", text("node")),
        required("value", leaf),
      ]),
    ])
  }

  nested
}

fn deep_unions(depth: Int) -> Bool {
  wide = nested_choices(depth, range(0, 9))
  narrow = nested_choices(depth, range(1, 5))
  left = wide.difference(narrow)
  narrow.is_subset_of(wide)
    and left.union(narrow).is_equivalent_to(wide)
    and left.intersection(narrow).is_empty()
    and "{left}".contains("node")
}

fn finds_missing_case(schema: Schema, depth: Int) -> Bool {
  cases = overlapping_cases()
  var before = union_of(cases), after = union_of(cases[1..])
  for _ in 0..depth {
    (before, after) = (schema.around(before), schema.around(after))
  }

  value = before.example_outside(after) else return false
  before.allows(value)
    and not after.allows(value)
    and after.is_subset_of(before)
    and not before.is_equivalent_to(after)
    and not after.is_equivalent_to(before)
}

fn grid_of_cases(side: Int) -> Bool {
  var cases = List.filled_by(side * side * side, n => tuple([
    integer(n % side),
    integer(n / side % side),
    integer(n / side / side),
  ]))
  var rng = random.new(1)
  rng.shuffle(edit cases)
  axis = range(0, side - 1)
  "{tuple([axis, axis, axis]).difference(union_of(cases[1..]))}" == "{cases[0]}"
}

// Each case fixes three flags at random. With this many, it's hardest to tell if any is left.
fn many_flags(count: Size) -> Bool {
  var rng = random.new(1), cases = List<Type>()
  for _ in 0..count * 43 / 10 {
    var flags = List.filled(count, any_boolean())
    for _ in 0..3 { flags[rng.below(count)] = boolean(rng.below(2) == 0) }
    cases.push(tuple(flags))
  }

  left = tuple(List.filled(count, any_boolean())).difference(union_of(cases))
  left.example() is not some(value) or not cases.any(case => case.allows(value))
}
