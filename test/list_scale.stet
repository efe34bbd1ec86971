// Times the built package on lists that are long, deeply nested or have large items. See
// support/timing.stet.

import typesets {
  Type, any_integer, any_text, anything, closed_record, integer, list, null, open_record, range,
  required, text, tuple, union_of,
}
import ../support/fixtures { outside, overlapping_cases }
import ../support/timing { check }

const limit = 100_000

fn main() {
  check("longest_limits", 1s, () => longest_limits())
  check("deep_lists", 1s, () => deep_lists(50))
  check("list_of_variants", 1s, () => list_of_variants(1_000))
  check("list_of_overlapping_cases", 1s, () => list_of_overlapping_cases())
  check("long_list_of_wide_records", 1s, () => long_list_of_wide_records(1_000))
  check("long_list_in_deep_records", 1s, () => long_list_in_deep_records(50))
  check("multiplied_limits", 1s, () => multiplied_limits(10))
  check("too_short_to_mix", 1s, () => too_short_to_mix(40))
}

fn longest_limits() -> Bool {
  bounded = list(any_integer(), greatest: limit)
  "{bounded.difference(list(any_integer(), greatest: limit - 1))}" == "[int; 100000]"
    and list(any_integer()).example_outside(bounded) is some(:tuple(items))
    and items.size == limit + 1
    and "{bounded.difference(list(integer(0))).item(limit - 1).values}" == "int"
    and "{bounded.difference(list(anything(), 7, 7))}" == "[int; ..=100000] except [any; 7]"
}

fn deep_lists(depth: Int) -> Bool {
  var wide = any_integer(), narrow = range(0)
  for _ in 0..depth { (wide, narrow) = (list(wide), list(narrow)) }
  outside(wide, narrow) == "{"(".repeat(depth)}-1{",)".repeat(depth)}"
    and narrow.is_subset_of(wide)
    and "{wide.difference(narrow)}" == "{wide} except {narrow}"
}

fn list_of_variants(count: Size) -> Bool {
  variants = List.filled_by(count, n => {
    closed_record([required("kind", text("k{n + 1}")), required("id", any_integer())])
  })

  outside(list(union_of(variants)), list(union_of(variants[1..]))) == `({id: 0, kind: "k1"},)`
}

fn list_of_overlapping_cases() -> Bool {
  cases = overlapping_cases()
  (before, after) = (list(union_of(cases)), list(union_of(cases[1..])))
  outside(before, after) == `({a1: 0},)` and after.is_subset_of(before)
}

fn long_list_of_wide_records(count: Size) -> Bool {
  row = closed_record(List.filled_by(count, n => required("field {n}", any_integer())))
  long = list(row).difference(list(row, greatest: limit))
  "{long}" == "[{row}; 100001..]"
    and not list(row).is_subset_of(list(row, greatest: limit))
    and long.item_type().is_equivalent_to(row)
    and not long.item(limit).is_optional
}

fn long_list_in_deep_records(depth: Int) -> Bool {
  var wide = list(any_integer()), narrow = list(any_integer(), greatest: limit)
  for _ in 0..depth {
    wide = closed_record([required("next", wide)])
    narrow = closed_record([required("next", narrow)])
  }

  wide.example_outside(narrow) is some(value) and wide.allows(value) and not narrow.allows(value)
}

// Their smallest value is far too large to write out, but only an example needs that.
fn multiplied_limits(depth: Int) -> Bool {
  var wide = any_integer(), narrow = range(0)
  for _ in 0..depth { (wide, narrow) = (list(wide, limit), list(narrow, limit)) }
  narrow.is_subset_of(wide) and not wide.is_subset_of(narrow) and "{wide}".count("100000") == depth
}

// Each of the others lacks one number, so it takes every number to get past them all.
fn too_short_to_mix(count: Size) -> Bool {
  numbers = range(1, count)
  others = union_of(List.filled_by(count, n => list(numbers.difference(integer(n + 1)))))
  list(numbers, greatest: count - 1).is_subset_of(others)
    and not list(numbers, greatest: count).is_subset_of(others)
    and list(numbers, greatest: count).difference(others).item_type().is_equivalent_to(numbers)
}
