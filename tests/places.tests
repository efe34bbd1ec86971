// Two types that are quick to compare stay so at the same place in the same surroundings. A test
// that works out their whole difference runs out of time.

import typesets {
  Type, any_integer, any_text, closed_record, list, null, open_record, optional, range, required,
  text, tuple, union_of,
}
import ../support/fixtures { Schema, block, overlapping_cases }

test "a missing case is found inside a field or an item" {
  (schema, cases) = (each(Schema.all), overlapping_cases())
  (before, after) = (schema.around(union_of(cases)), schema.around(union_of(cases[1..])))
  expect before.example_outside(after) is some(value)
    and before.allows(value)
    and not after.allows(value)

  expect not before.is_subset_of(after)
  expect after.is_subset_of(before) and after.example_outside(before) is none
  expect not before.is_equivalent_to(after) and not after.is_equivalent_to(before)
}

test "a missing case is found between a list and a tuple" {
  cases = overlapping_cases()
  (before, after) = (union_of(cases), union_of(cases[1..]))
  expect is_compared_rightly(tuple([before, before]), list(after), is_subset: false)
  expect is_compared_rightly(tuple([after, after]), list(before), is_subset: true)
  expect is_compared_rightly(list(before, greatest: 2), up_to_pairs(after), is_subset: false)
  expect is_compared_rightly(list(after, greatest: 2), up_to_pairs(before), is_subset: true)
}

fn up_to_pairs(item: Type) -> Type { union_of([tuple([]), tuple([item]), tuple([item, item])]) }

// How the second version of a union differs from the first. Nothing is lost if it's `rewritten`.
type Change = case_lost(u8) | case_lost_from_complement(u8) | every_case_moved | rewritten

fn Change.versions(self) -> (Type, Type) {
  cases = overlapping_cases()
  match self {
    :case_lost(n) => {
      at = n % cases.size
      (union_of(cases), union_of(cases[..at] + cases[at + 1..]))
    }
    :case_lost_from_complement(n) => {
      (before, after) = Change.case_lost(n).versions()
      (before.complement(), after.complement())
    }
    // Here the difference is small, and it's the intersection that's large.
    :every_case_moved => (one_field_cases(range(0, 9)), one_field_cases(range(5, 15)))
    :rewritten => {
      halves = [block(0, 1, 0, 3), block(2, 3, 0, 4)]
      (union_of(cases + [block(0, 3, 0, 2)]), union_of(cases + halves))
    }
  }
}

fn one_field_cases(allowed: Type) -> Type {
  union_of(List.filled_by(100, n => open_record([required("a{n}", allowed)])))
}

type Place =
  | field(Form)
  | item
  | nullable
  | list(Limits)
  | list_with_exceptions(Limits)
  | list_among_others(Limits)
  | complement
  | record_with_exception(Form)
  | variant(Form)
  | variant_with_nested_tag(Form)

table Limits | least: Int | greatest: Int? {
  unlimited  | 0          | none
  single     | 1          | 1
  several    | 2          | 3
}

fn Limits.list_of(self, item: Type) -> Type { list(item, @least, @greatest) }

data Form { is_open: Bool, is_optional: Bool }

fn Form.record(self, tag: Type, body: Type) -> Type {
  fields = [
    required("tag", tag),
    if @is_optional { optional("body", body) } else { required("body", body) },
  ]

  if @is_open { open_record(fields) } else { closed_record(fields) }
}

// A variant merges with its neighbor if their bodies are the same, as they can be in one version.
fn Place.around(self, body: Type, neighbor: Type) -> Type {
  (ok, error) = (text("ok"), text("error"))
  match self {
    :field(form) => form.record(neighbor, body)
    :item => tuple([body, neighbor])
    :nullable => null().union(tuple([body]))
    :list(limits) => limits.list_of(body)
    :list_with_exceptions(limits) => {
      excepted = list(error).union(tuple([ok, ok]))
      limits.list_of(tuple([body]).union(any_text())).difference(excepted)
    }
    :list_among_others(limits) => {
      union_of([
        tuple([]),
        tuple([ok, ok]),
        list(any_text()).difference(list(ok)),
        limits.list_of(tuple([body])),
      ])
    }
    :complement => body.complement()
    :record_with_exception(form) => {
      retired = open_record([required("tag", error), required("since", any_integer())])
      form.record(any_text(), body).difference(retired)
    }
    :variant(form) => form.record(ok, body).union(form.record(error, neighbor))
    :variant_with_nested_tag(form) => {
      form.record(tuple([ok]), body).union(form.record(tuple([error]), neighbor))
    }
  }
}

type Neighbor = small | first_version | second_version
type Surroundings = List<(Place, Neighbor)> where it.size <= 5

test "two types compare as they do alone, in any surroundings" (
  change: Change,
  surroundings: Surroundings,
) {
  (first, second) = change.versions()
  var before = first, after = second
  for (place, neighbor) in surroundings {
    beside = match neighbor {
      :small => any_text()
      :first_version => before
      :second_version => after
    }

    (before, after) = (place.around(before, beside), place.around(after, beside))
    if place is :complement { swap(edit before, edit after) }  // It reverses an inclusion.
  }

  expect is_compared_rightly(before, after, is_subset: first.is_subset_of(second))
  expect is_compared_rightly(after, before, is_subset: second.is_subset_of(first))
  expect before.is_equivalent_to(after) == first.is_equivalent_to(second)
}

fn is_compared_rightly(a: Type, b: Type, is_subset: Bool) -> Bool {
  value = a.example_outside(b) else return is_subset
  not is_subset and a.allows(value) and not b.allows(value)
}
