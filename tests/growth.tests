// Small types that could take an operation exponential time. A test that does runs out of time.

import typesets { Type, any_text, open_record, range, required, union_of }

// Types have no recursion, so a recursive schema is unrolled like this.
fn nested_reply(leaf: Type) -> Type {
  var nested = leaf
  for _ in 0..20 {
    nested = union_of([
      open_record([required("inner", nested), required("code", leaf)]),
      open_record([required("link", any_text())]),
      open_record([required("error", any_text()), required("retries", leaf)]),
    ])
  }

  nested
}

test "a nested union is included in itself, and in a wider version" {
  expect nested_reply(each(range(0, 9), range(0, 5))).is_subset_of(nested_reply(range(0, 9)))
}

test "a nested union isn't included in a version that lacks some of its values" {
  expect not nested_reply(range(0, 9)).is_subset_of(nested_reply(each(range(0, 5), range(5, 15))))
}
