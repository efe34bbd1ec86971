import ../typesets { any_integer, list, open_record, optional, range, required }

// It gives its latest answer to every question, as if all types had the same fingerprint.
type Confused { latest: Answer? = none }

Confused is Memo {
  fn recall(self, _question: Question) -> Answer? { @latest }

  fn keep(edit self, _question: Question, take answer: Answer) { @latest = answer }

  fn question_count(self) -> Int { 0 }
}

test "an answer about other types isn't used" with Memo = Confused {} {
  (low, middle, high) = (list(range(0, 5), 1), list(range(3, 4), 1), list(range(3, 9), 1))
  expect "{intersection(low, high)}" == "[3..=5; 1..]"
  expect "{intersection(low, middle)}" == "[3..=4; 1..]"
  expect sample_outside(middle, high) is none and sample_outside(low, high) is not none
  expect simplified_clauses(low)[0].example.written_out() == low.example()
  expect simplified_clauses(high)[0].example.written_out() == high.example()
}

test "an easy question about a huge type stays easy the second time" {
  var tree = any_integer()
  for _ in 0..50 {
    tree = open_record([optional("left", tree), optional("right", tree)])
  }

  labeled = open_record([required("id", any_integer())])
  children = open_record([required("left", labeled), required("right", labeled)])
  expect not tree.intersection(children).is_empty()
}
