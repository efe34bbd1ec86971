import ../typesets { Type, any_integer, list, open_record, optional, range, required }

// It gives its latest answer to every question, as if all types had the same fingerprint. Its count
// is higher each time that it's read, so every answer seems costly enough to keep.
type Confused { latest: Answer? = none, count: Int = 0, kept: Int = 0 }

Confused is Memo {
  fn recall(self, _question: Question) -> Answer? { @latest }

  fn keep(edit self, _question: Question, take answer: Answer) {
    @latest = answer
    @kept += 1
  }

  fn question_count(edit self) -> Int {
    @count += 1
    @count
  }
}

fn numbers(low: Int, high: Int) -> Type { list(range(low, high), 1) }

// Each question differs from the one before in just its first type, its second, or its topic.
test "an answer about other types isn't used" with Memo = Confused {} {
  (low, middle, high) = (numbers(0, 5), numbers(3, 4), numbers(4, 9))
  expect "{intersection(low, high)}" == "[4..=5; 1..]"
  expect "{intersection(low, middle)}" == "[3..=4; 1..]"
  expect "{intersection(high, middle)}" == "[4; 1..]"
  expect sample_outside(high, middle) is not none
  expect sample_outside(middle, middle) is none
  expect sample_outside(middle, high) is not none
  expect "{intersection(middle, high)}" == "[4; 1..]"
  expect simplified_clauses(low)[0].example.written_out() == low.example()
  expect simplified_clauses(high)[0].example.written_out() == high.example()
  expect Memo.kept == 9
}

test "an answer about copies of the types is used" with Memo = Confused {} {
  for _ in 0..2 {
    expect "{intersection(numbers(0, 5), numbers(4, 9))}" == "[4..=5; 1..]"
  }

  for _ in 0..2 {
    expect sample_outside(numbers(0, 5), numbers(4, 9)) is not none
  }

  for _ in 0..2 { expect simplified_clauses(numbers(0, 5)).size == 1 }
  expect Memo.kept == 3
}

test "an easy question about a huge type stays easy the second time" {
  var tree = any_integer()
  for _ in 0..50 {
    tree = open_record([optional("left", tree), optional("right", tree)])
  }

  labeled = open_record([required("id", any_integer())])
  children = open_record([required("left", labeled), required("right", labeled)])
  expect not tree.intersection(children).is_empty()
}
