import ./memo { Answers, Memo }

with Memo = Answers {}

fn number(n: Int) -> Sample { Sample.scalar(:integer(n)) }

test "a pin is the sample's literal type, unless that's long or too deep" {
  pair = Sample.record(Map.of_pairs([("a", Sample.tuple([number(1), number(2)], 2))]))
  expect "{around(pair, 2)}" == `{a: (1, 2)}`
  expect "{around(pair, 1)}" == `{a: any except (null | bool | int | text)}`
  expect "{around(Sample.tuple([number(1), number(2)], 100_000), 1)}" == "[1..=2; 100000]"
}

test "a pin's example is its sample" {
  sample = Sample.tuple([number(7), number(0)], 3)
  expect around(sample, 1).example() == sample.written_out()
}
