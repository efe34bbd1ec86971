fn number(n: Int) -> Sample { Sample.scalar(:integer(n)) }

test "a tuple's last item is repeated up to its size" {
  sample = Sample.tuple([number(1), number(2)], 4)
  expect "{sample.written_out()}" == "(1, 2, 2, 2)"
  expect sample.part(:position(each(1, 3)))?.written_out() == Value.integer(2)
  expect sample.part(each(:position(-1), :position(4), :name("a"))) is none
}

test "a huge value costs nothing until it's written out" {
  var sample = number(7)
  for _ in 0..5 {
    sample = Sample.record(Map.of_pairs([("a", Sample.tuple([sample], 100_000))]))
  }

  for _ in 0..5 {
    sample = sample.part(:name("a"))?.part(:position(99_999)) else panic("no part")
  }

  expect sample.written_out() == :integer(7)
}
