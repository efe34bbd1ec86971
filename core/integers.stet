// Sets of integers, kept as ranges.

// Both ends are included.
pub data Range { low: Int, high: Int } where low <= high

pub type Integers { pub readonly ranges: List<Range> }
  claim are_spaced(@ranges)

// The ranges rise, and no two of them touch, so each set has only one form.
spec fn are_spaced(ranges: [Range]) -> Bool {
  every j in 0..ranges.size {
    every i in 0..j { ranges[i].high + 1 < ranges[j].low }
  }
}

spec fn covers(ranges: [Range], number: Int) -> Bool {
  any range in ranges { range.low <= number <= range.high }
}

pub spec fn Integers.has(self, number: Int) -> Bool { covers(@ranges, number) }

pub fn Integers.empty() -> Integers {
  claim result.ranges.is_empty()

  Integers { ranges: [] }
}

pub fn Integers.between(low: Int, high: Int) -> Integers {
  claim every number: Int { result.has(number) == (low <= number <= high) }

  Integers { ranges: if low <= high { [Range { low, high }] } else { [] } }
}

pub fn Integers.allows(self, number: Int) -> Bool {
  claim result == @has(number)

  @first_reaching(number) is some(range) and range.low <= number
}

pub fn Integers.is_within(self, other: Integers) -> Bool {
  claim if result {
    every number: Int {
      if @has(number) { other.has(number) }
    }
  }

  claim result or any number: Int { @has(number) and not other.has(number) }

  @ranges.all(range => {
    other.first_reaching(range.high) is some(cover) and cover.low <= range.low
  })
}

pub fn Integers.overlaps(self, other: Integers) -> Bool {
  claim if not result {
    every number: Int { not (@has(number) and other.has(number)) }
  }

  claim not result or any number: Int { @has(number) and other.has(number) }

  @ranges.any(range => other.first_reaching(range.low) is some(next) and next.low <= range.high)
}

// Returns the range that has the number, or else the next one above it.
fn Integers.first_reaching(self, number: Int) -> Range? {
  claim if result is some(next) {
    @has(max(number, next.low)) and not @has(min(number, next.low - 1))
  } else {
    not @has(number)
  }

  @ranges.get(@ranges.partition_point(range => range.high < number))
}

// Returns the member that's nearest to zero, since that's the easiest to read.
pub fn Integers.example(self) -> Int? {
  claim if result is some(number) { @has(number) } else { @ranges.is_empty() }

  nearest = try @ranges.min_by(range => i128(nearest_to_zero(range)).abs())
  nearest_to_zero(nearest)
}

fn nearest_to_zero(range: Range) -> Int { min(max(range.low, 0), range.high) }

pub fn Integers.complement(self) -> Integers {
  claim every number: Int { result.has(number) != @has(number) }

  var gaps = List<Range>(), start = Int.min_value()
  for at, range in @ranges {
    invariant start == if at == 0 { Int.min_value() } else { @ranges[at - 1].high + 1 }
    invariant every number: Int {
      covers(gaps, number) == (number < start and not @has(number))
    }

    if start < range.low { gaps.push(Range { low: start, high: range.low - 1 }) }
    if range.high == Int.max_value() { return Integers { ranges: gaps } }
    start = range.high + 1
  }

  gaps.push(Range { low: start, high: Int.max_value() })
  Integers { ranges: gaps }
}

pub fn Integers.intersection(self, other: Integers) -> Integers {
  claim every number: Int { result.has(number) == (@has(number) and other.has(number)) }

  var common = List<Range>(), i = 0, j = 0
  while i < @ranges.size and j < other.ranges.size {
    invariant if i < @ranges.size and j < other.ranges.size {
      every range in common { range.high + 1 < max(@ranges[i].low, other.ranges[j].low) }
    }

    invariant every number: Int {
      (@has(number) and other.has(number))
        == (covers(common, number)
          or (covers(@ranges[i..], number) and covers(other.ranges[j..], number)))
    }

    low = max(@ranges[i].low, other.ranges[j].low)
    high = min(@ranges[i].high, other.ranges[j].high)
    if low <= high { common.push(Range { low, high }) }
    if @ranges[i].high == high { i += 1 } else { j += 1 }
  }

  Integers { ranges: common }
}

pub fn Integers.difference(self, other: Integers) -> Integers {
  claim every number: Int {
    result.has(number) == (@has(number) and not other.has(number))
  }

  @intersection(other.complement())
}

pub fn Integers.union(self, other: Integers) -> Integers {
  claim every number: Int { result.has(number) == (@has(number) or other.has(number)) }

  @complement().difference(other).complement()
}
