// Nests unions of any overlapping records, tuples and lists, and combines, compares and prints
// them. An operation whose time doubles with each level runs out of time.

import random
import ./model { Line, Written }
import ./reader { read_description }

test "two nested unions can be compared, and what they share or leave can be printed" (seed: u32) {
  a = nested(seed, :range(0, 5), is_reversed: seed % 2 == 0)
  b = nested(seed, :range(3, 9), is_reversed: seed % 4 < 2)
  (built_a, built_b) = (a.build(), b.build())
  left = read_description("{built_a.difference(built_b)}")
  both = read_description("{built_a.intersection(built_b)}")
  outside = built_a.example_outside(built_b)
  expect if outside is some(value) { left.allows(value) } else { left is :nothing }
  for example in [outside, built_b.example_outside(built_a), built_a.example()] {
    value = example else continue
    expect left.allows(value) == (a.allows(value) and not b.allows(value))
    expect both.allows(value) == (a.allows(value) and b.allows(value))
  }
}

// Every level is drawn alike. One of its cases holds the level below.
fn nested(seed: u32, leaf: Written, is_reversed: Bool) -> Written {
  var below = leaf
  for _ in 0..26 {
    var drawer = CaseDrawer { rng: random.new(seed), family: Family.all[seed % 3], leaf }
    below = drawer.shape_around(below)
    for _ in 0..drawer.rng.between(1, 2) {
      inner = drawer.part()
      other = drawer.shape_around(inner)
      below = if is_reversed { :either(other, below) } else { :either(below, other) }
    }
  }

  below
}

// Cases of one family overlap most.
type Family = records | lists | lists_and_tuples

type CaseDrawer { rng: random.Rng, family: Family, leaf: Written }

fn CaseDrawer.shape_around(edit self, take inner: Written) -> Written {
  if @family is :records {
    names: List<Text> = @rng.sample(["a", "b", "c"], 2)
    var lines: List<Line> = [
      Line { name: names[0], allowed: inner, is_optional: @rng.below(3) == 0 },
    ]
    if @rng.below(2) == 0 {
      lines.push(Line { name: names[1], allowed: @scalar(), is_optional: @rng.below(3) == 0 })
    }

    return :record(lines, @rng.below(4) > 0)
  }

  match @rng.below(if @family is :lists { 4 } else { 7 }) {
    0 => :list(inner, 0, none)
    1 => :list(inner, 1, none)
    2 => :list(inner, 0, 1)
    3 => :list(inner, 0, 2)
    4 => :tuple([inner])
    5 => :tuple([inner, @scalar()])
    else => :tuple([@scalar(), inner])
  }
}

fn CaseDrawer.part(edit self) -> Written {
  scalar = @scalar()
  if @rng.below(2) == 0 { scalar } else { @shape_around(scalar) }
}

fn CaseDrawer.scalar(edit self) -> Written {
  match @rng.below(4) {
    0 => :anything
    1 => :any_text
    2 => :range(0, 9)
    else => @leaf
  }
}
