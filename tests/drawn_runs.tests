// Combines lists and tuples of one item type, which is built in several ways.

import random
import ./model { Written, draw_limits }
import ./reader { read_description }

// The descriptions in each row mean the same set, and the first is the plain one.
const spellings: List<List<Text>> = [
  ["[int]", "([int] except [0]) | [0]", "[1..=5] | ([int] except [1..=5])"],
  ["int", `any except (null | bool | text | [any] | {...})`],
  [`{a: int, ...}`, `({a: int, ...} except {a: int}) | {a: int}`],
  ["(int, int)", "((int, int) except (0, 0)) | (0, 0)"],
]

test "whether lengths print as one list doesn't depend on how their items were built" (seed: u32) {
  ways = spellings[each(0..spellings.size)].map(way => read_description(way))
  operators = each(1..=5)
  expect prints_as_list(seed, ways, operators) == prints_as_list(seed, ways[..1], operators)
}

fn prints_as_list(seed: u32, ways: [Written], operators: Int) -> Bool {
  var drawer = RunDrawer { rng: random.new(seed), ways }
  read_description("{drawer.draw(operators).build()}") is :list(_, _, _)
}

type RunDrawer { rng: random.Rng, ways: List<Written> }

fn RunDrawer.draw(edit self, operators: Int) -> Written {
  if operators == 0 {
    if @rng.below(2) == 0 { return :tuple(List.filled_by(@rng.below(4), _ => @item())) }
    (least, greatest) = draw_limits(edit @rng)
    return :list(@item(), least, greatest)
  }

  later = @rng.below(operators)
  (first, second) = (@draw(operators - 1 - later), @draw(later))
  match @rng.below(6) {
    0 => :both(first, second)
    1 | 2 => :minus(first, second)
    else => :either(first, second)
  }
}

// It draws the same number however many ways there are.
fn RunDrawer.item(edit self) -> Written { @ways[@rng.below(6) % @ways.size] }
