// A plain model of types, written from the spec. A type is kept as it was written, and the only
// question is whether it allows a value.

import random
import typesets { Field, Type, Value }
import ./vocabulary { Vocabulary }

pub type Written =
  | anything
  | nothing
  | null
  | boolean(Bool)
  | range(Int, Int)
  | text(Text)
  | any_text
  | tuple(List<Written>)
  | list(Written, Int, Int?)  // These are its least and greatest lengths.
  | record(List<Line>, Bool)  // The Bool says whether it's open.
  | either(Written, Written)
  | both(Written, Written)
  | minus(Written, Written)
  | complement(Written)

pub data Line { name: Text, allowed: Written, is_optional: Bool }

pub fn Written.allows(self, value: Value) -> Bool {
  match self {
    :anything => true
    :nothing => false
    :null => value is :null
    :boolean(truth) => value == :boolean(truth)
    :range(low, high) => value is :integer(number) and low <= number <= high
    :text(content) => value == :text(content)
    :any_text => value is :text(_)
    :tuple(items) => {
      :tuple(parts) = value else return false
      if parts.size != items.size { return false }
      for at, item in items {
        if not item.allows(parts[at]) { return false }
      }

      true
    }
    :list(item, least, greatest) => value is :tuple(parts)
      and least <= parts.size
      and (greatest is not some(limit) or parts.size <= limit)
      and parts.all(part => item.allows(part))
    :record(lines, is_open) => {
      :record(parts) = value else return false
      lines.all(line => if parts.get(line.name) is some(part) {
        line.allowed.allows(part)
      } else {
        line.is_optional
      }) and (is_open or parts.all((name, _) => lines.any(line => line.name == name)))
    }
    :either(a, b) => a.allows(value) or b.allows(value)
    :both(a, b) => a.allows(value) and b.allows(value)
    :minus(a, b) => a.allows(value) and not b.allows(value)
    :complement(a) => not a.allows(value)
  }
}

// Builds the same type with the package.
pub fn Written.build(self) -> Type {
  match self {
    :anything => typesets.anything()
    :nothing => typesets.nothing()
    :null => typesets.null()
    :boolean(truth) => typesets.boolean(truth)
    :range(low, high) => typesets.range(low, high)
    :text(content) => typesets.text(content)
    :any_text => typesets.any_text()
    :tuple(items) => typesets.tuple(items.map(item => item.build()))
    :list(item, least, greatest) => typesets.list(item.build(), least, greatest) catch e {
      panic("{e}")
    }
    :record(lines, true) => typesets.open_record(lines.map(field_of))
    :record(lines, false) => typesets.closed_record(lines.map(field_of))
    :either(a, b) => a.build().union(b.build())
    :both(a, b) => a.build().intersection(b.build())
    :minus(a, b) => a.build().difference(b.build())
    :complement(a) => a.build().complement()
  }
}

fn field_of(line: Line) -> Field {
  if line.is_optional {
    typesets.optional(line.name, line.allowed.build())
  } else {
    typesets.required(line.name, line.allowed.build())
  }
}

// This is `null | bool | int | text | {...}`.
pub fn non_tuples() -> Written {
  booleans = Written.either(:boolean(false), :boolean(true))
  integers = Written.range(Int.min_value(), Int.max_value())
  :either(:either(:null, booleans), :either(integers, :either(:any_text, :record([], true))))
}

// Types drawn evenly would seldom overlap, so each run favors one family and uses few literals.
type Family = pairs | records | mixed | with_lists

pub type Drawer { rng: random.Rng, family: Family, pub readonly vocabulary: Vocabulary }

// The test that calls this runs twice, with a plain vocabulary and with an awkward one.
pub fn Drawer.new(seed: u32) -> Drawer {
  vocabulary = if each(false, true) { Vocabulary.awkward(seed) } else { Vocabulary.plain() }
  Drawer { rng: random.new(seed), family: Family.all[seed % 3], vocabulary }
}

// The vocabulary's sample values can't tell every two of these apart, even at a depth of 1.
pub fn Drawer.with_lists(seed: u32) -> Drawer { Drawer { ..Drawer(seed), family: :with_lists } }

// Draws up to 2^operators shapes, joined by operators, with shapes nested up to `depth` deep.
pub fn Drawer.draw(edit self, operators: Int = 3, depth: Int = 2) -> Written {
  if operators == 0 or @rng.below(8) == 0 { return @draw_simple(depth) }
  first = @draw(operators - 1, depth)
  match @rng.below(8) {
    0 => :complement(first)
    1 => :both(first, @draw(operators - 1, depth))
    2..=4 => :minus(first, @draw(operators - 1, depth))
    else => :either(first, @draw(operators - 1, depth))
  }
}

fn Drawer.draw_simple(edit self, depth: Int) -> Written {
  if depth == 0 or @rng.below(10) == 0 { return @draw_scalar() }
  kind = match @family {
    :pairs => 2
    :records => 3
    :mixed => @rng.below(6)
    :with_lists => @rng.below(12)
  }

  match kind {
    0 => :tuple([])
    1 => :tuple([@draw_part(depth)])
    2 => :tuple([@draw_part(depth), @draw_part(depth)])
    6..=11 => {
      (least, greatest) = draw_limits(edit @rng)
      :list(@draw_part(depth), least, greatest)
    }
    else => {
      var lines = List<Line>()
      for name in copy @vocabulary.names[..2] {
        if @rng.below(4) > 0 {
          lines.push(Line { name, allowed: @draw_part(depth), is_optional: @rng.below(3) == 0 })
        }
      }

      :record(lines, @rng.below(2) == 0)
    }
  }
}

// Neither limit is above 3.
pub fn draw_limits(edit rng: random.Rng) -> (Int, Int?) {
  least = if rng.below(2) == 0 { 0 } else { rng.below(4) }
  (least, if rng.below(2) == 0 { none } else { some(rng.between(least, 3)) })
}

fn Drawer.draw_part(edit self, depth: Int) -> Written {
  operators = @rng.below(2)
  @draw(operators, if @rng.below(4) == 0 { depth - 1 } else { 0 })
}

fn Drawer.draw_scalar(edit self) -> Written {
  match @rng.below(16) {
    0 => :null
    1 => :boolean(@rng.below(2) == 0)
    2 => :text(@vocabulary.texts[0])
    3 => :any_text
    4 => :nothing
    5..=7 => :anything
    else => {
      low = @rng.below(3)
      high = low + @rng.below(3 - low)
      :range(@vocabulary.numbers[low], @vocabulary.numbers[high])
    }
  }
}
