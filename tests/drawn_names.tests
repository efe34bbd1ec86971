// Checks names against a plain model, which rewrites the text of the ordinary description.

import random
import typesets { NamedType, named }
import ./model { Drawer }
import ./reader { described }

// It also sorts each union's cases, whose order is free, and notes every piece that it looks at.
type Rewriter { names: List<NamedType> = [], pieces: List<Text> = [] }

fn Rewriter.name_for(self, description: Str) -> Text? {
  (try @names.first_where(given => given.allowed.is_equivalent_to(described(description)))).name
}

// The whole type, or that of a field or an item.
fn Rewriter.part(edit self, description: Str) -> Text {
  @name_for(description) else @operators(description)
}

fn Rewriter.operators(edit self, description: Str) -> Text {
  @pieces.push_unique(description)
  split_at_top(description, " except ")
    .map(side => split_at_top(side, " | ").map(case => @operand(case)).sorted().join(" | "))
    .join(" except ")
}

fn Rewriter.operand(edit self, description: Str) -> Text {
  @pieces.push_unique(description)
  if description[0] is not ('(' | '[' | '{') { return description }
  inside = description[1..description.size - 1]
  if description[0] == '(' and inside != "" and split_at_top(inside, ",").size == 1 {
    return "({@operators(inside)})"
  }

  if @name_for(description) is some(name) { return name }
  if inside == "" { return description }
  match description[0] {
    '{' => "\{{split_at_top(inside, ", ").map(entry => @entry(entry)).join(", ")}}"
    '[' => {
      item = split_at_top(inside, ";")[0]
      "[{@part(item)}{inside[item.size..]}]"
    }
    else => if inside.strip_suffix(",") is some(only) {
      "({@part(only)},)"
    } else {
      "({split_at_top(inside, ", ").map(item => @part(item)).join(", ")})"
    }
  }
}

fn Rewriter.entry(edit self, entry: Str) -> Text {
  [field, allowed] = split_at_top(entry, ": ") else return entry
  "{field}: {@part(allowed)}"
}

// Splits at each separator that's outside all brackets and quotes.
fn split_at_top(text: Str, separator: Str) -> List<Text> {
  var pieces = List<Text>(), start = 0, at = 0, depth = 0, is_quoted = false
  while at < text.size {
    if depth == 0 and not is_quoted and text.bytes[at..].starts_with(separator) {
      pieces.push(text[start..at])
      start = at + separator.size
    }

    match text[at] {
      '\\' => at += 1
      '"' => is_quoted = not is_quoted
      '(' | '[' | '{' if not is_quoted => depth += 1
      ')' | ']' | '}' if not is_quoted => depth -= 1
      else => {}
    }

    at += 1
  }

  pieces.push(text[start..])
  pieces
}

fn rewritten(description: Str, names: [NamedType] = []) -> Text {
  var rewriter = Rewriter { names }
  rewriter.part(description)
}

// Names some pieces of a description, whether or not they're parts. A piece may get several names.
fn names_from(description: Str, edit rng: random.Rng) -> List<NamedType> {
  var rewriter = Rewriter {}
  _ = rewriter.part(description)
  List.filled_by(4, n => named("N{n}", described(rewriter.pieces[rng.below(rewriter.pieces.size)])))
}

test "names replace just the parts that the model does" (seed: u32) {
  var drawer = if seed % 2 == 0 { Drawer(seed) } else { Drawer.with_lists(seed) }
  var rng = random.new(seed)
  built = drawer.draw(operators: 4, depth: 3).build()
  names = names_from("{built}", edit rng)
  expect rewritten(built.described_with(names)) == rewritten("{built}", names)
}

test "names that fit no part leave the description exactly as it was" (seed: u32) {
  var drawer = if seed % 2 == 0 { Drawer(seed) } else { Drawer.with_lists(seed) }
  var rng = random.new(seed)
  built = drawer.draw(operators: 4, depth: 3).build()
  near = names_from("{built}", edit rng) + [named("Other", drawer.draw().build())]
  unfit = near.filter(name => rewritten("{built}", [name]) == rewritten("{built}"))
  expect built.described_with(unfit) == "{built}"
}
