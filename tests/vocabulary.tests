// The literals and names that drawn types are made of, and the values to try those types on.

import random
import typesets { Value }

// Types use only a few of each, so that they often overlap. The numbers are in order. No type uses
// the last text or the last name, which stand for all the others.
pub data Vocabulary { numbers: List<Int>, texts: List<Text>, names: List<Text> }

pub fn Vocabulary.plain() -> Vocabulary {
  Vocabulary { numbers: [0, 1, 2], texts: ["x", "y"], names: ["a", "b", "c"] }
}

// Texts that need escapes, or that look like a part of the notation.
const awkward_texts: List<Text> = [
  "",
  "\"",
  "\\",
  "\n",
  "é",
  "any",
  "_",
  "0",
  "a?",
  "a: 1, b",
  " | ",
  " except ",
  "...",
  `)}`,
]

pub fn Vocabulary.awkward(seed: u32) -> Vocabulary {
  var rng = random.new(seed)
  Vocabulary {
    numbers: List.filled_by(3, _ => awkward_number(edit rng)).sorted(),
    texts: rng.sample(awkward_texts, 2),
    names: rng.sample(awkward_texts, 3),
  }
}

// Returns a number that's near an end of the integers or near zero, or else one of any length.
fn awkward_number(edit rng: random.Rng) -> Int {
  match rng.below(4) {
    0 => Int.min_value() + rng.below(3)
    1 => Int.max_value() - rng.below(3)
    2 => rng.between(-1, 1)
    else => Int.wrap(rng.next()) >> rng.below(64)
  }
}

// One value from each class that the drawn scalars can tell apart, and a few that have parts.
pub fn Vocabulary.sample_parts(self) -> List<Value> {
  var parts: List<Value> = [
    :null,
    :boolean(false),
    :boolean(true),
    :tuple([]),
    :tuple([:integer(@numbers[1]), :integer(@numbers[1])]),
    :record(Map.of_pairs([(@names[0], Value.integer(@numbers[1]))])),
  ]

  for number in @numbers {
    for step in -1..=1 {
      if number.checked_add(step) is some(near) { parts.push_unique(:integer(near)) }
    }
  }

  parts + @texts.map(text => Value.text(text))
}

// Two types that are drawn with a depth of 1 can only differ if they differ on one of these.
pub fn Vocabulary.sample_values(self) -> List<Value> {
  parts = @sample_parts()
  var values = copy parts
  var records: List<Map<Text, Value>> = [Map(), Map.of_pairs([(@names[2], Value.null)])]
  values.push(:tuple([:null, :null, :null]))
  for first in parts {
    values.push(:tuple([first]))
    for second in parts { values.push(:tuple([first, second])) }
  }

  for name in @names[..2] {
    for record in copy records {
      for part in parts {
        var larger = copy record
        larger[name] = part
        records.push(larger)
      }
    }
  }

  values + records.map(record => Value.record(record))
}
