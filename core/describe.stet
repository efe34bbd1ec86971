// Prints types. README.md gives the notation.

import ./clauses { Clause }
import ./integers { Integers, Range }
import ./members { Members }
import ./scalars { Scalars }
import ./shapes { Shape }
import ./simplify { simplified }
import ./slots { Slot }
import ./texts { Texts }
import ./values { Value, name_text, record_text, tuple_text }

// A description that has an operator at its top needs parentheses to be the operand of another.
pub type Phrase { pub readonly text: Text, has_operator: Bool = false }

fn word(take text: Text) -> Phrase { Phrase { text } }

fn Phrase.operand(self) -> Text {
  if @has_operator { "({@text})" } else { @text }
}

fn one_of(choices: [Phrase]) -> Phrase {
  match choices {
    [] => word("never")
    [only] => only
    else => Phrase { text: choices.map(choice => choice.operand()).join(" | "), has_operator: true }
  }
}

fn Phrase.except(self, exceptions: [Phrase]) -> Phrase {
  if exceptions.is_empty() { return self }
  Phrase { text: "{@operand()} except {one_of(exceptions).operand()}", has_operator: true }
}

// allow(deep-input): it goes as deep as the type is nested.
pub fn describe(is_complement: Bool, members: Members) -> Phrase {
  decreases (members.depth(), 2)
  claim terminates

  choices =
    scalar_phrases(members.scalars) + in_order(simplified(members.clauses).map(clause_phrase))
  if is_complement { word("any").except(choices) } else { one_of(choices) }
}

fn in_order(phrases: [Phrase]) -> List<Phrase> { phrases.sorted_by(phrase => phrase.text[..]) }

fn scalar_phrases(scalars: Scalars) -> List<Phrase> {
  var phrases = List<Phrase>()
  if scalars.has_null { phrases.push(word("null")) }
  match (scalars.has_false, scalars.has_true) {
    (true, true) => phrases.push(word("bool"))
    (true, false) => phrases.push(word("false"))
    (false, true) => phrases.push(word("true"))
    (false, false) => {}
  }

  phrases + integer_phrases(scalars.integers) + text_phrases(scalars.texts)
}

fn integer_phrases(integers: Integers) -> List<Phrase> {
  if integers.allows(Int.min_value()) and integers.allows(Int.max_value()) {
    return [word("int").except(integers.complement().ranges.map(range_phrase))]
  }

  integers.ranges.map(range_phrase)
}

fn range_phrase(range: Range) -> Phrase {
  if range.low == range.high { return word("{range.low}") }
  if range.low == Int.min_value() { return word("..={range.high}") }
  if range.high == Int.max_value() { return word("{range.low}..") }
  word("{range.low}..={range.high}")
}

fn text_phrases(texts: Texts) -> List<Phrase> {
  listed = texts.listed.keys().sorted().map(text => word("{Value.text(text)}"))
  if texts.is_complement { [word("text").except(listed)] } else { listed }
}

fn clause_phrase(clause: Clause) -> Phrase {
  decreases (clause.depth(), 1)

  shape_phrase(clause.base).except(in_order(clause.exceptions.map(shape_phrase)))
}

fn shape_phrase(shape: Shape) -> Phrase {
  decreases (shape.depth(), 0)

  if shape.outline is :tuple(size) {
    return word(tuple_text(List.filled_by(size, at => "{shape.slot(:position(at)).values}")))
  }

  is_open = shape.outline is :open_record
  var entries = List<Text>()
  for name in shape.names().sorted() {
    slot = shape.slot(:name(name))
    if goes_without_saying(slot, is_open) { continue }
    entries.push("{name_text(name)}{if slot.is_optional { "?" } else { "" }}: {slot.values}")
  }

  if is_open { entries.push("...") }
  word(record_text(entries))
}

// Whether the record would say the same of a field if it didn't name it.
fn goes_without_saying(slot: Slot, is_open: Bool) -> Bool {
  slot.is_optional
    and if is_open { slot.values.complement().is_empty() } else { slot.values.is_empty() }
}
