// Prints types. README.md gives the notation.

import ../typesets { Type, shape_type }
import ./clauses { Clause, in_any }
import ./depths
import ./glossary { Glossary }
import ./integers { Integers, Range }
import ./lengths { Lengths }
import ./memo
import ./notation { Names }
import ./phrases { Line, Phrase, in_one_of, one_of, word }
import ./scalars { Scalars }
import ./shapes { Shape, is_list_of }
import ./slots { Slot }
import ./texts { Texts }
import ./values { Value }

// allow(deep-input): it goes as deep as the type is nested.
pub fn describe(allowed: Type, glossary: Glossary) -> Phrase {
  decreases (allowed.depth(), 4)
  claim terminates
  claim every value: Value, names: Names {
    if glossary.is_from(names) { result.has(value, names) == allowed.has(value) }
  }

  if glossary.name_for(allowed) is some(name) { return phrases.type_name(name) }

  shapes = clause_phrases(memo.simplified_clauses(allowed), glossary)
  choices = scalar_phrases(allowed.members.scalars) + in_order(shapes)

  if allowed.is_complement {
    word("any", proof_only(:anything)).except(choices)
  } else {
    one_of(choices)
  }
}

fn in_order(choices: [Phrase]) -> List<Phrase> {
  claim every value: Value, names: Names {
    in_one_of(result, value, names) == in_one_of(choices, value, names)
  }

  choices.sorted_by(choice => choice.text[..])
}

fn scalar_phrases(scalars: Scalars) -> List<Phrase> {
  claim every value: Value, names: Names { in_one_of(result, value, names) == scalars.has(value) }

  var words = List<Phrase>()
  if scalars.has_null { words.push(word("null", proof_only(:null))) }
  match (scalars.has_false, scalars.has_true) {
    (true, true) => words.push(word("bool", proof_only(:any_boolean)))
    (true, false) => words.push(word("false", proof_only(:boolean(false))))
    (false, true) => words.push(word("true", proof_only(:boolean(true))))
    (false, false) => {}
  }

  words + integer_phrases(scalars.integers) + text_phrases(scalars.texts)
}

fn integer_phrases(integers: Integers) -> List<Phrase> {
  claim every value: Value, names: Names {
    in_one_of(result, value, names) == (value is :integer(number) and integers.has(number))
  }

  if integers.allows(Int.min_value()) and integers.allows(Int.max_value()) {
    gaps = integers.complement().ranges.map(range_phrase)
    return [word("int", proof_only(:any_integer)).except(gaps)]
  }

  integers.ranges.map(range_phrase)
}

fn range_phrase(range: Range) -> Phrase {
  claim result.only_word() is not none
  claim every value: Value, names: Names {
    result.has(value, names) == (value is :integer(number) and range.low <= number <= range.high)
  }

  Range { low, high } = range
  if low == high { return word("{low}", proof_only(:exactly(low))) }
  if low == Int.min_value() { return word("..={high}", proof_only(:at_most(high))) }
  if high == Int.max_value() { return word("{low}..", proof_only(:at_least(low))) }
  word("{low}..={high}", proof_only(:between(low, high)))
}

fn text_phrases(texts: Texts) -> List<Phrase> {
  claim every value: Value, names: Names {
    in_one_of(result, value, names) == (value is :text(text) and texts.allows(text))
  }

  contents = texts.listed.keys().sorted()
  listed = contents.map(text => phrases.quoted(text))

  // Sorting and quoting neither add nor lose a text.
  proof {
    prove every text: Text { contents.has(text) == texts.listed.has(text) }
    prove every value: Value, names: Names {
      in_one_of(listed, value, names) == (value is :text(text) and contents.has(text))
    }
  }

  if texts.is_complement { [word("text", proof_only(:any_text)).except(listed)] } else { listed }
}

fn clause_phrases(clauses: [Clause], glossary: Glossary) -> List<Phrase> {
  decreases (depths.of_clauses(clauses), 3)
  claim every value: Value, names: Names {
    if glossary.is_from(names) { in_one_of(result, value, names) == in_any(clauses, value) }
  }

  var choices = List<Phrase>()
  for clause in clauses { choices.push(clause_phrase(clause, glossary)) }
  choices
}

fn clause_phrase(clause: Clause, glossary: Glossary) -> Phrase {
  decreases (clause.depth(), 2)
  claim every value: Value, names: Names {
    if glossary.is_from(names) { result.has(value, names) == clause.has(value) }
  }

  var exceptions = List<Phrase>()
  for exception in clause.exceptions { exceptions.push(shape_phrase(exception, glossary)) }

  shape_phrase(clause.base, glossary).except(in_order(exceptions))
}

fn shape_phrase(shape: Shape, glossary: Glossary) -> Phrase {
  decreases (shape.depth(), 1)
  claim every value: Value, names: Names {
    if glossary.is_from(names) { result.has(value, names) == shape.has(value) }
  }

  if not glossary.types.is_empty() and glossary.name_for(shape_type(shape)) is some(name) {
    return phrases.type_name(name)
  }

  if shape.as_list() is some((item, lengths)) { return list_phrase(item, lengths, glossary) }
  :tuple(size) = shape.outline else return record_phrase(shape, glossary)
  var items = List<Phrase>()
  for at in 0..size {
    invariant items.size == at and every done, item in items {
      every part: Value, names: Names {
        if glossary.is_from(names) { item.has(part, names) == shape.admits(:position(done), part) }
      }
    }

    items.push(describe(shape.slot(:position(at)).values, glossary))
  }

  phrases.tuple(items)
}

fn list_phrase(item: Type, lengths: Lengths, glossary: Glossary) -> Phrase {
  decreases (item.depth(), 5)
  claim every value: Value, names: Names {
    if glossary.is_from(names) { result.has(value, names) == is_list_of(item, lengths, value) }
  }

  if lengths.high == 0 or (lengths.low == 0 and item.is_empty()) { return phrases.tuple([]) }
  if lengths == Lengths {} { return phrases.list(describe(item, glossary), none) }

  low = if lengths.low == 0 { Int.min_value() } else { lengths.low }
  high = if lengths.is_unlimited() { Int.max_value() } else { lengths.high }
  phrases.list(describe(item, glossary), range_phrase(Range { low, high }))
}

fn record_phrase(shape: Shape, glossary: Glossary) -> Phrase {
  proved require shape.outline is :open_record | :closed_record
  decreases (shape.depth(), 0)
  claim every value: Value, names: Names {
    if glossary.is_from(names) { result.has(value, names) == shape.has(value) }
  }

  is_open = shape.outline is :open_record
  fields = shape.names().sorted()
  var lines = List<Line>()
  for at, name in fields {
    invariant every line in lines {
      every part: Value?, names: Names {
        if glossary.is_from(names) {
          line.has(part, names) == shape.admits(:name(line.name), part)
        }
      }
    }

    invariant every done in fields[..at] { is_settled(done, lines, shape) }

    slot = shape.slot(:name(name))
    if goes_without_saying(slot, is_open) { continue }
    lines.push(Line {
      name,
      is_optional: slot.is_optional,
      allowed: describe(slot.values, glossary),
    })
  }

  prove every name: Text { is_settled(name, lines, shape) }
  proof shape.allows_by_part()
  phrases.record(lines, is_open)
}

// Either the field has a line, or it needs none.
spec fn is_settled(name: Text, lines: [Line], shape: Shape) -> Bool {
  (any line in lines { line.name == name }) or every part: Value? {
    shape.admits(:name(name), part) == (part is none or shape.outline is :open_record)
  }
}

// Whether the record would say the same of a field if it didn't name it.
fn goes_without_saying(slot: Slot, is_open: Bool) -> Bool {
  claim if result {
    every part: Value? { slot.has(part) == (part is none or is_open) }
  }

  slot.is_optional
    and if is_open { slot.values.complement().is_empty() } else { slot.values.is_empty() }
}
