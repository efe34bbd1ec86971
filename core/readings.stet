// Shows that no text is the spelling of two different descriptions.
//
// Each lemma takes two readings of the start of one text, with what's left after each, and shows
// that they agree. They call one another as the functions of a parser would.

import ./notation { Entry, Operand, Syntax, Word, dots, list_ending, name_spelling }
import ./words

pub proof fn a_description_has_one_reading(a: Syntax, b: Syntax) {
  require a.spelling() == b.spelling()
  claim identical(a, b)

  one_syntax(a.spelling(), a, [], b, [])
}

spec fn ends_syntax(rest: [u8]) -> Bool { rest.size == 0 or rest[0] is ',' | ';' | ')' | ']' | '}' }

proof fn one_syntax(text: [u8], a: Syntax, rest_a: [u8], b: Syntax, rest_b: [u8]) {
  require text == a.spelling() + rest_a, ends_syntax(rest_a)
  require text == b.spelling() + rest_b, ends_syntax(rest_b)
  decreases (text.size, 1)
  claim identical(a, b) and rest_a == rest_b

  (after_a, after_b) = (after_first(a, rest_a), after_first(b, rest_b))
  syntax_from_front(a, rest_a)
  syntax_from_front(b, rest_b)
  one_operand(text, first_of(a), after_a, first_of(b), after_b)
  if a is :except(_, x) and b is :except(_, y) {
    one_operand(x.spelling() + rest_a, x, rest_a, y, rest_b)
  }

  if a is :one_of(_, x) and b is :one_of(_, y) {
    one_list_of_choices(after_a, x, rest_a, y, rest_b)
  }
}

spec fn first_of(syntax: Syntax) -> Operand {
  match syntax {
    :one_of(first, _) | :except(first, _) => first
  }
}

spec fn after_first(syntax: Syntax, rest: [u8]) -> [u8] {
  match syntax {
    :one_of(_, others) => more_choices(others, rest)
    :except(_, exception) => " except " + (exception.spelling() + rest)
  }
}

spec fn more_choices(choices: [Operand], rest: [u8]) -> [u8] {
  claim if choices.is_empty() {
    result == rest
  } else {
    result.size > 1 and result[0] == ' ' and result[1] == '|'
  }

  first = choices.first() else return rest
  " | " + (first.spelling() + more_choices(choices[1..], rest))
}

proof fn syntax_from_front(syntax: Syntax, rest: [u8]) {
  claim syntax.spelling() + rest == first_of(syntax).spelling() + after_first(syntax, rest)
  claim (syntax.spelling() + rest).size > 0 and (syntax.spelling() + rest)[0] != ')'

  if syntax is :one_of(first, others) { choices_from_front(first, others, rest) }
}

proof fn choices_from_front(first: Operand, others: [Operand], rest: [u8]) {
  decreases others.size

  spec parts = [first.spelling()] + others.map(other => other.spelling())
  claim parts.join(" | ") + rest == first.spelling() + more_choices(others, rest)

  if others.first() is some(second) {
    choices_from_front(second, others[1..], rest)
    prove parts[1..] == [second.spelling()] + others[1..].map(other => other.spelling())
  }
}

proof fn one_list_of_choices(text: [u8], a: [Operand], rest_a: [u8], b: [Operand], rest_b: [u8]) {
  require text == more_choices(a, rest_a), ends_syntax(rest_a)
  require text == more_choices(b, rest_b), ends_syntax(rest_b)
  decreases text.size
  claim identical(a, b) and rest_a == rest_b

  if not a.is_empty() {
    (after_a, after_b) = (more_choices(a[1..], rest_a), more_choices(b[1..], rest_b))
    one_operand(a[0].spelling() + after_a, a[0], after_a, b[0], after_b)
    one_list_of_choices(after_a, a[1..], rest_a, b[1..], rest_b)
  }
}

proof fn one_operand(text: [u8], a: Operand, rest_a: [u8], b: Operand, rest_b: [u8]) {
  require text == a.spelling() + rest_a, words.ends_word(rest_a)
  require text == b.spelling() + rest_b, words.ends_word(rest_b)
  decreases text.size
  claim identical(a, b) and rest_a == rest_b

  // The first byte tells the kind of operand.
  first_byte(a, rest_a)
  first_byte(b, rest_b)
  if words.is_in_word(text[0]) { words.one_word_or_type_name(a, rest_a, b, rest_b) }
  if a is :quoted(x) and b is :quoted(y) { words.one_quoted(x, rest_a, y, rest_b) }
  if text[0] == '(' { one_in_parentheses(text[1..], a, rest_a, b, rest_b) }
  if a is :list(x, lengths_a) and b is :list(y, lengths_b) {
    one_syntax(text[1..], x, list_ending(lengths_a) + rest_a, y, list_ending(lengths_b) + rest_b)
    one_list_ending(lengths_a, rest_a, lengths_b, rest_b)
  }

  if a is :record(x, is_open_a) and b is :record(y, is_open_b) {
    // Both records are read an entry at a time.
    entries_from_front(x, is_open_a, rest_a)
    entries_from_front(y, is_open_b, rest_b)
    one_record(text[1..], x, is_open_a, rest_a, y, is_open_b, rest_b)
  }
}

proof fn first_byte(operand: Operand, rest: [u8]) {
  spec text = operand.spelling() + rest
  claim text.size > 0 and match operand {
    :word(_) | :name(_) => words.is_in_word(text[0])
    :quoted(_) => text[0] == '"'
    :group(_) | :tuple(_) => text[0] == '('
    :list(_, _) => text[0] == '['
    :record(_, _) => text[0] == '{'
  }
}

// What follows the first description tells a group, a tuple of one and a longer tuple apart.
proof fn one_in_parentheses(text: [u8], a: Operand, rest_a: [u8], b: Operand, rest_b: [u8]) {
  require "(" + text == a.spelling() + rest_a, a is :group(_) | :tuple(_)
  require "(" + text == b.spelling() + rest_b, b is :group(_) | :tuple(_)
  decreases (text.size, 2)
  claim identical(a, b) and rest_a == rest_b

  (after_a, after_b) = (after_inner(a, rest_a), after_inner(b, rest_b))
  parentheses_from_front(text, a, rest_a)
  parentheses_from_front(text, b, rest_b)
  if inner_of(a) is some(x) and inner_of(b) is some(y) { one_syntax(text, x, after_a, y, after_b) }
  if a is :tuple(x) and b is :tuple(y) and x.size > 1 and y.size > 1 {
    one_list_of_items(after_a, x[1..], rest_a, y[1..], rest_b)
  }
}

spec fn inner_of(operand: Operand) -> Syntax? {
  match operand {
    :group(inner) => inner
    :tuple(items) => items.first()
    else => none
  }
}

spec fn after_inner(operand: Operand, rest: [u8]) -> [u8] {
  match operand {
    :tuple(items) if items.size == 1 => ",)" + rest
    :tuple(items) if items.size > 1 => more_items(items[1..], rest)
    else => ")" + rest
  }
}

spec fn more_items(items: [Syntax], rest: [u8]) -> [u8] {
  claim if items.is_empty() {
    result == ")" + rest
  } else {
    result.size > 1 and result[0] == ',' and result[1] == ' '
  }

  first = items.first() else return ")" + rest
  ", " + (first.spelling() + more_items(items[1..], rest))
}

proof fn parentheses_from_front(text: [u8], operand: Operand, rest: [u8]) {
  require "(" + text == operand.spelling() + rest, operand is :group(_) | :tuple(_)
  claim if inner_of(operand) is some(inner) {
    text == inner.spelling() + after_inner(operand, rest) and text.size > 0 and text[0] != ')'
  } else {
    text == ")" + rest
  }

  if operand is :tuple(items) and items.size > 1 { items_from_front(items, rest) }
  if inner_of(operand) is some(inner) { syntax_from_front(inner, after_inner(operand, rest)) }
}

proof fn items_from_front(items: [Syntax], rest: [u8]) {
  require items.size > 0

  spec parts = items.map(item => item.spelling())
  claim parts.join(", ") + ")" + rest == items[0].spelling() + more_items(items[1..], rest)

  if items.size > 1 {
    items_from_front(items[1..], rest)
    prove parts[1..] == items[1..].map(item => item.spelling())
  }
}

proof fn one_list_of_items(text: [u8], a: [Syntax], rest_a: [u8], b: [Syntax], rest_b: [u8]) {
  require text == more_items(a, rest_a), text == more_items(b, rest_b)
  decreases text.size
  claim identical(a, b) and rest_a == rest_b

  if not a.is_empty() {
    (after_a, after_b) = (more_items(a[1..], rest_a), more_items(b[1..], rest_b))
    one_syntax(a[0].spelling() + after_a, a[0], after_a, b[0], after_b)
    one_list_of_items(after_a, a[1..], rest_a, b[1..], rest_b)
  }
}

proof fn one_list_ending(a: Word?, rest_a: [u8], b: Word?, rest_b: [u8]) {
  require list_ending(a) + rest_a == list_ending(b) + rest_b
  claim a == b and rest_a == rest_b

  if a is some(x) and b is some(y) { words.one_word(x, "]" + rest_a, y, "]" + rest_b) }
}

// A record, from the start of one of its entries or from its dots.
spec fn from_entry(entries: [Entry], is_open: Bool, rest: [u8]) -> [u8] {
  decreases (entries.size, 0)

  first = entries.first() else return if is_open { `...}` + rest } else { `}` + rest }
  first.spelling() + after_entry(entries[1..], is_open, rest)
}

spec fn after_entry(entries: [Entry], is_open: Bool, rest: [u8]) -> [u8] {
  decreases (entries.size, 1)
  claim result.size > 0 and result[0] == if entries.is_empty() and not is_open { '}' } else { ',' }

  if entries.is_empty() and not is_open {
    `}` + rest
  } else {
    ", " + from_entry(entries, is_open, rest)
  }
}

proof fn entries_from_front(entries: [Entry], is_open: Bool, rest: [u8]) {
  spec parts = entries.map(entry => entry.spelling()) + dots(is_open)
  claim parts.join(", ") + `}` + rest == from_entry(entries, is_open, rest)

  if parts.size > 1 {
    entries_from_front(entries[1..], is_open, rest)
    prove parts[1..] == entries[1..].map(entry => entry.spelling()) + dots(is_open)
  }
}

proof fn one_record(
  text: [u8],
  a: [Entry],
  is_open_a: Bool,
  rest_a: [u8],
  b: [Entry],
  is_open_b: Bool,
  rest_b: [u8],
) {
  require text == from_entry(a, is_open_a, rest_a), text == from_entry(b, is_open_b, rest_b)
  decreases (text.size, 1)
  claim identical(a, b) and is_open_a == is_open_b and rest_a == rest_b

  if not a.is_empty() {
    after_a = after_entry(a[1..], is_open_a, rest_a)
    one_entry(text, a[0], after_a, b[0], after_entry(b[1..], is_open_b, rest_b))
    if after_a[0] == ',' {
      one_record(after_a[2..], a[1..], is_open_a, rest_a, b[1..], is_open_b, rest_b)
    }
  }
}

proof fn one_entry(text: [u8], a: Entry, rest_a: [u8], b: Entry, rest_b: [u8]) {
  require text == a.spelling() + rest_a, ends_syntax(rest_a)
  require text == b.spelling() + rest_b, ends_syntax(rest_b)
  decreases text.size
  claim identical(a, b) and rest_a == rest_b

  words.one_name(a.name, after_name(a, rest_a), b.name, after_name(b, rest_b))
  one_syntax(a.allowed.spelling() + rest_a, a.allowed, rest_a, b.allowed, rest_b)
}

spec fn after_name(entry: Entry, rest: [u8]) -> [u8] {
  (if entry.is_optional { "?: " } else { ": " }) + (entry.allowed.spelling() + rest)
}
