// Shows that a word, a quoted text or a name can only be read in one way, given what may follow it.

import json
import ./notation { Operand, Word, is_type_name, name_spelling }

pub spec fn is_in_word(byte: u8) -> Bool {
  byte is 'a'..='z' | 'A'..='Z' | '_' | '.' | '=' or is_in_number(byte)
}

spec fn is_in_number(byte: u8) -> Bool { byte is '0'..='9' | '-' }

spec fn is_in_name(byte: u8) -> Bool { byte is not ('?' | ':') }

pub spec fn ends_word(rest: [u8]) -> Bool { rest.size == 0 or not is_in_word(rest[0]) }

pub proof fn one_word(a: Word, after_a: [u8], b: Word, after_b: [u8]) {
  require a.spelling() + after_a == b.spelling() + after_b, ends_word(after_a), ends_word(after_b)
  claim a == b and after_a == after_b

  // A word runs up to the first byte that can't be in one.
  word_bytes(a)
  word_bytes(b)
  one_run(a.spelling(), after_a, b.spelling(), after_b, byte => is_in_word(byte))
  words_are_spelled_differently(a, b)
}

pub proof fn one_word_or_type_name(a: Operand, after_a: [u8], b: Operand, after_b: [u8]) {
  require a is :word(_) | :name(_), b is :word(_) | :name(_)
  require a.spelling() + after_a == b.spelling() + after_b, ends_word(after_a), ends_word(after_b)
  claim identical(a, b) and after_a == after_b

  // Both run up to the first byte that can't be in a word, and no word is spelled as a name is.
  if a is :word(x) { word_bytes(x) }
  if b is :word(y) { word_bytes(y) }
  one_run(a.spelling(), after_a, b.spelling(), after_b, byte => is_in_word(byte))
  if a is :word(x) and b is :word(y) { words_are_spelled_differently(x, y) }
}

pub proof fn word_bytes(word: Word) {
  claim word.spelling().size > 0 and every byte in word.spelling() { is_in_word(byte) }
  claim not is_type_name(word.spelling())
}

spec fn first_number(word: Word) -> Int {
  match word {
    :exactly(number) | :at_least(number) | :at_most(number) | :between(number, _) => number
    else => 0
  }
}

spec fn last_number(word: Word) -> Int {
  if word is :between(_, high) { high } else { first_number(word) }
}

// What follows the number that a word starts with, if it starts with one.
spec fn after_number(word: Word) -> [u8]? {
  match word {
    :exactly(_) => "".bytes
    :at_least(_) => "..".bytes
    :between(_, high) => "..=" + signed_decimal(high)
    else => none
  }
}

proof fn words_are_spelled_differently(a: Word, b: Word) {
  require a.spelling() == b.spelling()
  claim a == b

  // Two words with the same spelling have the same numbers.
  number_bytes(first_number(a))
  number_bytes(first_number(b))
  distinct_ints_print_differently(last_number(a), last_number(b))
  if after_number(a) is some(after_a) and after_number(b) is some(after_b) {
    one_run(
      signed_decimal(first_number(a)),
      after_a,
      signed_decimal(first_number(b)),
      after_b,
      byte => is_in_number(byte),
    )
  }
}

proof fn number_bytes(number: Int) {
  claim signed_decimal(number).size > 0
    and every byte in signed_decimal(number) { is_in_number(byte) }
}

pub proof fn one_quoted(a: [u8], after_a: [u8], b: [u8], after_b: [u8]) {
  require json.quoted(a) + after_a == json.quoted(b) + after_b
  claim a == b and after_a == after_b

  json.quote_round_trip([], a, after_a)
  json.quote_round_trip([], b, after_b)
}

pub proof fn one_name(a: [u8], after_a: [u8], b: [u8], after_b: [u8]) {
  require name_spelling(a) + after_a == name_spelling(b) + after_b
  require after_a.size > 0 and not is_in_name(after_a[0]),
    after_b.size > 0 and not is_in_name(after_b[0])
  claim a == b and after_a == after_b

  // A name runs to its closing quote, or else up to the question mark or the colon.
  if name_spelling(a)[0] == '"' {
    one_quoted(a, after_a, b, after_b)
  } else {
    one_run(a, after_a, b, after_b, byte => is_in_name(byte))
  }
}

// A text starts with only one longest run of some kind of byte.
proof fn one_run(a: [u8], after_a: [u8], b: [u8], after_b: [u8], is_inside: fn(u8) -> Bool) {
  require a + after_a == b + after_b
  require every byte in a { is_inside(byte) }, after_a.size == 0 or not is_inside(after_a[0])
  require every byte in b { is_inside(byte) }, after_b.size == 0 or not is_inside(after_b[0])
  claim a == b and after_a == after_b
}
