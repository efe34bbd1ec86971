// Pieces of a description, and the ways to join them.

import json
import ../typesets { NamedType }
import ./notation { Names, Operand, Syntax, TypeName, Word, is_type_name, type_called }
import ./values { Value, name_text, record_text, tuple_text }

// A description that has an operator at its top needs parentheses to be the operand of another.
pub type Phrase {
  pub readonly text: Text,
  has_operator: Bool = false,
  pub readonly syntax: ProofOnly<Syntax>,
}
  claim @text == @syntax.spelling()
  claim @has_operator or (@syntax is :one_of(_, others) and others.is_empty())

pub spec fn Phrase.has(self, value: Value, names: [NamedType]) -> Bool {
  opaque

  @syntax.has(value, names)
}

pub spec fn in_one_of(phrases: [Phrase], value: Value, names: [NamedType]) -> Bool {
  any phrase in phrases { phrase.has(value, names) }
}

pub spec fn Phrase.only_word(self) -> Word? {
  if @syntax is :one_of(:word(only), others) and others.is_empty() { only } else { none }
}

pub fn word(take text: Text, meaning: ProofOnly<Word>) -> Phrase {
  proved require text == meaning.spelling()
  claim result.only_word() is not none
  claim every value: Value, names: Names { result.has(value, names) == meaning.has(value) }

  single(text, proof_only(:word(meaning)))
}

pub fn type_name(name: Text) -> Phrase {
  proved require is_type_name(name)
  claim every value: Value, names: Names {
    result.has(value, names) == (type_called(name, names) is some(allowed) and allowed.has(value))
  }

  single(name, proof_only(:name(TypeName.of(name))))
}

pub fn quoted(content: Str) -> Phrase {
  claim every value: Value, names: Names {
    result.has(value, names) == (value is :text(it) and it == content)
  }

  single(json.quote(content), proof_only(:quoted(content.bytes)))
}

fn single(take text: Text, operand: ProofOnly<Operand>) -> Phrase {
  proved require text == operand.spelling()
  claim every value: Value, names: Names { result.has(value, names) == operand.has(value, names) }

  Phrase { text, syntax: proof_only(:one_of(operand, [])) }
}

fn Phrase.operand(self) -> Text {
  claim result == @operand_syntax().spelling()

  if @has_operator { "({@text})" } else { @text }
}

spec fn Phrase.operand_syntax(self) -> Operand {
  claim every value: Value, names: Names { result.has(value, names) == @has(value, names) }

  if not @has_operator and @syntax is :one_of(only, _) { only } else { :group(@syntax) }
}

pub fn one_of(choices: [Phrase]) -> Phrase {
  claim every value: Value, names: Names {
    result.has(value, names) == in_one_of(choices, value, names)
  }

  match choices {
    [] => word("never", proof_only(:nothing))
    [only] => only
    else => Phrase {
      text: choices.map(choice => choice.operand()).join(" | "),
      has_operator: true,
      syntax: proof_only(
        :one_of(choices[0].operand_syntax(), choices[1..].map(choice => choice.operand_syntax()))
      ),
    }
  }
}

pub fn Phrase.except(self, exceptions: [Phrase]) -> Phrase {
  claim every value: Value, names: Names {
    result.has(value, names) == (@has(value, names) and not in_one_of(exceptions, value, names))
  }

  if exceptions.is_empty() { return self }
  taken = one_of(exceptions)
  Phrase {
    text: "{@operand()} except {taken.operand()}",
    has_operator: true,
    syntax: proof_only(:except(@operand_syntax(), taken.operand_syntax())),
  }
}

pub fn tuple(items: [Phrase]) -> Phrase {
  claim every value: Value, names: Names {
    result.has(value, names)
      == (value is :tuple(parts)
        and parts.size == items.size
        and every at, item in items { item.has(parts[at], names) })
  }

  single(
    tuple_text(items.map(item => item.text)),
    proof_only(:tuple(items.map(item => item.syntax))),
  )
}

pub fn list(item: Phrase, lengths: Phrase?) -> Phrase {
  proved require lengths is not some(it) or it.only_word() is not none
  claim every value: Value, names: Names {
    result.has(value, names)
      == (value is :tuple(parts)
        and (lengths is not some(it) or it.has(:integer(parts.size), names))
        and every part in parts { item.has(part, names) })
  }

  limits = lengths else return single("[{item.text}]", proof_only(:list(item.syntax, none)))
  single("[{item.text}; {limits.text}]", proof_only(:list(item.syntax, limits.only_word())))
}

// One field of a record.
pub data Line { name: Text, is_optional: Bool, allowed: Phrase }

pub spec fn Line.has(self, part: Value?, names: [NamedType]) -> Bool {
  if part is some(value) { @allowed.has(value, names) } else { @is_optional }
}

spec fn Line.entry(self) -> notation.Entry {
  notation.Entry { name: @name, is_optional: @is_optional, allowed: @allowed.syntax }
}

fn Line.text(self) -> Text {
  claim result == @entry().spelling()

  "{name_text(@name)}{if @is_optional { "?" } else { "" }}: {@allowed.text}"
}

pub fn record(lines: [Line], is_open: Bool) -> Phrase {
  claim every value: Value, names: Names {
    result.has(value, names)
      == (value is :record(parts)
        and (every line in lines { line.has(parts.get(line.name), names) })
        and (is_open or every name, _ in parts {
          any line in lines { line.name == name }
        }))
  }

  var entries = lines.map(line => line.text())
  if is_open { entries.push("...") }
  single(record_text(entries), proof_only(:record(lines.map(line => line.entry()), is_open)))
}
