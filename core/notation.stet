// The notation in README.md: how each description is spelled, and which values it stands for. This
// is what the printer is proved against, so it uses none of the printer's code.

import json
import ../typesets { NamedType, Type }
import ./values { Value }

pub spec type Syntax = one_of(Operand, List<Operand>) | except(Operand, Operand)

pub spec type Operand =
  | word(Word)
  | name(TypeName)
  | quoted(List<u8>)
  | group(Syntax)
  | tuple(List<Syntax>)
  | list(Syntax, Word?)        // The word, if there is one, has the lengths.
  | record(List<Entry>, Bool)  // The Bool says whether it's open.

pub spec data Entry { name: Text, is_optional: Bool, allowed: Syntax }

pub spec type TypeName { pub readonly text: Text }
  claim is_type_name(@text)

pub spec fn TypeName.of(text: Text) -> TypeName {
  require is_type_name(text)

  TypeName { text }
}

// A type's name is a plain word that has no other meaning in a description.
pub spec fn is_type_name(name: [u8]) -> Bool {
  is_plain_name(name)
    and name != "never"
    and name != "any"
    and name != "null"
    and name != "true"
    and name != "false"
    and name != "bool"
    and name != "int"
    and name != "text"
    and name != "except"
}

// The names that a description is read with.
pub type Names = List<NamedType>

// A name stands for the first type that's listed with it.
pub spec fn type_called(name: Text, names: [NamedType]) -> Type? {
  (try names.first_where(given => given.name == name)).allowed
}

pub spec type Word =
  | nothing
  | anything
  | null
  | boolean(Bool)
  | any_boolean
  | any_integer
  | any_text
  | exactly(Int)
  | at_least(Int)
  | at_most(Int)
  | between(Int, Int)

pub spec fn Syntax.has(self, value: Value, names: [NamedType]) -> Bool {
  match self {
    :one_of(first, others) => first.has(value, names)
      or any other in others { other.has(value, names) }
    :except(base, exception) => base.has(value, names) and not exception.has(value, names)
  }
}

pub spec fn Operand.has(self, value: Value, names: [NamedType]) -> Bool {
  match self {
    :word(word) => word.has(value)
    :name(name) => type_called(name.text, names) is some(allowed) and allowed.has(value)
    :quoted(content) => value is :text(text) and text.bytes == content
    :group(inner) => inner.has(value, names)
    :tuple(items) => value is :tuple(parts)
      and parts.size == items.size
      and every at, item in items { item.has(parts[at], names) }
    :list(item, lengths) => value is :tuple(parts)
      and (lengths is not some(word) or word.has(:integer(parts.size)))
      and every part in parts { item.has(part, names) }
    :record(entries, is_open) => value is :record(parts)
      and (every entry in entries {
        if parts.get(entry.name) is some(part) {
          entry.allowed.has(part, names)
        } else {
          entry.is_optional
        }
      })
      and (is_open or every name, _ in parts {
        any entry in entries { entry.name == name }
      })
  }
}

pub spec fn Word.has(self, value: Value) -> Bool {
  match self {
    :nothing => false
    :anything => true
    :null => value is :null
    :boolean(truth) => value is :boolean(it) and it == truth
    :any_boolean => value is :boolean(_)
    :any_integer => value is :integer(_)
    :any_text => value is :text(_)
    :exactly(number) => value is :integer(it) and it == number
    :at_least(low) => value is :integer(it) and low <= it
    :at_most(high) => value is :integer(it) and it <= high
    :between(low, high) => value is :integer(it) and low <= it <= high
  }
}

pub spec fn Syntax.spelling(self) -> [u8] {
  match self {
    :one_of(first, others) =>
      ([first.spelling()] + others.map(other => other.spelling())).join(" | ")
    :except(base, exception) => base.spelling() + " except " + exception.spelling()
  }
}

pub spec fn Operand.spelling(self) -> [u8] {
  match self {
    :word(word) => word.spelling()
    :name(name) => name.text
    :quoted(content) => json.quoted(content)
    :group(inner) => "(" + inner.spelling() + ")"
    :tuple(items) => "("
      + items.map(item => item.spelling()).join(", ")
      + if items.size == 1 { ",)" } else { ")" }
    :list(item, lengths) => "[" + item.spelling() + list_ending(lengths)
    :record(entries, is_open) =>
      `{` + (entries.map(entry => entry.spelling()) + dots(is_open)).join(", ") + `}`
  }
}

pub spec fn list_ending(lengths: Word?) -> [u8] {
  if lengths is some(word) { "; " + word.spelling() + "]" } else { "]" }
}

pub spec fn dots(is_open: Bool) -> [[u8]] {
  if is_open { ["..."] } else { [] }
}

pub spec fn Entry.spelling(self) -> [u8] {
  name_spelling(@name) + (if @is_optional { "?: " } else { ": " }) + @allowed.spelling()
}

pub spec fn name_spelling(name: [u8]) -> [u8] {
  if is_plain_name(name) { name } else { json.quoted(name) }
}

spec fn is_plain_name(name: [u8]) -> Bool {
  name.size > 0
    and name[0] is not '0'..='9'
    and every byte in name { byte is 'a'..='z' | 'A'..='Z' | '0'..='9' | '_' }
}

pub spec fn Word.spelling(self) -> [u8] {
  match self {
    :nothing => "never"
    :anything => "any"
    :null => "null"
    :boolean(truth) => if truth { "true" } else { "false" }
    :any_boolean => "bool"
    :any_integer => "int"
    :any_text => "text"
    :exactly(number) => signed_decimal(number)
    :at_least(low) => signed_decimal(low) + ".."
    :at_most(high) => "..=" + signed_decimal(high)
    :between(low, high) => signed_decimal(low) + "..=" + signed_decimal(high)
  }
}
