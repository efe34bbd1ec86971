// The values that types are sets of.

import json

pub type Value =
  | null
  | boolean(Bool)
  | integer(Int)
  | text(Text)
  | tuple(List<Value>)
  | record(Map<Text, Value>)

// Picks out an item of a tuple or a field of a record, so that one algorithm can serve for both.
pub type Key = position(Int) | name(Text)

// Returns none if the value has no such item or field.
pub fn Value.part(self, key: Key) -> read Value? {
  match (self, key) {
    (:tuple(items), :position(at)) => items.get(at)
    (:record(fields), :name(name)) => fields.get(name)
    else => none
  }
}

// A value prints as the description of the type that allows only that value.
pub Value is Shown {
  fn text(self) -> Text {
    match self {
      :null => "null"
      :boolean(truth) => "{truth}"
      :integer(number) => "{number}"
      :text(text) => json.quote(text)
      :tuple(items) => tuple_text(items.map(item => item.text()))
      :record(fields) => {
        record_text(fields.keys().sorted().map(name => "{name_text(name)}: {fields[name]}"))
      }
    }
  }
}

// The comma tells a tuple of one item from parentheses that only group.
pub fn tuple_text(items: [Text]) -> Text {
  if items is [only] { "({only},)" } else { "({items.join(", ")})" }
}

pub fn record_text(entries: [Text]) -> Text { "\{{entries.join(", ")}}" }

// Quotes a field's name unless it's a plain word.
pub fn name_text(name: Str) -> Text {
  is_word = name.get(0) is some(first)
    and not first.is_digit()
    and name.bytes.all(byte => byte.is_letter() or byte.is_digit() or byte == '_')

  if is_word { name } else { json.quote(name) }
}
