// The values that types are sets of.

import json

pub type Value =
  | null
  | boolean(Bool)
  | integer(Int)
  | text(Text)
  | tuple(List<Value>)
  | record(Map<Text, Value>)

// A List has no room for more items.
pub const longest_tuple = 1 << 48

// A Map has no room for this many, and so nor has a record or a tuple's shape.
pub const too_many_items = 1 << 32

// Picks out an item of a tuple or a field of a record, so that one algorithm can serve for both.
pub type Key = position(Int) | name(Text)

// Returns none if the value has no such item or field.
pub fn Value.part(self, key: Key) -> read Value? {
  match (self, key) {
    (:tuple(items), :position(at)) => items.get(at)
    (:record(fields), :name(name)) => fields.get(name)
    else => none
  }
}

pub spec fn Value.has_item(self, item: Value) -> Bool {
  self is :tuple(items) and any own in items { identical(own, item) }
}

// Replaces a part, if the value has it. Only proofs use this, but a spec function can't edit a Map.
pub fn Value.with_part(self, key: Key, part: Value) -> Value {
  claim never panics
  claim if @part(key) is not none {
    every other: Key {
      identical(result.part(other), if other == key { some(part) } else { @part(other) })
    }
  }

  claim (result is :record(_)) == (self is :record(_))
  claim if self is :tuple(items) { result is :tuple(parts) and parts.size == items.size }

  var changed = self
  match key {
    :position(at) => if edit changed is :tuple(items) and 0 <= at < items.size { items[at] = part }
    :name(name) => if edit changed is :record(fields) {
      if edit fields.get(name) is some(field) { field = part }
    }
  }

  changed
}

// What `==` means, written out because the prover can't follow `==` into a Map of values. The order
// of a record's fields doesn't matter.
pub spec fn Value.is_same_as(self, other: Value) -> Bool {
  match self {
    :null => other is :null
    :boolean(truth) => other is :boolean(it) and it == truth
    :integer(number) => other is :integer(it) and it == number
    :text(content) => other is :text(it) and it == content
    :tuple(items) => other is :tuple(parts)
      and parts.size == items.size
      and every at, item in items { item.is_same_as(parts[at]) }
    :record(fields) => other is :record(parts)
      and (every name, _ in parts { fields.has(name) })
      and every name, field in fields { parts.get(name) is some(part) and field.is_same_as(part) }
  }
}

// A value prints as the description of the type that allows only that value.
pub Value is Shown {
  fn text(self) -> Text {
    match self {
      :null => "null"
      :boolean(truth) => "{truth}"
      :integer(number) => "{number}"
      :text(text) => json.quote(text)
      :tuple(items) => tuple_text(items.map(item => item.text()))
      :record(fields) => {
        record_text(fields.keys().sorted().map(name => "{name_text(name)}: {fields[name]}"))
      }
    }
  }
}

// The comma tells a tuple of one item from parentheses that only group.
pub fn tuple_text(items: [Text]) -> Text {
  if items is [only] { "({only},)" } else { "({items.join(", ")})" }
}

pub fn record_text(entries: [Text]) -> Text { "\{{entries.join(", ")}}" }

// Quotes a field's name unless it's a plain word.
pub fn name_text(name: Str) -> Text {
  if is_plain_word(name) { name } else { json.quote(name) }
}

pub fn is_plain_word(name: Str) -> Bool {
  name.get(0) is some(first)
    and not first.is_digit()
    and name.bytes.all(byte => byte.is_letter() or byte.is_digit() or byte == '_')
}
