// The form in which the package keeps and passes its examples. A list's smallest value can have
// 100,000 items, so a sample shares its parts and keeps a repeated item once. It's only written out
// for a caller who asks for it.

import ./values { Key, Value, longest_tuple, too_many_items }

pub type Form =
  | scalar(Value)
  | tuple(Frozen<List<Sample>>, Size)  // The last item is repeated until the tuple has this size.
  | record(Frozen<Map<Text, Sample>>)

pub type Sample { pub readonly form: Form, pub readonly value: ProofOnly<Value> }
  claim @form.stands_for(@value)
  // To the prover, two Maps are only identical if they were built in the same way.
  claim if @form is :record(fields) {
    identical(@value, :record(zipped(fields.keys(), parts_of(fields.value))))
  }

spec fn Form.stands_for(self, value: Value) -> Bool {
  match self {
    :scalar(scalar) => identical(scalar, value) and value is not (:tuple(_) | :record(_))
    :tuple(items, size) =>
      value is :tuple(parts) and parts.size == size and fill(items.value, parts)
    :record(fields) => value is :record(parts) and are_paired(fields.value, parts)
  }
}

pub spec fn fill(items: [Sample], parts: [Value]) -> Bool {
  items.size <= parts.size
    and (items.size > 0 or parts.size == 0)
    and (every at, item in items { identical(parts[at], item.value) })
    and every at in items.size..parts.size { identical(parts[at], items[items.size - 1].value) }
}

spec fn parts_of(fields: Map<Text, Sample>) -> [Value] {
  fields.entry_list().map(entry => entry.value.value)
}

pub spec fn are_paired(fields: Map<Text, Sample>, parts: Map<Text, Value>) -> Bool {
  every name: Text { identical(parts.get(name), value_of(fields.get(name))) }
}

pub fn Sample.scalar(take value: Value) -> Sample {
  proved require value is not (:tuple(_) | :record(_))
  claim identical(result.value, old value)

  Sample { value: proof_only(value), form: :scalar(value) }
}

pub fn Sample.tuple(take items: List<Sample>, size: Size) -> Sample {
  proved require items.size <= size <= longest_tuple and (items.size > 0 or size == 0)
  claim result.value is :tuple(parts) and parts.size == size and fill(old items, parts)

  Sample {
    value: proof_only(:tuple(range_list(0, size).map(at => items[min(at, items.size - 1)].value))),
    form: :tuple(Frozen.of(items), size),
  }
}

pub fn Sample.record(take fields: Map<Text, Sample>) -> Sample {
  claim result.value is :record(parts) and are_paired(old fields, parts)

  Sample {
    value: proof_only(:record(zipped(fields.keys(), parts_of(fields)))),
    form: :record(Frozen.of(fields)),
  }
}

fn zipped(names: [Text], take parts: List<Value>) -> Map<Text, Value> {
  require names.size == parts.size and names.size < too_many_items
  claim never panics
  claim if names.all_distinct(name => name) { lists(result, names, old parts) }

  var by_name = Map<Text, Value>()
  for at, part in take parts {
    invariant if names.all_distinct(name => name) { lists(by_name, names[..at], (old parts)[..at]) }

    by_name[names[at]] = part
  }

  by_name
}

spec fn lists(by_name: Map<Text, Value>, names: [Text], parts: [Value]) -> Bool {
  by_name.size == names.size
    and names.size == parts.size
    and every at, entry in by_name.entry_list() {
      entry.key == names[at] and identical(entry.value, parts[at])
    }
}

pub fn Sample.nulls(size: Size) -> Sample {
  proved require size <= longest_tuple
  claim result.value is :tuple(parts) and parts.size == size

  Sample.tuple(if size == 0 { [] } else { [Sample.scalar(:null)] }, size)
}

// See Value.part.
pub fn Sample.part(self, key: Key) -> read Sample? {
  claim identical(value_of(result), @value.part(key))

  match (@form, key) {
    (:tuple(items, size), :position(at)) if 0 <= at < size => items.get(min(at, items.size - 1))
    (:record(fields), :name(name)) => fields.get(name)
    else => none
  }
}

pub spec fn value_of(sample: Sample?) -> Value? {
  if sample is some(it) { some(it.value) } else { none }
}

// allow(deep-input): it goes as deep as the sample is nested.
pub fn Sample.written_out(self) -> Value {
  claim terminates
  claim identical(result, @value)

  match @form {
    :scalar(value) => value
    :tuple(items, size) => {
      var parts = List<Value>()
      for at in 0..size {
        parts.push(items.value[min(at, items.size - 1)].written_out())
      }

      :tuple(parts)
    }
    :record(fields) => {
      var parts = List<Value>()
      for at in 0..fields.size { parts.push(fields.value_at(at).written_out()) }

      :record(zipped(fields.keys(), parts))
    }
  }
}
