// Proves that no call of the package panics, even inside std, unless it runs out of stack. Between
// them, these functions make every public call, on any arguments.

import ./typesets { Field, Key, NamedType, Slot, Type, Value }

pub fn scalar_types(truth: Bool, low: Int, high: Int, content: Str) -> List<Type> {
  claim never panics

  [
    typesets.nothing(),
    typesets.anything(),
    typesets.null(),
    typesets.boolean(truth),
    typesets.any_boolean(),
    typesets.integer(low),
    typesets.range(low, high),
    typesets.any_integer(),
    typesets.text(content),
    typesets.any_text(),
  ]
}

pub fn fields(name: Str, allowed: Type) -> List<Field> {
  claim never panics

  [typesets.required(name, allowed), typesets.optional(name, allowed)]
}

pub fn types_with_parts(items: [Type], lines: [Field], value: Value) -> List<Type> {
  claim never panics except ["deep recursion"]

  [
    typesets.tuple(items),
    typesets.open_record(lines),
    typesets.closed_record(lines),
    typesets.literal(value),
  ]
}

pub fn list_or_refusal(item: Type, least: Int, greatest: Int?) -> Type {
  claim never panics except ["deep recursion"]

  typesets.list(item, least, greatest) catch refusal { typesets.text("{refusal}") }
}

pub fn combinations(a: Type, b: Type, many: [Type]) -> List<Type> {
  claim never panics except ["deep recursion"]

  [a.complement(), a.union(b), a.intersection(b), a.difference(b), typesets.union_of(many)]
}

pub fn verdicts(a: Type, b: Type, value: Value) -> List<Bool> {
  claim never panics except ["deep recursion"]

  [a.allows(value), a.is_empty(), a.is_subset_of(b), a.is_equivalent_to(b)]
}

pub fn examples(a: Type, b: Type) -> List<Value?> {
  claim never panics except ["deep recursion"]

  [a.example(), a.example_outside(b)]
}

pub fn parts(a: Type, name: Str, position: Size) -> List<Slot> {
  claim never panics except ["deep recursion"]

  [a.field(name), a.item(position)]
}

pub fn item_type(a: Type) -> Type {
  claim never panics except ["deep recursion"]

  a.item_type()
}

pub fn slot_combinations(a: Slot, b: Slot) -> List<Slot> {
  claim never panics except ["deep recursion"]

  [a.union(b), a.intersection(b), a.difference(b)]
}

pub fn slot_verdicts(a: Slot, b: Slot, value: Value, key: Key) -> List<Bool> {
  claim never panics except ["deep recursion"]

  [a.allows(value.part(key)), a.is_empty(), a.is_equivalent_to(b)]
}

pub fn changed_value(value: Value, key: Key, part: Value) -> Value {
  claim never panics

  value.with_part(key, part)
}

pub fn descriptions(a: Type, value: Value) -> List<Text> {
  claim never panics except ["deep recursion"]

  ["{a}", "{value}"]
}

pub fn descriptions_with_names(a: Type, names: [NamedType], name: Str, b: Type) -> List<Text> {
  claim never panics except ["deep recursion"]

  [a.described_with(names), a.described_with([typesets.named(name, b)])]
}
