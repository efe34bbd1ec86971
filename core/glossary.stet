// The names that a description may use, and the search for one that fits a part.

import ../typesets { NamedType, Type }
import ./notation { is_type_name, type_called }
import ./values { Value, is_plain_word }

// An empty one gives the ordinary description.
pub type Glossary { pub readonly types: Map<Text, Type> }
  claim every name, _ in @types { is_type_name(name) }

// Whether someone who reads with these names takes each one for the type that the glossary does.
pub spec fn Glossary.is_from(self, names: [NamedType]) -> Bool {
  every name, allowed in @types { identical(type_called(name, names), some(allowed)) }
}

// Passes over the names that can't be used. A repeated name keeps its first type, since a reader
// couldn't tell which one was meant.
pub fn Glossary.of(names: [NamedType]) -> Glossary {
  claim result.is_from(names)

  var types = Map<Text, Type>()
  for given in names {
    if is_usable(given.name) and not types.has(given.name) { types[given.name] = given.allowed }
  }

  Glossary { types }
}

fn is_usable(name: Str) -> Bool {
  claim result == is_type_name(name)

  is_plain_word(name)
    and name is not ("any" | "never" | "null" | "bool" | "true" | "false" | "int" | "text"
      | "except")
}

// Returns the first name whose type allows just the same values as the part. Each comparison has a
// Memo of its own, and memo.stet says why that's safe.
pub fn Glossary.name_for(self, part: Type) -> Text? {
  claim if result is some(name) {
    @types.get(name) is some(allowed) and are_same(allowed, part)
  } else {
    every _, allowed in @types { not are_same(allowed, part) }
  }

  for name, allowed in @types {
    if plainly_differs(part, allowed) or plainly_differs(allowed, part) { continue }
    if allowed.is_equivalent_to(part) { return name }
  }

  none
}

pub spec fn are_same(a: Type, b: Type) -> Bool {
  every value: Value { a.has(value) == b.has(value) }
}

// A quick test that builds nothing, since every part meets every name and few of them fit. It looks
// for one of the first type's members that the second treats differently.
fn plainly_differs(a: Type, b: Type) -> Bool {
  claim if result { not are_same(a, b) }

  if a.allows(:null) != b.allows(:null) { return true }
  (own, other) = (a.members, b.members)
  if a.is_complement == b.is_complement {
    not own.scalars.is_within(other.scalars)
      or own.clauses.any(clause => not other.allows_sample(clause.example))
  } else {
    own.scalars.overlaps(other.scalars)
      or own.clauses.any(clause => other.allows_sample(clause.example))
  }
}
