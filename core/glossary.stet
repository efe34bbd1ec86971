// The names that a description may use, and the search for one that fits a part.

import ../typesets { NamedType, Type }
import ./values { Value, is_plain_word }

// An empty one gives the ordinary description.
pub type Glossary { pub readonly types: Map<Text, Type> }

// Passes over the names that can't be used. A repeated name keeps its first type, since a reader
// couldn't tell which one was meant.
pub fn Glossary.of(names: [NamedType]) -> Glossary {
  var types = Map<Text, Type>()
  for given in names {
    if is_usable(given.name) and not types.has(given.name) { types[given.name] = given.allowed }
  }

  Glossary { types }
}

fn is_usable(name: Str) -> Bool {
  is_plain_word(name)
    and name is not ("any" | "never" | "null" | "bool" | "true" | "false" | "int" | "text"
      | "except")
}

// Returns the first name whose type allows just the same values as the part.
pub fn Glossary.name_for(self, part: Type) -> Text? {
  claim if result is some(name) {
    @types.get(name) is some(allowed)
      and every value: Value { allowed.has(value) == part.has(value) }
  }

  for name, allowed in @types {
    if allowed.is_equivalent_to(part) { return name }
  }

  none
}
