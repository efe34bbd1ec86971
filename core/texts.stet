// Sets of texts. Types name texts one by one, so a set is either finite or all but a finite few.

pub data Texts { is_complement: Bool, listed: Set<Text> }

pub fn Texts.empty() -> Texts { Texts { is_complement: false, listed: Set() } }

pub fn Texts.only(text: Str) -> Texts {
  var listed = Set<Text>()
  listed.add(text)
  Texts { is_complement: false, listed }
}

pub fn Texts.allows(self, text: Str) -> Bool { @is_complement != @listed.has(text) }

pub fn Texts.is_empty(self) -> Bool {
  claim result or any text: Text { @allows(text) }

  // These name the text. A proof in an importer's project doesn't find it without them.
  proof {
    some_name_is_unused(@listed)
    prove @is_complement or @listed.is_empty() or @allows(@listed.key_at(0))
  }

  not @is_complement and @listed.is_empty()
}

pub fn Texts.is_within(self, other: Texts) -> Bool {
  claim if result {
    every text: Text {
      if @allows(text) { other.allows(text) }
    }
  }

  claim result or any text: Text { @allows(text) and not other.allows(text) }

  proof some_text_is_unlisted(self, other)
  match (@is_complement, other.is_complement) {
    (false, false) => other.listed.has_all(@listed)
    (false, true) => not other.listed.has_any(@listed)
    (true, false) => false
    (true, true) => @listed.has_all(other.listed)
  }
}

pub fn Texts.overlaps(self, other: Texts) -> Bool {
  claim if not result {
    every text: Text { not (@allows(text) and other.allows(text)) }
  }

  claim not result or any text: Text { @allows(text) and other.allows(text) }

  proof some_text_is_unlisted(self, other)
  match (@is_complement, other.is_complement) {
    (false, false) => other.listed.has_any(@listed)
    (false, true) => not other.listed.has_all(@listed)
    (true, false) => not @listed.has_all(other.listed)
    (true, true) => true
  }
}

pub fn Texts.example(self) -> Text? {
  claim if result is some(text) { @allows(text) } else { @is_empty() }

  if not @is_complement {
    return if @listed.is_empty() { none } else { @listed.key_at(0) }
  }

  if not @listed.has("") { return "" }
  unused_name(@listed)
}

// Returns the first of "other", "other2", "other3" and so on that isn't taken.
pub fn unused_name(taken: Set<Text>) -> Text {
  claim not taken.has(result)

  if not taken.has("other") { return "other" }
  for number in 2..taken.size + 3 {
    invariant every tried in 2..number { taken.has("other{tried}") }

    name = "other{number}"
    if not taken.has(name) { return name }
  }

  proof some_name_is_unused(taken)
  never
}

// There are more of these names than are taken.
proof fn some_name_is_unused(taken: Set<Text>) {
  claim any number in 2..taken.size + 3 { not taken.has("other{number}") }

  if every number in 2..taken.size + 3 { taken.has("other{number}") } {
    pigeonhole(range_list(2, taken.size + 3), number => "other{number}", taken.keys())
  }
}

proof fn some_text_is_unlisted(a: Texts, b: Texts) {
  claim any number in 0..a.listed.size + b.listed.size + 1 {
    not a.listed.has("other{number}") and not b.listed.has("other{number}")
  }

  taken = a.listed.keys() + b.listed.keys()
  if every number in 0..taken.size + 1 { taken.has("other{number}") } {
    pigeonhole(range_list(0, taken.size + 1), number => "other{number}", taken)
  }
}

pub fn Texts.complement(self) -> Texts {
  Texts { is_complement: not @is_complement, listed: @listed }
}

pub fn Texts.union(self, other: Texts) -> Texts {
  claim every text: Text { result.allows(text) == (@allows(text) or other.allows(text)) }

  Texts {
    is_complement: @is_complement or other.is_complement,
    listed: common(@listed, not @is_complement, other.listed, not other.is_complement),
  }
}

pub fn Texts.intersection(self, other: Texts) -> Texts {
  claim every text: Text {
    result.allows(text) == (@allows(text) and other.allows(text))
  }

  Texts {
    is_complement: @is_complement and other.is_complement,
    listed: common(@listed, @is_complement, other.listed, other.is_complement),
  }
}

pub fn Texts.difference(self, other: Texts) -> Texts {
  claim every text: Text {
    result.allows(text) == (@allows(text) and not other.allows(text))
  }

  Texts {
    is_complement: @is_complement and not other.is_complement,
    listed: common(@listed, @is_complement, other.listed, not other.is_complement),
  }
}

// Returns what to list for the intersection of two sets, either of which may be a complement.
fn common(a: Set<Text>, is_not_a: Bool, b: Set<Text>, is_not_b: Bool) -> Set<Text> {
  match (is_not_a, is_not_b) {
    (false, false) => if a.size <= b.size { a.intersection(b) } else { b.intersection(a) }
    (false, true) => without(a, b)
    (true, false) => without(b, a)
    (true, true) => (copy a).union(b)
  }
}

// Copying a large set and removing a few texts is much faster than hashing all that are kept.
fn without(texts: Set<Text>, removed: Set<Text>) -> Set<Text> {
  if texts.size <= removed.size { return texts.difference(removed) }
  var left = copy texts
  for text in removed { left.swap_remove(text) }
  left
}
