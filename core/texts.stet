// Sets of texts. Types name texts one by one, so a set is either finite or all but a finite few.

pub data Texts { is_complement: Bool, listed: Set<Text> }

pub fn Texts.empty() -> Texts { Texts { is_complement: false, listed: Set() } }

pub fn Texts.only(text: Str) -> Texts {
  var listed = Set<Text>()
  listed.add(text)
  Texts { is_complement: false, listed }
}

pub fn Texts.allows(self, text: Str) -> Bool { @is_complement != @listed.has(text) }

pub fn Texts.is_empty(self) -> Bool { not @is_complement and @listed.is_empty() }

pub fn Texts.example(self) -> Text? {
  claim if result is some(text) { @allows(text) } else { @is_empty() }

  if not @is_complement {
    return if @listed.is_empty() { none } else { @listed.key_at(0) }
  }

  if not @listed.has("") { return "" }
  unused_name(name => @listed.has(name))
}

// Returns the first of "other", "other2", "other3" and so on that isn't taken.
pub fn unused_name(is_taken: fn(Str) -> Bool) -> Text {
  var name: Text = "other", number = 1
  while is_taken(name) {
    number += 1
    name = "other{number}"
  }

  name
}

pub fn Texts.complement(self) -> Texts {
  Texts { is_complement: not @is_complement, listed: @listed }
}

pub fn Texts.union(self, other: Texts) -> Texts {
  claim every text: Text { result.allows(text) == (@allows(text) or other.allows(text)) }

  Texts {
    is_complement: @is_complement or other.is_complement,
    listed: common(@listed, not @is_complement, other.listed, not other.is_complement),
  }
}

pub fn Texts.intersection(self, other: Texts) -> Texts {
  claim every text: Text {
    result.allows(text) == (@allows(text) and other.allows(text))
  }

  Texts {
    is_complement: @is_complement and other.is_complement,
    listed: common(@listed, @is_complement, other.listed, other.is_complement),
  }
}

pub fn Texts.difference(self, other: Texts) -> Texts {
  claim every text: Text {
    result.allows(text) == (@allows(text) and not other.allows(text))
  }

  Texts {
    is_complement: @is_complement and not other.is_complement,
    listed: common(@listed, @is_complement, other.listed, not other.is_complement),
  }
}

// Returns what to list for the intersection of two sets, either of which may be a complement.
fn common(a: Set<Text>, is_not_a: Bool, b: Set<Text>, is_not_b: Bool) -> Set<Text> {
  match (is_not_a, is_not_b) {
    (false, false) => if a.size <= b.size { a.intersection(b) } else { b.intersection(a) }
    (false, true) => without(a, b)
    (true, false) => without(b, a)
    (true, true) => (copy a).union(b)
  }
}

// Copying a large set and removing a few texts is much faster than hashing all that are kept.
fn without(texts: Set<Text>, removed: Set<Text>) -> Set<Text> {
  if texts.size <= removed.size { return texts.difference(removed) }
  var left = copy texts
  for text in removed { left.swap_remove(text) }
  left
}
