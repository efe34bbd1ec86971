// Whether a shape allows a value or a sample, and the simplest one that it does.

part of shapes

pub fn Shape.allows(self, value: Value) -> Bool {
  decreases (@depth(), 0)
  claim result == @has(value)

  if @as_list() is some((item, lengths)) {
    :tuple(parts) = value else return false
    return lengths.allows(parts.size) and parts.all(part => item.allows(part))
  }

  has_outline = match (@outline, value) {
    (:tuple(size), :tuple(items)) => items.size == size
    (:open_record, :record(_)) => true
    (:closed_record, :record(fields)) => fields.all((name, _) => @slots.has(:name(name)))
    else => false
  }

  if not has_outline { return false }
  for key, slot in @slots.value {
    if not slot.allows(value.part(key)) { return false }
  }

  true
}

pub fn Shape.allows_sample(self, sample: Sample) -> Bool {
  decreases (@depth(), 0, 2)
  claim result == @has(sample.value)

  (item, lengths) = @as_list() else return @allows_apart_from(none, sample)
  :tuple(parts, size) = sample.form else return false
  lengths.allows(size) and parts.all(part => item.allows_sample(part))
}

// Comparing a part of fewer steps than this costs little more than testing a sample against it.
const large_part_steps = 200

// A test to make before comparing parts in order. It passes over the first large one, which is
// tested when its turn comes. Otherwise a deep type would be tested again at every level.
pub fn Shape.may_allow(self, sample: Sample) -> Bool {
  for key, slot in @slots.value {
    if slot.values.members_fingerprint.steps >= large_part_steps {
      return @allows_apart_from(key, sample)
    }
  }

  @allows_sample(sample)
}

// Whether the shape allows all of a sample but one part, which it may or may not allow.
pub fn Shape.allows_apart_from(self, ignored: Key?, sample: Sample) -> Bool {
  decreases (@depth(), 0, 1)
  claim result
    == (@outline.has(sample.value)
      and every key: Key { ignored == key or @admits(key, sample.value.part(key)) })

  has_outline = match (@outline, sample.form) {
    (:tuple(size), :tuple(_, length)) => length == size
    (:list(lengths), :tuple(_, length)) =>
      lengths.allows(length) and @allows_items_apart_from(ignored, sample, length)
    (:open_record, :record(_)) => true
    (:closed_record, :record(fields)) =>
      fields.all((name, _) => @slots.has(:name(name)) or ignored == Key.name(name))
    else => false
  }

  if not has_outline { return false }
  for key, slot in @slots.value {
    invariant every done: Key {
      if @slots.has(done) and not _rest.has(done) {
        ignored == done or @admits(done, sample.value.part(done))
      }
    }

    if ignored != key and not slot.allows_sample(sample.part(key)) { return false }
  }

  true
}

fn Shape.allows_items_apart_from(self, ignored: Key?, sample: Sample, count: Size) -> Bool {
  decreases (@depth(), 0, 0)
  claim result == every at in 0..count {
    ignored == Key.position(at) or @admits(:position(at), sample.value.part(:position(at)))
  }

  for at in 0..count {
    key = Key.position(at)
    if ignored != key and not @slot(key).allows_sample(sample.part(key)) { return false }
  }

  true
}

// Returns a value with as few fields or items as the shape allows, or none if it's empty.
pub fn Shape.example(self) -> Sample? {
  claim if result is some(sample) {
    @has(sample.value)
  } else {
    every value: Value { not @has(value) }
  }

  if @as_list() is some((item, lengths)) {
    return Sample.tuple(if lengths.low == 0 { [] } else { [try item.sample()] }, lengths.low)
  }

  if @outline is :tuple(size) {
    var items = List<Sample>()
    for at in 0..size {
      invariant items.size == at
        and every done, item in items { @admits(:position(done), item.value) }

      items.push(try @slots.value[:position(at)].values.sample())
    }

    return Sample.tuple(items, size)
  }

  var fields = Map<Text, Sample>()
  for key, slot in @slots.value {
    invariant every name, part in fields {
      @slots.get(:name(name)) is some(it) and it.values.has(part.value)
    }

    invariant every done, it in @slots.value {
      if done is :name(name) and not _rest.has(done) { it.is_optional or fields.has(name) }
    }

    if key is :name(name) and not slot.is_optional { fields[name] = try slot.values.sample() }
  }

  Sample.record(fields)
}
