// What's left of a list once some shapes are taken away from it.
//
// The work goes by runs of lengths, and never one length at a time. Within a run the same
// exceptions apply, so only the mix of items matters. A tuple does care where its items stand, so
// its length is a run of its own, where the list is written out as a tuple.

import ../typesets { Type }
import ./clauses { Clause, depth_of, is_left }
import ./integers { Integers }
import ./lengths { Lengths }
import ./mixes { Pick, is_mix }
import ./samples { Sample }
import ./shapes { Shape }
import ./values { Value, too_many_items }

// Moves the list's limits past the lengths that its exceptions plainly take away. Returns none if
// that's all of them.
pub fn trimmed(list: Shape, exceptions: [Shape]) -> Shape? {
  proved require list.is_list()
  claim if result is some(shorter) { shorter.is_list() and shorter.depth() <= list.depth() }
  claim every value: Value {
    is_left(list, exceptions, value)
      == (result is some(shorter) and is_left(shorter, exceptions, value))
  }

  (item, lengths) = list.as_list() else never
  var left = Integers.between(lengths.low, lengths.high)
  for exception in exceptions {
    if exception.outline.lengths() is some(taken) and exception.plainly_takes_any(item) {
      left = left.difference(Integers.between(taken.low, taken.high))
    }
  }

  (first, last) = (try left.ranges.first(), try left.ranges.last())
  Shape.list(item, try Lengths.between(first.low, last.high))
}

// Lengths that all have the same exceptions. `needs` has an item that gets past each list among
// them.
pub data Run { lengths: Lengths, needs: List<Pick>, has_tuples: Bool }

// Returns the runs from the shortest up, apart from any that a single list takes away.
pub fn runs(list: Shape, exceptions: [Shape]) -> List<Run> {
  proved require list.is_list()

  // Asking about an item twice at each level would take time exponential in how deeply lists nest.
  (item, lengths) = list.as_list() else never
  picks = exceptions.map(exception => Pick.of(item, (try exception.item).value))

  var found = List<Run>(), rest = lengths
  loop {
    run = first_run(rest, exceptions)
    if Run.of(run, exceptions, picks) is some(it) { found.push(it) }
    rest = Lengths.between(run.high + 1, rest.high) else return found
  }
}

// Stops where an exception starts or ends.
fn first_run(lengths: Lengths, exceptions: [Shape]) -> Lengths {
  var high = lengths.high
  for exception in exceptions {
    other = exception.outline.lengths() else continue
    if lengths.low < other.low { high = min(high, other.low - 1) }
    if lengths.low <= other.high { high = min(high, other.high) }
  }

  Lengths { low: lengths.low, high }
}

fn Run.of(lengths: Lengths, exceptions: [Shape], picks: [Pick?]) -> Run? {
  var needs = List<Pick>(), has_tuples = false
  for at, exception in exceptions {
    match exception.outline {
      :list(other) if other.has(lengths.low) => needs.push(try picks[at])
      :tuple(size) if size == lengths.low => has_tuples = true
      else => {}
    }
  }

  Run { lengths, needs, has_tuples }
}

// With just one exception, and that a list, the example is as short as any.
pub fn example(list: Shape, exceptions: [Shape]) -> Sample? {
  proved require list.is_list()
  decreases (depth_of(list, exceptions), 3, 1)
  claim if result is some(sample) {
    is_left(list, exceptions, sample.value)
  } else {
    every value: Value { not is_left(list, exceptions, value) }
  }

  simplest = try list.example()
  if not exceptions.any(exception => exception.allows_sample(simplest)) { return simplest }

  // A search of tuples subtracts the items' types, so it's the last resort.
  (item, _) = list.as_list() else never
  var tuples = List<Shape>()
  for run in runs(list, exceptions) {
    sample = run.example(item) else continue
    if not (run.has_tuples and exceptions.any(other => other.allows_sample(sample))) {
      return sample
    }

    tuples.push(list.at_size(run.lengths.low))
  }

  for tuple in tuples {
    if Clause.of(tuple, exceptions) is some(left) { return left.example }
  }

  none
}

// Returns a value that gets past the run's lists, though it may not get past its tuples.
fn Run.example(self, item: Type) -> Sample? {
  var items = try mixes.find(item, [], @needs, room: @lengths.high)
  size = max(items.size, @lengths.low)
  if items.size < size { items.push(try item.sample()) }
  Sample.tuple(items, size)
}
