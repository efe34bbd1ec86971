// What's left of a list once some shapes are taken away from it.
//
// The work goes by runs of lengths, and never one length at a time. Within a run the same
// exceptions apply, so only the mix of items matters. A tuple does care where its items stand, so
// its length is a run of its own, where the list is written out as a tuple.

import ../typesets { Type }
import ./clauses { Clause, depth_of, is_left }
import ./depths
import ./integers { Integers }
import ./lengths { Lengths }
import ./mixes { Pick, are_from, are_within_depth, is_mix }
import ./samples { Sample }
import ./shapes { Shape, is_list_of }
import ./values { Value }

// Moves the list's limits past the lengths that its exceptions plainly take away. Returns none if
// that's all of them.
pub fn trimmed(list: Shape, exceptions: [Shape]) -> Shape? {
  proved require list.is_list()
  claim if result is some(shorter) { shorter.is_list() and shorter.depth() <= list.depth() }
  claim every value: Value {
    is_left(list, exceptions, value)
      == (result is some(shorter) and is_left(shorter, exceptions, value))
  }

  (item, lengths) = list.as_list() else never
  var left = Integers.between(lengths.low, lengths.high)
  for exception in exceptions {
    invariant every length: Int {
      if left.has(length) { lengths.has(length) }
    }

    invariant every value: Value {
      if is_left(list, exceptions, value) { value is :tuple(parts) and left.has(parts.size) }
    }

    if exception.outline.lengths() is some(taken) and exception.plainly_takes_any(item) {
      left = left.difference(Integers.between(taken.low, taken.high))
    }
  }

  (first, last) = (try left.ranges.first(), try left.ranges.last())
  prove left.has(first.low) and left.has(last.high)
  Shape.list(item, try Lengths.between(first.low, last.high))
}

// Lengths that all have the same exceptions. `needs` has an item that gets past each list among
// them.
pub data Run { lengths: Lengths, needs: List<Pick>, has_tuples: Bool }

pub spec fn passes(exceptions: [Shape], value: Value) -> Bool {
  every exception in exceptions { not exception.has(value) }
}

pub spec fn Run.is_for(self, item: Type, exceptions: [Shape]) -> Bool {
  are_from(item, @needs)
    and are_within_depth(@needs, depths.of_shapes(exceptions) - 1)
    and (not @has_tuples or @lengths.low == @lengths.high)
    and every value: Value {
      if is_list_of(item, @lengths, value) and value is :tuple(parts) {
        if passes(exceptions, value) {
          is_mix(item, @needs, parts)
        } else {
          @has_tuples or not is_mix(item, @needs, parts)
        }
      }
    }
}

// Returns the runs from the shortest up, apart from any that a single list takes away.
pub fn runs(item: Type, lengths: Lengths, exceptions: [Shape]) -> List<Run> {
  decreases (max(item.depth() + 1, depths.of_shapes(exceptions)), 1)
  claim every run in result {
    run.is_for(item, exceptions) and run.lengths.is_within(lengths)
  }

  claim every value: Value {
    if is_list_of(item, lengths, value) and passes(exceptions, value) {
      any run in result { is_list_of(item, run.lengths, value) }
    }
  }

  // Asking about an item twice at each level would take time exponential in how deeply lists nest.
  picks = picks_for(item, exceptions)

  var found = List<Run>(), low = Int(lengths.low)
  while low <= lengths.high {
    decreases lengths.high + 1 - low

    next = first_run(Lengths { low, high: lengths.high }, exceptions)
    if Run.of(next, exceptions, picks, proof_only(item)) is some(run) { found.push(run) }
    low = next.high + 1
  }

  found
}

spec fn is_pick_for(pick: Pick?, item: Type, exception: Shape) -> Bool {
  exception.item is not some(avoided) or mixes.is_answer(pick, item, avoided.value)
}

fn picks_for(item: Type, exceptions: [Shape]) -> List<Pick?> {
  decreases (max(item.depth() + 1, depths.of_shapes(exceptions)), 0)
  claim result.size == exceptions.size
  claim every at, pick in result { is_pick_for(pick, item, exceptions[at]) }

  var picks = List<Pick?>()
  for exception in exceptions {
    picks.push(if exception.item is some(avoided) { Pick.of(item, avoided.value) } else { none })
  }

  picks
}

spec fn has_all_or_none(exception: Shape, lengths: Lengths) -> Bool {
  match exception.outline {
    :tuple(size) => lengths.low == lengths.high or not lengths.has(size)
    :list(own) => lengths.is_within(own) or own.high < lengths.low or lengths.high < own.low
    :open_record | :closed_record => true
  }
}

// Stops where an exception starts or ends.
fn first_run(lengths: Lengths, exceptions: [Shape]) -> Lengths {
  claim result.low == lengths.low and result.high <= lengths.high
  claim every exception in exceptions { has_all_or_none(exception, result) }

  var run = lengths
  for exception in exceptions {
    other = exception.outline.lengths() else continue
    end = if run.low < other.low { other.low - 1 } else { other.high }
    if run.allows(end) { run = Lengths { low: run.low, high: end } }
  }

  run
}

fn Run.of(lengths: Lengths, exceptions: [Shape], picks: [Pick?], item: ProofOnly<Type>) -> Run? {
  require picks.size == exceptions.size
  spec is_prepared = every at, exception in exceptions {
    has_all_or_none(exception, lengths) and is_pick_for(picks[at], item, exception)
  }

  claim if is_prepared {
    if result is some(run) {
      run.lengths == lengths and run.is_for(item, exceptions)
    } else {
      every value: Value {
        not (is_list_of(item, lengths, value) and passes(exceptions, value))
      }
    }
  }

  var needs = List<Pick>(), has_tuples = false
  for at, exception in exceptions {
    invariant if is_prepared {
      are_from(item, needs) and are_within_depth(needs, depths.of_shapes(exceptions) - 1)
    }

    invariant if is_prepared and has_tuples { lengths.low == lengths.high }
    invariant every value: Value {
      if is_prepared and is_list_of(item, lengths, value) and value is :tuple(parts) {
        if passes(exceptions[..at], value) {
          is_mix(item, needs, parts)
        } else {
          has_tuples or not is_mix(item, needs, parts)
        }
      }
    }

    proof exception.allows_by_part()
    match exception.outline {
      :list(other) if other.allows(lengths.low) => needs.push(try picks[at])
      :tuple(size) if size == lengths.low => has_tuples = true
      else => {}
    }
  }

  Run { lengths, needs, has_tuples }
}

// With just one exception, and that a list, the example is as short as any.
pub fn example(list: Shape, exceptions: [Shape]) -> Sample? {
  proved require list.is_list()
  decreases (depth_of(list, exceptions), 3, 1)
  claim if result is some(sample) {
    is_left(list, exceptions, sample.value)
  } else {
    every value: Value { not is_left(list, exceptions, value) }
  }

  simplest = try list.example()
  if not exceptions.any(exception => exception.allows_sample(simplest)) { return simplest }

  // A search of tuples subtracts the items' types, so it's the last resort.
  (item, lengths) = list.as_list() else never
  all_runs = runs(item, lengths, exceptions)
  var tuples = List<Shape>()
  for at, run in all_runs {
    invariant every tuple in tuples {
      not tuple.is_list() and tuple.depth() <= list.depth() and every value: Value {
        if tuple.has(value) { list.has(value) }
      }
    }

    invariant every done in all_runs[..at] {
      every value: Value {
        if is_list_of(item, done.lengths, value) and passes(exceptions, value) {
          any tuple in tuples { tuple.has(value) }
        }
      }
    }

    sample = run.example(item) else continue
    if not (run.has_tuples and exceptions.any(other => other.allows_sample(sample))) {
      return sample
    }

    tuples.push(list.at_size(run.lengths.low))
  }

  for at, tuple in tuples {
    invariant every done in tuples[..at] {
      every value: Value { not is_left(done, exceptions, value) }
    }

    if Clause.of(tuple, exceptions) is some(left) { return left.example }
  }

  none
}

// Returns a value that gets past the run's lists, though it may not get past its tuples.
fn Run.example(self, item: Type) -> Sample? {
  proved require are_from(item, @needs)
  decreases (max(item.depth(), mixes.depth_of(@needs)), 20)
  claim if result is some(sample) {
    is_list_of(item, @lengths, sample.value)
      and sample.value is :tuple(parts)
      and is_mix(item, @needs, parts)
  } else {
    every value: Value {
      not (is_list_of(item, @lengths, value)
        and value is :tuple(parts)
        and is_mix(item, @needs, parts))
    }
  }

  var items = try mixes.find(item, [], @needs, room: @lengths.high)
  size = max(items.size, @lengths.low)
  if items.size < size { items.push(try item.sample()) }
  Sample.tuple(items, size)
}
