// The search for a tuple or a record that's in a base and gets past all of its exceptions.
//
// It tries the base's simplest value. If an exception has that, it cuts one part of the base into
// what the exception allows there and what it doesn't, and searches each side. choices.stet picks
// the part, and ways_out.stet shows that this ends. lists.stet does the same job for a list.

import ./choices { Candidate, Weights }
import ./clauses { are_among, depth_of, is_left }
import ./samples { Sample }
import ./shapes { Fork, Shape }
import ./values { Key, Value }
import ./ways_out

// A clause of tuples or records that may be empty. Each exception that could be dropped or folded
// into the base has been.
pub type Draft {
  pub readonly base: Shape,
  pub readonly exceptions: List<Shape>,
  pub readonly candidate: Candidate?,
}
  claim not @base.is_list()
  claim if @candidate is some(it) {
    it.exception < @exceptions.size
      and @base.is_within_apart_from(it.keys, @exceptions[it.exception])
  } else {
    every exception in @exceptions {
      @base.outline is :open_record and exception.outline is :closed_record
    }
  }

pub spec fn Draft.has(self, value: Value) -> Bool { is_left(@base, @exceptions, value) }

pub spec fn Draft.depth(self) -> Int { depth_of(@base, @exceptions) }

// Returns none if it's plain without a search that nothing is left.
pub fn Draft.of(
  shape: Shape,
  exceptions: [Shape],
  weights: Weights,
  met: Met = :unknown,
) -> Draft? {
  proved require not shape.is_list()
  decreases (depth_of(shape, exceptions), 1, exceptions.size)
  claim if result is some(draft) { draft.depth() <= depth_of(shape, exceptions) }
  claim every value: Value {
    is_left(shape, exceptions, value) == (result is some(draft) and draft.has(value))
  }

  claim if result is some(draft) { draft.exceptions.size <= exceptions.size }
  claim if result is some(draft) {
    draft.base.narrows(shape) and are_among(draft.exceptions, exceptions)
  }

  claim if result is some(draft) {
    ways_out.count(draft.base, draft.exceptions) <= ways_out.count(shape, exceptions)
  }

  var base = shape, kept = List<Shape>(), best: Candidate? = none, has_narrowed = false
  for at, exception in exceptions {
    invariant base.narrows(shape) and kept.size + Int(has_narrowed) <= at
    invariant depth_of(base, kept) <= depth_of(shape, exceptions)
    invariant ways_out.count(shape, kept) <= ways_out.count(shape, exceptions[..at])
    invariant has_narrowed
      or if best is some(it) {
        it.exception < kept.size and base.is_within_apart_from(it.keys, kept[it.exception])
      } else {
        every other in kept {
          base.outline is :open_record and other.outline is :closed_record
        }
      }

    if not met.has(at, exception) and exception.is_plainly_apart_from(base) { continue }
    match base.take_away(exception) {
      :everything => {}
      :nothing => return none
      :narrower => has_narrowed = true
      :forked(keys) => {
        cost = weights.cost(keys)
        if best is not some(it) or cost < it.cost {
          best = Candidate { exception: kept.size, keys, cost }
        }

        kept.push(exception)
      }
      :extra_fields => kept.push(exception)
    }
  }

  proof ways_out.narrowing_adds_none(base, shape, kept)

  // A narrower base may settle exceptions that were passed over earlier.
  if has_narrowed { return Draft.of(base, kept, weights) }
  Draft { base, exceptions: kept, candidate: best }
}

// The exceptions that are known to meet a base. Testing one again can mean looking through a large
// union, and doing that for each of them after every step would take cubic time.
pub type Met =
  | unknown
  | first(Size)    // This many came with the base.
  | missing(Fork)  // Those that miss the fork's inside, which is all that the base has lost.

fn Met.has(self, at: Size, exception: Shape) -> Bool {
  match self {
    :unknown => false
    :first(count) => at < count
    :missing(fork) => exception.slot(fork.key).is_plainly_apart_from(fork.inside)
  }
}

// Leaves out the exceptions that are plainly apart from the base.
pub fn meeting(base: Shape, exceptions: [Shape], met: Met) -> List<Shape> {
  claim result.size <= exceptions.size and are_among(result, exceptions)
  claim every value: Value {
    is_left(base, result, value) == is_left(base, exceptions, value)
  }

  var kept = List<Shape>()
  for at, exception in exceptions {
    if met.has(at, exception) or not exception.is_plainly_apart_from(base) { kept.push(exception) }
  }

  kept
}

// One side of a choice.
pub data Branch { base: Shape, exceptions: List<Shape>, met: Met = :unknown }

pub spec fn Branch.has(self, value: Value) -> Bool { is_left(@base, @exceptions, value) }

pub spec fn Branch.depth(self) -> Int { depth_of(@base, @exceptions) }

pub spec fn Branch.is_smaller_than(self, draft: Draft) -> Bool {
  ways_out.count(@base, @exceptions) < ways_out.count(draft.base, draft.exceptions)
}

// Both sides of a choice at one part. The first is the one that can end sooner: going inside uses
// up the ways out, and going outside uses up the exceptions.
pub data Choice { key: Key, first: Branch, second: Branch }

// Returns none if there's no candidate, or if it turns out to leave nothing. This subtracts a
// part's type, so it waits until an example has failed.
pub fn Draft.choice(self, weights: Weights) -> Choice? {
  decreases (@depth(), 1, 0)
  claim if result is some(it) { max(it.first.depth(), it.second.depth()) <= @depth() }
  claim if result is some(it) {
    it.first.is_smaller_than(self) and it.second.is_smaller_than(self)
  }

  claim if result is some(it) { not (it.first.base.is_list() or it.second.base.is_list()) }
  claim result is none or @candidate is not none
  claim if @candidate is not none {
    every value: Value {
      @has(value) == (result is some(it) and (it.first.has(value) or it.second.has(value)))
    }
  }

  Candidate { exception, keys, .. } = try @candidate
  fork = try @base.first_fork(weights.heaviest_first(keys), @exceptions[exception])
  key = fork.key
  inside = Branch { base: @base.with_slot(key, fork.inside), exceptions: @exceptions }
  prove every value: Value {
    inside.base.has(value) == (@base.has(value) and fork.inside.has(value.part(key)))
  }

  var outside = Branch {
    base: @base.with_slot(key, fork.outside),
    exceptions: @exceptions,
    met: :missing(fork),
  }

  _ = outside.exceptions.remove(exception)
  prove every value: Value {
    outside.base.has(value) == (@base.has(value) and not inside.base.has(value))
  }

  proof {
    ways_out.branching_leaves_fewer(inside.base, @base, @exceptions, exception, key)
    ways_out.branching_leaves_fewer(outside.base, @base, @exceptions, exception, key)
  }

  if keys.size < @exceptions.size {
    Choice { key, first: inside, second: outside }
  } else {
    Choice { key, first: outside, second: inside }
  }
}

pub fn Draft.search(self, edit weights: Weights) -> Sample? {
  decreases (@depth(), 2, ways_out.count(@base, @exceptions))
  claim if result is some(sample) {
    @has(sample.value)
  } else {
    every value: Value { not @has(value) }
  }

  simplest = try @base.example()
  if not @exceptions.any(exception => exception.allows_sample(simplest)) { return simplest }
  if @candidate is none { return with_field(simplest, @base.unused_name(@exceptions)) }
  Choice { key, first, second } = try @choice(weights)
  for branch in [first, second] {
    draft = Draft.of(branch.base, branch.exceptions, weights, branch.met) else continue
    if draft.search(edit weights) is some(sample) { return sample }
  }

  weights.count_dead_end(key)
  none
}

fn with_field(record: Sample, name: Str) -> Sample {
  proved require record.value is :record(_)
  claim result.value is :record(_) and every key: Key {
    identical(
      result.value.part(key),
      if key == :name(name) { some(:null) } else { record.value.part(key) },
    )
  }

  :record(known) = record.form else never
  var fields = copy known.value
  fields[name] = Sample.scalar(:null)
  Sample.record(fields)
}
