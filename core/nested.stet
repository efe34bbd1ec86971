// Compares a clause with a union, without subtracting or intersecting the types nested in them.
//
// The difference of two parts' types can be exponentially large, and a counterexample only needs
// one value from it. So where both sides have shapes inside a part, this asks `example_outside` for
// that value. It never goes back on an answer, since asking about a part twice at each level would
// take time exponential in how deeply types are nested.

import ../typesets { Type, anything }
import ./clauses { Clause, in_any }
import ./depths
import ./lengths { Lengths }
import ./pins
import ./samples { Sample }
import ./shapes { Shape, is_list_of }
import ./unions
import ./values { Key, Value }

pub type Finding =
  | outside(Sample)
  | covered
  | undecided  // The path that was taken led nowhere, but another might.

pub spec fn Finding.is_true_of(self, clause: Clause, others: [Clause]) -> Bool {
  match self {
    :outside(sample) => clause.has(sample.value) and not in_any(others, sample.value)
    :covered => every value: Value {
      if clause.has(value) { in_any(others, value) }
    }
    :undecided => true
  }
}

// Returns a value of a list that none of the others has. It gets past each one that has the list's
// example in turn, and asks about that one's items just once.
pub fn list_outside(list: Clause, others: [Clause]) -> Sample? {
  decreases (max(list.depth(), depths.of_clauses(others)), 12, 1, others.size)
  claim if result is some(sample) {
    list.has(sample.value) and not in_any(others, sample.value)
  } else {
    every value: Value {
      if list.has(value) { in_any(others, value) }
    }
  }

  // Getting past an exception can leave just tuples.
  if list.base.outline is not :list(_) { return unions.example_outside([list], others) }
  if not others.any(other => other.allows_sample(list.example)) { return list.example }

  left = try list.without_shapes(plain_lists_near(list.base, others))
  at = others.find_where(other => other.allows_sample(left.example)) else return left.example
  var rest = copy others
  obstacle = rest.remove(at)
  prove every value: Value {
    in_any(others, value) == (obstacle.has(value) or in_any(rest, value))
  }

  // Tuples are compared part by part, and that settles their length.
  if obstacle.base.outline is :tuple(size) {
    prove list.base.has(left.example.value) and obstacle.base.has(left.example.value)
    if list.at_size(size) is some(tuple)
        and unions.example_outside([tuple], others) is some(sample) {
      return sample
    }

    return list_outside(try list.without_shapes([Shape.list(anything(), Lengths.only(size))]), rest)
  }

  pieces = list.without(obstacle)
  for count, piece in pieces {
    invariant every value: Value {
      if in_any(pieces[..count], value) { in_any(rest, value) }
    }

    if list_outside(piece, rest) is some(sample) { return sample }
  }

  none
}

// Returns the others that meet the list and can be taken from it as plain lists.
fn plain_lists_near(list: Shape, others: [Clause]) -> List<Shape> {
  claim every shape in result { shape.depth() <= depths.of_clauses(others) }
  claim every shape in result {
    every value: Value {
      if list.has(value) and shape.has(value) { in_any(others, value) }
    }
  }

  (item, _) = list.as_list() else return []
  plain = others.filter_map(other => as_plain_list(other, item))
  plain.filter(shape => not shape.is_plainly_apart_from(list))
}

// Returns a list's shape that has the same lists of this item as the clause does, if that's plain.
fn as_plain_list(clause: Clause, item: Type) -> Shape? {
  claim if result is some(list) {
    list.depth() <= clause.depth() and every value: Value {
      if is_list_of(item, Lengths {}, value) { list.has(value) == clause.has(value) }
    }
  }

  if not clause.exceptions.is_empty() { return none }
  if clause.base.outline is :list(_) { return clause.base }

  lengths = try clause.base.outline.lengths()
  if clause.base.plainly_takes_any(item) { Shape.list(anything(), lengths) } else { none }
}

// Does what `compare` does, once any lists have been written out as tuples of the clause's size.
pub fn compare_by_slots(clause: Clause, others: [Clause]) -> Finding {
  proved require not clause.base.is_list()
  decreases (max(clause.depth(), depths.of_clauses(others)), 11)
  claim result.is_true_of(clause, others)

  :tuple(size) = clause.base.outline else return compare(clause, others)
  if not others.any(other => other.base.outline is :list(_)) { return compare(clause, others) }

  var tuples = List<Clause>()
  for at, other in others {
    invariant every value: Value {
      if clause.base.outline.has(value) { in_any(tuples, value) == in_any(others[..at], value) }
    }

    if other.base.outline is not :list(lengths) {
      tuples.push(other)
    } else if lengths.allows(size) and other.at_size(size) is some(tuple) {
      tuples.push(tuple)
    }
  }

  compare(clause, tuples)
}

// Looks for a value of the clause that none of the others has.
// allow(deep-input): the types' size limits the depth, and README.md says to limit that.
fn compare(clause: Clause, others: [Clause]) -> Finding {
  proved require not clause.base.is_list()
  decreases (max(clause.depth(), depths.of_clauses(others)), 10, others.size)
  claim terminates
  claim result.is_true_of(clause, others)

  // A flat shape is cheap to subtract, since none of its ways out is nested.
  var flat = List<Shape>(), obstacles = List<Obstacle>()
  for at, other in others {
    invariant flat.size + obstacles.size <= at
    invariant every shape in flat { shape.depth() <= depths.of_clauses(others) }

    invariant every value: Value {
      if clause.has(value) {
        in_any(others[..at], value)
          == (is_blocked(obstacles, value) or any shape in flat { shape.has(value) })
      }
    }

    if clause.is_plainly_apart_from(other) { continue }
    obstacle = Obstacle.of(clause.base, other)
    if other.exceptions.is_empty() and obstacle.nested.is_empty() {
      flat.push(other.base)
    } else {
      obstacles.push(obstacle)
    }
  }

  if flat.is_empty() { return Search { clause, obstacles }.run() }

  // Subtracting these settles tags, which can leave fewer ways out of the rest.
  left = clause.without_shapes(flat) else return :covered
  compare(left, clauses_of(obstacles))
}

// One of the union's clauses, and the parts at which a value may get out of its base. `nested` has
// those of them where both sides have shapes.
type Obstacle { clause: Clause, ways_out: List<Key>, nested: List<Key> }

spec fn Obstacle.is_for(self, base: Shape) -> Bool {
  @ways_out.is_empty() or base.is_within_apart_from(@ways_out, @clause.base)
}

spec fn is_blocked(obstacles: [Obstacle], value: Value) -> Bool {
  any obstacle in obstacles { obstacle.clause.has(value) }
}

fn Obstacle.of(base: Shape, clause: Clause) -> Obstacle {
  proved require not base.is_list()
  claim identical(result.clause, clause) and result.is_for(base)

  ways_out = base.possible_ways_out(clause.base) else []
  nested = ways_out.filter(key => base.is_nested_at(key) and clause.base.is_nested_at(key))
  Obstacle { clause, ways_out, nested }
}

fn clauses_of(obstacles: [Obstacle]) -> List<Clause> {
  claim result.size == obstacles.size and depths.of_clauses(result) == depth_of(obstacles)
  claim every value: Value { in_any(result, value) == is_blocked(obstacles, value) }

  obstacles.map(obstacle => obstacle.clause)
}

spec fn depth_of(obstacles: [Obstacle]) -> Int {
  claim every obstacle in obstacles { obstacle.clause.depth() <= result }

  depths.of_clauses(obstacles.map(obstacle => obstacle.clause))
}

// A search for a value of the clause that no obstacle has.
type Search { clause: Clause, obstacles: List<Obstacle> }
  claim every obstacle in @obstacles { obstacle.is_for(@clause.base) }

spec fn Search.wants(self, value: Value) -> Bool {
  @clause.has(value) and not is_blocked(@obstacles, value)
}

spec fn Search.depth(self) -> Int { max(@clause.depth(), depth_of(@obstacles)) }

// Gets past each obstacle that has the current example, by a nested part if it can.
fn Search.run(self) -> Finding {
  decreases (@depth(), 9)
  claim if result is :outside(sample) { @wants(sample.value) }
  claim if result is :covered {
    every value: Value { not @wants(value) }
  }

  // The nested types may be hard to compare, and there's no need to if the other parts will do.
  widened = @obstacles.map(obstacle => obstacle.clause.widened_at(obstacle.nested))
  if unions.guess_outside(@clause, widened) is some(sample) { return :outside(sample) }

  var left = @clause, chosen = List<Key>(), has_guessed = false
  for _ in 0..@obstacles.size + 1 {
    invariant left.depth() <= @depth()
    invariant has_guessed or chosen.is_empty()
    invariant has_guessed or every value: Value {
      if @wants(value) { left.has(value) }
    }

    example = left.example
    at = @tightest_around(example) else {
      // The chosen parts aren't proved to keep the example in the clause.
      return if @clause.allows_sample(example) { :outside(example) } else { :undecided }
    }

    if @nested_way_out(at, chosen) is some((key, pin)) {
      left = left.with_part(key, pin) else break
      chosen.push(key)
      has_guessed = true
    } else {
      // The nested parts are no help, so it's as if the obstacle allowed anything there.
      pieces = left.without(widened[at])
      left = pieces.first() else return if has_guessed { :undecided } else { :covered }
      if pieces.size > 1 { has_guessed = true }
    }
  }

  :undecided
}

// Of the obstacles that have this value, finds the one with the fewest ways out.
fn Search.tightest_around(self, sample: Sample) -> Size? {
  claim if result is some(at) {
    at < @obstacles.size
  } else {
    not is_blocked(@obstacles, sample.value)
  }

  var best: Size? = none
  for at, obstacle in @obstacles {
    if best is some(it) and @obstacles[it].ways_out.size <= obstacle.ways_out.size { continue }
    if obstacle.clause.allows_sample(sample) { best = at }
  }

  best
}

// Returns a nested part that hasn't been chosen yet, and a pin for it that one obstacle rejects.
fn Search.nested_way_out(self, at: Size, chosen: [Key]) -> (Key, Type)? {
  require at < @obstacles.size
  decreases (@depth(), 8)
  claim if result is some((_, pin)) { pin.depth() < @depth() }
  claim if result is none and chosen.is_empty() {
    every key in @obstacles[at].nested { @stays_within(@obstacles[at].clause.base, key) }
  }

  obstacle = @obstacles[at]
  for key in obstacle.nested {
    if not chosen.has(key) and @part_outside(obstacle.clause.base, key) is some(part) {
      return (key, part)
    }
  }

  none
}

spec fn Search.stays_within(self, shape: Shape, key: Key) -> Bool {
  every value: Value {
    if @wants(value) {
      value.part(key) is none or shape.admits(key, value.part(key))
    }
  }
}

// Returns a pin for one part that the shape rejects. There's no second try, so it also has to get
// past each obstacle that has no other way out.
fn Search.part_outside(self, shape: Shape, key: Key) -> Type? {
  decreases (max(@depth(), shape.depth()), 7)
  claim if result is some(pin) { pin.depth() < max(@depth(), shape.depth()) }
  claim if result is none { @stays_within(shape, key) }

  var avoided = shape.slot(key).values
  for obstacle in @obstacles {
    invariant avoided.depth() < max(@depth(), shape.depth())
    invariant every value: Value {
      if @wants(value) and value.part(key) is some(part) and avoided.has(part) {
        shape.admits(key, part)
      }
    }

    if obstacle.clause.exceptions.is_empty() and obstacle.ways_out is [only] and only == key {
      proof @clause.base.one_part_decides(key, obstacle.clause.base)
      avoided = avoided.union_sharing_memo(obstacle.clause.base.slot(key).values)
    }
  }

  allowed = @clause.base.slot(key).values
  pins.around(try allowed.sample_outside(avoided), max(allowed.known_depth, avoided.known_depth))
}
