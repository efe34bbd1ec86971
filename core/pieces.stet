// Cuts a clause into plain pieces, so that it can print as what's left and not as what was taken
// away. It makes the same choices as search.stet, but follows both sides of each.

import ./choices { Weights }
import ./clauses { Clause, in_any }
import ./depths
import ./search { Branch, Choice, Draft }
import ./sizes { shape_count }
import ./sketches { Sketch }
import ./values { Value }
import ./ways_out

// Lists what's left in place of what was taken away, unless that takes more shapes.
pub fn shortest_form(clause: Clause) -> List<Clause> {
  claim depths.of_clauses(result) <= clause.depth()
  claim every value: Value { in_any(result, value) == clause.has(value) }

  if clause.exceptions.is_empty() { return [clause] }
  listed = pieces_of(clause) else return [clause]
  if shape_count(listed) <= shape_count([clause]) { listed } else { [clause] }
}

// Cuts the clause into pieces that need no exceptions, apart from closed records that are taken
// from open ones. Returns none if they grow much longer than the clause, or if it's a list.
fn pieces_of(clause: Clause) -> List<Clause>? {
  claim if result is some(pieces) { depths.of_clauses(pieces) <= clause.depth() }
  claim if result is some(pieces) {
    every value: Value { in_any(pieces, value) == clause.has(value) }
  }

  if clause.base.outline is :list(_) { return none }
  var pile = Pile.for_pieces_of(clause)
  whole = Branch { base: clause.base, exceptions: clause.exceptions }
  if add_pieces(whole, Weights.of(clause.exceptions), edit pile) { pile.finish() } else { none }
}

// allow(deep-input): it branches as Draft.search does.
fn add_pieces(branch: Branch, weights: Weights, edit pile: Pile) -> Bool {
  proved require not branch.base.is_list()
  decreases ways_out.count(branch.base, branch.exceptions)
  claim terminates
  claim pile.depth() <= max((old pile).depth(), branch.depth())
  claim if result {
    every value: Value {
      pile.has(value) == ((old pile).has(value) or branch.has(value))
    }
  }

  // One side of a choice can be empty, and there's no use in cutting that up.
  if branch.base.example() is none { return true }
  draft = Draft.of(branch.base, branch.exceptions, weights, branch.met) else return true
  if draft.candidate is not none {
    Choice { first, second, .. } = draft.choice(weights) else return true
    return add_pieces(first, weights, edit pile) and add_pieces(second, weights, edit pile)
  }

  pile.add(Clause.of(draft.base, draft.exceptions) else return true)
}

// Collects and merges the pieces. They're only printed if they're no longer than the clause, so it
// gives up once there are too many, or they're too large.
type Pile {
  merged: List<Clause> = [],
  summaries: List<Summary> = [],
  waiting: List<Clause> = [],
  count: Int = 0,
  most_pieces: Int,
  most_shapes: Int,
}
  claim @summaries.size == @merged.size

// What's kept of each merged piece, so that adding another needn't look through its parts.
type Summary { sketch: Sketch, shape_count: Int }

spec fn Pile.has(self, value: Value) -> Bool { in_any(@merged, value) or in_any(@waiting, value) }

spec fn Pile.depth(self) -> Int { max(depths.of_clauses(@merged), depths.of_clauses(@waiting)) }

// Pieces often merge, so it's worth finding a few times as much as could be accepted.
fn Pile.for_pieces_of(clause: Clause) -> Pile {
  claim result.depth() == 0 and every value: Value { not result.has(value) }

  Pile {
    most_pieces: 4 * (1 + clause.exceptions.size),
    most_shapes: shape_count([clause]).saturating_mul(4),
  }
}

// Merging the first few pieces shows whether they're far too large. The rest wait until it's known
// that there aren't too many, since merging compares every pair.
const most_merged_at_once = 32

// Returns false if it's time to give up.
fn Pile.add(edit self, piece: Clause) -> Bool {
  claim @depth() <= max((old self).depth(), piece.depth())
  claim if result {
    every value: Value { @has(value) == ((old self).has(value) or piece.has(value)) }
  }

  if @count >= @most_pieces { return false }
  @count += 1
  @waiting.push(piece)
  @count > most_merged_at_once or @merge_waiting()
}

// Returns all of the pieces, merged, or none if they're too large.
fn Pile.finish(edit self) -> List<Clause>? {
  claim if result is some(pieces) { depths.of_clauses(pieces) <= (old self).depth() }
  claim if result is some(pieces) {
    every value: Value { in_any(pieces, value) == (old self).has(value) }
  }

  if @merge_waiting() { @merged } else { none }
}

fn Pile.merge_waiting(edit self) -> Bool {
  claim @depth() <= (old self).depth()
  claim if result {
    every value: Value { in_any(@merged, value) == (old self).has(value) }
  }

  claim @waiting.is_empty()

  pieces = replace(edit @waiting, [])
  for piece in pieces {
    @merge(piece)
    var total = 0
    for summary in @summaries { total = total.saturating_add(summary.shape_count) }
    if total > @most_shapes { return false }
  }

  true
}

// Pieces share no value, so unlike in `unions.add`, none can cover another.
// allow(deep-input): each level merges two pieces, as in `unions.add`.
fn Pile.merge(edit self, piece: Clause) {
  decreases @merged.size
  claim depths.of_clauses(@merged) <= max(depths.of_clauses(old @merged), piece.depth())
  claim every value: Value {
    in_any(@merged, value) == (in_any(old @merged, value) or piece.has(value))
  }

  sketch = Sketch.of(piece.base)
  for at in 0..@merged.size {
    if @summaries[at].sketch.may_merge_with(sketch)
        and @merged[at].merged_with(piece) is some(both) {
      _ = @merged.remove(at)
      _ = @summaries.remove(at)
      return @merge(both)
    }
  }

  @summaries.push(Summary { sketch, shape_count: shape_count([piece]) })
  @merged.push(piece)
}
