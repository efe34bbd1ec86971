// Remembers what one public call has worked out so far.
//
// An operation often asks about the same two parts more than once, as when a search meets a second
// exception. Working each answer out again would take time exponential in how deeply types are
// nested. So a public call starts with `with Memo = Answers {}`, and the operations, which all call
// one another, share those answers. Where a public one has a `_sharing_memo` twin, they call that.
//
// Other code may call the public operations, and so start a new Memo for each. The loops in
// gathering.stet, items.stet and `mixes.possible_items` do, as does `Glossary.name_for`. No
// operation calls back into them, so the work that they repeat doesn't multiply with each level. In
// return, one pass's answers, and the types that those hold, are freed before the next.

import ../typesets { Type }
import ./clauses { Clause, in_any }
import ./depths
import ./fingerprints { Fingerprint, are_copies }
import ./joins { with_lists_joined }
import ./samples { Sample }
import ./simplify { simplified }
import ./values { Value }

pub port Memo {
  recall(question: Question) -> Answer?
  keep(question: Question, take answer: Answer)
  question_count() -> Int
}

pub type Topic = pair(Operation) | simplification

// What can be asked about a pair of types.
pub type Operation = intersection | comparison

// Other types can have the same fingerprint, so each answer says which ones it's about.
pub data Question { topic: Topic, about: Fingerprint }

pub type Answer = pair(PairAnswer) | simplification(Simplification)

pub type PairAnswer { operation: Operation, a: Type, b: Type, outcome: Outcome }
  claim @outcome.is_right_for(@operation, @a, @b)

pub type Outcome = common(Type) | outside(Sample?)

pub spec fn Outcome.is_right_for(self, operation: Operation, a: Type, b: Type) -> Bool {
  match self {
    :common(common) => operation is :intersection
      and common.depth() <= max(a.depth(), b.depth())
      and every value: Value { common.has(value) == (a.has(value) and b.has(value)) }
    :outside(outside) => operation is :comparison and settles(outside, a, b)
  }
}

// Either it's a value that's in a and not in b, or there isn't one.
pub spec fn settles(outside: Sample?, a: Type, b: Type) -> Bool {
  if outside is some(sample) {
    a.has(sample.value) and not b.has(sample.value)
  } else {
    every value: Value {
      if a.has(value) { b.has(value) }
    }
  }
}

pub type Simplification { allowed: Type, clauses: List<Clause> }
  claim depths.of_clauses(@clauses) <= @allowed.depth()
  claim every value: Value {
    in_any(@clauses, value) == in_any(@allowed.members.clauses, value)
  }

pub data Answers {
  recent: Map<Question, Answer> = Map(),
  older: Map<Question, Answer> = Map(),
  asked: Int = 0,
}

// A long search forgets its oldest answers, this many at a time, so that it doesn't fill the
// memory.
const answers_per_batch = 50_000

pub Answers is Memo {
  fn recall(edit self, question: Question) -> Answer? {
    claim terminates

    @asked = @asked.saturating_add(1)
    @recent.get(question) else @older.get(question)
  }

  fn keep(edit self, question: Question, take answer: Answer) {
    claim terminates

    if @recent.size >= answers_per_batch { @older = replace(edit @recent, Map()) }
    @recent[question] = answer
  }

  fn question_count(self) -> Int { @asked }
}

pub fn intersection(a: Type, b: Type) -> Type {
  decreases (max(a.depth(), b.depth()), 13, 4)
  claim result.depth() <= max(a.depth(), b.depth())
  claim every value: Value { result.has(value) == (a.has(value) and b.has(value)) }

  :common(common) = look_up(:intersection, a, b) else never
  common
}

pub fn sample_outside(a: Type, b: Type) -> Sample? {
  decreases (max(a.depth(), b.depth()), 15, 4)
  claim settles(result, a, b)

  :outside(outside) = look_up(:comparison, a, b) else never
  outside
}

// See depths.stet.
spec fn Operation.layer(self) -> Int {
  if self is :intersection { 13 } else { 15 }
}

// Using an answer means comparing its types in full. For an easy question about a huge type, that's
// slower than starting again, so each question that it saves only pays for this many steps.
const steps_per_question = 5_000

// Recalls the outcome, or else works it out and keeps it if that was costly.
fn look_up(operation: Operation, a: Type, b: Type) -> Outcome {
  decreases (max(a.depth(), b.depth()), operation.layer(), 3)
  claim result.is_right_for(operation, a, b)

  question = Question.of(operation, a, b) else return work_out(operation, a, b)
  if Memo.recall(question) is :pair(known)
      and known.operation == operation
      and are_copies(a, known.a)
      and are_copies(b, known.b) {
    return known.outcome
  }

  start = Memo.question_count()
  outcome = work_out(operation, a, b)
  if start.saturating_add(question.about.steps / steps_per_question) < Memo.question_count() {
    Memo.keep(question, :pair(PairAnswer { operation, a, b, outcome }))
  }

  outcome
}

fn work_out(operation: Operation, a: Type, b: Type) -> Outcome {
  decreases (max(a.depth(), b.depth()), operation.layer(), 2)
  claim result.is_right_for(operation, a, b)

  match operation {
    :intersection => :common(a.work_out_intersection(b))
    :comparison => :outside(a.work_out_sample_outside(b))
  }
}

// Returns none if either type has no shapes, since then their parts never meet.
fn Question.of(operation: Operation, a: Type, b: Type) -> Question? {
  if not (a.has_shapes() and b.has_shapes()) { return none }
  about = fingerprints.of_type(a).followed_by(fingerprints.of_type(b))
  Question { topic: :pair(operation), about }
}

// Returns a type's clauses as they're printed. Unlike an answer about a pair, they're always kept.
pub fn simplified_clauses(allowed: Type) -> List<Clause> {
  claim depths.of_clauses(result) <= allowed.depth()
  claim every value: Value {
    in_any(result, value) == in_any(allowed.members.clauses, value)
  }

  if not allowed.has_shapes() { return [] }
  question = Question { topic: :simplification, about: fingerprints.of_type(allowed) }
  if Memo.recall(question) is :simplification(known) and are_copies(allowed, known.allowed) {
    return known.clauses
  }

  clauses = simplified(with_lists_joined(allowed.members.clauses))
  Memo.keep(question, :simplification(Simplification { allowed, clauses }))
  clauses
}
