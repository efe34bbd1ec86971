// Remembers what one public call has worked out so far.
//
// An operation often asks about the same two parts more than once, as when a search meets a second
// exception. Working each answer out again would take time exponential in how deeply types are
// nested. So a public call starts with `with Memo = Answers {}`. The code that recurses below it
// shares those, by calling the `_sharing_memo` versions of the public operations.

import ../typesets { Type }
import ./clauses { Clause, in_any }
import ./depths
import ./fingerprints { Fingerprint, are_copies }
import ./joins { with_lists_joined }
import ./samples { Sample }
import ./simplify { simplified }
import ./values { Value }

pub port Memo {
  recall(question: Question) -> Answer?
  keep(question: Question, take answer: Answer)
  question_count() -> Int
}

pub type Topic = intersection | comparison | simplification

// Other types can have the same fingerprint, so each answer says which ones it's about.
pub data Question { topic: Topic, about: Fingerprint }

pub type Answer =
  | intersection(Intersection)
  | comparison(Comparison)
  | simplification(Simplification)

pub type Intersection { a: Type, b: Type, common: Type }
  claim @common.depth() <= max(@a.depth(), @b.depth())
  claim every value: Value { @common.has(value) == (@a.has(value) and @b.has(value)) }

pub type Comparison { a: Type, b: Type, outside: Sample? }
  claim settles(@outside, @a, @b)

// Either it's a value that's in a and not in b, or there isn't one.
pub spec fn settles(outside: Sample?, a: Type, b: Type) -> Bool {
  if outside is some(sample) {
    a.has(sample.value) and not b.has(sample.value)
  } else {
    every value: Value {
      if a.has(value) { b.has(value) }
    }
  }
}

pub type Simplification { allowed: Type, clauses: List<Clause> }
  claim depths.of_clauses(@clauses) <= @allowed.depth()
  claim every value: Value {
    in_any(@clauses, value) == in_any(@allowed.members.clauses, value)
  }

pub data Answers {
  recent: Map<Question, Answer> = Map(),
  older: Map<Question, Answer> = Map(),
  asked: Int = 0,
}

// A long search forgets its oldest answers, this many at a time, so that it doesn't fill the
// memory.
const answers_per_batch = 50_000

pub Answers is Memo {
  fn recall(edit self, question: Question) -> Answer? {
    claim terminates

    @asked = @asked.saturating_add(1)
    @recent.get(question) else @older.get(question)
  }

  fn keep(edit self, question: Question, take answer: Answer) {
    claim terminates

    if @recent.size >= answers_per_batch { @older = replace(edit @recent, Map()) }
    @recent[question] = answer
  }

  fn question_count(self) -> Int { @asked }
}

pub fn intersection(a: Type, b: Type) -> Type {
  decreases (max(a.depth(), b.depth()), 13, 2)
  claim result.depth() <= max(a.depth(), b.depth())
  claim every value: Value { result.has(value) == (a.has(value) and b.has(value)) }

  question = Question.of(:intersection, a, b) else return a.work_out_intersection(b)
  if Memo.recall(question) is :intersection(known)
      and are_copies(a, known.a)
      and are_copies(b, known.b) {
    return known.common
  }

  start = Memo.question_count()
  common = a.work_out_intersection(b)
  keep_if_costly(question, :intersection(Intersection { a, b, common }), start)
  common
}

pub fn sample_outside(a: Type, b: Type) -> Sample? {
  decreases (max(a.depth(), b.depth()), 15, 2)
  claim settles(result, a, b)

  question = Question.of(:comparison, a, b) else return a.work_out_sample_outside(b)
  if Memo.recall(question) is :comparison(known)
      and are_copies(a, known.a)
      and are_copies(b, known.b) {
    return known.outside
  }

  start = Memo.question_count()
  outside = a.work_out_sample_outside(b)
  keep_if_costly(question, :comparison(Comparison { a, b, outside }), start)
  outside
}

// Returns a type's clauses as they're printed.
pub fn simplified_clauses(allowed: Type) -> List<Clause> {
  claim depths.of_clauses(result) <= allowed.depth()
  claim every value: Value {
    in_any(result, value) == in_any(allowed.members.clauses, value)
  }

  if allowed.members.clauses.is_empty() { return [] }
  question = Question { topic: :simplification, about: fingerprints.of_type(allowed) }
  if Memo.recall(question) is :simplification(known) and are_copies(allowed, known.allowed) {
    return known.clauses
  }

  clauses = simplified(with_lists_joined(allowed.members.clauses))
  Memo.keep(question, :simplification(Simplification { allowed, clauses }))
  clauses
}

// Returns none if either type has no shapes, since then their parts never meet.
fn Question.of(topic: Topic, a: Type, b: Type) -> Question? {
  if a.members.clauses.is_empty() or b.members.clauses.is_empty() { return none }
  Question { topic, about: fingerprints.of_type(a).followed_by(fingerprints.of_type(b)) }
}

// Using an answer means comparing its types in full. For an easy question about a huge type, that's
// slower than starting again, so each question that it saves only pays for this many steps.
const steps_per_question = 5_000

fn keep_if_costly(question: Question, take answer: Answer, start: Int) {
  if start.saturating_add(question.about.size / steps_per_question) < Memo.question_count() {
    Memo.keep(question, answer)
  }
}
