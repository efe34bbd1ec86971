// Runs, times and reports the cases of the timing programs.
//
// A case is one call of `check` or `check_growth` in a program's `main`, and that call gives its
// limit. Add it to the program for its subject:
//
//     test/scale.stet            large unions, records and tuples
//     test/list_scale.stet       lists
//     test/name_scale.stet       descriptions with names
//     bench/nesting_scale.stet   unions that are nested 50 deep
//     bench/rule_scale.stet      printing a record less many rules
//     bench/variant_scale.stet   printing what's left of many tagged records
//
// `stet test --scripts` runs those in test/ side by side, and test/bench.sh runs those in bench/ on
// an optimized build, which is two or three times as fast. Time a new case in that way, and give it
// about five times as long, or a second if that's more.
//
// To run only some cases, give the program the starts of their names as arguments.

import typesets { Type }

// Panics if the case gives a wrong answer, or takes longer than its limit.
pub fn check<E>(name: Str, limit: Duration, is_right: fn() -> Bool fails E) fails E {
  elapsed = measure(name, is_right) else return
  if elapsed > limit { panic("{name} was too slow: its limit is {limit}") }
}

// Times a case that another's limit goes by. Returns none if it wasn't asked for.
pub fn measure<E>(name: Str, is_right: fn() -> Bool fails E) -> Duration? fails E {
  if not is_wanted(name) { return none }
  elapsed = time_of(name, is_right)
  Log.line("{name}: {elapsed.ms()} ms")
  elapsed
}

// Other scripts run at the same time, so one try can be unlucky.
const most_tries = 3

// Panics if the time to print a type grows faster than the square of its size, or if its
// description lacks the word. Building it isn't timed.
pub fn check_growth<E>(name: Str, size: Size, word: Str, of_size: fn(Size) -> Type fails E)
    fails E {
  if not is_wanted(name) { return }
  for _ in 0..most_tries {
    few = time_to_print(name, of_size(size), word)
    many = time_to_print(name, of_size(4 * size), word)
    Log.line("{name}: {few.ms()} ms, then {many.ms()} ms")

    // Four times the size should take 16 times as long. Cubic time would take 64.
    if many < few * 30 + 50ms { return }
  }

  panic("{name} grows faster than the square of its size")
}

fn time_to_print(name: Str, printed: Type, word: Str) -> Duration {
  time_of(name, () => "{printed}".contains(word))
}

fn time_of<E>(name: Str, is_right: fn() -> Bool fails E) -> Duration fails E {
  start = Clock.monotonic()
  if not is_right() { panic("{name} gave a wrong answer") }
  Clock.monotonic() - start
}

fn is_wanted(name: Str) -> Bool {
  starts = Env.args()
  starts.is_empty() or starts.any(start => name.starts_with(start))
}
