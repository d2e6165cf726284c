// How the scripts in test/ check an answer and a time. Each script sets its own limit.

pub data WrongAnswer { check: Text }
pub data TooSlow { check: Text, limit: Duration }

pub fn confirm(check: Str, is_right: Bool) {
  if not is_right { fail WrongAnswer { check } }
}

// The limit is for all the steps together. It's checked after each one, since slow code might take
// hours to finish them.
pub fn confirm_steps(check: Str, limit: Duration, count: Int, is_right: fn(Int) -> Bool) {
  start = Clock.monotonic()
  for step in 0..count {
    confirm(check, is_right(step))
    if Clock.monotonic() - start > limit {
      fail TooSlow { check: "{check}, after {step + 1} of {count} steps", limit }
    }
  }

  Console.print("{check}: {Clock.monotonic() - start}")
}

// Returns what the work made, so that checking it doesn't count against the limit.
pub fn timed<T: Owned>(check: Str, limit: Duration, work: fn() -> T) -> T {
  start = Clock.monotonic()
  made = work()
  took = Clock.monotonic() - start
  Console.print("{check}: {took}")
  if took > limit { fail TooSlow { check, limit } }
  made
}
