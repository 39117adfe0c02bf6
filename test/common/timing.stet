// How the scripts in test/ tell that a call is too slow. `judge` does it for them all, and only the
// limit differs. For a new check, take the first of these that fits:
//
// - To try a call on many drawn floors, add their shape to growth.stet. Its limit is an allowance
//   for each item that the call is given or answers with.
// - To try one floor whose answer you know, add a scenario to large.stet, and time it by `within`.
//   If there's an ordinary call of the same size, allow a multiple of its `time_of`, which suits
//   any machine.
// - Otherwise allow `ample`, on a floor so large that work by its square would take far longer.

pub const ample = 5s

pub data TooSlow { job: Text, took: Duration, allowed: Duration }

pub fn judge(job: Str, took: Duration, allowed: Duration) fails TooSlow {
  Console.print("{job}: {took.ms()} ms, of {allowed.ms()} ms allowed")
  if took > allowed { fail TooSlow { job, took, allowed } }
}

// Returns the work's answer, unless it took too long.
pub fn within<T, E>(allowed: Duration, job: Str, work: fn() -> T fails E) -> T fails E | TooSlow {
  start = Clock.monotonic()
  answer = work()
  judge(job, Clock.monotonic() - start, allowed)
  answer
}

pub fn time_of<E>(work: fn() fails E) -> Duration fails E {
  start = Clock.monotonic()
  work()
  Clock.monotonic() - start
}
