// How the scripts in this folder check answers and times.

pub fn check(actual: Int, expected: Int) {
  if actual != expected { panic("expected {expected}, but got {actual}") }
}

pub fn time_of<E>(work: fn() fails E) -> Duration fails E {
  start = Clock.monotonic()
  work()
  Clock.monotonic() - start
}

// Prints how long some work takes.
pub fn timed<E>(label: Str, work: fn() fails E) fails E {
  Console.print("{"{time_of(work).ms()}".pad_start(6)} ms  {label}")
}

pub fn within_limit<E>(label: Str, limit: Duration, work: fn() fails E) fails E {
  if time_of(() => timed(label, work)) > limit { panic("it should take under {limit} to {label}") }
}
