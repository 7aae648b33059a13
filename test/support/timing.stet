// Times the scripts' work.

// Returns the work's result, and how long it took.
pub fn measure<T: Owned, E>(work: fn() -> T fails E) -> (T, Duration) fails E {
  start = Clock.monotonic()
  answer = work()
  (answer, Clock.monotonic() - start)
}

// Returns the work's result, and prints how long it took. It panics if that's over the limit.
pub fn timed<T: Owned, E>(title: Str, work: fn() -> T fails E, limit: Duration? = none) -> T
    fails E {
  (answer, elapsed) = measure(work)
  Console.print("{title}: {elapsed}")
  if limit is some(longest) and elapsed > longest { panic("that should take well under {longest}") }
  answer
}
