// How the scripts check an answer, and the time that a call takes.

import crosswalk { Problem }

pub data Mismatch { what: Text }
pub data TooSlow { what: Text }

pub fn check(what: Str, holds: Bool) {
  if not holds { fail Mismatch { what } }
}

// Returns what `call` does, and how long it took.
pub fn timed<T: Owned, E>(call: fn() -> T fails E) -> (T, Duration) fails E {
  start = Clock.monotonic()
  result = call()
  (result, Clock.monotonic() - start)
}

// Returns what `call` does, if it keeps within the limit in one of its tries.
pub fn in_time<T: Owned>(
  what: Str,
  limit: Duration,
  tries: Int,
  call: fn() -> T fails Mismatch | Problem,
) -> T {
  retried(tries, () => {
    (result, took) = timed(call)
    Console.print("{what}: {took.ms()} ms, of {limit.ms()} allowed")
    if took > limit { fail TooSlow { what } }
    result
  })
}

// Other work on the machine can slow any one try. A wrong answer isn't tried again.
pub fn retried<T: Owned>(tries: Int, attempt: fn() -> T fails TooSlow | Mismatch | Problem) -> T {
  for _ in 1..tries {
    result = attempt() catch TooSlow(_) { continue }
    return result
  }

  attempt()
}
