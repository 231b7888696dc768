// No call should take far longer than making the crosswalk did. The weights here are areas, so
// nearly every category has a denominator of its own, and sums of restated figures grow long.

import crosswalk { Crosswalk, Figures, Fraction, Link }
import random

const size = 100_000
const stride = 38_197  // It shares no factor with `size`.

// The slowest call takes about 5 times as long, and one that adds to a running sum over 100.
const max_ratio = 25

data Mismatch { what: Text }
data TooSlow { what: Text, took: Duration, limit: Duration }

fn check(what: Str, limit: Duration, holds: fn() -> Bool fails crosswalk.Problem) {
  start = Clock.monotonic()
  if not holds() { fail Mismatch { what } }
  took = Clock.monotonic() - start
  if took > limit { fail TooSlow { what, took, limit } }
}

// Each category gives a part to one whose code is far away, and they're all in one group.
fn ring(edit rng: random.Rng) -> Crosswalk {
  var links = List<Link>()
  for code in 0..size {
    for target in [code, (code + stride) % size] {
      links.push(Link("{code}", "{target}", Fraction(1 + rng.below(100_000_000))))
    }
  }

  Crosswalk.normalized("old", "new", links)
}

fn main() {
  var rng = random.new(1), before = Figures("old")
  for code in 0..size { before.add("{code}", Fraction(1 + rng.below(8000))) }

  start = Clock.monotonic()
  walk = ring(edit rng)
  limit = (Clock.monotonic() - start) * max_ratio

  after = walk.apply(before)
  check("totaling a large group", limit, () => {
    walk.compare(before, after).groups[0].after == before.total()
  })
}
