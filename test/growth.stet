// No call should take far longer than making the crosswalk did. The weights here are areas, so
// nearly every category has a denominator of its own, and sums of restated figures grow long.

import crosswalk { Crosswalk, Figure, Figures, Fraction, Link }
import random

const size = 100_000
const stride = 38_197  // It shares no factor with `size`.

// As `stet test` builds this, the slowest call takes about 20 times as long. With a running sum it
// takes over 100.
const max_ratio = 60

// Adding a restated table to itself takes less time than restating it did. Passing each figure to
// `add` takes about 100 times as long.
const max_ratio_to_apply = 5

data Mismatch { what: Text }
data TooSlow { calls: List<Text> }
data Trial { total: Fraction, limit: Duration, slow_calls: List<Text> = [] }

// `call` has to give the grand total, and in time.
fn Trial.check(edit self, what: Str, call: fn() -> Fraction fails crosswalk.Problem) {
  start = Clock.monotonic()
  if call() != @total { fail Mismatch { what } }
  @check_time(what, start, @limit)
}

fn Trial.check_time(edit self, what: Str, start: MonotonicTime, limit: Duration) {
  took = Clock.monotonic() - start
  Console.print("{what}: {took.ms()} ms, of {limit.ms()} allowed")
  if took > limit { @slow_calls.push(what) }
}

// Each category gives a part to one whose code is far away, and they're all in one group.
fn ring(edit rng: random.Rng) -> Crosswalk {
  var links = List<Link>()
  for code in 0..size {
    for target in [code, (code + stride) % size] {
      links.push(Link("{code}", "{target}", Fraction(1 + rng.below(100_000_000))))
    }
  }

  Crosswalk.normalized("old", "new", links)
}

fn Trial.check_doubling(edit self, figures: Figures, limit: Duration) {
  start = Clock.monotonic()
  doubled = figures.plus(figures)
  @check_time("adding tables", start, limit)

  two = Fraction(2)
  expected = figures.mapped().map(figure => Figure { ..figure, value: figure.value.mul(two) })
  if doubled.mapped() != expected or doubled.total() != figures.total().mul(two) {
    fail Mismatch { what: "adding tables" }
  }
}

// Finding what a small table lacks mustn't take a search of the whole crosswalk.
fn Trial.check_small_tables(edit self, walk: Crosswalk, limit: Duration) {
  start = Clock.monotonic()
  for code in 0..1000 {
    restated = walk.apply(Figures.of("old", [("{code}", 1)]))
    if restated.mapped().count(figure => figure.is_partial) != 2 {
      fail Mismatch { what: "restating one figure" }
    }
  }

  @check_time("restating one figure, 1,000 times", start, limit)
}

fn main() {
  var rng = random.new(1), before = Figures("old")
  for code in 0..size { before.add("{code}", Fraction(1 + rng.below(8000))) }

  start = Clock.monotonic()
  walk = ring(edit rng)
  var trial = Trial { total: before.total(), limit: (Clock.monotonic() - start) * max_ratio }

  applying = Clock.monotonic()
  after = walk.apply(before)
  limit = (Clock.monotonic() - applying) * max_ratio_to_apply
  trial.check_doubling(after, limit)
  trial.check_small_tables(walk, limit)

  country = Crosswalk("new", "country", walk.targets().map(target => Link(target, "all")))
  empty = Crosswalk("old", "new", [])

  trial.check("applying", () => walk.apply(before).total())
  trial.check("rounding", () => after.rounded().total())
  trial.check("going back", () => walk.reversed(before).apply(after).total())
  trial.check("totaling a large group", () => walk.compare(before, after).groups[0].after)
  trial.check("totaling what's left out", () => empty.compare(before, after).left_out_after.total())
  trial.check("merging by a chain", () => walk.chain(country).apply(before).mapped()[0].value)
  trial.check("merging what was restated", () => country.apply(after).mapped()[0].value)
  if not trial.slow_calls.is_empty() { fail TooSlow { calls: trial.slow_calls } }
}
