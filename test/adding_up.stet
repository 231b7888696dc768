// Calls that add up many amounts shouldn't take far longer than making the crosswalk did. The
// weights here are areas, so sums of restated figures grow long.

import crosswalk { Crosswalk, Figure, Figures, Fraction, Link }
import random
import ./helpers/checks { check, in_time, timed }
import ./helpers/overlaps { ring }

const size = 100_000

// As `stet test` builds this, the slowest call takes about 20 times as long. With a running sum it
// takes over 100.
const max_ratio = 60

// Adding a restated table to itself takes less time than restating it did. Passing each figure to
// `add` takes about 100 times as long.
const max_ratio_to_apply = 5

const max_tries = 1

data Trial { total: Fraction, limit: Duration }

// `call` has to give the grand total, and in time.
fn Trial.check(self, what: Str, call: fn() -> Fraction fails crosswalk.Problem) {
  in_time(what, @limit, max_tries, () => check(what, call() == @total))
}

fn check_doubling(figures: Figures, limit: Duration) {
  doubled = in_time("adding tables", limit, max_tries, () => figures.plus(figures))
  two = Fraction(2)
  expected = figures.mapped().map(figure => Figure { ..figure, value: figure.value.mul(two) })
  check(
    "adding tables",
    doubled.mapped() == expected and doubled.total() == figures.total().mul(two),
  )
}

// Finding what a small table lacks mustn't take a search of the whole crosswalk.
fn check_small_tables(walk: Crosswalk, limit: Duration) {
  in_time("restating one figure, 1,000 times", limit, max_tries, () => {
    for code in 0..1000 {
      restated = walk.apply(Figures.of("old", [("{code}", 1)]))
      check("restating one figure", restated.mapped().count(figure => figure.is_partial) == 2)
    }
  })
}

fn main() {
  var rng = random.new(1), before = Figures("old")
  for code in 0..size { before.add("{code}", Fraction(1 + rng.below(8000))) }

  (walk, making) = timed(() => Crosswalk.normalized("old", "new", ring(size, edit rng)))
  (after, applying) = timed(() => walk.apply(before))
  check_doubling(after, applying * max_ratio_to_apply)
  check_small_tables(walk, applying * max_ratio_to_apply)

  country = Crosswalk("new", "country", walk.targets().map(target => Link(target, "all")))
  empty = Crosswalk("old", "new", [])

  trial = Trial { total: before.total(), limit: making * max_ratio }
  trial.check("applying", () => walk.apply(before).total())
  trial.check("rounding", () => after.rounded().total())
  trial.check("going back", () => walk.reversed(before).apply(after).total())
  trial.check("totaling a large group", () => walk.compare(before, after).groups[0].after)
  trial.check("totaling what's left out", () => empty.compare(before, after).left_out_after.total())
  trial.check("merging by a chain", () => walk.chain(country).apply(before).mapped()[0].value)
  trial.check("merging what was restated", () => country.apply(after).mapped()[0].value)
}
