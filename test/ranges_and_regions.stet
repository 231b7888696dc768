// Ranges and regions on 100,000 categories: their answers, and their time beside restating's.

import crosswalk { Crosswalk, Figures, Fraction, Link, Range }
import random
import ./helpers/checks { check, in_time, timed }
import ./helpers/overlaps { area, giver_to, ring }

const size = 100_000
const region_size = 10

// As `stet test` builds this, the ring's ranges take about 4 times as long as restating by it, and
// all of its small regions together about 6 times.
const max_ratio_for_ranges = 8
const max_ratio_for_regions = 20

// These take half as long as that restating, unless each of them searches the row.
const max_ratio_for_long_row = 4

const max_tries = 3

fn holds_value(range: Range?, value: Fraction) -> Bool {
  range is some(known) and known.low.compare(value) < 0 and value.compare(known.high) < 0
}

// Every figure is split, so each value is strictly inside its range.
fn check_ranges(walk: Crosswalk, given: Figures, limit: Duration) {
  in_time("ranges", limit, max_tries, () => { _ = walk.ranges(given, Fraction(2)) })
  for ranged in walk.ranges(given, Fraction(2)).mapped() {
    check("a result is inside its range", holds_value(ranged.range, ranged.figure.value))
  }
}

fn check_regions(walk: Crosswalk, given: Figures, limit: Duration) {
  in_time("small regions", limit, max_tries, () => {
    for first in 0..size by region_size {
      region = walk.region(given, List.filled_by(region_size, at => "{first + at}"), Fraction(2))
      check("a region is inside its range", holds_value(region.range, region.value))
    }
  })

  (names, total) = (walk.targets(), given.total())
  in_time("the region of every category", limit, max_tries, () => {
    whole = walk.region(given, names, Fraction(2))
    check(
      "the whole has no doubt",
      whole.value == total and whole.range == Range { low: total, high: total },
    )
  })
}

fn main() {
  var rng = random.new(1), census = Figures("old")
  counts = List.filled_by(size, _ => rng.below(8001))
  for code, count in counts { census.add("{code}", Fraction(count)) }
  walk = Crosswalk.normalized("old", "new", ring(size, edit rng))
  (restated, restating) = timed(() => walk.apply(census))

  ranges = walk.ranges(census)
  check("ranges have the restated figures", ranges.figures == restated)
  rounded = ranges.rounded()
  for code, count in counts {
    expected = Range { low: Fraction(0), high: Fraction(count + counts[giver_to(code, size)]) }

    check(
      "a result may get both of its old counts, or neither",
      ranges.get("{code}")?.range == expected,
    )
    check("a range that's round already stays so", rounded.get("{code}")?.range == expected)
  }

  check_ranges(walk, census, restating * max_ratio_for_ranges)
  check_regions(walk, census, restating * max_ratio_for_regions)

  // One old category leads everywhere, as it does going back from a whole country.
  country = Crosswalk.normalized(
    "old",
    "new",
    List.filled_by(size, code => Link("all", "{code}", area(edit rng))),
  )
  people = Figures.of("old", [("all", 400_000_000)])
  check_ranges(country, people, restating * max_ratio_for_long_row)
  check_regions(country, people, restating * max_ratio_for_long_row)
}
