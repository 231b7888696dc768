// What the scripts share that take district totals back to tracts, with areas as the weights. Each
// share and each restated tract is then a fraction with thousands of digits.

import crosswalk { Crosswalk, Figures, Fraction, Link }
import ./checks { check, timed }

// Going back handles each long fraction a few times, and so should any of these calls. As
// `stet test` builds this, the slowest take about 7 times as long.
const max_ratio = 15
const max_tries = 3

pub data Country {
  walk: Crosswalk,  // From tracts to districts.
  back: Crosswalk,  // From districts to tracts.
  totals: Figures,  // For the districts.
  limit: Duration,  // For any call on this country.
}

pub fn Country.new(overlaps: [Link], base: Figures, take totals: Figures) -> Country {
  walk = Crosswalk.normalized(base.scheme, totals.scheme, overlaps)
  (back, reversing) = timed(() => walk.reversed(base))
  Country { walk, back, totals, limit: reversing * max_ratio }
}

// The districts take tracts in turn, and one tract in `split_every` overlaps the next district too.
pub fn Country.regular(tracts: Int, districts: Int, split_every: Int) -> Country {
  var overlaps = List<Link>(), base = Figures("tracts"), totals = Figures("districts")
  for n in 0..tracts {
    overlaps.push(Link("{n}", "{n % districts}", Fraction(10_000_000 + n * n % 9_999_991)))
    if n % split_every == 0 {
      overlaps.push(Link("{n}", "{(n + 1) % districts}", Fraction(1_000_000 + n)))
    }

    base.add("{n}", Fraction(1000 + n % 7001))
  }

  for district in 0..districts { totals.add("{district}", Fraction(10_000_000 + district)) }
  Country(overlaps, base, totals)
}

// Returns what `call` does, if it doesn't take far longer than making `back` did.
pub fn Country.in_time<T: Owned>(self, what: Str, call: fn() -> T fails crosswalk.Problem) -> T {
  checks.in_time(what, @limit, max_tries, call)
}

pub fn has_counts(figures: Figures, counts: [(Str, Int)]) -> Bool {
  counts.all(((name, count)) => figures.get(name)?.value == Fraction(count))
}

pub fn Country.check_comparing(self, tracts: Figures) {
  total = @totals.total()
  groups = @in_time("comparing", () => @walk.compare(tracts, @totals)).groups
  check(
    "the one group",
    groups.size == 1 and groups[0].before == total and groups[0].after == total,
  )
}

// The next step sends all of tract n to the new district n div 2,000.
pub fn Country.check_chain(self, first_district: Str) {
  links = List.filled_by(@walk.sources().size, n => Link("{n}", "{n / 2000}"))
  next = Crosswalk("tracts", "new districts", links)
  chained = @in_time("chaining", () => @back.chain(next))
  check(
    "the first new district",
    chained.apply(@totals).get("0") is some(figure)
      and figure.is_estimated
      and figure.value.to_fixed(4) == first_district,
  )
}
