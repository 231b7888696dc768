// Going back from large districts makes long fractions, and no call on them may take much longer
// than that did. The countries here are drawn, so that no call can depend on one layout of
// districts or one order of tracts.

import crosswalk { Crosswalk, Figure, Figures, Fraction, GroupTotals, Link, RangedFigure }
import random
import ./helpers/checks { check }
import ./helpers/country { Country }
import ./helpers/overlaps { area }

const size = 20_000
const counties = 10
const draws = 3

// A state's districts lie in a ring, and some tracts overlap two that are neighbors. Each state is
// a comparable group. Some totals are negative, as net amounts can be.
fn drawn_country(states: Int, edit rng: random.Rng) -> Country {
  per_state = (20 + rng.below(20)) / states
  splits = states * per_state * (100 + rng.below(100))
  var overlaps = List<Link>(), base = Figures("tracts"), totals = Figures("districts")
  for tract in 0..size {
    (state, district) = (rng.below(states), rng.below(per_state))
    overlaps.push(Link("{tract}", "{state}/{district}", area(edit rng)))
    if rng.below(size) < splits {
      overlaps.push(Link("{tract}", "{state}/{(district + 1) % per_state}", area(edit rng)))
    }

    base.add("{tract}", Fraction(1 + rng.below(8000)))
  }

  for state in 0..states {
    for district in 0..per_state {
      totals.add("{state}/{district}", Fraction(rng.below(10_000_000) - 2_000_000))
    }
  }

  rng.shuffle(edit overlaps)
  Country(overlaps, base, totals)
}

// The calls that put amounts in order of size.
fn check_ranking(country: Country, tracts: Figures) {
  for unit in [Fraction(1), Fraction(1, 100), Fraction(1_000_000_000)] {
    rounded = country.in_time("rounding to {unit}", () => tracts.rounded(unit))
    for figure in rounded.mapped() {
      check("a tract moves by under a unit", is_near(figure, tracts, unit))
    }
  }

  ranges = country.back.ranges(country.totals)
  rounded = country.in_time("rounding ranges", () => ranges.rounded())
  check("rounded ranges keep the total", rounded.figures.total() == country.totals.total())
}

fn is_near(figure: Figure, exact: Figures, unit: Fraction) -> Bool {
  exact.get(figure.category) is some(own)
    and figure.value.sub(unit).compare(own.value) < 0
    and figure.value.add(unit).compare(own.value) > 0
}

// The calls that add up many amounts.
fn check_totals(country: Country, tracts: Figures) {
  Country { walk, back, totals, .. } = country
  groups = country.in_time("comparing", () => walk.compare(tracts, totals)).groups
  check("each state keeps its total", groups.all(group => group.before == group.after))

  empty = Crosswalk("tracts", "districts", [])
  left_out = country.in_time("leaving out", () => empty.compare(tracts, totals)).left_out_before
  check("everything is left out", left_out.total() == totals.total())

  for GroupTotals { group, after, .. } in groups {
    region = country.in_time("a state's region", () => back.region(totals, group.sources))
    check("a region has its state's total", region.value == after)
  }
}

// The calls that carry many amounts to one place. The next step splits some tracts again.
fn check_carrying(country: Country, tracts: Figures, edit rng: random.Rng) {
  Country { walk, back, totals, .. } = country
  var overlaps = List<Link>()
  for tract in 0..size {
    county = rng.below(counties)
    overlaps.push(Link("{tract}", "{county}", area(edit rng)))
    if rng.below(10) == 0 {
      overlaps.push(Link("{tract}", "{county + 1}", area(edit rng)))
    }
  }

  next = Crosswalk.normalized("tracts", "counties", overlaps)
  _ = country.in_time("chaining onward", () => back.chain(next))

  round_trip = country.in_time("chaining a round trip", () => back.chain(walk))
  again = country.in_time("restating the tracts", () => walk.apply(tracts))
  check("a chain equals its steps", round_trip.apply(totals) == again)
}

// The calls that work out ranges from long shares. A tract in two districts has two long pieces to
// add at each end of its range, as it has for its value, so each district is taken alone here.
fn check_doubt(country: Country) {
  Country { back, totals, .. } = country
  for factor in [Fraction(1), Fraction(3, 2), Fraction(1_000_003, 1000)] {
    tables = country.in_time("ranges with a factor of {factor}", () => {
      totals.mapped().map(total => back.ranges(alone(total), factor))
    })

    for ranges in tables {
      check("each tract is in its range", ranges.mapped().all(ranged => is_in_range(ranged)))
    }
  }

  names = copy back.targets()[..size / 10]
  _ = country.in_time(
    "small regions",
    () => names.map(name => back.region(totals, [name], Fraction(2))),
  )
}

fn alone(total: Figure) -> Figures {
  var figures = Figures("districts")
  figures.add(total.category, total.value)
  figures
}

fn is_in_range(ranged: RangedFigure) -> Bool {
  ranged.range is some(range)
    and range.low.compare(ranged.figure.value) <= 0
    and range.high.compare(ranged.figure.value) >= 0
}

fn main() {
  var rng = random.new(1)
  for states in 1..=draws {
    country = drawn_country(states, edit rng)
    tracts = country.back.apply(country.totals)
    check_ranking(country, tracts)
    check_totals(country, tracts)
    check_carrying(country, tracts, edit rng)
    check_doubt(country)
  }
}
