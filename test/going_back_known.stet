// Known answers for going back from large districts to tracts, and the time that each takes.

import crosswalk { Fraction }
import ./helpers/checks { check }
import ./helpers/country { Country, has_counts }

fn check_few_splits() {
  country = Country.regular(tracts: 100_000, districts: 50, split_every: 19)
  tracts = country.back.apply(country.totals)
  total = Fraction(500_001_225)

  rounded = country.in_time("rounding", () => tracts.rounded())
  check("the rounded tracts", has_counts(rounded, [
    ("0", 1119),
    ("1", 1121),
    ("2", 1123),
    ("3", 1124),
    ("99999", 3341),
  ]))
  check("the rounded total", rounded.total() == total and rounded.rounding_difference().is_zero())

  country.check_comparing(tracts)
  country.check_chain("4493060.1744")

  ranges = country.in_time("ranges", () => country.back.ranges(country.totals, Fraction(2)))
  check(
    "the first tract's range",
    ranges.get("0")?.range is some(range)
      and range.low.to_fixed(4) == "559.6621"
      and range.high.to_fixed(4) == "2238.3347",
  )
}

// Its fractions are as long as with 100,000 tracts in 50 districts.
fn check_many_splits() {
  country = Country.regular(tracts: 10_000, districts: 5, split_every: 3)
  tracts = country.back.apply(country.totals)

  rounded = country.in_time("rounding, with many splits", () => tracts.rounded())
  check("the rounded tracts", has_counts(rounded, [
    ("0", 1282),
    ("1", 1284),
    ("2", 1285),
    ("3", 1286),
  ]))
  check(
    "the rounded total",
    rounded.total() == Fraction(50_000_010) and rounded.rounding_difference().is_zero(),
  )

  country.check_chain("5127055.5701")
}

fn main() {
  check_few_splits()
  check_many_splits()
}
