// As test/going_back_known.stet, with 100,000 tracts of which a third are split. It takes half a
// minute and a few gigabytes: `stet build slow/going_back_largest.stet -o tmp/back && tmp/back`.

import /test/helpers/checks { check }
import /test/helpers/country { Country, has_counts }

// These answers were also worked out separately, with Python's exact fractions.
fn main() {
  country = Country.regular(tracts: 100_000, districts: 50, split_every: 3)
  tracts = country.back.apply(country.totals)

  rounded = country.in_time("rounding", () => tracts.rounded())
  check("the rounded tracts", has_counts(rounded, [("0", 1120), ("1", 1121)]))
  country.check_comparing(tracts)
  country.check_chain("4493059.3107")
}
