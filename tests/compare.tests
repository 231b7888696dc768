import crosswalk { Crosswalk, Figures, Fraction, Link, Problem }
import ./model { Draw, Entry, Grid }

fn wards() -> Crosswalk {
  Crosswalk("2010", "2020", [
    Link("Hill", "North"),
    Link("Mill", "North", Fraction(1, 3)),
    Link("Mill", "South", Fraction(2, 3)),
    Link("Moor", "West", Fraction(3, 4)),
  ])
}

test "two counts are compared by group, and the rest is shown" {
  before = Figures.of("2010", [("Hill", 10), ("Mill", 20), ("Moor", 4), ("Isle", 1)])
  after = Figures.of("2020", [("North", 25), ("South", 8), ("West", 3)])
  comparison = wards().compare(before, after)
  expect comparison.groups.size == 1

  totals = comparison.groups[0]
  expect totals.before == Fraction(30) and totals.after == Fraction(33) and not totals.is_estimated
  expect "{comparison.left_out_before}" == "Isle: 1\nMoor: 4"
  expect "{comparison.left_out_after}" == "West: 3"
}

test "an estimate on either side marks its group" {
  var before = Figures("2010"), after = Figures("2020")
  is_earlier = each(true, false)
  before.add("Mill", Fraction(1), is_estimated: is_earlier)
  after.add("South", Fraction(1), is_estimated: not is_earlier)
  expect wards().compare(before, after).groups[0].is_estimated
}

test "each side has to be in its own scheme" {
  expect wards().compare(Figures("2020"), Figures("2020")) fails Problem.wrong_scheme("2010", _)
  expect wards().compare(Figures("2010"), Figures("2010")) fails Problem.wrong_scheme("2020", _)
}

test "restating changes no group's total, and both sides add up" (
  draws: [List<Draw>; 2],
  entries: List<Entry>,
) {
  walk = Grid(draws[0]).built("v1", "v2").chain(Grid(draws[1]).built("v2", "v3"))
  before = model.figures_of("v1", entries)
  comparison = walk.compare(before, walk.apply(before))
  var rest = Fraction(entries.sum(entry => Int(entry.value)))
  for totals in comparison.groups {
    expect totals.before == totals.after
    rest = rest.sub(totals.before)
  }

  expect model.shown_total(comparison.left_out_before) == rest
  expect model.shown_total(comparison.left_out_after) == rest
}
