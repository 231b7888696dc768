import crosswalk { Crosswalk, Figures, Fraction, Link, Problem }
import ./model { Code, Draw, Entry, Grid }
import ./town { inland_wards }

test "two counts are compared by group, and the rest is shown" {
  before = Figures.of("2010", [("Hill", 10), ("Mill", 20), ("Moor", 4), ("Isle", 1)])
  after = Figures.of("2020", [("North", 25), ("South", 8), ("West", 3)])
  comparison = inland_wards().compare(before, after)
  expect comparison.groups.size == 1

  totals = comparison.groups[0]
  expect totals.before == Fraction(30) and totals.after == Fraction(33) and not totals.is_estimated
  expect "{comparison.left_out_before}" == "Isle: 1\nMoor: 4"
  expect "{comparison.left_out_after}" == "West: 3"
}

test "an estimate on either side marks its group" {
  var before = Figures("2010"), after = Figures("2020")
  is_earlier = each(true, false)
  before.add("Mill", Fraction(1), is_estimated: is_earlier)
  after.add("South", Fraction(1), is_estimated: not is_earlier)
  expect inland_wards().compare(before, after).groups[0].is_estimated
}

test "a missing figure on either side makes its group partial, and a figure of 0 doesn't" {
  both = [("Dock", 450), ("Pier", 310)]
  expect harbor_totals(both, []) == "760, then 0, partial"
  expect harbor_totals(both, [("Harbor", 0)]) == "760, then 0"
  expect harbor_totals([("Dock", 450)], [("Harbor", 705)]) == "450, then 705, partial"
}

fn harbor_totals(before: [(Str, Int)], after: [(Str, Int)]) -> Text {
  walk = Crosswalk("2000", "2010", [Link("Dock", "Harbor"), Link("Pier", "Harbor")])
  groups = walk.compare(Figures.of("2000", before), Figures.of("2010", after)).groups
  expect groups.size == 1 and not groups[0].is_estimated
  "{groups[0].before}, then {groups[0].after}{if groups[0].is_partial { ", partial" } else { "" }}"
}

test "what's left out keeps its marks, what was unmapped and the rounding difference" {
  var before = Figures.of("2010", [("Hill", 100), ("Moor", 40)])
  before.add("Isle", Fraction(13), is_estimated: true)
  rounded = before.rounded(Fraction(10))
  comparison = inland_wards().compare(rounded, inland_wards().apply(rounded))
  expect "{comparison.left_out_before}" == "Isle: 10 (estimated)\nMoor: 40\nrounding difference: 3"
  expect "{comparison.left_out_after}" == """
    West: 30 (estimated)
    unmapped from Isle in 2010: 10 (estimated)
    unmapped from Moor in 2010: 10 (estimated)
    rounding difference: 3
    """

  expect comparison.left_out_before.total() == Fraction(53)
  expect comparison.left_out_after.total() == Fraction(53)
}

test "each side has to be in its own scheme" {
  expect inland_wards().compare(Figures("2020"), Figures("2020")) fails Problem.wrong_scheme(
    "2010",
    _,
  )
  expect inland_wards().compare(Figures("2010"), Figures("2010")) fails Problem.wrong_scheme(
    "2020",
    _,
  )
}

test "restating changes no group's total, and both sides add up" (
  draws: [List<Draw>; 2],
  entries: List<Entry>,
) {
  walk = Grid(draws[0]).built("v1", "v2").chain(Grid(draws[1]).built("v2", "v3"))
  before = model.figures_of("v1", entries)
  comparison = walk.compare(before, walk.apply(before))
  var rest = Fraction(entries.sum(entry => Int(entry.value)))
  for totals in comparison.groups {
    expect totals.before == totals.after
    rest = rest.sub(totals.before)
  }

  expect model.shown_total(comparison.left_out_before) == rest
  expect model.shown_total(comparison.left_out_after) == rest
}

test "each of two unrelated counts is either in its group or left out" (
  draws: List<Draw>,
  earlier: List<Entry>,
  later: List<Entry>,
) {
  walk = Grid(draws).built("old", "new")
  comparison = walk.compare(model.figures_of("old", earlier), model.figures_of("new", later))
  expect comparison.groups.map(totals => totals.group) == walk.groups().comparable

  var left_before = copy earlier, left_after = copy later
  for totals in comparison.groups {
    before = take_out(edit left_before, totals.group.sources)
    after = take_out(edit left_after, totals.group.targets)
    expect totals.before == Fraction(before.sum(entry => Int(entry.value)))
    expect totals.after == Fraction(after.sum(entry => Int(entry.value)))
    expect totals.is_estimated == (before + after).any(entry => entry.is_estimated)

    given =
      Set.of(before.map(entry => entry.code)).size + Set.of(after.map(entry => entry.code)).size
    is_missing = given < totals.group.sources.size + totals.group.targets.size
    expect totals.is_partial == (is_missing or (before + after).any(entry => entry.is_partial))
  }

  expect comparison.left_out_before == model.figures_of("old", left_before)
  expect comparison.left_out_after == model.figures_of("new", left_after)
}

test "totals that aren't partial stay the same when the gaps in both tables are filled" (
  draws: List<Draw>,
  earlier: List<Entry>,
  later: List<Entry>,
) {
  walk = Grid(draws).built("old", "new")
  (before, after) = (model.figures_of("old", earlier), model.figures_of("new", later))
  completed = walk.compare(with_gaps_filled(before), with_gaps_filled(after)).groups
  for at, totals in walk.compare(before, after).groups {
    is_changed = totals.before != completed[at].before or totals.after != completed[at].after
    expect totals.is_partial == is_changed
  }
}

fn with_gaps_filled(take figures: Figures) -> Figures {
  for code in Code.all {
    if figures.get(code.name)?.is_partial != false { figures.add(code.name, Fraction(1)) }
  }

  figures
}

fn take_out(edit entries: List<Entry>, categories: [Text]) -> List<Entry> {
  taken = entries.filter(entry => categories.has(entry.code.name))
  entries.retain(entry => not categories.has(entry.code.name))
  taken
}
