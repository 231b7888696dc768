// Whatever the true split is, a published range has to hold. These tests draw one, and restate by
// it.

import crosswalk { Crosswalk, Fraction, Link, Range }
import ./corners { Limit }
import ./model { Code, Draw, Entry, Grid }

type Quarters = Int where 0 <= it <= 4
type Unit = Int where 1 <= it <= 12

// How crowded each piece of each old category is. The last piece is the unmapped one.
type Crowding = [[Quarters; 5]; 4]

fn true_crosswalk(grid: Grid, crowding: Crowding, limit: Limit) -> Crosswalk {
  var links = List<Link>()
  for source in Code.all {
    sixths = Code.all.map(target => grid.at(source, target)) + [grid.rest(source)]
    var weights = List.filled_by(5, at => sixths[at] * multiplier(crowding[Int(source)][at], limit))
    if weights.sum() == 0 { weights = sixths }
    links += Code.all.map(
      target => Link(source.name, target.name, Fraction(weights[Int(target)], weights.sum()))
    )
  }

  Crosswalk("old", "new", links)
}

// In eighths, from 1 up to the factor. With no factor, a piece may be empty.
fn multiplier(quarters: Quarters, limit: Limit) -> Int {
  if limit.halves is some(halves) { 8 + (halves - 2) * quarters } else { quarters }
}

fn allows(range: Range?, value: Fraction) -> Bool {
  Range { low, high } = range else return true
  low.compare(value) <= 0 and value.compare(high) <= 0
}

test "under any allowed split, each result and region is within its range, rounded or not" (
  draws: List<Draw>,
  entries: List<Entry>,
  crowding: Crowding,
  limit: Limit,
  codes: List<Code>,
  halves: Unit,
) {
  (grid, given, unit) = (Grid(draws), model.figures_of("old", entries), Fraction(halves, 2))
  walk = grid.built("old", "new")
  (exact, truth) =
    (walk.ranges(given, limit.factor()), true_crosswalk(grid, crowding, limit).apply(given))
  expect exact.rounded(unit).figures == walk.apply(given).rounded(unit)
  for (ranges, figures) in [
    (exact, truth),
    (exact.rounded(unit), truth),
    (exact.rounded(unit), truth.rounded(unit)),
  ] {
    for ranged in ranges.mapped() {
      expect allows(ranged.range, figures.get(ranged.figure.category)?.value else Fraction(0))
    }

    for ranged in ranges.unmapped() {
      left = figures.unmapped().first_where(each => each.category == ranged.unmapped.category)
      expect allows(ranged.range, left?.value else Fraction(0))
    }
  }

  names = model.names(codes).filter(name => walk.targets().has(name))
  var total = Fraction(0)
  for figure in truth.mapped() {
    if names.has(figure.category) { total = total.add(figure.value) }
  }

  range = walk.region(given, names, limit.factor()).range
  expect allows(range, total) and allows(range.map(known => known.rounded(unit)), total)
}

test "some allowed split reaches each end" (
  draws: List<Draw>,
  entries: List<Entry>,
  limit: Limit,
  codes: List<Code>,
) {
  (walk, given) = (Grid(draws).built("old", "new"), model.figures_of("old", entries))
  corners.expect_ranges(walk, given, limit)
  corners.expect_region(walk, given, codes, limit)
}
