import crosswalk { Crosswalk, Figures, Fraction, Link, Problem, Range }
import ./corners { Limit }
import ./model { Code, Draw, Entry, Grid }
import ./town { between, census, wards }

test "with no factor, a split figure may go to any of its places" {
  ranges = wards().ranges(census())
  expect "{ranges}" == """
    Harbor: 45, from 45 to 45
    North: 460/3 (estimated), from 120 to 220
    South: 200/3 (estimated), from 0 to 100
    unmapped from Isle in 2010: 7, from 7 to 7
    """

  expect ranges.figures == wards().apply(census())
  expect ranges.get("North")?.range == between(120, 220)
  expect ranges.get("Isle") is none
}

expect wards().ranges(Figures("2020")) fails Problem.wrong_scheme("2010", "2020")
expect "{wards().ranges(Figures("2010"))}" == ""

test "a partial result's range covers only what was given" {
  expect "{wards().ranges(Figures.of("2010", [("Mill", 100)]))}" == """
    North: 100/3 (estimated, partial), from 0 to 100
    South: 200/3 (estimated), from 0 to 100
    """
}

test "whatever a given estimate leads to has no range" {
  expect "{wards().ranges(town.with_hill_estimated())}" == """
    North: 460/3 (estimated), no range
    South: 200/3 (estimated), from 0 to 100
    """
}

test "pieces that a chain joins again add no doubt, but its steps in turn give no range" {
  next = Crosswalk("2020", "2030", [
    Link("North", "City"),
    Link("South", "City"),
    Link("Harbor", "Harbor"),
  ])
  expect "{wards().chain(next).ranges(census())}" == """
    City: 220 (estimated), from 220 to 220
    Harbor: 45, from 45 to 45
    unmapped from Isle in 2010: 7, from 7 to 7
    """

  expect "{next.ranges(wards().apply(census()))}" == """
    City: 220 (estimated), no range
    Harbor: 45, from 45 to 45
    unmapped from Isle in 2010: 7, from 7 to 7
    """
}

test "an estimate that was unmapped already has no range, and a rounding difference shows none" {
  moor = Crosswalk("2000", "2010", [Link("Moor", "Hill", Fraction(3, 4)), Link("Dock", "Dock")])
  given = moor.apply(Figures.of("2000", [("Moor", 80), ("Dock", 43)])).rounded(Fraction(10))
  expect "{wards().ranges(given)}" == """
    Harbor: 40, from 40 to 40
    North: 60 (estimated, partial), no range
    unmapped from Moor in 2000: 20 (estimated), no range
    rounding difference: 3
    """
}

test "what's left in a place is added to what was left there before" {
  there = Crosswalk("a", "b", [Link("y", "y")])
  back = Crosswalk("b", "a", [Link("y", "x")])
  given = there.chain(back).apply(Figures.of("a", [("x", 7), ("y", 10)]))
  expect "{Crosswalk("a", "c", [Link("x", "z", Fraction(1, 2))]).ranges(given)}" == """
    z: 5 (estimated), from 0 to 10
    unmapped from x in a: 12 (estimated), from 7 to 17
    """
}

test "a factor limits how much more crowded one piece is than another" {
  expect "{wards().ranges(census(), Fraction(2))}" == """
    Harbor: 45, from 45 to 45
    North: 460/3 (estimated), from 140 to 170
    South: 200/3 (estimated), from 50 to 80
    unmapped from Isle in 2010: 7, from 7 to 7
    """

  expect "{wards().ranges(census(), Fraction(1)).mapped()[1]}"
    == "North: 460/3 (estimated), from 460/3 to 460/3"
}

test "long fractions that cancel come to a plain whole number, with no doubt" {
  var links = List<Link>(), given = Figures("old")
  for n in 1..=100 {
    small = Fraction.parse("1/1{n.zero_pad(50)}") else panic("it's 1/(10^50 + n)")
    for (name, value) in [("small {n}", small), ("rest {n}", Fraction(1).sub(small))] {
      links.push(Link(name, "All"))
      given.add(name, value)
    }
  }

  walk = Crosswalk("old", "new", links)
  expect "{walk.apply(given)}" == "All: 100"
  expect "{walk.ranges(given, Fraction(2))}" == "All: 100, from 100 to 100"
}

test "a factor below 1 is refused, even if nothing is split" {
  factor = each(Fraction(1, 2), Fraction(0), Fraction(-2))
  expect wards().ranges(each(census(), Figures("2010")), factor) fails Problem.factor_below_one(
    factor
  )
}

test "a negative figure brings the least when its share is the most" {
  expect "{wards().ranges(Figures.of("2010", [("Hill", 120), ("Mill", -100)]), Fraction(2))}" == """
    North: 260/3 (estimated), from 70 to 100
    South: -200/3 (estimated), from -80 to -50
    """
}

test "an unmapped part varies like any other piece" {
  walk = Crosswalk("2000", "2010", [Link("Moor", "West", Fraction(3, 4))])
  expect "{walk.ranges(Figures.of("2000", [("Moor", 84)]), Fraction(2))}" == """
    West: 63 (estimated), from 252/5 to 72
    unmapped from Moor in 2000: 21 (estimated), from 12 to 168/5
    """
}

test "a blend is judged by its own shares" {
  north = Crosswalk("2010", "2020", [Link("Mill", "North")])
  south = Crosswalk("2010", "2020", [Link("Mill", "South")])
  blended = Crosswalk.blend([(north, Fraction(1, 4)), (south, Fraction(3, 4))])
  expect "{blended.ranges(Figures.of("2010", [("Mill", 100)]), Fraction(3))}" == """
    North: 25 (estimated), from 10 to 50
    South: 75 (estimated), from 50 to 90
    """
}

fn back_from_north(park_base: Int) -> Crosswalk {
  walk = Crosswalk("2010", "2020", [Link("Hill", "North"), Link("Park", "North")])
  walk.reversed(Figures.of("2010", [("Hill", 120), ("Park", park_base)]))
}

test "a reversed crosswalk is judged by its own shares" {
  expect "{back_from_north(60).ranges(Figures.of("2020", [("North", 90)]), Fraction(2))}" == """
    Hill: 60 (estimated), from 45 to 72
    Park: 30 (estimated), from 18 to 45
    """
}

test "no factor limits a category that has a share of 0" {
  expect "{back_from_north(0).ranges(Figures.of("2020", [("North", 90)]), Fraction(each(1, 2)))}"
    == """
      Hill: 90 (estimated), from 0 to 90
      Park: 0 (estimated), from 0 to 90
      """
}

test "going back through a chain, annexed ground is a piece of unknown size" {
  first = Crosswalk("2000", "2010", [Link("Town", "Town")])
  next = Crosswalk("2010", "2020", [Link("Town", "City"), Link("Farm", "City")])
  back = first.chain(next).reversed(Figures.of("2000", [("Town", 100)]))
  expect "{back.ranges(Figures.of("2020", [("City", 150)]), Fraction(2))}" == """
    Town: 150 (estimated), from 0 to 150
    unmapped from City in 2020: 0 (estimated), from 0 to 150
    """
}

test "rounded ranges have the rounded table's values, and are widened to the unit" {
  ranges = wards().ranges(census(), Fraction(3))
  expect ranges.get("North")?.range == Range { low: Fraction(940, 7), high: Fraction(180) }
  expect ranges.get("South")?.range == Range { low: Fraction(40), high: Fraction(600, 7) }
  expect "{ranges.rounded(Fraction(10))}" == """
    Harbor: 40, from 40 to 50
    North: 150 (estimated), from 130 to 180
    South: 70 (estimated), from 40 to 90
    unmapped from Isle in 2010: 10, from 0 to 10
    rounding difference: 2
    """
}

test "a negative low is rounded away from 0, and no range stays none" {
  var people = Figures.of("2010", [("Mill", -100)])
  people.add("Hill", Fraction(120), is_estimated: true)
  expect "{wards().ranges(people, Fraction(3)).rounded()}" == """
    North: 87 (estimated), no range
    South: -67 (estimated), from -86 to -40
    """
}

expect Range { low: Fraction(-2, 3), high: Fraction(-1, 3) }.rounded(Fraction(1, 4))
  == Range { low: Fraction(-3, 4), high: Fraction(-1, 4) }

// Whatever the true split is, a published range has to hold. The tests below draw one, and restate
// by it.

type Quarters = Int where 0 <= it <= 4
type Unit = Int where 1 <= it <= 12

// How crowded each piece of each old category is. The last piece is the unmapped one.
type Crowding = [[Quarters; 5]; 4]

fn true_crosswalk(grid: Grid, crowding: Crowding, limit: Limit) -> Crosswalk {
  var links = List<Link>()
  for source in Code.all {
    sixths = Code.all.map(target => grid.at(source, target)) + [grid.rest(source)]
    var weights = List.filled_by(5, at => sixths[at] * multiplier(crowding[Int(source)][at], limit))
    if weights.sum() == 0 { weights = sixths }
    links += Code.all.map(
      target => Link(source.name, target.name, Fraction(weights[Int(target)], weights.sum()))
    )
  }

  Crosswalk("old", "new", links)
}

// In eighths, from 1 up to the factor. With no factor, a piece may be empty.
fn multiplier(quarters: Quarters, limit: Limit) -> Int {
  if limit.halves is some(halves) { 8 + (halves - 2) * quarters } else { quarters }
}

fn allows(range: Range?, value: Fraction) -> Bool {
  Range { low, high } = range else return true
  low.compare(value) <= 0 and value.compare(high) <= 0
}

test "under any allowed split, each result and region is within its range, rounded or not" (
  draws: List<Draw>,
  entries: List<Entry>,
  crowding: Crowding,
  limit: Limit,
  codes: List<Code>,
  halves: Unit,
) {
  (grid, given, unit) = (Grid(draws), model.figures_of("old", entries), Fraction(halves, 2))
  walk = grid.built("old", "new")
  (exact, truth) =
    (walk.ranges(given, limit.factor()), true_crosswalk(grid, crowding, limit).apply(given))
  expect exact.rounded(unit).figures == walk.apply(given).rounded(unit)
  for (ranges, figures) in [
    (exact, truth),
    (exact.rounded(unit), truth),
    (exact.rounded(unit), truth.rounded(unit)),
  ] {
    for ranged in ranges.mapped() {
      expect allows(ranged.range, figures.get(ranged.figure.category)?.value else Fraction(0))
    }

    for ranged in ranges.unmapped() {
      left = figures.unmapped().first_where(each => each.category == ranged.unmapped.category)
      expect allows(ranged.range, left?.value else Fraction(0))
    }
  }

  names = model.names(codes).filter(name => walk.targets().has(name))
  var total = Fraction(0)
  for figure in truth.mapped() {
    if names.has(figure.category) { total = total.add(figure.value) }
  }

  range = walk.region(given, names, limit.factor()).range
  expect allows(range, total) and allows(range.map(known => known.rounded(unit)), total)
}

test "some allowed split reaches each end" (
  draws: List<Draw>,
  entries: List<Entry>,
  limit: Limit,
  codes: List<Code>,
) {
  (walk, given) = (Grid(draws).built("old", "new"), model.figures_of("old", entries))
  corners.expect_ranges(walk, given, limit)
  corners.expect_region(walk, given, codes, limit)
}
