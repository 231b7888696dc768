import crosswalk { Crosswalk, Figures, Fraction, Link, Problem }
import ./town { between, census, wards }

test "with no factor, a split figure may go to any of its places" {
  ranges = wards().ranges(census())
  expect "{ranges}" == """
    Harbor: 45, from 45 to 45
    North: 460/3 (estimated), from 120 to 220
    South: 200/3 (estimated), from 0 to 100
    unmapped from Isle in 2010: 7, from 7 to 7
    """

  expect ranges.figures == wards().apply(census())
  expect ranges.get("North")?.range == between(120, 220)
  expect ranges.get("Isle") is none
}

expect wards().ranges(Figures("2020")) fails Problem.wrong_scheme("2010", "2020")
expect "{wards().ranges(Figures("2010"))}" == ""

test "a partial result's range covers only what was given" {
  expect "{wards().ranges(Figures.of("2010", [("Mill", 100)]))}" == """
    North: 100/3 (estimated, partial), from 0 to 100
    South: 200/3 (estimated), from 0 to 100
    """
}

test "whatever a given estimate leads to has no range" {
  expect "{wards().ranges(town.with_hill_estimated())}" == """
    North: 460/3 (estimated), no range
    South: 200/3 (estimated), from 0 to 100
    """
}

test "pieces that a chain joins again add no doubt, but its steps in turn give no range" {
  next = Crosswalk("2020", "2030", [
    Link("North", "City"),
    Link("South", "City"),
    Link("Harbor", "Harbor"),
  ])
  expect "{wards().chain(next).ranges(census())}" == """
    City: 220 (estimated), from 220 to 220
    Harbor: 45, from 45 to 45
    unmapped from Isle in 2010: 7, from 7 to 7
    """

  expect "{next.ranges(wards().apply(census()))}" == """
    City: 220 (estimated), no range
    Harbor: 45, from 45 to 45
    unmapped from Isle in 2010: 7, from 7 to 7
    """
}

test "an estimate that was unmapped already has no range, and a rounding difference shows none" {
  moor = Crosswalk("2000", "2010", [Link("Moor", "Hill", Fraction(3, 4)), Link("Dock", "Dock")])
  given = moor.apply(Figures.of("2000", [("Moor", 80), ("Dock", 43)])).rounded(Fraction(10))
  expect "{wards().ranges(given)}" == """
    Harbor: 40, from 40 to 40
    North: 60 (estimated, partial), no range
    unmapped from Moor in 2000: 20 (estimated), no range
    rounding difference: 3
    """
}

test "what's left in a place is added to what was left there before" {
  there = Crosswalk("a", "b", [Link("y", "y")])
  back = Crosswalk("b", "a", [Link("y", "x")])
  given = there.chain(back).apply(Figures.of("a", [("x", 7), ("y", 10)]))
  expect "{Crosswalk("a", "c", [Link("x", "z", Fraction(1, 2))]).ranges(given)}" == """
    z: 5 (estimated), from 0 to 10
    unmapped from x in a: 12 (estimated), from 7 to 17
    """
}
