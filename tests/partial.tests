// A restated figure says so if it leaves out a part of its category.

import crosswalk { Crosswalk, Figures, Fraction, Link }
import ./town

fn harbor() -> Crosswalk {
  Crosswalk("2000", "2010", [Link("Dock", "Harbor"), Link("Pier", "Harbor")])
}

test "going back to a category that lost ground gives a partial figure" {
  walk = Crosswalk("2000", "2010", [Link("Moor", "West", Fraction(3, 4))])
  base = Figures.of("2000", [("Moor", 84)])
  expect "{walk.apply(base)}" == "West: 63 (estimated)\nunmapped from Moor in 2000: 21 (estimated)"
  expect "{walk.reversed(base).apply(Figures.of("2010", [("West", 90)]))}" == "Moor: 90 (partial)"
}

test "a missing figure makes a result partial, and a figure of 0 doesn't" {
  expect "{harbor().apply(Figures.of("2000", [("Dock", 450)]))}" == "Harbor: 450 (partial)"
  expect "{harbor().apply(Figures.of("2000", [("Dock", 450), ("Pier", 0)]))}" == "Harbor: 450"
  expect "{harbor().shares("Dock")}" == "Harbor: 1"
  expect harbor().apply(Figures("2000")) == Figures("2010")
}

test "ground that's gained midway makes a result partial, by a chain and by its steps" {
  first = Crosswalk("2000", "2010", [Link("Town", "Town")])
  next = Crosswalk("2010", "2020", [Link("Town", "City"), Link("Farm", "City")])
  before = Figures.of("2000", [("Town", 100)])
  expect "{first.chain(next).apply(before)}" == "City: 100 (partial)"
  expect "{next.apply(first.apply(before))}" == "City: 100 (partial)"
}

test "a partial figure keeps its mark when it's rounded, and loses it when it's unmapped" {
  walk = Crosswalk("2000", "2010", town.hill_and_mill())
  rounded = walk.apply(Figures.of("2000", [("Mill", 100)])).rounded()
  expect "{rounded}" == "North: 33 (estimated, partial)\nSouth: 67 (estimated)"
  expect "{Crosswalk("2010", "2020", [Link("South", "Lower")]).apply(rounded)}" == """
    Lower: 67 (estimated)
    unmapped from North in 2010: 33 (estimated)
    """
}
