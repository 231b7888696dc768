// The limits that README.md warns of. Each of these answers follows the rules, but may surprise.

import crosswalk { Crosswalk, Figures, Fraction, Link, Problem }

test "normalizing also scales away ground that was really lost" {
  published = [
    Link("Mill", "North", Fraction(667, 1000)),
    Link("Mill", "South", Fraction(334, 1000)),
    Link("Moor", "West", Fraction(75, 100)),
  ]

  total = Fraction(1001, 1000)
  expect Crosswalk("old", "new", published) fails Problem.weights_above_one("Mill", total)

  walk = Crosswalk.normalized("old", "new", published)
  expect "{walk.apply(Figures.of("old", [("Mill", 1001), ("Moor", 84)]))}" == """
    North: 667 (estimated)
    South: 334 (estimated)
    West: 84
    """

  expect walk.groups().comparable.any(group => "{group}" == "[Moor] -> [West]")
}

test "through a chain, a factor limits the chain's own shares" {
  first = Crosswalk.normalized("v1", "v2", [
    Link("Mill", "City", Fraction(100)),
    Link("Mill", "West", Fraction(900)),
    Link("Farm", "City", Fraction(900)),
  ])

  next = Crosswalk.normalized("v2", "v3", [
    Link("City", "Core", Fraction(100)),
    Link("City", "Rest", Fraction(900)),
    Link("West", "West"),
  ])

  people = Figures.of("v1", [("Mill", 1100), ("Farm", 900)])
  expect "{first.chain(next).ranges(people, Fraction(2)).rounded()}" == """
    Core: 101 (estimated), from 52 to 186
    Rest: 909 (estimated), from 788 to 1035
    West: 990 (estimated), from 900 to 1043
    """
}

test "after reversing, a small category can be taken for a sliver" {
  walk = Crosswalk("old", "new", [
    Link("Big", "City"),
    Link("Small", "City", Fraction(99, 100)),
    Link("Small", "Edge", Fraction(1, 100)),
  ])

  (base, limit) = (Figures.of("old", [("Big", 100_000), ("Small", 1000)]), Fraction(1, 50))
  restated = walk.apply(base)
  expect "{restated}" == "City: 100990 (estimated)\nEdge: 10 (estimated)"
  expect "{walk.reversed(base).without_slivers(limit).apply(restated)}"
    == "Big: 100990 (estimated)\nSmall: 10 (estimated)"
  expect "{walk.without_slivers(limit).reversed(base).apply(restated)}"
    == "Big: 100000 (estimated)\nSmall: 1000 (estimated)"
}

test "a village that also takes a whole hamlet loses its slivers" {
  walk = Crosswalk("old", "new", [
    Link("County", "Rest", Fraction(199, 200)),
    Link("County", "Village", Fraction(1, 200)),
    Link("Hamlet", "Village"),
  ])

  people = Figures.of("old", [("County", 1_000_000), ("Hamlet", 10)])
  expect "{walk.apply(people)}" == "Rest: 995000 (estimated)\nVillage: 5010 (estimated)"
  expect "{walk.without_slivers(Fraction(1, 100)).apply(people)}" == "Rest: 1000000\nVillage: 10"
}

test "a sum doesn't mark a category that one table lacks" {
  sum = Figures.of("old", [("Dock", 5), ("Hill", 7)]).plus(Figures.of("old", [("Dock", 3)]))
  expect "{sum}" == "Dock: 8\nHill: 7"
}

test "a crosswalk that's rebuilt from its shares can lose its marks" {
  next = Crosswalk("v2", "v3", [Link("Town", "City"), Link("Farm", "City")])
  chained = Crosswalk("v1", "v2", [Link("Town", "Town")]).chain(next)
  people = Figures.of("v1", [("Town", 100)])
  expect "{chained.apply(people)}" == "City: 100 (partial)"
  expect chained.groups().incomplete.map(group => "{group}") == ["[Town] -> [City]"]

  rebuilt = Crosswalk("v1", "v3", chained.sources().flat_map(source => {
    chained.shares(source).mapped().map(share => Link(source, share.category, share.value))
  }))

  expect "{rebuilt.apply(people)}" == "City: 100"
  expect rebuilt.groups().comparable.map(group => "{group}") == ["[Town] -> [City]"]
}
