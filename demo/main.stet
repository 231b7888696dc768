// A town redrew its wards in 2010 and again in 2020. How has its population changed since 2000?

import crosswalk { Crosswalk, Figures, Fraction, Link }
import csv

// Only three quarters of Moor stayed in the town.
const revision_of_2010 = """
  source,target,weight
  Hill,North,1
  Mill,North,1/3
  Mill,South,2/3
  Dock,Harbor,1
  Pier,Harbor,1
  Moor,West,0.75
  """

data Row { source: Text, target: Text, weight: Fraction }
Row is csv.Csv

fn from_2000_to_2010() -> Crosswalk {
  rows = csv.decode<Row>(revision_of_2010, ',')
  Crosswalk("2000", "2010", rows.map(row => Link(row.source, row.target, row.weight)))
}

// South was cut in two, and all that's known is some measure of each part.
fn from_2010_to_2020(center: Int, riverside: Int) -> Crosswalk {
  Crosswalk.normalized("2010", "2020", [
    Link("North", "North"),
    Link("South", "Center", Fraction(center)),
    Link("South", "Riverside", Fraction(riverside)),
    Link("Harbor", "Seafront"),
    Link("West", "West"),
  ])
}

fn main() {
  census_2000 =
    Figures.of("2000", [("Hill", 1200), ("Mill", 1000), ("Dock", 450), ("Pier", 310), ("Moor", 84)])
  census_2020 = Figures.of("2020", [
    ("North", 1700),
    ("Center", 520),
    ("Riverside", 330),
    ("Seafront", 705),
    ("West", 90),
  ])

  by_homes = from_2010_to_2020(center: 180, riverside: 90)
  by_area = from_2010_to_2020(center: 12, riverside: 30)
  blended = Crosswalk.blend([(by_homes, Fraction(3, 4)), (by_area, Fraction(1, 4))])
  wards = from_2000_to_2010().chain(blended)

  show("The 2000 census in the wards of 2020", wards.apply(census_2000))
  show("The 2020 census in the wards of 2000", wards.reversed(census_2000).apply(census_2020))

  Console.print("What can be said without assuming any split")
  comparison = wards.compare(census_2000, census_2020)
  for totals in comparison.groups {
    Console.print("{totals.group}: {totals.before}, then {totals.after}")
  }

  Console.print(
    "not comparable: {comparison.left_out_before.total()}, then {comparison.left_out_after.total()}"
  )
}

fn show(title: Str, people: Figures) {
  Console.print("{title}\n{people.rounded()}\ntotal: {people.total()}\n")
}
