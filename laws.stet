// What follows from the claims of single calls. None of this is compiled.

part of crosswalk

// A result with no mark owes nothing to an assumed weight: each figure that reaches it arrives
// whole.
pub proof fn unmarked_results_arrive_whole(
  walk: Crosswalk,
  given: Figures,
  source: Text,
  target: Text,
) {
  (start, end) = (Place.category(source), Place.category(target))

  require given.scheme == walk.from, given.tally.has(start)
  require not walk.apply(given).tally.is_marked(end)

  claim walk.weight(start, end) == zero() or walk.weight(start, end) == one()

  if walk.row_at(start) is some(row) and row.has(end) { only_amount_is_sum(row, end) }
}

proof fn only_amount_is_sum(row: Tally, place: Place) {
  require row.has(place), row.amounts.size == 1
  claim row.at(place) == row.sum()

  prove row.amounts.keys() == [place]

  sums.one_more(row.amounts.keys(), 0, each => row.at(each))
  rational.identities(row.at(place))
}
