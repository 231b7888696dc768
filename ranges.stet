// How far a restated figure could be off, if the splits aren't as the crosswalk assumes.

part of crosswalk

// Restates figures as `apply` does, and gives the lowest and the highest that each result could be
// if the old figures were divided in any other way among the places that they lead to. Whatever a
// given estimate leads to has no range, since its error is unknown.
pub fn Crosswalk.ranges(self, given: Figures) -> Ranges fails Problem {
  restated = @apply(given)

  // They're kept until the end, since many may come to one place and a running sum would be slow.
  var pieces = Map<Place, List<Range?>>()
  for start, amount in given.tally.amounts { @send_ranges(start, amount, edit pieces) }

  var by_place = Map<Place, Range>()
  for end, arrived in pieces {
    if end is not :rounding and Range.sum(arrived) is some(range) { by_place[end] = range }
  }

  Ranges.of(restated, by_place)
}

// Adds a piece to each place that one amount leads to, with the range of what it brings there.
fn Crosswalk.send_ranges(
  self,
  start: Place,
  amount: Amount,
  edit pieces: Map<Place, List<Range?>>,
) {
  :category(source) = start else return add_whole(start, amount, edit pieces)
  row = @rows.get(source) else return add_whole(:unmapped(@from, source), amount, edit pieces)
  for end, _ in row.amounts {
    pieces.get_or_insert(end, []).push(brought(amount, share_range(row)))
  }
}

fn add_whole(end: Place, amount: Amount, edit pieces: Map<Place, List<Range?>>) {
  pieces.get_or_insert(end, []).push(brought(amount, Range.exactly(Fraction(1))))
}

// The least and the most of an old category that could go to one of its places.
fn share_range(row: Tally) -> Range {
  Range { low: Fraction(if row.amounts.size == 1 { 1 } else { 0 }), high: Fraction(1) }
}

fn brought(amount: Amount, shares: Range) -> Range? {
  if amount.is_estimated { none } else { shares.times(amount.value) }
}
