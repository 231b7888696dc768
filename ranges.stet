// How far a restated figure could be off, if the splits aren't as the crosswalk assumes.

part of crosswalk

// Restates figures as `apply` does, and gives the lowest and the highest that each result could be
// under another split. With no factor, an old figure may be divided in any way among the places
// that it leads to. With one, a piece may be up to `factor` times as crowded as another. Whatever a
// given estimate leads to has no range, since its error is unknown.
pub fn Crosswalk.ranges(self, given: Figures, factor: Fraction? = none) -> Ranges fails Problem {
  check_factor(factor)
  restated = @apply(given)

  // They're kept until the end, since many may come to one place and a running sum would be slow.
  var pieces = Map<Place, List<Range?>>()
  for start, amount in given.tally.amounts { @send_ranges(start, amount, factor, edit pieces) }

  var by_place = Map<Place, Range>()
  for end, arrived in pieces {
    if end is not :rounding and Range.sum(arrived) is some(range) { by_place[end] = range }
  }

  Ranges.of(restated, by_place)
}

fn check_factor(factor: Fraction?) {
  if factor is some(limit) and limit.compare(Fraction(1)) < 0 {
    fail Problem.factor_below_one(limit)
  }
}

// Adds a piece to each place that one amount leads to, with the range of what it brings there.
fn Crosswalk.send_ranges(
  self,
  start: Place,
  amount: Amount,
  factor: Fraction?,
  edit pieces: Map<Place, List<Range?>>,
) {
  :category(source) = start else return add_whole(start, amount, edit pieces)
  row = @rows.get(source) else return add_whole(:unmapped(@from, source), amount, edit pieces)
  for end, share in row.amounts {
    shares = @share_range(source, share.value, is_all: row.amounts.size == 1, factor)
    pieces.get_or_insert(end, []).push(brought(amount, shares))
  }
}

fn add_whole(end: Place, amount: Amount, edit pieces: Map<Place, List<Range?>>) {
  pieces.get_or_insert(end, []).push(brought(amount, Range.exactly(Fraction(1))))
}

// The least and the most of an old category that could go to some of its places, which have `share`
// of it between them. Even a share of 1 isn't certain unless they're all of its places.
fn Crosswalk.share_range(
  self,
  source: Text,
  share: Fraction,
  is_all: Bool,
  factor: Fraction?,
) -> Range {
  if is_all { return Range.exactly(Fraction(1)) }
  if factor is some(limit) and not @with_zero_share.has(source) { return limited(share, limit) }
  Range { low: Fraction(0), high: Fraction(1) }
}

// A share is least when only the rest is multiplied by the factor, and most when only it is.
fn limited(share: Fraction, factor: Fraction) -> Range {
  rest = Fraction(1).sub(share)
  Range { low: part_of(share, rest.mul(factor)), high: part_of(share.mul(factor), rest) }
}

fn part_of(piece: Fraction, rest: Fraction) -> Fraction {
  piece.div(piece.add(rest)) else panic("the shares add up to at least 1")
}

fn brought(amount: Amount, shares: Range) -> Range? {
  if amount.is_estimated { none } else { shares.times(amount.value) }
}
