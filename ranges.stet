// How far a restated figure could be off, if the splits aren't as the crosswalk assumes.

part of crosswalk

// ### A range, and a table of them

// The lowest and the highest that an amount could be.
pub data Range { low: Fraction, high: Fraction }

// Widens it to multiples of `unit`: the low goes down, and the high goes up.
pub fn Range.rounded(self, unit: Fraction = Fraction(1)) -> Range {
  require not unit.is_negative() and not unit.is_zero()
  claim result.low.exact() == @low.exact().rounded_down(unit.exact())
  claim result.high.exact() == @high.exact().rounded_up(unit.exact())
  claim every value: Rational {
    if @holds(value) { result.holds(value) }
  } by {
    rational.between_multiples(@low.exact(), unit.exact())
    rational.between_multiples(@high.exact(), unit.exact())

    // Each end only moves outward.
    rational.order_is_transitive(result.low.exact(), @low.exact(), value)
    rational.order_is_transitive(value, @high.exact(), result.high.exact())
  }

  Range { low: rounding.rounded_down(@low, unit), high: rounding.rounded_up(@high, unit) }
}

fn Range.exactly(value: Fraction) -> Range { Range { low: value, high: value } }

fn Range.times(self, value: Fraction) -> Range {
  claim every side: Side {
    end_of(result, side) == value.exact().mul(end_of(self, side.for_share_of(value.exact())))
  }

  (first, second) = (value.mul(@low), value.mul(@high))
  if value.is_negative() {
    Range { low: second, high: first }
  } else {
    Range { low: first, high: second }
  }
}

// There's no range if an amount that leads here was an estimate already.
pub data RangedFigure { figure: Figure, range: Range? }
pub data RangedUnmapped { unmapped: Unmapped, range: Range? }

// A restated table, and the range of each figure and unmapped amount that has one.
pub type Ranges { pub readonly figures: Figures, by_place: Map<Place, Range> }

pub Ranges is Equal

// Returns none if nothing was carried to this category.
pub fn Ranges.get(self, category: Str) -> RangedFigure? {
  claim result?.figure == @figures.get(category)
  claim if result is some(ranged) { ranged.range == @at(:category(category)) }

  @ranged(try @figures.get(category))
}

// The figures in the new scheme, sorted by category.
pub fn Ranges.mapped(self) -> List<RangedFigure> {
  claim result.map(ranged => ranged.figure) == @figures.mapped()
  claim every ranged in result { ranged.range == @at(:category(ranged.figure.category)) }

  @figures.mapped().map(figure => @ranged(figure))
}

fn Ranges.ranged(self, figure: Figure) -> RangedFigure {
  RangedFigure { figure, range: @by_place.get(:category(figure.category)) }
}

// What was left behind, sorted by scheme and category.
pub fn Ranges.unmapped(self) -> List<RangedUnmapped> {
  claim result.map(ranged => ranged.unmapped) == @figures.unmapped()
  claim every ranged in result {
    ranged.range == @at(:unmapped(ranged.unmapped.scheme, ranged.unmapped.category))
  }

  @figures.unmapped().map(left => RangedUnmapped {
    unmapped: left,
    range: @by_place.get(:unmapped(left.scheme, left.category)),
  })
}

// Rounds the figures as `Figures.rounded` does, and widens each range to multiples of `unit`.
pub fn Ranges.rounded(self, unit: Fraction = Fraction(1)) -> Ranges {
  require not unit.is_negative() and not unit.is_zero()
  claim identical(result.figures, @figures.rounded(unit))
  claim every place: Place {
    result.at(place) == @at(place).map(range => range.rounded(unit))
  }

  var by_place = Map<Place, Range>()
  for place, range in @by_place { by_place[place] = range.rounded(unit) }
  Ranges { figures: @figures.rounded(unit), by_place }
}

pub Range is Shown {
  fn text(self) -> Text { "from {@low} to {@high}" }
}

pub RangedFigure is Shown {
  fn text(self) -> Text { "{@figure}, {range_text(@range)}" }
}

pub RangedUnmapped is Shown {
  fn text(self) -> Text { "{@unmapped}, {range_text(@range)}" }
}

// The lines of the restated table, each with its range. A rounding difference has none.
pub Ranges is Shown {
  fn text(self) -> Text {
    @figures.text_of(@mapped().map(figure => "{figure}") + @unmapped().map(left => "{left}"))
  }
}

fn range_text(range: Range?) -> Text {
  if range is some(known) { "{known}" } else { "no range" }
}

// ### Working them out

// The range of what one amount brings to a place. There's none if the amount is an estimate.
data RangePiece { range: Range? }

RangePiece is Piece {
  fn plus_all(self, others: [RangePiece]) -> RangePiece {
    claim result.is_sum_of(self, others)

    proof sums.first_and_later(others, other => end_of(other.range, :low))
    proof sums.first_and_later(others, other => end_of(other.range, :high))
    if others is [only] { return RangePiece { range: sum_of_two(@range, only.range) } }
    RangePiece { range: sum_of_two(@range, Range.sum(others)) }
  }

  spec fn is_sum_of(self, first: RangePiece, others: [RangePiece]) -> Bool {
    (@range is none) == (first.range is none or any other in others { other.range is none })
      and every side: Side {
        rest = sum_over(others, other => end_of(other.range, side))
        @range is none or end_of(@range, side) == end_of(first.range, side).add(rest)
      }
  }
}

// The range of a sum of amounts that vary on their own. It has none if one of them has none.
fn Range.sum(pieces: [RangePiece]) -> Range? {
  claim (result is none) == any piece in pieces { piece.range is none }
  claim every side: Side {
    result is none or end_of(result, side) == sum_over(pieces, piece => end_of(piece.range, side))
  }

  if pieces.any(piece => piece.range is none) { return none }
  lows = pieces.map(piece => piece.range?.low else panic("each piece has a range"))
  highs = pieces.map(piece => piece.range?.high else panic("each piece has a range"))
  proof sums.paired(lows, pieces, low => low.exact(), piece => end_of(piece.range, :low))
  proof sums.paired(highs, pieces, high => high.exact(), piece => end_of(piece.range, :high))
  Range { low: Fraction.sum(lows), high: Fraction.sum(highs) }
}

fn sum_of_two(first: Range?, second: Range?) -> Range? {
  a = try first
  b = try second
  Range { low: a.low.add(b.low), high: a.high.add(b.high) }
}

// Restates figures as `apply` does, and gives the lowest and the highest that each result could be
// under another split. With no factor, an old figure may be divided in any way among the places
// that it leads to. With one, a piece may be up to `factor` times as crowded as another. Whatever a
// given estimate leads to has no range, since its error is unknown.
pub fn Crosswalk.ranges(self, given: Figures, factor: Fraction? = none) -> Ranges fails Problem {
  claim succeeds == (given.scheme == @from and is_factor(factor))
  claim if succeeds { identical(result.figures, @apply(given)) }
  claim if succeeds { @has_ranges(result, given.tally, factor) }

  check_factor(factor)
  restated = @apply(given)
  totals = @ranges_by_place(given.tally, factor)
  var by_place = Map<Place, Range>()
  for end, total in totals {
    invariant every each: Place {
      if totals.has(each) and not _rest.has(each) and each is not :rounding {
        @is_range_of(by_place.get(each), given.tally, [each], factor)
      } else {
        not by_place.has(each)
      }
    }

    if end is not :rounding and total.range is some(range) { by_place[end] = range }
  }

  Ranges { figures: restated, by_place }
}

fn check_factor(factor: Fraction?) {
  claim succeeds == is_factor(factor)

  if factor is some(limit) and limit.compare(Fraction(1)) < 0 {
    fail Problem.factor_below_one(limit)
  }
}

// Each place that an amount leads to, with its range if it has one.
fn Crosswalk.ranges_by_place(self, given: Tally, factor: Fraction?) -> Map<Place, RangePiece> {
  proved require is_factor(factor)
  claim every end: Place {
    result.has(end) == any start in given.amounts.keys() { @leads(start, end) }
  }

  claim every end, total in result { @is_range_of(total.range, given, [end], factor) }

  var pieces = Piles<RangePiece>()
  spec starts = given.amounts.keys()
  spec var at = 0
  for start, amount in given.amounts {
    invariant 0 <= at and at + _rest.size() == given.amounts.size

    // At each place, the pieces so far add up to the bounds of the amounts that have been sent.
    invariant @are_pieces(pieces, given, starts[..at], factor)

    spec before = pieces
    @send_ranges(start, amount, factor, edit pieces)
    proof one_more_start(self, before, pieces, given, starts, at, factor)
    spec at += 1
  }

  added_ranges(pieces)
}

fn added_ranges(take pieces: Piles<RangePiece>) -> Map<Place, RangePiece> {
  claim every end: Place { result.has(end) == (old pieces).has(end) }
  claim every end, total in result { is_range_at(old pieces, end, total.range) } by {
    pile_adds_up(old pieces, end, total)
  }

  pieces.into_totals()
}

// Adds a piece to each place that one amount leads to, with the range of what it brings there.
fn Crosswalk.send_ranges(
  self,
  start: Place,
  amount: Amount,
  factor: Fraction?,
  edit pieces: Piles<RangePiece>,
) {
  proved require is_factor(factor)
  claim every end: Place {
    if @leads(start, end) {
      @adds_piece(old pieces, pieces, start, amount, end, factor)
    } else {
      keeps_pieces(old pieces, pieces, end)
    }
  }

  proof if @row_at(start) is none { goes_whole(self, start, factor) }
  (source, row) = match @route(start) {
    :whole_to(end) => return add_whole(end, amount, edit pieces)
    :by_row(name, own) => (name, own)
  }

  for end, share in row.shares {
    invariant every each: Place {
      if row.has(each) and not _rest.has(each) {
        @adds_piece(old pieces, pieces, start, amount, each, factor)
      } else {
        keeps_pieces(old pieces, pieces, each)
      }
    }

    proof one_place_inside(self, source, end)
    shares = @share_range(source, share.value, is_all: row.shares.size == 1, factor)
    prove every side: Side {
      end_of(shares, side) == @share_bound(start, [end], factor, side)
    }

    add_piece(end, brought(amount, shares), edit pieces)
  }
}

fn add_whole(end: Place, amount: Amount, edit pieces: Piles<RangePiece>) {
  add_piece(end, brought(amount, Range.exactly(Fraction(1))), edit pieces)
}

fn add_piece(end: Place, take piece: Range?, edit pieces: Piles<RangePiece>) {
  claim every each: Place { each == end or keeps_pieces(old pieces, pieces, each) }
  claim pieces.has(end)
    and lacks_range(pieces, end) == (lacks_range(old pieces, end) or old piece is none)
  claim every side: Side {
    piece_total(pieces, end, side)
      == piece_total(old pieces, end, side).add(end_of(old piece, side))
  }

  pieces.add(end, RangePiece { range: piece })
}

// The least and the most of an old category that could go to some of its places, which have `share`
// of it between them. Even a share of 1 isn't certain unless they're all of its places.
fn Crosswalk.share_range(
  self,
  source: Str,
  share: Fraction,
  is_all: Bool,
  factor: Fraction?,
) -> Range {
  proved require is_factor(factor), is_share(share.exact()), @rows.has(source)
  claim every side: Side {
    limit = @limit_on(:category(source), factor)
    end_of(result, side) == if is_all { one() } else { split_bound(share.exact(), limit, side) }
  }

  if is_all { return Range.exactly(Fraction(1)) }
  if factor is some(limit) and not @with_zero_share.has(source) { return limited(share, limit) }
  Range { low: Fraction(0), high: Fraction(1) }
}

// A share is least when only the rest is multiplied by the factor, and most when only it is.
fn limited(share: Fraction, factor: Fraction) -> Range {
  proved require is_factor(factor), is_share(share.exact())
  claim every side: Side {
    end_of(result, side) == limited_bound(share.exact(), factor.exact(), side)
  }

  proof no_share_stays_none(factor.exact())

  // Both are measured in units of the share, so that no step has two long fractions to cancel.
  whole = share.reciprocal() else return Range.exactly(share)
  rest = whole.sub(Fraction(1))
  proof in_units_of_share(share.exact(), whole.exact(), rest.exact(), factor.exact())
  Range { low: part_of(Fraction(1), rest.mul(factor)), high: part_of(factor, rest) }
}

fn part_of(piece: Fraction, rest: Fraction) -> Fraction {
  proved require piece.exact().add(rest.exact()).is_positive()
  claim result.exact() == piece.exact().part_beside(rest.exact()) by {
    rational.only_part(piece.exact(), rest.exact(), result.exact())
  }

  piece.div(piece.add(rest)) else panic("the shares add up to at least 1")
}

fn brought(amount: Amount, shares: Range) -> Range? {
  if amount.is_estimated { none } else { shares.times(amount.value) }
}
