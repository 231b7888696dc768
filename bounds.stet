// Restated figures, along with how far each could be off.

import ./figures { Figure, Figures, Unmapped }
import ./fraction { Fraction }
import ./rational { Rational, zero }
import ./rounding
import ./sums { sum_over }
import ./tally { Place }

// The lowest and the highest that an amount could be.
pub data Range { low: Fraction, high: Fraction }

internal spec type Side = low | high

// The end of a range, or 0 if there's none.
internal spec fn end_of(range: Range?, side: Side) -> Rational {
  known = range else return zero()
  if side is :low { known.low.exact() } else { known.high.exact() }
}

internal spec fn Range.holds(self, value: Rational) -> Bool {
  @low.exact().is_at_most(value) and value.is_at_most(@high.exact())
}

// A negative amount brings the least when its share is the most.
internal spec fn Side.for_share_of(self, amount: Rational) -> Side {
  if (self is :low) != amount.is_negative() { :low } else { :high }
}

// Widens it to multiples of `unit`: the low goes down, and the high goes up.
pub fn Range.rounded(self, unit: Fraction = Fraction(1)) -> Range {
  require not unit.is_negative() and not unit.is_zero()
  claim result.low.exact() == @low.exact().rounded_down(unit.exact())
  claim result.high.exact() == @high.exact().rounded_up(unit.exact())
  claim every value: Rational {
    if @holds(value) { result.holds(value) }
  } by {
    rational.between_multiples(@low.exact(), unit.exact())
    rational.between_multiples(@high.exact(), unit.exact())

    // Each end only moves outward.
    rational.order_is_transitive(result.low.exact(), @low.exact(), value)
    rational.order_is_transitive(value, @high.exact(), result.high.exact())
  }

  Range { low: rounding.rounded_down(@low, unit), high: rounding.rounded_up(@high, unit) }
}

internal fn Range.exactly(value: Fraction) -> Range { Range { low: value, high: value } }

internal fn Range.times(self, value: Fraction) -> Range {
  claim every side: Side {
    end_of(result, side) == value.exact().mul(end_of(self, side.for_share_of(value.exact())))
  }

  (first, second) = (value.mul(@low), value.mul(@high))
  if value.is_negative() {
    Range { low: second, high: first }
  } else {
    Range { low: first, high: second }
  }
}

// The range of a sum of amounts that vary on their own. It has none if one of them has none.
internal fn Range.sum(pieces: [Range?]) -> Range? {
  claim (result is none) == any piece in pieces { piece is none }
  claim every side: Side {
    result is none or end_of(result, side) == sum_over(pieces, piece => end_of(piece, side))
  }

  if pieces.any(piece => piece is none) { return none }
  lows = pieces.map(piece => piece?.low else panic("each piece has a range"))
  highs = pieces.map(piece => piece?.high else panic("each piece has a range"))
  proof sums.paired(lows, pieces, low => low.exact(), piece => end_of(piece, :low))
  proof sums.paired(highs, pieces, high => high.exact(), piece => end_of(piece, :high))
  Range { low: Fraction.sum(lows), high: Fraction.sum(highs) }
}

// There's no range if an amount that leads here was an estimate already.
pub data RangedFigure { figure: Figure, range: Range? }
pub data RangedUnmapped { unmapped: Unmapped, range: Range? }

// A restated table, and the range of each figure and unmapped amount that has one.
pub type Ranges { pub readonly figures: Figures, by_place: Map<Place, Range> }

pub Ranges is Equal

internal spec fn Ranges.at(self, place: Place) -> Range? { @by_place.get(place) }

internal fn Ranges.of(take restated: Figures, take by_place: Map<Place, Range>) -> Ranges {
  Ranges { figures: restated, by_place }
}

// Returns none if nothing was carried to this category.
pub fn Ranges.get(self, category: Str) -> RangedFigure? {
  claim result?.figure == @figures.get(category)
  claim if result is some(ranged) { ranged.range == @at(:category(category)) }

  @ranged(try @figures.get(category))
}

// The figures in the new scheme, sorted by category.
pub fn Ranges.mapped(self) -> List<RangedFigure> {
  claim result.map(ranged => ranged.figure) == @figures.mapped()
  claim every ranged in result { ranged.range == @at(:category(ranged.figure.category)) }

  @figures.mapped().map(figure => @ranged(figure))
}

fn Ranges.ranged(self, figure: Figure) -> RangedFigure {
  RangedFigure { figure, range: @by_place.get(:category(figure.category)) }
}

// What was left behind, sorted by scheme and category.
pub fn Ranges.unmapped(self) -> List<RangedUnmapped> {
  claim result.map(ranged => ranged.unmapped) == @figures.unmapped()
  claim every ranged in result {
    ranged.range == @at(:unmapped(ranged.unmapped.scheme, ranged.unmapped.category))
  }

  @figures.unmapped().map(left => RangedUnmapped {
    unmapped: left,
    range: @by_place.get(:unmapped(left.scheme, left.category)),
  })
}

// Rounds the figures as `Figures.rounded` does, and widens each range to multiples of `unit`.
pub fn Ranges.rounded(self, unit: Fraction = Fraction(1)) -> Ranges {
  require not unit.is_negative() and not unit.is_zero()
  claim identical(result.figures, @figures.rounded(unit))
  claim every place: Place {
    result.at(place) == @at(place).map(range => range.rounded(unit))
  }

  var by_place = Map<Place, Range>()
  for place, range in @by_place { by_place[place] = range.rounded(unit) }
  Ranges { figures: @figures.rounded(unit), by_place }
}

pub Range is Shown {
  fn text(self) -> Text { "from {@low} to {@high}" }
}

pub RangedFigure is Shown {
  fn text(self) -> Text { "{@figure}, {range_text(@range)}" }
}

pub RangedUnmapped is Shown {
  fn text(self) -> Text { "{@unmapped}, {range_text(@range)}" }
}

// The lines of the restated table, each with its range. A rounding difference has none.
pub Ranges is Shown {
  fn text(self) -> Text {
    @figures.text_of(@mapped().map(figure => "{figure}") + @unmapped().map(left => "{left}"))
  }
}

fn range_text(range: Range?) -> Text {
  if range is some(known) { "{known}" } else { "no range" }
}
