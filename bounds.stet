// Restated figures, along with how far each could be off.

import ./figures { Figure, Figures, Unmapped }
import ./fraction { Fraction }
import ./rounding
import ./tally { Place }

// The lowest and the highest that an amount could be.
pub data Range { low: Fraction, high: Fraction }

// Widens it to multiples of `unit`: the low goes down, and the high goes up.
pub fn Range.rounded(self, unit: Fraction = Fraction(1)) -> Range {
  require not unit.is_negative() and not unit.is_zero()

  Range { low: rounding.rounded_down(@low, unit), high: rounding.rounded_up(@high, unit) }
}

internal fn Range.exactly(value: Fraction) -> Range { Range { low: value, high: value } }

internal fn Range.times(self, value: Fraction) -> Range {
  (first, second) = (value.mul(@low), value.mul(@high))
  if value.is_negative() {
    Range { low: second, high: first }
  } else {
    Range { low: first, high: second }
  }
}

// The range of a sum of amounts that vary on their own. It has none if one of them has none.
internal fn Range.sum(pieces: [Range?]) -> Range? {
  if pieces.any(piece => piece is none) { return none }
  Range {
    low: Fraction.sum(pieces.filter_map(piece => piece?.low)),
    high: Fraction.sum(pieces.filter_map(piece => piece?.high)),
  }
}

// There's no range if an amount that leads here was an estimate already.
pub data RangedFigure { figure: Figure, range: Range? }
pub data RangedUnmapped { unmapped: Unmapped, range: Range? }

// A restated table, and the range of each figure and unmapped amount that has one.
pub type Ranges { pub readonly figures: Figures, by_place: Map<Place, Range> }

pub Ranges is Equal

internal fn Ranges.of(take restated: Figures, take by_place: Map<Place, Range>) -> Ranges {
  Ranges { figures: restated, by_place }
}

// Returns none if nothing was carried to this category.
pub fn Ranges.get(self, category: Str) -> RangedFigure? { @ranged(try @figures.get(category)) }

// The figures in the new scheme, sorted by category.
pub fn Ranges.mapped(self) -> List<RangedFigure> {
  @figures.mapped().map(figure => @ranged(figure))
}

fn Ranges.ranged(self, figure: Figure) -> RangedFigure {
  RangedFigure { figure, range: @by_place.get(:category(figure.category)) }
}

// What was left behind, sorted by scheme and category.
pub fn Ranges.unmapped(self) -> List<RangedUnmapped> {
  @figures.unmapped().map(left => RangedUnmapped {
    unmapped: left,
    range: @by_place.get(:unmapped(left.scheme, left.category)),
  })
}

// Rounds the figures as `Figures.rounded` does, and widens each range to multiples of `unit`.
pub fn Ranges.rounded(self, unit: Fraction = Fraction(1)) -> Ranges {
  require not unit.is_negative() and not unit.is_zero()

  var by_place = Map<Place, Range>()
  for place, range in @by_place { by_place[place] = range.rounded(unit) }
  Ranges { figures: @figures.rounded(unit), by_place }
}

pub Range is Shown {
  fn text(self) -> Text { "from {@low} to {@high}" }
}

pub RangedFigure is Shown {
  fn text(self) -> Text { "{@figure}, {range_text(@range)}" }
}

pub RangedUnmapped is Shown {
  fn text(self) -> Text { "{@unmapped}, {range_text(@range)}" }
}

// The lines of the restated table, each with its range. A rounding difference has none.
pub Ranges is Shown {
  fn text(self) -> Text {
    @figures.text_of(@mapped().map(figure => "{figure}") + @unmapped().map(left => "{left}"))
  }
}

fn range_text(range: Range?) -> Text {
  if range is some(known) { "{known}" } else { "no range" }
}
