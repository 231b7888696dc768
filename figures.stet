// Figures that can be added up, such as people or sales, for the categories of one scheme.

import ./fraction { Fraction }
import ./rounding
import ./tally { Amount, Place, Tally }

pub data Figure { category: Text, value: Fraction, is_estimated: Bool = false }

// An amount that had nowhere to go, under the last scheme and category that it reached.
pub data Unmapped { scheme: Text, category: Text, value: Fraction, is_estimated: Bool = false }

// `==` compares the scheme, the values, the marks and what's unmapped, in any order.
pub type Figures {
  pub readonly scheme: Text,
  internal readonly tally: Tally,

  // Adding up a restated tally is slow, as its unlike denominators only cancel at the very end.
  grand_total: Fraction,
}
  claim @grand_total.exact() == @tally.sum()

pub Figures is Equal

pub fn Figures.new(scheme: Str) -> Figures { Figures.of_tally(scheme, Tally(), Fraction(0)) }

internal fn Figures.of_tally(
  scheme: Str,
  take amounts: Tally,
  take grand_total: Fraction,
) -> Figures {
  proved require grand_total.exact() == amounts.sum()

  Figures { scheme, tally: amounts, grand_total }
}

// Makes figures from whole numbers. Those for the same category are added together.
pub fn Figures.of(scheme: Str, counts: [(Str, Int)]) -> Figures {
  var figures = Figures(scheme)
  for (category, count) in counts { figures.add(category, Fraction(count)) }
  figures
}

// Adds to a category's figure, which is then an estimate if either part is.
pub fn Figures.add(edit self, category: Str, take value: Fraction, is_estimated: Bool = false) {
  claim @total().exact() == (old self).total().exact().add((old value).exact())

  @grand_total = @grand_total.add(value)
  @tally.add(:category(category), Amount { value, is_estimated })
}

// Returns none if nothing was added or carried to this category.
pub fn Figures.get(self, category: Str) -> Figure? {
  amount = try @tally.amounts.get(:category(category))
  Figure { category, value: amount.value, is_estimated: amount.is_estimated }
}

// The figures in this scheme, sorted by category.
pub fn Figures.mapped(self) -> List<Figure> {
  var figures = @tally.amounts.filter_map((place, amount) => {
    :category(category) = place else return none
    some(Figure { category, value: amount.value, is_estimated: amount.is_estimated })
  })

  figures.sort_by(figure => figure.category[..])
  figures
}

// What was left behind on the way to this scheme, sorted by scheme and category.
pub fn Figures.unmapped(self) -> List<Unmapped> {
  var left = @tally.amounts.filter_map((place, amount) => {
    :unmapped(scheme, category) = place else return none
    some(Unmapped { scheme, category, value: amount.value, is_estimated: amount.is_estimated })
  })

  left.sort_by(item => (item.scheme[..], item.category[..]))
  left
}

// The grand total, which includes what's unmapped and any rounding difference.
pub fn Figures.total(self) -> Fraction { @grand_total }

// Rounds each figure and each unmapped amount up or down to a multiple of `unit`, and keeps the
// total. Those with the largest remainders go up. Do this last, since it loses exactness.
pub fn Figures.rounded(self, unit: Fraction = Fraction(1)) -> Figures {
  require not unit.is_negative() and not unit.is_zero()
  claim result.total() == @total()

  Figures.of_tally(@scheme, rounding.to_multiples(@tally, @grand_total, unit), @grand_total)
}

// The part of the total that rounded figures can't show. It's 0 unless they were rounded to a unit
// that the total isn't a multiple of.
pub fn Figures.rounding_difference(self) -> Fraction { @tally.value_at(:rounding) }

internal fn Figures.sum_of(self, categories: [Text]) -> Amount {
  var sum = Amount { value: Fraction(0) }
  for category in categories {
    if @tally.amounts.get(:category(category)) is some(amount) { sum = sum.plus(amount) }
  }

  sum
}

internal fn Figures.without(self, categories: [Text]) -> Figures {
  removed = Set.of(categories.map(category => Place.category(category)))
  var rest = Tally()
  for place, amount in @tally.amounts {
    if not removed.has(place) { rest.add(place, amount) }
  }

  Figures.of_tally(@scheme, rest, rest.total())
}

pub Figure is Shown {
  fn text(self) -> Text { "{@category}: {@value}{mark(@is_estimated)}" }
}

pub Unmapped is Shown {
  fn text(self) -> Text {
    "unmapped from {@category} in {@scheme}: {@value}{mark(@is_estimated)}"
  }
}

// A line for each figure, each unmapped amount and any rounding difference.
pub Figures is Shown {
  fn text(self) -> Text {
    var lines = @mapped().map(figure => "{figure}") + @unmapped().map(left => "{left}")
    difference = @rounding_difference()
    if not difference.is_zero() { lines.push("rounding difference: {difference}") }
    lines.join("\n")
  }
}

fn mark(is_estimated: Bool) -> Str {
  if is_estimated { " (estimated)" } else { "" }
}
