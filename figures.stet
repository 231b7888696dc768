// Figures that can be added up, such as people or sales, for the categories of one scheme.

part proofs/listing

import ./fraction { Fraction }
import ./place { Place }
import ./problem { Problem, check_scheme }
import ./proofs/rational { Rational, ratio, zero }
import ./rounding
import ./proofs/sums { sum_over }
import ./tally { Amount, Tally }

pub data Figure {
  category: Text,
  value: Fraction,
  is_estimated: Bool = false,  // Some of it came through a split.
  is_partial: Bool = false,    // It leaves out a part of its category.
}

// An amount that had nowhere to go, under the last scheme and category that it reached.
pub data Unmapped { scheme: Text, category: Text, value: Fraction, is_estimated: Bool = false }

// `==` compares the scheme, the values, the marks and what's unmapped, in any order.
pub type Figures {
  pub readonly scheme: Text,
  internal readonly tally: Tally,

  // The categories whose figures are partial. Nothing else in a tally can have this mark.
  internal readonly partial: Set<Text>,

  // Adding up a restated tally is slow, as its unlike denominators only cancel at the very end.
  grand_total: Fraction,
}
  claim @grand_total.exact() == @tally.sum()
  claim every category in @partial { @tally.has(:category(category)) }

pub Figures is Equal

pub fn Figures.new(scheme: Str) -> Figures {
  claim result.scheme == scheme and result.tally.amounts.size == 0 and result.partial.size == 0

  Figures.of_tally(scheme, Tally(), Set(), Fraction(0))
}

internal fn Figures.of_tally(
  scheme: Str,
  take amounts: Tally,
  take partial: Set<Text>,
  take grand_total: Fraction,
) -> Figures {
  proved require grand_total.exact() == amounts.sum()
  proved require every category in partial { amounts.has(:category(category)) }

  Figures { scheme, tally: amounts, partial, grand_total }
}

// Makes figures from whole numbers. Those for the same category are added together.
pub fn Figures.of(scheme: Str, counts: [(Str, Int)]) -> Figures {
  claim result.scheme == scheme and result.has_counts(counts) and result.partial.size == 0

  var figures = Figures(scheme)
  for at, (category, count) in counts {
    invariant figures.scheme == scheme and figures.has_counts(counts[..at])

    prove every place: Place {
      figures.tally.at(place).add(zero()) == figures.tally.at(place)
    } by {
      rational.identities(figures.tally.at(place))
    }

    figures.add(category, Fraction(count))
  }

  figures
}

// Adds to a category's figure, which then has any mark that either part has.
pub fn Figures.add(
  edit self,
  category: Str,
  take value: Fraction,
  is_estimated: Bool = false,
  is_partial: Bool = false,
) {
  claim @total().exact() == (old self).total().exact().add((old value).exact())
  claim @scheme == old @scheme
  claim every place: Place {
    (before, is_here) = (old @tally, place == :category(category))
    @tally.at(place)
        == (if is_here { before.at(place).add((old value).exact()) } else { before.at(place) })
      and @tally.has(place) == (before.has(place) or is_here)
      and @tally.is_marked(place) == (before.is_marked(place) or (is_here and is_estimated))
  }

  claim every name: Text {
    @partial.has(name) == ((old @partial).has(name) or (name == category and is_partial))
  }

  @grand_total = @grand_total.add(value)
  @tally.add(:category(category), Amount { value, is_estimated })
  if is_partial { @partial.add(category) }
}

// Adds two tables of the same scheme: their figures, what's unmapped and their rounding
// differences. Each sum has any mark that either part has, and what's in only one table is kept as
// it is.
pub fn Figures.plus(self, other: Figures) -> Figures fails Problem {
  claim fails == (other.scheme != @scheme)
  claim if succeeds { result.is_sum_of(self, other) }
  claim if succeeds {
    result.total().exact() == @total().exact().add(other.total().exact())
  }

  check_scheme(@scheme, other.scheme)
  var amounts = copy @tally
  amounts.add_all(other.tally)

  // Differences that cancel leave no entry, or `==` would tell apart tables that show the same.
  amounts.remove_if_zero(:rounding)
  Figures.of_tally(
    @scheme,
    amounts,
    @partial.union(other.partial),
    @grand_total.add(other.grand_total),
  )
}

// Returns none if nothing was added or carried to this category.
pub fn Figures.get(self, category: Str) -> Figure? {
  claim (result is not none) == @tally.has(:category(category))
  claim if result is some(figure) { figure.category == category and @holds(figure) }

  amount = try @tally.amounts.get(:category(category))
  @figure(category, amount)
}

// The figures in this scheme, sorted by category.
pub fn Figures.mapped(self) -> List<Figure> {
  claim @has_mapped(result)

  var figures = @tally.amounts.filter_map((place, amount) => {
    :category(category) = place else return none
    some(@figure(category, amount))
  })

  prove figures.all_distinct(figure => figure.place())
  figures.sort_by(figure => figure.category[..])
  prove figures.all_distinct(figure => figure.place())
  figures
}

fn Figures.figure(self, category: Str, amount: Amount) -> Figure {
  Amount { value, is_estimated } = amount
  Figure { category, value, is_estimated, is_partial: @partial.has(category) }
}

// What was left behind on the way to this scheme, sorted by scheme and category.
pub fn Figures.unmapped(self) -> List<Unmapped> {
  claim @has_unmapped(result)

  var left = @tally.amounts.filter_map((place, amount) => {
    :unmapped(scheme, category) = place else return none
    some(Unmapped { scheme, category, value: amount.value, is_estimated: amount.is_estimated })
  })

  prove left.all_distinct(item => item.place())
  left.sort_by(item => (item.scheme[..], item.category[..]))
  prove every place, _ in @tally.amounts {
    place is not :unmapped(_, _) or any item in left { item.place() == place }
  }

  left
}

// The grand total, which includes what's unmapped and any rounding difference.
pub fn Figures.total(self) -> Fraction { @grand_total }

// Rounds each figure and each unmapped amount up or down to a multiple of `unit`, and keeps the
// total. Those with the largest remainders go up, but estimates are ranked apart from the rest, so
// that only estimates depend on a split. Do this last, since it loses exactness.
pub fn Figures.rounded(self, unit: Fraction = Fraction(1)) -> Figures {
  require not unit.is_negative() and not unit.is_zero()
  claim result.scheme == @scheme and result.total() == @total()
  claim rounding.is_rounding_of(result.tally, @tally, unit.exact())
  claim identical(result.partial, @partial)

  multiples = rounding.to_multiples(@tally, @grand_total, unit)
  Figures.of_tally(@scheme, multiples, @partial, @grand_total)
}

// The part of the total that rounded figures can't show. It's 0 unless they were rounded to a unit
// that the total isn't a multiple of.
pub fn Figures.rounding_difference(self) -> Fraction {
  claim result.exact() == @tally.at(:rounding)

  @tally.value_at(:rounding)
}

internal fn Figures.has_whole_figure(self, category: Str) -> Bool {
  claim result == @is_whole(category)

  @tally.amounts.has(:category(category)) and not @partial.has(category)
}

internal fn Figures.sum_of(self, categories: [Text]) -> Amount {
  claim result.value.exact() == @total_in(categories)
  claim result.is_estimated == @has_estimate_in(categories)

  values = categories.map(category => @tally.value_at(:category(category)))
  proof sums.paired(
    values,
    categories,
    value => value.exact(),
    category => @tally.at(:category(category)),
  )
  is_estimated = categories.any(category => @get(category) is some(figure) and figure.is_estimated)
  Amount { value: Fraction.sum(values), is_estimated }
}

internal fn Figures.without(self, categories: [Text]) -> Figures {
  claim result.is_rest_of(self, categories)

  removed = Set.of(categories.map(category => Place.category(category)))
  var rest = Tally()
  for place, amount in @tally.amounts {
    invariant every each: Place {
      is_kept = @tally.has(each) and not _rest.has(each) and not removed.has(each)
      rest.has(each) == is_kept
        and rest.at(each) == (if is_kept { @tally.at(each) } else { zero() })
        and rest.is_marked(each) == (is_kept and @tally.is_marked(each))
    }

    proof rational.identities(amount.value.exact())
    if not removed.has(place) { rest.add(place, amount) }
  }

  partial = @partial.filter(category => not removed.has(:category(category)))
  Figures.of_tally(@scheme, rest, partial, rest.total())
}

// What a caller is shown adds up to exactly the grand total.
pub proof fn shown_amounts_add_up(figures: Figures) {
  mapped = sum_over(figures.mapped(), figure => figure.value.exact())
  unmapped = sum_over(figures.unmapped(), item => item.value.exact())

  claim mapped.add(unmapped).add(figures.rounding_difference().exact()) == figures.total().exact()

  lists_add_up(figures, figures.mapped(), figures.unmapped())
}

spec fn Figures.has_counts(self, counts: [(Str, Int)]) -> Bool {
  @total().exact() == sum_over(counts, ((_, count)) => ratio(count, 1)) and every place: Place {
    @tally.at(place) == sum_over(counts, ((category, count)) => {
      if place is :category(name) and name == category { ratio(count, 1) } else { zero() }
    })
      and @tally.has(place)
        == (any (category, _) in counts { place is :category(name) and name == category })
      and not @tally.is_marked(place)
  }
}

spec fn Figures.is_sum_of(self, a: Figures, b: Figures) -> Bool {
  @scheme == a.scheme
    and (every name: Text {
      @partial.has(name) == (a.partial.has(name) or b.partial.has(name))
    })
    and every place: Place {
      @tally.at(place) == a.tally.at(place).add(b.tally.at(place))
        and if place is :rounding {
          @tally.has(place) == (@tally.at(place) != zero())
        } else {
          @tally.has(place) == (a.tally.has(place) or b.tally.has(place))
            and @tally.is_marked(place) == (a.tally.is_marked(place) or b.tally.is_marked(place))
        }
    }
}

spec fn Figure.place(self) -> Place { :category(@category) }

spec fn Unmapped.place(self) -> Place { :unmapped(@scheme, @category) }

spec fn Figures.holds(self, figure: Figure) -> Bool {
  @tally.holds(figure.place(), figure.value, figure.is_estimated)
    and figure.is_partial == @partial.has(figure.category)
}

// The list has each figure once, with its value and its marks, in order.
spec fn Figures.has_mapped(self, list: [Figure]) -> Bool {
  (every figure in list { @holds(figure) })
    and (every place, _ in @tally.amounts {
      place is not :category(_) or any figure in list { figure.place() == place }
    })
    and every i in 0..list.size {
      every j in 0..i { list[j].category < list[i].category }
    }
}

spec fn Figures.has_unmapped(self, list: [Unmapped]) -> Bool {
  (every item in list { @tally.holds(item.place(), item.value, item.is_estimated) })
    and (every place, _ in @tally.amounts {
      place is not :unmapped(_, _) or any item in list { item.place() == place }
    })
    and every i in 0..list.size {
      every j in 0..i {
        (list[j].scheme, list[j].category) < (list[i].scheme, list[i].category)
      }
    }
}

// The category has a figure, and it isn't partial.
internal spec fn Figures.is_whole(self, category: Str) -> Bool {
  @tally.has(:category(category)) and not @partial.has(category)
}

internal spec fn Figures.total_in(self, categories: [Text]) -> Rational {
  sum_over(categories, category => @tally.at(:category(category)))
}

internal spec fn Figures.has_estimate_in(self, categories: [Text]) -> Bool {
  any category in categories { @tally.is_marked(:category(category)) }
}

internal spec fn Figures.is_whole_in(self, categories: [Text]) -> Bool {
  every category in categories { @is_whole(category) }
}

// These are all of `whole` but for `categories`, with the same values and marks.
internal spec fn Figures.is_rest_of(self, whole: Figures, categories: [Text]) -> Bool {
  @scheme == whole.scheme
    and (every name: Text {
      @partial.has(name) == (whole.partial.has(name) and not categories.has(name))
    })
    and every place: Place {
      if place is :category(name) and categories.has(name) {
        not @tally.has(place)
      } else {
        @tally.agrees_at(place, whole.tally)
      }
    }
}

pub Figure is Shown {
  fn text(self) -> Text { "{@category}: {@value}{marks(@is_estimated, @is_partial)}" }
}

pub Unmapped is Shown {
  fn text(self) -> Text {
    "unmapped from {@category} in {@scheme}: {@value}{marks(@is_estimated, is_partial: false)}"
  }
}

// A line for each figure, each unmapped amount and any rounding difference.
pub Figures is Shown {
  fn text(self) -> Text {
    @text_of(@mapped().map(figure => "{figure}") + @unmapped().map(left => "{left}"))
  }
}

// Joins the lines for a table's amounts, and one for any rounding difference.
internal fn Figures.text_of(self, take lines: List<Text>) -> Text {
  difference = @rounding_difference()
  if not difference.is_zero() { lines.push("rounding difference: {difference}") }
  lines.join("\n")
}

table marks(is_estimated: Bool, is_partial: Bool) -> Str {
  false | false => ""
  true  | false => " (estimated)"
  false | true  => " (partial)"
  true  | true  => " (estimated, partial)"
}
