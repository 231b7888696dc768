// A plain model of ranges and regions. An amount is at its lowest and its highest at a corner of
// the allowed splits, so the model tries every corner of each old category.

import crosswalk { Crosswalk, Figures, Fraction, Problem, Range, Region, RegionPart }
import ./model { Code }

pub table Limit | halves: Int? {
  unlimited     | none
  even          | 2
  one_and_half  | 3
  triple        | 6
}

pub fn Limit.factor(self) -> Fraction? { Fraction(try @halves, 2) }

// A category, and the scheme where it was left if it's unmapped.
type End = (Text?, Text)
type Split = List<(End, Fraction)>

fn total(values: [Fraction]) -> Fraction {
  var sum = Fraction(0)
  for value in values { sum = sum.add(value) }
  sum
}

fn own_split(walk: Crosswalk, source: Str) -> Split {
  shares = walk.shares(source)
  shares.mapped().map(share => ((none, share.category), share.value))
    + shares.unmapped().map(left => ((some(left.scheme), left.category), left.value))
}

fn share_of(split: Split, ends: [End]) -> Fraction {
  total(split.filter(((end, _)) => ends.has(end)).map(((_, share)) => share))
}

// With no limit, it all goes to one place. With one, each share is multiplied by 1 or the factor.
fn corners(own: Split, limit: Limit) -> List<Split> {
  if limit.factor() is some(factor) and not own.any(((_, share)) => share.is_zero()) {
    var splits: List<Split> = [[]]
    for (end, share) in own {
      splits =
        splits.flat_map(split => [split + [(end, share)], split + [(end, share.mul(factor))]])
    }

    return splits.map(split => scaled(split))
  }

  own.map(((end, _)) => [(end, Fraction(1))])
}

fn scaled(split: Split) -> Split {
  sum = total(split.map(((_, share)) => share))
  split.map(((end, share)) => (end, share.div(sum) else panic("a share is above 0")))
}

// What each old category that leads to one of `ends` brings there, in order of name.
fn parts_of(walk: Crosswalk, given: Figures, ends: [End], limit: Limit) -> List<RegionPart> {
  Code.all.filter_map(code => {
    own = own_split(walk, code.name)
    if not own.any(((end, _)) => ends.has(end)) { return none }
    var part = RegionPart {
      source: code.name,
      share: share_of(own, ends),
      amount: none,
      range: none,
    }

    figure = given.get(code.name) else return some(part)
    part.amount = figure.value.mul(part.share)
    var amounts = corners(own, limit).map(split => figure.value.mul(share_of(split, ends)))
    amounts.sort_with((a, b) => a.compare(b) < 0)
    if not figure.is_estimated {
      part.range = Range { low: amounts[0], high: amounts[amounts.size - 1] }
    }

    some(part)
  })
}

fn range_of(parts: [RegionPart]) -> Range? {
  var low = Fraction(0), high = Fraction(0)
  for part in parts {
    if part.amount is none { continue }
    range = try part.range
    low = low.add(range.low)
    high = high.add(range.high)
  }

  Range { low, high }
}

// Nothing that's given may be unmapped already.
pub fn expect_ranges(walk: Crosswalk, given: Figures, limit: Limit) {
  (ranges, restated) = (walk.ranges(given, limit.factor()), walk.apply(given))
  expect ranges.mapped().map(ranged => ranged.figure) == restated.mapped()
  expect ranges.unmapped().map(ranged => ranged.unmapped) == restated.unmapped()
  for ranged in ranges.mapped() {
    expect ranged.range == range_of(parts_of(walk, given, [(none, ranged.figure.category)], limit))
    expect ranges.get(ranged.figure.category) == ranged
  }

  for ranged in ranges.unmapped() {
    end: End = (ranged.unmapped.scheme, ranged.unmapped.category)
    expect ranged.range == range_of(parts_of(walk, given, [end], limit))
  }

  for group in walk.groups().comparable {
    if walk.region(given, group.targets, limit.factor()).range is some(range) {
      expect range.low == range.high
    }
  }
}

pub fn expect_region(walk: Crosswalk, given: Figures, codes: [Code], limit: Limit) {
  (known, all) = (walk.targets(), model.names(codes))
  if all.first_where(name => not known.has(name)) is some(name) {
    expect walk.region(given, all, limit.factor()) fails Problem.unknown_target(name)
  }

  names = all.filter(name => known.has(name))
  results = walk.apply(given).mapped().filter(figure => names.has(figure.category))
  var parts = parts_of(walk, given, names.map(name => (none, name)), limit)
  parts.sort_with(
    (a, b) => b.range is some(narrow) and (a.range is none or is_wider(a.range, narrow))
  )
  expect walk.region(given, names, limit.factor()) == Region {
    value: total(results.map(figure => figure.value)),
    is_estimated: results.any(figure => figure.is_estimated),
    is_partial: results.any(figure => figure.is_partial) or results.size < Set.of(names).size,
    range: range_of(parts),
    parts,
  }
}

fn is_wider(range: Range?, other: Range) -> Bool {
  range is some(wide) and wide.high.add(other.low).compare(other.high.add(wide.low)) > 0
}
