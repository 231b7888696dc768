// The total of several new categories, and how far it could be off. A split inside a region doesn't
// matter, so its range is often narrower than the sum of theirs.

part of crosswalk

// It's estimated if one of its results is, and partial if one is partial or missing. There's no
// range if a figure that leads to it was an estimate already.
pub data Region {
  value: Fraction,
  is_estimated: Bool,
  is_partial: Bool,
  range: Range?,
  parts: List<RegionPart>,  // Those with no range come first, then the widest. Ties go by name.
}

// What the old category `source` brings to a region. One with no figure has no amount or range.
pub data RegionPart { source: Text, share: Fraction, amount: Fraction?, range: Range? }

// Totals what `apply` would give to the new categories in `names`, with a range as in `ranges`. A
// repeated name counts once. It only looks at the links that lead to the region.
pub fn Crosswalk.region(self, given: Figures, names: [Text], factor: Fraction? = none) -> Region
    fails Problem {
  check_factor(factor)
  check_scheme(@from, given.scheme)
  if names.first_where(name => not @knows_target(name)) is some(name) {
    fail Problem.unknown_target(name)
  }

  inside = @shares_into(Set.of(names))
  parts = inside.map((source, shares) => @part_from(source, shares, given, factor))
  counted = parts.filter(part => part.amount is not none)
  Region {
    value: Fraction.sum(parts.filter_map(part => part.amount)),
    is_estimated: inside.any((source, _) => @brings_estimate(source, given)),
    is_partial: names.any(name => @enlarged.has(name))
      or inside.any((source, _) => not given.has_whole_figure(source)),
    range: Range.sum(counted.map(part => part.range)),
    parts: by_doubt(parts),
  }
}

fn Crosswalk.knows_target(self, name: Text) -> Bool {
  @sources_by_target.has(name) or @enlarged.has(name)
}

// For each old category that leads to one of `targets`, the share that it gives to each of those.
fn Crosswalk.shares_into(self, targets: Set<Text>) -> Map<Text, List<Fraction>> {
  var shares = Map<Text, List<Fraction>>()
  for target in targets {
    sources = @sources_by_target.get(target) else continue
    for source in sources {
      shares.get_or_insert(source, []).push(@rows[source].value_at(:category(target)))
    }
  }

  shares
}

fn Crosswalk.part_from(
  self,
  source: Text,
  shares: [Fraction],
  given: Figures,
  factor: Fraction?,
) -> RegionPart {
  share = Fraction.sum(shares)
  figure = given.tally.amounts.get(:category(source))
    else return RegionPart { source, share, amount: none, range: none }
  is_all = shares.size == @rows[source].amounts.size
  range = brought(figure, @share_range(source, share, is_all, factor))
  RegionPart { source, share, amount: figure.value.mul(share), range }
}

fn Crosswalk.brings_estimate(self, source: Text, given: Figures) -> Bool {
  figure = given.tally.amounts.get(:category(source)) else return false
  figure.is_estimated or @rows[source].is_split()
}

// Each width is worked out once, and not for every comparison.
fn by_doubt(parts: [RegionPart]) -> List<RegionPart> {
  var ranked =
    parts.map(part => Ranked { part, width: part.range.map(range => range.high.sub(range.low)) })
  ranked.sort_with(is_more_doubtful)
  ranked.map(each => each.part)
}

data Ranked { part: RegionPart, width: Fraction? }

fn is_more_doubtful(a: Ranked, b: Ranked) -> Bool {
  if a.width == b.width { return a.part.source < b.part.source }
  (first, second) = (a.width else return true, b.width else return false)
  first.compare(second) > 0
}
