// The total of several new categories, and how far it could be off. A split inside a region doesn't
// matter, so its range is often narrower than the sum of theirs.

part of crosswalk

// It's estimated if one of its results is, and partial if one is partial or missing. There's no
// range if a figure that leads to it was an estimate already.
pub data Region {
  value: Fraction,
  is_estimated: Bool,
  is_partial: Bool,
  range: Range?,
  parts: List<RegionPart>,  // Those with no range come first, then the widest. Ties go by name.
}

// What the old category `source` brings to a region. One with no figure has no amount or range.
pub data RegionPart { source: Text, share: Fraction, amount: Fraction?, range: Range? }

// Totals what `apply` would give to the new categories in `names`, with a range as in `ranges`. A
// repeated name counts once. It only looks at the links that lead to the region.
pub fn Crosswalk.region(self, given: Figures, names: [Text], factor: Fraction? = none) -> Region
    fails Problem {
  claim succeeds == @has_region(given, names, factor)
  claim if succeeds { @is_region_of(result, given, names, factor) }
  claim if succeeds {
    result.value.exact() == sum_over(result.parts, part => part.brings())
  }

  check_factor(factor)
  check_scheme(@from, given.scheme)
  if names.first_where(name => not @knows_target(name)) is some(name) {
    fail Problem.unknown_target(name)
  }

  parts = by_doubt(@parts_of(given, names, factor))

  // A part with no figure adds nothing.
  amounts = parts.map(part => part.amount else Fraction(0))
  pieces = parts.map(part => RangePiece {
    range: if part.amount is none { some(Range.exactly(Fraction(0))) } else { part.range },
  })

  proof {
    parts_add_up(self, parts, given.tally, places_of(names), factor)
    parts_have_marks(self, parts, given, names, factor)
    sums.paired(amounts, parts, amount => amount.exact(), part => part.brings())
    sums.paired(pieces, parts, piece => end_of(piece.range, :low), part => end_of(part.range, :low))
    sums.paired(
      pieces,
      parts,
      piece => end_of(piece.range, :high),
      part => end_of(part.range, :high),
    )
  }

  Region {
    value: Fraction.sum(amounts),
    is_estimated: parts.any(part => @brings_estimate(part.source, given)),
    is_partial: names.any(name => @gained_ground.has(name))
      or parts.any(part => not given.has_whole_figure(part.source)),
    range: Range.sum(pieces),
    parts,
  }
}

fn Crosswalk.knows_target(self, name: Text) -> Bool {
  claim result == @has_target(name)

  proof listed_targets_are_reached(self)
  @sources_by_target.has(name) or @gained_ground.has(name)
}

fn Crosswalk.parts_of(self, given: Figures, names: [Text], factor: Fraction?) -> List<RegionPart> {
  proved require is_factor(factor)
  claim @are_parts(result, given.tally, places_of(names), factor)

  linked = @links_into(Set.of(names))
  var parts = List<RegionPart>()
  for source, targets in linked {
    invariant parts.all_distinct(part => part.source)
    invariant every part in parts {
      not _rest.has(part.source) and @is_part(part, given.tally, places_of(names), factor)
    }

    invariant every each, _ in linked {
      _rest.has(each) or any part in parts { part.source == each }
    }

    proof only_links_matter(self, source, targets.keys(), names, factor)
    parts.push(@part_from(source, targets, given, factor))
  }

  parts
}

// For each old category that leads to any of `targets`, those that it leads to.
fn Crosswalk.links_into(self, targets: Set<Text>) -> Map<Text, Set<Text>> {
  claim every _, found in result { found.size > 0 }
  claim every source: Text {
    every name: Text {
      is_found(result, source, name) == (targets.has(name) and @is_linked(source, name))
    }
  }

  var linked = Map<Text, Set<Text>>()
  for target in targets {
    invariant every source: Text {
      every name: Text {
        is_found(linked, source, name)
          == (targets.has(name) and not _rest.has(name) and @is_linked(source, name))
      }
    }

    if @sources_by_target.get(target) is some(sources) { add_links(sources, target, edit linked) }
  }

  linked
}

fn add_links(sources: [Text], target: Text, edit linked: Map<Text, Set<Text>>) {
  proved require every _, found in linked { found.size > 0 }
  claim every _, found in linked { found.size > 0 }
  claim every each: Text {
    every name: Text {
      is_found(linked, each, name)
        == (is_found(old linked, each, name) or (name == target and sources.has(each)))
    }
  }

  for at, source in sources {
    invariant every _, found in linked { found.size > 0 }
    invariant every each: Text {
      every name: Text {
        is_found(linked, each, name)
          == (is_found(old linked, each, name) or (name == target and sources[..at].has(each)))
      }
    }

    linked.get_or_insert(source, Set()).add(target)
  }
}

// `targets` are the region's categories that `source` leads to.
fn Crosswalk.part_from(
  self,
  source: Text,
  targets: Set<Text>,
  given: Figures,
  factor: Fraction?,
) -> RegionPart {
  spec inside = places_of(targets.keys())
  proved require is_factor(factor), @leads_into(:category(source), inside)
  claim result.source == source and @is_part(result, given.tally, inside, factor)

  row = @rows[source]
  shares = targets.keys().map(target => row.value_at(:category(target)))
  proof shares_add_up(self, source, targets.keys(), shares)
  share = Fraction.sum(shares)
  figure = given.tally.amounts.get(:category(source))
    else return RegionPart { source, share, amount: none, range: none }

  // This stops at the first place outside, so a long row costs no more than its links to the
  // region.
  is_all = row.shares.all((end, _) => end is :category(target) and targets.has(target))
  prove is_all == @stays_in(:category(source), inside)
  extremes = @share_range(source, share, is_all, factor)
  prove every side: Side {
    end_of(extremes, side) == @share_bound(:category(source), inside, factor, side)
  }

  RegionPart { source, share, amount: figure.value.mul(share), range: brought(figure, extremes) }
}

fn Crosswalk.brings_estimate(self, source: Text, given: Figures) -> Bool {
  claim result == @is_estimate_from(:category(source), given.tally)

  figure = given.tally.amounts.get(:category(source)) else return false
  figure.is_estimated or @rows[source].is_split()
}

// Each width is worked out once, and not for every comparison.
fn by_doubt(parts: [RegionPart]) -> List<RegionPart> {
  proved require parts.all_distinct(part => part.source)
  claim result.all_distinct(part => part.source)
  claim (every part in result { parts.has(part) }) and every part in parts { result.has(part) }

  var ranked =
    parts.map(part => Ranked { part, width: part.range.map(range => range.high.sub(range.low)) })
  ranked.sort_with(is_more_doubtful)
  ranked.map(each => each.part)
}

data Ranked { part: RegionPart, width: Fraction? }

fn is_more_doubtful(a: Ranked, b: Ranked) -> Bool {
  if a.width == b.width { return a.part.source < b.part.source }
  (first, second) = (a.width else return true, b.width else return false)
  first.compare(second) > 0
}
