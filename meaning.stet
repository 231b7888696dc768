// What a crosswalk means. The claims are written in these terms, and none of this is compiled.

part of crosswalk

// ### Applying and chaining

// Each result is the sum of figure times weight. It's there if some figure leads to it, and it's
// marked if one of those was split, or was an estimate already.
spec fn Crosswalk.restates(self, given: Tally, carried: Tally) -> Bool {
  starts = given.amounts.keys()
  every end: Place {
    carried.at(end) == sum_over(starts, start => given.at(start).mul(@weight(start, end)))
      and carried.has(end) == (any start in starts { @leads(start, end) })
      and carried.is_marked(end) == any start in starts {
        @leads(start, end) and (given.is_marked(start) or @splits(start))
      }
  }
}

// The value that `restates` asks for at one place.
spec fn Crosswalk.restated(self, given: Tally, end: Place) -> Rational {
  sum_over(given.amounts.keys(), start => given.at(start).mul(@weight(start, end)))
}

spec fn Crosswalk.has_shares(self, start: Place, shares: Tally) -> Bool {
  every end: Place {
    shares.at(end) == @weight(start, end)
      and shares.has(end) == @leads(start, end)
      and shares.is_marked(end) == (@leads(start, end) and @splits(start))
  }
}

spec fn Crosswalk.is_chain_of(self, first: Crosswalk, next: Crosswalk) -> Bool {
  @from == first.from
    and @to == next.to
    and (every source, _ in first.rows { @rows.has(source) })
    and every source, row in @rows {
      first.rows.has(source) and is_chained_row(first, next, :category(source), row)
    }
}

spec fn is_chained_row(first: Crosswalk, next: Crosswalk, start: Place, row: Row) -> Bool {
  middles = first.ends(start)
  every end: Place {
    row.at(end)
        == sum_over(middles, middle => first.weight(start, middle).mul(next.weight(middle, end)))
      and row.has(end) == (any middle in middles { next.leads(middle, end) })
      and row.is_rejoined(end) == any middle in middles {
        next.leads(middle, end)
          and (first.rejoins(start, middle)
            or next.rejoins(middle, end)
            or any other in middles { other != middle and next.leads(other, end) })
      }
  }
}

spec fn Crosswalk.ends(self, start: Place) -> [Place] {
  claim sums.is_distinct(result)
  claim every end in result { @leads(start, end) }
  claim every end: Place { result.has(end) == @leads(start, end) }

  if @row_at(start) is some(row) { row.shares.keys() } else { [@left_at(start)] }
}

spec fn Crosswalk.weight(self, start: Place, end: Place) -> Rational {
  if @row_at(start) is some(row) { return row.at(end) }
  if end == @left_at(start) { one() } else { zero() }
}

spec fn Crosswalk.leads(self, start: Place, end: Place) -> Bool {
  if @row_at(start) is some(row) { row.has(end) } else { end == @left_at(start) }
}

spec fn Crosswalk.splits(self, start: Place) -> Bool {
  row = @row_at(start) else return false
  row.shares.size > 1 or any _, share in row.shares { share.is_rejoined }
}

// Whether pieces that a chain split from `start` were joined again on the way to `end`.
spec fn Crosswalk.rejoins(self, start: Place, end: Place) -> Bool {
  @row_at(start) is some(row) and row.is_rejoined(end)
}

spec fn Crosswalk.row_at(self, start: Place) -> Row? {
  if start is :category(source) { @rows.get(source) } else { none }
}

// Where an amount ends up if the crosswalk has no row for it.
spec fn Crosswalk.left_at(self, start: Place) -> Place {
  if start is :category(source) { :unmapped(@from, source) } else { start }
}

// ### Ground that's covered, lost or gained

spec fn Crosswalk.reaches(self, target: Text) -> Bool {
  any _, row in @rows { row.has(:category(target)) }
}

spec fn are_sources_by_target(rows: Map<Text, Row>, sources: Map<Text, List<Text>>) -> Bool {
  opaque
  (every _, listed in sources { listed.size > 0 }) and every source: Text {
    every target: Text {
      is_listed(sources, source, target) == has_share(rows, source, target)
    }
  }
}

spec fn is_listed(sources: Map<Text, List<Text>>, source: Text, target: Text) -> Bool {
  sources.get(target) is some(listed) and listed.has(source)
}

spec fn has_share(rows: Map<Text, Row>, source: Text, target: Text) -> Bool {
  rows.get(source) is some(row) and row.has(:category(target))
}

spec fn Crosswalk.has_target(self, name: Text) -> Bool {
  @reaches(name) or @gained_ground.has(name)
}

spec fn Crosswalk.loses(self, source: Str) -> Bool {
  row = @rows.get(source) else return true
  any end, _ in row.shares { end is not :category(_) }
}

// Whether a category at the end of a chain holds something that the first scheme doesn't cover.
spec fn gains_ground(first: Crosswalk, next: Crosswalk, target: Text) -> Bool {
  next.gained_ground.has(target) or any middle, row in next.rows {
    row.has(:category(target)) and (first.gained_ground.has(middle) or not first.reaches(middle))
  }
}

// Whether the given figures leave out any of a new category.
spec fn Crosswalk.lacks_part_of(self, target: Text, given: Figures) -> Bool {
  @gained_ground.has(target)
    or any source, row in @rows { row.has(:category(target)) and not given.is_whole(source) }
}

spec fn Crosswalk.marks_partial(self, given: Figures, carried: Figures) -> Bool {
  every name: Text {
    carried.partial.has(name)
      == (carried.tally.has(:category(name)) and @lacks_part_of(name, given))
  }
}

// ### Making a crosswalk from links

// No weight is negative, and no link above 0 is given twice.
spec fn are_valid(links: [Link]) -> Bool {
  every at, link in links {
    not link.weight.exact().is_negative()
      and (link.weight.exact() == zero() or not is_given(links[..at], link.source, link.end()))
  }
}

spec fn Link.end(self) -> Place { :category(@target) }

spec fn Link.leaves(self, source: Text) -> Bool { @source == source and @weight.exact() != zero() }

spec fn is_given(links: [Link], source: Text, end: Place) -> Bool {
  any link in links { link.leaves(source) and link.end() == end }
}

spec fn given_total(links: [Link], source: Text) -> Rational {
  sum_over(links, link => if link.source == source { link.weight.exact() } else { zero() })
}

spec fn has_sources_of(links: [Link], rows: Map<Text, Row>) -> Bool {
  (every link in links { rows.has(link.source) }) and every source, _ in rows {
    any link in links { link.source == source }
  }
}

spec fn Crosswalk.is_made_of(self, from: Str, to: Str, links: [Link]) -> Bool {
  @from == from and @to == to and has_sources_of(links, @rows) and @gained_ground.size == 0
}

// The row has the weight of each of the source's links, and what they leave of 1 is unmapped.
spec fn is_given_row(links: [Link], from: Str, source: Text, row: Row) -> Bool {
  has_given_places(links, from, source, row, given_total(links, source) != one())
    and every link in links {
      if link.leaves(source) { row.at(link.end()) == link.weight.exact() }
    }
}

// The row has each link's part of the source's total, and is unmapped only if that total is 0.
spec fn is_scaled_row(links: [Link], from: Str, source: Text, row: Row) -> Bool {
  total = given_total(links, source)
  has_given_places(links, from, source, row, total == zero()) and every link in links {
    if link.leaves(source) { row.at(link.end()).mul(total) == link.weight.exact() }
  }
}

// The row leads nowhere else, and has no pieces that were joined again.
spec fn has_given_places(links: [Link], from: Str, source: Text, row: Row, has_rest: Bool) -> Bool {
  every end: Place {
    row.has(end) == (is_given(links, source, end) or (has_rest and end == :unmapped(from, source)))
      and not row.is_rejoined(end)
  }
}

// ### Blending

spec fn can_blend(parts: [(Crosswalk, Fraction)]) -> Bool {
  have_same_schemes(parts) and has_no_negative_weight(parts) and total_weight(parts) == one()
}

spec fn have_same_schemes(parts: [(Crosswalk, Fraction)]) -> Bool {
  every (walk, _) in parts { walk.from == parts[0].0.from and walk.to == parts[0].0.to }
}

spec fn total_weight(parts: [(Crosswalk, Fraction)]) -> Rational {
  sum_over(parts, ((_, weight)) => weight.exact())
}

spec fn has_no_negative_weight(parts: [(Crosswalk, Fraction)]) -> Bool {
  every (_, weight) in parts { not weight.exact().is_negative() }
}

// A crosswalk of weight 0 adds nothing, not even the name of a category.
spec fn Crosswalk.is_blend_of(self, parts: [(Crosswalk, Fraction)]) -> Bool {
  (every (walk, _) in parts { walk.from == @from and walk.to == @to })
    and (every name: Text { @rows.has(name) == is_source_in(parts, name) })
    and (every name: Text { @gained_ground.has(name) == gained_ground_in(parts, name) })
    and every source, row in @rows { is_blended_row(parts, :category(source), row) }
}

spec fn is_source_in(parts: [(Crosswalk, Fraction)], name: Text) -> Bool {
  any (walk, weight) in parts { weight.exact() != zero() and walk.rows.has(name) }
}

spec fn gained_ground_in(parts: [(Crosswalk, Fraction)], name: Text) -> Bool {
  any (walk, weight) in parts { weight.exact() != zero() and walk.gained_ground.has(name) }
}

spec fn is_blended_row(parts: [(Crosswalk, Fraction)], start: Place, row: Row) -> Bool {
  every end: Place {
    row.at(end) == average_weight(parts, start, end)
      and row.has(end)
        == (any (walk, weight) in parts { weight.exact() != zero() and walk.leads(start, end) })
      and row.is_rejoined(end)
        == any (walk, weight) in parts { weight.exact() != zero() and walk.rejoins(start, end) }
  }
}

spec fn average_weight(parts: [(Crosswalk, Fraction)], start: Place, end: Place) -> Rational {
  sum_over(parts, ((walk, weight)) => weight.exact().mul(walk.weight(start, end)))
}

// ### Groups

// A share of 0 is a link too.
spec fn Crosswalk.is_linked(self, source: Text, target: Text) -> Bool {
  @rows.get(source) is some(row) and row.has(:category(target))
}

spec fn Crosswalk.has_groups(self, groups: Groups) -> Bool {
  @is_divided_into(groups.comparable + groups.incomplete)
    and (every group in groups.comparable { @covers_same_ground(group) })
    and every group in groups.incomplete { not @covers_same_ground(group) }
}

spec fn Crosswalk.covers_same_ground(self, group: Group) -> Bool {
  (every source in group.sources { not @loses(source) })
    and every target in group.targets { not @gained_ground.has(target) }
}

// Each category is in exactly one group, no link leaves a group, and no group can be cut in two.
spec fn Crosswalk.is_divided_into(self, groups: [Group]) -> Bool {
  (every group in groups {
    @knows_all(group) and @is_closed(group) and @is_smallest(group)
  })
    and are_apart(groups)
    and (every name: Text {
      if @rows.has(name) {
        any group in groups { group.sources.has(name) }
      }
    })
    and every name: Text {
      if @has_target(name) {
        any group in groups { group.targets.has(name) }
      }
    }
}

spec fn are_apart(groups: [Group]) -> Bool {
  every i in 0..groups.size {
    every j in 0..i { not groups[i].overlaps(groups[j]) }
  }
}

spec fn Crosswalk.knows_all(self, group: Group) -> Bool {
  sums.is_distinct(group.sources)
    and sums.is_distinct(group.targets)
    and (every source in group.sources { @rows.has(source) })
    and every target in group.targets { @has_target(target) }
}

spec fn Crosswalk.is_closed(self, group: Group) -> Bool {
  opaque
  every source: Text {
    every target: Text {
      if @is_linked(source, target) { group.sources.has(source) == group.targets.has(target) }
    }
  }
}

spec fn Crosswalk.is_smallest(self, group: Group) -> Bool {
  opaque
  group.sources.size + group.targets.size > 0 and every other: Group {
    if @is_closed(other) and group.overlaps(other) { group.is_inside(other) }
  }
}

spec fn Group.overlaps(self, other: Group) -> Bool {
  opaque
  (any source in @sources { other.sources.has(source) })
    or any target in @targets { other.targets.has(target) }
}

spec fn Group.is_inside(self, other: Group) -> Bool {
  (every source in @sources { other.sources.has(source) })
    and every target in @targets { other.targets.has(target) }
}

// ### Comparing

spec fn Comparison.is_by(self, groups: [Group], before: Figures, after: Figures) -> Bool {
  @groups.size == groups.size
    and (every at, group in groups { @groups[at].are_of(group, before, after) })
    and @left_out_before.is_rest_of(before, groups.flat_map(group => group.sources))
    and @left_out_after.is_rest_of(after, groups.flat_map(group => group.targets))
}

spec fn GroupTotals.are_of(self, group: Group, before: Figures, after: Figures) -> Bool {
  @group == group
    and @before.exact() == before.total_in(group.sources)
    and @after.exact() == after.total_in(group.targets)
    and @is_estimated
      == (before.has_estimate_in(group.sources) or after.has_estimate_in(group.targets))
    and @is_partial == not (before.is_whole_in(group.sources) and after.is_whole_in(group.targets))
}

spec fn Comparison.adds_up_to(self, before: Figures, after: Figures) -> Bool {
  earlier = sum_over(@groups, totals => totals.before.exact())
  later = sum_over(@groups, totals => totals.after.exact())
  earlier.add(@left_out_before.total().exact()) == before.total().exact()
    and later.add(@left_out_after.total().exact()) == after.total().exact()
}

// ### Reversing

spec fn Crosswalk.is_reverse_of(self, walk: Crosswalk, base: Tally) -> Bool {
  @from == walk.to
    and @to == walk.from
    and (every name: Text { @rows.has(name) == walk.has_target(name) })
    and (every name: Text {
      @gained_ground.has(name) == (walk.rows.has(name) and walk.loses(name))
    })
    and every target, row in @rows { walk.is_reversed_row(target, base, row) }
}

// The row goes back along every link, and gives each source the part of the base that it put in.
spec fn Crosswalk.is_reversed_row(self, target: Text, base: Tally, row: Row) -> Bool {
  opaque
  total = @restated(base, :category(target))
  has_rest = @gained_ground.has(target) or (@is_merged(target) and total == zero())
  @goes_back(target, row, has_rest)
    and (every end: Place { not row.is_rejoined(end) })
    and every source: Text {
      share = row.at(:category(source))
      if not @is_merged(target) {
        not @is_linked(source, target) or share == one()
      } else if total == zero() {
        share == zero()
      } else {
        share.mul(total) == @moved(base, source, target)
      }
    }
}

spec fn Crosswalk.goes_back(self, target: Text, row: Row, has_rest: Bool) -> Bool {
  every end: Place {
    row.has(end)
      == if end is :category(source) {
        @is_linked(source, target)
      } else {
        has_rest and end == :unmapped(@to, target)
      }
  }
}

spec fn Crosswalk.moved(self, given: Tally, source: Text, target: Text) -> Rational {
  given.at(:category(source)).mul(@weight(:category(source), :category(target)))
}

spec fn Crosswalk.is_merged(self, target: Text) -> Bool {
  opaque
  any source, _ in @rows {
    any other, _ in @rows {
      source != other and @is_linked(source, target) and @is_linked(other, target)
    }
  }
}

spec fn Crosswalk.can_divide(self, target: Text, base: Tally) -> Bool {
  every source: Text {
    if @is_merged(target) and @is_linked(source, target) { has_base(source, base) }
  }
}

spec fn has_base(source: Text, base: Tally) -> Bool {
  base.has(:category(source)) and not base.at(:category(source)).is_negative()
}

// ### Ranges

spec type Side = low | high

// The end of a range, or 0 if there's none.
spec fn end_of(range: Range?, side: Side) -> Rational {
  known = range else return zero()
  if side is :low { known.low.exact() } else { known.high.exact() }
}

spec fn Range.holds(self, value: Rational) -> Bool {
  @low.exact().is_at_most(value) and value.is_at_most(@high.exact())
}

// A negative amount brings the least when its share is the most.
spec fn Side.for_share_of(self, amount: Rational) -> Side {
  if (self is :low) != amount.is_negative() { :low } else { :high }
}

spec fn Ranges.at(self, place: Place) -> Range? { @by_place.get(place) }

spec fn has_zero_share(row: Row) -> Bool {
  opaque
  any _, share in row.shares { share.value.exact() == zero() }
}

spec fn is_factor(factor: Fraction?) -> Bool {
  limit = factor else return true
  not limit.exact().is_below(one())
}

// The factor that limits how an old category is split, if any does.
spec fn Crosswalk.limit_on(self, start: Place, factor: Fraction?) -> Rational? {
  limit = factor else return none
  if @row_at(start) is some(row) and has_zero_share(row) { none } else { limit.exact() }
}

// `split(start, end)` is the share of an old category that goes to a place. An allowed split gives
// all of it to the places that it leads to, and no share is negative. Under a limit, each share is
// the crosswalk's own, times a number from 1 to the limit, times a scale that they all have.
spec fn Crosswalk.allows(
  self,
  split: fn(Place, Place) -> Rational,
  start: Place,
  factor: Fraction?,
) -> Bool {
  ends = @ends(start)
  sum_over(ends, end => split(start, end)) == one()
    and (every end in ends { not split(start, end).is_negative() })
    and if @limit_on(start, factor) is some(limit) {
      any scale: Rational {
        every end in ends {
          is_within(split(start, end), scale.mul(@weight(start, end)), limit)
        }
      }
    }
}

spec fn is_within(share: Rational, least: Rational, limit: Rational) -> Bool {
  least.is_at_most(share) and share.is_at_most(limit.mul(least))
}

// What the given amounts would bring to the places `inside` under a split.
spec fn Crosswalk.outcome(
  self,
  split: fn(Place, Place) -> Rational,
  given: Tally,
  inside: [Place],
) -> Rational {
  sum_over(given.amounts.keys(), start => given.at(start).mul(@share_under(split, start, inside)))
}

spec fn Crosswalk.share_under(
  self,
  split: fn(Place, Place) -> Rational,
  start: Place,
  inside: [Place],
) -> Rational {
  sum_over(@ends(start), end => if inside.has(end) { split(start, end) } else { zero() })
}

// A range is about some places, `inside`, which are one result or a region.
spec fn Crosswalk.leads_into(self, start: Place, inside: [Place]) -> Bool {
  any end in inside { @leads(start, end) }
}

spec fn Crosswalk.stays_in(self, start: Place, inside: [Place]) -> Bool {
  every end in @ends(start) { inside.has(end) }
}

spec fn Crosswalk.share_in(self, start: Place, inside: [Place]) -> Rational {
  sum_over(@ends(start), end => if inside.has(end) { @weight(start, end) } else { zero() })
}

// This is how ranges are worked out. laws.stet says why they're right.
spec fn Crosswalk.is_range_of(
  self,
  range: Range?,
  given: Tally,
  inside: [Place],
  factor: Fraction?,
) -> Bool {
  (range is none) == @takes_estimate(given, given.amounts.keys(), inside) and every side: Side {
    range is none
      or end_of(range, side) == @bound(given, given.amounts.keys(), inside, factor, side)
  }
}

spec fn Crosswalk.takes_estimate(self, given: Tally, starts: [Place], inside: [Place]) -> Bool {
  any start in starts { given.is_marked(start) and @leads_into(start, inside) }
}

spec fn Crosswalk.bound(
  self,
  given: Tally,
  starts: [Place],
  inside: [Place],
  factor: Fraction?,
  side: Side,
) -> Rational {
  sum_over(starts, start => @amount_bound(given.at(start), start, inside, factor, side))
}

spec fn Crosswalk.amount_bound(
  self,
  amount: Rational,
  start: Place,
  inside: [Place],
  factor: Fraction?,
  side: Side,
) -> Rational {
  amount.mul(@share_bound(start, inside, factor, side.for_share_of(amount)))
}

spec fn Crosswalk.share_bound(
  self,
  start: Place,
  inside: [Place],
  factor: Fraction?,
  side: Side,
) -> Rational {
  opaque
  if not @leads_into(start, inside) { return zero() }
  if @stays_in(start, inside) { return one() }
  split_bound(@share_in(start, inside), @limit_on(start, factor), side)
}

spec fn split_bound(share: Rational, limit: Rational?, side: Side) -> Rational {
  opaque
  if limit is some(known) { return limited_bound(share, known, side) }
  if side is :low { zero() } else { one() }
}

spec fn limited_bound(share: Rational, limit: Rational, side: Side) -> Rational {
  if side is :low {
    share.part_beside(share.rest().mul(limit))
  } else {
    share.mul(limit).part_beside(share.rest())
  }
}

spec fn Crosswalk.has_ranges(self, ranges: Ranges, given: Tally, factor: Fraction?) -> Bool {
  every end: Place {
    if ranges.figures.tally.has(end) and end is not :rounding {
      @is_range_of(ranges.at(end), given, [end], factor)
    } else {
      ranges.at(end) is none
    }
  }
}

// ### Regions

spec fn places_of(names: [Text]) -> [Place] {
  claim if sums.is_distinct(names) { sums.is_distinct(result) }
  claim every place: Place {
    result.has(place) == (place is :category(name) and names.has(name))
  }

  names.map(name => Place.category(name))
}

spec fn Crosswalk.has_region(self, given: Figures, names: [Text], factor: Fraction?) -> Bool {
  given.scheme == @from and is_factor(factor) and every name in names { @has_target(name) }
}

spec fn Crosswalk.is_region_of(
  self,
  region: Region,
  given: Figures,
  names: [Text],
  factor: Fraction?,
) -> Bool {
  (starts, inside) = (given.tally.amounts.keys(), places_of(names))
  region.value.exact() == @brought_into(given.tally, inside)
    and region.is_estimated == (any start in starts {
      @leads_into(start, inside) and @is_estimate_from(start, given.tally)
    })
    and region.is_partial == (any name in names { @lacks_part_of(name, given) })
    and @is_range_of(region.range, given.tally, inside, factor)
    and @are_parts(region.parts, given.tally, inside, factor)
}

spec fn Crosswalk.brought_into(self, given: Tally, inside: [Place]) -> Rational {
  sum_over(given.amounts.keys(), start => given.at(start).mul(@share_in(start, inside)))
}

spec fn Crosswalk.is_estimate_from(self, start: Place, given: Tally) -> Bool {
  given.has(start) and (given.is_marked(start) or @splits(start))
}

// Each old category that leads to the region is listed once, and no other is.
spec fn Crosswalk.are_parts(
  self,
  parts: [RegionPart],
  given: Tally,
  inside: [Place],
  factor: Fraction?,
) -> Bool {
  parts.all_distinct(part => part.source)
    and (every part in parts { @is_part(part, given, inside, factor) })
    and every source, _ in @rows {
      if @leads_into(:category(source), inside) {
        any part in parts { part.source == source }
      }
    }
}

spec fn Crosswalk.is_part(
  self,
  part: RegionPart,
  given: Tally,
  inside: [Place],
  factor: Fraction?,
) -> Bool {
  start = Place.category(part.source)
  @leads_into(start, inside)
    and part.share.exact() == @share_in(start, inside)
    and (part.amount is none) == not given.has(start)
    and (part.amount is none or part.brings() == given.at(start).mul(part.share.exact()))
    and (part.range is none) == (not given.has(start) or given.is_marked(start))
    and every side: Side {
      part.range is none
        or end_of(part.range, side) == @amount_bound(given.at(start), start, inside, factor, side)
    }
}

spec fn RegionPart.brings(self) -> Rational {
  if @amount is some(amount) { amount.exact() } else { zero() }
}

// ### Slivers

spec fn is_sliver_limit(limit: Rational) -> Bool {
  not limit.is_negative() and not rational.ratio(1, 2).is_below(limit)
}

// Whether some link into a new category is at or above the limit.
spec fn Crosswalk.is_anchored(self, target: Text, limit: Rational) -> Bool {
  any _, row in @rows { meets_limit(row, target, limit) }
}

// Whether the row has a link to `target`, with a share at or above the limit.
spec fn meets_limit(row: Row, target: Text, limit: Rational) -> Bool {
  row.has(:category(target)) and not row.at(:category(target)).is_below(limit)
}

spec fn Crosswalk.is_sliver(self, row: Row, end: Place, limit: Rational) -> Bool {
  end is :category(target)
    and row.has(end)
    and row.at(end).is_below(limit)
    and @is_anchored(target, limit)
}

spec fn Crosswalk.has_sliver(self, row: Row, limit: Rational) -> Bool {
  any end: Place { @is_sliver(row, end, limit) }
}

// Whether a row's slivers come to more than its other links do. What's unmapped is neither.
spec fn Crosswalk.is_mostly_slivers(self, row: Row, limit: Rational) -> Bool {
  opaque
  links = total_where(row, end => end is :category(_) and not @is_sliver(row, end, limit))
  links.is_below(total_where(row, end => @is_sliver(row, end, limit)))
}

spec fn total_where(row: Row, is_counted: fn(Place) -> Bool) -> Rational {
  sum_over(row.shares.keys(), end => if is_counted(end) { row.at(end) } else { zero() })
}

spec fn Crosswalk.is_without_slivers_of(self, walk: Crosswalk, limit: Rational) -> Bool {
  @from == walk.from
    and @to == walk.to
    and (every name: Text { @gained_ground.has(name) == walk.gained_ground.has(name) })
    and (every name: Text { @rows.has(name) == walk.rows.has(name) })
    and every source, row in walk.rows { walk.is_trimmed_row(row, limit, @rows[source]) }
}

spec fn Crosswalk.is_trimmed_row(self, row: Row, limit: Rational, trimmed: Row) -> Bool {
  opaque
  if @is_mostly_slivers(row, limit) {
    every end: Place { trimmed.agrees_at(end, row) }
  } else {
    any scale: Rational { @is_scaled_by(row, limit, scale, trimmed) }
  }
}

// The slivers are gone, the other links all grow by one scale, and the rest is as it was. A row
// adds up to 1, so that settles the scale.
spec fn Crosswalk.is_scaled_by(
  self,
  row: Row,
  limit: Rational,
  scale: Rational,
  trimmed: Row,
) -> Bool {
  is_within_double(scale) and (scale == one() or @has_sliver(row, limit)) and every end: Place {
    if @is_sliver(row, end, limit) {
      not trimmed.has(end)
    } else {
      trimmed.has(end) == row.has(end)
        and trimmed.is_rejoined(end) == row.is_rejoined(end)
        and trimmed.at(end)
          == if end is :category(_) { scale.mul(row.at(end)) } else { row.at(end) }
    }
  }
}

spec fn is_within_double(scale: Rational) -> Bool {
  one().is_at_most(scale) and scale.is_at_most(one().add(one()))
}
