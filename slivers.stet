// Dropping the small links that come from overlaying two maps whose lines don't quite meet.

part of crosswalk

// The crosswalk without its slivers, which are the links with a share below `limit`. If every link
// into a new category is that small, they stay. A sliver's share goes to the remaining links of its
// old category, in proportion to theirs. If its slivers come to more than those links do, that
// category is left as it is, so no share more than doubles. The limit can be from 0 to 1/2.
pub fn Crosswalk.without_slivers(self, limit: Fraction) -> Crosswalk fails Problem {
  claim succeeds == is_sliver_limit(limit.exact())
  claim if succeeds { result.is_without_slivers_of(self, limit.exact()) }

  if limit.is_negative() or limit.compare(Fraction(1, 2)) > 0 {
    fail Problem.limit_out_of_range(limit)
  }

  anchored = @anchored_targets(limit)
  var rows = Map<Text, Row>()
  for source, row in @rows {
    invariant every each: Text { rows.has(each) == (@rows.has(each) and not _rest.has(each)) }
    invariant every _, done in rows { done.sum() == one() and done.has_no_negative() }
    invariant every each, done in rows { @is_trimmed_row(@rows[each], limit.exact(), done) }

    rows[source] = @trimmed_row(row, limit, anchored)
  }

  Crosswalk.of_rows(@from, @to, rows, @gained_ground)
}

// The new categories that have a link at or above the limit. Only a link into one can be a sliver.
fn Crosswalk.anchored_targets(self, limit: Fraction) -> Set<Text> {
  claim every name: Text { result.has(name) == @is_anchored(name, limit.exact()) }

  var anchored = Set<Text>()
  for _, row in @rows {
    invariant every name: Text {
      anchored.has(name) == any each, done in @rows {
        not _rest.has(each) and meets_limit(done, name, limit.exact())
      }
    }

    anchored.extend(targets_meeting_limit(row, limit))
  }

  anchored
}

fn targets_meeting_limit(row: Row, limit: Fraction) -> List<Text> {
  claim every name: Text { result.has(name) == meets_limit(row, name, limit.exact()) }

  row.shares.filter_map((place, share) => {
    if place is :category(target) and share.value.compare(limit) >= 0 { some(target) } else { none }
  })
}

fn Crosswalk.trimmed_row(self, row: Row, limit: Fraction, anchored: Set<Text>) -> Row {
  proved require row.sum() == one(), row.has_no_negative()
  proved require every name: Text { anchored.has(name) == @is_anchored(name, limit.exact()) }
  claim result.sum() == row.sum() and result.has_no_negative()
  claim @is_trimmed_row(row, limit.exact(), result)

  sifted = sifted_row(row, limit, anchored)
  proof sifted_totals(self, row, limit.exact(), anchored, sifted)

  // Adding up the links would be slow in a long chained row, where each has its own denominator.
  dropped = sifted.slivers.total()
  kept = Fraction(1).sub(sifted.unmapped.total().add(dropped))
  proof links_are_the_rest(sifted, kept.exact())
  scale = growth(kept, dropped) else return row
  var trimmed = copy sifted.unmapped
  trimmed.spread(scale, sifted.links)
  proof makes_trimmed_row(self, row, limit.exact(), anchored, sifted, scale.exact(), trimmed)
  trimmed
}

// A row's slivers, its other links, and what isn't a link.
data SiftedRow { slivers: Row, links: Row, unmapped: Row }

fn sifted_row(row: Row, limit: Fraction, anchored: Set<Text>) -> SiftedRow {
  claim result.is_of(row, limit.exact(), anchored)

  var sifted = SiftedRow { slivers: Row(), links: Row(), unmapped: Row() }
  proof rational.identities(zero())
  spec var done = 0
  for place, share in row.shares {
    invariant 0 <= done and done + _rest.size() == row.shares.size
    invariant sifted.sum() == sum_over(row.shares.keys()[..done], each => row.at(each))
    invariant every each: Place {
      sifted.holds(each, row, not _rest.has(each), limit.exact(), anchored)
    }

    proof one_more_share(sifted, share.value.exact())
    match place {
      :category(target) if share.value.compare(limit) < 0 and anchored.has(target) =>
        sifted.slivers.add(place, share)
      :category(_) => sifted.links.add(place, share)
      else => sifted.unmapped.add(place, share)
    }

    spec done += 1
  }

  sifted
}

// What links that come to `kept` are multiplied by, to take in `dropped` as well. Returns none if
// that's more than they have.
fn growth(kept: Fraction, dropped: Fraction) -> Fraction? {
  proved require not dropped.exact().is_negative()
  claim (result is none) == kept.exact().is_below(dropped.exact())
  claim if result is some(scale) { is_growth(scale.exact(), kept.exact(), dropped.exact()) }

  proof rational.identities(kept.exact())
  if kept.compare(dropped) < 0 { return none }
  if dropped.is_zero() { Fraction(1) } else { kept.add(dropped).div(kept) }
}
