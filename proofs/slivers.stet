// The stages between a row and the same row without its slivers.

part of crosswalk

spec fn SiftedRow.sum(self) -> Rational { @unmapped.sum().add(@links.sum().add(@slivers.sum())) }

spec fn SiftedRow.is_of(self, row: Row, limit: Rational, anchored: Set<Text>) -> Bool {
  @sum() == row.sum() and every end: Place { @holds(end, row, true, limit, anchored) }
}

// Once it's done, the row's share at `end` is in the one tally where it belongs.
spec fn SiftedRow.holds(
  self,
  end: Place,
  row: Row,
  is_done: Bool,
  limit: Rational,
  anchored: Set<Text>,
) -> Bool {
  is_sliver = end is :category(target) and row.at(end).is_below(limit) and anchored.has(target)
  has_only_if(@slivers, end, row, is_done and is_sliver)
    and has_only_if(@links, end, row, is_done and end is :category(_) and not is_sliver)
    and has_only_if(@unmapped, end, row, is_done and end is not :category(_))
}

spec fn has_only_if(part: Row, end: Place, row: Row, belongs: Bool) -> Bool {
  if belongs { part.agrees_at(end, row) } else { not part.has(end) }
}

spec fn is_growth(scale: Rational, kept: Rational, dropped: Rational) -> Bool {
  not kept.is_below(dropped)
    and scale.mul(kept) == kept.add(dropped)
    and if dropped == zero() { scale == one() } else { kept != zero() }
}

proof fn one_more_share(sifted: SiftedRow, share: Rational) {
  (slivers, links, unmapped) = (sifted.slivers.sum(), sifted.links.sum(), sifted.unmapped.sum())

  claim unmapped.add(links.add(slivers.add(share))) == sifted.sum().add(share)
  claim unmapped.add(links.add(share).add(slivers)) == sifted.sum().add(share)
  claim unmapped.add(share).add(links.add(slivers)) == sifted.sum().add(share)
  claim zero().add(share) == share

  rational.identities(share)
  rational.add_is_associative(unmapped, links.add(slivers), share)
  rational.add_is_associative(links, share, slivers)
  rational.add_is_associative(unmapped, share, links.add(slivers))
}

proof fn links_are_the_rest(sifted: SiftedRow, rest: Rational) {
  (slivers, links, unmapped) = (sifted.slivers.sum(), sifted.links.sum(), sifted.unmapped.sum())

  require sifted.sum() == one(), unmapped.add(slivers).add(rest) == one()

  claim rest == links

  rational.add_is_associative(unmapped, slivers, links)
  rational.only_rest(unmapped.add(slivers), links)
  rational.only_rest(unmapped.add(slivers), rest)
}

proof fn part_adds_up(part: Row, row: Row, is_counted: fn(Place) -> Bool) {
  require every end: Place {
    part.at(end) == if is_counted(end) { row.at(end) } else { zero() }
  }

  claim part.sum() == total_where(row, is_counted)

  sums.same_items(part.shares.keys(), row.shares.keys(), end => part.at(end))
  sums.same_terms(
    row.shares.keys(),
    end => part.at(end),
    end => if is_counted(end) { row.at(end) } else { zero() },
  )
}

proof fn sifted_totals(
  walk: Crosswalk,
  row: Row,
  limit: Rational,
  anchored: Set<Text>,
  sifted: SiftedRow,
) {
  require row.has_no_negative(), sifted.is_of(row, limit, anchored)
  require every name: Text { anchored.has(name) == walk.is_anchored(name, limit) }
  claim walk.is_mostly_slivers(row, limit) == sifted.links.sum().is_below(sifted.slivers.sum())
  claim not sifted.slivers.sum().is_negative()
  claim if walk.is_mostly_slivers(row, limit) { walk.is_trimmed_row(row, limit, row) }
  claim sifted.slivers.has_no_negative()
    and sifted.links.has_no_negative()
    and sifted.unmapped.has_no_negative()

  sum_is_zero(sifted.slivers)
  part_adds_up(sifted.slivers, row, end => walk.is_sliver(row, end, limit))
  part_adds_up(
    sifted.links,
    row,
    end => end is :category(_) and not walk.is_sliver(row, end, limit),
  )
}

proof fn growth_is_within_double(scale: Rational, kept: Rational, dropped: Rational) {
  require is_growth(scale, kept, dropped), not kept.is_negative(), not dropped.is_negative()
  claim is_within_double(scale) and not scale.is_negative()

  rational.identities(kept)
  rational.commutative(scale, kept)
  prove zero().is_at_most(dropped)
  rational.adding_keeps_order(zero(), dropped, kept)
  rational.scaling_keeps_order(one(), scale, kept)
  rational.order_of_ratios(kept.above, kept.below, 0, 1)
  prove dropped.is_at_most(kept)
  rational.adding_keeps_order(dropped, kept, kept)
  rational.distributive(kept, one(), one())
  rational.scaling_keeps_order(scale, one().add(one()), kept)
}

proof fn makes_trimmed_row(
  walk: Crosswalk,
  row: Row,
  limit: Rational,
  anchored: Set<Text>,
  sifted: SiftedRow,
  scale: Rational,
  trimmed: Row,
) {
  (slivers, links, unmapped) = (sifted.slivers, sifted.links, sifted.unmapped)

  require row.has_no_negative(), sifted.is_of(row, limit, anchored)
  require every name: Text { anchored.has(name) == walk.is_anchored(name, limit) }
  require is_growth(scale, links.sum(), slivers.sum())
  require every end: Place {
    trimmed.at(end) == unmapped.at(end).add(scale.mul(links.at(end)))
      and trimmed.has(end) == (unmapped.has(end) or links.has(end))
      and trimmed.is_rejoined(end) == (unmapped.is_rejoined(end) or links.is_rejoined(end))
  }

  claim not scale.is_negative() and walk.is_trimmed_row(row, limit, trimmed)

  sifted_totals(walk, row, limit, anchored, sifted)
  sum_is_zero(slivers)
  sum_is_zero(links)
  growth_is_within_double(scale, links.sum(), slivers.sum())
  rational.identities(scale)
  prove every end: Place {
    trimmed.at(end) == if end is :category(_) { scale.mul(links.at(end)) } else { unmapped.at(end) }
  } by {
    rational.identities(unmapped.at(end))
    rational.identities(scale.mul(links.at(end)))
  }

  prove every end: Place { slivers.has(end) == walk.is_sliver(row, end, limit) }
  prove walk.is_scaled_by(row, limit, scale, trimmed)
}

proof fn trimming_does_no_harm(walk: Crosswalk, row: Row, limit: Rational, trimmed: Row) {
  require row.has_no_negative(), walk.is_trimmed_row(row, limit, trimmed)
  claim takes_nothing_from(row, trimmed) and is_at_most_double(trimmed, row)
  claim if limit == zero() or not walk.has_sliver(row, limit) { trimmed.is_like(row) }
  claim every end: Place {
    walk.is_sliver(row, end, limit) or trimmed.has(end) == row.has(end)
  }

  prove every end: Place {
    twice = row.at(end).add(row.at(end))
    zero().is_at_most(twice) and row.at(end).is_at_most(twice)
  } by {
    rational.identities(row.at(end))
    rational.signs(row.at(end), row.at(end))
  }

  if not walk.is_mostly_slivers(row, limit) {
    prove every scale: Rational {
      if walk.is_scaled_by(row, limit, scale, trimmed) {
        takes_nothing_from(row, trimmed)
          and is_at_most_double(trimmed, row)
          and (walk.has_sliver(row, limit) or trimmed.is_like(row))
      }
    } by {
      prove every end: Place {
        row.at(end).is_at_most(scale.mul(row.at(end)))
          and scale.mul(row.at(end)).is_at_most(row.at(end).add(row.at(end)))
          and one().mul(row.at(end)) == row.at(end)
      } by {
        rational.scaling_keeps_order(one(), scale, row.at(end))
        rational.distributive(row.at(end), one(), one())
        rational.scaling_keeps_order(scale, one().add(one()), row.at(end))
      }
    }
  }
}

// A new category keeps a link that's at or above the limit, or else it had no sliver.
proof fn target_stays(walk: Crosswalk, trimmed: Crosswalk, limit: Rational, target: Text) {
  require trimmed.is_without_slivers_of(walk, limit)
  claim trimmed.reaches(target) == walk.reaches(target)

  end = Place.category(target)
  prove every source, row in walk.rows {
    if trimmed.rows[source].has(end) {
      row.has(end)
    } else {
      not row.has(end) or walk.is_sliver(row, end, limit)
    }
  } by {
    trimming_does_no_harm(walk, row, limit, trimmed.rows[source])
  }
}
