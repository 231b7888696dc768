// Dropping the small links that come from overlaying two maps whose lines don't quite meet.

part of crosswalk

// The crosswalk without its slivers, which are the links with a share below `limit`. If every link
// into a new category is that small, they stay. A sliver's share goes to the remaining links of its
// old category, in proportion to theirs, and if none of them can take it, that category is left as
// it is. The limit can be from 0 to 1/2.
pub fn Crosswalk.without_slivers(self, limit: Fraction) -> Crosswalk fails Problem {
  if limit.is_negative() or limit.compare(Fraction(1, 2)) > 0 {
    fail Problem.limit_out_of_range(limit)
  }

  anchored = @anchored_targets(limit)
  var rows = Map<Text, Tally>()
  for source, row in @rows { rows[source] = trimmed_row(row, limit, anchored) }
  Crosswalk.of_rows(@from, @to, rows, @enlarged)
}

// The new categories that have a link at or above the limit. Only these can take in a sliver.
fn Crosswalk.anchored_targets(self, limit: Fraction) -> Set<Text> {
  var anchored = Set<Text>()
  for _, row in @rows {
    for place, share in row.amounts {
      if place is :category(target) and share.value.compare(limit) >= 0 { anchored.add(target) }
    }
  }

  anchored
}

fn trimmed_row(row: Tally, limit: Fraction, anchored: Set<Text>) -> Tally {
  SortedRow { slivers, links, unmapped } = sorted_row(row, limit, anchored)
  scale = growth(links.total(), slivers.total()) else return row
  var trimmed = unmapped
  trimmed.spread(scale, links)
  trimmed
}

// A row's slivers, its other links, and what isn't a link.
data SortedRow { slivers: Tally, links: Tally, unmapped: Tally }

fn sorted_row(row: Tally, limit: Fraction, anchored: Set<Text>) -> SortedRow {
  var slivers = Tally(), links = Tally(), unmapped = Tally()
  for place, share in row.amounts {
    match place {
      :category(target) if share.value.compare(limit) < 0 and anchored.has(target) =>
        slivers.add(place, share)
      :category(_) => links.add(place, share)
      else => unmapped.add(place, share)
    }
  }

  SortedRow { slivers, links, unmapped }
}

// What links that come to `kept` are multiplied by, to take in `dropped` as well. Returns none if
// there's something to take in, and no share to scale.
fn growth(kept: Fraction, dropped: Fraction) -> Fraction? {
  if dropped.is_zero() { Fraction(1) } else { kept.add(dropped).div(kept) }
}
