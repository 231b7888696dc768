// Making one crosswalk out of several.

part of crosswalk

// The crosswalk that does this one and then `next`. It gives the same values, marks and unmapped
// amounts as the two in turn, so a split is remembered even if `next` joins its pieces again.
pub fn Crosswalk.chain(self, next: Crosswalk) -> Crosswalk fails Problem {
  claim fails == (next.from != @to)
  claim if succeeds { result.is_chain_of(self, next) }
  claim if succeeds {
    every name: Text {
      result.gained_ground.has(name) == gains_ground(self, next, name)
    }
  }

  check_scheme(@to, next.from)
  var rows = Map<Text, Tally>()
  for source, _ in @rows { rows[source] = @chained_row(next, source) }
  Crosswalk.of_rows(@from, next.to, rows, @ground_gained_through(next))
}

fn Crosswalk.chained_row(self, next: Crosswalk, source: Str) -> Tally {
  proved require @rows.has(source)
  claim result.sum() == one() and is_chained_row(self, next, :category(source), result)
  claim result.has_no_negative()

  shares = @rows[source]
  var row = next.carry(shares)
  spec carried = row
  row.mark_only(next.rejoined_ends(shares))
  proof carried_shares_are_chained(self, next, source, carried, row)
  row
}

// The places where pieces of a row meet again, in this crosswalk or before it. They stay estimated
// even if the row's other places turn out to be slivers.
fn Crosswalk.rejoined_ends(self, shares: Tally) -> Set<Place> {
  claim every end: Place {
    result.has(end) == @joins_again(shares, shares.amounts.keys(), end)
  }

  var arrivals = Arrivals {}
  spec var done = 0
  for middle, share in shares.amounts {
    spec traced = shares.amounts.keys()[..done]

    invariant every end: Place {
      arrivals.reached.has(end) == (any each in traced { @leads(each, end) })
        and arrivals.rejoined.has(end) == @joins_again(shares, traced, end)
    }

    proof one_more_piece(self, shares, done)
    @trace(middle, share.is_estimated, edit arrivals)
    spec done += 1
  }

  arrivals.rejoined
}

// Follows one piece across, as `send` does.
fn Crosswalk.trace(self, place: Place, is_rejoined: Bool, edit arrivals: Arrivals) {
  claim every end: Place {
    arrivals.follows(old arrivals, end, @leads(place, end), is_rejoined or @rejoins(place, end))
  }

  row = match @route(place) {
    :whole_to(end) => return arrivals.add(end, is_rejoined)
    :by_row(_, own) => own
  }

  for end, share in row.amounts {
    invariant every each: Place {
      is_done = row.has(each) and not _rest.has(each)
      arrivals.follows(old arrivals, each, is_done, is_rejoined or row.is_marked(each))
    }

    arrivals.add(end, is_rejoined or share.is_estimated)
  }
}

data Arrivals { reached: Set<Place> = Set(), rejoined: Set<Place> = Set() }

fn Arrivals.add(edit self, end: Place, is_rejoined: Bool) {
  is_first = @reached.add(end)
  if is_rejoined or not is_first { @rejoined.add(end) }
}

// A category that first appears midway, such as annexed land, is gained by all that it goes on to.
fn Crosswalk.ground_gained_through(self, next: Crosswalk) -> Set<Text> {
  claim every name: Text { result.has(name) == gains_ground(self, next, name) }

  covered = @reached().difference(@gained_ground)
  var gained_ground = copy next.gained_ground
  for middle, row in next.rows {
    invariant every name in gained_ground { gains_ground(self, next, name) }
    invariant every name in next.gained_ground { gained_ground.has(name) }
    invariant every each, done in next.rows {
      every name: Text {
        _rest.has(each)
          or covered.has(each)
          or not done.has(:category(name))
          or gained_ground.has(name)
      }
    }

    if not covered.has(middle) { gained_ground.extend(row.categories()) }
  }

  gained_ground
}

// Mixes crosswalks between the same two schemes, such as one by population and one by area. The
// weights have to add up to 1. A category that they send to different places is split, and if one
// of them doesn't know a category, that one's part of it is unmapped.
pub fn Crosswalk.blend(parts: [(Crosswalk, Fraction)]) -> Crosswalk fails Problem {
  claim succeeds == can_blend(parts)
  claim if succeeds { result.is_blend_of(parts) }

  check_blend(parts)
  var rows = Map<Text, Tally>(), gained_ground = Set<Text>()
  for at, (walk, weight) in parts {
    invariant every name: Text { rows.has(name) == is_source_in(parts[..at], name) }
    invariant every name: Text {
      gained_ground.has(name) == gained_ground_in(parts[..at], name)
    }

    if weight.is_zero() { continue }
    gained_ground.add_all(walk.gained_ground)
    for source, _ in walk.rows {
      invariant every name: Text {
        rows.has(name)
          == (is_source_in(parts[..at], name) or (walk.rows.has(name) and not _rest.has(name)))
      }

      invariant every each, row in rows {
        is_blended_row(parts, :category(each), row) and row.sum() == one() and row.has_no_negative()
      }

      if not rows.has(source) { rows[source] = blended_row(parts, :category(source)) }
    }
  }

  Crosswalk.of_rows(parts[0].0.from, parts[0].0.to, rows, gained_ground)
}

fn check_blend(parts: [(Crosswalk, Fraction)]) {
  claim succeeds == can_blend(parts)

  var total = Fraction(0)
  for at, (walk, weight) in parts {
    invariant total.exact() == total_weight(parts[..at]) and has_no_negative_weight(parts[..at])
    invariant have_same_schemes(parts[..at])

    check_scheme(parts[0].0.from, walk.from)
    check_scheme(parts[0].0.to, walk.to)
    if weight.is_negative() { fail Problem.negative_blend_weight(weight) }
    total = total.add(weight)
  }

  if total.compare(Fraction(1)) != 0 { fail Problem.blend_weights_not_one(total) }
}

fn blended_row(parts: [(Crosswalk, Fraction)], start: Place) -> Tally {
  proved require has_no_negative_weight(parts)
  claim result.sum() == total_weight(parts) and result.has_no_negative()
  claim is_blended_row(parts, start, result)

  var row = Tally()
  for at, (walk, weight) in parts {
    invariant row.sum() == total_weight(parts[..at])
    invariant is_blended_row(parts[..at], start, row)

    proof rational.identities(row.sum())
    prove every end: Place {
      row.at(end).add(zero().mul(walk.weight(start, end))) == row.at(end)
    } by {
      rational.identities(row.at(end))
      rational.identities(walk.weight(start, end))
    }

    if not weight.is_zero() { walk.add_shares(start, weight, edit row) }
  }

  row
}

// Like `send`, but it keeps each share's own mark, since it's adding to a row.
fn Crosswalk.add_shares(self, start: Place, weight: Fraction, edit row: Tally) {
  claim row.sum() == (old row).sum().add(weight.exact())
  claim every end: Place {
    row.at(end) == (old row).at(end).add(weight.exact().mul(@weight(start, end)))
  } by {
    rational.identities((old row).at(end))
  }

  claim every end: Place {
    row.has(end) == ((old row).has(end) or @leads(start, end))
      and row.is_marked(end) == ((old row).is_marked(end) or @rejoins(start, end))
  }

  claim if (old row).has_no_negative() and not weight.is_negative() { row.has_no_negative() }

  proof rational.identities(weight.exact())
  match @route(start) {
    :whole_to(end) => row.add(end, Amount { value: weight })
    :by_row(_, shares) => row.spread(weight, shares)
  }
}
