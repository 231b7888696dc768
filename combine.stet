// Making one crosswalk out of several.

part of crosswalk

// The crosswalk that does this one and then `next`. It gives the same values, marks and unmapped
// amounts as the two in turn, so a split is remembered even if `next` joins its pieces again.
pub fn Crosswalk.chain(self, next: Crosswalk) -> Crosswalk fails Problem {
  claim fails == (next.from != @to)
  claim if succeeds { result.is_chain_of(self, next) }
  claim if succeeds {
    every name: Text {
      result.gained_ground.has(name) == gains_ground(self, next, name)
    }
  }

  check_scheme(@to, next.from)
  var rows = Map<Text, Row>()
  for source, _ in @rows { rows[source] = @chained_row(next, source) }
  Crosswalk.of_rows(@from, next.to, rows, @ground_gained_through(next))
}

fn Crosswalk.chained_row(self, next: Crosswalk, source: Str) -> Row {
  proved require @rows.has(source)
  claim result.sum() == one() and is_chained_row(self, next, :category(source), result)
  claim result.has_no_negative()

  own = @rows[source]
  var arrived = Piles<Share>()
  spec var done = 0
  for middle, share in own.shares {
    invariant 0 <= done and done + _rest.size() == own.shares.size
    invariant next.piles_up_shares(own, own.shares.keys()[..done], arrived)

    proof one_more_piece(next, own, done)
    next.send_share(middle, share, edit arrived)
    spec done += 1
  }

  spec piles = arrived
  row = joined_up(arrived)
  proof carried_shares_are_chained(self, next, source, piles, row)
  proof chained_row_is_whole(self, next, :category(source), row)
  row
}

// Carries one share across, and adds its pieces to those that have arrived.
fn Crosswalk.send_share(self, middle: Place, share: Share, edit arrived: Piles<Share>) {
  claim every end: Place {
    piled_share(arrived, end)
      == piled_share(old arrived, end).add(share.value.exact().mul(@weight(middle, end)))
  } by {
    rational.identities(piled_share(old arrived, end))
  }

  claim every end: Place {
    follows(
      old arrived,
      arrived,
      end,
      @leads(middle, end),
      share.is_rejoined or @rejoins(middle, end),
    )
  }

  proof rational.identities(share.value.exact())
  row = match @route(middle) {
    :whole_to(end) => return arrived.add(end, share)
    :by_row(_, own) => own
  }

  for end, onward in row.shares {
    invariant every each: Place {
      is_done = row.has(each) and not _rest.has(each)
      held = piled_share(old arrived, each)
      piled_share(arrived, each)
          == (if is_done { held.add(share.value.exact().mul(row.at(each))) } else { held })
        and follows(old arrived, arrived, each, is_done, share.is_rejoined or row.is_rejoined(each))
    }

    is_rejoined = share.is_rejoined or onward.is_rejoined
    arrived.add(end, Share { value: share.value.mul(onward.value), is_rejoined })
  }
}

fn joined_up(take arrived: Piles<Share>) -> Row {
  claim every end: Place {
    result.at(end) == piled_share(old arrived, end)
      and result.has(end) == (old arrived).has(end)
      and result.is_rejoined(end) == has_rejoined(old arrived, end)
  } by {
    sums.first_and_later((old arrived).at(end), piece => piece.value.exact())
  }

  Row.of(arrived.into_totals())
}

// A category that first appears midway, such as annexed land, is gained by all that it goes on to.
fn Crosswalk.ground_gained_through(self, next: Crosswalk) -> Set<Text> {
  claim every name: Text { result.has(name) == gains_ground(self, next, name) }

  covered = @reached().difference(@gained_ground)
  var gained_ground = copy next.gained_ground
  for middle, row in next.rows {
    invariant every name in gained_ground { gains_ground(self, next, name) }
    invariant every name in next.gained_ground { gained_ground.has(name) }
    invariant every each, done in next.rows {
      every name: Text {
        _rest.has(each)
          or covered.has(each)
          or not done.has(:category(name))
          or gained_ground.has(name)
      }
    }

    if not covered.has(middle) { gained_ground.extend(row.categories()) }
  }

  gained_ground
}

// Mixes crosswalks between the same two schemes, such as one by population and one by area. The
// weights have to add up to 1. A category that they send to different places is split, and if one
// of them doesn't know a category, that one's part of it is unmapped.
pub fn Crosswalk.blend(parts: [(Crosswalk, Fraction)]) -> Crosswalk fails Problem {
  claim succeeds == can_blend(parts)
  claim if succeeds { result.is_blend_of(parts) }

  check_blend(parts)
  var rows = Map<Text, Row>(), gained_ground = Set<Text>()
  for at, (walk, weight) in parts {
    invariant every name: Text { rows.has(name) == is_source_in(parts[..at], name) }
    invariant every name: Text {
      gained_ground.has(name) == gained_ground_in(parts[..at], name)
    }

    if weight.is_zero() { continue }
    gained_ground.add_all(walk.gained_ground)
    for source, _ in walk.rows {
      invariant every name: Text {
        rows.has(name)
          == (is_source_in(parts[..at], name) or (walk.rows.has(name) and not _rest.has(name)))
      }

      invariant every each, row in rows {
        is_blended_row(parts, :category(each), row) and row.sum() == one() and row.has_no_negative()
      }

      if not rows.has(source) { rows[source] = blended_row(parts, source) }
    }
  }

  Crosswalk.of_rows(parts[0].0.from, parts[0].0.to, rows, gained_ground)
}

fn check_blend(parts: [(Crosswalk, Fraction)]) {
  claim succeeds == can_blend(parts)

  var total = Fraction(0)
  for at, (walk, weight) in parts {
    invariant total.exact() == total_weight(parts[..at]) and has_no_negative_weight(parts[..at])
    invariant have_same_schemes(parts[..at])

    check_scheme(parts[0].0.from, walk.from)
    check_scheme(parts[0].0.to, walk.to)
    if weight.is_negative() { fail Problem.negative_blend_weight(weight) }
    total = total.add(weight)
  }

  if total.compare(Fraction(1)) != 0 { fail Problem.blend_weights_not_one(total) }
}

fn blended_row(parts: [(Crosswalk, Fraction)], source: Str) -> Row {
  proved require has_no_negative_weight(parts)
  claim result.sum() == total_weight(parts) and result.has_no_negative()
  claim is_blended_row(parts, :category(source), result)

  var row = Row()
  for at, (walk, weight) in parts {
    invariant row.sum() == total_weight(parts[..at])
    invariant is_blended_row(parts[..at], :category(source), row)

    proof rational.identities(row.sum())
    prove every end: Place {
      row.at(end).add(zero().mul(walk.weight(:category(source), end))) == row.at(end)
    } by {
      rational.identities(row.at(end))
      rational.identities(walk.weight(:category(source), end))
    }

    if not weight.is_zero() { walk.add_shares(source, weight, edit row) }
  }

  row
}

// Adds an old category's shares to `row`, each multiplied by `weight`.
fn Crosswalk.add_shares(self, source: Str, weight: Fraction, edit row: Row) {
  spec start = Place.category(source)
  claim row.sum() == (old row).sum().add(weight.exact())
  claim every end: Place {
    row.at(end) == (old row).at(end).add(weight.exact().mul(@weight(start, end)))
  } by {
    rational.identities((old row).at(end))
  }

  claim every end: Place {
    row.has(end) == ((old row).has(end) or @leads(start, end))
      and row.is_rejoined(end) == ((old row).is_rejoined(end) or @rejoins(start, end))
  }

  claim if (old row).has_no_negative() and not weight.is_negative() { row.has_no_negative() }

  proof rational.identities(weight.exact())
  match @route_of(source) {
    :whole_to(end) => row.add(end, Share { value: weight })
    :by_row(_, shares) => row.spread(weight, shares)
  }
}
