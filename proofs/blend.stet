// Why a blend gives the weighted average. The same products are added up, by figure on one side and
// by crosswalk on the other.

part of crosswalk

spec fn blended_flow(
  given: Tally,
  start: Place,
  part: (Crosswalk, Fraction),
  end: Place,
) -> Rational {
  given.at(start).mul(part.1.exact().mul(part.0.weight(start, end)))
}

proof fn blend_averages(
  blended: Crosswalk,
  parts: [(Crosswalk, Fraction)],
  given: Tally,
  end: Place,
) {
  require blended.is_blend_of(parts), total_weight(parts) == one()
  claim blended.restated(given, end)
    == sum_over(parts, ((walk, weight)) => weight.exact().mul(walk.restated(given, end)))

  starts = given.amounts.keys()
  prove every start in starts {
    given.at(start).mul(blended.weight(start, end))
      == sum_over(parts, part => blended_flow(given, start, part, end))
  } by {
    blended_weight(blended, parts, start, end)
    sums.scaled(
      parts,
      given.at(start),
      ((walk, weight)) => weight.exact().mul(walk.weight(start, end)),
      part => blended_flow(given, start, part, end),
    )
  }

  prove every part in parts {
    part.1.exact().mul(part.0.restated(given, end))
      == sum_over(starts, start => blended_flow(given, start, part, end))
  } by {
    flow_of_part(given, part, end)
  }

  sums.by_rows_or_columns(
    starts,
    parts,
    (start, part) => blended_flow(given, start, part, end),
    start => given.at(start).mul(blended.weight(start, end)),
    ((walk, weight)) => weight.exact().mul(walk.restated(given, end)),
  )
}

proof fn flow_of_part(given: Tally, part: (Crosswalk, Fraction), end: Place) {
  (starts, walk, weight) = (given.amounts.keys(), part.0, part.1.exact())

  claim weight.mul(walk.restated(given, end))
    == sum_over(starts, start => blended_flow(given, start, part, end))

  prove every start in starts {
    blended_flow(given, start, part, end)
      == weight.mul(given.at(start).mul(walk.weight(start, end)))
  } by {
    rational.swap_factors(given.at(start), weight, walk.weight(start, end))
  }

  sums.scaled(
    starts,
    weight,
    start => given.at(start).mul(walk.weight(start, end)),
    start => blended_flow(given, start, part, end),
  )
}

// This also holds where the blend has no row, since all that count then leave the amount alike.
proof fn blended_weight(
  blended: Crosswalk,
  parts: [(Crosswalk, Fraction)],
  start: Place,
  end: Place,
) {
  require blended.is_blend_of(parts), total_weight(parts) == one()
  claim blended.weight(start, end) == average_weight(parts, start, end)

  if blended.row_at(start) is none {
    share = blended.weight(start, end)
    prove every part in parts {
      part.1.exact().mul(part.0.weight(start, end)) == share.mul(part.1.exact())
    } by {
      rational.commutative(share, part.1.exact())
      rational.identities(part.0.weight(start, end))
    }

    sums.scaled(
      parts,
      share,
      ((_, weight)) => weight.exact(),
      ((walk, weight)) => weight.exact().mul(walk.weight(start, end)),
    )
  }
}
