// Making a crosswalk from a list of links.

part of crosswalk

// The fraction `weight` of the old category `source` goes to the new category `target`.
pub data Link { source: Text, target: Text, weight: Fraction }

pub fn Link.new(source: Str, target: Str, take weight: Fraction = Fraction(1)) -> Link {
  Link { source, target, weight }
}

// Makes a crosswalk from the scheme named `from` to the one named `to`. If a category's weights add
// up to less than 1, the rest of it is unmapped. A link of weight 0 leads nowhere.
pub fn Crosswalk.new(from: Str, to: Str, links: [Link]) -> Crosswalk fails Problem {
  claim succeeds
    == (are_valid(links)
      and every link in links { not given_total(links, link.source).is_above_one() })
  claim if succeeds { result.is_made_of(from, to, links) }
  claim if succeeds {
    every source, row in result.rows { is_given_row(links, from, source, row) }
  }

  given = weights_by_source(links)
  var rows = Map<Text, Row>()
  for source, weights in given {
    invariant every each: Text { rows.has(each) == (given.has(each) and not _rest.has(each)) }
    invariant every each, row in rows {
      is_given_row(links, from, each, row) and not given_total(links, each).is_above_one()
    }

    rows[source] = with_rest_unmapped(weights, from, source)
    proof makes_given_row(links, from, source, weights, rows[source])
  }

  Crosswalk.of_rows(from, to, rows, gained_ground: Set())
}

// Like `new`, but scales each old category's weights so that they add up to 1. Use it when they're
// the sizes of overlaps, or were rounded for publication. A category whose weights are all 0 is
// unmapped.
pub fn Crosswalk.normalized(from: Str, to: Str, links: [Link]) -> Crosswalk fails Problem {
  claim succeeds == are_valid(links)
  claim if succeeds { result.is_made_of(from, to, links) }
  claim if succeeds {
    every source, row in result.rows { is_scaled_row(links, from, source, row) }
  }

  given = weights_by_source(links)
  var rows = Map<Text, Row>()
  for source, weights in given {
    invariant every each: Text { rows.has(each) == (given.has(each) and not _rest.has(each)) }

    rows[source] = normalized_row(weights, from, source)
    proof makes_scaled_row(links, from, source, weights, rows[source])
  }

  Crosswalk.of_rows(from, to, rows, gained_ground: Set())
}

fn weights_by_source(links: [Link]) -> Map<Text, Row> {
  claim succeeds == are_valid(links)
  claim if succeeds { has_sources_of(links, result) }
  claim if succeeds {
    every source, row in result {
      are_given_weights(links, source, row) and row.has_no_negative()
    }
  }

  var rows = Map<Text, Row>()
  for at, link in links {
    invariant are_valid(links[..at]) and has_sources_of(links[..at], rows)
    invariant every _, row in rows { row.has_no_negative() }
    invariant every source, row in rows { are_given_weights(links[..at], source, row) }

    proof one_more_link(links, at)
    proof rational.identities(link.weight.exact())
    if link.weight.is_negative() { fail Problem.negative_weight(link.source, link.target) }
    edit row = rows.get_or_insert(link.source, Row())
    if link.weight.is_zero() { continue }

    // Adding the two would let a line that was pasted twice double its share.
    place = Place.category(link.target)
    if row.shares.has(place) { fail Problem.repeated_link(link.source, link.target) }
    row.add(place, Share { value: link.weight })
  }

  rows
}

fn normalized_row(weights: Row, scheme: Str, source: Str) -> Row {
  claim succeeds and result.sum() == one()
  claim succeeds and is_normalized(weights, :unmapped(scheme, source), result)

  claim if succeeds and weights.has_no_negative() { result.has_no_negative() }

  weights.proportions() else with_rest_unmapped(weights, scheme, source)
}

fn with_rest_unmapped(take row: Row, scheme: Str, source: Str) -> Row {
  claim fails == (old row).sum().is_above_one()
  claim if succeeds {
    result.sum() == one() and is_topped_up(old row, :unmapped(scheme, source), result)
  }

  claim if succeeds and (old row).has_no_negative() { result.has_no_negative() }

  total = row.total()
  rest = Fraction(1).sub(total)
  proof rational.rest_of_one(total.exact(), rest.exact())
  if rest.is_negative() { fail Problem.weights_above_one(source, total) }
  if not rest.is_zero() { row.add(:unmapped(scheme, source), Share { value: rest }) }
  row
}
