// The stages between a list of links and the rows of a crosswalk.

part of crosswalk

spec fn are_given_weights(links: [Link], source: Text, row: Row) -> Bool {
  row.sum() == given_total(links, source)
    and (every end: Place {
      row.has(end) == is_given(links, source, end) and not row.is_rejoined(end)
    })
    and every link in links {
      if link.leaves(source) { row.at(link.end()) == link.weight.exact() }
    }
}

// The row is these weights, with anything that they leave of 1 added at `rest`.
spec fn is_topped_up(weights: Row, rest: Place, row: Row) -> Bool {
  row.has(rest) == (weights.has(rest) or weights.sum() != one())
    and row.is_rejoined(rest) == weights.is_rejoined(rest)
    and every end: Place { end == rest or row.agrees_at(end, weights) }
}

spec fn is_normalized(weights: Row, rest: Place, row: Row) -> Bool {
  if weights.sum() == zero() {
    is_topped_up(weights, rest, row)
  } else {
    row.has_proportions_of(weights)
  }
}

proof fn one_more_link(links: [Link], at: Int) {
  require 0 <= at < links.size
  claim every source: Text {
    (earlier, link) = (given_total(links[..at], source), links[at])
    given_total(links[..at + 1], source)
      == if link.leaves(source) { earlier.add(link.weight.exact()) } else { earlier }
  } by {
    rational.identities(given_total(links[..at], source))
  }

  claim if every link in links[..at] { link.source != links[at].source } {
    given_total(links[..at], links[at].source) == zero()
  } by {
    no_links_no_total(links[..at], links[at].source)
  }
}

proof fn no_links_no_total(links: [Link], source: Text) {
  require every link in links { link.source != source }
  claim given_total(links, source) == zero()
}

proof fn makes_given_row(links: [Link], from: Str, source: Text, weights: Row, row: Row) {
  require are_given_weights(links, source, weights),
    is_topped_up(weights, :unmapped(from, source), row)
  claim is_given_row(links, from, source, row)
}

proof fn makes_scaled_row(links: [Link], from: Str, source: Text, weights: Row, row: Row) {
  require are_given_weights(links, source, weights),
    is_normalized(weights, :unmapped(from, source), row)
  require weights.has_no_negative()
  claim is_scaled_row(links, from, source, row)

  if weights.sum() == zero() { sum_is_zero(weights) }
}
