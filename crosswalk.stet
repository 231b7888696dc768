// Weighted mappings from one classification to another. They carry figures across exactly, and mark
// each result that depends on an assumed split, or leaves out a part of its category.

pub module

part combine, groups, laws, meaning, ranges, regions, reverse, slivers
part proofs/blend
part proofs/carry
part proofs/chain
part proofs/compare
part proofs/extremes
part proofs/groups
part proofs/links
part proofs/partial
part proofs/ranges, proofs/regions, proofs/reverse, proofs/slivers, proofs/splits

import graph
import ./bounds { Side, end_of }
import ./figures
import ./fraction
import ./piles { Piles }
import ./problem { check_scheme }
import ./rational { one, zero }
import ./sums { sum_over }
import ./tally { Amount, Place, Tally }

pub type Fraction = fraction.Fraction
pub type Figures = figures.Figures
pub type Figure = figures.Figure
pub type Unmapped = figures.Unmapped
pub type Range = bounds.Range
pub type Ranges = bounds.Ranges
pub type RangedFigure = bounds.RangedFigure
pub type RangedUnmapped = bounds.RangedUnmapped
pub type Problem = problem.Problem

// The value of a Fraction, for claims.
pub type Rational = rational.Rational

// The fraction `weight` of the old category `source` goes to the new category `target`.
pub data Link { source: Text, target: Text, weight: Fraction }

pub fn Link.new(source: Str, target: Str, take weight: Fraction = Fraction(1)) -> Link {
  Link { source, target, weight }
}

// The schemes have names because revisions reuse codes, so figures from the wrong year would
// otherwise go through unnoticed.
pub type Crosswalk {
  pub readonly from: Text,
  pub readonly to: Text,
  rows: Map<Text, Tally>,  // Where one unit of each old category ends up.
  enlarged: Set<Text>,     // New categories that hold something which the old scheme doesn't cover.

  // The old categories that lead to each new one. Without it, restating even one figure would take
  // a search of every row, to see what's missing.
  sources_by_target: Map<Text, List<Text>>,

  // The old categories with a piece of unknown size, which no factor limits. A row may be as long
  // as the new scheme, so it isn't searched again for each of its places.
  with_zero_share: Set<Text>,
}
  claim every _, row in @rows { row.sum() == one() }
  claim every _, row in @rows { row.has_no_negative() }
  claim are_sources_by_target(@rows, @sources_by_target)
  claim every source, row in @rows { @with_zero_share.has(source) == has_zero_share(row) }

fn Crosswalk.of_rows(
  from: Str,
  to: Str,
  take rows: Map<Text, Tally>,
  take enlarged: Set<Text>,
) -> Crosswalk {
  proved require every _, row in rows { row.sum() == one() and row.has_no_negative() }

  sources_by_target = sources_by_target_in(rows)
  with_zero_share = sources_with_zero_share(rows)
  Crosswalk { from, to, rows, enlarged, sources_by_target, with_zero_share }
}

// Makes a crosswalk from the scheme named `from` to the one named `to`. If a category's weights add
// up to less than 1, the rest of it is unmapped. A link of weight 0 leads nowhere.
pub fn Crosswalk.new(from: Str, to: Str, links: [Link]) -> Crosswalk fails Problem {
  claim succeeds
    == (are_valid(links)
      and every link in links { not given_total(links, link.source).is_above_one() })
  claim if succeeds { result.is_made_of(from, to, links) }
  claim if succeeds {
    every source, row in result.rows { is_given_row(links, from, source, row) }
  }

  given = weights_by_source(links)
  var rows = Map<Text, Tally>()
  for source, weights in given {
    invariant every each: Text { rows.has(each) == (given.has(each) and not _rest.has(each)) }
    invariant every each, row in rows {
      is_given_row(links, from, each, row) and not given_total(links, each).is_above_one()
    }

    rows[source] = with_rest_unmapped(weights, from, source)
    proof makes_given_row(links, from, source, weights, rows[source])
  }

  Crosswalk.of_rows(from, to, rows, enlarged: Set())
}

// Like `new`, but scales each old category's weights so that they add up to 1. Use it when they're
// the sizes of overlaps, or were rounded for publication. A category whose weights are all 0 is
// unmapped.
pub fn Crosswalk.normalized(from: Str, to: Str, links: [Link]) -> Crosswalk fails Problem {
  claim succeeds == are_valid(links)
  claim if succeeds { result.is_made_of(from, to, links) }
  claim if succeeds {
    every source, row in result.rows { is_scaled_row(links, from, source, row) }
  }

  given = weights_by_source(links)
  var rows = Map<Text, Tally>()
  for source, weights in given {
    invariant every each: Text { rows.has(each) == (given.has(each) and not _rest.has(each)) }

    rows[source] = normalized_row(weights, from, source)
    proof makes_scaled_row(links, from, source, weights, rows[source])
  }

  Crosswalk.of_rows(from, to, rows, enlarged: Set())
}

// Restates figures in the new scheme. What was unmapped already stays so, and a category that the
// crosswalk doesn't know joins it. A result is partial if its category covers ground that the old
// scheme doesn't, or if one that leads to it has no figure or a partial one. So where a missing
// figure means none, give a 0.
pub fn Crosswalk.apply(self, given: Figures) -> Figures fails Problem {
  claim fails == (given.scheme != @from)
  claim if succeeds { result.scheme == @to and result.total() == given.total() }
  claim if succeeds {
    @restates(given.tally, result.tally) and @marks_partial(given, result)
  }

  claim if succeeds {
    every end: Place { result.tally.at(end) == @restated(given.tally, end) }
  }

  claim if succeeds and given.tally.has_no_negative() { result.tally.has_no_negative() }

  check_scheme(@from, given.scheme)
  carried = @carry(given.tally)
  partial = @partial_results(given, carried)
  Figures.of_tally(@to, carried, partial, given.total())
}

fn Crosswalk.partial_results(self, given: Figures, carried: Tally) -> Set<Text> {
  proved require every name: Text {
    if carried.has(:category(name)) { @reaches(name) }
  }

  claim every name: Text {
    result.has(name) == (carried.has(:category(name)) and @lacks_part_of(name, given))
  }

  var partial = Set<Text>()
  for place, _ in carried.amounts {
    invariant every name: Text {
      is_done = carried.has(:category(name)) and not _rest.has(:category(name))
      partial.has(name) == (is_done and @lacks_part_of(name, given))
    }

    if place is :category(target) and not @is_covered(target, given) { partial.add(target) }
  }

  partial
}

// Whether the given figures account for all of a new category that one of them reaches.
fn Crosswalk.is_covered(self, target: Text, given: Figures) -> Bool {
  proved require @reaches(target)
  claim result == not @lacks_part_of(target, given)

  not @enlarged.has(target)
    and @sources_by_target[target].all(source => given.has_whole_figure(source))
}

// The old categories that the crosswalk knows, sorted.
pub fn Crosswalk.sources(self) -> List<Text> {
  claim sums.is_distinct(result) and result.is_sorted()
  claim every name: Text { result.has(name) == @rows.has(name) }

  @rows.keys().sorted()
}

// The new categories that the crosswalk knows, sorted.
pub fn Crosswalk.targets(self) -> List<Text> {
  claim sums.is_distinct(result) and result.is_sorted()
  claim every name: Text { result.has(name) == @has_target(name) }

  @reached().union(@enlarged).keys().sorted()
}

// The fraction of an old category that goes to each new one, and the fraction that's unmapped.
pub fn Crosswalk.shares(self, source: Str) -> Figures {
  claim result.scheme == @to and result.partial.size == 0
  claim @has_shares(:category(source), result.tally) and result.tally.has_no_negative()

  var shares = Tally()
  proof rational.identities(one())
  prove every end: Place {
    weight = @weight(:category(source), end)
    zero().add(one().mul(weight)) == weight
  } by {
    rational.identities(@weight(:category(source), end))
  }

  if @rows.get(source) is some(row) {
    shares.spread(Fraction(1), row, row.is_split())
  } else {
    shares.add(:unmapped(@from, source), Amount { value: Fraction(1) })
  }

  Figures.of_tally(@to, shares, Set(), Fraction(1))
}

// The new categories that some old one is linked to.
fn Crosswalk.reached(self) -> Set<Text> {
  claim every name: Text { result.has(name) == @reaches(name) }

  proof listed_targets_are_reached(self)
  Set.of(@sources_by_target.keys())
}

fn Crosswalk.loses_part_of(self, source: Str) -> Bool {
  claim result == @loses(source)

  @rows[source].amounts.any((place, _) => place is not :category(_))
}

fn Crosswalk.links(self) -> List<Link> {
  claim @are_own_links(result)
  claim every source, row in @rows { has_links_of(source, row, result) }

  var links = List<Link>()
  for source, row in @rows {
    invariant @are_own_links(links) and every link in links { not _rest.has(link.source) }

    links.append(links_of(source, row))
  }

  links
}

fn links_of(source: Text, row: Tally) -> List<Link> {
  claim are_links_in(source, row, result) and has_links_of(source, row, result)

  row.amounts.filter_map((place, share) => {
    :category(target) = place else return none
    some(Link(source, target, share.value))
  })
}

fn Crosswalk.carry(self, given: Tally) -> Tally {
  claim result.sum() == given.sum()
  claim @restates(given, result)
  claim if given.has_no_negative() { result.has_no_negative() }

  var arrived = Piles()
  starts = given.amounts.keys()
  for at, start in starts {
    invariant @piles_up(given, starts[..at], arrived)

    @send(start, given.amounts[start], edit arrived)
  }

  carried = arrived.into_tally()
  proof restating_keeps_total(self, given, carried)
  proof if given.has_no_negative() { restating_keeps_signs(self, given, carried) }
  carried
}

// Carries one amount across, and adds its pieces to `carried`.
fn Crosswalk.send(self, place: Place, amount: Amount, edit carried: Piles) {
  claim every end: Place {
    carried.at(end) == (old carried).at(end).add(amount.value.exact().mul(@weight(place, end)))
  } by {
    rational.identities((old carried).at(end))
  }

  claim every end: Place {
    carried.has(end) == ((old carried).has(end) or @leads(place, end))
  }

  claim every end: Place {
    is_marking = @leads(place, end) and (amount.is_estimated or @splits(place))
    carried.is_marked(end) == ((old carried).is_marked(end) or is_marking)
  }

  proof rational.identities(amount.value.exact())
  :category(source) = place else return carried.add(place, amount)
  row = @rows.get(source) else return carried.add(:unmapped(@from, source), amount)
  is_estimated = amount.is_estimated or row.is_split()
  for end, share in row.amounts {
    invariant every each: Place {
      is_done = row.has(each) and not _rest.has(each)
      held = (old carried).at(each)
      carried.at(each)
          == (if is_done { held.add(amount.value.exact().mul(row.at(each))) } else { held })
        and carried.has(each) == ((old carried).has(each) or is_done)
        and carried.is_marked(each) == ((old carried).is_marked(each) or (is_done and is_estimated))
    }

    carried.add(end, Amount { value: amount.value.mul(share.value), is_estimated })
  }
}

fn sources_by_target_in(rows: Map<Text, Tally>) -> Map<Text, List<Text>> {
  claim are_sources_by_target(rows, result)

  var sources = Map<Text, List<Text>>()
  for source, row in rows {
    invariant every each: Text {
      every target: Text {
        is_listed(sources, each, target) == (has_share(rows, each, target) and not _rest.has(each))
      }
    }

    list_source(source, row, edit sources)
  }

  sources
}

fn list_source(source: Text, row: Tally, edit sources: Map<Text, List<Text>>) {
  proved require every _, listed in sources { listed.size > 0 }
  claim every _, listed in sources { listed.size > 0 }
  claim every each: Text {
    every target: Text {
      is_listed(sources, each, target)
        == (is_listed(old sources, each, target) or (each == source and row.has(:category(target))))
    }
  }

  for place, _ in row.amounts {
    invariant every _, listed in sources { listed.size > 0 }
    invariant every each: Text {
      every target: Text {
        is_done = each == source and row.has(:category(target)) and not _rest.has(:category(target))
        is_listed(sources, each, target) == (is_listed(old sources, each, target) or is_done)
      }
    }

    if place is :category(target) { sources.get_or_insert(target, []).push(source) }
  }
}

fn sources_with_zero_share(rows: Map<Text, Tally>) -> Set<Text> {
  claim every source, row in rows { result.has(source) == has_zero_share(row) }

  var sources = Set<Text>()
  for source, row in rows {
    invariant every each, done in rows {
      sources.has(each) == (not _rest.has(each) and has_zero_share(done))
    }

    if row.amounts.any((_, share) => share.value.is_zero()) { sources.add(source) }
  }

  sources
}

fn weights_by_source(links: [Link]) -> Map<Text, Tally> {
  claim succeeds == are_valid(links)
  claim if succeeds { has_sources_of(links, result) }
  claim if succeeds {
    every source, row in result {
      are_given_weights(links, source, row) and row.has_no_negative()
    }
  }

  var rows = Map<Text, Tally>()
  for at, link in links {
    invariant are_valid(links[..at]) and has_sources_of(links[..at], rows)
    invariant every _, row in rows { row.has_no_negative() }
    invariant every source, row in rows { are_given_weights(links[..at], source, row) }

    proof one_more_link(links, at)
    proof rational.identities(link.weight.exact())
    if link.weight.is_negative() { fail Problem.negative_weight(link.source, link.target) }
    edit row = rows.get_or_insert(link.source, Tally())
    if link.weight.is_zero() { continue }

    // Adding the two would let a line that was pasted twice double its share.
    place = Place.category(link.target)
    if row.amounts.has(place) { fail Problem.repeated_link(link.source, link.target) }
    row.add(place, Amount { value: link.weight })
  }

  rows
}

fn normalized_row(weights: Tally, scheme: Str, source: Str) -> Tally {
  claim succeeds and result.sum() == one()
  claim succeeds and is_normalized(weights, :unmapped(scheme, source), result)

  claim if succeeds and weights.has_no_negative() { result.has_no_negative() }

  weights.proportions() else with_rest_unmapped(weights, scheme, source)
}

fn with_rest_unmapped(take row: Tally, scheme: Str, source: Str) -> Tally {
  claim fails == (old row).sum().is_above_one()
  claim if succeeds {
    result.sum() == one() and is_topped_up(old row, :unmapped(scheme, source), result)
  }

  claim if succeeds and (old row).has_no_negative() { result.has_no_negative() }

  total = row.total()
  rest = Fraction(1).sub(total)
  proof rational.rest_of_one(total.exact(), rest.exact())
  if rest.is_negative() { fail Problem.weights_above_one(source, total) }
  if not rest.is_zero() { row.add(:unmapped(scheme, source), Amount { value: rest }) }
  row
}
