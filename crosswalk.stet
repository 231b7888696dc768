// Weighted mappings from one classification to another. They carry figures across exactly, and mark
// each result that depends on an assumed split, or leaves out a part of its category.

pub module

part apply, combine, groups, indexes, laws, links, meaning, ranges, regions, reverse, slivers
part proofs/apply
part proofs/blend
part proofs/chain
part proofs/compare
part proofs/extremes
part proofs/groups
part proofs/links
part proofs/partial
part proofs/ranges, proofs/regions, proofs/reverse, proofs/slivers, proofs/splits

import graph
import ./figures
import ./fraction
import ./piles { Piece, Piles }
import ./place { Place }
import ./problem { check_scheme }
import ./proofs/rational { one, zero }
import ./proofs/sums { sum_over }
import ./rounding
import ./row { Row, Share, sum_is_zero }
import ./tally { Amount, Tally }

pub type Fraction = fraction.Fraction
pub type Figures = figures.Figures
pub type Figure = figures.Figure
pub type Unmapped = figures.Unmapped
pub type Problem = problem.Problem

// The value of a Fraction, for claims.
pub type Rational = rational.Rational

// The schemes have names because revisions reuse codes, so figures from the wrong year would
// otherwise go through unnoticed.
pub type Crosswalk {
  pub readonly from: Text,
  pub readonly to: Text,
  rows: Map<Text, Row>,  // Where one unit of each old category ends up.

  // The new categories that gained ground: they hold something that the old scheme doesn't cover.
  gained_ground: Set<Text>,

  // The old categories that lead to each new one. Without it, restating even one figure would take
  // a search of every row, to see what's missing.
  sources_by_target: Map<Text, List<Text>>,

  // The old categories with a piece of unknown size, which no factor limits. A row may be as long
  // as the new scheme, so it isn't searched again for each of its places.
  with_zero_share: Set<Text>,
}
  claim every _, row in @rows { row.sum() == one() }
  claim every _, row in @rows { row.has_no_negative() }
  claim are_sources_by_target(@rows, @sources_by_target)
  claim every source, row in @rows { @with_zero_share.has(source) == has_zero_share(row) }

fn Crosswalk.of_rows(
  from: Str,
  to: Str,
  take rows: Map<Text, Row>,
  take gained_ground: Set<Text>,
) -> Crosswalk {
  proved require every _, row in rows { row.sum() == one() and row.has_no_negative() }

  sources_by_target = sources_by_target_in(rows)
  with_zero_share = sources_with_zero_share(rows)
  Crosswalk { from, to, rows, gained_ground, sources_by_target, with_zero_share }
}

// An amount is either divided by the row of its category, or goes whole to one place.
type Route = by_row(source: Str, row: read Row) | whole_to(Place)

// What's unmapped already stays where it is, and so does a rounding difference.
fn Crosswalk.route(self, start: Place) -> Route {
  if start is :category(source) { @route_of(source) } else { :whole_to(start) }
}

// A category that has no row is unmapped under its own name.
fn Crosswalk.route_of(self, source: Str) -> Route {
  row = @rows.get(source) else return :whole_to(:unmapped(@from, source))
  :by_row(source, row)
}

// The old categories that the crosswalk knows, sorted.
pub fn Crosswalk.sources(self) -> List<Text> {
  claim sums.is_distinct(result) and result.is_sorted()
  claim every name: Text { result.has(name) == @rows.has(name) }

  @rows.keys().sorted()
}

// The new categories that the crosswalk knows, sorted.
pub fn Crosswalk.targets(self) -> List<Text> {
  claim sums.is_distinct(result) and result.is_sorted()
  claim every name: Text { result.has(name) == @has_target(name) }

  @reached().union(@gained_ground).keys().sorted()
}

// The new categories that some old one is linked to.
fn Crosswalk.reached(self) -> Set<Text> {
  claim every name: Text { result.has(name) == @reaches(name) }

  proof listed_targets_are_reached(self)
  Set.of(@sources_by_target.keys())
}

fn Crosswalk.loses_part_of(self, source: Str) -> Bool {
  claim result == @loses(source)

  @rows[source].shares.any((place, _) => place is not :category(_))
}
