// Chains, blends, reversals and dropping slivers in any order, against the model in flows.tests.
// These reach crosswalks that no list of links can make: ones with shares of 0, splits that were
// joined again, and ground from outside the old scheme.

import crosswalk { Crosswalk, Figures, Fraction, Link }
import ./corners
import ./flows {
  Count, Flow, Flows, expect_same_groups, expect_same_partial_marks, expect_same_shares,
}
import ./model { Code, Entry }
import ./revisions { Revision, SomeSixths, grid_of }

type Thirds = Int where 0 <= it <= 3
type Twelfths = Int where 0 <= it <= 6

type Step =
  | append(Revision)
  | prepend(Revision)
  | blend_with_chain(Revision, Revision, weight: Thirds)
  | go_back(base: [Count; 4])
  | drop_slivers(below: Twelfths)

type Steps = List<Step> where it.size <= 6

test "any mix of chains, blends, reversals and dropping slivers agrees with the model" (
  first: Revision,
  steps: Steps,
  entries: List<Entry>,
  region: List<Code>,
  limit: corners.Limit,
) {
  var (walk, plain) = both_of(first, "first", "second")
  for at, step in steps {
    scheme = "v{at}"
    match step {
      :append(revision) => {
        (next, plain_next) = both_of(revision, plain.to, scheme)
        walk = checked_chain(walk, next, entries)
        plain = plain.then(plain_next)
      }
      :prepend(revision) => {
        (earlier, plain_earlier) = both_of(revision, scheme, plain.from)
        walk = checked_chain(earlier, walk, entries)
        plain = plain_earlier.then(plain)
      }
      :blend_with_chain(one, two, thirds) => {
        (head, plain_head) = both_of(one, plain.from, scheme)
        (tail, plain_tail) = both_of(two, scheme, plain.to)
        (kept, added) = (Fraction(3 - thirds, 3), Fraction(thirds, 3))
        walk = Crosswalk.blend([(walk, kept), (head.chain(tail), added)])
        plain = Flows.blend([(plain, kept), (plain_head.then(plain_tail), added)])
      }
      :go_back(base) => {
        counts = Code.all.map(code => (code.name, Int(base[Int(code)])))
        walk = walk.reversed(Figures.of(plain.from, counts))
        plain = plain.turned(base)
      }
      :drop_slivers(twelfths) => {
        walk = checked_without_slivers(walk, Fraction(twelfths, 12))
        plain = plain.without_slivers(Fraction(twelfths, 12))
      }
    }

    expect_same_shares(walk, plain)
    expect_same_groups(walk, plain)
    expect_same_partial_marks(walk, plain, entries)
  }

  // That model starts from the shares, which have just been checked.
  given = model.figures_of(plain.from, entries)
  corners.expect_ranges(walk, given, limit)
  corners.expect_region(walk, given, region, limit)
}

// Few of those mixes leave just one link, in which a chain had joined pieces again.
test "dropping slivers from a chain or a blend agrees with the model at every limit" (
  drawn: [Revision; 4],
  thirds: Thirds,
) {
  (first, plain_first) = both_of(drawn[0], "v1", "v2")
  (second, plain_second) = both_of(drawn[1], "v2", "v3")
  (direct, plain_direct) = both_of(drawn[2], "v1", "v3")
  (last, plain_last) = both_of(drawn[3], "v3", "v4")
  (kept, added) = (Fraction(3 - thirds, 3), Fraction(thirds, 3))
  walk = Crosswalk.blend([(first.chain(second), kept), (direct, added)])
  plain = Flows.blend([(plain_first.then(plain_second), kept), (plain_direct, added)])
  for (given, plain_given) in [(walk.chain(last), plain.then(plain_last)), (walk, plain)] {
    for twelfths in 0..=6 {
      limit = Fraction(twelfths, 12)
      expect_same_shares(checked_without_slivers(given, limit), plain_given.without_slivers(limit))
    }
  }
}

// Those revisions cut a category in two at most, so its slivers seldom outweigh its other links.
test "dropping slivers from categories in many pieces agrees with the model at every limit" (
  pieces: [[Count; 4]; 4],
  lost: [Count; 4],
) {
  var links = List<Link>(), parts = List<Flow>()
  for source in Code.all {
    (sizes, rest) = (pieces[Int(source)], lost[Int(source)])
    if sizes.sum() == 0 { continue }
    for target in Code.all.filter(target => sizes[Int(target)] > 0) {
      share = Fraction(sizes[Int(target)], sizes.sum() + rest)
      links.push(Link(source.name, target.name, share))
      parts.push(Flow(source, target, share))
    }

    if rest > 0 {
      parts.push(Flow(source, source, Fraction(rest, sizes.sum() + rest), "old"))
    }
  }

  (walk, plain) = (Crosswalk("old", "new", links), Flows("old", "new", parts))
  for twelfths in 0..=6 {
    limit = Fraction(twelfths, 12)
    (trimmed, plain_trimmed) = (checked_without_slivers(walk, limit), plain.without_slivers(limit))
    expect_same_shares(trimmed, plain_trimmed)
    expect_same_groups(trimmed, plain_trimmed)
  }
}

// Whatever counts as a sliver, no category is lost, no link is made, and no link that stays
// shrinks or more than doubles.
fn checked_without_slivers(walk: Crosswalk, limit: Fraction) -> Crosswalk {
  trimmed = walk.without_slivers(limit)
  expect trimmed.sources() == walk.sources() and trimmed.targets() == walk.targets()
  for source in walk.sources() {
    (before, after) = (walk.shares(source), trimmed.shares(source))
    expect after.unmapped().map(left => left.value) == before.unmapped().map(left => left.value)
    expect after.mapped().size < before.mapped().size or after == before
    for share in after.mapped() {
      expect before.get(share.category) is some(own)
        and own.value.compare(share.value) <= 0
        and share.value.compare(own.value.mul(Fraction(2))) <= 0
    }
  }

  trimmed
}

fn checked_chain(first: Crosswalk, next: Crosswalk, entries: [Entry]) -> Crosswalk {
  (chained, given) = (first.chain(next), model.figures_of(first.from, entries))
  expect chained.apply(given) == next.apply(first.apply(given))
  chained
}

// A split is into a third and two thirds, and a category that shrinks loses a sixth.
fn both_of(revision: Revision, from: Str, to: Str) -> (Crosswalk, Flows) {
  var sizes: [SomeSixths; 4] = [2; 4]
  for at, fate in revision {
    if fate is :shrunk(_) { sizes[at] = 5 }
  }

  grid = grid_of(revision, sizes)
  (grid.built(from, to), Flows.of_grid(grid, from, to))
}
