// Chains, blends, reversals and dropping slivers in any order, against a plain model of SPEC.md and
// NOTES.md. These reach crosswalks that no list of links can make: ones with shares of 0, splits
// that were joined again, and ground from outside the old scheme.

import arrays
import crosswalk { Crosswalk, Figures, Fraction, Group, Link }
import ./corners
import ./model { Code, Entry, Grid }
import ./revisions { Revision, SomeSixths, grid_of }

type Thirds = Int where 0 <= it <= 3
type Twelfths = Int where 0 <= it <= 6
type Count = Int where 0 <= it <= 3  // So that a base is often 0.

type Step =
  | append(Revision)
  | prepend(Revision)
  | blend_with_chain(Revision, Revision, weight: Thirds)
  | go_back(base: [Count; 4])
  | drop_slivers(below: Twelfths)

type Steps = List<Step> where it.size <= 6

test "any mix of chains, blends, reversals and dropping slivers agrees with the model" (
  first: Revision,
  steps: Steps,
  entries: List<Entry>,
  region: List<Code>,
  limit: corners.Limit,
) {
  var (walk, plain) = both_of(first, "first", "second")
  for at, step in steps {
    scheme = "v{at}"
    match step {
      :append(revision) => {
        (next, plain_next) = both_of(revision, plain.to, scheme)
        walk = checked_chain(walk, next, entries)
        plain = plain.then(plain_next)
      }
      :prepend(revision) => {
        (earlier, plain_earlier) = both_of(revision, scheme, plain.from)
        walk = checked_chain(earlier, walk, entries)
        plain = plain_earlier.then(plain)
      }
      :blend_with_chain(one, two, thirds) => {
        (head, plain_head) = both_of(one, plain.from, scheme)
        (tail, plain_tail) = both_of(two, scheme, plain.to)
        (kept, added) = (Fraction(3 - thirds, 3), Fraction(thirds, 3))
        walk = Crosswalk.blend([(walk, kept), (head.chain(tail), added)])
        plain = mixed([(plain, kept), (plain_head.then(plain_tail), added)])
      }
      :go_back(base) => {
        counts = Code.all.map(code => (code.name, Int(base[Int(code)])))
        walk = walk.reversed(Figures.of(plain.from, counts))
        plain = plain.turned(base)
      }
      :drop_slivers(twelfths) => {
        walk = checked_without_slivers(walk, Fraction(twelfths, 12))
        plain = plain.without_slivers(Fraction(twelfths, 12))
      }
    }

    expect_same_shares(walk, plain)
    expect_same_groups(walk, plain)
    expect_same_partial_marks(walk, plain, entries)
  }

  // That model starts from the shares, which have just been checked.
  given = model.figures_of(plain.from, entries)
  corners.expect_ranges(walk, given, limit)
  corners.expect_region(walk, given, region, limit)
}

// Few of those mixes leave just one link, in which a chain had joined pieces again.
test "dropping slivers from a chain or a blend agrees with the model at every limit" (
  drawn: [Revision; 4],
  thirds: Thirds,
) {
  (first, plain_first) = both_of(drawn[0], "v1", "v2")
  (second, plain_second) = both_of(drawn[1], "v2", "v3")
  (direct, plain_direct) = both_of(drawn[2], "v1", "v3")
  (last, plain_last) = both_of(drawn[3], "v3", "v4")
  (kept, added) = (Fraction(3 - thirds, 3), Fraction(thirds, 3))
  walk = Crosswalk.blend([(first.chain(second), kept), (direct, added)])
  plain = mixed([(plain_first.then(plain_second), kept), (plain_direct, added)])
  for (given, plain_given) in [(walk.chain(last), plain.then(plain_last)), (walk, plain)] {
    for twelfths in 0..=6 {
      limit = Fraction(twelfths, 12)
      expect_same_shares(checked_without_slivers(given, limit), plain_given.without_slivers(limit))
    }
  }
}

// Those revisions cut a category in two at most, so its slivers seldom outweigh its other links.
test "dropping slivers from categories in many pieces agrees with the model at every limit" (
  pieces: [[Count; 4]; 4],
  lost: [Count; 4],
) {
  var links = List<Link>(), flows = List<Flow>()
  for source in Code.all {
    (sizes, rest) = (pieces[Int(source)], lost[Int(source)])
    if sizes.sum() == 0 { continue }
    for target in Code.all.filter(target => sizes[Int(target)] > 0) {
      share = Fraction(sizes[Int(target)], sizes.sum() + rest)
      links.push(Link(source.name, target.name, share))
      flows.push(Flow(source, target, share))
    }

    if rest > 0 {
      flows.push(Flow(source, source, Fraction(rest, sizes.sum() + rest), "old"))
    }
  }

  (walk, plain) = (Crosswalk("old", "new", links), Flows("old", "new", flows))
  for twelfths in 0..=6 {
    limit = Fraction(twelfths, 12)
    (trimmed, plain_trimmed) = (checked_without_slivers(walk, limit), plain.without_slivers(limit))
    expect_same_shares(trimmed, plain_trimmed)
    expect_same_groups(trimmed, plain_trimmed)
  }
}

// Whatever counts as a sliver, no category is lost, no link is made, and no link that stays
// shrinks or more than doubles.
fn checked_without_slivers(walk: Crosswalk, limit: Fraction) -> Crosswalk {
  trimmed = walk.without_slivers(limit)
  expect trimmed.sources() == walk.sources() and trimmed.targets() == walk.targets()
  for source in walk.sources() {
    (before, after) = (walk.shares(source), trimmed.shares(source))
    expect after.unmapped().map(left => left.value) == before.unmapped().map(left => left.value)
    expect after.mapped().size < before.mapped().size or after == before
    for share in after.mapped() {
      expect before.get(share.category) is some(own)
        and own.value.compare(share.value) <= 0
        and share.value.compare(own.value.mul(Fraction(2))) <= 0
    }
  }

  trimmed
}

fn checked_chain(first: Crosswalk, next: Crosswalk, entries: [Entry]) -> Crosswalk {
  (chained, given) = (first.chain(next), model.figures_of(first.from, entries))
  expect chained.apply(given) == next.apply(first.apply(given))
  chained
}

// A part of `source` ends up in `end`, or was left there in the scheme `left_in`. A flow with no
// source is ground from outside the old scheme, and its weight means nothing. `routes` counts the
// ways through a chain that it took, and in a blend it's the most that any crosswalk has.
data Flow {
  source: Code?,
  end: Code,
  left_in: Text?,
  weight: Fraction,
  is_split: Bool,
  routes: Int = 1,
}

data Flows { from: Text, to: Text, flows: List<Flow> }

fn Flow.new(source: Code?, end: Code, take weight: Fraction, take left_in: Text? = none) -> Flow {
  Flow { source, end, left_in, weight, is_split: false }
}

fn Flow.ends(self) -> (Code?, Code, Text?) { (@source, @end, @left_in) }

// Adds up flows with the same ends, and marks those of a source that has several.
fn Flows.new(from: Str, to: Str, parts: [Flow]) -> Flows {
  var flows = List<Flow>()
  for _, alike in parts.group_by(flow => flow.ends()) {
    is_scattered = parts.count(flow => flow.source == alike[0].source) > alike.size
    is_split = is_scattered or alike.any(flow => flow.is_split)
    routes = alike.map(flow => flow.routes).max() else panic("a group isn't empty")
    flows.push(Flow { ..alike[0], weight: total_weight(alike), is_split, routes })
  }

  Flows { from, to, flows }
}

fn Flows.of_grid(grid: Grid, from: Str, to: Str) -> Flows {
  var flows = List<Flow>()
  for source in Code.all.filter(source => grid.rest(source) < 6) {
    for target in Code.all.filter(target => grid.at(source, target) > 0) {
      flows.push(Flow(source, target, Fraction(grid.at(source, target), 6)))
    }

    rest = grid.rest(source)
    if rest > 0 { flows.push(Flow(source, source, Fraction(rest, 6), from)) }
  }

  Flows(from, to, flows)
}

fn total_weight(flows: [Flow]) -> Fraction {
  var total = Fraction(0)
  for flow in flows { total = total.add(flow.weight) }
  total
}

// A split is into a third and two thirds, and a category that shrinks loses a sixth.
fn both_of(revision: Revision, from: Str, to: Str) -> (Crosswalk, Flows) {
  grid = grid_of(
    revision,
    arrays.map(revision, fate => SomeSixths(if fate is :shrunk(_) { 5 } else { 2 })),
  )
  (grid.built(from, to), Flows.of_grid(grid, from, to))
}

fn Flows.knows(self, source: Code) -> Bool { @flows.any(flow => flow.source == source) }

fn Flows.out_of(self, source: Code) -> List<Flow> {
  if not @knows(source) { return [Flow(source, source, Fraction(1), @from)] }
  @flows.filter(flow => flow.source == source)
}

fn Flows.into(self, target: Code) -> List<Flow> {
  @flows.filter(flow => flow.end == target and flow.left_in is none)
}

fn Flows.then(self, next: Flows) -> Flows {
  var flows = @flows.filter(flow => flow.left_in is not none)
  for middle in Code.all {
    var arrivals = @into(middle)
    if arrivals.is_empty() { arrivals.push(Flow(none, middle, Fraction(0))) }
    for arrival in arrivals {
      flows += next.out_of(middle).map(onward => Flow {
        ..onward,
        source: arrival.source,
        weight: arrival.weight.mul(onward.weight),
        is_split: arrival.is_split or onward.is_split,
        routes: arrival.routes * onward.routes,
      })
    }
  }

  counted = flows.map(flow => Flow {
    ..flow,
    routes: flows.filter(other => other.ends() == flow.ends()).sum(other => other.routes),
  })

  Flows(@from, next.to, counted + next.flows.filter(flow => flow.source is none))
}

fn mixed(parts: [(Flows, Fraction)]) -> Flows {
  counted = parts.filter(((_, weight)) => weight != Fraction(0))
  sources = Code.all.filter(source => counted.any(((plain, _)) => plain.knows(source)))
  var flows = List<Flow>()
  for (plain, weight) in counted {
    flows += plain.flows.filter(flow => flow.source is none)
    for source in sources {
      flows += plain.out_of(source).map(flow => Flow { ..flow, weight: flow.weight.mul(weight) })
    }
  }

  Flows(parts[0].0.from, parts[0].0.to, flows)
}

fn Flows.turned(self, base: [Count; 4]) -> Flows {
  var flows = Code.all.flat_map(target => @back_from(target, base))
  for flow in @flows {
    if flow.left_in is not none and flow.source is some(source) {
      flows.push(Flow(none, source, Fraction(0)))
    }
  }

  Flows(@to, @from, flows)
}

fn Flows.back_from(self, target: Code, base: [Count; 4]) -> List<Flow> {
  arrivals = @into(target)
  var flows = arrivals.filter_map(flow => {
    source = try flow.source
    some(Flow(target, source, flow.weight.mul(Fraction(base[Int(source)]))))
  })

  if flows.size == 1 { flows[0].weight = Fraction(1) }
  total = total_weight(flows)
  for edit flow in flows { flow.weight = flow.weight.div(total) else Fraction(0) }

  rest = Fraction(1).sub(total_weight(flows))
  if arrivals.any(flow => flow.source is none or rest != Fraction(0)) {
    flows.push(Flow(target, target, rest, @to))
  }

  flows
}

fn Flow.is_link(self) -> Bool { @source is not none and @left_in is none }

fn Flows.is_sliver(self, flow: Flow, limit: Fraction) -> Bool {
  is_village = @into(flow.end).all(other => not other.is_link() or other.weight.compare(limit) < 0)
  flow.is_link() and flow.weight.compare(limit) < 0 and not is_village
}

fn Flows.without_slivers(self, limit: Fraction) -> Flows {
  var flows = List<Flow>()
  for _, own in @flows.group_by(flow => flow.source) {
    slivers = own.filter(flow => @is_sliver(flow, limit))
    staying = own.filter(flow => not @is_sliver(flow, limit))
    (freed, held) = (total_weight(slivers), total_weight(staying.filter(flow => flow.is_link())))
    if slivers.is_empty() or freed.compare(held) > 0 {
      flows += own
      continue
    }

    for flow in staying {
      part = if flow.is_link() { flow.weight.div(held) else Fraction(0) } else { Fraction(0) }
      flows.push(Flow {
        ..flow,
        weight: flow.weight.add(freed.mul(part)),
        is_split: flow.routes > 1,
      })
    }
  }

  Flows(@from, @to, flows)
}

fn expect_same_shares(walk: Crosswalk, plain: Flows) {
  expect walk.from == plain.from and walk.to == plain.to
  for source in Code.all {
    shares = walk.shares(source.name)
    expect not shares.mapped().any(share => share.is_partial)
    found = shares.mapped().map(share => ("", share.category, share.value, share.is_estimated))
      + shares.unmapped().map(left => (left.scheme, left.category, left.value, left.is_estimated))
    expected = plain.out_of(source).map(flow => {
      (flow.left_in else "", "{flow.end.name}", flow.weight, flow.is_split)
    })

    expect found == expected.sorted_by(share => (share.0[..], share.1[..]))
  }
}

fn expect_same_partial_marks(walk: Crosswalk, plain: Flows, entries: [Entry]) {
  restated = walk.apply(model.figures_of(plain.from, entries))
  for target in Code.all {
    // The entries behind each flow. Ground from outside the old scheme has none.
    parts = plain.into(target).map(flow => entries.filter(entry => entry.code == flow.source))
    is_partial = parts.any(given => given.is_empty() or given.any(entry => entry.is_partial))
    expected = if parts.all(given => given.is_empty()) { none } else { some(is_partial) }
    expect restated.get(target.name)?.is_partial == expected
  }
}

fn expect_same_groups(walk: Crosswalk, plain: Flows) {
  sources = Code.all.filter(source => plain.knows(source))
  targets = Code.all.filter(target => not plain.into(target).is_empty())
  expect walk.sources() == model.names(sources) and walk.targets() == model.names(targets)

  var comparable = List<Group>(), incomplete = List<Group>()
  around = sources.map(source => plain.group_around([source], []))
    + targets.map(target => plain.group_around([], [target]))
  for (group, is_complete) in around {
    if is_complete { comparable.push_unique(group) } else { incomplete.push_unique(group) }
  }

  expect walk.groups().comparable == comparable
  expect walk.groups().incomplete == incomplete
}

// Follows links until there are no more, and says whether the group neither lost nor gained ground.
fn Flows.group_around(self, take sources: List<Code>, take targets: List<Code>) -> (Group, Bool) {
  var is_complete = true
  for _ in 0..2 * Code.all.size {
    for flow in @flows {
      starts_here = flow.source is some(source) and sources.has(source)
      ends_here = flow.left_in is none and targets.has(flow.end)
      if not starts_here and not ends_here { continue }
      if flow.source is some(source) { sources.push_unique(source) } else { is_complete = false }
      if flow.left_in is none { targets.push_unique(flow.end) } else { is_complete = false }
    }
  }

  (
    Group { sources: model.names(sources).sorted(), targets: model.names(targets).sorted() },
    is_complete,
  )
}
