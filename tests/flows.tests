// A plain model of chaining, blending, reversing and dropping slivers. It keeps a crosswalk as a
// list of flows, and uses the package only for fractions and to compare answers.

import crosswalk { Crosswalk, Fraction, Group }
import ./model { Code, Entry, Grid }

pub type Count = Int where 0 <= it <= 3  // So that a base is often 0.

// A part of `source` ends up in `end`, or was left there in the scheme `left_in`. A flow with no
// source is ground from outside the old scheme, and its weight means nothing. `routes` counts the
// ways through a chain that it took, and in a blend it's the most that any crosswalk has.
pub data Flow {
  source: Code?,
  end: Code,
  left_in: Text?,
  weight: Fraction,
  is_split: Bool,
  routes: Int = 1,
}

pub data Flows { from: Text, to: Text, flows: List<Flow> }

pub fn Flow.new(
  source: Code?,
  end: Code,
  take weight: Fraction,
  take left_in: Text? = none,
) -> Flow {
  Flow { source, end, left_in, weight, is_split: false }
}

fn Flow.ends(self) -> (Code?, Code, Text?) { (@source, @end, @left_in) }

// Adds up flows with the same ends, and marks those of a source that has several.
pub fn Flows.new(from: Str, to: Str, parts: [Flow]) -> Flows {
  var flows = List<Flow>()
  for _, alike in parts.group_by(flow => flow.ends()) {
    is_scattered = parts.count(flow => flow.source == alike[0].source) > alike.size
    is_split = is_scattered or alike.any(flow => flow.is_split)
    routes = alike.map(flow => flow.routes).max() else panic("a group isn't empty")
    flows.push(Flow { ..alike[0], weight: total_weight(alike), is_split, routes })
  }

  Flows { from, to, flows }
}

pub fn Flows.of_grid(grid: Grid, from: Str, to: Str) -> Flows {
  var flows = List<Flow>()
  for source in Code.all.filter(source => grid.rest(source) < 6) {
    for target in Code.all.filter(target => grid.at(source, target) > 0) {
      flows.push(Flow(source, target, Fraction(grid.at(source, target), 6)))
    }

    rest = grid.rest(source)
    if rest > 0 { flows.push(Flow(source, source, Fraction(rest, 6), from)) }
  }

  Flows(from, to, flows)
}

fn total_weight(flows: [Flow]) -> Fraction {
  var total = Fraction(0)
  for flow in flows { total = total.add(flow.weight) }
  total
}

fn Flows.knows(self, source: Code) -> Bool { @flows.any(flow => flow.source == source) }

fn Flows.out_of(self, source: Code) -> List<Flow> {
  if not @knows(source) { return [Flow(source, source, Fraction(1), @from)] }
  @flows.filter(flow => flow.source == source)
}

fn Flows.into(self, target: Code) -> List<Flow> {
  @flows.filter(flow => flow.end == target and flow.left_in is none)
}

pub fn Flows.then(self, next: Flows) -> Flows {
  var flows = @flows.filter(flow => flow.left_in is not none)
  for middle in Code.all {
    var arrivals = @into(middle)
    if arrivals.is_empty() { arrivals.push(Flow(none, middle, Fraction(0))) }
    for arrival in arrivals {
      flows += next.out_of(middle).map(onward => Flow {
        ..onward,
        source: arrival.source,
        weight: arrival.weight.mul(onward.weight),
        is_split: arrival.is_split or onward.is_split,
        routes: arrival.routes * onward.routes,
      })
    }
  }

  counted = flows.map(flow => Flow {
    ..flow,
    routes: flows.filter(other => other.ends() == flow.ends()).sum(other => other.routes),
  })

  Flows(@from, next.to, counted + next.flows.filter(flow => flow.source is none))
}

pub fn Flows.blend(parts: [(Flows, Fraction)]) -> Flows {
  counted = parts.filter(((_, weight)) => weight != Fraction(0))
  sources = Code.all.filter(source => counted.any(((plain, _)) => plain.knows(source)))
  var flows = List<Flow>()
  for (plain, weight) in counted {
    flows += plain.flows.filter(flow => flow.source is none)
    for source in sources {
      flows += plain.out_of(source).map(flow => Flow { ..flow, weight: flow.weight.mul(weight) })
    }
  }

  Flows(parts[0].0.from, parts[0].0.to, flows)
}

pub fn Flows.turned(self, base: [Count; 4]) -> Flows {
  var flows = Code.all.flat_map(target => @back_from(target, base))
  for flow in @flows {
    if flow.left_in is not none and flow.source is some(source) {
      flows.push(Flow(none, source, Fraction(0)))
    }
  }

  Flows(@to, @from, flows)
}

fn Flows.back_from(self, target: Code, base: [Count; 4]) -> List<Flow> {
  arrivals = @into(target)
  var flows = arrivals.filter_map(flow => {
    source = try flow.source
    some(Flow(target, source, flow.weight.mul(Fraction(base[Int(source)]))))
  })

  if flows.size == 1 { flows[0].weight = Fraction(1) }
  total = total_weight(flows)
  for edit flow in flows { flow.weight = flow.weight.div(total) else Fraction(0) }

  rest = Fraction(1).sub(total_weight(flows))
  if arrivals.any(flow => flow.source is none or rest != Fraction(0)) {
    flows.push(Flow(target, target, rest, @to))
  }

  flows
}

fn Flow.is_link(self) -> Bool { @source is not none and @left_in is none }

fn Flows.is_sliver(self, flow: Flow, limit: Fraction) -> Bool {
  is_village = @into(flow.end).all(other => not other.is_link() or other.weight.compare(limit) < 0)
  flow.is_link() and flow.weight.compare(limit) < 0 and not is_village
}

pub fn Flows.without_slivers(self, limit: Fraction) -> Flows {
  var flows = List<Flow>()
  for _, own in @flows.group_by(flow => flow.source) {
    slivers = own.filter(flow => @is_sliver(flow, limit))
    staying = own.filter(flow => not @is_sliver(flow, limit))
    (freed, held) = (total_weight(slivers), total_weight(staying.filter(flow => flow.is_link())))
    if slivers.is_empty() or freed.compare(held) > 0 {
      flows += own
      continue
    }

    for flow in staying {
      part = if flow.is_link() { flow.weight.div(held) else Fraction(0) } else { Fraction(0) }
      flows.push(Flow {
        ..flow,
        weight: flow.weight.add(freed.mul(part)),
        is_split: flow.routes > 1,
      })
    }
  }

  Flows(@from, @to, flows)
}

pub fn expect_same_shares(walk: Crosswalk, plain: Flows) {
  expect walk.from == plain.from and walk.to == plain.to
  for source in Code.all {
    shares = walk.shares(source.name)
    expect not shares.mapped().any(share => share.is_partial)
    found = shares.mapped().map(share => ("", share.category, share.value, share.is_estimated))
      + shares.unmapped().map(left => (left.scheme, left.category, left.value, left.is_estimated))
    expected = plain.out_of(source).map(flow => {
      (flow.left_in else "", "{flow.end.name}", flow.weight, flow.is_split)
    })

    expect found == expected.sorted_by(share => (share.0[..], share.1[..]))
  }
}

pub fn expect_same_partial_marks(walk: Crosswalk, plain: Flows, entries: [Entry]) {
  restated = walk.apply(model.figures_of(plain.from, entries))
  for target in Code.all {
    // The entries behind each flow. Ground from outside the old scheme has none.
    parts = plain.into(target).map(flow => entries.filter(entry => entry.code == flow.source))
    is_partial = parts.any(given => given.is_empty() or given.any(entry => entry.is_partial))
    expected = if parts.all(given => given.is_empty()) { none } else { some(is_partial) }
    expect restated.get(target.name)?.is_partial == expected
  }
}

pub fn expect_same_groups(walk: Crosswalk, plain: Flows) {
  sources = Code.all.filter(source => plain.knows(source))
  targets = Code.all.filter(target => not plain.into(target).is_empty())
  expect walk.sources() == model.names(sources) and walk.targets() == model.names(targets)

  var comparable = List<Group>(), incomplete = List<Group>()
  around = sources.map(source => plain.group_around([source], []))
    + targets.map(target => plain.group_around([], [target]))
  for (group, is_complete) in around {
    if is_complete { comparable.push_unique(group) } else { incomplete.push_unique(group) }
  }

  expect walk.groups().comparable == comparable
  expect walk.groups().incomplete == incomplete
}

// Follows links until there are no more, and says whether the group neither lost nor gained ground.
fn Flows.group_around(self, take sources: List<Code>, take targets: List<Code>) -> (Group, Bool) {
  var is_complete = true
  for _ in 0..2 * Code.all.size {
    for flow in @flows {
      starts_here = flow.source is some(source) and sources.has(source)
      ends_here = flow.left_in is none and targets.has(flow.end)
      if not starts_here and not ends_here { continue }
      if flow.source is some(source) { sources.push_unique(source) } else { is_complete = false }
      if flow.left_in is none { targets.push_unique(flow.end) } else { is_complete = false }
    }
  }

  (
    Group { sources: model.names(sources).sorted(), targets: model.names(targets).sorted() },
    is_complete,
  )
}
