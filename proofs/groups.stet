// Why the groups are the smallest. Joining the two ends of every link leaves no link between
// groups. And if no link leaves some set of categories, nothing inside it is ever joined to
// anything outside.

part of crosswalk

spec fn Crosswalk.has_categories(self, sources: [Text], targets: [Text]) -> Bool {
  sums.is_distinct(sources)
    and sums.is_distinct(targets)
    and (every name: Text { sources.has(name) == @rows.has(name) })
    and every name: Text { targets.has(name) == @has_target(name) }
}

spec fn are_joined(linked: graph.UnionFind, a: Int, b: Int) -> Bool {
  linked.smallest_in_set(a) == linked.smallest_in_set(b)
}

// The first `done` sources are joined to all of their targets.
spec fn Crosswalk.joins_links(
  self,
  sources: [Text],
  targets: [Text],
  linked: graph.UnionFind,
  done: Int,
) -> Bool {
  every i, source in sources {
    every j, target in targets {
      if i < done and @is_linked(source, target) { are_joined(linked, i, sources.size + j) }
    }
  }
}

spec fn Group.has_number(self, sources: [Text], targets: [Text], number: Int) -> Bool {
  opaque
  if sources.get(number) is some(source) { return @sources.has(source) }
  targets.get(number - sources.size) is some(target) and @targets.has(target)
}

spec fn Crosswalk.joins_only_links(
  self,
  sources: [Text],
  targets: [Text],
  linked: graph.UnionFind,
) -> Bool {
  every other: Group {
    every number in 0..sources.size + targets.size {
      if @is_closed(other) {
        other.has_number(sources, targets, number)
          == other.has_number(sources, targets, linked.smallest_in_set(number))
      }
    }
  }
}

spec fn Crosswalk.has_labels(self, sources: [Text], targets: [Text], labels: [Size]) -> Bool {
  labels.size == sources.size + targets.size
    and (every i, source in sources {
      every j, target in targets {
        if @is_linked(source, target) { labels[i] == labels[sources.size + j] }
      }
    })
    and every other: Group {
      every number, label in labels {
        if @is_closed(other) {
          other.has_number(sources, targets, number) == other.has_number(sources, targets, label)
        }
      }
    }
}

// `picked` has those of the first `done` names that have `label`. Their labels begin at `first`.
spec fn are_labeled(
  picked: [Text],
  names: [Text],
  labels: [Size],
  first: Int,
  done: Int,
  label: Size,
) -> Bool {
  sums.is_distinct(picked)
    and (every name in picked { names.has(name) })
    and every at, name in names {
      picked.has(name) == (at < done and labels.get(first + at) == label)
    }
}

spec fn is_group_of(
  label: Size,
  labels: [Size],
  sources: [Text],
  targets: [Text],
  group: Group,
) -> Bool {
  are_labeled(group.sources, sources, labels, 0, sources.size, label)
    and are_labeled(group.targets, targets, labels, sources.size, targets.size, label)
}

spec fn are_grouped_by(
  labels: [Size],
  sources: [Text],
  targets: [Text],
  groups: Map<Size, Group>,
) -> Bool {
  (every label: Size { groups.has(label) == labels.has(label) })
    and every label, group in groups { is_group_of(label, labels, sources, targets, group) }
}

proof fn one_more_union(
  walk: Crosswalk,
  sources: [Text],
  targets: [Text],
  before: graph.UnionFind,
  after: graph.UnionFind,
  i: Int,
  j: Int,
) {
  (a, b) = (before.smallest_in_set(i), before.smallest_in_set(sources.size + j))

  require 0 <= i < sources.size, 0 <= j < targets.size, walk.is_linked(sources[i], targets[j])
  require walk.joins_only_links(sources, targets, before)
  require every number in 0..sources.size + targets.size {
    root = before.smallest_in_set(number)
    after.smallest_in_set(number) == if root == a or root == b { min(a, b) } else { root }
  }

  claim walk.joins_only_links(sources, targets, after)

  // A set that no link leaves has both ends of this link or neither, and so both roots or neither.
  prove every other: Group {
    if walk.is_closed(other) {
      other.has_number(sources, targets, a) == other.has_number(sources, targets, b)
    }
  }
}

proof fn labels_divide(
  walk: Crosswalk,
  sources: [Text],
  targets: [Text],
  labels: [Size],
  groups: Map<Size, Group>,
) {
  require walk.has_categories(sources, targets), walk.has_labels(sources, targets, labels)
  require are_grouped_by(labels, sources, targets, groups)
  claim walk.is_divided_into(groups.values())

  (keys, all) = (groups.keys(), groups.values())
  prove every i in 0..all.size {
    labels.has(keys[i]) and is_group_of(keys[i], labels, sources, targets, all[i])
  }

  prove every i in 0..all.size {
    walk.knows_all(all[i]) and walk.is_closed(all[i]) and walk.is_smallest(all[i])
  } by {
    label_is_smallest(walk, sources, targets, labels, keys[i], all[i])
  }

  prove every i in 0..all.size {
    every j in 0..i { not all[i].overlaps(all[j]) }
  }

  prove every i, name in sources {
    any group in all { group.sources.has(name) }
  } by {
    prove groups.has(labels[i]) and groups[labels[i]].sources.has(name)
  }

  prove every j, name in targets {
    any group in all { group.targets.has(name) }
  } by {
    label = labels[sources.size + j]
    prove groups.has(label) and groups[label].targets.has(name)
  }
}

proof fn label_is_smallest(
  walk: Crosswalk,
  sources: [Text],
  targets: [Text],
  labels: [Size],
  label: Size,
  group: Group,
) {
  require walk.has_labels(sources, targets, labels), labels.has(label)
  require is_group_of(label, labels, sources, targets, group)
  claim walk.is_smallest(group)
}

proof fn sorted_out(walk: Crosswalk, linked: [Group], groups: Groups) {
  require walk.is_divided_into(linked)
  require groups.comparable == linked.filter(each => walk.covers_same_ground(each))
  require groups.incomplete == linked.filter(each => not walk.covers_same_ground(each))
  claim walk.has_groups(groups)

  // The two lists hold the same groups in another order, so they're still apart.
  both = groups.comparable + groups.incomplete
  prove every a in linked {
    every b in linked { a.overlaps(b) == b.overlaps(a) }
  }

  permutation_all_pairs(both, linked, (a, b) => not a.overlaps(b))
}
