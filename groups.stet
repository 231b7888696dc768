// The smallest groups of categories that can be compared with no splitting at all.

part of crosswalk

// Old categories and new ones that are linked to each other, and to no others. Both are sorted.
pub data Group { sources: List<Text>, targets: List<Text> }

pub Group is Shown {
  fn text(self) -> Text { "[{@sources.join(", ")}] -> [{@targets.join(", ")}]" }
}

// Each category that a crosswalk knows is in exactly one of these groups. They're in order of their
// first source, and those with no source come last.
pub data Groups {
  comparable: List<Group>,  // Both sides cover the same ground, whatever the weights are.
  incomplete: List<Group>,  // One side has something that the other scheme doesn't cover.
}

pub fn Crosswalk.groups(self) -> Groups {
  claim @has_groups(result)

  linked = @linked_groups()
  var groups = Groups { comparable: [], incomplete: [] }
  for at, group in linked {
    invariant groups.comparable == linked[..at].filter(each => @covers_same_ground(each))
    invariant groups.incomplete == linked[..at].filter(each => not @covers_same_ground(each))

    if @is_complete(group) { groups.comparable.push(group) } else { groups.incomplete.push(group) }
  }

  proof sorted_out(self, linked, groups)
  groups
}

// No weight goes into these totals, so they're estimated only if one of the given figures was.
// They're partial if one of the group's categories, on either side, has no figure or a partial one.
pub data GroupTotals {
  group: Group,
  before: Fraction,
  after: Fraction,
  is_estimated: Bool,
  is_partial: Bool = false,
}

// Whatever isn't in a comparable group is left out, so each side still adds up to its grand total.
pub data Comparison { groups: List<GroupTotals>, left_out_before: Figures, left_out_after: Figures }

// Sets figures in the old scheme beside figures in the new one, for each comparable group. A
// category that has no figure adds nothing, and makes its group partial.
pub fn Crosswalk.compare(self, before: Figures, after: Figures) -> Comparison fails Problem {
  claim succeeds == (before.scheme == @from and after.scheme == @to)
  claim if succeeds { result.is_by(@groups().comparable, before, after) }
  claim if succeeds { result.adds_up_to(before, after) } by {
    sides_add_up(self, @groups(), before, after, result)
  }

  check_scheme(@from, before.scheme)
  check_scheme(@to, after.scheme)
  comparable = @groups().comparable
  Comparison {
    groups: comparable.map(group => totals_of(group, before, after)),
    left_out_before: before.without(comparable.flat_map(group => group.sources)),
    left_out_after: after.without(comparable.flat_map(group => group.targets)),
  }
}

fn totals_of(group: Group, before: Figures, after: Figures) -> GroupTotals {
  claim result.are_of(group, before, after)

  earlier = before.sum_of(group.sources)
  later = after.sum_of(group.targets)
  is_estimated = earlier.is_estimated or later.is_estimated
  is_partial = group.sources.any(source => not before.has_whole_figure(source))
    or group.targets.any(target => not after.has_whole_figure(target))
  GroupTotals { group, before: earlier.value, after: later.value, is_estimated, is_partial }
}

fn Crosswalk.is_complete(self, group: Group) -> Bool {
  claim result == @covers_same_ground(group)

  not group.sources.any(source => @loses_part_of(source))
    and not group.targets.any(target => @gained_ground.has(target))
}

fn Crosswalk.linked_groups(self) -> List<Group> {
  claim @is_divided_into(result)

  (sources, targets) = (@sources(), @targets())
  labels = @labels(sources, targets)
  groups = grouped_by(labels, sources, targets)
  proof labels_divide(self, sources, targets, labels, groups)
  groups.values()
}

// A number for each source and then each target, which is the same for those that links connect.
fn Crosswalk.labels(self, sources: [Text], targets: [Text]) -> List<Size> {
  proved require @has_categories(sources, targets)
  claim @has_labels(sources, targets, result)

  var positions = Map<Text, Size>()
  for at, target in targets {
    invariant every j in 0..at { positions.get(targets[j]) == j }

    positions[target] = at
  }

  var linked = graph.UnionFind()
  for number, source in sources {
    invariant @joins_links(sources, targets, linked, number)
    invariant @joins_only_links(sources, targets, linked)

    ends = @rows[source].categories()
    for at, target in ends {
      invariant @joins_links(sources, targets, linked, number)
      invariant @joins_only_links(sources, targets, linked)
      invariant every j, name in targets {
        if ends[..at].has(name) { are_joined(linked, number, sources.size + j) }
      }

      spec before = linked
      prove @is_linked(source, target) and targets.has(target)
      prove positions.has(target)
        and positions[target] < targets.size
        and targets[positions[target]] == target
      _ = linked.union(number, sources.size + positions[target])
      proof one_more_union(self, sources, targets, before, linked, number, positions[target])
    }
  }

  linked.labels(sources.size + targets.size)
}

fn grouped_by(labels: [Size], sources: [Text], targets: [Text]) -> Map<Size, Group> {
  proved require labels.size == sources.size + targets.size
  proved require sums.is_distinct(sources), sums.is_distinct(targets)
  claim are_grouped_by(labels, sources, targets, result)

  var groups = Map<Size, Group>()
  empty = Group { sources: [], targets: [] }
  for at, source in sources {
    invariant every label: Size { groups.has(label) == labels[..at].has(label) }
    invariant every label, group in groups {
      group.targets.size == 0 and are_labeled(group.sources, sources, labels, 0, at, label)
    }

    groups.get_or_insert(labels[at], empty).sources.push(source)
  }

  for at, target in targets {
    invariant every label: Size { groups.has(label) == labels[..sources.size + at].has(label) }
    invariant every label, group in groups {
      are_labeled(group.sources, sources, labels, 0, sources.size, label)
    }

    invariant every label, group in groups {
      are_labeled(group.targets, targets, labels, sources.size, at, label)
    }

    groups.get_or_insert(labels[sources.size + at], empty).targets.push(target)
  }

  groups
}
