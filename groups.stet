// The smallest groups of categories that can be compared with no splitting at all.

part of crosswalk

// Old categories and new ones that are linked to each other, and to no others. Both are sorted.
pub data Group { sources: List<Text>, targets: List<Text> }

pub Group is Shown {
  fn text(self) -> Text { "[{@sources.join(", ")}] -> [{@targets.join(", ")}]" }
}

// Each category that a crosswalk knows is in exactly one of these groups. Both lists are sorted.
pub data Groups {
  comparable: List<Group>,  // Both sides cover the same ground, whatever the weights are.
  incomplete: List<Group>,  // One side has something that the other scheme doesn't cover.
}

pub fn Crosswalk.groups(self) -> Groups {
  var groups = Groups { comparable: [], incomplete: [] }
  for group in @linked_groups() {
    if @is_complete(group) { groups.comparable.push(group) } else { groups.incomplete.push(group) }
  }

  groups
}

// No weight goes into these totals, so they're estimated only if one of the given figures was.
pub data GroupTotals { group: Group, before: Fraction, after: Fraction, is_estimated: Bool }

// Whatever isn't in a comparable group is left out, so each side still adds up to its grand total.
pub data Comparison { groups: List<GroupTotals>, left_out_before: Figures, left_out_after: Figures }

// Sets figures in the old scheme beside figures in the new one, for each comparable group. A
// category that has no figure adds nothing.
pub fn Crosswalk.compare(self, before: Figures, after: Figures) -> Comparison fails Problem {
  check_scheme(@from, before.scheme)
  check_scheme(@to, after.scheme)
  comparable = @groups().comparable
  Comparison {
    groups: comparable.map(group => totals_of(group, before, after)),
    left_out_before: before.without(comparable.flat_map(group => group.sources)),
    left_out_after: after.without(comparable.flat_map(group => group.targets)),
  }
}

fn totals_of(group: Group, before: Figures, after: Figures) -> GroupTotals {
  earlier = before.sum_of(group.sources)
  later = after.sum_of(group.targets)
  is_estimated = earlier.is_estimated or later.is_estimated
  GroupTotals { group, before: earlier.value, after: later.value, is_estimated }
}

fn Crosswalk.is_complete(self, group: Group) -> Bool {
  not group.sources.any(source => @loses_part_of(source))
    and not group.targets.any(target => @enlarged.has(target))
}

fn Crosswalk.linked_groups(self) -> List<Group> {
  // The sources are numbered first, and then the targets.
  sources = @sources()
  var target_numbers = Map<Text, Size>()
  for at, target in @targets() { target_numbers[target] = sources.size + at }

  var linked = graph.UnionFind()
  for number, source in sources {
    for target in @rows[source].categories() { _ = linked.union(number, target_numbers[target]) }
  }

  var groups = Map<Size, Group>()
  empty = Group { sources: [], targets: [] }
  for number, source in sources {
    groups.get_or_insert(linked.find(number), empty).sources.push(source)
  }

  for target, number in target_numbers {
    groups.get_or_insert(linked.find(number), empty).targets.push(target)
  }

  groups.values()
}
