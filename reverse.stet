// Going back from the new scheme to the old one.

part of crosswalk

// The crosswalk from the new scheme to the old. `base` has known amounts in the old scheme, such as
// populations, and each new category is divided as its own base amount was made up. So only the
// old categories that were merged with another need one. If those are all 0 there's nothing to
// divide by, and the new category is unmapped.
pub fn Crosswalk.reversed(self, base: Figures) -> Crosswalk fails Problem {
  claim succeeds
    == (base.scheme == @from and every target: Text { @can_divide(target, base.tally) })
  claim if succeeds { result.is_reverse_of(self, base.tally) }

  check_scheme(@from, base.scheme)
  by_target = @links_by_target()
  var rows = Map<Text, Row>()
  for target, links in by_target {
    invariant every each: Text {
      rows.has(each) == (by_target.has(each) and not _rest.has(each))
    }

    invariant every each, row in rows {
      @can_divide(each, base.tally) and @is_reversed_row(each, base.tally, row)
    }

    invariant every _, row in rows { row.sum() == one() and row.has_no_negative() }

    rows[target] = @reversed_row(target, links, base)
  }

  gained_ground = Set.of(@rows.keys().filter(source => @loses_part_of(source)))
  Crosswalk.of_rows(@to, @from, rows, gained_ground)
}

fn Crosswalk.reversed_row(self, target: Text, links: [Link], base: Figures) -> Row {
  proved require @has_target(target), @are_links_into(target, links)
  claim succeeds == @can_divide(target, base.tally)
  claim if succeeds { result.sum() == one() and result.has_no_negative() }
  claim if succeeds { @is_reversed_row(target, base.tally, result) }

  proof merged_by_links(self, target, links, base.tally)
  var origins = origins_of(links, base)
  spec inside = origins

  // The base says nothing of the part from outside the old scheme, so it's assumed to be 0.
  if @gained_ground.has(target) {
    proof rational.identities(origins.sum())
    origins.add(:unmapped(@to, target), Share { value: Fraction(0) })
  }

  proof origins_by_source(self, target, links, base.tally, inside)
  prove @are_origins_of(target, base.tally, origins, @gained_ground.has(target))
  row = normalized_row(origins, @to, target)
  proof makes_reversed_row(self, target, base.tally, origins, row)
  row
}

// A new category that came wholly from outside the old scheme is here too, with no links.
fn Crosswalk.links_by_target(self) -> Map<Text, List<Link>> {
  claim every name: Text { result.has(name) == @has_target(name) }
  claim every target, links in result { @are_links_into(target, links) }

  all = @links()
  var by_target = all.group_by(link => link.target)
  prove every each, links in by_target { @reaches(each) and @are_links_into(each, links) } by {
    prove identical(links, all.filter(link => link.target == each))
    filtered_links(self, all, each, links)
  }

  for target in @gained_ground {
    invariant every name: Text {
      by_target.has(name) == (@reaches(name) or (@gained_ground.has(name) and not _rest.has(name)))
    }

    invariant every each, links in by_target { @are_links_into(each, links) }

    if not by_target.has(target) { by_target[target] = [] }
  }

  by_target
}

fn Crosswalk.links(self) -> List<Link> {
  claim @are_own_links(result)
  claim every source, row in @rows { has_links_of(source, row, result) }

  var links = List<Link>()
  for source, row in @rows {
    invariant @are_own_links(links) and every link in links { not _rest.has(link.source) }

    links.append(links_of(source, row))
  }

  links
}

fn links_of(source: Text, row: Row) -> List<Link> {
  claim are_links_in(source, row, result) and has_links_of(source, row, result)

  row.shares.filter_map((place, share) => {
    :category(target) = place else return none
    some(Link(source, target, share.value))
  })
}

// How much each old category put into the new one that these links lead to. One that put in 0 is
// kept, since it's only an assumption that it has no part in other figures.
fn origins_of(links: [Link], base: Figures) -> Row {
  proved require every link in links { not link.weight.exact().is_negative() }
  proved require links.all_distinct(link => link.source)
  claim succeeds == (links.size == 1 or every link in links { has_base(link.source, base.tally) })
  claim if succeeds {
    result.has_no_negative() and are_origins(links, links.size == 1, base.tally, result)
  }

  var origins = Row()
  for at, link in links {
    invariant origins.has_no_negative()
    invariant are_origins(links[..at], links.size == 1, base.tally, origins)
    invariant links.size == 1 or every each in links[..at] { has_base(each.source, base.tally) }

    proof {
      amount = base.tally.at(:category(link.source))
      if not amount.is_negative() { rational.signs(amount, link.weight.exact()) }
      rational.identities(link.put_in(links.size == 1, base.tally))
    }

    value = if links.size == 1 { Fraction(1) } else { base_of(link.source, base).mul(link.weight) }
    origins.add(:category(link.source), Share { value })
  }

  origins
}

fn base_of(source: Str, base: Figures) -> Fraction {
  figure = base.get(source) else fail Problem.missing_base(source)
  if figure.value.is_negative() { fail Problem.negative_base(source) }
  figure.value
}
