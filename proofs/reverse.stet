// The stages between a crosswalk's links and the rows of its reverse, and why the base comes back.

part of crosswalk

spec fn Link.is_in(self, row: Row) -> Bool { row.has(@end()) and row.at(@end()) == @weight.exact() }

spec fn Crosswalk.has_link(self, link: Link) -> Bool {
  @rows.get(link.source) is some(row) and link.is_in(row)
}

spec fn Crosswalk.are_own_links(self, links: [Link]) -> Bool {
  links.all_distinct(link => (link.source, link.target)) and every link in links { @has_link(link) }
}

spec fn are_links_in(source: Text, row: Row, links: [Link]) -> Bool {
  links.all_distinct(link => link.end())
    and every link in links { link.source == source and link.is_in(row) }
}

spec fn has_links_of(source: Text, row: Row, links: [Link]) -> Bool {
  every target: Text {
    if row.has(:category(target)) {
      any link in links { link.source == source and link.target == target }
    }
  }
}

spec fn Crosswalk.are_links_into(self, target: Text, links: [Link]) -> Bool {
  links.all_distinct(link => link.source)
    and (every link in links { link.target == target and @has_link(link) })
    and every source: Text {
      if @is_linked(source, target) {
        any link in links { link.source == source }
      }
    }
}

proof fn filtered_links(walk: Crosswalk, all: [Link], target: Text, links: [Link]) {
  require walk.are_own_links(all), every source, row in walk.rows { has_links_of(source, row, all) }
  require identical(links, all.filter(link => link.target == target))
  claim walk.are_links_into(target, links)
}

spec fn Link.put_in(self, is_alone: Bool, base: Tally) -> Rational {
  if is_alone { one() } else { base.at(:category(@source)).mul(@weight.exact()) }
}

spec fn are_origins(links: [Link], is_alone: Bool, base: Tally, origins: Row) -> Bool {
  origins.sum() == sum_over(links, link => link.put_in(is_alone, base))
    and (every link in links {
      origins.at(:category(link.source)) == link.put_in(is_alone, base)
    })
    and every end: Place {
      not origins.is_rejoined(end)
        and origins.has(end) == any link in links { end == :category(link.source) }
    }
}

// The same as `are_origins`, in terms of the crosswalk.
spec fn Crosswalk.are_origins_of(
  self,
  target: Text,
  base: Tally,
  origins: Row,
  has_rest: Bool,
) -> Bool {
  @goes_back(target, origins, has_rest)
    and (every end: Place { not origins.is_rejoined(end) })
    and (not @is_merged(target) or origins.sum() == @restated(base, :category(target)))
    and every source: Text {
      amount = origins.at(:category(source))
      if @is_merged(target) {
        amount == @moved(base, source, target)
      } else {
        not @is_linked(source, target) or (amount == one() and origins.sum() == one())
      }
    }
}

proof fn merged_by_links(walk: Crosswalk, target: Text, links: [Link], base: Tally) {
  require walk.are_links_into(target, links)
  claim walk.is_merged(target) == (links.size > 1)
  claim every link in links { not link.weight.exact().is_negative() }
  claim walk.can_divide(target, base)
    == (links.size == 1 or every link in links { has_base(link.source, base) })

  if links.size > 1 {
    prove links[0].source != links[1].source
      and walk.is_linked(links[0].source, target)
      and walk.is_linked(links[1].source, target)
  }
}

proof fn origins_by_source(
  walk: Crosswalk,
  target: Text,
  links: [Link],
  base: Tally,
  origins: Row,
) {
  require walk.are_links_into(target, links), are_origins(links, links.size == 1, base, origins)
  claim walk.are_origins_of(target, base, origins, false)

  merged_by_links(walk, target, links, base)
  prove walk.goes_back(target, origins, false)
  if links.size > 1 {
    sources = links.map(link => link.source)
    comes_from(walk, sources, base, target)
    sums.paired(
      links,
      sources,
      link => link.put_in(links.size == 1, base),
      source => walk.moved(base, source, target),
    )
    prove every source: Text {
      origins.at(:category(source)) == walk.moved(base, source, target)
    } by {
      rational.identities(base.at(:category(source)))
    }
  } else {
    rational.identities(one())
  }
}

proof fn makes_reversed_row(walk: Crosswalk, target: Text, base: Tally, origins: Row, row: Row) {
  require walk.are_origins_of(target, base, origins, walk.gained_ground.has(target))
  require origins.has_no_negative(), is_normalized(origins, :unmapped(walk.to, target), row)
  require walk.has_target(target)
  claim walk.is_reversed_row(target, base, row)

  if origins.sum() == zero() {
    sum_is_zero(origins)
  } else {
    prove every end: Place { row.at(end).mul(one()) == row.at(end) } by {
      rational.identities(row.at(end))
    }
  }
}

proof fn base_comes_back(
  walk: Crosswalk,
  back: Crosswalk,
  base: Tally,
  carried: Tally,
  source: Text,
) {
  require back.is_reverse_of(walk, base), not walk.loses(source)
  require every target: Text { walk.can_divide(target, base) }
  require every end: Place { carried.at(end) == walk.restated(base, end) }
  claim back.restated(carried, :category(source)) == base.at(:category(source))

  targets = back.rows.keys()
  prove every target in targets {
    back.moved(carried, target, source) == walk.moved(base, source, target)
  } by {
    part_comes_back(walk, base, source, target, back.rows[target])
  }

  comes_from(back, targets, carried, source)
  sums.same_terms(
    targets,
    target => back.moved(carried, target, source),
    target => walk.moved(base, source, target),
  )
  goes_to(walk, targets, base, source)
}

proof fn part_comes_back(walk: Crosswalk, base: Tally, source: Text, target: Text, row: Row) {
  (start, end) = (Place.category(source), Place.category(target))

  require walk.is_reversed_row(target, base, row), walk.can_divide(target, base)

  claim walk.restated(base, end).mul(row.at(start)) == walk.moved(base, source, target)

  total = walk.restated(base, end)
  rational.identities(total)
  if not walk.is_linked(source, target) {
    rational.identities(base.at(start))
  } else if not walk.is_merged(target) {
    comes_from(walk, [source], base, target)
    rational.identities(walk.moved(base, source, target))
  } else if total == zero() {
    // No part is negative, so parts that add up to 0 are all 0.
    prove every each: Place { not base.at(each).mul(walk.weight(each, end)).is_negative() } by {
      rational.identities(base.at(each))
      if walk.leads(each, end) { rational.signs(base.at(each), walk.weight(each, end)) }
    }

    sums.none_negative(base.amounts.keys(), each => base.at(each).mul(walk.weight(each, end)))
    rational.identities(walk.weight(start, end))
  } else {
    rational.commutative(total, row.at(start))
  }
}
