// Going back from the new scheme to the old one.

part of crosswalk

// The crosswalk from the new scheme to the old. `base` has known amounts in the old scheme, such as
// populations, and each new category is divided as its own base amount was made up. So only the
// old categories that were merged with another need one. If those are all 0 there's nothing to
// divide by, and the new category is unmapped.
pub fn Crosswalk.reversed(self, base: Figures) -> Crosswalk fails Problem {
  check_scheme(@from, base.scheme)
  var rows = Map<Text, Tally>()
  for target, links in @links_by_target() {
    var origins = origins_of(links, base)

    // The base says nothing of the part from outside the old scheme, so it's assumed to be 0.
    if @enlarged.has(target) {
      origins.add(:unmapped(@to, target), Amount { value: Fraction(0) })
    }

    rows[target] = normalized_row(origins, @to, target)
  }

  enlarged = Set.of(@rows.keys().filter(source => @loses_part_of(source)))
  Crosswalk { from: @to, to: @from, rows, enlarged }
}

// A new category that came wholly from outside the old scheme is here too, with no links.
fn Crosswalk.links_by_target(self) -> Map<Text, List<Link>> {
  claim every _, links in result {
    every link in links { not link.weight.exact().is_negative() }
  }

  var by_target = @links().group_by(link => link.target)
  for target in @enlarged {
    if not by_target.has(target) { by_target[target] = [] }
  }

  by_target
}

// How much each old category put into the new one that these links lead to. One that put in 0 is
// kept, since it's only an assumption that it has no part in other figures.
fn origins_of(links: [Link], base: Figures) -> Tally {
  proved require every link in links { not link.weight.exact().is_negative() }
  claim if succeeds { result.has_no_negative() }

  var origins = Tally()
  for link in links {
    invariant origins.has_no_negative()

    proof {
      amount = base.tally.at(:category(link.source))
      if not amount.is_negative() { rational.signs(amount, link.weight.exact()) }
    }

    value = if links.size == 1 { Fraction(1) } else { base_of(link.source, base).mul(link.weight) }
    origins.add(:category(link.source), Amount { value })
  }

  origins
}

fn base_of(source: Str, base: Figures) -> Fraction {
  figure = base.get(source) else fail Problem.missing_base(source)
  if figure.value.is_negative() { fail Problem.negative_base(source) }
  figure.value
}
