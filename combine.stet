// Making one crosswalk out of several.

part of crosswalk

// The crosswalk that does this one and then `next`. It gives the same values, marks and unmapped
// amounts as the two in turn, so a split is remembered even if `next` joins its pieces again.
pub fn Crosswalk.chain(self, next: Crosswalk) -> Crosswalk fails Problem {
  check_scheme(@to, next.from)
  var rows = Map<Text, Tally>()
  for source, _ in @rows { rows[source] = next.carry(@shares(source).tally) }
  Crosswalk { from: @from, to: next.to, rows }
}
