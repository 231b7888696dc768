# Notes

## Open questions
- **Is a figure estimated if it's split, and a later revision joins all the pieces again?** Its value
  no longer depends on the weights, but SPEC.md says "whenever any part of it came through a split",
  so it's marked.
- **Is a figure of 0 estimated once it's split?** Here it is. A 0 may be gains and losses that cancel,
  and otherwise a chain and its steps would mark different results.
- **May a category's weights add up to less than 1?** Here they may. The rest is unmapped, and that
  counts as a split.
- **Should a figure that covers only part of its category say so?** If 3/4 of Moor became West, then 90
  in West goes back as "Moor: 90", with no mark, though Moor's other quarter is unknown. Only `groups()`
  shows it. The alternative is a second mark, for partial figures.
- **Should going back set aside ground that was annexed?** If Town and the annexed Farm became City,
  all of City goes back to Town, as an estimate, however large Farm is. To set Farm aside today, reverse
  each step by its own base, and chain those. The alternative is to refuse such a reversal.
- **Is a missing figure 0?** `compare` takes it so, and a group with no later figures shows a fall to
  0, with no mark. That suits sparse tables. The alternative is to leave such a group out.
- **Should rounding keep each comparable group's total?** Here it keeps only the grand total, so two
  groups of 1 that are each split in half are rounded to 2 and 0, as estimates.
- **Should rounding again hand out the earlier difference?** Here 14, rounded to tens and then to ones,
  is 10 and a difference of 4. Handing that out would move figures that are round already.
- **Does a link of weight 0 say that two categories overlap?** Here it doesn't, so a new category with
  only such links is in no group, and counts as annexed in a chain. If it did, groups would be larger.

## Rules that must always hold
1. Nothing is lost or invented: the restated figures and what's shown separately add up to exactly the
   total that I put in, even after rounding.
2. What has nowhere to go is shown as unmapped, under the scheme and category where it was left.
3. A chained crosswalk gives me the same figures, marks and unmapped amounts as its steps in turn.
4. A result is marked as estimated if any part of it came through a split, or from an estimate, and
   not otherwise. One with no mark is the same whatever weights were assumed, even after rounding.
5. A blend gives the weighted average of what its crosswalks give, and a reversed crosswalk takes the
   restated base back to where it came from.
6. A comparable group has the same total in both schemes whatever the weights are, and no smaller
   group does.

## Other rules
- Names of schemes and categories are compared exactly, so "01", "1" and "1 " all differ. Figures or
  crosswalks from the wrong scheme are refused.
- A crosswalk is refused if a weight is negative, a link above 0 is given twice, or a category's
  weights add up to more than 1 and it isn't `normalized`. A link of weight 0 leads nowhere.
- Figures that are given twice for a category are added. A category with no figure adds nothing in
  `apply` or `compare`, and a new category that no figure reaches has no result.
- A category that a blend's crosswalks send to different places is split. If one of them doesn't know
  it, that one's part is unmapped. A crosswalk of weight 0 has no effect, and a negative one is refused.
- Reversing needs a base amount, of 0 or more, for each old category that shares a new one with
  another. A base of 0 gives an estimated 0, and if they're all 0 the new category is unmapped, and
  its group is incomplete.
- A category that first appears midway through a chain makes its group incomplete. Going back from a
  new category that took it in assumes that its part is 0, and is marked as estimated. One that's
  wholly new has a group of its own, in a reversed crosswalk too, where all of it is unmapped.
- A restated figure only counts the figures that were given. That its category also covers ground
  outside their scheme isn't a split, so it shows in `groups()` and not as a mark.
- Rounding keeps the grand total, but not each group's total, and leaves the marks as they were. Equal
  remainders go up in the order that they're listed: mapped ones by category, and then unmapped ones by
  scheme and then category. If the remainders come to exactly half a unit over, one more goes up.
- Amounts with no mark are rounded among themselves, to the multiple nearest their own total. The
  estimates share the units that are left.
- A rounding difference is carried unchanged through later crosswalks, and `compare` shows it with
  what's left out. Rounding again adds to it, so it can then be more than half a unit.
- `Fraction.parse` refuses more than 5,000 digits, or an exponent beyond that, unless it's given a
  higher `max_digits`. For a fraction that's read back from bytes or SQL, the limit is the length of
  its text, if that's more.
