# Notes

## Rules that must always hold
1. Nothing is lost or invented: the restated figures and what's shown separately add up to exactly the
   total that I put in, even after rounding.
2. What has nowhere to go is shown as unmapped, under the scheme and category where it was left.
3. A chained crosswalk gives me the same figures, marks of both kinds and unmapped amounts as its
   steps in turn.
4. A result is marked as estimated if any part of it came through a split, or from an estimate, and
   not otherwise. Any other result is the same whatever weights were assumed, even after rounding.
5. A blend gives the weighted average of what its crosswalks give, and a reversed crosswalk takes the
   restated base back to where it came from.
6. A comparable group has the same total in both schemes whatever the weights are, and no smaller
   group does.
7. A restated figure that isn't marked partial leaves out no part of its category that the crosswalks
   know of.
8. The sum of two tables shows everything that was in either, and its total is exactly their two totals.
9. Under every allowed split, a result, rounded or not, and a region's exact total lie within their
   ranges. Before rounding, some allowed split reaches each end.
10. Ranges and regions have the values and marks that restating gives, and a region's parts add up to
    its total.
11. A comparable group's range, if it has one, is a single value.
12. A crosswalk without its slivers has the same old and new categories, and no link that the given one
    lacks.
13. An old category with no sliver keeps its shares, and no link that stays gets a smaller one.
14. Dropping slivers never more than doubles a link's share.

## Other rules
- Names of schemes and categories are compared exactly, so "01", "1" and "1 " all differ. Figures or
  crosswalks from the wrong scheme are refused.
- A crosswalk is refused if a weight is negative, a link above 0 is given twice, or a category's
  weights add up to more than 1 and it isn't `normalized`. They may add up to less. The rest is then
  unmapped, and that counts as a split.
- A link of weight 0 leads nowhere, and says nothing about overlap. So a new category with only such
  links is in no group, and counts as annexed in a chain.
- A figure that was split stays estimated when its pieces are joined again, and a split 0 is estimated.
- Figures that are given twice for a category are added. A category with no figure adds nothing in
  `apply` or `compare`, and a new category that no figure reaches has no result.
- A result of `apply` is partial exactly if its category covers ground that the old scheme doesn't, or
  a category that leads to it has no figure or a partial one. Such ground was gained midway through a
  chain or, going back, had been lost. A figure of 0 is a figure.
- The two marks are independent, and being partial changes no value. A sum has any mark that either
  part has, and `==` compares both. Unmapped amounts and `shares` are never partial.
- A group's totals are partial exactly if one of its categories, on either side, has no figure or a
  partial one. The group is still listed, and figures that are left out keep both marks.
- `plus` adds figures by category, unmapped amounts by scheme and category, and the rounding differences.
  What's in only one table keeps its value and marks. Differences that cancel leave none.
- A category that a blend's crosswalks send to different places is split. If one of them doesn't know
  it, that one's part is unmapped. A crosswalk of weight 0 has no effect, and a negative one is refused.
- Reversing needs a base amount, of 0 or more, for each old category that shares a new one with
  another. A partial base is used like any other. A base of 0 gives an estimated share of 0, which
  still leads to its category. If they're all 0 the new category is unmapped and its group is
  incomplete, but that doesn't make the old ones partial, since their part is assumed to be 0.
- A category that first appears midway through a chain makes its group incomplete. Going back from a
  new category that took it in gives that ground to the old categories, as an estimate. One that's
  wholly new has a group of its own, in a reversed crosswalk too, where all of it is unmapped.
- Rounding keeps the grand total, but not each group's total, and leaves both marks as they were. Equal
  remainders go up in the order that they're listed: mapped ones by category, and then unmapped ones by
  scheme and then category. If the remainders come to exactly half a unit over, one more goes up.
- Amounts that aren't estimated are rounded among themselves, to the multiple nearest their own total.
  The estimates share the units that are left. Being partial has no say in which amounts go up.
- A rounding difference is carried unchanged through later crosswalks, and `compare` shows it with
  what's left out. Rounding again doesn't hand it out but adds to it, so it can be over half a unit.
- With no factor, an allowed split divides an old figure in any shares, none negative, among the places
  that it leads to, of which an unmapped part is one. With a factor, each share is multiplied by any
  number from 1 to the factor, and all are scaled to add up to 1. A factor below 1 is refused.
- A share of 0 is a piece of unknown size, so no factor limits a category that has one, not even 1.
- Each old category varies on its own. A chained, blended or reversed crosswalk is judged by its own
  shares, so pieces that a chain joins again add no doubt, even if one of them was a share of 0.
- Whatever a given estimate leads to has no range, even by a share of 0, and nor has an estimate that
  was unmapped already. Other amounts are taken as exact, even if they're partial or were rounded. A
  partial result's range covers only what was given, and a rounding difference has no range.
- Rounded ranges have the rounded table's values and difference. Each low goes down to a multiple of
  the unit, and each high goes up.
- A region is estimated if one of its results is, and partial if one is partial or missing. A repeated
  name counts once, and an empty region is a plain 0, from 0 to 0. The first name that isn't in
  `targets()` is refused.
- A region's total is never rounded, though its range can be.
- A region's parts are the old categories that lead to it, even by a share of 0. One with no figure has
  no amount or range, and adds nothing to the region's. Parts with no range come first, and then the
  widest ranges. Ties go by name.
- A sliver is a link whose share is below the limit, into a new category that has a link at or above
  it. Links are judged once, by the crosswalk's own shares. A limit below 0 or above 1/2 is refused.
- A sliver's share goes to its old category's remaining links, in proportion to their shares, and an
  unmapped part stays as it was. A link that's spared because it may be a village takes its part too,
  even if it's the only one left.
- If an old category's slivers come to more than its remaining links do, it's left as it is. If they
  come to the same or less, they're dropped. An unmapped part counts on neither side. Slivers that stay
  split their category, join groups, widen ranges and make results partial, as any other link does.
- A share of 0 is below any limit but 0, so it can be a sliver. It needs no link to go to.
- A dropped sliver doesn't split its old category, join groups, widen a range or make a result partial.
  Any other split still counts, even if a chain joined its pieces again in the one link that's left.
- A sliver in one step of a chain isn't a link of the chain. So if its piece was joined again, or was
  annexed ground, it still marks the result unless it's dropped from that step first.
- `Fraction.parse` refuses more than 5,000 digits, or an exponent beyond that, unless it's given a
  higher `max_digits`. For a fraction that's read back from bytes or SQL, the limit is the length of
  its text, if that's more.
