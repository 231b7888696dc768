# Notes

## Rules that must always hold
1. Nothing is lost or invented: the restated figures and what's shown separately add up to exactly the
   total that I put in, even after rounding.
2. What has nowhere to go is shown as unmapped, under the scheme and category where it was left.
3. A chained crosswalk gives me the same figures, marks of both kinds and unmapped amounts as its
   steps in turn.
4. A result is marked as estimated if any part of it came through a split, or from an estimate, and
   not otherwise. Any other result is the same whatever weights were assumed, even after rounding.
5. A blend gives the weighted average of what its crosswalks give, and a reversed crosswalk takes the
   restated base back to where it came from.
6. A comparable group has the same total in both schemes whatever the weights are, and no smaller
   group does. So its range, if it has one, is a single value.
7. A restated figure that isn't marked partial leaves out no part of its category that the crosswalks
   know of.
8. The sum of two tables shows everything that was in either, and its total is exactly their two totals.
9. Under every allowed split, a result, rounded or not, and a region's exact total lie within their
   ranges. Before rounding, some allowed split reaches each end.
10. Ranges and regions have the values and marks that restating gives, and a region's parts add up to
    its total.
11. Dropping slivers keeps the same old and new categories, and makes no link. A link that stays gets
    from one to two times its share, and an old category with no sliver keeps its shares.

## Other rules
These are the ones that neither SPEC.md nor README.md gives.

- Names of schemes and categories are compared exactly, so "01", "1" and "1 " all differ. Two crosswalks
  chain only if the first one's new scheme is the next one's old scheme, and `compare` refuses a table
  on the wrong side.
- A link of weight 0 leads nowhere, and says nothing about overlap. So a new category with only such
  links is in no group, and counts as annexed in a chain.
- An unmapped part counts as a split. A figure that was split is estimated even if it's 0, or its
  pieces are joined again.
- Figures that are given twice for a category are added. A category with no figure adds nothing in
  `apply` or `compare`, and a new category that no figure reaches has no result.
- The two marks are independent, and being partial changes no value. `==` compares both.
- Rounding differences that cancel in `plus` leave none.
- If one of a blend's crosswalks doesn't know a category, that one's part of it is unmapped.
- A base of 0 gives an estimated share of 0, which still leads to its category. If a merged category's
  bases are all 0, its group is incomplete, but that doesn't make the old ones partial, since their
  part is assumed to be 0.
- A category that's wholly new midway through a chain has a group of its own, in a reversed crosswalk
  too, where all of it is unmapped.
- In rounding, equal remainders go up in the order that they're listed: mapped ones by category, and
  then unmapped ones by scheme and then category. If the remainders come to exactly half a unit over,
  one more goes up.
- Amounts that aren't estimated are rounded among themselves, to the multiple nearest their own total.
  The estimates share the units that are left. A group's total may change.
- A rounding difference is carried unchanged through later crosswalks, and `compare` shows it with
  what's left out. Rounding again doesn't hand it out but adds to it, so it can be over half a unit.
- In an allowed split, each old category varies on its own, and its unmapped part is one of its places.
  With a factor, each share is multiplied by any number from 1 to the factor, and all are scaled to add
  up to 1.
- The ranges of a chained, blended or reversed crosswalk go by its own shares, so pieces that a chain
  joins again add no doubt, even if one of them was a share of 0.
- A given estimate takes away a range even by a share of 0, and an estimate that was unmapped already
  has none. Nor has a rounding difference. Other amounts are taken as exact, even if they were rounded.
- An empty region is a plain 0, from 0 to 0. A refusal names the first name that isn't in `targets()`.
- A region's parts include old categories that lead to it by a share of 0. One with no figure has no
  amount or range, and adds nothing to the region's. Parts with no range come first, and then the
  widest ranges. Ties go by name.
- Links are judged as slivers once, before any share grows. A link that's spared because it may be a
  village takes its part of the slivers too, even if it's the only one left.
- A share of 0 is below any limit but 0, so it can be a sliver. It needs no link to go to.
- A sliver in one step of a chain isn't a link of the chain. So if its piece was joined again, or was
  annexed ground, it still marks the result unless it's dropped from that step first.
- `Fraction.parse` refuses more than 5,000 digits, or an exponent beyond that, unless it's given a
  higher `max_digits`. For a fraction that's read back from bytes or SQL, the limit is the length of
  its text, if that's more.
