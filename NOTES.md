# Notes

## Open questions
- **Is a figure estimated if it's split, and a later revision joins all the pieces again?** Its value
  no longer depends on the weights, but SPEC.md says "whenever any part of it came through a split",
  so it's marked.
- **Is a figure of 0 estimated once it's split?** Here it is. A 0 may be gains and losses that cancel,
  and otherwise a chain and its steps would mark different results.
- **May a category's weights add up to less than 1?** Here they may. The rest is unmapped, and that
  counts as a split.

## Rules that must always hold
1. Nothing is lost or invented: the restated figures and what's shown separately add up to exactly the
   total that I put in, even after rounding.
2. What has nowhere to go is shown as unmapped, under the scheme and category where it was left.
3. A chained crosswalk gives me the same figures, marks and unmapped amounts as its steps in turn.
4. A result is marked as estimated if any part of it came through a split, or from an estimate, and
   not otherwise.
5. A blend gives the weighted average of what its crosswalks give, and a reversed crosswalk takes the
   restated base back to where it came from.
6. A comparable group has the same total in both schemes whatever the weights are, and no smaller
   group does.
