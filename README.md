# crosswalk

District boundaries and product codes get revised, and old figures then have to be restated in the new
scheme. This Stet package does that with exact fractions. You give it a *crosswalk*, which says what
part of each old category goes to each new one, and a table of figures. It gives back the table in the
new scheme, with the same grand total, and shows which results depend on an assumed split.

It can also chain crosswalks across several revisions, blend them, reverse one, find the groups of
categories that compare with no splitting, and say how far an estimate could be off.

## Restating a table

Make a project and add the package to it. DIR is the folder that this file is in.

```sh
stet new wards tool empty
cd wards
stet add DIR local/crosswalk
```

Put this in src/main.stet, and run it with `stet run src/main.stet`. A town redrew its wards, and the
program restates its 2010 census in the wards of 2020.

```stet
import local/crosswalk { Crosswalk, Figures, Fraction, Link }

fn main() {
  wards = Crosswalk("2010", "2020", [
    Link("Hill", "North"),
    Link("Mill", "North", Fraction(1, 3)),
    Link("Mill", "South", Fraction(2, 3)),
    Link("Dock", "Harbor"),
  ])

  people = Figures.of("2010", [("Hill", 120), ("Mill", 100), ("Dock", 45), ("Isle", 7)])
  Console.print("{wards.apply(people).rounded()}")
  for group in wards.groups().comparable { Console.print("{group}") }
}
```
```text
Harbor: 45
North: 153 (estimated)
South: 67 (estimated)
unmapped from Isle in 2010: 7
[Dock] -> [Harbor]
[Hill, Mill] -> [North, South]
```

North and South are *estimated*, because they assume that a third of Mill's people live in the part
that joined North. The crosswalk doesn't know Isle, so its 7 people are shown as *unmapped*. The last
two lines are the groups that cover the same ground in both years, however Mill was split.

A result can also be marked as *partial*, which means that it leaves out a part of its category. If
the table had no figure for Hill, North would be partial.

demo/main.stet is a longer example, which reads a crosswalk from CSV, and then blends, chains, reverses
and compares. Run it from this folder with `stet run demo/main.stet`.

## What you can rely on

It's proved that the grand total survives exactly, that each result has the right value and marks, and
that a chain gives what its steps give in turn. So are the main rules of blending, reversing, groups,
ranges and dropping slivers. Which amounts are rounded up, the order of some lists, and all printed
text are only tested. [What's proved](#whats-proved) and [What's only tested](#whats-only-tested) give
the details.

## The calls

Below, a category has *lost ground* if a part of it is unmapped. It has *gained ground* if it holds
something that the old scheme doesn't cover, such as land that was annexed midway through a chain. A
call that's refused fails with a `Problem` that says why. NOTES.md has the finer rules.

### Making a crosswalk

`Crosswalk(from, to, links)` maps the scheme named `from` to the one named `to`. If a category's weights
add up to less than 1, the rest is unmapped.

`Crosswalk.normalized(from, to, links)` scales each category's weights to add up to 1. It's for the
sizes of overlaps, or weights that were rounded. But it also scales away ground that was really lost.
If Moor's only link is 0.75 to West, West gets all of Moor with no mark, and the two are called
comparable.

`walk.sources()` and `walk.targets()` list the old and the new categories, and `walk.shares(source)`
shows where one goes. They don't show all that a crosswalk knows, so one that's rebuilt from `shares`
can lose its marks. If Town and the annexed Farm became City, the chain gives "City: 100 (partial)",
and the rebuilt crosswalk gives a plain "City: 100". Keep the original links, and chain them again.

### Making and adding tables

Figures have to be amounts that add up, and may be negative. For a rate or an average, restate its
numerator and its denominator separately.

`Figures.of(scheme, counts)` makes a table from whole numbers. For others, start from `Figures(scheme)`
and call `add(category, value)`, which can also give `is_estimated` and `is_partial`.

`get(category)`, `mapped()` and `unmapped()` give each `value`, and whether it `is_estimated`. A mapped
figure also says whether it `is_partial`. `total()` is the grand total, including what's unmapped.

`a.plus(b)` adds two tables of one scheme, along with what's unmapped and any rounding differences.
Each sum has any mark that either part has. It doesn't mark a category that one table lacks, so Dock 5
and Hill 7, plus only Dock 3, gives a plain 7 for Hill. That suits tables of separate areas, but for
men plus women it hides a missing figure. Each call also takes longer as the sum grows, so adding
thousands of small tables one at a time is slow.

### Restating and rounding

`walk.apply(figures)` restates a table, with no rounding. A result is partial if its category gained
ground, or if one that leads to it has no figure or a partial one. So a missing figure is taken as
unknown. If Dock and Pier became Harbor, a table with only Dock gives "Harbor: 450 (partial)". Where a
missing figure means none, give a 0.

`figures.rounded(unit)` rounds by largest remainders, to whole numbers or to a unit such as
`Fraction(1, 100)`. Estimates are ranked apart from the rest. If the total isn't a multiple of the
unit, the rest is in `rounding_difference()`.

### Chaining and blending

`walk.chain(next)` gives the crosswalk that does one revision and then the next.

`Crosswalk.blend([(walk, weight), …])` averages crosswalks between the same schemes, by weights that
add up to 1.

### Going back

`walk.reversed(base)` gives the crosswalk from the new scheme to the old. It divides each merged
category by `base`, which has known amounts in the old scheme.

- Going back to a category that lost ground gives a partial figure, such as "Moor: 90 (partial)".
- Going back by a partial base leaves no mark. That base is used like any other, however much it
  leaves out.
- Going back through a chain gives annexed ground to the old category, as an estimate. If Town and the
  annexed Farm became City, all of City goes back to Town, however large Farm is. To avoid that,
  reverse each step by its own base, as in `next.reversed(midway_base).chain(first.reversed(base))`.
  Farm's part is then unmapped.

### Comparing with no splitting

`walk.groups()` finds the smallest groups that are `comparable` with no splitting. A group that lost or
gained ground is `incomplete`.

`walk.compare(before, after)` totals figures from both schemes by comparable group, and shows what that
leaves out. A group `is_partial` if one of its categories has no figure or a partial one.

### How far an estimate could be off

`walk.ranges(figures, factor)` restates a table, and gives the lowest and the highest that each result
could be under another split. The factor is optional, and can't be below 1.

`walk.region(figures, names, factor)` gives the `value`, marks and `range` of several new categories
together, where a split inside doesn't matter. Its `parts` are the old categories behind it, with the
most doubtful first. Each has a `source`, the `share` that the region gets, and that `amount` and its
`range`.

Add these lines to the end of `main` in the first example, and it goes on to print what's below them.

```stet
  Console.print("{wards.ranges(people, factor: Fraction(2)).rounded()}")

  coast = wards.region(people, ["North", "Harbor"], factor: Fraction(2))
  if coast.range is some(range) { Console.print("North and Harbor: {coast.value}, {range}") }
  for part in coast.parts {
    if part.range is some(range) { Console.print("  {part.share} of {part.source}: {range}") }
  }
```
```text
Harbor: 45, from 45 to 45
North: 153 (estimated), from 140 to 170
South: 67 (estimated), from 50 to 80
unmapped from Isle in 2010: 7, from 7 to 7
North and Harbor: 595/3, from 185 to 215
  1/3 of Mill: from 20 to 50
  1 of Dock: from 45 to 45
  1 of Hill: from 120 to 120
```

A factor of 2 allows one piece of an old category to be twice as crowded as another. With no factor, a
figure may be divided in any way among the places that it leads to, so North is from 120 to 220.

In what `ranges` returns, `get(category)`, `mapped()` and `unmapped()` give each `figure` or `unmapped`
amount with its `range`, which is a `low` and a `high` or else none. `figures` is the restated table.
`rounded(unit)` rounds that table, and takes each low down to a multiple of the unit and each high up.
A single range, such as a region's, has `rounded` too.

- Ranges trust the links. If an overlap was left out of the crosswalk, the truth can be outside them.
- They assume that each piece has its figure's sign. That may not hold for a net amount, such as profit
  or migration, so restate its gains and its losses separately.
- A given estimate has an unknown error, so whatever it leads to has "no range". Across several
  revisions, chain the crosswalks and give the original table.
- Through a chain, a factor limits the chain's own shares, and not how crowded the ground is. A chain
  spreads each piece over all of the category that it joined midway. If that very piece leaves again,
  the truth can be outside the range, though no ground is more crowded than the factor allows.
- A partial result's range covers only what was given.
- A share of 0, as going back can give, is a piece of unknown size. No factor limits its old category.
- A region's total stays exact, and only its range can be rounded. A sum of rounded results can fall
  outside that range, since rounding keeps the grand total but not each region's.

### Dropping slivers

When two boundary maps are overlaid, lines that should be the same never quite meet, so a tract seems
to lose a sliver to its neighbor. That marks both results and joins their groups.
`walk.without_slivers(limit)` drops each link whose share is below the limit, which can be from 0 to
1/2, and gives a crosswalk like any other. These lines can go in the same `main`.

```stet
  overlaid = Crosswalk("2010", "2020", [
    Link("Hill", "North", Fraction(199, 200)),
    Link("Hill", "Harbor", Fraction(1, 200)),
    Link("Dock", "Harbor"),
  ])

  counts = Figures.of("2010", [("Hill", 200), ("Dock", 45)])
  Console.print("{overlaid.without_slivers(Fraction(1, 50)).apply(counts)}")
```
```text
Harbor: 45
North: 200
```

- A sliver's share goes to its old category's remaining links, in proportion to their shares. An
  unmapped part takes none of it, and is never a sliver.
- If every link into a new category is below the limit, they all stay, since a village may really have
  been cut from a large district. But a village that also takes a whole hamlet loses its slivers,
  however small the hamlet is and however many people they hold.
- If an old category's slivers together come to more than its remaining links do, it's left as it is,
  and they count like any other link. An unmapped part counts on neither side. So no link's share more
  than doubles.
- A dropped sliver is taken to be a drawing error, so marks, groups and ranges no longer allow for it.
  Any other split still counts, even one that a chain joined again.
- A chain or a blend is judged by its own shares. To judge each step, drop its slivers before chaining.
- Drop slivers before reversing, since afterward a small share may be a small category. If Big and
  most of Small became City, Small's share of City may be below the limit, and Big would get it all.

### Fractions

A `Fraction` is exact and of any size. `Fraction.parse` reads "2/3" or "0.375", and `to_fixed`, `to_int`
and `to_float` convert one back. JSON and CSV write a fraction of any length, but read back numbers of
5,000 digits at most, and a restated figure can be longer. Round it before you save it, or read its
text with `Fraction.parse` and a higher `max_digits`.

## What's proved

These hold for every call that returns. It isn't proved that a call never panics. meaning.stet defines
the terms, and laws.stet has the rules that take several calls.

- **Totals.** In every crosswalk, however it was made, an old category's shares and its unmapped part
  add up to exactly 1, and none is negative. `mapped()`, `unmapped()` and `rounding_difference()` add up
  to exactly `total()`, which neither `apply` nor `rounded` changes.
- **Figures.** `of` and `add` store the values and marks that they're given, and `get`, `mapped` and
  `unmapped` show them. The lists have each amount once, in order of scheme and then category.
- **Adding tables.** `plus` gives every figure and unmapped amount that's in either table, and no other,
  with the sum of their values and any mark that either has. Its rounding difference and its total are
  the sums of theirs. Only unlike schemes are refused.
- **Links.** A new crosswalk has the weights of its links, or if it's `normalized`, their proportions.
  The rest is unmapped under the category's own name. Links are refused exactly if one is negative, if
  one above 0 is repeated, or, unless they're normalized, if a category's add up to more than 1.
- **Applying.** Each result is the sum of figure times weight. It's estimated exactly when a figure that
  leads to it was split or was an estimate, and any other result gets each figure whole or not at
  all. No result is negative unless an amount that was given is. A category that the crosswalk doesn't
  know is unmapped under its own name. Only figures from the wrong scheme are refused.
- **Partial results.** A result is partial exactly if its category gained ground midway through a chain
  or, going back, had lost some, or if one that leads to it has no figure or a partial one. Any other
  result keeps its value however the missing figures are filled in, or the partial ones corrected.
  Shares are never partial, and an unmapped amount can't be.
- **Chaining.** A chain gives the same values, marks of both kinds and unmapped amounts as its two steps
  in turn. It records each category that gained ground midway.
- **Blending.** A blend gives the weighted average of what its crosswalks give. A category is split if
  one of them splits it, or they send it to different places. One of weight 0 adds no share, mark,
  category or gained ground. Only unlike schemes, or weights that are negative or don't add up to 1, are
  refused.
- **Reversing.** Every link is turned around, even a share of 0, and a merged category is divided as
  its base was made up, or is unmapped if that's 0. The restated base comes back exactly to each
  category that had no unmapped part, and a figure that comes back with another value is partial. A
  base is refused only if it's from the wrong scheme, or a merged category's is missing or negative.
- **Slivers.** A link is a sliver if it's below the limit, and its new category has another link that
  isn't. `without_slivers` drops exactly those, and shares them out in proportion among each old
  category's other links. If they come to more than those links do, that category stays as it was.
  One that's left going to a single place is no longer split, unless a chain joined pieces again there.
  Only a limit below 0 or above 1/2 is refused.
- **Dropping slivers changes nothing else.** The schemes, categories, unmapped parts and gained ground
  are the same, no link is made, and none that stays shrinks or more than doubles. An old category with
  no sliver keeps its shares, as all do with a limit of 0.
- **Groups.** Each of `sources()` and `targets()` is in exactly one group. No link leaves a group, and
  no group can be divided without cutting one. A group is comparable exactly if it neither lost nor
  gained ground, and `apply` then keeps its total, whatever the weights and figures are.
- **Comparing.** Each comparable group has the totals of its own figures, and is estimated exactly if
  one of them is. It's partial exactly if one of its categories, on either side, has no figure or a
  partial one. Everything else is left out with its value and marks, so each side adds up to its total.
- **Rounding.** Each figure and unmapped amount keeps its name and marks, and becomes either the
  multiple of the unit at or below it, or the next one. Which of the two is only tested. So the total
  is proved to be kept only with the rounding difference counted in. That there's no difference when
  the amounts add up to a multiple of the unit is only tested.
- **Ranges.** `ranges` has just the table that `apply` gives. An *allowed split* divides each figure
  among the places that the crosswalk sends it to, within the factor if there is one. So it gives
  nothing to a sliver that was dropped. Under every allowed split, each result, unmapped amount and
  region is within its range, and some allowed split reaches each end. There's no range exactly if a
  given estimate leads there. Only a wrong scheme or a factor below 1 is refused.
- **Rounded ranges** have the rounded table's figures. Each low goes down to a multiple of the unit and
  each high goes up, so they still hold the exact result of every allowed split. That they hold its
  rounded result is only tested.
- **Regions.** A region's value is the total of its results, each counted once. It's estimated exactly
  if one of them is, and partial exactly if one is partial or missing. Its parts list each old category
  that leads to it once, with its share, and their amounts add up to its value. A comparable group's
  range, if it has one, is a single value. A region is refused exactly as `ranges` is, or if a name
  isn't in `targets()`.
- **Fractions** add, subtract, multiply, divide and `compare` exactly.

The proofs take the claims of Stet's own libraries as given, such as those of big integers and sorting.

## What's only tested

- That the largest remainders are rounded up, and how ties go. That an amount which is round already
  stays so, and that one rounding adds at most half a unit to the difference.
- That a rounded result which isn't estimated, and the rounding difference, don't depend on any weight.
- That being partial has no say in which amounts go up, or in how a base divides a category.
- The order of the groups, and of the names in each. The order of a region's parts.
- That a result which is rounded under another allowed split is within the rounded range.
- That a category with an unmapped part gets the rest of its base back, and that reversing by a base
  above 0 doesn't change which groups are comparable.
- Which `Problem` a refusal gives, and all printed text.
- Reading and converting fractions, rounding one other than to its floor, and that they're in lowest
  terms. `==` on fractions and on figures relies on that.

The tests also compare the proved calls with plain models on generated schemes, including chains,
blends, reversals and dropping slivers in any order. The scripts in test/ check answers and times on up
to 100,000 categories.

## What's checked at run time

Two things panic if a caller gets them wrong: `Fraction(a, b)` needs a `b` other than 0, and `rounded`
needs a unit above 0. Each factor that's canceled from a fraction is checked to divide it exactly, and
rounding checks that it has no more units to hand out than amounts. The proofs rely on both.

## How long it takes

With 100,000 categories, a third of them split in each revision, each of these calls takes about half
a second or less. Adding many unrelated fractions into one number is slower, since its denominator
grows with each. If areas are the weights, `compare` or `apply` takes up to 6 seconds to total 100,000
restated figures, and about three times as long for twice as many. Passing each of them to `add` takes
14 seconds or more, so add whole tables with `plus`, which takes about as long as `apply`, or
less. `without_slivers` takes about as long as making the crosswalk did.

`ranges` takes about twice as long as `apply`, or 3 to 5 times with a factor. It can take more if tens
of thousands of split figures end in one place, since a factor turns even round weights into unrelated
fractions: 100,000 figures that are split in millionths between two categories take about 2 seconds. A
region's time goes by the links that lead to it, and 10,000 regions of ten categories take about a
second. But a large scattered region with a factor is slow: every other one of 100,000 categories,
through a chain of three with areas as the weights, takes over 2 minutes.

Going back from large districts is slower than all that if areas are the weights, since each share is
then a fraction with thousands of digits. These are the seconds for 100,000 tracts in 50 districts:

| | 1 tract in 19 is split | 1 in 3 is split |
|-|-:|-:|
| `reversed` | 0.3 | 1 |
| Restating the districts as tracts | 0.3 | 15 |
| `rounded`, on those tracts | 0.7 | 1.5 |
| `compare`, or restating them as the districts again | 0.6 | 6 |
| Chaining the reversed crosswalk with a step to 50 new districts | 0.6 | 4 to 6 |
| Restating the districts by that chain | 0.7 | 10 |
| Restating the tracts by that step | 2.5 | 40 |
| The tracts' `ranges`, with a factor | 1.5 | 60 |
| `without_slivers`, on the reversed crosswalk | 2.5 | 35 |
| `plus`, on two tables of those tracts | 3.5 | 65 |
| `blend`, of the reversed crosswalk with itself | 4 | 65 |

The slow ones have to cancel a long fraction for each tract or link, or have results with hundreds of
thousands of digits. So add tables while they're still by district, and go from old districts to new
ones by a chain.

## Where things are

- crosswalk.stet is the module that callers import. Its calls are in links.stet (making a crosswalk),
  apply.stet, combine.stet (chains and blends), reverse.stet, groups.stet, ranges.stet, regions.stet
  and slivers.stet.
- A crosswalk keeps a row of shares (row.stet) for each old category, and two indexes (indexes.stet).
  A table (figures.stet) keeps a tally of amounts (tally.stet), which rounding.stet rounds. Both go by
  place (place.stet), and pieces that come to one place wait in piles.stet to be added.
- fraction.stet has the exact numbers. adding.stet and leading.stet add and compare long ones quickly.
- meaning.stet defines the terms of the crosswalk's claims, laws.stet has the rules that take several
  calls, and proofs/ has what only the proofs need. `stet prove` checks them all.
- tests/ has the tests of each call, which `stet test` runs. The examples share the town in town.tests,
  and the plain models are in model.tests, flows.tests and corners.tests.
- test/ has scripts that check and time large inputs, which `stet test --scripts` runs as well. The
  largest case is in slow/, and is run by hand as its first lines say.
