# Reviews

## 2027-01-08, at cb7dc73

No wrong value, mark, group or range was found, and no panic. Three calls are far too slow on one
kind of input.

### What was tried
- A caller outside the project, against a separate model in Python: 6,000 drawn mixes of chains, blends,
  reversals and dropping slivers, each then applied, rounded twice, grouped, compared, and given ranges
  and a region. They had ties, bases of 0, negative figures, numbers above 2^64, reused scheme names,
  and names such as "", "01" and "1 ". Every answer agreed.
- Odd text for `Fraction.parse`, fractions through JSON, CSV and bytes, and the demo.
- Times for 100,000 categories: a ring, a blend, a chain of three, all ties, three categories cut into
  100,000, and 100,000 merged into 3,000, 435 or 50, forward and back.
- The gaps that README.md and NOTES.md name.

### Bugs
All three take district totals back to tracts, with areas as the weights. Times are from `stet build`.
- `walk` is `Crosswalk.normalized`. Each tract n from 0 to 99,999 overlaps district n mod 50 by
  10,000,000 + (n² mod 9,999,991). If n mod k is 0, it also overlaps district (n + 1) mod 50 by
  1,000,000 + n. The names are those numbers.
- `base` has 1,000 + (n mod 7,001) for tract n, and `later` has 10,000,000 + d for district d.
- `back = walk.reversed(base)`, and `tracts = back.apply(later)`.

README.md says that with 100,000 categories, a third of them split, a call takes about half a second.
It warns of adding many fractions into one number, but each tract here comes from one or two districts.

1. **`tracts.rounded()` takes minutes.** With k = 3 it took 213 s, after 33 s for `apply`, and the run
   used 2.2 GB. It should take seconds: a Python script rounds the same exact fractions by largest
   remainders in 3 s, and the figures that were compared agree (tract 0 is 1120, and tract 1 is 1121).
   With k = 19 it took 12 s, after 0.5 s for `apply`. With k = 3, it took 16 s for 435 districts, and
   25 s for only 10,000 tracts in 5 districts.
2. **`walk.compare(tracts, later)` takes 102 s,** with k = 19. README.md gives up to 6 seconds to total
   100,000 restated figures with areas as the weights. There's one group, whose total of 500,001,225 is
   what `tracts.total()` gives at once.
3. **`back.ranges(later, Fraction(2))` takes 55 times as long as `apply`,** with k = 19: 28 s against
   0.5 s, and 0.6 s with no factor. README.md says 3 to 4 times, unless tens of thousands of split
   figures end in one place, and here at most two do.

### For the owner to decide
Each of these follows the rules as they're written, but could hurt a user.

1. **Should a spared village take a whole county?** County is cut into 100 equal pieces. One is Village,
   and each of the others joins a town that also has a whole old category. With a limit of 1/50, County
   10,000 gives Village a plain 10,000, from 10,000 to 10,000, where it had an estimated 100. No mark or
   range shows that 99% of County was moved. Nothing limits how much of a category is dropped.
2. **Should one small neighbor end a village's protection?** County goes 199/200 to Rest and 1/200 to
   Village, and all of Hamlet goes to Village. County 1,000,000 and Hamlet 10 give "Village: 5010
   (estimated)", and with a limit of 1/100, a plain "Village: 10".
3. **Should slivers be dropped from a reversed crosswalk?** There a small share is often a small
   category. Big goes to City, and Small goes 99/100 to City and 1/100 to Edge. Reversed by Big 100,000
   and Small 1,000, with a limit of 1/50, that base comes back as Big 100,990 and Small 10.
4. **Should a sliver with no link to go to still count?** This is NOTES.md's open question. If Moor's only
   link is 1/200 to East, and Fen goes to East, then with a limit of 1/100, Fen 30 still gives "East: 30
   (partial)" in an incomplete group. The ticket says that a sliver does neither.
5. **Should `plus` mark a category that one table lacks?** Dock 5 and Hill 7, plus Dock 3, gives a plain 7
   for Hill, and for what it leads to. That suits tables of separate areas. For men plus women it hides
   a missing figure, which `apply` and `compare` take as unknown.
6. **Is `plus` meant for many tables?** Each call takes longer as the sum grows, so adding 3,000 tables
   of 33 figures, one at a time, took 14 s.

## 2027-01-08, second review, at e038d4c

No wrong value, mark or group was found, and no panic. Three more calls are far too slow with areas as
the weights. The code hasn't changed since the review above, so its bugs and questions still stand.

### What was tried
- Known answers, in place of a model of the rules: 20,000 drawn towns whose plots have known counts,
  with lost and annexed ground and missing figures, through mixes of chains, blends and reversals.
  Among what wasn't partial, every unmarked result was the true count, every range of a result or a
  region with no factor held it, and every comparable group had equal totals. Some ranges with a factor
  missed it (question 3).
- About 40,000 fractions of up to 5,000 digits against Python: `parse`, each mode of `round`, `to_fixed`,
  `to_int` and `to_float`, with ties and the limits of a float. All agreed.
- A new project that adds the package as README.md says. Its three examples print what's shown.
  `stet release` passes on a copy of the package.
- Saving crosswalks, tables and restated values, and reading them back.
- Times for 100,000 categories: chains of up to ten, weights of 17 digits, large and scattered regions,
  and chaining a reversed crosswalk or dropping its slivers.

### Bugs
Times are from `stet build`. The first two use `walk`, `base`, `later` and `back` from the review above,
with k = 3. Making `back` takes 1.4 s.

1. **`back.without_slivers(Fraction(1, 10_000))` takes 68 s.** README.md and the ticket say that it takes
   about as long as making the crosswalk did, and this is 50 times as long. A Python script finds the
   exact shares in 4 s, and what was compared agrees: district 0 keeps 2,000 of its 2,667 links, and
   gives tract 50 about 0.000120272649. With k = 19 it took 3.7 s, against 0.35 s to make `back`.
2. **Chaining old districts to new ones by way of tracts takes 77 s.** `next` sends all of tract n to the
   new district n div 2,000, and the call is `back.chain(next)`. Applying that chain to the 50 figures
   of `later` takes another 16 s. README.md gives half a second a call, or up to 6 to total 100,000
   figures. A Python script finds the same 2,500 exact shares in 1 s, and both give new district 0
   about 4,493,059.3107. With k = 19 the chain took 5 s.
3. **A scattered region with a factor takes 152 s.** Chain three `normalized` steps, y = 0, 1 and 2. In
   each, tract n overlaps n by 10,000,000 + ((n² + y) mod 9,999,991), and (n + 1) mod 100,000 by
   1,000,000 + n. Ask for the region of the even tracts, with the figures of `base` and a factor of 2.
   README.md says that a region's time goes by the links that lead to it. But the region of all the
   tracts has twice the links and takes 0.6 s, and `ranges` takes 4 s. Every tenth tract takes 14 s.
   The exact low end has a denominator of 3.6 million digits, and I have no faster exact answer to
   show, so it may be README.md that's at fault.

### For the owner to decide
Each of these follows the rules as they're written, but could hurt a user.

1. **Should a crosswalk or a table be savable?** Neither can be written as JSON or bytes, and one that's
   rebuilt from what it lists can lose its warnings. If Town and the annexed Farm became City, the chain
   gives "City: 100 (partial)" and no comparable group. Rebuilt from `sources()` and `shares()`, it gives
   a plain "City: 100", and calls [Town] -> [City] comparable.
2. **Should JSON and CSV read back every value that they write?** In `walk.apply(base)` above, district 0
   has a numerator of 5,954 digits. `json.encode` writes it, but reading it from JSON or CSV fails with
   "must be a number, such as 12, 0.375 or 2/3", which doesn't mention the limit of 5,000 digits.
3. **Should README.md warn that a factor promises less through a chain?** Mill has 1,000 acres and Farm
   900. First, 100 of Mill's join Farm as City, and the rest become West. Then those 100 leave City again
   as Core. With 2 people an acre in Core and 1 elsewhere, Mill has 1,100, Farm 900 and Core 200. No
   ground is more than twice as crowded as any other, yet by area, with a factor of 2, the chain gives
   "Core: 101 (estimated), from 52 to 186".
4. **Should `normalized` hide lost ground?** Published weights send Mill 0.667 to North and 0.334 to South,
   and Moor 0.75 to West. `Crosswalk` refuses Mill's, and README.md offers `normalized` for rounded
   weights. That scales Moor's too, so Moor 84 gives a plain "West: 84, from 84 to 84", in a comparable
   group, and its lost quarter isn't shown.
5. **Should going back by a partial base leave a sign?** An earlier ticket said that it's used like any
   other. Harbor and North became City, and the base is "Harbor: 10 (partial)" and North 100. With a
   factor of 2, City 1,100 goes back as "Harbor: 100 (estimated), from 52 to 184", with no partial mark,
   however much the base left out.
