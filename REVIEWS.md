# Reviews

## 2027-01-08, at cb7dc73

No wrong value, mark, group or range was found, and no panic. Three calls are far too slow on one
kind of input.

### What was tried
- A caller outside the project, against a separate model in Python: 6,000 drawn mixes of chains, blends,
  reversals and dropping slivers, each then applied, rounded twice, grouped, compared, and given ranges
  and a region. They had ties, bases of 0, negative figures, numbers above 2^64, reused scheme names,
  and names such as "", "01" and "1 ". Every answer agreed.
- Odd text for `Fraction.parse`, fractions through JSON, CSV and bytes, and the demo.
- Times for 100,000 categories: a ring, a blend, a chain of three, all ties, three categories cut into
  100,000, and 100,000 merged into 3,000, 435 or 50, forward and back.
- The gaps that README.md and NOTES.md name.

### Bugs
All three take district totals back to tracts, with areas as the weights. Times are from `stet build`.
- `walk` is `Crosswalk.normalized`. Each tract n from 0 to 99,999 overlaps district n mod 50 by
  10,000,000 + (n² mod 9,999,991). If n mod k is 0, it also overlaps district (n + 1) mod 50 by
  1,000,000 + n. The names are those numbers.
- `base` has 1,000 + (n mod 7,001) for tract n, and `later` has 10,000,000 + d for district d.
- `back = walk.reversed(base)`, and `tracts = back.apply(later)`.

README.md says that with 100,000 categories, a third of them split, a call takes about half a second.
It warns of adding many fractions into one number, but each tract here comes from one or two districts.

1. **`tracts.rounded()` takes minutes.** With k = 3 it took 213 s, after 33 s for `apply`, and the run
   used 2.2 GB. It should take seconds: a Python script rounds the same exact fractions by largest
   remainders in 3 s, and the figures that were compared agree (tract 0 is 1120, and tract 1 is 1121).
   With k = 19 it took 12 s, after 0.5 s for `apply`. With k = 3, it took 16 s for 435 districts, and
   25 s for only 10,000 tracts in 5 districts.
2. **`walk.compare(tracts, later)` takes 102 s,** with k = 19. README.md gives up to 6 seconds to total
   100,000 restated figures with areas as the weights. There's one group, whose total of 500,001,225 is
   what `tracts.total()` gives at once.
3. **`back.ranges(later, Fraction(2))` takes 55 times as long as `apply`,** with k = 19: 28 s against
   0.5 s, and 0.6 s with no factor. README.md says 3 to 4 times, unless tens of thousands of split
   figures end in one place, and here at most two do.

### For the owner to decide
Each of these follows the rules as they're written, but could hurt a user.

1. **Should a spared village take a whole county?** County is cut into 100 equal pieces. One is Village,
   and each of the others joins a town that also has a whole old category. With a limit of 1/50, County
   10,000 gives Village a plain 10,000, from 10,000 to 10,000, where it had an estimated 100. No mark or
   range shows that 99% of County was moved. Nothing limits how much of a category is dropped.
2. **Should one small neighbor end a village's protection?** County goes 199/200 to Rest and 1/200 to
   Village, and all of Hamlet goes to Village. County 1,000,000 and Hamlet 10 give "Village: 5010
   (estimated)", and with a limit of 1/100, a plain "Village: 10".
3. **Should slivers be dropped from a reversed crosswalk?** There a small share is often a small
   category. Big goes to City, and Small goes 99/100 to City and 1/100 to Edge. Reversed by Big 100,000
   and Small 1,000, with a limit of 1/50, that base comes back as Big 100,990 and Small 10.
4. **Should a sliver with no link to go to still count?** This is NOTES.md's open question. If Moor's only
   link is 1/200 to East, and Fen goes to East, then with a limit of 1/100, Fen 30 still gives "East: 30
   (partial)" in an incomplete group. The ticket says that a sliver does neither.
5. **Should `plus` mark a category that one table lacks?** Dock 5 and Hill 7, plus Dock 3, gives a plain 7
   for Hill, and for what it leads to. That suits tables of separate areas. For men plus women it hides
   a missing figure, which `apply` and `compare` take as unknown.
6. **Is `plus` meant for many tables?** Each call takes longer as the sum grows, so adding 3,000 tables
   of 33 figures, one at a time, took 14 s.
