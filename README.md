# crosswalk

A Stet package that restates figures when a classification is revised, as district boundaries and
product codes are. A *crosswalk* says what exact fraction of each old category goes to each new one.
The grand total survives exactly, anything unmapped is shown separately, and a result is marked as
estimated if any part of it came through a split.

Add it to your project with `stet add DIR local/crosswalk`, where DIR is this folder.

```stet
import local/crosswalk { Crosswalk, Figures, Fraction, Link }

fn main() {
  wards = Crosswalk("2010", "2020", [
    Link("Hill", "North"),
    Link("Mill", "North", Fraction(1, 3)),
    Link("Mill", "South", Fraction(2, 3)),
    Link("Dock", "Harbor"),
  ])

  people = Figures.of("2010", [("Hill", 120), ("Mill", 100), ("Dock", 45), ("Isle", 7)])
  Console.print("{wards.apply(people).rounded()}")
  for group in wards.groups().comparable { Console.print("{group}") }
}
```
```text
Harbor: 45
North: 153 (estimated)
South: 67 (estimated)
unmapped from Isle in 2010: 7
[Dock] -> [Harbor]
[Hill, Mill] -> [North, South]
```

demo/main.stet reads a crosswalk from CSV, and then blends, chains, reverses and compares. Build it
with `stet build demo/main.stet -o tmp/demo`, and run `tmp/demo`.

## Calls

| Crosswalks | |
|-|-|
| `Crosswalk(from, to, links)` | Maps the scheme named `from` to the one named `to`. If a category's weights add up to less than 1, the rest is unmapped. |
| `Crosswalk.normalized(from, to, links)` | Scales each category's weights to add up to 1. It's for the sizes of overlaps, or weights that were rounded. |
| `walk.chain(next)` | Does one revision and then the next. |
| `Crosswalk.blend([(walk, weight), …])` | Averages crosswalks between the same schemes, by weights that add up to 1. |
| `walk.reversed(base)` | Goes back, dividing each merged category by known amounts in the old scheme. |
| `walk.apply(figures)` | Restates figures, with no rounding. |
| `walk.groups()` | Finds the smallest groups that are `comparable` with no splitting. A group that lost or gained ground is `incomplete`. |
| `walk.compare(before, after)` | Totals figures from both schemes by comparable group, and shows what that leaves out. |
| `walk.sources()`, `targets()`, `shares(source)` | List the categories, and show where one goes. |

| Figures | |
|-|-|
| `Figures.of(scheme, counts)` | Makes figures from whole numbers. For others, start from `Figures(scheme)` and call `add(category, value)`. |
| `get(category)`, `mapped()`, `unmapped()` | Give each `value`, and whether it `is_estimated`. |
| `total()` | The grand total, including what's unmapped. |
| `rounded(unit)` | Rounds by largest remainders, to whole numbers or a unit such as `Fraction(1, 100)`. If the total isn't a multiple of the unit, the rest is in `rounding_difference()`. |

Figures have to be amounts that add up, and may be negative. For a rate or an average, restate its
numerator and its denominator separately.

A `Fraction` is exact and of any size. `Fraction.parse` reads "2/3" or "0.375", and `to_fixed`, `to_int`
and `to_float` convert one back. A call that's refused fails with a `Problem` that says why.

With 100,000 categories, a third of them split in each revision, each of these calls takes about half
a second or less. What's slow is adding thousands of unrelated fractions into one number, since its
denominator grows with each. NOTES.md has the finer rules.

## What's proved

These hold for every call that returns. meaning.stet defines the terms, and laws.stet has the last two.

- In every crosswalk, however it was made, an old category's shares and its unmapped part add up to
  exactly 1.
- Figures, their unmapped amounts and any rounding difference add up to exactly `total()`, which neither
  `apply` nor `rounded` changes.
- Each result of `apply` is the sum of figure times weight. It's marked exactly when a figure that leads
  to it was split or was an estimate. A category that the crosswalk doesn't know is unmapped under its
  own name. Only figures from the wrong scheme are refused.
- A chain gives the same values, marks and unmapped amounts as its two steps in turn.
- A result with no mark gets each figure whole or not at all.

## What's only tested

- That a new crosswalk has the weights of its links, that a blend is the weighted average, and that the
  groups are the smallest. These are compared with plain models on generated schemes.
- That a reversed crosswalk takes the base back, and the totals of `compare`.
- That rounding moves each amount by less than a unit, and leaves a difference of at most half a unit.
- Looking up, listing and printing figures, and reading, printing and reducing fractions.

Two things are checked at run time, and panic if a caller gets them wrong: `Fraction(a, b)` needs a `b`
other than 0, and `rounded` needs a unit above 0. Each factor that's canceled from a fraction is also
checked to divide it exactly, which the proofs rely on.
