# Reviews
## 2027-01-07, at 14bbd54 (after lists of levels)
I found one slow case and one slip in a last digit. I found no wrong line, lost record or panic.

### What I tried
All of it was from a separate program that added the package.
- 12,000 random calls, against a model in exact fractions: sites, means, triangles, trimming, bad rings, `cut_off`, all three spacings, each piece of each line, and the outline. They had many ties, repeated places, -0, shuffled records, and grids that were turned, in UTM, or scaled by 1e-170 and 1e307. They agreed, apart from pieces no longer than the coordinates' rounding.
- About 120 ways of declaring a reading, its limits and the record's other fields. No limit was misread.
- Up to a million points in ten layouts, fences of up to a million points, 40,000 holes, and a list of a million levels.
- README.md's four examples, which print what it says.

### Bugs
1. **Many holes in a survey that runs north to south take minutes, where the same survey running east to west takes seconds.**
   - Input: records scattered evenly over x in 0..30 and y in 0..30,000, as along a road or a levee, reading y / 1000. The holes are upright 4 by 4 squares, scattered evenly over the same strip, as trees might be. The call is `draw(records, "v", holes: holes)`.
   - Right answer: about the same time as with x and y swapped, since it's the same ground. README.md warns only of long, slanting sides, and these are short and upright.
   - What it did: both ways kept the same number of triangles, in the times below. It takes thousands of holes to matter.

   | Records | Holes | North to south | x and y swapped |
   |-|-|-|-|
   | 1,000,000 | 1,000 | 6.3 s (4.7 s with no holes) | 1.7 s |
   | 1,000,000 | 10,000 | 25 s | 1.8 s |
   | 3,000,000 | 30,000 | 162 s | 5.2 s |

2. **Far from zero, a step with many digits doesn't give the levels that NOTES.md says.** This is minor, since only the last digit is off.
   - Input: (0,0) and (0,1) read 999.5, and (1,0) reads 1000.5, with `:step(1.0 / 3.0)`.
   - Right answer: 999.6666666666665, 999.9999999999999 and 1000.3333333333333. NOTES.md says that levels are multiples of the decimal that the step prints as, and uses this step as its example. With readings that are 100 lower, it does give 899.9999999999999.
   - What it did: 999.6666666666666, 1000 and 1000.3333333333333. With readings of 999 and 1000, it gives two levels where that rule gives three.

### For the owner to decide
These follow README.md and NOTES.md, but could hurt a user. I saw each one.
1. **A harmless condition makes a list depend on the survey** (open question 2). README.md's lime example is refused for its 7.3 if the field is `F64 where it.is_finite()`. A sand percentage from 0 to 100, in a record with `where sand + clay <= 100.0`, is refused `:levels([50, 70])` if its readings run from 30 to 60. That condition can't be rewritten as a plain bound, so such a lab doesn't get the ticket's one legend for every survey.
2. **One level that the field can't hold refuses the whole list** (open question 1). An integer's open end counts as the next whole number, so `Int where 0 <= it < 100` refuses 99.5 too.
3. **A code that's allowed without the word `or` is drawn as a reading, with no warning.** With `Int where it is -999 | 0..=14` and readings of 5, 7 and -999, `:at_most(4)` draws lines at -750, -500, -250 and 0, and `:levels([-500])` is drawn too. SPEC.md keeps every level inside the declared range.
4. **An `or` that leaves no gap refuses every call.** `where ph is not none or moisture is not none`, which only says that a record has some reading, stops pH from being drawn at all.
5. **A limit in a `claim` isn't seen.** With `claim 0.0 <= @ph <= 14.0` below the record, `:levels([15])` gives a map.
6. **`:at_most` has no limit like a step's.** Three records with `:at_most(10_000_000)` give 9,999,999 levels and take 2.2 GB, so a count that a user types in can use up the memory.
7. **One slanting transect gets lines, though it covers no ground.** (0.1, 0.3), (0.2, 0.6), (0.3, 0.9) and (0.4, 1.2), reading 1, 5, 1 and 1, give a line at level 3 that runs along the transect, past the place that reads 5.
