# Reviews
## 2027-01-07, at 14bbd54 (after lists of levels)
I found one slow case and one slip in a last digit. I found no wrong line, lost record or panic.

### What I tried
All of it was from a separate program that added the package.
- 12,000 random calls, against a model in exact fractions: sites, means, triangles, trimming, bad rings, `cut_off`, all three spacings, each piece of each line, and the outline. They had many ties, repeated places, -0, shuffled records, and grids that were turned, in UTM, or scaled by 1e-170 and 1e307. They agreed, apart from pieces no longer than the coordinates' rounding.
- About 120 ways of declaring a reading, its limits and the record's other fields. No limit was misread.
- Up to a million points in ten layouts, fences of up to a million points, 40,000 holes, and a list of a million levels.
- README.md's four examples, which print what it says.

### Bugs
1. **Many holes in a survey that runs north to south take minutes, where the same survey running east to west takes seconds.**
   - Input: records scattered evenly over x in 0..30 and y in 0..30,000, as along a road or a levee, reading y / 1000. The holes are upright 4 by 4 squares, scattered evenly over the same strip, as trees might be. The call is `draw(records, "v", holes: holes)`.
   - Right answer: about the same time as with x and y swapped, since it's the same ground. README.md warns only of long, slanting sides, and these are short and upright.
   - What it did: both ways kept the same number of triangles, in the times below. It takes thousands of holes to matter.

   | Records | Holes | North to south | x and y swapped |
   |-|-|-|-|
   | 1,000,000 | 1,000 | 6.3 s (4.7 s with no holes) | 1.7 s |
   | 1,000,000 | 10,000 | 25 s | 1.8 s |
   | 3,000,000 | 30,000 | 162 s | 5.2 s |

2. **Far from zero, a step with many digits doesn't give the levels that NOTES.md says.** This is minor, since only the last digit is off.
   - Input: (0,0) and (0,1) read 999.5, and (1,0) reads 1000.5, with `:step(1.0 / 3.0)`.
   - Right answer: 999.6666666666665, 999.9999999999999 and 1000.3333333333333. NOTES.md says that levels are multiples of the decimal that the step prints as, and uses this step as its example. With readings that are 100 lower, it does give 899.9999999999999.
   - What it did: 999.6666666666666, 1000 and 1000.3333333333333. With readings of 999 and 1000, it gives two levels where that rule gives three.

### For the owner to decide
These follow README.md and NOTES.md, but could hurt a user. I saw each one.
1. **A harmless condition makes a list depend on the survey** (open question 2). README.md's lime example is refused for its 7.3 if the field is `F64 where it.is_finite()`. A sand percentage from 0 to 100, in a record with `where sand + clay <= 100.0`, is refused `:levels([50, 70])` if its readings run from 30 to 60. That condition can't be rewritten as a plain bound, so such a lab doesn't get the ticket's one legend for every survey.
2. **One level that the field can't hold refuses the whole list** (open question 1). An integer's open end counts as the next whole number, so `Int where 0 <= it < 100` refuses 99.5 too.
3. **A code that's allowed without the word `or` is drawn as a reading, with no warning.** With `Int where it is -999 | 0..=14` and readings of 5, 7 and -999, `:at_most(4)` draws lines at -750, -500, -250 and 0, and `:levels([-500])` is drawn too. SPEC.md keeps every level inside the declared range.
4. **An `or` that leaves no gap refuses every call.** `where ph is not none or moisture is not none`, which only says that a record has some reading, stops pH from being drawn at all.
5. **A limit in a `claim` isn't seen.** With `claim 0.0 <= @ph <= 14.0` below the record, `:levels([15])` gives a map.
6. **`:at_most` has no limit like a step's.** Three records with `:at_most(10_000_000)` give 9,999,999 levels and take 2.2 GB, so a count that a user types in can use up the memory.
7. **One slanting transect gets lines, though it covers no ground.** (0.1, 0.3), (0.2, 0.6), (0.3, 0.9) and (0.4, 1.2), reading 1, 5, 1 and 1, give a line at level 3 that runs along the transect, past the place that reads 5.

## 2027-01-07, at 1c40c2e (where the review above didn't look)
I found two kinds of record that can't be drawn as README.md says, and another slow case. I found no wrong line, lost record or panic. The code is as it was for the review above, so its bugs are still open.

### What I tried
All of it was from separate programs that added the package, apart from running the demo.
- Using it as a program would: types in other modules, private, skipped, secret and borrowed fields, the map as JSON, `stet prove` with seven record types, and `stet release`.
- JavaScript and WebAssembly builds, whose answers to 2,000 random calls were the same as a native build's.
- Giving a map's outline back as its boundary and holes, which gave the same map 2,385 times. As a hole, it left just the other triangles 1,876 times.
- 20,000 counts against exact fractions, and 300,000 readings in F32s and long Decimals. All agreed.
- 500 grids with records missing, whose whole cells all had the same diagonal.
- Times for some 30 more layouts and rings, such as spirals, fans, polar grids, survey tracks, a shore that's also the boundary, and a million records at 20 places.

### Bugs
1. **A record with private fields can only be drawn from the module that declares it.**
   - Input: these two files.
     ```stet
     // soil.stet
     import survey/contours

     pub type Sample { x: F64, y: F64, ph: F64 }
     pub Sample is contours.Field { may read }

     pub fn samples() -> List<Sample> { [Sample { x: 0, y: 0, ph: 5 }] }
     ```
     ```stet
     // main.stet
     import survey/contours
     import ./soil

     fn main() { Console.print("{contours.draw(soil.samples(), "ph").used}") }
     ```
   - Right answer: 1. README.md says that such a type needs that line, and names no other limit. Keeping a type in a module of its own is the usual reason for private fields.
   - What it did: it doesn't compile. The error is `unmet-trait`: "`soil.Sample` lends its fields to the module that declares `survey/contours.…`, and this function is in another." It's the same if x, y and ph are `pub` and just one other field is private. Without `pub` on the line, as README.md writes it, the error says to add that. The same call works inside soil.stet.

2. **Long, thin holes take minutes if they slant, even when their sides are short.** These are few holes, and the survey is square, so it isn't the input of bug 1 above.
   - Input: records scattered evenly over a square of 5,000 by 5,000, reading x / 1000. The holes are evenly spaced ditches, each 0.5 wide and running the square's whole height, with a point every 25 along both banks. Turn the records and the holes together about the origin, and call `draw(records, "v", holes: holes)`.
   - Right answer: about the same time at any angle, since it's the same ground. README.md warns only of long sides, and says that a walked fence's length hardly matters.
   - What it did: it took the times below. With a million records, it kept the same number of triangles at both angles.

   | Records | Ditches | Upright | Turned by 45° |
   |-|-|-|-|
   | 1,000,000 | 100 | 3.5 s | 20 s |
   | 1,000,000 | 500 | 3.2 s | 49 s |
   | 3,000,000 | 1,000 | 8.0 s | 304 s |

3. **A `data` record doesn't compile if some format skips one of its fields, or one is secret.** This is minor.
   - Input: `data Sample { x: F64, y: F64, ph: F64, note: Text = "" }` with `Sample is Json { skip note }`, or the same with `csv.Csv`. Or have `key: secret [u8; 2] = [0; 2]` in place of the note, with no format. Then draw "ph".
   - Right answer: a map. README.md says that "the record's other fields can be anything" and that "a `data` record needs nothing more".
   - What it did: `unmet-trait`, with a message about private and secret fields. Adding `Sample is contours.Field` gets the first one drawn. I found no line that works for the secret: the error says to skip it, and `skip key` is refused as doing nothing.

### For the owner to decide
These break no rule in README.md or NOTES.md, but could hurt a user. I saw each one.
1. **A grid that's turned from the axes gets false lines along its border, unless it's trimmed.** Take a 4 by 4 grid, one unit apart, whose two middle columns read 10 and whose outer ones read 0. `:levels([5])` gives two straight lines. With each place moved to (0.8x - 0.6y, 0.6x + 0.8y), to one decimal place, they become one line. It's joined by a piece from (0.2, 3.9) to (-1, 3), which runs over both of the places there that read 10. README.md mentions this, and `max_edge: 1.5` cures it. But `max_edge: 2.5`, in the range that README.md says to start at, leaves part of the false piece.
2. **A code in a coordinate is drawn as a place, even if its type has an `or`.** With `x: F64 where it == -999.0 or 0.0 <= it <= 100.0`, let (0,0), (8,0) and (0,8) read 5, and (-999,4) read 7. `:step(1)` skips nothing, and draws a line at x = -499.5. The same condition on the reading is refused.
3. **A `Size` field counts as declaring a range of 0 to 2^56.** So a count of worms over `:declared` gets the levels 0, 1e16 and so on to 7e16, where an Int or a u64 is refused for having no upper end.
