# contours
A Stet package that draws contour lines for any numeric field of records that were sampled at scattered points. You name the reading. It skips and counts the records that lack it, triangulates the rest, chooses round levels inside the range that your type declares, or takes your own, and returns each level's lines as polylines.

Add it to your program with `stet add PATH/TO/THIS/FOLDER survey/contours`.

```stet
import survey/contours

type Ph = F64 where 0.0 <= it <= 14.0
data Sample { label: Text, x: F64, y: F64, ph: Ph? }

fn main() {
  samples = [
    Sample { label: "gate", x: 0, y: 0, ph: 5.0 },
    Sample { label: "barn", x: 8, y: 0, ph: 7.0 },
    Sample { label: "pond", x: 0, y: 8, ph: 5.0 },
    Sample { label: "wood", x: 8, y: 8, ph: none },
  ]

  map = contours.draw(samples, "ph", :step(0.5))
  Console.print("{map.used} used, {map.skipped} skipped")
  for contour in map.contours {
    for line in contour.lines {
      Console.print("pH {contour.level}: {line.points.map(point => (point.x, point.y))}")
    }
  }
}
```
```text
3 used, 1 skipped
pH 5.5: [(2, 6), (2, 0)]
pH 6: [(4, 4), (4, 0)]
pH 6.5: [(6, 2), (6, 0)]
```

demo/main.stet reads a soil survey from CSV and prints a picture of it:

    stet build demo/main.stet -o tmp/demo && tmp/demo moisture > tmp/moisture.svg

## Calling it
`draw(records, reading)` takes these as well, and fails with a `Problem` that says what was wrong.

| Argument | Default | Meaning |
|-|-|-|
| `spacing` | `:at_most(10)` | `:at_most(n)` uses the finest step of 1, 2, 2.5 or 5 times a power of ten that gives no more than n levels. `:step(s)` uses every multiple of s. `:levels(list)` uses just the numbers that you list, as shown below. |
| `over` | `:measured` | `:measured` keeps the levels strictly between the lowest and highest readings of the sites that aren't cut off. `:declared` spreads them over the whole declared range, so that different surveys share their levels. A list takes no notice of it. |
| `x`, `y` | `"x"`, `"y"` | The fields that hold the coordinates, which should be on a plane and in one unit. |
| `max_levels` | `10_000` | The most levels that a `:step` may give, which has to be at least 1. More are refused as `:too_many_levels(step, max_levels, low, high)`, where the last two are the ends of the range to be covered, so a stray reading shows up as one of them. `:at_most` and a list take no notice of it. |
| `max_edge` | `none` | Drops each triangle that has a longer side. It has to be finite and above 0, or it's refused as `:bad_max_edge(length)`. |
| `boundary` | `none` | A ring of `Point`s. Drops each triangle that has any area outside it. |
| `holes` | `[]` | A list of rings. Drops each triangle that shares any area with one. They may overlap, and reach beyond the boundary. |

The result has `contours` (each a `level` and its `lines`), `used`, `skipped`, the `declared_range`, the `sites` and `triangles` that the lines were drawn over, and the sites that trimming `cut_off`. A line has `points` and `is_closed`. Higher readings are on its left, and a closed one ends by repeating its first point. Unless you trim the map, lines reach to the points' convex hull, where long, thin triangles can bend them or carry them along the border, as on a grid that's turned from the axes.

- **Fields.** A reading or a coordinate can be a float, an integer or a Decimal, refined, distinct or optional. The record's other fields can be anything. A `data` record needs nothing more, unless a field is skipped or secret. Those, and a record with private fields, need a line that's shown below.
- **Absence.** A record is skipped if its reading or a coordinate is none or NaN. Otherwise an infinite one is refused. A code such as -999 counts as a reading, so change it to none first, as shown below. In a coordinate it counts as a place, and lines run out toward it. That isn't refused even if the coordinate's type has an `or`, since only the reading's conditions are looked at.
- **The declared range** is made of the plain bounds, such as `0.0 <= it <= 14.0`, on the field's type and on that field in the record's own `where`, and the limits of an integer type such as u8. Any other condition, such as `it.abs() <= 90.0`, is *unclear*, and isn't part of it. `:declared` is refused if the field's type has an unclear condition, if one in the record's `where` names the field, or if the range lacks an end. So write `where moisture <= 100, depth <= 30` with a comma and not `and`, and put an optional field's bounds on the type inside it. A `claim` below a record usually can't be seen at all, so put a limit in a `where`.
- **Being finite.** A condition that's just `it.is_finite()`, or just `ph.is_finite()` for the field ph in the record's `where`, counts as if it weren't there, for every spacing and span. That's the only one that does. A longer condition with it inside, such as `it.is_finite() and it >= 0.0`, is unclear, so write those two with a comma.
- **A gap.** If an unclear condition has the word `or`, as `it == -999.0 or 0.0 <= it <= 14.0` does, `:measured` and a list are refused too, whatever the readings are. A gap that's written some other way, such as `it is -999 | 0..=14` or in a function that the condition calls, isn't seen, and `:measured` or a list may put levels in it.

A million points take 2 to 7 seconds and up to 700 MB.

## Private, skipped and secret fields
Stet only lets a package read such a record if the type's own module says so.

```stet
import json { Json }
import survey/contours

// A record that's declared with `type` has private fields.
pub type Core { x: F64, y: F64, ph: F64 }
pub Core is contours.Field { may read }

// The same line does for a record with a field that a format skips.
pub data Sample { x: F64, y: F64, ph: F64, note: Text = "" }
Sample is Json { skip note }
pub Sample is contours.Field { may read }

// Each secret has to be skipped, and Stet only accepts that with `has_secret = true`.
pub data Signed { x: F64, y: F64, ph: F64, key: secret [u8; 2] }
pub Signed is contours.Field { may read; skip key; has_secret = true }
```

Any module that can use the type can then draw it, with its limits, so long as the distinct and Decimal types in its fields are `pub` too. The line needs its `pub` for that, if the record has private fields. Naming a field that the line skips is refused as `:no_such_field`.

## Listing your own levels
Lime goes on below pH 5.8, and iron runs short above 7.3.

```stet
import survey/contours

data Sample { x: F64, y: F64, ph: F64 }

fn main() {
  samples = [
    Sample { x: 0, y: 0, ph: 4.8 },
    Sample { x: 8, y: 0, ph: 6.8 },
    Sample { x: 0, y: 8, ph: 4.8 },
  ]

  for contour in contours.draw(samples, "ph", :levels([5.8, 7.3])).contours {
    lines = contour.lines.map(line => line.points.map(point => (point.x, point.y)))
    Console.print("pH {contour.level}: {lines}")
  }
}
```
```text
pH 5.8: [[(4, 4), (4, 0)]]
pH 7.3: []
```

The map has a contour for each listed number and no other, from the lowest up. A repeat counts once, and -0 counts as 0. A level that no reading reaches is there with no lines, so every survey gets the same legend, even one with no records.

- **A list that can't be used** is refused, whatever the records are. An empty one is `:no_levels`. `:bad_levels(numbers)` holds each number that isn't finite, or is outside the field's declared range, such as 15 for a pH that's declared from 0 to 14.
- **If the field has an unclear condition,** such as `it.abs() <= 90.0`, only the readings show what it can hold. So levels below the lowest site's reading or above the highest, counting sites that are cut off, are refused as `:unclear_levels(levels, condition)`. Write it as `-90.0 <= it <= 90.0` to list any level in that range.

## Trimming to the ground that was surveyed
Here a far station is cut off, and a pond takes one side of a hill.

```stet
import survey/contours { Point }

data Sample { x: F64, y: F64, height: F64 }

fn main() {
  samples = [(0, 0, 0), (8, 0, 0), (8, 8, 0), (0, 8, 0), (4, 4, 10), (40, 4, 100)]
    .map(((x, y, height)) => Sample { x: F64(x), y: F64(y), height: F64(height) })
  pond: List<Point> = [Point { x: 3, y: 1 }, Point { x: 5, y: 1 }, Point { x: 4, y: 2 }]

  map = contours.draw(samples, "height", :step(5), max_edge: 10, holes: [pond])
  Console.print("cut off: {map.cut_off.map(site => map.sites[site].reading)}")
  for line in map.contours[0].lines + map.outline() {
    Console.print("{line.points.map(point => (point.x, point.y))}")
  }
}
```
```text
cut off: [100]
[(6, 2), (6, 6), (2, 6), (2, 2)]
[(0, 8), (0, 0), (4, 4), (8, 0), (8, 8), (0, 8)]
```

Trimming only takes whole triangles away, and a line stops where it meets one that was dropped. Lengths and areas are judged exactly, on the numbers as floats, and touching a ring drops nothing.

- **Choosing `max_edge`.** Start at two or three times the usual distance between neighboring samples, and look at the outline. Raise it if gaps open in ground that you covered, and lower it if lines still run along the edge. On a square grid it has to be more than the diagonal, which is 1.42 times the spacing. With transects, go by the distance between them.
- **Leave a margin between a ring and the samples on it.** A triangle is dropped for the least sliver on the wrong side, and GPS scatter, or just rounding on a slanting fence, puts some of those samples there. So move the boundary outward, and a hole's ring inward, by more than the error in your positions.
- **Rings** may be concave, and run either way round. A point that repeats the one before is ignored, as is a last point that repeats the first. A bad one is refused as `:bad_ring(ring, fault)`. The ring is `:boundary` or `:hole(index)`, counted from 0. The fault is `:not_finite(index)` for one of its points, `:too_few_points` if fewer than three differ, or `:meets_itself(from, to)` for a side on which it crosses, touches or runs back along itself.
- **A line that runs exactly along a side,** whose two corners read the level, goes or stays with the lower triangle beside it. A reading on a level counts as above it, so the line belongs to that triangle, and keeping the higher one makes no difference.
- **`cut_off`** has the positions in `sites`, in rising order, of those that had triangles and lost them all. They still count as `used`, but `:measured` levels leave their readings out.
- **`map.outline()`** gives closed polylines around any map's triangles, with the drawn ground on their left, so they run clockwise around a gap. Pieces that meet only at corners have separate ones. It's worked out on each call.

With a 5,000-point fence and 50 ponds, 200,000 points and their outline take about a second. A walked fence's length hardly matters, since a triangle is only compared with the sides whose upright rectangles reach it. But a ring with many long, slanting sides is slow: 200 that each span the whole survey take 4 seconds, and 5,000 take over a minute.

Holes take about as long at any angle. With 10,000 small ones or 500 fairly straight ditches, 200,000 points take under a second. Long holes that bend around one another are slower, such as 200 nested V shapes, which take 3 seconds.

## Turning a code into none
Copy the records into a type whose reading is optional, and has no `or`.

```stet
import survey/contours

type Ph = F64 where 0.0 <= it <= 14.0
data Logged { x: F64, y: F64, ph: F64 where it == -999.0 or 0.0 <= it <= 14.0 }
data Sample { x: F64, y: F64, ph: Ph? }

fn without_code(record: Logged) -> Sample {
  Sample { x: record.x, y: record.y, ph: if record.ph == -999.0 { none } else { Ph(record.ph) } }
}

fn main() {
  logged = [
    Logged { x: 0, y: 0, ph: 5 },
    Logged { x: 8, y: 0, ph: 7 },
    Logged { x: 0, y: 8, ph: 5 },
    Logged { x: 8, y: 8, ph: -999 },
  ]

  map = contours.draw(logged.map(without_code), "ph", :step(0.5))
  Console.print("{map.skipped} skipped, levels {map.contours.map(contour => contour.level)}")
}
```
```text
1 skipped, levels [5.5, 6, 6.5]
```

## What's proved
The proofs are checked for the sample record types in proved.stet, and yours runs through the same code. They cover trimmed maps too, unless a rule says otherwise. Three gaps apply throughout:
- **Reading your type is only tested,** apart from the samples at the end of this section. That means taking the right numbers from a record, finding its limits, and noticing an unclear condition. So a level is proved to be inside the range that was found, but that this is your type's range is only tested.
- **Making the triangles is only tested.** The rules for lines and the outline hold on whichever triangles the map has, even if it has none.
- **That you get a map is mostly only tested.** The proofs don't show that `draw` or `outline` never panics or always returns. They'd also allow a count or a step to give no levels.

### Levels
- **Each level is inside the map's `declared_range`.**
- **The levels are strictly increasing.** For a count or a step, that's checked as each is made, and a step that's too fine for floats is refused.
- **There are no more levels than you allow,** by `:at_most`, or by `max_levels` with a step.
- **Over `:measured`, each level of a count or a step is strictly between two readings,** at sites that aren't cut off. It may still be a number that your type rules out, if that gap is written without an `or`.
- **A list gives just its levels, each once,** with 0 for -0. One that's empty, or has a number that isn't finite, never gives a map. If the field is found to have an unclear condition, no listed level is drawn beyond the readings.

### Records and lines
- **The points used plus the points skipped equal the number of records.** Those used are the ones whose three numbers are present.
- **There's one site for each place where the reading was taken, and no other.** A lone reading is kept exactly. That a mean is between the lowest and highest readings at its place is checked on every call.
- **Each vertex is where a triangle's edge reaches the level.** One end of the edge is below the level, and the other is at or above it. The vertex is within 0.000001 of the interpolated place in x and in y, if coordinates are within ±1e8 and readings within ±1e50. Larger numbers, and edges shorter than that tolerance, are only tested.
- **No line is left out or broken.** Every triangle that a level crosses has its piece in one of that level's lines, unless the piece has no length, and lines are made of nothing else. Each line closes, or starts and ends on the outline. This relies on no two triangles lying on the same side of an edge that a level crosses, which is checked on every call, and would panic.
- **A level's lines depend only on that level and the map's sites and triangles.**
- **The outline has each side with a triangle on one side only, once, and nothing else.** Each polyline follows its triangles' sides in their own direction, closes, and otherwise repeats no site. That pieces which meet at corners have separate ones is only tested.

### Comparing two calls
These are proved for one sample type, with the same records in both calls.
- **A level has the same lines, whichever spacing and span gave it,** if the trimming is the same.
- **Trimming only takes triangles away.** The trimmed map has the same `sites`, `used` and `skipped`, and no new triangle. `cut_off` is just the sites that lost all of theirs, in rising order. If no triangle is dropped, the maps are identical.
- **`max_edge` drops each triangle with a side that's measured as longer,** and with no rings, it drops no other. A bad `max_edge` is always refused. Measuring a side is only tested, as is all that a boundary or a hole drops, and which rings are refused.
- **A step is only refused for too many levels if it has them.** Any map that it gives with another `max_levels` has more than the first allowed.

### Reading the sample types
- **The right numbers are read** for an untrimmed map of an optional float pH, over a float x and an Int y.
- **No level is beyond a whole-number limit,** for untrimmed maps of an optional percentage, and of a u8 that its record bounds. For a float limit, such as a pH of 0 to 14, that's proved for a count or a step over `:measured`, but only tested for a list or over `:declared`. Decimal limits are only tested.
- **A limit in an unclear condition is still kept,** for two samples that are drawn untrimmed over `:declared`. A count or a step is refused, and so is a list that goes past the limit.
- **A reading that only has to be finite takes any list** that isn't empty and is all finite, for one untrimmed sample with the condition in the field's type, and one with it in the record's `where`. That it makes no other difference is only tested (tests/finite.tests).
- **A reading with an `or` is never drawn,** for one sample with it in the field's type, and one with it in the record's `where`. Other places for an `or`, and which condition is named, are only tested (tests/gaps.tests).
- **A sound call isn't refused,** for the percentage, with finite coordinates, no rings and any good `max_edge`, even one that cuts off every site. `:at_most` one or more is always drawn. A list is drawn just when it isn't empty and all its numbers are from 0 to 100.

## What's only tested
- The levels are all of the round ones described above, by comparison with whole-number arithmetic.
- `over` and `max_levels` make no difference to a list, and each refusal of one names the right numbers (tests/listed.tests). Its lines match contouring each triangle separately (tests/ground.tests).
- A step is drawn with a limit of exactly its number of levels, and refused with one less (tests/limit.tests). The refusal doesn't make the levels, even if there are 10^15 of them.
- A record with private, skipped or secret fields gives the same map or refusal from another module as a plain one does (tests/lent.tests).
- A limit is kept or refused in each of some 20 ways of writing one (tests/declared.tests).
- The same figures give the same map in an F64, an F32 or a Decimal (tests/ties.tests).
- Records at one place give it the float that's nearest to their mean, by comparison with whole-number arithmetic.
- The triangles are a counterclockwise Delaunay triangulation of the sites, with no gaps or overlaps, by brute force, including on grids, circles, lines and extreme coordinates. So it's only tested that their border is the edge of the surveyed area, and that higher readings are on a line's left.
- No piece of a line is drawn twice, by comparing the maps of scattered and crowded surveys with contouring each triangle separately (tests/lines.tests).
- Neither skipped records nor the order of the records affect the lines, and their order doesn't affect the outline.
- A triangle is dropped just when `max_edge`, the boundary or a hole rules it out, by comparison with clipping each ring to each triangle, and the same ones are dropped at extreme scales. A trimmed map has all of its levels, and each piece of their lines once (tests/ground.tests).
- A ring is refused just when comparing every pair of its sides finds a fault (src/ring.tests).
- Each polyline of an outline keeps to one piece of ground, for random choices of triangles (tests/outline.tests).
- Surveys of 100,000 points in five layouts give the lines of a known slope, and one gives them again from a list of 100,000 levels (test/large.stet).
- Surveys of 200,000 points are trimmed by a 5,000-point fence and 50 ponds in under 10 seconds, with no vertex outside the fence or in a pond (test/fenced.stet).
- Surveys of 200,000 points are trimmed by 10,000 small holes, or by 500 ditches, in under 2 seconds at each of several angles. Those and some random layouts take less than three times as long as their records and holes do apart (test/holes.stet).
- Grouping the holes for speed loses none, by comparison with trying each one, including thin, slanting ones at extreme scales (src/holes.tests).
