# contours
This Stet package draws contour lines from measurements that were taken at scattered points, as in a soil survey or a network of rain gauges. You give it your own records and name a numeric field. It skips and counts the records that lack that reading, joins the rest into triangles, and chooses round levels inside the range that your type declares. It returns each level's lines as polylines, ready to plot.

## Drawing a map
Add the package to your program with `stet add PATH/TO/THIS/FOLDER survey/contours`. This program draws a line at every half unit of pH.

```stet
import survey/contours

type Ph = F64 where 0.0 <= it <= 14.0
data Sample { label: Text, x: F64, y: F64, ph: Ph? }

fn main() {
  samples = [
    Sample { label: "gate", x: 0, y: 0, ph: 5.0 },
    Sample { label: "barn", x: 8, y: 0, ph: 7.0 },
    Sample { label: "pond", x: 0, y: 8, ph: 5.0 },
    Sample { label: "wood", x: 8, y: 8, ph: none },
  ]

  map = contours.draw(samples, "ph", :step(0.5))
  Console.print("{map.used} used, {map.skipped} skipped")
  for contour in map.contours {
    for line in contour.lines {
      Console.print("pH {contour.level}: {line.points.map(point => (point.x, point.y))}")
    }
  }
}
```
```text
3 used, 1 skipped
pH 5.5: [(2, 6), (2, 0)]
pH 6: [(4, 4), (4, 0)]
pH 6.5: [(6, 2), (6, 0)]
```

A reading or a coordinate can be a float, an integer or a Decimal, and may be refined, distinct or optional. The record's other fields can be anything. A record is skipped if its reading or a coordinate is none or NaN, and otherwise an infinite one is refused. Records at one place are all used, and give it their mean. A code such as -999 counts as a reading, so [turn it into none](#turning-a-code-into-none) first. A record with private, skipped or secret fields needs [one more line](#private-skipped-and-secret-fields).

The map has `contours`, each with a `level` and its `lines`. A line has `points` and `is_closed`. Higher readings are on its left, a reading on the level counts as above it, and a closed line ends by repeating its first point. The map also has the counts `used` and `skipped`, the reading's `declared_range`, and the `sites` and `triangles` that the lines were drawn over.

`draw(records, reading)` takes these arguments as well. If it refuses a call, it fails with a `Problem` that says what was wrong.

| Argument | Default | Meaning |
|-|-|-|
| `spacing` | `:at_most(10)` | `:at_most(n)` uses the finest step of 1, 2, 2.5 or 5 times a power of ten that gives no more than n levels. `:step(s)` uses every multiple of s. `:levels(list)` uses [your own list](#listing-your-own-levels). |
| `over` | `:measured` | `:measured` keeps the levels strictly between the lowest and highest readings. `:declared` spreads them over the whole declared range, which needs both ends, so that different surveys share their levels. A list takes no notice of it. |
| `x`, `y` | `"x"`, `"y"` | These name the coordinates, which should be on a plane and in one unit. |
| `max_levels` | `10_000` | This is the most levels that a `:step` may give, and has to be at least 1. More are refused as `:too_many_levels(step, max_levels, low, high)`, where a stray reading shows up as one of the range's ends. A count or a list takes no notice of it. |
| `max_edge`, `boundary`, `holes` | `none`, `none`, `[]` | These [trim the map](#trimming-to-the-ground-that-was-surveyed). |

For a whole program, see demo/main.stet, which reads a soil survey from CSV and prints a picture of it:

    stet build demo/main.stet -o tmp/demo && tmp/demo moisture > tmp/moisture.svg

## Listing your own levels
Lime goes on below pH 5.8, and iron runs short above 7.3, so this map has just those two levels.

```stet
import survey/contours

data Sample { x: F64, y: F64, ph: F64 }

fn main() {
  samples = [
    Sample { x: 0, y: 0, ph: 4.8 },
    Sample { x: 8, y: 0, ph: 6.8 },
    Sample { x: 0, y: 8, ph: 4.8 },
  ]

  for contour in contours.draw(samples, "ph", :levels([5.8, 7.3])).contours {
    lines = contour.lines.map(line => line.points.map(point => (point.x, point.y)))
    Console.print("pH {contour.level}: {lines}")
  }
}
```
```text
pH 5.8: [[(4, 4), (4, 0)]]
pH 7.3: []
```

The levels come back from the lowest up. A repeat counts once, and -0 counts as 0. A level that no reading reaches is there with no lines, so every survey gets the same legend, even one with no records.

An empty list is refused as `:no_levels`. Numbers that aren't finite, or are outside the declared range, are refused as `:bad_levels(numbers)`.

## Trimming to the ground that was surveyed
Lines reach to the points' convex hull, where long, thin triangles can bend them or carry them along the border, as on a grid that's turned from the axes. Three arguments drop the triangles that you don't want, and a line stops where it meets one that was dropped.

- `max_edge` drops each triangle that has a longer side.
- `boundary` is a ring of `Point`s, and drops each triangle that has any area outside it.
- `holes` is a list of rings, and drops each triangle that shares any area with one. Holes may overlap, and reach beyond the boundary.

Here a far station is cut off, and a pond takes one side of a hill.

```stet
import survey/contours { Point }

data Sample { x: F64, y: F64, height: F64 }

fn main() {
  samples = [(0, 0, 0), (8, 0, 0), (8, 8, 0), (0, 8, 0), (4, 4, 10), (40, 4, 100)]
    .map(((x, y, height)) => Sample { x: F64(x), y: F64(y), height: F64(height) })
  pond: List<Point> = [Point { x: 3, y: 1 }, Point { x: 5, y: 1 }, Point { x: 4, y: 2 }]

  map = contours.draw(samples, "height", :step(5), max_edge: 10, holes: [pond])
  Console.print("cut off: {map.cut_off.map(site => map.sites[site].reading)}")
  for line in map.contours[0].lines + map.outline() {
    Console.print("{line.points.map(point => (point.x, point.y))}")
  }
}
```
```text
cut off: [100]
[(6, 2), (6, 6), (2, 6), (2, 2)]
[(0, 8), (0, 0), (4, 4), (8, 0), (8, 8), (0, 8)]
```

- **`cut_off`** has the positions in `sites`, in rising order, of those that had triangles and lost them all. They still count as `used`, but `:measured` levels leave their readings out.
- **`map.outline()`** gives closed polylines around any map's triangles, with the drawn ground on their left, so they run clockwise around a gap. Pieces that meet only at corners have separate ones. It's worked out on each call.
- **To choose `max_edge`,** start at two or three times the usual distance between neighboring samples, or between transects, and look at the outline. Raise it if gaps open in ground that you covered, and lower it if lines still run along the edge. On a square grid it has to be more than the diagonal, which is 1.42 times the spacing. One that isn't finite and above 0 is refused as `:bad_max_edge(length)`.
- **Leave a margin between a ring and the samples on it.** Lengths and areas are judged exactly on the floats, so touching a ring drops nothing, but the least sliver on the wrong side drops a triangle. Move the boundary outward, and a hole's ring inward, by more than the error in your positions.
- **A ring** may be concave, and run either way round. A point that repeats the one before is ignored, as is a last point that repeats the first. A bad ring is refused as `:bad_ring(ring, fault)`, where the ring is `:boundary` or `:hole(index)`, counted from 0. The fault is `:not_finite(index)` for one of its points, `:too_few_points` if fewer than three differ, or `:meets_itself(from, to)` for a side on which it crosses, touches or runs back along itself.
- **A line that runs exactly along a side,** whose two corners read the level, goes or stays with the lower triangle beside it.

## Turning a code into none
If your records mark a missing reading with a code, copy them into a type whose reading is optional, and has no `or` in its condition.

```stet
import survey/contours

type Ph = F64 where 0.0 <= it <= 14.0
data Logged { x: F64, y: F64, ph: F64 where it == -999.0 or 0.0 <= it <= 14.0 }
data Sample { x: F64, y: F64, ph: Ph? }

fn without_code(record: Logged) -> Sample {
  Sample { x: record.x, y: record.y, ph: if record.ph == -999.0 { none } else { Ph(record.ph) } }
}

fn main() {
  logged = [
    Logged { x: 0, y: 0, ph: 5 },
    Logged { x: 8, y: 0, ph: 7 },
    Logged { x: 0, y: 8, ph: 5 },
    Logged { x: 8, y: 8, ph: -999 },
  ]

  map = contours.draw(logged.map(without_code), "ph", :step(0.5))
  Console.print("{map.skipped} skipped, levels {map.contours.map(contour => contour.level)}")
}
```
```text
1 skipped, levels [5.5, 6, 6.5]
```

Do the same for a code in a coordinate. Otherwise it counts as a place, and lines run out toward it. That isn't refused even if the coordinate's type has an `or`, since only the reading's conditions are looked at.

## Conditions on a reading
The declared range is made of the plain bounds, such as `0.0 <= it <= 14.0`, on the field's type and on that field in the record's own `where`, and the limits of an integer type such as u8. A condition that's just `it.is_finite()`, or just `ph.is_finite()` in the record's `where`, counts as if it weren't there. A `claim` below a record usually can't be seen at all, so put a limit in a `where`.

Any other condition is *unclear*, if it's on the field's type, or is in the record's `where` and names the field. An example is `it.abs() <= 90.0`. The package can't tell what such a condition allows, so it keeps to what the readings show:
- A count or a step over `:declared` is refused as `:unclear_range(condition)`.
- Listed levels below the lowest site's reading or above the highest, counting sites that are cut off, are refused as `:unclear_levels(levels, condition)`.
- If the condition has the word `or`, as `it == -999.0 or 0.0 <= it <= 14.0` does, every spacing and span is refused as `:unclear_range(condition)`, since a level might fall in a gap. A gap that's written some other way, such as `it is -999 | 0..=14` or in a function that the condition calls, isn't seen, and `:measured` or a list may put levels in it.

To keep a condition clear, write it as bounds, such as `-90.0 <= it <= 90.0`, and put an optional field's bounds on the type inside it. Join conditions with a comma and not `and`, as in `moisture <= 100, depth <= 30` or `it.is_finite(), it >= 0.0`.

## Private, skipped and secret fields
Stet only lets a package read such a record if the type's own module says so. Any other `data` record needs nothing.

```stet
import json { Json }
import survey/contours

// A record that's declared with `type` has private fields.
pub type Core { x: F64, y: F64, ph: F64 }
pub Core is contours.Field { may read }

// The same line does for a record with a field that a format skips.
pub data Sample { x: F64, y: F64, ph: F64, note: Text = "" }
Sample is Json { skip note }
pub Sample is contours.Field { may read }

// Each secret has to be skipped, and Stet only accepts that with `has_secret = true`.
pub data Signed { x: F64, y: F64, ph: F64, key: secret [u8; 2] }
pub Signed is contours.Field { may read; skip key; has_secret = true }
```

Any module that can use the type can then draw it, with its limits, so long as the distinct and Decimal types in its fields are `pub` too. The line needs its `pub` for that, if the record has private fields. Naming a field that the line skips is refused as `:no_such_field`.

## How long it takes
A million points take 2 to 7 seconds and up to 700 MB. Trimming 200,000 points takes about a second or less, whether by a 5,000-point fence and 50 ponds, by 10,000 small holes, or by 500 fairly straight ditches at any angle. A walked fence's length hardly matters.

Two kinds of ring are slow. With those 200,000 points, 200 slanting sides that each span the whole survey take 4 seconds, and 5,000 take over a minute. Long holes that bend around one another, such as 200 nested V shapes, take 3 seconds.

## What's proved
The proofs are checked for the sample record types in proved.stet, and yours runs through the same code. They leave three gaps:
- **Reading your type is only tested.** A level is proved to be inside the range that was found, but finding that range, its unclear conditions and a record's numbers is only proved for the samples below.
- **Making the triangles is only tested.** The rules hold on whichever triangles the map has.
- **That you get a map is mostly only tested.** The proofs don't rule out a panic or a call that never returns, and would allow a count or a step to give no levels.

**Every map** keeps these rules, trimmed or not. Their claims are on `draw` in contours.stet, apart from the outline's, which are on `trace` in src/outline.stet.
- Every record is either used or skipped, and each place with the reading has one site. That a mean is between its readings is checked on every call.
- Each level is inside `declared_range`. Over `:measured`, a count's or a step's levels are strictly between two readings that aren't cut off.
- The levels are strictly increasing, which for a count or a step is checked on every call.
- Each vertex is within 0.000001, in x and in y, of where a triangle's edge reaches the level, if coordinates are within ±1e8 and readings within ±1e50.
- No line is left out or broken. This relies on a check, in every call, that no two triangles lie on the same side of a crossed edge.
- A level's lines don't depend on the other levels.
- There are no more levels than `:at_most` allows, or than `max_levels` with a step.
- A list gives just its levels, and none beyond the readings if a condition is unclear.
- A bad `max_edge` or list never gives a map.
- The outline has each side with a triangle on one side only, once, and nothing else.

**The rest** are in proved.stet, each for one or two sample types.

| Rule | Claim |
|-|-|
| A level has the same lines, whichever spacing and span gave it. | `spacing_leaves_lines_alone` |
| Trimming only takes triangles away, and `cut_off` is the sites that lost all of theirs. | `trimming_only_drops_triangles` |
| With no rings, `max_edge` drops just the triangles with a side that's measured as longer. | `max_edge_drops_long_sides` |
| A step is only refused for too many levels if it has them. | `too_many_is_true` |
| An untrimmed map uses the right numbers from each record. | `draw_ph` |
| An untrimmed map has no level beyond a whole-number limit. | `draw_sand`, `draw_depth` |
| A sound call with a count or a list, and no rings, isn't refused. | `draw_sand` |
| An untrimmed map over `:declared` keeps a limit in an unclear condition. | `draw_joined`, `draw_if_present` |
| An untrimmed reading that only has to be finite takes any sound list. | `draw_lead`, `draw_zinc` |
| A reading with an `or` is never drawn. | `draw_logged`, `draw_filed` |

## What's only tested
Everything else is only tested, often against a slow model. That includes:
- The levels are all of the round ones, and keep to float and Decimal limits.
- Records at one place give it their mean, and neither skipped records nor the records' order affect the lines.
- The triangles are a Delaunay triangulation with no gaps or overlaps, higher readings are on a line's left, and no piece of a line is drawn twice.
- Vertices are in place for larger numbers, and on edges shorter than the tolerance above.
- A side's length is judged exactly, a boundary or a hole drops the right triangles, and just the bad rings are refused.
- Each polyline of an outline keeps to one piece of ground.
- Refusals come in the right order, with the right messages.
- Records with private, skipped or secret fields give the same maps as plain ones.
- Large surveys are drawn correctly, and trimmed quickly, which the scripts in test/ check.
