# contours
A Stet package that draws contour lines for any numeric field of records that were sampled at scattered points. You name the reading. It skips and counts the records that lack it, triangulates the rest, chooses round levels inside the range that your type declares, and returns each level's lines as polylines.

Add it to your program with `stet add PATH/TO/THIS/FOLDER survey/contours`.

```stet
import survey/contours

type Ph = F64 where 0.0 <= it <= 14.0
data Sample { label: Text, x: F64, y: F64, ph: Ph? }

fn main() {
  samples = [
    Sample { label: "gate", x: 0, y: 0, ph: 5.0 },
    Sample { label: "barn", x: 8, y: 0, ph: 7.0 },
    Sample { label: "pond", x: 0, y: 8, ph: 5.0 },
    Sample { label: "wood", x: 8, y: 8, ph: none },
  ]

  map = contours.draw(samples, "ph", :step(0.5))
  Console.print("{map.used} used, {map.skipped} skipped")
  for contour in map.contours {
    for line in contour.lines {
      Console.print("pH {contour.level}: {line.points.map(point => (point.x, point.y))}")
    }
  }
}
```
```text
3 used, 1 skipped
pH 5.5: [(2, 6), (2, 0)]
pH 6: [(4, 4), (4, 0)]
pH 6.5: [(6, 2), (6, 0)]
```

demo/main.stet reads a soil survey from CSV and prints a picture of it:

    stet build demo/main.stet -o tmp/demo && tmp/demo moisture > tmp/moisture.svg

## Calling it
`draw(records, reading)` takes these as well, and fails with a `Problem` that says what was wrong.

| Argument | Default | Meaning |
|-|-|-|
| `spacing` | `:at_most(10)` | `:at_most(n)` uses the finest step of 1, 2, 2.5 or 5 times a power of ten that gives no more than n levels. `:step(s)` uses every multiple of s, however many there are, so use a count for data that may have wild outliers. |
| `over` | `:measured` | `:measured` keeps the levels strictly between the lowest and highest readings on the map. `:declared` spreads them over the whole declared range, so that different surveys share their levels. |
| `x`, `y` | `"x"`, `"y"` | The fields that hold the coordinates, which should be on a plane and in one unit. |

The result has `contours` (each a `level` and its `lines`), `used`, `skipped`, the `declared_range`, and the `sites` and `triangles` that the lines were drawn over. A line has `points` and `is_closed`. Higher readings are on its left, and a closed one ends by repeating its first point. Lines reach to the points' convex hull, where long, thin triangles can bend them.

- **Fields.** A reading or a coordinate can be a float, an integer or a Decimal, refined, distinct or optional. The record's other fields can be anything. A `data` record needs nothing more. One that's declared with `type` has private fields, so it has to say `Sample is contours.Field { may read }`.
- **Absence.** A record is skipped if its reading or a coordinate is none or NaN. Otherwise an infinite one is refused.
- **The declared range** is made of the plain bounds, such as `0.0 <= it <= 14.0`, on the field's type and on that field in the record's own `where`, and the limits of an integer type such as u8. Other conditions, such as `it.abs() <= 90.0`, aren't part of it. `:declared` is refused if the field's type has one of those, if one in the record's `where` names the field, or if the range lacks an end. So write `where moisture <= 100, depth <= 30` with a comma and not `and`, and put an optional field's bounds on the type inside it. A `claim` below a record usually can't be seen at all, so put a limit in a `where`.

A million points take 2 to 7 seconds and about 500 MB.

## What's proved
For every map that `draw` returns:
- Every level is inside the map's `declared_range`. Reading that range from your type is only tested.
- The levels are strictly increasing, and there are no more than `:at_most` allows. That neighboring levels differ is checked as each is made, and a step that's too fine for floats is refused.
- The points used plus the points skipped equal the number of records. The count of those used is the count of those whose three numbers are present. Reading the numbers from your records is only tested.
- Each vertex belongs to an edge of one of the map's triangles, with one corner below the level and the other at or above it. It's within 0.000001 of that edge in x and in y, if coordinates are within ±1e8 and readings within ±1e50. For larger numbers, it's only tested to stay between the edge's ends.

The proofs are checked for the record type in proved.stet. They don't show that `draw` always returns, or that it returns any levels or lines.

## What's only tested
- The levels are the round ones described above, by comparison with whole-number arithmetic.
- The sites are the places of the records that were used, and records at one place give it their mean.
- The triangles are a Delaunay triangulation with no gaps or overlaps, by brute force, including on grids, circles, lines and extreme coordinates.
- Each vertex is at the right place along its edge, and no line is left out or broken, by comparison with contouring each triangle separately.
- Neither skipped records nor the order of the records affect the lines.
- Surveys of 100,000 points in five layouts give the lines of a known slope (test/large.stet).
