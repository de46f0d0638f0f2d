import random
import ./point { turns_left }

fn some_offset(edit rng: random.Rng, reach: Int) -> Point {
  Point { x: F64(rng.below(2 * reach + 1) - reach), y: F64(rng.below(2 * reach + 1) - reach) }
}

// Returns counterclockwise corners, or none if they're on one line.
fn triangle(a: Point, b: Point, c: Point) -> [Point; 3]? {
  if turns_left(a, b, c) { [a, b, c] } else if turns_left(a, c, b) { [a, c, b] } else { none }
}

// Many of these are long and thin, and run nearly the same way.
fn some_shapes(edit rng: random.Rng, count: Int) -> List<[Point; 3]> {
  var shapes = List<[Point; 3]>()
  usual = some_offset(edit rng, 30)
  while shapes.size < count {
    start = some_offset(edit rng, 30)
    line = if rng.below(2) == 0 { usual } else { some_offset(edit rng, rng.below(30)) }
    if triangle(start, start + line, start + some_offset(edit rng, 2)) is some(shape) {
      shapes.push(shape)
    }
  }

  shapes
}

fn moved(point: Point, offset: F64, power: Int) -> Point {
  Point { x: (point.x + offset).ldexp(power), y: (point.y - offset).ldexp(power) }
}

type Few = Int where 0 <= it <= 12

// The moves are exact. They make rounding as large as a hole is thick, or make products underflow,
// or make lengths overflow.
test "the groups find a hole just when trying each one does, at any scale" (seed: Int, count: Few) {
  var rng = random.new(seed)
  (offset, power) = each((0.0, 0), (8e15, 0), (0.0, -1073), (0.0, -540), (0.0, 1018))
  shapes = some_shapes(edit rng, count + 20).map(([a, b, c]) => {
    [moved(a, offset, power), moved(b, offset, power), moved(c, offset, power)]
  })

  rings = shapes[..count].map(shape => Ring.of(shape, :boundary))
  holes = Holes.of(rings)
  for corners in shapes {
    around = Bounds.of_all(corners, Bounds.of)
    expect holes.share_area_with(corners, around)
      == rings.any(ring => ring.placing(corners, around) is not :outside)
  }
}
