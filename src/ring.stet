// A ring of points around some ground, such as a fence or a pond's shore.
//
// Every decision here is an exact turn or a comparison of coordinates, so none depends on rounding.
import ./bounds { Bounds, BoundsTree, middle_of }
import ./point { Point, every_side, turns_left }
import ./problem { Problem, RingName }

// Side i runs from point i to the next, and the last point repeats the first. No two sides meet,
// except where one leads on to the next.
pub type Ring { pub readonly points: List<Point>, sides: BoundsTree }

pub fn Ring.of(given: [Point], name: RingName) -> Ring fails Problem {
  if given.find_where(point => not (point.x.is_finite() and point.y.is_finite())) is some(index) {
    fail :bad_ring(name, :not_finite(index))
  }

  var points = copy given
  points.dedup()
  if points.size < 3 or points.all(point => point == points[0] or point == points[1]) {
    fail :bad_ring(name, :too_few_points)
  }

  if points.last() != points[0] { points.push(points[0]) }
  sides = List.filled_by(points.size - 1, side => Bounds.between(points[side], points[side + 1]))
  ring = Ring { points, sides: BoundsTree.of(sides) }
  for side in 0..ring.side_count() {
    if ring.is_met(side) {
      fail :bad_ring(name, :meets_itself(ring.points[side], ring.points[side + 1]))
    }
  }

  ring
}

fn Ring.side_count(self) -> Size { @points.size - 1 }

pub fn Ring.bounds(self) -> Bounds { @sides.run(0, @side_count()) }

// Whether another side crosses this one or starts on it, apart from the next. A ring that touches
// or runs back along itself has a side that starts on another.
fn Ring.is_met(self, side: Size) -> Bool {
  (a, b) = (@points[side], @points[side + 1])
  around = Bounds.between(a, b)
  @sides.any(
    bounds => bounds.meets(around),
    other => {
      if other == side or other == (side + 1) % @side_count() { return false }
      (c, d) = (@points[other], @points[other + 1])

      // The side that leads to this one can't cross it, and is slow to judge exactly.
      is_on_side(c, a, b) or (d != a and separates(a, b, [c, d]) and separates(c, d, [a, b]))
    },
  )
}

// Where a triangle's area is. One that's inside or outside may still touch the ring.
pub type Placing = inside | outside | across

// The corners have to run counterclockwise. `around` is their bounds.
pub fn Ring.placing(self, corners: [Point; 3], around: Bounds) -> Placing {
  // A sound ring has its inside along one side of it and its outside along the other, everywhere.
  is_entered = @sides.any(
    bounds => bounds.meets(around) and bounds.may_enter(corners),
    side => enters(@points[side], @points[side + 1], corners),
  )

  if is_entered { return :across }
  if @crosses_ray_oddly(0, @side_count(), lowest_first(corners)) { :inside } else { :outside }
}

// Whether the side passes through the triangle's interior. If it doesn't, a line parts the two, and
// either the side itself or one of the triangle's lies along such a line.
fn enters(from: Point, to: Point, corners: [Point; 3]) -> Bool {
  separates(from, to, corners)
    and every_side(corners, (a, b) => turns_left(a, b, from) or turns_left(a, b, to))
}

fn lowest_first(corners: [Point; 3]) -> [Point; 3] {
  [a, b, c] = corners
  if a.y <= b.y and a.y <= c.y { [a, b, c] } else if b.y <= c.y { [b, c, a] } else { [c, a, b] }
}

// Whether the sides in first..stop cross a ray an odd number of times. The ray runs to the right
// from inside the triangle, where no float may lie. So it starts at an imagined point, a tiny step
// from the first and lowest corner toward the second, and a far tinier one toward the third.
fn Ring.crosses_ray_oddly(self, first: Size, stop: Size, corners: [Point; 3]) -> Bool {
  decreases stop - first

  // A run that stays clear of the ray's start counts the same as a straight side between its ends.
  if stop - first < 2 or not @sides.run(first, stop).has(corners[0]) {
    return crosses_ray(@points[first], @points[stop], corners)
  }

  middle = middle_of(first, stop)
  @crosses_ray_oddly(first, middle, corners) != @crosses_ray_oddly(middle, stop, corners)
}

fn crosses_ray(from: Point, to: Point, corners: [Point; 3]) -> Bool {
  (low, high) = if from.y <= to.y { (from, to) } else { (to, from) }
  if not (low.y <= corners[0].y < high.y) { return false }

  // The ray starts on the same side of the line as the first corner that isn't on it.
  for corner in corners {
    if turns_left(low, high, corner) { return true }
    if turns_left(high, low, corner) { return false }
  }

  panic("a triangle's corners aren't on one line")
}

fn is_on_side(point: Point, from: Point, to: Point) -> Bool {
  Bounds.between(from, to).has(point)
    and not turns_left(from, to, point)
    and not turns_left(to, from, point)
}

// Whether the line through `from` and `to` has some of the points strictly on each side of it.
fn separates(from: Point, to: Point, points: [Point]) -> Bool {
  points.any(point => turns_left(from, to, point))
    and points.any(point => turns_left(to, from, point))
}
