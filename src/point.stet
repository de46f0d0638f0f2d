// Points in the plane, and the tests on them that a triangulation is built from and trimmed by.
//
// The tests are exact, since one wrong answer can leave triangles overlapping, and a survey on a
// grid is full of points that are on one line or one circle. Each trusts floats when the result is
// larger than its rounding error could be, and otherwise works it out in whole numbers.
import big { Integer }

pub data Point { x: F64, y: F64 }
pub Point is vector

// Rounding changes a determinant by less than this share of the sum of its terms' sizes. Shewchuk's
// "Adaptive Precision Floating-Point Arithmetic" derives 3.4e-16 and 1.2e-15 for a turn and a
// circle. A distance rounds no more than a turn does.
const rounding_error = 2e-15

// This is added to each size in an error bound, to cover products that underflow. Those that
// overflow make the bound infinite or NaN, so that no result passes it.
const underflow_margin = 1e-140

// Whether going from a to b to c turns left. It doesn't if they're on one line.
pub fn turns_left(a: Point, b: Point, c: Point) -> Bool {
  u = b - a
  v = c - a
  determinant = cross(u, v)
  if determinant.abs() > rounding_error * cross_size(u, v) { return determinant > 0.0 }

  [whole_a, whole_b, whole_c] = scale_to_whole([a, b, c]) else panic("three points were scaled")
  whole_b.minus(whole_a).cross(whole_c.minus(whole_a)).sign() > 0
}

// Whether each side of a triangle passes a test, which is given the ends in the corners' order.
pub fn every_side(corners: [Point; 3], holds: fn(Point, Point) -> Bool) -> Bool {
  [a, b, c] = corners
  holds(a, b) and holds(b, c) and holds(c, a)
}

// Whether the point is strictly inside the circle through a, b and c, which have to turn left.
pub fn is_in_circle(a: Point, b: Point, c: Point, point: Point) -> Bool {
  u = a - point
  v = b - point
  w = c - point
  determinant = square(u) * cross(v, w) + square(v) * cross(w, u) + square(w) * cross(u, v)
  size = square_size(u) * cross_size(v, w)
    + square_size(v) * cross_size(w, u)
    + square_size(w) * cross_size(u, v)

  if determinant.abs() > rounding_error * size { return determinant > 0.0 }
  is_exactly_in_circle(a, b, c, point)
}

fn is_exactly_in_circle(a: Point, b: Point, c: Point, point: Point) -> Bool {
  whole = scale_to_whole([a, b, c, point])
  u = whole[0].minus(whole[3])
  v = whole[1].minus(whole[3])
  w = whole[2].minus(whole[3])
  u.square().mul(v.cross(w)).add(v.square().mul(w.cross(u))).add(w.square().mul(u.cross(v))).sign()
    > 0
}

// Whether the distance from a to b is more than the length, which can't be negative.
pub fn is_farther_than(a: Point, b: Point, length: F64) -> Bool {
  u = b - a
  limit = Point { x: length, y: 0 }
  excess = square(u) - square(limit)
  if excess.abs() > rounding_error * (square_size(u) + square(limit)) { return excess > 0.0 }

  whole = scale_to_whole([a, b, limit])
  whole[1].minus(whole[0]).square().compare(whole[2].square()) > 0
}

// Returns two numbers that the exact cross product is between, unless it overflows.
pub fn cross_range(u: Point, v: Point) -> (F64, F64) {
  error = rounding_error * cross_size(u, v)
  (cross(u, v) - error, cross(u, v) + error)
}

fn cross(u: Point, v: Point) -> F64 { u.x * v.y - u.y * v.x }
fn square(u: Point) -> F64 { u.x * u.x + u.y * u.y }

fn cross_size(u: Point, v: Point) -> F64 {
  (u.x * v.y).abs() + (u.y * v.x).abs() + underflow_margin
}

fn square_size(u: Point) -> F64 { square(u) + underflow_margin }

data WholePoint { x: Integer, y: Integer }

fn WholePoint.minus(self, other: WholePoint) -> WholePoint {
  WholePoint { x: @x.sub(other.x), y: @y.sub(other.y) }
}

fn WholePoint.cross(self, other: WholePoint) -> Integer { @x.mul(other.y).sub(@y.mul(other.x)) }
fn WholePoint.square(self) -> Integer { @x.mul(@x).add(@y.mul(@y)) }

// Multiplies finite points by one power of two, which makes all of their coordinates whole.
fn scale_to_whole(points: [Point]) -> List<WholePoint> {
  var lowest = 0
  for point in points {
    lowest = min(lowest, min(point.x.frexp().1, point.y.frexp().1))
  }

  points.map(point => WholePoint { x: to_whole(point.x, lowest), y: to_whole(point.y, lowest) })
}

fn to_whole(coordinate: F64, lowest_exponent: Int) -> Integer {
  (fraction, exponent) = coordinate.frexp()
  mantissa = fraction.ldexp(53).to_int() else panic("a coordinate is finite")
  Integer.from_int(mantissa).shl(exponent - lowest_exponent)
}
