// Strips between two slanting lines. They let a search pass over a long, thin shape that fills
// little of its upright bounds.
import ./bounds { Bounds }
import ./point { Point, cross_range }

// The way that a thin shape runs, and how far. `step` is half a unit long, so that a product with
// it can't overflow.
pub type Slant { step: Point, pub readonly length: F64 }

// Returns none unless the points are far thinner across their slant than their bounds are. They
// can't all be at one place.
pub fn Slant.of(points: [Point], bounds: Bounds) -> Slant? {
  start = farthest(points, points[0])
  line = farthest(points, start) - start
  length = line.x.hypot(line.y)
  if not length.is_finite() { return none }

  slant = Slant { step: line / length / 2.0, length }
  thickness = 2.0 * slant.bounds_of(points).size().y
  if 4.0 * thickness < bounds.shorter_side() { slant } else { none }
}

fn farthest(points: [Point], from: Point) -> Point {
  points.max_by(to => (to.x - from.x).abs() + (to.y - from.y).abs()) else panic("there are points")
}

// Returns the points' bounds in steps along the slant as x, and across it as y. Those for y allow
// for rounding.
pub fn Slant.bounds_of(self, points: [Point]) -> Bounds {
  Bounds.of_all(points, point => {
    x = @step.x * point.x + @step.y * point.y
    (low, high) = cross_range(@step, point)
    Bounds { low: Point { x, y: low }, high: Point { x, y: high } }
  })
}

pub type Strip { step: Point, low: F64, high: F64 }

// The bounds have to be measured along this slant.
pub fn Slant.strip_over(self, bounds: Bounds) -> Strip {
  Strip { step: @step, low: bounds.low.y, high: bounds.high.y }
}

// Whether the triangle is certainly all to one side. If rounding leaves any doubt, it isn't.
pub fn Strip.misses(self, corners: [Point; 3]) -> Bool {
  corners.all(corner => cross_range(@step, corner).0 > @high)
    or corners.all(corner => cross_range(@step, corner).1 < @low)
}
