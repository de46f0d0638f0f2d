// Strips between two slanting lines. They let a search pass over a long, thin shape that fills
// little of its upright bounds.
import ./bounds { Bounds }
import ./point { Point, cross_range }

// Distances along some direction, and across it.
pub data Offset { along: F64, across: F64 }
pub Offset is vector

// A rectangle that's lined up with some direction, as `Bounds` is with the x axis.
pub data Extent { low: Offset, high: Offset }

// Measures along x, and across it in y.
pub fn Extent.upright(bounds: Bounds) -> Extent {
  Extent {
    low: Offset { along: bounds.low.x, across: bounds.low.y },
    high: Offset { along: bounds.high.x, across: bounds.high.y },
  }
}

// There has to be at least one item, and all have to be measured along the same direction.
pub fn Extent.of_all<T>(items: [T], extent_of: fn(T) -> Extent) -> Extent {
  var all = extent_of(items[0])
  for item in items[1..] {
    Extent { low, high } = extent_of(item)
    all = Extent {
      low: Offset { along: min(all.low.along, low.along), across: min(all.low.across, low.across) },
      high: Offset {
        along: max(all.high.along, high.along),
        across: max(all.high.across, high.across),
      },
    }
  }

  all
}

pub fn Extent.size(self) -> Offset { @high - @low }

// The way that a thin shape runs, and how far.
pub type Slant { step: Point, pub readonly length: F64 }

// A slant's step is this long, and not a whole unit, so that a product with it can't overflow. What
// it measures comes out shorter by this factor.
const step_length = 0.5

// Testing a strip takes longer than testing bounds, so it only pays if it leaves out most of their
// area. A shape has to be over this many times thinner than its bounds. The number is a rule of
// thumb, which only affects the speed.
const least_narrowing = 4.0

// Returns none unless the points are far thinner across their slant than their bounds are. They
// can't all be at one place.
pub fn Slant.of(points: [Point], bounds: Bounds) -> Slant? {
  start = farthest(points, points[0])
  line = farthest(points, start) - start
  length = line.x.hypot(line.y)
  if not length.is_finite() { return none }

  slant = Slant { step: line / length * step_length, length }
  thickness = slant.extent_of(points).size().across / step_length
  if least_narrowing * thickness < bounds.shorter_side() { slant } else { none }
}

fn farthest(points: [Point], from: Point) -> Point {
  points.max_by(to => (to.x - from.x).abs() + (to.y - from.y).abs()) else panic("there are points")
}

// A strip is made from the distances across the slant, so those allow for rounding.
pub fn Slant.extent_of(self, points: [Point]) -> Extent {
  Extent.of_all(points, point => {
    along = @step.x * point.x + @step.y * point.y
    (low, high) = cross_range(@step, point)
    Extent { low: Offset { along, across: low }, high: Offset { along, across: high } }
  })
}

pub type Strip { step: Point, low: F64, high: F64 }

// The extent has to be measured along this slant.
pub fn Slant.strip_over(self, extent: Extent) -> Strip {
  Strip { step: @step, low: extent.low.across, high: extent.high.across }
}

// Whether the triangle is certainly all to one side. If rounding leaves any doubt, it isn't.
pub fn Strip.misses(self, corners: [Point; 3]) -> Bool {
  corners.all(corner => cross_range(@step, corner).0 > @high)
    or corners.all(corner => cross_range(@step, corner).1 < @low)
}
