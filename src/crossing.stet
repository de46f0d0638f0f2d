// Finds where a level is reached along a straight edge between two sites.
import ./point { Point }
import ./survey { Site }

pub fn crossing(below: Site, above: Site, level: F64) -> Point {
  claim never panics
  claim if below.reading < level <= above.reading { is_at_level(result, below, above, level) }

  share = share_of_rise(below.reading, above.reading, level)
  point_between(below.position, above.position, share)
}

// Returns how far the level is from the low reading to the high one, from 0 to 1.
fn share_of_rise(low: F64, high: F64, level: F64) -> F64 {
  claim if -1e50 <= low < level <= high <= 1e50 { 0.0 <= result <= 1.0 }
  claim if -1e50 <= low < level <= high <= 1e50 { identical(result, (level - low) / (high - low)) }
  claim if -1e50 <= low < level <= high <= 1e50 { reaches(low, high, result, level) }
  tested claim if low.is_finite() and high.is_finite() and low < level <= high {
    0.0 <= result <= 1.0
  }

  if (high - low).is_finite() { return (level - low) / (high - low) }
  (level / 2.0 - low / 2.0) / (high / 2.0 - low / 2.0)
}

fn point_between(from: Point, to: Point, share: F64) -> Point {
  claim if 0.0 <= share <= 1.0 { is_along(from.x, to.x, share, result.x) }
  claim if 0.0 <= share <= 1.0 { is_along(from.y, to.y, share, result.y) }

  // This form gives exactly `to` for a share of 1, so all the edges that end at a site on the level
  // agree. The clamps only undo rounding, which could take a line outside the surveyed area.
  point = from * (1.0 - share) + to * share
  Point {
    x: point.x.clamp(min(from.x, to.x), max(from.x, to.x)),
    y: point.y.clamp(min(from.y, to.y), max(from.y, to.y)),
  }
}

// Whether the point is within 1e-6, in x and in y, of the place on the edge where the reading
// reaches the level. Rounding grows with the numbers, so this says nothing of readings beyond 1e50,
// or of a coordinate beyond 1e8.
pub spec fn is_at_level(point: Point, from: Site, to: Site, level: F64) -> Bool {
  if from.reading.abs() <= 1e50 and to.reading.abs() <= 1e50 {
    is_at_share(point, from, to, (level - from.reading) / (to.reading - from.reading), level)
  }
}

spec fn is_at_share(point: Point, from: Site, to: Site, share: F64, level: F64) -> Bool {
  0.0 <= share <= 1.0
    and reaches(from.reading, to.reading, share, level)
    and is_along(from.position.x, to.position.x, share, point.x)
    and is_along(from.position.y, to.position.y, share, point.y)
}

// Whether that share of the rise from low to high comes to the level. The error is measured against
// the rise, so it's as strict for readings that barely differ.
spec fn reaches(low: F64, high: F64, share: F64, level: F64) -> Bool {
  if high - low >= 1e-50 {
    ((high - low) * share - (level - low)).abs() <= (high - low) * 1e-14
  }
}

spec fn is_along(from: F64, to: F64, share: F64, found: F64) -> Bool {
  if from.abs() <= 1e8 and to.abs() <= 1e8 { (found - (from + (to - from) * share)).abs() <= 1e-6 }
}
