// Upright rectangles, which let a search pass over whatever is far away.
import ./point { Point }

// The rectangle includes its edges.
pub data Bounds { low: Point, high: Point }

pub fn Bounds.between(a: Point, b: Point) -> Bounds {
  Bounds { low: a, high: a }.union(Bounds { low: b, high: b })
}

pub fn Bounds.union(self, other: Bounds) -> Bounds {
  Bounds {
    low: Point { x: min(@low.x, other.low.x), y: min(@low.y, other.low.y) },
    high: Point { x: max(@high.x, other.high.x), y: max(@high.y, other.high.y) },
  }
}

pub fn Bounds.has(self, point: Point) -> Bool {
  @low.x <= point.x <= @high.x and @low.y <= point.y <= @high.y
}

pub fn Bounds.meets(self, other: Bounds) -> Bool {
  @low.x <= other.high.x
    and other.low.x <= @high.x
    and @low.y <= other.high.y
    and other.low.y <= @high.y
}

// Returns the corner that's farthest to the left, looking from one point toward the other.
pub fn Bounds.corner_left_of(self, from: Point, to: Point) -> Point {
  Point {
    x: if from.y < to.y { @low.x } else { @high.x },
    y: if from.x < to.x { @high.y } else { @low.y },
  }
}
