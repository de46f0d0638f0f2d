// The surveys that the tests of trimming share.
import contours { ContourMap, Point }

pub data Sample { x: F64, y: F64, value: F64 }

pub fn sample(x: F64, y: F64, value: F64) -> Sample { Sample { x, y, value } }

// A square of four triangles around a peak.
pub fn hill() -> List<Sample> {
  [sample(0, 0, 0), sample(8, 0, 0), sample(8, 8, 0), sample(0, 8, 0), sample(4, 4, 10)]
}

// A grid of five by five that lacks its middle. Each record reads its own x.
pub fn grid_with_gap() -> List<Sample> {
  List
    .filled_by(25, i => sample(F64(i % 5 * 10), F64(i / 5 * 10), F64(i % 5 * 10)))
    .filter(record => record.x != 20.0 or record.y != 20.0)
}

pub fn points(pairs: [(F64, F64)]) -> List<Point> { pairs.map(((x, y)) => Point { x, y }) }
pub fn levels_of(map: ContourMap) -> List<F64> { map.contours.map(contour => contour.level) }

// Returns a closed polyline's corners, once each, starting from the first in order of x and then y.
pub fn from_lowest(closed: [Point]) -> List<Point> {
  expect closed.first() == closed.last()
  start = closed.find_min_by(point => (point.x, point.y)) else panic("a polyline has points")
  closed[start..closed.size - 1] + closed[..start]
}
