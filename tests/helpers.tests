// The surveys and helpers that the tests share.
import contours { Contour, ContourMap, Point, Polyline, Problem }

pub data Sample<T> { x: F64, y: F64, value: T }

pub fn sample(x: F64, y: F64, value: F64) -> Sample<F64> { Sample { x, y, value } }

// The readings are taken at (0, 0), (8, 0), (0, 8) and (8, 8).
pub fn square<T: Copy>(readings: [T; 4]) -> List<Sample<T>> {
  List.filled_by(4, i => Sample { x: F64(i % 2 * 8), y: F64(i / 2 * 8), value: readings[i] })
}

// A square of four triangles around a peak.
pub fn hill() -> List<Sample<F64>> {
  [sample(0, 0, 0), sample(8, 0, 0), sample(8, 8, 0), sample(0, 8, 0), sample(4, 4, 10)]
}

// A grid of five by five that lacks its middle. Each record reads its own x.
pub fn grid_with_gap() -> List<Sample<F64>> {
  List
    .filled_by(25, i => sample(F64(i % 5 * 10), F64(i / 5 * 10), F64(i % 5 * 10)))
    .filter(record => record.x != 20.0 or record.y != 20.0)
}

// Tries a sound survey, an empty one, and one that has a problem of its own.
pub fn any_records() -> List<Sample<F64>> { each(hill(), [], [sample(0, 0, F64.infinity())]) }

pub fn points(pairs: [(F64, F64)]) -> List<Point> { pairs.map(((x, y)) => Point { x, y }) }
pub fn levels_of(map: ContourMap) -> List<F64> { map.contours.map(contour => contour.level) }

// Returns a closed polyline's corners, once each, starting from the first in order of x and then y.
pub fn from_lowest(closed: [Point]) -> List<Point> {
  expect closed.first() == closed.last()
  start = closed.find_min_by(point => (point.x, point.y)) else panic("a polyline has points")
  closed[start..closed.size - 1] + closed[..start]
}

// Three places and their readings, for making records of any type.
pub const wedge: [(F64, F64, F64); 3] = [(0, 0, 5), (0, 8, 5), (8, 0, 7)]

// Whether the map has just these levels, with the wedge's line at 6 and no other line.
pub fn is_wedge(map: ContourMap, levels: [F64]) -> Bool {
  line = Polyline { points: points([(4, 4), (4, 0)]), is_closed: false }
  map.used == 3
    and map.contours == levels.map(level => {
      Contour { level, lines: if level == 6.0 { [line] } else { [] } }
    })
}

pub type Outcome = drawn(ContourMap) | refused(Problem)

pub fn outcome(draw: fn() -> ContourMap fails Problem) -> Outcome {
  Outcome.drawn(draw()) catch problem { :refused(problem) }
}
