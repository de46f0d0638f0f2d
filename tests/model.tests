// A plain model of a map's lines, which contours each triangle by itself. It shares no code with
// the package, so that one slip can't change both. Its turns are only exact if the coordinates are
// small whole numbers.
import contours { ContourMap, Point, Polyline, Site }

data Segment { from: Point, to: Point }

// This is positive if going from a to b to c turns left.
pub fn turn(a: Point, b: Point, c: Point) -> F64 {
  (b.x - a.x) * (c.y - a.y) - (b.y - a.y) * (c.x - a.x)
}

fn is_near(a: Point, b: Point) -> Bool { (a.x - b.x).hypot(a.y - b.y) < 1e-9 }

fn place_of(level: F64, low: Site, high: Site) -> Point? {
  if not (low.reading < level <= high.reading) { return none }
  share = (level - low.reading) / (high.reading - low.reading)
  low.position + (high.position - low.position) * share
}

// Each piece is turned so that its triangle's lowest corner is on its right.
fn plain_pieces(map: ContourMap, level: F64) -> List<Segment> {
  map.triangles.filter_map(triangle => {
    corners = triangle.map(corner => map.sites[corner]).sorted_by(site => site.reading)
    ends = corners.flat_map(low => corners.filter_map(high => place_of(level, low, high)))
    [a, b] = ends else return none
    if is_near(a, b) { return none }
    is_backward = turn(a, b, corners[0].position) > 0.0
    if is_backward { Segment { from: b, to: a } } else { Segment { from: a, to: b } }
  })
}

pub fn expect_every_piece_once(map: ContourMap, level: F64, lines: [Polyline]) {
  var pieces = plain_pieces(map, level)
  for line in lines {
    expect line.points.size >= 2
    for i in 1..line.points.size {
      found = pieces.find_where(
        piece => is_near(piece.from, line.points[i - 1]) and is_near(piece.to, line.points[i])
      )

      _ = pieces.swap_remove(found else panic("each step of a line is a triangle's piece"))
    }
  }

  expect pieces.is_empty()
}

// Going counterclockwise around the border, a line starts where the readings fall past its level,
// and ends where they rise. No two lines may use the same crossing.
pub fn expect_unbroken(border: [(Site, Site)], level: F64, lines: [Polyline]) {
  var starts = border.filter_map(((from, to)) => place_of(level, to, from))
  var ends = border.filter_map(((from, to)) => place_of(level, from, to))
  for line in lines {
    (first, last) = (line.points[0], line.points[line.points.size - 1])
    if line.is_closed {
      expect first == last
      continue
    }

    start = starts.find_where(place => is_near(place, first))
    end = ends.find_where(place => is_near(place, last))
    _ = starts.swap_remove(start else panic("an open line starts on the border"))
    _ = ends.swap_remove(end else panic("an open line ends on the border"))
  }
}
