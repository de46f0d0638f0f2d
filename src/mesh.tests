// Makes a mesh on a grid. The rows are given from the top down, and the bottom left site is (0, 0).
fn grid(rows: [List<F64>]) -> Mesh {
  var sites = List<Site>()
  for x in 0..rows[0].size {
    for y in 0..rows.size {
      sites.push(Site { position: at(F64(x), F64(y)), reading: rows[rows.size - 1 - y][x] })
    }
  }

  Mesh.of(sites)
}

fn at(x: F64, y: F64) -> Point { Point { x, y } }
fn Mesh.lines_at(self, level: F64) -> List<Polyline> { @contours([level])[0].lines }

// This is positive if a closed line runs counterclockwise.
fn Polyline.area(self) -> F64 {
  var twice = 0.0
  for i in 1..@points.size {
    twice += @points[i - 1].x * @points[i].y - @points[i - 1].y * @points[i].x
  }

  twice / 2.0
}

test "a slope gets a straight line for each level, with the higher ground on its left" {
  contours = grid([[0, 8], [0, 8]]).contours([-1.0, 2.0, 6.0, 9.0])
  expect contours.map(contour => contour.lines.size) == [0, 1, 1, 0]
  for (i, x) in [(1, 0.25), (2, 0.75)] {
    line = contours[i].lines[0]
    expect line.points.size == 3 and line.points.all(point => point.x == x)
    expect line.points[0].y == 1.0 and line.points[2].y == 0.0 and not line.is_closed
  }
}

test "a line closes counterclockwise around a peak, and clockwise around a pit" {
  middle = each(2.0, -2.0)
  [line] =
    grid([[0, 0, 0], [0, middle, 0], [0, 0, 0]]).lines_at(middle / 2.0) else panic("one line")
  expect line.is_closed and line.points.first() == line.points.last()
  expect line.area().sign() == middle.sign()
}

test "separate peaks get separate lines" {
  lines = grid([[0, 0, 0, 0, 0], [0, 2, 0, 2, 0], [0, 0, 0, 0, 0]]).lines_at(1)
  expect lines.map(line => line.is_closed) == [true, true]
}

test "a line passes once through each site that's on its level" {
  expect grid([[0, 1, 2], [0, 1, 2], [0, 1, 2]]).lines_at(1)
    == [Polyline { points: [at(1, 2), at(1, 1), at(1, 0)], is_closed: false }]
}

test "a peak that only touches the level has no line, and nor has flat ground" {
  expect grid([[0, 0, 0], [0, 2, 0], [0, 0, 0]]).lines_at(2).is_empty()
  expect grid([[2, 2], [2, 2]]).lines_at(2).is_empty()
}

type Height = Int where 0 <= it <= 4

// The piece of a line in each triangle, worked out separately. Its direction comes from which side
// the lowest corner is on, and not from the order of the corners.
fn Mesh.plain_pieces(self, level: F64) -> List<(Point, Point)> {
  var pieces = List<(Point, Point)>()
  for triangle in @triangles {
    corners = triangle.map(corner => @sites[corner]).sorted_by(site => site.reading)
    var ends = List<Point>()
    for low in corners.filter(site => site.reading < level) {
      for high in corners.filter(site => site.reading >= level) {
        share = (level - low.reading) / (high.reading - low.reading)
        ends.push(low.position + (high.position - low.position) * share)
      }
    }

    [a, b] = ends else continue
    if a == b { continue }
    pieces.push(if point.turns_left(a, b, corners[0].position) { (b, a) } else { (a, b) })
  }

  pieces
}

fn is_near(a: Point, b: Point) -> Bool { a.x.is_near(b.x, 1e-12) and a.y.is_near(b.y, 1e-12) }
fn is_on_border(point: Point) -> Bool { [point.x, point.y].any(c => c == 0.0 or c == 3.0) }

test "the lines are the triangles' pieces, joined end to end" (heights: [[Height; 4]; 4]) {
  mesh = grid(heights.map(row => row.map(height => F64(height))))
  for contour in mesh.contours(List.filled_by(9, i => F64(i) / 2.0)) {
    var pieces = mesh.plain_pieces(contour.level)
    for line in contour.lines {
      (first, last) = (line.points[0], line.points[line.points.size - 1])
      expect if line.is_closed { first == last } else { is_on_border(first) and is_on_border(last) }
      for i in 1..line.points.size {
        found = pieces.find_where(
          ((a, b)) => is_near(a, line.points[i - 1]) and is_near(b, line.points[i])
        )
        _ = pieces.swap_remove(found else panic("each step of a line is a triangle's piece"))
      }
    }

    expect pieces.is_empty()
  }
}
