// Compares the maps of scattered surveys with a plain model, which contours each triangle by
// itself. The model shares no code with the package. Coordinates are small whole numbers, so its
// turns are exact.
import contours { ContourMap, Point, Polyline, Site }
import random
import ./helpers { levels_of }

type Height = Int where 0 <= it <= 40
data Station { x: Int, y: Int, height: Height? }
data Segment { from: Point, to: Point }

// This is positive if going from a to b to c turns left.
pub fn turn(a: Point, b: Point, c: Point) -> F64 {
  (b.x - a.x) * (c.y - a.y) - (b.y - a.y) * (c.x - a.x)
}

fn is_near(a: Point, b: Point) -> Bool { (a.x - b.x).hypot(a.y - b.y) < 1e-9 }

// Checks that the triangles cover the surveyed area once, and returns the sides on its border.
fn checked_border(map: ContourMap) -> List<(Site, Site)> {
  places = map.sites.map(site => site.position)
  var sides = Set<(Size, Size)>()
  for triangle in map.triangles {
    expect turn(places[triangle[0]], places[triangle[1]], places[triangle[2]]) > 0.0
    for i in 0..3 { sides.add((triangle[i], triangle[(i + 1) % 3])) }
  }

  expect sides.size == 3 * map.triangles.size
  border = sides.keys().filter(((from, to)) => not sides.has((to, from)))
  for (from, to) in border {
    expect places.all(place => turn(places[from], places[to], place) >= 0.0)
  }

  is_flat = places.size < 3 or places.all(place => turn(places[0], places[1], place) == 0.0)
  expect map.triangles.size == if is_flat { 0 } else { 2 * places.size - 2 - border.size }
  border.map(((from, to)) => (map.sites[from], map.sites[to]))
}

fn place_of(level: F64, low: Site, high: Site) -> Point? {
  if not (low.reading < level <= high.reading) { return none }
  share = (level - low.reading) / (high.reading - low.reading)
  low.position + (high.position - low.position) * share
}

// Each piece is turned so that its triangle's lowest corner is on its right.
fn plain_pieces(map: ContourMap, level: F64) -> List<Segment> {
  map.triangles.filter_map(triangle => {
    corners = triangle.map(corner => map.sites[corner]).sorted_by(site => site.reading)
    ends = corners.flat_map(low => corners.filter_map(high => place_of(level, low, high)))
    [a, b] = ends else return none
    if is_near(a, b) { return none }
    is_backward = turn(a, b, corners[0].position) > 0.0
    if is_backward { Segment { from: b, to: a } } else { Segment { from: a, to: b } }
  })
}

pub fn expect_every_piece_once(map: ContourMap, level: F64, lines: [Polyline]) {
  var pieces = plain_pieces(map, level)
  for line in lines {
    expect line.points.size >= 2
    for i in 1..line.points.size {
      found = pieces.find_where(
        piece => is_near(piece.from, line.points[i - 1]) and is_near(piece.to, line.points[i])
      )

      _ = pieces.swap_remove(found else panic("each step of a line is a triangle's piece"))
    }
  }

  expect pieces.is_empty()
}

// Going counterclockwise around the border, a line starts where the readings fall past its level,
// and ends where they rise. No two lines may use the same crossing.
pub fn expect_unbroken(border: [(Site, Site)], level: F64, lines: [Polyline]) {
  var starts = border.filter_map(((from, to)) => place_of(level, to, from))
  var ends = border.filter_map(((from, to)) => place_of(level, from, to))
  for line in lines {
    (first, last) = (line.points[0], line.points[line.points.size - 1])
    if line.is_closed {
      expect first == last
      continue
    }

    start = starts.find_where(place => is_near(place, first))
    end = ends.find_where(place => is_near(place, last))
    _ = starts.swap_remove(start else panic("an open line starts on the border"))
    _ = ends.swap_remove(end else panic("an open line ends on the border"))
  }
}

// The heights are whole and the step is 2.5, so some levels pass through sites and others can't.
fn checked_map(stations: [Station], over: contours.Span) -> ContourMap {
  map = contours.draw(stations, "height", :step(2.5), over)
  levels = List.filled_by(17, i => 2.5 * F64(i)).filter(level => {
    is_reached =
      map.sites.any(site => site.reading < level) and map.sites.any(site => site.reading > level)
    is_reached or over is :declared
  })

  expect levels_of(map) == levels
  border = checked_border(map)
  for contour in map.contours {
    expect_every_piece_once(map, contour.level, contour.lines)
    expect_unbroken(border, contour.level, contour.lines)
  }

  map
}

// In a narrow plot, many stations share a place.
fn scattered(seed: Int, size: Int, width: Int) -> List<Station> {
  var rng = random.new(seed)
  List.filled_by(size, _ => Station {
    x: rng.below(width),
    y: rng.below(width),
    height: if rng.below(8) == 0 { none } else { Height(rng.below(41)) },
  })
}

type Few = Int where 0 <= it <= 30

test "a scattered survey has every line, whole" (seed: Int, size: Few, over: contours.Span) {
  _ = checked_map(scattered(seed, size, 1000), over)
}

test "a crowded survey, full of straight rows, ties and repeats, has every line" (
  seed: Int,
  size: Few,
  over: contours.Span,
) {
  _ = checked_map(scattered(seed, size, 5), over)
}

test "a larger survey has every line, with many of each kind at one level" {
  map = checked_map(scattered(each(1, 2), 400, each(25, 1000)), :measured)
  expect map.contours.any(contour => {
    loops = contour.lines.count(line => line.is_closed)
    loops >= 5 and contour.lines.size - loops >= 3
  })
}
