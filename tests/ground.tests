// Compares trimmed maps with a plain model, which clips each ring to each triangle and measures the
// area that's left. The model shares no code with the package. Coordinates are small whole numbers,
// so rings often pass through sites and along sides, and no true area is too small to see.
import contours { ContourMap, Point, Site, Spacing, Span, Triangle }
import random
import ./helpers { levels_of }
import ./model { expect_every_piece_once, expect_unbroken, turn }

data Station { x: F64, y: F64, height: F64 where 0.0 <= it <= 40.0 }
data Limits { max_edge: F64?, boundary: List<Point>?, holes: List<List<Point>> }

fn area(ring: [Point]) -> F64 {
  var twice = 0.0
  for i in 2..ring.size { twice += turn(ring[0], ring[i - 1], ring[i]) }
  twice.abs() / 2.0
}

// Returns the part of the ring that's left of a line, by Sutherland and Hodgman's method.
fn clip(ring: [Point], from: Point, to: Point) -> List<Point> {
  var clipped = List<Point>()
  for i, point in ring {
    next = ring[(i + 1) % ring.size]
    (here, there) = (turn(from, to, point), turn(from, to, next))
    if here >= 0.0 { clipped.push(point) }
    if here * there < 0.0 {
      clipped.push(point + (next - point) * (here / (here - there)))
    }
  }

  clipped
}

fn shared_area(ring: [Point], corners: [Point]) -> F64 {
  area(
    clip(clip(clip(ring, corners[0], corners[1]), corners[1], corners[2]), corners[2], corners[0])
  )
}

fn Limits.rule_out(self, corners: [Point]) -> Bool {
  if @max_edge is some(length) {
    sides = corners.flat_map(a => corners.map(b => b - a))
    if sides.any(side => side.x * side.x + side.y * side.y > length * length) { return true }
  }

  (@boundary is some(ring) and area(corners) - shared_area(ring, corners) > 1e-9)
    or @holes.any(hole => shared_area(hole, corners) > 1e-9)
}

fn Limits.kept_triangles(self, whole: ContourMap) -> List<Triangle> {
  whole.triangles.filter(triangle => {
    not @rule_out(triangle.map(corner => whole.sites[corner].position))
  })
}

fn Limits.draw(self, stations: [Station], over: Span, spacing: Spacing = :step(2.5)) -> ContourMap {
  contours.draw(
    stations,
    "height",
    spacing,
    over,
    max_edge: @max_edge,
    boundary: @boundary,
    holes: @holes,
  )
}

fn some_point(edit rng: random.Rng, low: Int, high: Int) -> Point {
  Point { x: F64(low + rng.below(high - low + 1)), y: F64(low + rng.below(high - low + 1)) }
}

// Adds points to a ring, wherever they leave it sound. That gives it bays and spikes, and it may
// run either way round.
fn grow_ring(edit rng: random.Rng, take ring: List<Point>, tries: Int) -> List<Point> {
  for _ in 0..tries {
    index = rng.below(ring.size)
    ring.insert(index, some_point(edit rng, -2, 10))
    _ = contours.draw(List<Station>(), "height", boundary: ring) catch :bad_ring(..) {
      _ = ring.remove(index)
    }
  }

  if rng.below(2) == 0 { ring } else { ring.reversed() }
}

fn some_limits(edit rng: random.Rng) -> Limits {
  var limits = Limits { max_edge: none, boundary: none, holes: [] }
  if rng.below(2) == 0 { limits.max_edge = F64(4 + rng.below(12)) / 2.0 }
  if rng.below(2) == 0 {
    square = helpers.points([(0, 0), (8, 0), (8, 8), (0, 8)])
    limits.boundary = grow_ring(edit rng, square, rng.below(20))
  }

  for _ in 0..rng.below(3) {
    corner = some_point(edit rng, -2, 8)
    pond = helpers.points([(0, 0), (2, 0), (0, 2)]).map(offset => corner + offset)
    limits.holes.push(grow_ring(edit rng, pond, rng.below(12)))
  }

  limits
}

fn some_stations(edit rng: random.Rng, size: Int) -> List<Station> {
  List.filled_by(size, _ => {
    place = some_point(edit rng, 0, 8)
    Station { x: place.x, y: place.y, height: F64(rng.below(41)) }
  })
}

fn border_of(map: ContourMap) -> List<(Site, Site)> {
  sides = map.triangles.flat_map(([a, b, c]) => [(a, b), (b, c), (c, a)].list())
  sides
    .filter(((from, to)) => not sides.has((to, from)))
    .map(((from, to)) => (map.sites[from], map.sites[to]))
}

fn is_corner(site: Int, triangles: [Triangle]) -> Bool {
  triangles.any(triangle => triangle.any(corner => corner == site))
}

type Few = Int where 0 <= it <= 40

test "a trimmed map has just the ground, levels and lines that the model gives" (
  seed: Int,
  size: Few,
  over: Span,
) {
  var rng = random.new(seed)
  (stations, limits) = (some_stations(edit rng, size), some_limits(edit rng))
  whole = contours.draw(stations, "height", :step(2.5), over)
  map = limits.draw(stations, over)
  expect map.sites == whole.sites and map.used == whole.used and map.skipped == whole.skipped
  expect map.triangles == limits.kept_triangles(whole)
  if map.triangles == whole.triangles { expect map == whole }

  indexes = List.filled_by(whole.sites.size, i => i)
  cut_off = indexes.filter(i => is_corner(i, whole.triangles) and not is_corner(i, map.triangles))
  expect map.cut_off.map(i => Int(i)) == cut_off

  readings = indexes.filter(i => not cut_off.has(i)).map(i => whole.sites[i].reading)
  expect levels_of(map) == List.filled_by(17, i => 2.5 * F64(i)).filter(level => {
    over is :declared or (readings.any(low => low < level) and readings.any(high => level < high))
  })

  border = border_of(map)
  for contour in map.contours {
    expect_every_piece_once(map, contour.level, contour.lines)
    expect_unbroken(border, contour.level, contour.lines)
  }

  expect limits.draw(stations.reversed(), over).outline() == map.outline()
}

// The levels are in quarters, so some are a step's, some pass through sites and some are repeated.
test "a list gives just its levels, with the lines of the model and of any other spacing" (
  seed: Int,
  size: Few,
  over: Span,
) {
  var rng = random.new(seed)
  (stations, limits) = (some_stations(edit rng, size), some_limits(edit rng))
  listed = List.filled_by(1 + rng.below(12), _ => F64(rng.below(161)) / 4.0)
  map = limits.draw(stations, over, :levels(listed))
  expect levels_of(map) == List.filled_by(161, i => F64(i) / 4.0).filter(level => listed.has(level))

  border = border_of(map)
  for contour in map.contours {
    expect_every_piece_once(map, contour.level, contour.lines)
    expect_unbroken(border, contour.level, contour.lines)
  }

  stepped = limits.draw(stations, :declared, :step(0.25))
  shared_levels = stepped.contours.filter(contour => listed.has(contour.level))
  expect map == ContourMap { ..stepped, contours: shared_levels }
}

fn scaled(point: Point, offset: F64, power: Int) -> Point {
  Point { x: (point.x + offset).ldexp(power), y: (point.y - offset).ldexp(power) }
}

// These moves are exact, but leave no float between some corners, or make their products overflow.
test "the same triangles are dropped at any scale" (seed: Int) {
  var rng = random.new(seed)
  (stations, limits) = (some_stations(edit rng, 12), some_limits(edit rng))
  (offset, power) = each((0.0, -1073), (0.0, -540), (8e15, 0), (0.0, 1020))
  moved_stations = stations.map(station => {
    place = scaled(Point { x: station.x, y: station.y }, offset, power)
    Station { ..station, x: place.x, y: place.y }
  })

  moved = Limits {
    max_edge: limits.max_edge.map(length => length.ldexp(power)),
    boundary: limits.boundary.map(ring => ring.map(point => scaled(point, offset, power))),
    holes: limits.holes.map(ring => ring.map(point => scaled(point, offset, power))),
  }

  expect moved.draw(moved_stations, :measured).triangles
    == limits.draw(stations, :measured).triangles
}

test "each of many small holes drops its own triangles" (seed: Int, count: Few) {
  var rng = random.new(seed), holes = List<List<Point>>()
  stations = some_stations(edit rng, 40)
  for _ in 0..count {
    corner = some_point(edit rng, -2, 18) * 0.5
    holes.push(helpers.points([(0, 0), (0.25, 0), (0, 0.25)]).map(offset => corner + offset))
  }

  limits = Limits { max_edge: none, boundary: none, holes }
  whole = contours.draw(stations, "height")
  expect limits.draw(stations, :measured).triangles == limits.kept_triangles(whole)
}
