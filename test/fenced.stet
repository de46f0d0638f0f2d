// Trims large surveys by a long fence and many ponds, and traces their outlines. Pass a number of
// records to try another size.
import contours { ContourMap, Point }
import math { pi, tau }
import random

data Sample { x: F64, y: F64, value: F64 }

// Two transects make long, thin triangles, whose bounds take in much of the fence.
type Layout = scattered | two_transects

// A regular polygon, which is given as a ring.
data Round { center: Point, radius: F64, size: Int }

const fence = Round { center: Point { x: 500, y: 500 }, radius: 480, size: 5000 }

fn Round.points(self) -> List<Point> {
  List.filled_by(@size, i => {
    angle = tau * F64(i) / F64(@size)
    @center + Point { x: angle.cos(), y: angle.sin() } * @radius
  })
}

// Returns how far the point is outside the polygon's side that faces it. That's negative inside.
fn Round.clearance(self, point: Point) -> F64 {
  offset = point - @center
  turned = offset.y.atan2(offset.x).floor_mod(tau / F64(@size)) - pi / F64(@size)
  offset.x.hypot(offset.y) * turned.cos() - @radius * (pi / F64(@size)).cos()
}

fn ponds() -> List<Round> {
  List.filled_by(50, i => Round {
    center: Point { x: F64(230 + i % 10 * 60), y: F64(260 + i / 10 * 120) },
    radius: 8,
    size: 20,
  })
}

fn survey(layout: Layout, size: Int) -> List<Sample> {
  var rng = random.new(1), samples = List<Sample>()
  for index in 0..size {
    along = 1000.0 * rng.float()
    (x, y) = match layout {
      :scattered => (along, 1000.0 * rng.float())
      :two_transects => if index % 2 == 0 { (along, 500.0) } else { (500.0, along) }
    }

    samples.push(Sample { x, y, value: (x / 70.0).sin() + (y / 90.0).cos() })
  }

  samples
}

fn keeps_to_ground(map: ContourMap) -> Bool {
  holes = ponds()
  map.contours.all(contour => contour.lines.all(line => line.points.all(point => {
    fence.clearance(point) <= 1e-9 and holes.all(hole => hole.clearance(point) >= -1e-9)
  })))
}

// This counts ground that's on the left of the closed line, and takes off any that's on its right.
fn signed_area(closed: [Point]) -> F64 {
  var twice = 0.0
  for i in 1..closed.size {
    twice += closed[i - 1].x * closed[i].y - closed[i - 1].y * closed[i].x
  }

  twice / 2.0
}

fn drawn_area(map: ContourMap) -> F64 {
  var area = 0.0
  for [a, b, c] in map.triangles {
    area += signed_area([a, b, c, a].map(corner => map.sites[corner].position))
  }

  area
}

fn main() -> u8 {
  size = match Env.args() {
    [text] => text.to_int() else panic("the argument is a number of records")
    else => 200_000
  }

  (boundary, holes) = (fence.points(), ponds().map(pond => pond.points()))
  for layout in Layout.all {
    samples = survey(layout, size)
    start = Clock.monotonic()
    map = contours.draw(samples, "value", :at_most(10), boundary: boundary, holes: holes)
    outline = map.outline()
    elapsed = Clock.monotonic() - start
    Console.print("{layout}: {map.triangles.size} triangles, {outline.size} outlines in {elapsed}")

    var outlined = 0.0
    for line in outline { outlined += signed_area(line.points) }

    // The fence less the ponds has 713,900 square units, and only a fringe of that may be dropped.
    is_full = layout is not :scattered or (outlined > 690_000.0 and outline.size >= 51)
    has_lines = map.contours.count(contour => not contour.lines.is_empty()) >= 5
    if not (is_full
        and has_lines
        and keeps_to_ground(map)
        and outlined.is_near(drawn_area(map), 0.1)) {
      Log.line("the map for {layout} is wrong")
      return 1
    }

    if elapsed >= 10s * size.ceil_div(200_000) {
      Log.line("the map for {layout} took too long")
      return 1
    }
  }

  0
}
