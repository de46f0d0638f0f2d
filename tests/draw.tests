// These tests see only what a user of the package does.
import contours { ContourMap, Point, Polyline, Range }
import ./helpers { Sample, levels_of, points, sample }

type Ph = F64 where 0.0 <= it <= 14.0
type Percent = Int where 0 <= it <= 100
type Tilt = F64 where it.abs() <= 90.0

data Soil {
  x: F64,
  y: F64,
  label: Text = "",
  ph: Ph? = none,
  moisture: Percent? = none,
  height: F64? = none,
  tilt: Tilt? = none,
}

fn plot() -> List<Soil> {
  [
    Soil { x: 0, y: 0, ph: 5.0, moisture: 10, height: 1.0, tilt: -20.0 },
    Soil { x: 8, y: 0, ph: 7.0, moisture: 10, height: 2.0, tilt: 30.0 },
    Soil { x: 0, y: 8, ph: 5.0, moisture: 50, height: 3.0, tilt: 5.0 },
    Soil { x: 8, y: 8, moisture: 50 },
  ]
}

test "the named reading is contoured over the points that have it" {
  map = contours.draw(plot(), "ph", :step(0.5))
  expect levels_of(map) == [5.5, 6.0, 6.5]
  expect map.contours[0].lines.map(line => line.points)
    == [[Point { x: 2, y: 6 }, Point { x: 2, y: 0 }]]
  expect map.used == 3 and map.skipped == 1 and map.declared_range == Range.closed(0, 14)
}

test "another reading of the same records has its own points, range and levels" {
  map = contours.draw(plot(), "moisture", :at_most(3))
  expect levels_of(map) == [20.0, 30.0, 40.0]
  expect map.contours[0].lines[0].points.all(point => point.y == 2.0)
  expect map.used == 4 and map.skipped == 0 and map.declared_range == Range.closed(0, 100)
}

test "by default there are at most ten levels" {
  expect levels_of(contours.draw(plot(), "ph")) == [5.2, 5.4, 5.6, 5.8, 6.0, 6.2, 6.4, 6.6, 6.8]
}

test "levels can cover the whole declared range" {
  map = contours.draw(plot(), "ph", :step(3), over: :declared)
  expect levels_of(map) == [0.0, 3.0, 6.0, 9.0, 12.0]
  expect map.contours.map(contour => contour.lines.size) == [0, 0, 1, 0, 0]
}

test "a reading with no plain bounds can only be contoured over what was measured" {
  expect levels_of(contours.draw(plot(), "height", :step(1))) == [2.0]
  expect contours.draw(plot(), "height", over: :declared) fails :unbounded_range
  expect levels_of(contours.draw(plot(), "tilt", :step(20))) == [0.0, 20.0]
  expect contours.draw(plot(), "tilt", over: :declared) fails :unclear_range("it.abs() <= 90.0")
}

test "a name that isn't a numeric field is refused, even with no records" {
  samples = plot().first_items(each(0, 4))
  expect contours.draw(samples, "salt") fails :no_such_field("salt")
  expect contours.draw(samples, "label") fails :not_numeric("label")
  expect contours.draw(samples, "ph", x: "east") fails :no_such_field("east")
  expect contours.draw(samples, "ph", y: "label") fails :not_numeric("label")
}

test "a survey that's too small for a triangle has no lines" {
  size = each(0..3)
  map = contours.draw(plot().first_items(size), "ph")
  expect map.used == size and map.contours.all(contour => contour.lines.is_empty())
}

type Rainfall = Decimal(1)
pub type Gauge { east: i32, north: i32?, rain: Rainfall } where 0 <= rain <= 500
Gauge is contours.Field { may read }

test "coordinates can have any names and types, in a record with private fields" {
  gauges = [
    Gauge { east: 0, north: 0, rain: 0 },
    Gauge { east: 10, north: 0, rain: 2.5 },
    Gauge { east: 0, north: 10, rain: 2.5 },
    Gauge { east: 3, north: none, rain: 400 },
  ]

  map = contours.draw(gauges, "rain", :step(1.25), x: "east", y: "north")
  expect levels_of(map) == [1.25]
    and map.skipped == 1
    and map.declared_range == Range.closed(0, 500)
  expect map.contours[0].lines[0].points == [Point { x: 0, y: 5 }, Point { x: 5, y: 0 }]
}

type Coordinate = Int where -6 <= it <= 6
type Count = Int where 1 <= it <= 12
data Station { x: Coordinate, y: Coordinate, ph: Ph? }

fn distance(a: Point, b: Point) -> F64 { (a.x - b.x).hypot(a.y - b.y) }

fn is_on_crossed_edge(map: ContourMap, point: Point, level: F64) -> Bool {
  map.triangles.any(triangle => {
    corners = triangle.map(corner => map.sites[corner])
    corners.any(a => corners.any(b => {
      detour =
        distance(a.position, point) + distance(point, b.position) - distance(a.position, b.position)
      a.reading < level <= b.reading and detour < 1e-12
    }))
  })
}

test "every map keeps the rules" (stations: List<Station>, count: Count, over: contours.Span) {
  map = contours.draw(stations, "ph", :at_most(count), over)
  expect map.skipped == stations.count(station => station.ph is none)
  expect map.used + map.skipped == stations.size

  for i, contour in map.contours {
    expect 0.0 <= contour.level <= 14.0 and (i == 0 or map.contours[i - 1].level < contour.level)
    for line in contour.lines {
      expect line.points.all(point => is_on_crossed_edge(map, point, contour.level))
    }
  }
}

test "neither skipped records nor their order affect the lines" (stations: List<Station>) {
  map = contours.draw(stations, "ph")
  expect contours.draw(stations.reversed(), "ph") == map
  expect contours.draw(stations.filter(station => station.ph is not none), "ph")
    == ContourMap { ..map, skipped: 0 }
}

test "any numbers give finite lines, or are refused as infinite" (
  records: [Sample<F64>; 6],
  count: Count,
) {
  is_infinite = records.any(record => {
    numbers = [record.x, record.y, record.value]
    not numbers.any(number => number.is_nan()) and not numbers.all(number => number.is_finite())
  })

  if is_infinite {
    expect contours.draw(records, "value", :at_most(count)) fails :infinite_number(_)
    return
  }

  for contour in contours.draw(records, "value", :at_most(count)).contours {
    for line in contour.lines {
      expect line.points.all(point => point.x.is_finite() and point.y.is_finite())
    }
  }
}

data Roving { x: F64 where it == -999.0 or it >= 0.0, y: F64, value: F64 }

test "a code in a coordinate counts as a place, even if its type has an `or`" {
  records = [
    Roving { x: 0, y: 0, value: 5 },
    Roving { x: 0, y: 8, value: 5 },
    Roving { x: -999, y: 0, value: 7 },
  ]

  map = contours.draw(records, "value", :step(1))
  expect map.used == 3 and levels_of(map) == [6.0]
  expect map.contours[0].lines
    == [Polyline { points: points([(-499.5, 0), (-499.5, 4)]), is_closed: false }]
}

test "a ridge that only just reaches a level gets a line that runs out and back" {
  corners = [sample(0, 0, 0), sample(12, 0, 0), sample(12, 8, 0), sample(0, 8, 0)]
  map = contours.draw(corners[..] + [sample(4, 4, 5), sample(8, 4, 5)], "value", :levels([5]))
  expect map.contours.map(contour => contour.lines)
    == [[Polyline { points: points([(4, 4), (8, 4), (4, 4)]), is_closed: true }]]
}

test "a long step is multiplied in decimal near zero, and in floats farther out" {
  (low, high, level) = each((899.9, 900.1, 899.9999999999999), (999.9, 1000.1, 1000.0))
  records = [sample(0, 0, low), sample(8, 0, high)]
  expect levels_of(contours.draw(records, "value", :step(1.0 / 3.0))) == [level]
}
