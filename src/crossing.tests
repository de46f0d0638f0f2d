fn site(x: F64, y: F64, reading: F64) -> Site { Site { position: Point { x, y }, reading } }

test "a level is reached in proportion to the readings" {
  expect crossing(site(2, 10, 1), site(10, 6, 5), 2) == Point { x: 4, y: 9 }
}

test "a level that equals the upper reading is reached exactly at its site" {
  expect crossing(site(1e9, 0.7, 1), site(0.1, -0.3, 5), 5) == Point { x: 0.1, y: -0.3 }
}

test "an edge that runs due north keeps its x" {
  expect crossing(site(0.1, 0, 0), site(0.1, 1, 100), F64(each(1..100))).x == 0.1
}

test "the largest numbers don't overflow" {
  huge = F64.max_value()
  expect crossing(site(-huge, huge, -huge), site(huge, huge, huge), 0) == Point { x: 0, y: huge }
}

test "a crossing is never beyond its edge's ends" (from: Point, to: Point, readings: [F64; 3]) {
  if not [from.x, from.y, to.x, to.y].all(number => number.is_finite()) { return }
  [low, level, high] = readings.sorted_by(reading => reading) else panic("there are three")
  if not (low.is_finite() and high.is_finite() and low < level) { return }

  point = crossing(site(from.x, from.y, low), site(to.x, to.y, high), level)
  expect min(from.x, to.x) <= point.x <= max(from.x, to.x)
  expect min(from.y, to.y) <= point.y <= max(from.y, to.y)
}

// The claims say nothing of huge numbers, and their tolerance is wider than a tiny edge.
test "a crossing is in proportion at any scale" {
  length = F64(1).ldexp(each(-1000, -30, 30, 1019))
  unit = F64(1).ldexp(each(-1074, -200, 200, 1022))
  below = site(2.0 * length, 10.0 * length, -2.0 * unit)
  above = site(10.0 * length, 6.0 * length, 2.0 * unit)
  expect crossing(below, above, -unit) == Point { x: 4, y: 9 } * length
}
