// Worked cases of trimming a map.
import contours { Point, Problem }
import ./hill { Sample, grid_with_gap, hill, levels_of, points, sample }

test "a side of exactly max_edge is kept" {
  whole = contours.draw(hill(), "value", :step(5))
  expect whole.triangles.size == 4 and levels_of(whole) == [5.0]
  expect contours.draw(hill(), "value", :step(5), max_edge: 8) == whole
}

test "a longer side drops its triangle" {
  map = contours.draw(hill(), "value", :step(5), max_edge: each(7.9, F64(8).nextafter(0)))
  expect map.triangles.is_empty() and map.used == 5 and map.sites.size == 5
}

test "a line stops at a gap in the samples, and goes on beyond it" {
  expect contours.draw(grid_with_gap(), "value", :step(5)).triangles.size == 30

  map = contours.draw(grid_with_gap(), "value", :step(5), max_edge: 15)
  expect map.triangles.size == 28 and map.contours[2].level == 15.0
  ends = map.contours[2].lines.map(line => (line.points[0], line.points[line.points.size - 1]))
  expect ends.map(((from, to)) => (from.x, from.y, to.x, to.y)).sorted()
    == [(15.0, 15.0, 15.0, 0.0), (15.0, 40.0, 15.0, 25.0)]
}

// The last has a problem of its own.
fn any_records() -> List<Sample> { each(hill(), [], [sample(0, 0, F64.infinity())]) }

test "a max_edge that isn't finite and above 0 is refused, whatever the records are" {
  length = each(0.0, -1.0, F64.infinity())
  expect contours.draw(any_records(), "value", max_edge: length) fails :bad_max_edge(length)
  expect "{Problem.bad_max_edge(-1)}" == "max_edge has to be finite and above 0, but it's -1"
}

test "a max_edge that's NaN is refused" {
  expect contours.draw(any_records(), "value", max_edge: F64.nan()) fails :bad_max_edge(_)
}
