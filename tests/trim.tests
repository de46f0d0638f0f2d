// Worked cases of trimming a map.
import contours { Problem, Spacing }
import ./hill { Sample, from_lowest, grid_with_gap, hill, levels_of, points, sample }

test "a side of exactly max_edge is kept" {
  whole = contours.draw(hill(), "value", :step(5))
  expect whole.triangles.size == 4 and levels_of(whole) == [5.0]
  expect contours.draw(hill(), "value", :step(5), max_edge: 8) == whole
  expect whole.cut_off.is_empty()
}

test "a longer side drops its triangle" {
  map = contours.draw(hill(), "value", :step(5), max_edge: each(7.9, F64(8).nextafter(0)))
  expect map.triangles.is_empty() and map.used == 5 and map.sites.size == 5
}

test "if every site is cut off, there are no measured levels" {
  map = contours.draw(hill(), "value", each(Spacing.step(5), :at_most(10)), max_edge: 7.9)
  expect map.cut_off == [0, 1, 2, 3, 4] and map.contours.is_empty()
}

data Acidity { x: F64, y: F64, ph: F64 where 0.0 <= it <= 14.0 }

test "declared levels stay, even if every site is cut off" {
  records = hill().map(record => Acidity { x: record.x, y: record.y, ph: record.value })
  map = contours.draw(records, "ph", :step(5), :declared, max_edge: 7.9)
  expect levels_of(map) == [0.0, 5.0, 10.0]
  expect map.contours.all(contour => contour.lines.is_empty())
}

test "a far station that's cut off doesn't use up the levels" {
  records = hill() + [sample(40, 4, 100)]
  expect contours.draw(records, "value", :step(5)).contours.size == 19

  map = contours.draw(records, "value", :step(5), max_edge: 8)
  expect map.used == 6 and map.cut_off == [5] and levels_of(map) == [5.0]
  [line] = map.contours[0].lines else panic("one line")
  expect line.is_closed and from_lowest(line.points) == points([(2, 2), (6, 2), (6, 6), (2, 6)])
}

test "max_levels counts the levels of the sites that aren't cut off" {
  records = hill() + [sample(40, 4, 99_999_999)]
  expect contours.draw(records, "value", :step(1)) fails :too_many_levels(..)
  expect levels_of(contours.draw(records, "value", :step(1), max_edge: 8))
    == List.filled_by(9, i => F64(i + 1))

  problem = Problem.too_many_levels(1, 8, 0, 10)
  expect contours.draw(records, "value", :step(1), max_levels: 8, max_edge: 8) fails problem
}

test "a site that never had a triangle isn't cut off" {
  row = [sample(0, 0, 0), sample(4, 0, 5), sample(8, 0, 10)]
  map = contours.draw(row, "value", :step(5), max_edge: 1)
  expect map.cut_off.is_empty() and levels_of(map) == [5.0] and map.contours[0].lines.is_empty()
  expect map == contours.draw(row, "value", :step(5))
}

test "a line stops at a gap in the samples, and goes on beyond it" {
  expect contours.draw(grid_with_gap(), "value", :step(5)).triangles.size == 30

  map = contours.draw(grid_with_gap(), "value", :step(5), max_edge: 15)
  expect map.triangles.size == 28 and map.contours[2].level == 15.0
  ends = map.contours[2].lines.map(line => (line.points[0], line.points[line.points.size - 1]))
  expect ends.map(((from, to)) => (from.x, from.y, to.x, to.y)).sorted()
    == [(15.0, 15.0, 15.0, 0.0), (15.0, 40.0, 15.0, 25.0)]
}

// The last has a problem of its own.
fn any_records() -> List<Sample> { each(hill(), [], [sample(0, 0, F64.infinity())]) }

test "a max_edge that isn't finite and above 0 is refused, whatever the records are" {
  length = each(0.0, -1.0, F64.infinity())
  expect contours.draw(any_records(), "value", max_edge: length) fails :bad_max_edge(length)
  expect "{Problem.bad_max_edge(-1)}" == "max_edge has to be finite and above 0, but it's -1"
}

test "a max_edge that's NaN is refused" {
  expect contours.draw(any_records(), "value", max_edge: F64.nan()) fails :bad_max_edge(_)
}
