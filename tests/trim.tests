// Worked cases of trimming a map.
import contours { ContourMap, Point, Problem, RingFault, Spacing }
import ./helpers { any_records, from_lowest, grid_with_gap, hill, levels_of, points, sample }

test "a side of exactly max_edge is kept" {
  whole = contours.draw(hill(), "value", :step(5))
  expect whole.triangles.size == 4 and levels_of(whole) == [5.0]
  expect contours.draw(hill(), "value", :step(5), max_edge: 8) == whole
  expect whole.cut_off.is_empty()
}

test "a longer side drops its triangle" {
  map = contours.draw(hill(), "value", :step(5), max_edge: each(7.9, F64(8).nextafter(0)))
  expect map.triangles.is_empty() and map.used == 5 and map.sites.size == 5
}

test "if every site is cut off, there are no measured levels" {
  map = contours.draw(hill(), "value", each(Spacing.step(5), :at_most(10)), max_edge: 7.9)
  expect map.cut_off == [0, 1, 2, 3, 4] and map.contours.is_empty()
}

data Acidity { x: F64, y: F64, ph: F64 where 0.0 <= it <= 14.0 }

test "declared levels stay, even if every site is cut off" {
  records = hill().map(record => Acidity { x: record.x, y: record.y, ph: record.value })
  map = contours.draw(records, "ph", :step(5), :declared, max_edge: 7.9)
  expect levels_of(map) == [0.0, 5.0, 10.0]
  expect map.contours.all(contour => contour.lines.is_empty())
}

test "a far station that's cut off doesn't use up the levels" {
  records = hill() + [sample(40, 4, 100)]
  expect contours.draw(records, "value", :step(5)).contours.size == 19

  map = contours.draw(records, "value", :step(5), max_edge: 8)
  expect map.used == 6 and map.cut_off == [5] and levels_of(map) == [5.0]
  [line] = map.contours[0].lines else panic("one line")
  expect line.is_closed and from_lowest(line.points) == points([(2, 2), (6, 2), (6, 6), (2, 6)])
}

test "max_levels counts the levels of the sites that aren't cut off" {
  records = hill() + [sample(40, 4, 99_999_999)]
  expect contours.draw(records, "value", :step(1)) fails :too_many_levels(..)
  expect levels_of(contours.draw(records, "value", :step(1), max_edge: 8))
    == List.filled_by(9, i => F64(i + 1))

  problem = Problem.too_many_levels(1, 8, 0, 10)
  expect contours.draw(records, "value", :step(1), max_levels: 8, max_edge: 8) fails problem
}

test "a site that never had a triangle isn't cut off" {
  row = [sample(0, 0, 0), sample(4, 0, 5), sample(8, 0, 10)]
  map = contours.draw(row, "value", :step(5), max_edge: 1)
  expect map.cut_off.is_empty() and levels_of(map) == [5.0] and map.contours[0].lines.is_empty()
  expect map == contours.draw(row, "value", :step(5))
}

test "a line stops at a gap in the samples, and goes on beyond it" {
  expect contours.draw(grid_with_gap(), "value", :step(5)).triangles.size == 30

  map = contours.draw(grid_with_gap(), "value", :step(5), max_edge: 15)
  expect map.triangles.size == 28 and map.contours[2].level == 15.0
  ends = map.contours[2].lines.map(line => (line.points[0], line.points[line.points.size - 1]))
  expect ends.map(((from, to)) => (from.x, from.y, to.x, to.y)).sorted()
    == [(15.0, 15.0, 15.0, 0.0), (15.0, 40.0, 15.0, 25.0)]
}

test "a max_edge that isn't finite and above 0 is refused, whatever the records are" {
  length = each(0.0, -1.0, F64.infinity())
  expect contours.draw(any_records(), "value", max_edge: length) fails :bad_max_edge(length)
  expect "{Problem.bad_max_edge(-1)}" == "max_edge has to be finite and above 0, but it's -1"
}

test "a max_edge that's NaN is refused" {
  expect contours.draw(any_records(), "value", max_edge: F64.nan()) fails :bad_max_edge(_)
}

fn hill_within(boundary: [(F64, F64)]) -> ContourMap {
  contours.draw(hill(), "value", :step(5), boundary: points(boundary))
}

fn hill_without(holes: [List<(F64, F64)>]) -> ContourMap {
  contours.draw(hill(), "value", :step(5), holes: holes.map(hole => points(hole)))
}

fn open_lines(map: ContourMap) -> List<List<Point>> {
  [contour] = map.contours else panic("one level")
  expect contour.level == 5.0 and contour.lines.all(line => not line.is_closed)
  contour.lines.map(line => line.points).sorted_by(line => line[0].x)
}

test "a boundary along the hill's edge cuts off a far station, as max_edge does" {
  records = hill() + [sample(40, 4, 100)]
  boundary = points([(0, 0), (0, 8), (8, 8), (8, 0), (0, 0)])
  expect contours.draw(records, "value", :step(5), boundary: boundary)
    == contours.draw(records, "value", :step(5), max_edge: 8)
}

test "a notch or a pond drops the one triangle that it shares area with, and opens the line" {
  map = each(
    hill_within([(0, 0), (3, 0), (4, 1), (5, 0), (8, 0), (8, 8), (0, 8)]),
    hill_within([(0, 0), (4, 4), (8, 0), (8, 8), (0, 8)]),
    hill_without([[(3, 1), (5, 1), (4, 2)]]),
    hill_without([[(0, 0), (8, 0), (4, 4)]]),
  )

  expect map.triangles.map(triangle => triangle.sorted()).sorted()
    == [[0, 1, 2], [1, 2, 4], [2, 3, 4]]
  expect open_lines(map) == [points([(6, 2), (6, 6), (2, 6), (2, 2)])] and map.cut_off.is_empty()
}

test "a ring that only touches the ground changes nothing" {
  map = each(
    hill_without([[(0, 0), (8, 0), (4, -4)]]),
    hill_within([(0, 0), (4, 0), (4, 0), (8, 0), (8, 8), (0, 8)]),
  )

  expect map == contours.draw(hill(), "value", :step(5))
}

test "a ring that reaches over a side by the least float drops its triangle" {
  expect hill_without([[(4, 5e-324), (8, -4), (0, -4)]]).triangles.size == 3
  expect hill_within([(0, 0), (4, 5e-324), (8, 0), (8, 8), (0, 8)]).triangles.size == 3
  expect hill_within([(0, 0), (4, -5e-324), (8, 0), (8, 8), (0, 8)]).triangles.size == 4
}

test "a ring may be as large as the floats" {
  huge = F64.max_value()
  ring = [(-huge, -huge), (huge, -huge), (huge, huge), (-huge, huge)]
  expect hill_within(ring).triangles.size == 4 and hill_without([ring]).triangles.is_empty()
  expect hill_within(ring[..3]).triangles.size == 2
}

test "two ponds leave two open lines" {
  expect open_lines(hill_without([[(3, 1), (5, 1), (4, 2)], [(3, 7), (5, 7), (4, 6)]]))
    == [points([(2, 6), (2, 2)]), points([(6, 2), (6, 6)])]
}

test "a ditch drops the triangles that it crosses, though it holds none of their corners" {
  map = hill_without([[(-1, 1), (9, 1), (9, 2), (-1, 2)]])
  expect map.triangles.size == 1 and map.cut_off == [0, 3]
  expect open_lines(map) == [points([(6, 6), (2, 6)])]
}

fn expect_refused(pairs: [(F64, F64)], fault: RingFault) {
  (records, ring) = (any_records(), points(pairs))
  expect contours.draw(records, "value", boundary: ring) fails :bad_ring(:boundary, fault)
  expect contours.draw(records, "value", holes: [ring]) fails :bad_ring(:hole(0), fault)
}

test "a ring with too few points is refused, whatever the records are" {
  expect_refused([(0.0, 0.0), (8.0, 0.0), (0.0, 0.0)].first_items(each(0, 3)), :too_few_points)
}

test "a ring that runs back along itself is refused" {
  fault = RingFault.meets_itself(Point { x: 8, y: 0 }, Point { x: 0, y: 0 })
  expect_refused([(0, 0), (4, 0), (8, 0)], fault)
}

test "a ring that crosses itself is refused" {
  fault = RingFault.meets_itself(Point { x: 0, y: 0 }, Point { x: 8, y: 8 })
  expect_refused([(0, 0), (8, 8), (8, 0), (0, 8)], fault)
}

test "a ring that touches itself is refused" {
  fault = RingFault.meets_itself(Point { x: 0, y: 0 }, Point { x: 8, y: 0 })
  expect_refused([(0, 0), (8, 0), (8, 8), (4, 0), (0, 8)], fault)
}

test "a bad hole is named by its position" {
  holes = [points([(3, 1), (5, 1), (4, 2)]), points([(3, 7), (5, 7), (F64.nan(), 6)])]
  problem = Problem.bad_ring(:hole(1), :not_finite(2))
  expect contours.draw(any_records(), "value", holes: holes) fails problem
  expect "{problem}" == "hole 1 has a coordinate that isn't finite, in its point at index 2"
}

test "README.md's example trims by max_edge and a pond together" {
  pond = points([(3, 1), (5, 1), (4, 2)])
  map = contours.draw(hill() + [sample(40, 4, 100)], "value", :step(5), max_edge: 10, holes: [pond])
  expect map.cut_off == [5] and open_lines(map) == [points([(6, 2), (6, 6), (2, 6), (2, 2)])]
  expect map.outline().map(line => from_lowest(line.points))
    == [points([(0, 0), (4, 4), (8, 0), (8, 8), (0, 8)])]
}

test "a line through a site stops there only if the dropped triangle is on its lower side" {
  map = contours.draw(grid_with_gap(), "value", :step(10), max_edge: 15)
  expect levels_of(map) == [10.0, 20.0, 30.0]
  expect map.contours[0].lines.map(line => line.points.size) == [5]
  expect map.contours[2].lines.map(line => line.points).sorted_by(line => line[0].y)
    == [points([(30, 20), (30, 10), (30, 0)]), points([(30, 40), (30, 30), (30, 20)])]
}

test "a line along a side goes with the lower triangle beside it" {
  records = [sample(-9, 0, 0), sample(0, -4, 5), sample(0, 4, 5), sample(9, 0, 10)]
  (lower, higher) = (points([(-1, 0), (-2, 1), (-2, -1)]), points([(1, 0), (2, 1), (2, -1)]))
  acidity = records.map(record => Acidity { x: record.x, y: record.y, ph: record.value })
  expect contours.draw(acidity, "ph", :step(5), :declared, holes: [higher]).contours[1].lines.size
    == 1
  expect contours.draw(acidity, "ph", :step(5), :declared, holes: [lower]).contours[1].lines
    .is_empty()
}
