// Maps that are drawn from the caller's own list of levels.
import contours { Contour, ContourMap, Point, Problem, Spacing, Span }
import ./helpers { Sample, any_records, from_lowest, hill, levels_of, points, sample, square }

fn closed_line(contour: Contour) -> List<Point> {
  [line] = contour.lines else panic("one line")
  expect line.is_closed
  from_lowest(line.points)
}

fn line_counts(map: ContourMap) -> List<Int> { map.contours.map(contour => contour.lines.size) }

test "listed levels have the lines that a step gives them" {
  map = contours.draw(hill(), "value", :levels([2.5, 7.5]))
  expect levels_of(map) == [2.5, 7.5]
  expect closed_line(map.contours[0]) == points([(1, 1), (7, 1), (7, 7), (1, 7)])
  expect closed_line(map.contours[1]) == points([(3, 3), (5, 3), (5, 5), (3, 5)])

  stepped = contours.draw(hill(), "value", :step(2.5)).contours
  expect map.contours == [stepped[0], stepped[2]]
}

test "neither order nor repeats matter" {
  expect contours.draw(hill(), "value", :levels([7.5, 2.5, 7.5]))
    == contours.draw(hill(), "value", :levels([2.5, 7.5]))
}

test "-0 counts as 0" {
  listed = each<List<F64>>([-0.0, 0.0], [0.0, -0.0], [-0.0])
  map = contours.draw(hill(), "value", :levels(listed))
  expect levels_of(map).map(level => level.bits()) == [0] and line_counts(map) == [0]
}

test "a level that no reading reaches has no lines, whatever the span and the limit" {
  listed: List<F64> = [-3, 0, 5, 10, 12]
  map = contours.draw(hill(), "value", :levels(listed))
  expect levels_of(map) == listed and line_counts(map) == [0, 0, 1, 0, 0]
  expect closed_line(map.contours[2]) == points([(2, 2), (6, 2), (6, 6), (2, 6)])
  expect contours.draw(hill(), "value", :levels(listed), each(Span.all), max_levels: each(1, 0))
    == map
}

type Ph = F64 where 0.0 <= it <= 14.0

test "a record without the reading is skipped" {
  map = contours.draw(square<Ph?>([5.0, 7.0, 5.0, none]), "value", :levels([8.5, 5.5, 6.5]))
  expect map.used == 3 and map.skipped == 1 and levels_of(map) == [5.5, 6.5, 8.5]
  expect map.contours.map(contour => contour.lines.map(line => line.points))
    == [[points([(2, 6), (2, 0)])], [points([(6, 2), (6, 0)])], []]
}

test "a survey with no records has the same levels" {
  map = contours.draw(List<Sample<Ph?>>(), "value", :levels([8.5, 5.5, 6.5]))
  expect levels_of(map) == [5.5, 6.5, 8.5] and line_counts(map) == [0, 0, 0]
}

test "the levels stay when some sites or all are cut off" {
  records = hill() + [sample(40, 4, 100)]
  map = contours.draw(records, "value", :levels([5, 50]), max_edge: 8)
  expect levels_of(map) == [5.0, 50.0] and line_counts(map) == [1, 0] and map.cut_off == [5]
  expect closed_line(map.contours[0]) == points([(2, 2), (6, 2), (6, 6), (2, 6)])

  bare = contours.draw(records, "value", :levels([5, 50]), max_edge: 7.9)
  expect levels_of(bare) == [5.0, 50.0] and line_counts(bare) == [0, 0]
  expect bare.cut_off == [0, 1, 2, 3, 4, 5]
}

test "a listed level along a side goes or stays with the lower triangle" {
  records = [sample(0, 0, 0), sample(4, -4, 5), sample(4, 4, 5), sample(10, 0, 10)]
  whole = contours.draw(records, "value", :levels([5]))
  [line] = whole.contours[0].lines else panic("one line")
  expect not line.is_closed and line.points == points([(4, 4), (4, -4)])

  low = contours.draw(records, "value", :levels([5]), holes: [points([(6, -1), (7, 0), (6, 1)])])
  expect low.contours == whole.contours and low.cut_off == [3]

  high = contours.draw(records, "value", :levels([5]), holes: [points([(2, -1), (3, 0), (2, 1)])])
  expect levels_of(high) == [5.0] and line_counts(high) == [0] and high.cut_off == [0]
}

test "an empty list is refused, whatever the records are" {
  expect contours.draw(any_records(), "value", :levels([])) fails :no_levels
  expect "{Problem.no_levels}" == "the list of levels is empty"
}

test "a number that isn't finite is refused and named, whatever the records are" {
  (listed, named) = each<(List<F64>, Text)>(
    ([5.0, F64.nan()], "[NaN]"),
    ([F64.infinity()], "[Infinity]"),
    ([-F64.infinity(), 5.0, F64.nan()], "[-Infinity, NaN]"),
  )

  expect contours.draw(any_records(), "value", :levels(listed)) fails problem
    and problem is :bad_levels(_)
    and "{problem}".contains(named)
}

test "a bad max_edge or ring is refused before a bad list" {
  (records, listed) = (any_records(), each<List<F64>>([], [5.0, F64.nan()], [F64.infinity()]))
  expect contours.draw(records, "value", :levels(listed), max_edge: 0) fails :bad_max_edge(_)
  expect contours.draw(records, "value", :levels(listed), holes: [[]]) fails :bad_ring(..)
}

test "a level outside the declared range is refused, whatever the records and the span are" {
  records = square<Ph>([5, 7, 5, 6]).first_items(each(0, 4))
  problem = Problem.bad_levels([15, -1])
  expect contours.draw(records, "value", :levels([15, 6, -1]), each(Span.all)) fails problem
  expect "{problem}"
    == "levels have to be finite and in the reading's declared range, which rules out [15, -1]"
}

type Depth = F64 where it > 0.0

test "a closed end of the range can be listed, and an open one can't" {
  expect levels_of(contours.draw(List<Sample<Ph>>(), "value", :levels([14, 0]))) == [0.0, 14.0]

  depths = List<Sample<Depth>>()
  expect levels_of(contours.draw(depths, "value", :levels([5e-324, 1e308]))) == [5e-324, 1e308]
  expect contours.draw(depths, "value", :levels([0])) fails :bad_levels(_)
}

test "an integer type limits a list by its range, and allows fractions" {
  problem = Problem.bad_levels([255.5])
  expect contours.draw(List<Sample<u8>>(), "value", :levels([255, 0.5, 255.5])) fails problem
}

type Tilt = F64 where it.abs() <= 90.0

test "with an unclear condition, levels from the lowest reading to the highest are drawn" {
  (spacing, over) = (Spacing.levels([30, 0, -20]), each(Span.all))
  expect contours.draw(square<Tilt>([-20, 30, 5, 5]), "value", spacing, over)
    == contours.draw(square<F64>([-20, 30, 5, 5]), "value", spacing)

  bare = contours.draw(square<Tilt>([-20, 30, 5, 5]), "value", spacing, over, max_edge: 1)
  expect levels_of(bare) == [-20.0, 0.0, 30.0] and bare.cut_off.size == 4
}

test "with an unclear condition, a level beyond the readings is refused" {
  (records, over) = (square<Tilt>([-20, 30, 5, 5]), each(Span.all))
  problem = Problem.unclear_levels([100, -21], "it.abs() <= 90.0")
  expect contours.draw(records, "value", :levels([100, 0, -21]), over) fails problem
  expect contours.draw(records[..0], "value", :levels([100, -21]), over) fails problem
  expect "{problem}"
    == "the condition it.abs() <= 90.0 may rule out the levels beyond the readings: [100, -21]"
}

test "any finite numbers come back once each, with finite lines" (
  records: [(i8, i8, F64); 5],
  listed: List<F64>,
  over: Span,
  max_levels: Int,
) {
  samples = records.map(((x, y, value)) => sample(F64(x), F64(y), value))
  map = contours.draw(samples, "value", :levels(listed), over, max_levels: max_levels) catch e {
    if listed.is_empty() {
      expect e is :no_levels
    } else if listed.all(level => level.is_finite()) {
      expect e is :infinite_number(index) and samples[index].value.abs() == F64.infinity()
    } else {
      expect e is :bad_levels(named) and named.size == listed.count(level => not level.is_finite())
    }

    return
  }

  expect not listed.is_empty() and map.contours.all(contour => listed.has(contour.level))
  expect listed.all(level => map.contours.count(contour => contour.level == level) == 1)
  for contour in map.contours {
    expect contour.level.is_finite()
    expect contour.lines.all(line => line.points.all(at => at.x.is_finite() and at.y.is_finite()))
  }
}

test "README.md's example has a line for lime, and none for iron" {
  records = [sample(0, 0, 4.8), sample(8, 0, 6.8), sample(0, 8, 4.8)]
  map = contours.draw(records, "value", :levels([5.8, 7.3]))
  expect levels_of(map) == [5.8, 7.3] and line_counts(map) == [1, 0]
  expect map.contours[0].lines[0].points == points([(4, 4), (4, 0)])
}
