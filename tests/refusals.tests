// Which refusal a call gets if it has several faults, and what each one says.
import contours { ContourMap, Point, Problem, RingFault, Spacing }
import ./helpers { Sample, points, sample, wedge }

fn plain_wedge() -> List<Sample<F64>> { wedge.map(((x, y, value)) => sample(x, y, value)) }

fn message_of(draw: fn() -> ContourMap fails Problem) -> Text {
  _ = draw() catch problem { return "{problem}" }
  panic("the call is refused")
}

test "a call with six faults is refused for the first that hasn't been mended" {
  records = plain_wedge()
  pond = points([(1, 1), (2, 1), (1, 2)])
  (crossed, short) = (points([(0, 0), (8, 8), (8, 0), (0, 8)]), points([(0, 0), (8, 0)]))
  for mended, expected in [
    "max_edge has to be finite and above 0, but it's 0",
    "the boundary has fewer than three different points",
    "hole 1 crosses, touches or runs back along itself, on its side from (0, 0) to (8, 8)",
    "the records have no field named salt",
    "the list of levels is empty",
    "the records have no field named east",
  ] {
    boundary = if mended < 2 { short } else { points([(0, 0), (8, 0), (0, 8)]) }
    holes: List<List<Point>> = if mended < 3 { [pond, crossed, short] } else { [pond] }
    message = message_of(
      () => contours.draw(
        records,
        if mended < 4 { "salt" } else { "value" },
        if mended < 5 { :levels([]) } else { :levels([6]) },
        x: "east",
        max_edge: if mended < 1 { 0.0 } else { 20.0 },
        boundary: boundary,
        holes: holes,
      )
    )

    expect message == expected
  }
}

data Logged { x: F64, y: F64, value: F64 where it == -999.0 or 0.0 <= it <= 14.0 }

test "an `or` is refused after a bad list or record, and before a bad count or step" {
  records = wedge.map(((x, y, value)) => Logged { x, y, value })
  max_edge = each(none, some(1.0))
  expect contours.draw(records, "value", :levels([]), max_edge: max_edge) fails :no_levels

  for spacing in [Spacing.step(-1), :at_most(0), :levels([6, 100])] {
    expect message_of(() => contours.draw(records, "value", spacing, max_edge: max_edge))
      == "levels can't cover a range with the condition it == -999.0 or 0.0 <= it <= 14.0"
  }

  with_stray = records + [Logged { x: F64.infinity(), y: 0, value: 5 }]
  for spacing in [Spacing.step(1), :levels([6])] {
    expect message_of(() => contours.draw(with_stray, "value", spacing, max_edge: max_edge))
      == "the record at index 3 has an infinite reading or coordinate"
  }
}

test "a range that lacks an end is refused before a bad count or step" {
  records = plain_wedge()
  spacing = each(Spacing.at_most(0), :step(-1))
  expect message_of(() => contours.draw(records, "value", spacing, :declared))
    == "levels can't cover a range that lacks a lower or an upper bound"
}

test "a step that's bad or too fine is named" {
  records = plain_wedge()
  expect message_of(() => contours.draw(records, "value", :step(-1)))
    == "the step between levels has to be finite and above 0, but it's -1"
  expect message_of(() => contours.draw(records, "value", :step(1e-20)))
    == "levels that are 1e-20 apart are too close to tell apart"
}

data Labeled { x: F64, y: F64, value: F64, label: Text = "" }

test "a reading that isn't a number is named" {
  records = wedge.map(((x, y, value)) => Labeled { x, y, value })
  expect message_of(() => contours.draw(records, "label"))
    == "the field label doesn't hold a number"
}

test "each problem has a message" {
  crossing = RingFault.meets_itself(Point { x: 0, y: 1 }, Point { x: 8, y: 2.5 })
  (problem, message) = each<(Problem, Text)>(
    (:no_such_field("salt"), "the records have no field named salt"),
    (:not_numeric("label"), "the field label doesn't hold a number"),
    (:infinite_number(3), "the record at index 3 has an infinite reading or coordinate"),
    (:bad_count(0), "the number of levels has to be at least 1, but it's 0"),
    (:bad_step(-1), "the step between levels has to be finite and above 0, but it's -1"),
    (:step_too_fine(1e-20), "levels that are 1e-20 apart are too close to tell apart"),
    (:unbounded_range, "levels can't cover a range that lacks a lower or an upper bound"),
    (:unclear_range("it != 0"), "levels can't cover a range with the condition it != 0"),
    (
      :too_many_levels(1, 8, 0, 10),
      "a step of 1 from 0 to 10 gives more levels than max_levels (8)",
    ),
    (:bad_max_edge(-1), "max_edge has to be finite and above 0, but it's -1"),
    (:bad_ring(:boundary, :too_few_points), "the boundary has fewer than three different points"),
    (
      :bad_ring(:hole(1), :not_finite(2)),
      "hole 1 has a coordinate that isn't finite, in its point at index 2",
    ),
    (
      :bad_ring(:hole(0), crossing),
      "hole 0 crosses, touches or runs back along itself, on its side from (0, 1) to (8, 2.5)",
    ),
    (:no_levels, "the list of levels is empty"),
    (
      :bad_levels([15, -1]),
      "levels have to be finite and in the reading's declared range, which rules out [15, -1]",
    ),
    (
      :unclear_levels([100], "it != 0"),
      "the condition it != 0 may rule out the levels beyond the readings: [100]",
    ),
  )

  expect "{problem}" == message
}
