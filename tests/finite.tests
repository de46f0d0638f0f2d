// A condition that only says that the reading is finite counts as if it weren't there.
import contours { Field, Problem, Spacing, Span }
import ./helpers { Sample, is_wedge, levels_of, outcome, wedge }

type Finite = F64 where it.is_finite()
data Checked { x: F64, y: F64, value: F64 } where x.is_finite(), y.is_finite(), value.is_finite()

fn expect_no_limit<R: record of Field>(records: [R]) {
  expect is_wedge(contours.draw(records, "value", :levels([6, 50])), [6, 50])

  empty = contours.draw(records[..0], "value", :levels([6, 50]))
  expect levels_of(empty) == [6.0, 50.0] and empty.contours.all(contour => contour.lines.is_empty())
  expect contours.draw(records, "value", :step(1), :declared) fails :unbounded_range
}

test "a finite reading has no limit, wherever that's written" {
  expect_no_limit(wedge.map(((x, y, value)) => Sample<Finite> { x, y, value }))
  expect_no_limit(wedge.map(((x, y, value)) => Checked { x, y, value }))
}

type Ph = F64 where it.is_finite(), 0.0 <= it <= 14.0

test "the bounds beside it are kept" {
  records = wedge.map(((x, y, value)) => Sample<Ph?> { x, y, value: Ph(value) })
  expect is_wedge(contours.draw(records, "value", :step(6), :declared), [0, 6, 12])
  expect is_wedge(contours.draw(records, "value", :levels([6, 9])), [6, 9])

  problem = Problem.bad_levels([15])
  expect contours.draw(records, "value", :levels([6, 15])) fails problem
}

type Joined = F64 where it.is_finite() and it.abs() <= 90.0
type Beside = F64 where it.abs() <= 90.0, it.is_finite()

test "a longer condition with it inside is still unclear" {
  records = wedge.map(((x, y, value)) => Sample<Joined> { x, y, value })
  problem = Problem.unclear_levels([100], "it.is_finite() and it.abs() <= 90.0")
  expect contours.draw(records, "value", :levels([6, 100])) fails problem
}

test "an unclear condition beside it is the one that's named" {
  records = wedge.map(((x, y, value)) => Sample<Beside> { x, y, value })
  problem = Problem.unclear_levels([100], "it.abs() <= 90.0")
  expect contours.draw(records, "value", :levels([6, 100])) fails problem
}

type Coded = F64 where it == -999.0 or it >= 0.0
type Single = F32 where it.is_finite(), "has to be a number, or left out"

// Each field of one has the same conditions as in the other, apart from being finite.
data Without {
  x: i8,
  y: i8,
  free: F64,
  single: F32,
  ph: F64 where 0.0 <= it <= 14.0,
  tilt: F64 where it.abs() <= 90.0,
  coded: Coded,
  depth: F64,
} where 0.0 <= depth <= 30.0

data With {
  x: i8,
  y: i8,
  free: Finite?,
  single: Single,
  ph: Finite where 0.0 <= it <= 14.0,
  tilt: Beside,
  coded: Coded where it.is_finite(),
  depth: F64,
} where depth.is_finite(), 0.0 <= depth <= 30.0, tilt.is_finite()

type Reading = Int where 0 <= it <= 14

test "being finite changes no map or refusal, with any spacing or span" (
  rows: List<(i8, i8, Reading)>,
  listed: List<i8>,
  over: Span,
) {
  plain = rows.map(((x, y, reading)) => {
    v = F64(reading)
    Without { x, y, free: v, single: F32(v), ph: v, tilt: v, coded: v, depth: v }
  })

  finite = rows.map(((x, y, reading)) => {
    v = F64(reading)
    With { x, y, free: Finite(v), single: F32(v), ph: v, tilt: v, coded: v, depth: v }
  })

  for name in ["free", "single", "ph", "tilt", "coded", "depth"] {
    for spacing in [Spacing.at_most(4), :step(5), :levels(listed.map(level => F64(level) / 8.0))] {
      expect outcome(() => contours.draw(finite, name, spacing, over))
        == outcome(() => contours.draw(plain, name, spacing, over))
    }
  }
}
