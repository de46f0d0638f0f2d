// A reading whose condition has an `or` is never drawn, since a level could fall in its gap.
import contours { Field, Spacing, Span }
import json { Json }

type Coded = F64 where it == -999.0 or 0.0 <= it <= 14.0
type Coordinate = Int where 0 <= it <= 8
data Station<T> { x: Coordinate, y: Coordinate, ph: T }

const coded = "it == -999.0 or 0.0 <= it <= 14.0"

fn square<T: Copy>(readings: [T; 4]) -> List<Station<T>> {
  List.filled_by(4, i => Station { x: i % 2 * 8, y: i / 2 * 8, ph: readings[i] })
}

test "a pH that may be a code is refused" {
  last: Coded = each(-999.0, 6.0)
  expect contours.draw(square<Coded>([5, 7, 5, last]), "ph") fails :unclear_range(coded)
  expect contours.draw(square<Coded?>([5.0, 7.0, 5.0, last]), "ph") fails :unclear_range(coded)
}

type Acid = Coded where it < 7.0
type Distinct = distinct Coded
type Tenths = Decimal(1)
type Rain = Tenths where it == -999 or it >= 0
type Split = u8 where it <= 100 and (it < 5 or it > 10)

fn is_refused<R: record of Field>(records: [R], condition: Str) -> Bool {
  [Spacing.at_most(10), :step(1), :levels([6])].all(spacing => Span.all.all(over => {
    _ = contours.draw(records, "ph", spacing, over) catch problem {
      return problem is :unclear_range(named) and named == condition
    }

    false
  }))
}

test "an `or` in the field's type, or beneath it, is refused whatever the readings" (
  plain: List<Station<Coded>>,
  optional: List<Station<Coded?>>,
  narrowed: List<Station<Acid>>,
  wrapped: List<Station<Distinct?>>,
  decimal: List<Station<Rain>>,
  whole: List<Station<Split>>,
) {
  expect is_refused(plain, coded) and is_refused(optional, coded)
  expect is_refused(narrowed, coded) and is_refused(wrapped, coded)
  expect is_refused(decimal, "it == -999 or it >= 0")
  expect is_refused(whole, "it <= 100 and (it < 5 or it > 10)")
}

data InRecord { x: Coordinate, y: Coordinate, ph: F64 } where ph == -999.0 or 0.0 <= ph <= 14.0
data WithOther { x: Coordinate, y: Coordinate, ph: u8 } where x > 0 or ph <= 14

test "an `or` of the record's that names the field is refused whatever the readings" (
  alone: List<InRecord>,
  with_other: List<WithOther>,
) {
  expect is_refused(alone, "ph == -999.0 or 0.0 <= ph <= 14.0")
  expect is_refused(with_other, "x > 0 or ph <= 14")
}

test "a record's condition that allows a code is refused" {
  records = square<F64>([5, 7, 5, each(-999.0, 6.0)])
    .map(station => InRecord { x: station.x, y: station.y, ph: station.ph })
  expect is_refused(records, "ph == -999.0 or 0.0 <= ph <= 14.0")
}

type OrFirst = F64 where it == -999.0 or it >= 0.0, it.abs() <= 999.0
type OrLast = F64 where it.abs() <= 999.0, it == -999.0 or it >= 0.0
type OrBeneath = Coded where it.abs() <= 999.0
data OrInType { x: F64, y: F64, ph: Coded } where ph.abs() <= 999.0

test "of several conditions that can't be read, the one with the `or` is named" {
  expect is_refused(square<OrFirst>([5, 7, 5, 6]), "it == -999.0 or it >= 0.0")
  expect is_refused(square<OrLast>([5, 7, 5, 6]), "it == -999.0 or it >= 0.0")
  expect is_refused(square<OrBeneath>([5, 7, 5, 6]), coded)
  expect is_refused(List<OrInType>(), coded)
}

pub type Claimed { x: F64, y: F64, ph: F64 }
  claim @ph == -999.0 or @ph >= 0.0

Claimed is Json
Claimed is Field { may read }

test "an `or` in a claim is refused too, on a type that a format reads" {
  expect is_refused([Claimed { x: 0, y: 0, ph: 5 }], "@ph == -999.0 or @ph >= 0.0")
}

type Tilt = F64 where it.abs() <= 90.0, "must be level, or nearly"
data Soil { x: F64, y: F64, sand: F64, clay: F64 = 20 } where sand + clay <= 100.0
data Well { x: F64, y: F64, floor: F64 = 0, depth: F64 } where floor <= depth
data Roving { x: F64, y: F64, depth: F64 } where x == -999.0 or x >= 0.0

fn levels<R: record of Field>(records: [R], reading: Str) -> List<F64> {
  contours.draw(records, reading, :step(5)).contours.map(contour => contour.level)
}

test "any other condition that can't be read is still drawn" {
  taken = square<F64>([10, 30, 25, 25]).map(station => (F64(station.x), F64(station.y), station.ph))
  expected = [15.0, 20.0, 25.0]
  expect levels(square<Tilt>([10, 30, 25, 25]), "ph") == expected
  expect levels(taken.map(((x, y, sand)) => Soil { x, y, sand }), "sand") == expected
  expect levels(taken.map(((x, y, depth)) => Well { x, y, depth }), "depth") == expected
  expect levels(taken.map(((x, y, depth)) => Roving { x, y, depth }), "depth") == expected
}

type Steep = Tilt where it.abs() >= 45.0

test "with no `or`, the last condition that can't be read is named" {
  expect contours.draw(List<Station<Steep>>(), "ph", over: :declared) fails :unclear_range(
    "it.abs() >= 45.0"
  )
}

// This is README.md's example.
type Ph = F64 where 0.0 <= it <= 14.0
data Logged { x: F64, y: F64, ph: F64 where it == -999.0 or 0.0 <= it <= 14.0 }
data Sample { x: F64, y: F64, ph: Ph? }

fn without_code(record: Logged) -> Sample {
  Sample { x: record.x, y: record.y, ph: if record.ph == -999.0 { none } else { Ph(record.ph) } }
}

test "a code that's turned into none is skipped" {
  logged = [
    Logged { x: 0, y: 0, ph: 5 },
    Logged { x: 8, y: 0, ph: 7 },
    Logged { x: 0, y: 8, ph: 5 },
    Logged { x: 8, y: 8, ph: -999 },
  ]

  map = contours.draw(logged.map(without_code), "ph", :step(0.5))
  expect map.skipped == 1 and map.contours.map(contour => contour.level) == [5.5, 6.0, 6.5]
}
