// A reading whose condition has an `or` is never drawn, since a level could fall in its gap.
import contours { Field, Spacing, Span }
import json { Json }
import ./helpers { Sample, levels_of, square }

type Coded = F64 where it == -999.0 or 0.0 <= it <= 14.0

const coded = "it == -999.0 or 0.0 <= it <= 14.0"

test "a pH that may be a code is refused" {
  last: Coded = each(-999.0, 6.0)
  expect contours.draw(square<Coded>([5, 7, 5, last]), "value") fails :unclear_range(coded)
  expect contours.draw(square<Coded?>([5.0, 7.0, 5.0, last]), "value") fails :unclear_range(coded)
}

type Acid = Coded where it < 7.0
type Distinct = distinct Coded
type Tenths = Decimal(1)
type Rain = Tenths where it == -999 or it >= 0
type Split = u8 where it <= 100 and (it < 5 or it > 10)

fn is_refused<R: record of Field>(records: [R], condition: Str) -> Bool {
  [Spacing.at_most(10), :step(1), :levels([6])].all(spacing => Span.all.all(over => {
    _ = contours.draw(records, "value", spacing, over) catch problem {
      return problem is :unclear_range(named) and named == condition
    }

    false
  }))
}

// A generated `Sample` could have an infinite coordinate, which would be refused first.
type Coordinate = Int where 0 <= it <= 8
type Taken<T> = List<(Coordinate, Coordinate, T)>

fn samples_of<T: Copy>(taken: Taken<T>) -> List<Sample<T>> {
  taken.map(((x, y, value)) => Sample { x: F64(x), y: F64(y), value })
}

test "an `or` in the field's type, or beneath it, is refused whatever the readings" (
  plain: Taken<Coded>,
  optional: Taken<Coded?>,
  narrowed: Taken<Acid>,
  wrapped: Taken<Distinct?>,
  decimal: Taken<Rain>,
  whole: Taken<Split>,
) {
  expect is_refused(samples_of(plain), coded) and is_refused(samples_of(optional), coded)
  expect is_refused(samples_of(narrowed), coded) and is_refused(samples_of(wrapped), coded)
  expect is_refused(samples_of(decimal), "it == -999 or it >= 0")
  expect is_refused(samples_of(whole), "it <= 100 and (it < 5 or it > 10)")
}

data InRecord { x: Coordinate, y: Coordinate, value: F64 }
  where value == -999.0 or 0.0 <= value <= 14.0

data WithOther { x: Coordinate, y: Coordinate, value: u8 } where x > 0 or value <= 14

test "an `or` of the record's that names the field is refused whatever the readings" (
  alone: List<InRecord>,
  with_other: List<WithOther>,
) {
  expect is_refused(alone, "value == -999.0 or 0.0 <= value <= 14.0")
  expect is_refused(with_other, "x > 0 or value <= 14")
}

test "a record's condition that allows a code is refused" {
  records = [
    InRecord { x: 0, y: 0, value: 5 },
    InRecord { x: 8, y: 0, value: 7 },
    InRecord { x: 0, y: 8, value: 5 },
    InRecord { x: 8, y: 8, value: each(-999.0, 6.0) },
  ]

  expect is_refused(records, "value == -999.0 or 0.0 <= value <= 14.0")
}

type OrFirst = F64 where it == -999.0 or it >= 0.0, it.abs() <= 999.0
type OrLast = F64 where it.abs() <= 999.0, it == -999.0 or it >= 0.0
type OrBeneath = Coded where it.abs() <= 999.0
data OrInType { x: F64, y: F64, value: Coded } where value.abs() <= 999.0

test "of several unclear conditions, the one with the `or` is named" {
  expect is_refused(square<OrFirst>([5, 7, 5, 6]), "it == -999.0 or it >= 0.0")
  expect is_refused(square<OrLast>([5, 7, 5, 6]), "it == -999.0 or it >= 0.0")
  expect is_refused(square<OrBeneath>([5, 7, 5, 6]), coded)
  expect is_refused(List<OrInType>(), coded)
}

pub type Claimed { x: F64, y: F64, value: F64 }
  claim @value == -999.0 or @value >= 0.0

Claimed is Json
Claimed is Field { may read }

test "an `or` in a claim is refused too, on a type that a format reads" {
  expect is_refused([Claimed { x: 0, y: 0, value: 5 }], "@value == -999.0 or @value >= 0.0")
}

type Tilt = F64 where it.abs() <= 90.0, "must be level, or nearly"
data Soil { x: F64, y: F64, sand: F64, clay: F64 = 20 } where sand + clay <= 100.0
data Well { x: F64, y: F64, floor: F64 = 0, depth: F64 } where floor <= depth
data Roving { x: F64, y: F64, depth: F64 } where x == -999.0 or x >= 0.0

fn levels<R: record of Field>(records: [R], reading: Str) -> List<F64> {
  levels_of(contours.draw(records, reading, :step(5)))
}

test "any other unclear condition is still drawn" {
  taken = square<F64>([10, 30, 25, 25]).map(record => (record.x, record.y, record.value))
  expected = [15.0, 20.0, 25.0]
  expect levels(square<Tilt>([10, 30, 25, 25]), "value") == expected
  expect levels(taken.map(((x, y, sand)) => Soil { x, y, sand }), "sand") == expected
  expect levels(taken.map(((x, y, depth)) => Well { x, y, depth }), "depth") == expected
  expect levels(taken.map(((x, y, depth)) => Roving { x, y, depth }), "depth") == expected
}

type Steep = Tilt where it.abs() >= 45.0

test "with no `or`, the last unclear condition is named" {
  expect contours.draw(List<Sample<Steep>>(), "value", over: :declared) fails :unclear_range(
    "it.abs() >= 45.0"
  )
}

// This is README.md's example.
type Ph = F64 where 0.0 <= it <= 14.0
data Logged { x: F64, y: F64, ph: F64 where it == -999.0 or 0.0 <= it <= 14.0 }
data Cleaned { x: F64, y: F64, ph: Ph? }

fn without_code(record: Logged) -> Cleaned {
  Cleaned { x: record.x, y: record.y, ph: if record.ph == -999.0 { none } else { Ph(record.ph) } }
}

test "a code that's turned into none is skipped" {
  logged = [
    Logged { x: 0, y: 0, ph: 5 },
    Logged { x: 8, y: 0, ph: 7 },
    Logged { x: 0, y: 8, ph: 5 },
    Logged { x: 8, y: 8, ph: -999 },
  ]

  map = contours.draw(logged.map(without_code), "ph", :step(0.5))
  expect map.skipped == 1 and levels_of(map) == [5.5, 6.0, 6.5]
}
