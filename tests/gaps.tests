// A reading whose condition has an `or` is never drawn, since a level could fall in its gap.
import contours { Field, Spacing, Span }

type Coded = F64 where it == -999.0 or 0.0 <= it <= 14.0
type Coordinate = Int where 0 <= it <= 8
data Station<T> { x: Coordinate, y: Coordinate, ph: T }

const coded = "it == -999.0 or 0.0 <= it <= 14.0"

fn square<T: Copy>(readings: [T; 4]) -> List<Station<T>> {
  List.filled_by(4, i => Station { x: i % 2 * 8, y: i / 2 * 8, ph: readings[i] })
}

test "a pH that may be a code is refused" {
  expect contours.draw(square<Coded>([5, 7, 5, -999]), "ph") fails :unclear_range(coded)
}

type Acid = Coded where it < 7.0
type Distinct = distinct Coded
type Tenths = Decimal(1)
type Rain = Tenths where it == -999 or it >= 0
type Split = u8 where it <= 100 and (it < 5 or it > 10)

fn is_refused<R: record of Field>(records: [R], condition: Str) -> Bool {
  [Spacing.at_most(10), :step(1)].all(spacing => Span.all.all(over => {
    _ = contours.draw(records, "ph", spacing, over) catch problem {
      return problem is :unclear_range(named) and named == condition
    }

    false
  }))
}

test "an `or` in the field's type, or beneath it, is refused whatever the readings" (
  plain: List<Station<Coded>>,
  optional: List<Station<Coded?>>,
  narrowed: List<Station<Acid>>,
  wrapped: List<Station<Distinct?>>,
  decimal: List<Station<Rain>>,
  whole: List<Station<Split>>,
) {
  expect is_refused(plain, coded) and is_refused(optional, coded)
  expect is_refused(narrowed, coded) and is_refused(wrapped, coded)
  expect is_refused(decimal, "it == -999 or it >= 0")
  expect is_refused(whole, "it <= 100 and (it < 5 or it > 10)")
}

data InRecord { x: Coordinate, y: Coordinate, ph: F64 } where ph == -999.0 or 0.0 <= ph <= 14.0
data WithOther { x: Coordinate, y: Coordinate, ph: u8 } where x > 0 or ph <= 14

test "an `or` of the record's that names the field is refused whatever the readings" (
  alone: List<InRecord>,
  with_other: List<WithOther>,
) {
  expect is_refused(alone, "ph == -999.0 or 0.0 <= ph <= 14.0")
  expect is_refused(with_other, "x > 0 or ph <= 14")
}
