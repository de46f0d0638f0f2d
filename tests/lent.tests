// A record that lends its fields is drawn from any module that can use its type.
import contours { Problem, Spacing, Span }
import ./helpers { is_wedge, outcome, wedge }
import ./soil { Guarded, Keyed, Noted, Open }

test "a record with private fields is drawn from another module" {
  expect is_wedge(contours.draw(soil.private_wedge(), "ph", :step(1)), [6])
  expect is_wedge(contours.draw(soil.labeled_wedge(), "ph", :step(1)), [6])
}

test "a private field's limits count in another module" {
  expect is_wedge(contours.draw(soil.limited_wedge(), "ph", :step(6), :declared), [0, 6, 12])

  problem = Problem.bad_levels([15])
  expect contours.draw(soil.limited_wedge(), "ph", :levels([6, 15])) fails problem
}

test "a record is drawn if a format skips one of its fields" {
  records = wedge.map(((x, y, ph)) => Noted { x, y, ph })
  expect is_wedge(contours.draw(records, "ph", :step(1)), [6])
}

test "a record with a secret is drawn, and the secret can't be" {
  records = wedge.map(((x, y, ph)) => Keyed { x, y, ph, key: [1, 2] })
  expect is_wedge(contours.draw(records, "ph", :step(1)), [6])
  expect contours.draw(records, "key") fails :no_such_field("key")
}

type Ph = F64 where 0.0 <= it <= 14.0
pub type Tenths = Decimal(1)
pub type Share = distinct u8 where it <= 100
type Tilt = F64 where it.abs() <= 90.0
type Coded = Int where it == -999 or 0 <= it <= 14

test "hiding a record's fields changes neither its map nor its refusal" (
  optional: List<Open<Ph?>>,
  decimal: List<Open<Tenths>>,
  wrapped: List<Open<Share>>,
  unclear: List<Open<Tilt>>,
  coded: List<Open<Coded>>,
  over: Span,
) {
  for name in ["ph", "depth"] {
    for spacing in [Spacing.at_most(4), :levels([6, 31])] {
      expect outcome(() => contours.draw(soil.hide(optional), name, spacing, over))
        == outcome(() => contours.draw(optional, name, spacing, over))
      expect outcome(() => contours.draw(soil.hide(decimal), name, spacing, over))
        == outcome(() => contours.draw(decimal, name, spacing, over))
      expect outcome(() => contours.draw(soil.hide(wrapped), name, spacing, over))
        == outcome(() => contours.draw(wrapped, name, spacing, over))
      expect outcome(() => contours.draw(soil.hide(unclear), name, spacing, over))
        == outcome(() => contours.draw(unclear, name, spacing, over))
      expect outcome(() => contours.draw(soil.hide(coded), name, spacing, over))
        == outcome(() => contours.draw(coded, name, spacing, over))
    }
  }
}

test "skipped and secret fields change neither a map nor a refusal" (
  records: List<Open<Ph?>>,
  over: Span,
) {
  guarded = records.map(record => {
    Guarded { x: record.x, y: record.y, ph: record.ph, depth: record.depth }
  })

  // To a caller, a secret number is no field at all.
  for name in ["ph", "depth", "pin"] {
    for spacing in [Spacing.at_most(4), :levels([6, 31])] {
      expect outcome(() => contours.draw(guarded, name, spacing, over))
        == outcome(() => contours.draw(records, name, spacing, over))
    }
  }
}
