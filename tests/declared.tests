// Whatever way a limit is written, no level is beyond it. These tests judge that by the numbers in
// the types below, and not by the map's own `declared_range`.
import contours { Field }
import json { Json }
import ./helpers { Sample, levels_of }

fn levels<R: record of Field>(reading: Str = "moisture", step: F64 = 50) -> List<F64> {
  levels_of(contours.draw(List<R>(), reading, :step(step), over: :declared))
}

const saturated = 100
type Percent = u8 where it <= saturated
type Wetness = distinct Percent

data OnField { x: F64, y: F64, moisture: u8 where it <= 100 }
data Listed { x: F64, y: F64, moisture: u8, depth: u8 } where moisture <= 100, depth <= 30
data Backward { x: F64, y: F64, moisture: u8 } where 150 > moisture
data Twice { x: F64, y: F64, moisture: u8 where it <= 200 } where moisture <= 100, moisture <= 150

test "a plain limit is kept, wherever it's written" {
  expected = [0.0, 50.0, 100.0]
  expect levels<Sample<Percent>>("value") == expected
  expect levels<Sample<Wetness?>>("value") == expected
  expect levels<Sample<Box<Percent>>>("value") == expected
  expect levels<OnField>() == expected
  expect levels<Listed>() == expected
  expect levels<Backward>() == expected
  expect levels<Twice>() == expected
}

fn is_percent(number: u8) -> Bool { number <= 100 }

data Joined { x: F64, y: F64, moisture: u8, depth: u8 } where moisture <= 100 and depth <= 30
data IfPresent { x: F64, y: F64, moisture: u8? } where if moisture is some(m) { m <= 100 }
data Called { x: F64, y: F64, moisture: u8 } where is_percent(moisture), moisture <= 200
data Chained { x: F64, y: F64, moisture: u8, pores: Percent } where pores >= moisture
data Matched { x: F64, y: F64, moisture: u8 } where moisture is 0..=100

test "a record's unclear condition is refused" {
  expect levels<Joined>() fails :unclear_range("moisture <= 100 and depth <= 30")
  expect levels<Joined>("depth") fails :unclear_range("moisture <= 100 and depth <= 30")
  expect levels<IfPresent>() fails :unclear_range("if moisture is some(m) \{ m <= 100 }")
  expect levels<Called>() fails :unclear_range("is_percent(moisture)")
  expect levels<Chained>() fails :unclear_range("pores >= moisture")
  expect levels<Matched>() fails :unclear_range("moisture is 0..=100")
}

pub type Claimed { x: F64, y: F64, moisture: u8 }
  claim @moisture <= 100

Claimed is Json
Claimed is Field { may read }

test "a claim is refused too, on a type that a format reads" {
  records = [Claimed { x: 0, y: 0, moisture: 100 }]
  expect contours.draw(records, "moisture", over: :declared) fails :unclear_range(
    "@moisture <= 100"
  )
}

test "a reading with such a condition can still be contoured over what was measured" {
  records = [
    Joined { x: 0, y: 0, moisture: 0, depth: 1 },
    Joined { x: 1, y: 0, moisture: 100, depth: 1 },
  ]

  expect levels_of(contours.draw(records, "moisture", :step(50))) == [50.0]
}

data Neighbors { x: F64, y: F64, size: Percent, size_2: u8, oversize: u8, label: Text }
  where size_2 <= oversize, x != y, label.size <= 20

test "conditions on other fields don't count, even if their names are alike" {
  expect levels<Neighbors>("size") == [0.0, 50.0, 100.0]
}

type Cents = Decimal(2)
type Price = Cents where 0 <= it <= 9_999_999_999_999_999.99
type Tally = u64 where it <= 9_999_999_999_999_999_999
type Debt = i128 where -99_999_999_999_999_999_999 <= it <= 0

test "a limit that rounds outward as a float doesn't let in the level beyond it" {
  expect levels<Sample<Price>>("value", step: 5e15) == [0.0, 5e15]
  expect levels<Sample<Tally>>("value", step: 5e18) == [0.0, 5e18]
  expect levels<Sample<Debt>>("value", step: 5e19) == [-5e19, 0.0]
}

type Fee = Cents where 0.10 <= it <= 0.30
type RoundTally = u64 where it <= 10_000_000_000_000_000_000
type Trace = F64 where -2.50e-30 <= it <= 0.0

test "a limit that a float prints exactly can itself be a level" {
  expect levels<Sample<Fee>>("value", step: 0.1) == [0.1, 0.2, 0.3]
  expect levels<Sample<RoundTally>>("value", step: 5e18) == [0.0, 5e18, 1e19]
  expect levels<Sample<Trace>>("value", step: 2.5e-30) == [-2.5e-30, 0.0]
}

test "a Size declares a range from 0 to 2^56" {
  map = contours.draw(List<Sample<Size>>(), "value", over: :declared)
  expect levels_of(map) == [0.0, 1e16, 2e16, 3e16, 4e16, 5e16, 6e16, 7e16]
}
