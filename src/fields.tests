const highest_ph = 14.0

type Ph = F64 where 0.0 <= it <= highest_ph
type Acid = Ph where it < 7.0
type Millimeters = Decimal(1)
type Rainfall = Millimeters where 0 <= it <= 1_000.5
type Celsius = distinct F32 where it > -273.15
type Note = Text where it.size <= 80

data Sample {
  note: Note = "",
  tags: List<Text> = [],
  taken_after: Duration = 1s,
  is_wet: Bool? = none,
  ph: Ph? = none,
  acid: Acid = 3.0,
  rain: Rainfall? = none,
  temperature: Celsius = 20.5,
  depth: F64 = 1.0,
  worms: u8 = 2,
} where 0.0 < depth <= 2e3, worms <= 50

fn declared(name: Str) -> Range { column(List<Sample>(), name).declaration.range }

test "a column has a value for each record, and none where the field is absent" {
  samples = [Sample { ph: 6.5, worms: 7 }, Sample { rain: 12.3 }]
  expect column(samples, "ph").values == [6.5, none]
  expect column(samples, "rain").values == [none, 12.3]
  expect column(samples, "temperature").values == [20.5, 20.5]
  expect column(samples, "worms").values == [7.0, 2.0]
}

test "a range comes from the field's type, and from each type beneath it" {
  expect declared("ph") == Range.closed(0.0, 14.0)
  expect declared("acid") == Range { low: End { value: 0 }, high: End { value: 7, is_open: true } }
  expect declared("rain") == Range.closed(0.0, 1000.5)
  expect declared("temperature") == Range { low: End { value: -273.15, is_open: true } }
}

test "the record's own conditions narrow the fields that they name" {
  expect declared("depth")
    == Range { low: End { value: 0, is_open: true }, high: End { value: 2e3 } }
  expect declared("worms") == Range.closed(0.0, 50.0)
}

test "a field has to exist and hold a number" {
  expect declared("pH") fails :no_such_field("pH")
  name = each("note", "tags", "taken_after", "is_wet")
  expect declared(name) fails :not_numeric(name)
}

data Single<T> { value: T }

fn range_for<T: Field>(take value: T) -> Range {
  found = column([Single { value }], "value")
  expect found.values == [3.0]
  found.declaration.range
}

test "each built-in number is read, and the narrow integers declare their own limits" {
  expect range_for(F64(3)) == Range {} and range_for(F32(3)) == Range {}
  expect range_for(Int(3)) == Range {} and range_for(i128(3)) == Range {}
  expect range_for(u64(3)) == Range { low: End { value: 0 } }
  expect range_for(u32(3)) == Range.closed(0, F64(u32.max_value()))
  expect range_for(u16(3)) == Range.closed(0, F64(u16.max_value()))
  expect range_for(u8(3)) == Range.closed(0, F64(u8.max_value()))
  expect range_for(i32(3)) == Range.closed(F64(i32.min_value()), F64(i32.max_value()))
  expect range_for(i16(3)) == Range.closed(F64(i16.min_value()), F64(i16.max_value()))
  expect range_for(i8(3)) == Range.closed(F64(i8.min_value()), F64(i8.max_value()))
}

test "an F32 that isn't finite keeps its kind" {
  records = [F32.nan(), F32.infinity(), -F32.infinity()].map(value => Single { value })
  values = column(records, "value").values
  expect values[0]?.is_nan() == true and values[1..] == [F64.infinity(), -F64.infinity()]
}

type Percent = Int where it >= 0 and it <= 100
type Tilt = F64 where -100.0 <= it <= 100.0, it.abs() <= 90.0
type Huge = Int where it > 0, it <= 9_007_199_254_740_995
data Unusual { percent: Percent, tilt: Tilt?, huge: Huge }

test "bounds that are joined by `and` are read" {
  expect column(List<Unusual>(), "percent").declaration == between(0, 100)
}

test "an unclear condition is reported" {
  expect column(List<Unusual>(), "tilt").declaration
    == Declaration { range: Range.closed(-100, 100), unclear_condition: "it.abs() <= 90.0" }
}

test "a bound that no float can hold doesn't let in the float beyond it" {
  range = column(List<Unusual>(), "huge").declaration.range
  expect range.has(9_007_199_254_740_994.0) and not range.has(9_007_199_254_740_996.0)
}
