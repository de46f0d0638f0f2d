// Readings are usually as round as the levels, so they often equal one. Such a reading counts as
// above its level, and if it came out a hair lower, the line would move to other triangles.
import contours { ContourMap, Field, Point }
import ./helpers { Sample, levels_of }

// Each list has the readings that were taken at both ends of one column of a narrow plot.
fn plot<T: Copy>(columns: [List<T>]) -> List<Sample<T>> {
  var samples = List<Sample<T>>()
  for x, readings in columns {
    for value in readings {
      samples += [Sample { x: F64(x), y: 0, value }, Sample { x: F64(x), y: 1, value }]
    }
  }

  samples
}

// A shelf that's at the level from x = 1 to x = 2 has its line along the lower side.
fn expect_line_below_shelf<T: Field + Copy>(columns: [List<T>], level: F64) {
  [contour] = contours.draw(plot(columns), "value", :step(level)).contours else panic("one level")
  expect contour.lines.map(line => line.points) == [[Point { x: 1, y: 1 }, Point { x: 1, y: 0 }]]
}

test "repeated readings whose mean is on a level count as above it" {
  expect_line_below_shelf<F64>([[6.0], [6.1, 6.3], [6.1, 6.3], [6.4]], 6.2)
}

test "so do repeated whole numbers" {
  repeats: List<Int> = [5, 6, 7, 7, 7, 8, 9]
  expect_line_below_shelf<Int>([[6], repeats, repeats, [8]], 7)
}

test "the lowest place's mean isn't a level between the readings" {
  expect levels_of(contours.draw(plot<F64>([[6.1, 6.3], [6.5]]), "value", :step(0.1))) == [6.3, 6.4]
}

// The nearest F32 to 6.2 is 6.19999981.
test "an F32 reading that's on a level counts as above it" {
  expect_line_below_shelf<F32>([[6.0], [6.2], [6.2], [6.4]], 6.2)
}

test "the lowest and highest F32 readings aren't levels between the readings" {
  expect levels_of(contours.draw(plot<F32>([[6.2], [6.4]]), "value", :step(0.1))) == [6.3]
}

data Written<T> { x: T, y: T, value: T }
type Coarse = Decimal(2)
type Fine = Decimal(15)
type Celsius = distinct F32 where -1000.0 <= it <= 1000.0

// Each number is given in hundredths.
fn map_in<T: Field>(taken: [(i16, i16, i16)], convert: fn(Int) -> T) -> ContourMap {
  records =
    taken.map(((x, y, value)) => Written { x: convert(x), y: convert(y), value: convert(value) })
  ContourMap { ..contours.draw(records, "value"), declared_range: contours.Range {} }
}

test "the same figures give the same map, whatever type holds them" (taken: List<(i16, i16, i16)>) {
  expected = map_in(taken, n => F64(n) / 100.0)
  expect map_in(taken, n => F32(n) / 100.0) == expected
  expect map_in(taken, n => some(Celsius(F32(n) / 100.0))) == expected
  expect map_in(taken, n => Coarse.units(n)) == expected
  expect map_in(taken, n => Fine.units(n * 10_000_000_000_000)) == expected
}
