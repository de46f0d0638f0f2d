// A step never gives more levels than the caller allows, and is only refused if it would.
import contours { Field, Spacing }

data Sample<T> { x: F64, y: F64, value: T }

fn square<T: Copy>(readings: [T; 4]) -> List<Sample<T>> {
  List.filled_by(4, i => Sample { x: F64(i % 2 * 8), y: F64(i / 2 * 8), value: readings[i] })
}

fn levels<T: Field>(records: [Sample<T>], spacing: Spacing, limit: Int) -> List<F64> {
  contours.draw(records, "value", spacing, max_levels: limit).contours.map(contour => contour.level)
}

test "a step that gives over 10,000 levels is refused" {
  expect contours.draw(square<F64>([0, 10_002, 0, 0]), "value", :step(1)) fails _
}

type Hundredths = Int where -3000 <= it <= 3000
type Step = Int where 1 <= it <= 40

test "a step is refused just when it has more levels than the limit" (
  lowest: Hundredths,
  width: u8,
  step: Step,
) {
  highest = lowest + width
  (low, high, size) = (F64(lowest) / 100.0, F64(highest) / 100.0, F64(step) / 100.0)
  records = square([low, high, low, low])
  var count = 0
  for number in lowest + 1..highest {
    if number % step == 0 { count += 1 }
  }

  limit = max(1, count + each(-2..=1))
  if count <= limit {
    expect levels(records, :step(size), limit).size == count
  } else {
    expect levels(records, :step(size), limit) fails :too_many_levels(size, limit, low, high)
  }
}
