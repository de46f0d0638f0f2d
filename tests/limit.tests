// A step never gives more levels than the caller allows, and is only refused if it would.
import contours

data Sample<T> { x: F64, y: F64, value: T }

fn square<T: Copy>(readings: [T; 4]) -> List<Sample<T>> {
  List.filled_by(4, i => Sample { x: F64(i % 2 * 8), y: F64(i / 2 * 8), value: readings[i] })
}

test "a step that gives over 10,000 levels is refused" {
  expect contours.draw(square<F64>([0, 10_002, 0, 0]), "value", :step(1)) fails _
}
