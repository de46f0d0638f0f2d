// A reading whose condition has an `or` is never drawn, since a level could fall in its gap.
import contours

type Coded = F64 where it == -999.0 or 0.0 <= it <= 14.0
data Holding<T> { x: F64, y: F64, ph: T }

fn square<T: Copy>(readings: [T; 4]) -> List<Holding<T>> {
  List.filled_by(4, i => Holding { x: F64(i % 2 * 8), y: F64(i / 2 * 8), ph: readings[i] })
}

test "a pH that may be a code is refused" {
  expect contours.draw(square<Coded>([5, 7, 5, -999]), "ph") fails :unclear_range(
    "it == -999.0 or 0.0 <= it <= 14.0"
  )
}
