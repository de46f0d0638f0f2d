fn at(x: F64, y: F64) -> Point { Point { x, y } }

test "a turn is left, right or straight" {
  expect turns_left(at(0, 0), at(1, 0), at(1, 1))
  expect not turns_left(at(0, 0), at(1, 0), at(1, -1))
  expect not turns_left(at(0, 0), at(1, 1), at(2, 2))
    and not turns_left(at(2, 2), at(1, 1), at(0, 0))
}

// Plain floats get many of these wrong, as Kettner and others show in "Classroom Examples of
// Robustness Problems in Geometric Computations".
test "a point that's a few floats away from a line is on its true side" {
  for right in 0..40 {
    for up in 0..40 {
      point = at(0.5 + F64(right).ldexp(-53), 0.5 + F64(up).ldexp(-53))
      expect turns_left(point, at(12, 12), at(24, 24)) == (up > right)
    }
  }
}

test "the last corner of a rectangle is on its circle, and the next float is inside" {
  (a, b, c) = (at(0.1, 0.3), at(0.7, 0.3), at(0.7, 1.9))
  expect not is_in_circle(a, b, c, at(0.1, 1.9))
  expect is_in_circle(a, b, c, at(F64(0.1).nextafter(1), 1.9))
  expect not is_in_circle(a, b, c, at(F64(0.1).nextafter(0), 1.9))
}

type Small = Int where -4 <= it <= 4
type Cell = (Small, Small)

fn cell_turns_left(a: Cell, b: Cell, c: Cell) -> Bool {
  (b.0 - a.0) * (c.1 - a.1) > (b.1 - a.1) * (c.0 - a.0)
}

// Compares distances from the circle's center, with everything multiplied by `scale` to stay whole.
fn cell_is_in_circle(a: Cell, b: Cell, c: Cell, d: Cell) -> Bool {
  (ux, uy, vx, vy) = (b.0 - a.0, b.1 - a.1, c.0 - a.0, c.1 - a.1)
  scale = 2 * (ux * vy - uy * vx)
  center_x = vy * (ux * ux + uy * uy) - uy * (vx * vx + vy * vy)
  center_y = ux * (vx * vx + vy * vy) - vx * (ux * ux + uy * uy)
  (x, y) = (scale * (d.0 - a.0) - center_x, scale * (d.1 - a.1) - center_y)
  x * x + y * y < center_x * center_x + center_y * center_y
}

fn placed(cell: Cell, offset: Int, power: Int) -> Point {
  at(F64(cell.0 + offset).ldexp(power), F64(cell.1 - offset).ldexp(power))
}

test "both tests match whole numbers at any scale" (a: Cell, b: Cell, c: Cell, d: Cell) {
  for offset in [0, 1 << 50] {
    for power in [-1074, -540, -270, 0, 255, 511, 970] {
      (p, q, r) = (placed(a, offset, power), placed(b, offset, power), placed(c, offset, power))
      expect turns_left(p, q, r) == cell_turns_left(a, b, c)
      if cell_turns_left(a, b, c) {
        expect is_in_circle(p, q, r, placed(d, offset, power)) == cell_is_in_circle(a, b, c, d)
      }
    }
  }
}

type Length = Int where 0 <= it <= 12

test "a distance matches whole numbers at any scale" (a: Cell, b: Cell, length: Length) {
  is_farther = (b.0 - a.0).pow(2) + (b.1 - a.1).pow(2) > length.pow(2)
  for offset in [0, 1 << 50] {
    for power in [-1074, -540, -270, 0, 255, 511, 970] {
      (p, q) = (placed(a, offset, power), placed(b, offset, power))
      expect is_farther_than(p, q, F64(length).ldexp(power)) == is_farther
    }
  }
}

test "a distance that only rounds to the length is on its true side" {
  expect not is_farther_than(at(0, 0), at(3, 4), 5)
  expect is_farther_than(at(0, 0), at(3, 4), F64(5).nextafter(0))
  expect is_farther_than(at(0, 0), at(8, 5e-324), 8)
  expect is_farther_than(at(-1e-30, 0), at(8, 0), 8)
  expect not is_farther_than(at(1e-30, 0), at(8, 0), 8)

  huge = F64.max_value()
  expect is_farther_than(at(-huge, 0), at(huge, 0), huge)
  expect not is_farther_than(at(0, 0), at(huge, 0), huge)
}
