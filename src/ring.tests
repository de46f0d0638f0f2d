import math { tau }
import random
import ./problem { RingFault }

fn at(x: F64, y: F64) -> Point { Point { x, y } }
fn path(pairs: [(F64, F64)]) -> List<Point> { pairs.map(((x, y)) => at(x, y)) }

fn fault_of(points: [Point]) -> RingFault? {
  _ = Ring.of(points, :boundary) catch problem {
    :bad_ring(:boundary, fault) = problem else panic("the problem names the ring")
    return fault
  }

  none
}

test "a repeat of the point before, or of the first point at the end, is ignored" {
  points = path([(0, 0), (-0.0, 0), (8, 0), (8, 0), (8, 0), (0, 8), (0, -0.0), (0, 0)])
  expect Ring.of(points, :boundary).points == path([(0, 0), (8, 0), (0, 8), (0, 0)])
}

test "two places are too few, however often they're visited" {
  points = path([(0, 0), (8, 0), (0, 0), (8, 0), (8, 0)]).first_items(each(0..=5))
  expect fault_of(points) == :too_few_points
}

test "a point that isn't finite is named by its position as given" {
  bad = each(F64.nan(), F64.infinity(), -F64.infinity())
  expect fault_of([at(0, 0), at(0, 0), each(at(bad, 0), at(0, bad))]) == :not_finite(2)
}

test "a ring that misses itself by one float is sound" {
  notched = path([(0, 0), (8, 8), (0, 9), (4, 4), (-1, 4)])
  expect fault_of(notched) == :meets_itself(at(0, 0), at(8, 8))
  expect fault_of(notched[..3] + [at(4, F64(4).nextafter(5)), notched[4]]) is none
  expect fault_of(notched[..3] + [at(4, F64(4).nextafter(3)), notched[4]])
    is some(:meets_itself(..))
}

test "a long ring is refused wherever one of its points strays across it" {
  var points = List.filled_by(37, i => at((tau * F64(i) / 37.0).cos(), (tau * F64(i) / 37.0).sin()))
  expect fault_of(points) is none
  stray = each(0..37)
  points[stray] = points[stray] * -2.0
  expect fault_of(points) is some(:meets_itself(..))
}

type Small = Int where 0 <= it <= 4
type Cell = (Small, Small)

fn minus(a: Cell, b: Cell) -> (Int, Int) { (a.0 - b.0, a.1 - b.1) }
fn cross(u: (Int, Int), v: (Int, Int)) -> Int { u.0 * v.1 - u.1 * v.0 }
fn dot(u: (Int, Int), v: (Int, Int)) -> Int { u.0 * v.0 + u.1 * v.1 }

// Solves for how far along each side they meet, or compares their extents if they're on one line.
fn share_a_place(a: Cell, b: Cell, c: Cell, d: Cell) -> Bool {
  (u, v, w) = (minus(b, a), minus(d, c), minus(c, a))
  whole = cross(u, v)
  if whole != 0 {
    return [cross(w, v), cross(w, u)].all(part => 0 <= part * whole.sign() <= whole.abs())
  }

  (start, end) = (dot(w, u), dot(minus(d, a), u))
  cross(w, u) == 0 and max(start, end) >= 0 and min(start, end) <= dot(u, u)
}

fn is_simple(cells: [Cell]) -> Bool {
  size = cells.size
  for i in 0..size {
    (a, b, next) = (cells[i], cells[(i + 1) % size], cells[(i + 2) % size])
    (back, on) = (minus(a, b), minus(next, b))
    if cross(back, on) == 0 and dot(back, on) > 0 { return false }
    for j in i + 2..i + size - 1 {
      if share_a_place(a, b, cells[j % size], cells[(j + 1) % size]) { return false }
    }
  }

  true
}

type Few = Int where 3 <= it <= 8

test "a ring is refused just when a plain comparison of its sides finds a fault" (
  seed: Int,
  size: Few,
) {
  var rng = random.new(seed)
  for _ in 0..20 {
    given = List.filled_by(size, _ => (Small(rng.below(5)), Small(rng.below(5))))
    cells =
      List.filled_by(size, i => i).filter(i => given[i] != given[(i + 1) % size]).map(i => given[i])
    fault = fault_of(given.map(((x, y)) => at(F64(x), F64(y))))
    if Set.of(given).size < 3 {
      expect fault == :too_few_points
    } else if is_simple(cells) {
      expect fault is none
    } else {
      expect fault is some(:meets_itself(..))
    }
  }
}
