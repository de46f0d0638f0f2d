import math { tau }
import random

fn in_order(points: [Point]) -> List<Point> {
  var sorted = points.sorted_by(point => (point.x, point.y))
  sorted.dedup()
  sorted
}

// Checks the triangulation against its definition, by brute force, and returns its size.
fn checked_size(unordered: [Point]) -> Int {
  points = in_order(unordered)
  triangles = triangulate(points)

  var sides = Set<(Size, Size)>(), corners = Set<Size>()
  for triangle in triangles {
    (a, b, c) = (points[triangle[0]], points[triangle[1]], points[triangle[2]])
    expect turns_left(a, b, c)
    expect not points.any(
      point => point != a and point != b and point != c and is_in_circle(a, b, c, point)
    )
    for i in 0..3 {
      expect not sides.has((triangle[i], triangle[(i + 1) % 3]))
      sides.add((triangle[i], triangle[(i + 1) % 3]))
      corners.add(triangle[i])
    }
  }

  if triangles.is_empty() {
    for i in 2..points.size {
      expect not turns_left(points[0], points[1], points[i])
      expect not turns_left(points[1], points[0], points[i])
    }

    return 0
  }

  // A side with no triangle beyond it has no point beyond it either, so there are no gaps.
  var hull_size = 0
  for (from, to) in sides {
    if sides.has((to, from)) { continue }
    hull_size += 1
    expect not points.any(point => turns_left(points[to], points[from], point))
  }

  expect corners.size == points.size and triangles.size == 2 * points.size - 2 - hull_size
  triangles.size
}

test "too few points, or points on one line, make no triangles" {
  expect checked_size(List.filled_by(each(0..3), i => Point { x: F64(i), y: 1 })) == 0
  direction = each(Point { x: 1, y: 0 }, Point { x: 0, y: 1 }, Point { x: 2, y: -3 })
  expect checked_size(List.filled_by(9, i => direction * F64(i))) == 0
}

test "a flat diamond is split along its short diagonal" {
  points = [
    Point { x: -5, y: 0 },
    Point { x: 0, y: -1 },
    Point { x: 0, y: 1 },
    Point { x: 5, y: 0 },
  ]
  expect triangulate(points).map(triangle => triangle.sorted()).sorted() == [[0, 1, 2], [1, 2, 3]]
}

test "a grid at map coordinates gets two triangles in each cell" {
  points =
    List.filled_by(63, i => Point { x: 431_000.0 + F64(i % 9) * 0.1, y: 5.2e6 + F64(i / 9) * 0.3 })
  expect checked_size(points) == 2 * 8 * 6
}

test "points that are almost on one circle or one line are triangulated" {
  ring = List.filled_by(40, i => Point {
    x: (tau * F64(i) / 40.0).cos(),
    y: (tau * F64(i) / 40.0).sin(),
  })

  expect checked_size(ring) == 38
  expect checked_size(ring + [Point { x: 0, y: 0 }]) == 40
  expect checked_size(List.filled_by(30, i => Point { x: 0.1, y: 0.7 } * F64(i))) > 0
}

test "scattered points are triangulated" {
  var rng = random.new(each(1, 2, 3))
  expect checked_size(List.filled_by(300, _ => Point { x: rng.float(), y: rng.float() })) > 500
}

type Small = Int where 0 <= it <= 5

test "crowded points on a small grid are triangulated" (cells: List<(Small, Small)>) {
  _ = checked_size(cells.map(((x, y)) => Point { x: F64(x), y: F64(y) }))
}

test "any finite points are triangulated" (points: [Point; 7]) {
  _ = checked_size(points.filter(point => point.x.is_finite() and point.y.is_finite()))
}
