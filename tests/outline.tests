// The outline goes once around each piece of drawn ground, and once around each gap in it.
import contours { ContourMap, Point, Triangle }
import random
import ./helpers { from_lowest, grid_with_gap, hill, points, sample }

fn corners_of(map: ContourMap) -> List<List<Point>> {
  expect map.outline().all(line => line.is_closed)
  map.outline()
    .map(line => from_lowest(line.points))
    .sorted_by(corners => (corners[0].x, corners[0].y, corners[1].x, corners[1].y))
}

test "a whole map's outline runs counterclockwise around it" {
  map = contours.draw(hill(), "value", :step(5), max_edge: each(none, some(8.0)))
  expect corners_of(map) == [points([(0, 0), (8, 0), (8, 8), (0, 8)])]
}

test "a map with no triangles has no outline" {
  expect contours.draw(hill(), "value", :step(5), max_edge: 7.9).outline().is_empty()
  expect contours.draw(hill().first_items(each(0..3)), "value").outline().is_empty()
}

test "the outline goes in around a dropped triangle" {
  map = contours.draw(hill(), "value", :step(5), holes: [points([(3, 1), (5, 1), (4, 2)])])
  expect corners_of(map) == [points([(0, 0), (4, 4), (8, 0), (8, 8), (0, 8)])]
}

test "pieces that meet at a corner have separate outlines" {
  holes = [points([(3, 1), (5, 1), (4, 2)]), points([(3, 7), (5, 7), (4, 6)])]
  expect corners_of(contours.draw(hill(), "value", :step(5), holes: holes))
    == [points([(0, 0), (4, 4), (0, 8)]), points([(4, 4), (8, 0), (8, 8)])]
}

test "the outline runs clockwise around a gap" {
  outer = List.filled_by(4, i => (F64(10 * i), 0.0))
    + List.filled_by(4, i => (40.0, F64(10 * i)))
    + List.filled_by(4, i => (F64(40 - 10 * i), 40.0))
    + List.filled_by(4, i => (0.0, F64(40 - 10 * i)))

  expect corners_of(contours.draw(grid_with_gap(), "value", :step(5), max_edge: 15))
    == [points(outer), points([(10, 20), (20, 30), (30, 20), (20, 10)])]
}

test "a gap that touches the outside at a corner has its own outline" {
  records = [(0.0, 0.0), (12.0, 0.0), (6.0, 12.0), (4.0, 4.0), (8.0, 4.0), (6.0, 0.0)].map(
    ((x, y)) => sample(x, y, 0)
  )

  map = contours.draw(records, "value", holes: [points([(5, 3), (7, 3), (6, 2)])])
  expect corners_of(map)
    == [points([(0, 0), (6, 0), (12, 0), (6, 12)]), points([(4, 4), (8, 4), (6, 0)])]
}

fn sides_of(triangle: Triangle) -> List<(Size, Size)> {
  List.filled_by(3, i => (triangle[i], triangle[(i + 1) % 3]))
}

// Numbers the triangles, so that two have the same number if shared sides lead from one to the
// other.
fn pieces_of(triangles: [Triangle]) -> List<Int> {
  var pieces = List.filled_by(triangles.size, i => i)
  for i, triangle in triangles {
    for j, other in triangles[..i] {
      if triangle.count(corner => other.has(corner)) < 2 { continue }
      (from, to) = (pieces[i], pieces[j])
      for edit piece in pieces {
        if piece == from { piece = to }
      }
    }
  }

  pieces
}

fn expect_true_outline(map: ContourMap) {
  pieces = pieces_of(map.triangles)
  sides = Set.of(map.triangles.flat_map(triangle => sides_of(triangle)))
  var border = Map<(Size, Size), Int>()
  for i, triangle in map.triangles {
    for (from, to) in sides_of(triangle) {
      if not sides.has((to, from)) { border[(from, to)] = pieces[i] }
    }
  }

  for line in map.outline() {
    corners = line.points.filter_map(point => map.sites.find_where(site => site.position == point))
    expect line.is_closed and corners.size == line.points.size and corners.size >= 4
    expect corners.first() == corners.last() and Set.of(corners).size == corners.size - 1

    var followed = Set<Int>()
    for i in 1..corners.size {
      piece = border.swap_remove((corners[i - 1], corners[i]))
      followed.add(piece else panic("each step is a side on the border that's not yet been used"))
    }

    expect followed.size == 1
  }

  expect border.is_empty()
}

type Tenths = Int where 3 <= it <= 10

test "any choice of a survey's triangles has a true outline" (seed: Int, kept: Tenths) {
  var rng = random.new(seed)
  records = List.filled_by(40, _ => sample(F64(rng.below(9)), F64(rng.below(9)), 0))
  whole = contours.draw(records, "value")
  var triangles = List<Triangle>()
  for triangle in whole.triangles {
    if rng.below(10) < kept { triangles.push(triangle) }
  }

  expect_true_outline(ContourMap { ..whole, triangles })
}
