// Delaunay triangulation, by Guibas and Stolfi's divide and conquer, which takes O(n log n) time
// however the points are laid out.
import ./point { Point, is_in_circle, turns_left }

// The positions of three corners in a list of points, counterclockwise.
pub type Triangle = [Size; 3]

// Covers the points' convex hull with triangles, none of which has a point inside the circle
// through its corners. There are none if all the points are on one line.
pub fn triangulate(points: [Point]) -> List<Triangle> {
  require every i in 1..points.size {
    (points[i - 1].x, points[i - 1].y) < (points[i].x, points[i].y)
  }

  if points.size < 3 { return [] }
  var graph = Graph { points }
  _ = graph.triangulate(0, points.size)
  graph.triangles()
}

// An edge in one direction, as a position in `Graph.links`. The two directions are side by side.
type DirectedEdge = Size

fn reversed(edge: DirectedEdge) -> DirectedEdge {
  if edge % 2 == 0 { edge + 1 } else { edge - 1 }
}

// The edges that start at one point form a ring around it.
data Link { start: Size, counterclockwise: DirectedEdge, clockwise: DirectedEdge }

// Two edges on a convex hull: the counterclockwise one from its leftmost point, and the clockwise
// one from its rightmost.
data Hull { from_leftmost: DirectedEdge, from_rightmost: DirectedEdge }

type Graph { points: [Point], links: List<Link> = [], unused: List<DirectedEdge> = [] }

// Triangulates the points in first..stop, of which there are at least two.
fn Graph.triangulate(edit self, first: Size, stop: Size) -> Hull {
  decreases stop - first

  if stop - first > 3 {
    middle = first + (stop - first) / 2
    left = @triangulate(first, middle)
    right = @triangulate(middle, stop)
    return @merge(left, right)
  }

  a = @add_edge(first, first + 1)
  if stop - first == 2 {
    return Hull { from_leftmost: a, from_rightmost: reversed(a) }
  }

  b = @add_edge(first + 1, first + 2)
  @splice(reversed(a), b)
  if @is_right_of(@end(b), a) {
    closing = @connect(b, a)
    return Hull { from_leftmost: reversed(closing), from_rightmost: closing }
  }

  if @is_left_of(@end(b), a) { _ = @connect(b, a) }
  Hull { from_leftmost: a, from_rightmost: reversed(b) }
}

// Stitches two triangulations together from the bottom up. `base` is the latest stitch, and runs
// from right to left.
fn Graph.merge(edit self, left: Hull, right: Hull) -> Hull {
  var base = @connect_bottoms(left.from_rightmost, right.from_leftmost)
  hull = Hull {
    from_leftmost: if @share_start(left.from_leftmost, reversed(base)) {
      reversed(base)
    } else {
      left.from_leftmost
    },
    from_rightmost: if @share_start(right.from_rightmost, base) {
      base
    } else {
      right.from_rightmost
    },
  }

  loop {
    on_left = @candidate(base, :left)
    on_right = @candidate(base, :right)
    base = match (on_left, on_right) {
      (none, none) => return hull
      (some(a), some(b)) if not is_in_circle(@end(a), @start(a), @start(b), @end(b)) =>
        @connect(reversed(base), reversed(a))
      (some(a), none) => @connect(reversed(base), reversed(a))
      (_, some(b)) => @connect(b, reversed(base))
    }
  }
}

// Walks down the facing sides of two hulls, and joins them by the edge that has both above it.
fn Graph.connect_bottoms(
  edit self,
  left_side: DirectedEdge,
  right_side: DirectedEdge,
) -> DirectedEdge {
  var left = left_side, right = right_side
  loop {
    if @is_left_of(@start(right), left) {
      left = @next_in_face(left)
    } else if @is_right_of(@start(left), right) {
      right = @links[reversed(right)].counterclockwise
    } else {
      return @connect(reversed(right), left)
    }
  }
}

// One of the two triangulations that are being merged.
type Half = left | right

// Returns the edge that leads from one end of the base to the best point above it in that half.
// Edges that the next triangle would make non-Delaunay are removed on the way.
fn Graph.candidate(edit self, base: DirectedEdge, half: Half) -> DirectedEdge? {
  var edge = @turn_upward(if half is :left { reversed(base) } else { base }, half)
  if not @is_right_of(@end(edge), base) { return none }

  loop {
    next = @turn_upward(edge, half)
    if not @is_right_of(@end(next), base) { return edge }
    if not is_in_circle(@end(base), @start(base), @end(edge), @end(next)) { return edge }
    @remove(edge)
    edge = next
  }
}

fn Graph.turn_upward(self, edge: DirectedEdge, half: Half) -> DirectedEdge {
  match half {
    :left => @links[edge].counterclockwise
    :right => @links[edge].clockwise
  }
}

fn Graph.triangles(self) -> List<Triangle> {
  var triangles = List<Triangle>()
  for a in 0..@links.size {
    b = @next_in_face(a)
    c = @next_in_face(b)

    // A face is listed from its lowest edge. The outside may have three edges too, but turns right.
    if a < b and a < c and @next_in_face(c) == a and @is_left_of(@start(c), a) {
      triangles.push([@links[a].start, @links[b].start, @links[c].start])
    }
  }

  triangles
}

fn Graph.start(self, edge: DirectedEdge) -> Point { @points[@links[edge].start] }
fn Graph.end(self, edge: DirectedEdge) -> Point { @start(reversed(edge)) }

fn Graph.share_start(self, a: DirectedEdge, b: DirectedEdge) -> Bool {
  @links[a].start == @links[b].start
}

// Returns the edge that follows this one around the face on its left.
fn Graph.next_in_face(self, edge: DirectedEdge) -> DirectedEdge { @links[reversed(edge)].clockwise }

fn Graph.is_left_of(self, point: Point, edge: DirectedEdge) -> Bool {
  turns_left(@start(edge), @end(edge), point)
}

fn Graph.is_right_of(self, point: Point, edge: DirectedEdge) -> Bool {
  @is_left_of(point, reversed(edge))
}

// Adds an edge that's alone in the ring at each of its ends.
fn Graph.add_edge(edit self, from: Size, to: Size) -> DirectedEdge {
  edge = @unused.pop() else @links.size
  @links.grow_to(edge + 2, Link { start: 0, counterclockwise: 0, clockwise: 0 })
  @links[edge] = Link { start: from, counterclockwise: edge, clockwise: edge }
  @links[edge + 1] = Link { start: to, counterclockwise: edge + 1, clockwise: edge + 1 }
  edge
}

// Adds an edge from the end of a to the start of b, so that all three have one face on their left.
fn Graph.connect(edit self, a: DirectedEdge, b: DirectedEdge) -> DirectedEdge {
  edge = @add_edge(@links[reversed(a)].start, @links[b].start)
  @splice(edge, @next_in_face(a))
  @splice(reversed(edge), b)
  edge
}

fn Graph.remove(edit self, edge: DirectedEdge) {
  @splice(edge, @links[edge].clockwise)
  @splice(reversed(edge), @links[reversed(edge)].clockwise)
  @unused.push(min(edge, reversed(edge)))
}

// Swaps the edges that come after a and b, which joins their two rings or splits their one.
fn Graph.splice(edit self, a: DirectedEdge, b: DirectedEdge) {
  after_a = @links[a].counterclockwise
  after_b = @links[b].counterclockwise
  @links[a].counterclockwise = after_b
  @links[b].counterclockwise = after_a
  @links[after_b].clockwise = a
  @links[after_a].clockwise = b
}
