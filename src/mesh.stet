// Traces contour lines across a triangulated survey.
part mesh_proofs

import ./chains { is_led_to, is_path, is_whole }
import ./crossing { crossing, is_at_level }
import ./delaunay { Triangle }
import ./levels { is_increasing }
import ./point { Point }
import ./survey { Site }

// A triangle's corners are positions in `sites`.
pub data Mesh { sites: List<Site>, triangles: List<Triangle> }

// Higher readings are on the left of a line. A closed one ends by repeating its first point.
pub data Polyline { points: List<Point>, is_closed: Bool }

pub data Contour { level: F64, lines: List<Polyline> }

// An edge that a level crosses, by the positions of its sites. A reading that equals the level
// counts as above it, so a line that enters a triangle always has exactly one way out.
data Edge { below: Size, above: Size }

// The edges that one line crosses, in order. A loop ends by repeating its first edge.
type Chain = List<Edge>

// The sites have to be at different places, in order of x and then y.
pub fn Mesh.of(take sites: List<Site>) -> Mesh {
  // allow(slow-guard): checking the order takes one pass, and triangulating takes many.
  Mesh { triangles: delaunay.triangulate(sites.map(site => site.position)), sites }
}

// Returns a contour for each of the levels.
pub fn Mesh.contours(self, levels: [F64]) -> List<Contour> {
  proved require is_increasing(levels) and @has_finite_readings()

  claim result.size == levels.size
  claim every i, contour in result { identical(contour.level, levels[i]) }
  claim every contour in result { @has_lines(contour.lines, contour.level) }
  claim every contour in result { @are_all_lines(contour.lines, contour.level) }
  claim every contour in result { @is_traced_alone(contour) }

  crossed = @crossed_triangles(levels)
  var contours = List<Contour>()
  for i, level in levels {
    contours.push(Contour { level, lines: @lines(crossed[i], level) })
  }

  contours
}

// Lists the triangles that each level crosses, so that a level needn't look at all the others.
fn Mesh.crossed_triangles(self, levels: [F64]) -> List<List<Size>> {
  proved require is_increasing(levels) and @has_finite_readings()

  claim result.size == levels.size
  claim every i, level in levels { @lists_crossed(result[i], level, @triangles.size) }
  claim every i, level in levels { result[i] == @crossed_among_first(level, @triangles.size) }

  prove every j in 0..levels.size {
    every i in 0..j { levels[i] < levels[j] }
  }

  var crossed = List.filled(levels.size, List<Size>())
  for index, triangle in @triangles {
    invariant every i, level in levels { @lists_crossed(crossed[i], level, index) }
    invariant every i, level in levels { crossed[i] == @crossed_among_first(level, index) }

    a = @sites[triangle[0]].reading
    b = @sites[triangle[1]].reading
    c = @sites[triangle[2]].reading
    first = levels.partition_point(level => level <= min(a, min(b, c)))
    stop = levels.partition_point(level => level <= max(a, max(b, c)))
    for i in first..stop { crossed[i].push(index) }
  }

  crossed
}

fn Mesh.lines(self, crossed: [Size], level: F64) -> List<Polyline> {
  proved require @lists_crossed(crossed, level, @triangles.size)

  claim @has_lines(result, level)
  claim @are_all_lines(result, level)

  exits = @exits(crossed, level)
  spec steps = exits
  found = chains.join(exits)

  var lines = List<Polyline>()
  for index, chain in found {
    invariant every line in lines { @is_whole_line(line, level) }
    invariant every done in found[..index] { @draws_chain(lines, done, level) }

    proof @chain_is_crossed(chain, steps, level)
    line = @line(chain, level)
    proof @whole_chain_gives_whole_line(line, chain, steps, level)

    // A line shrinks to one point around a peak that only just reaches the level.
    if line.points.size > 1 { lines.push(line) }
  }

  prove every entry, exit in steps { @is_drawn(lines, entry, exit, level) }
  lines
}

// Maps the edge by which the level enters each triangle to the one by which it leaves.
fn Mesh.exits(self, crossed: [Size], level: F64) -> Map<Edge, Edge> {
  proved require @lists_crossed(crossed, level, @triangles.size)

  claim @are_exits(result, level)

  var exits = Map<Edge, Edge>()
  for done, index in crossed {
    invariant every i in crossed[..done] {
      i < @triangles.size and @has_passage(exits, @triangles[i], level)
    }

    (entry, exit) = @passage(index, level)
    if exits.put(entry, exit) is not none { panic("no two triangles are entered by the same edge") }
  }

  exits
}

// Returns the edges by which a level enters and leaves a triangle that it crosses.
fn Mesh.passage(self, index: Size, level: F64) -> (Edge, Edge) {
  claim index < @triangles.size and @passes(@triangles[index], result.0, result.1, level)

  [a, b, c] = @triangles[index]
  (@rising_side([c, b, a], level), @rising_side([a, b, c], level))
}

// Going through the corners in this order, returns the side that rises to the level.
fn Mesh.rising_side(self, corners: Triangle, level: F64) -> Edge {
  for i, below in corners {
    above = corners[(i + 1) % 3]
    if @sites[below].reading < level <= @sites[above].reading { return Edge { below, above } }
  }

  panic("the level crosses this triangle")
}

fn Mesh.line(self, chain: Chain, level: F64) -> Polyline {
  proved require every edge in chain { @is_crossed_edge(edge, level) }

  claim every point in result.points { @has_vertex(point, level) }
  claim @follows(result.points, chain, level)
  claim result.is_closed == (chain.first() == chain.last())

  var points = List<Point>()
  for index, edge in chain {
    invariant @follows(points, chain[..index], level)

    // Edges that meet at a site on the level all give the same point.
    point = @vertex(edge, level)
    if points.last() != point { points.push(point) }
  }

  Polyline { points, is_closed: chain.first() == chain.last() }
}

fn Mesh.vertex(self, edge: Edge, level: F64) -> Point {
  claim if @is_crossed_edge(edge, level) { @has_vertex(result, level) }
  claim identical(result, @place(edge, level))

  crossing(@sites[edge.below], @sites[edge.above], level)
}

// The rest is for the claims.

// Whether the contour's lines come from the mesh and its own level, and from no other level.
pub spec fn Mesh.is_traced_alone(self, contour: Contour) -> Bool {
  crossed = @crossed_among_first(contour.level, @triangles.size)
  @lists_crossed(crossed, contour.level, @triangles.size)
    and identical(contour.lines, @lines(crossed, contour.level))
}

// Whether the list has each of the first `count` triangles that the level crosses.
spec fn Mesh.lists_crossed(self, crossed: [Size], level: F64, count: Int) -> Bool {
  every index, triangle in @triangles {
    if index < count and @is_crossed_triangle(triangle, level) { crossed.has(index) }
  }
}

// The positions of those among the first `count` triangles that the level crosses, in rising order.
spec fn Mesh.crossed_among_first(self, level: F64, count: Int) -> [Size] {
  claim result.size <= max(count, 0)

  if count <= 0 or count > @triangles.size { return [] }
  earlier = @crossed_among_first(level, count - 1)
  if @is_crossed_triangle(@triangles[count - 1], level) { earlier + [count - 1] } else { earlier }
}

pub spec fn Mesh.has_lines(self, lines: [Polyline], level: F64) -> Bool {
  every line in lines {
    every point in line.points { @has_vertex(point, level) }
  }
}

// Whether the point is where the level crosses an edge.
spec fn Mesh.has_vertex(self, point: Point, level: F64) -> Bool {
  any edge: Edge {
    @is_crossed_edge(edge, level)
      and is_at_level(point, @sites[edge.below], @sites[edge.above], level)
  }
}

// Whether the edge is a side of a triangle, and its corners are on opposite sides of the level.
spec fn Mesh.is_crossed_edge(self, edge: Edge, level: F64) -> Bool {
  @straddles(edge, level)
    and any triangle in @triangles { triangle.has(edge.below) and triangle.has(edge.above) }
}

// Whether each line is whole, and together they pass through every triangle that the level crosses.
pub spec fn Mesh.are_all_lines(self, lines: [Polyline], level: F64) -> Bool {
  (every line in lines { @is_whole_line(line, level) }) and every triangle in @triangles {
    if @is_crossed_triangle(triangle, level) {
      any entry: Edge {
        any exit: Edge {
          @passes(triangle, entry, exit, level) and @is_drawn(lines, entry, exit, level)
        }
      }
    }
  }
}

// Whether each of the line's steps goes through a triangle, and it closes or has both ends on the
// border.
spec fn Mesh.is_whole_line(self, line: Polyline, level: F64) -> Bool {
  points = line.points
  points.size >= 2
    and (every i in 1..points.size { @is_piece(points[i - 1], points[i], level) })
    and if line.is_closed {
      is_same(points[0], points[points.size - 1])
    } else {
      @is_on_border(points[0], level) and @is_on_border(points[points.size - 1], level)
    }
}

// Whether the points are where the level enters and leaves one triangle.
spec fn Mesh.is_piece(self, from: Point, to: Point, level: F64) -> Bool {
  any entry: Edge {
    any exit: Edge {
      @is_passage(entry, exit, level) and @joins(from, to, entry, exit, level)
    }
  }
}

// Whether the point is where the level crosses an edge that has a triangle on one side only.
spec fn Mesh.is_on_border(self, point: Point, level: F64) -> Bool {
  any edge: Edge {
    @is_crossed_edge(edge, level)
      and is_same(point, @place(edge, level))
      and not (@has_side(edge.below, edge.above) and @has_side(edge.above, edge.below))
  }
}

spec fn Mesh.has_side(self, from: Size, to: Size) -> Bool {
  any triangle in @triangles { is_side(triangle, from, to) }
}

// A piece has no length if the level only touches its triangle's corner, and then needn't be drawn.
spec fn Mesh.is_drawn(self, lines: [Polyline], entry: Edge, exit: Edge, level: F64) -> Bool {
  is_same(@place(entry, level), @place(exit, level))
    or any line in lines { @has_step(line.points, entry, exit, level) }
}

spec fn Mesh.has_step(self, points: [Point], entry: Edge, exit: Edge, level: F64) -> Bool {
  any i in 1..points.size { @joins(points[i - 1], points[i], entry, exit, level) }
}

spec fn Mesh.joins(self, from: Point, to: Point, entry: Edge, exit: Edge, level: F64) -> Bool {
  is_same(from, @place(entry, level)) and is_same(to, @place(exit, level))
}

// `has_lines` says where this is.
spec fn Mesh.place(self, edge: Edge, level: F64) -> Point {
  opaque

  if edge.below >= @sites.size or edge.above >= @sites.size { return Point { x: 0, y: 0 } }
  crossing(@sites[edge.below], @sites[edge.above], level)
}

// This is `==`, but also holds of a NaN and itself, so the proofs needn't rule that out.
spec fn is_same(a: Point, b: Point) -> Bool { a == b or identical(a, b) }

spec fn Mesh.is_crossed_triangle(self, triangle: Triangle, level: F64) -> Bool {
  (any corner in triangle { @is_below(corner, level) })
    and any corner in triangle { @is_above(corner, level) }
}

spec fn Mesh.is_passage(self, entry: Edge, exit: Edge, level: F64) -> Bool {
  any triangle in @triangles { @passes(triangle, entry, exit, level) }
}

// Whether the level enters and leaves the triangle by these edges, with the higher corners on its
// left.
spec fn Mesh.passes(self, triangle: Triangle, entry: Edge, exit: Edge, level: F64) -> Bool {
  @straddles(entry, level)
    and is_side(triangle, entry.above, entry.below)
    and @straddles(exit, level)
    and is_side(triangle, exit.below, exit.above)
}

// Whether the triangle has this side, going counterclockwise.
pub spec fn is_side(triangle: Triangle, from: Size, to: Size) -> Bool {
  [a, b, c] = triangle
  (from, to) == (a, b) or (from, to) == (b, c) or (from, to) == (c, a)
}

spec fn Mesh.straddles(self, edge: Edge, level: F64) -> Bool {
  @is_below(edge.below, level) and @is_above(edge.above, level)
}

spec fn Mesh.is_below(self, site: Size, level: F64) -> Bool {
  site < @sites.size and @sites[site].reading < level
}

spec fn Mesh.is_above(self, site: Size, level: F64) -> Bool {
  site < @sites.size and level <= @sites[site].reading
}

pub spec fn Mesh.has_finite_readings(self) -> Bool {
  every site in @sites { site.reading.is_finite() }
}
