// Traces contour lines across a triangulated survey.
import ./chains { Chain, Edge }
import ./crossing { crossing, is_at_level }
import ./delaunay { Triangle }
import ./point { Point }
import ./survey { Site }

// A triangle's corners are positions in `sites`.
pub data Mesh { sites: List<Site>, triangles: List<Triangle> }

// Higher readings are on the left of a line. A closed one ends by repeating its first point.
pub data Polyline { points: List<Point>, is_closed: Bool }

pub data Contour { level: F64, lines: List<Polyline> }

// The sites have to be at different places, in order of x and then y.
pub fn Mesh.of(take sites: List<Site>) -> Mesh {
  // allow(slow-guard): checking the order takes one pass, and triangulating takes many.
  Mesh { triangles: delaunay.triangulate(sites.map(site => site.position)), sites }
}

// Returns a contour for each of the levels, which have to be increasing.
pub fn Mesh.contours(self, levels: [F64]) -> List<Contour> {
  claim result.size == levels.size
  claim every i, contour in result { identical(contour.level, levels[i]) }
  claim every contour in result { @has_lines(contour.lines, contour.level) }

  crossed = @crossed_triangles(levels)
  var contours = List<Contour>()
  for i, level in levels {
    contours.push(Contour { level, lines: @lines(crossed[i], level) })
  }

  contours
}

// Lists the triangles that each level crosses, so that a level needn't look at all the others.
fn Mesh.crossed_triangles(self, levels: [F64]) -> List<List<Size>> {
  var crossed = List.filled(levels.size, List<Size>())
  for index, triangle in @triangles {
    a = @sites[triangle[0]].reading
    b = @sites[triangle[1]].reading
    c = @sites[triangle[2]].reading
    first = levels.partition_point(level => level <= min(a, min(b, c)))
    stop = levels.partition_point(level => level <= max(a, max(b, c)))
    for i in first..stop { crossed[i].push(index) }
  }

  crossed
}

fn Mesh.lines(self, crossed: [Size], level: F64) -> List<Polyline> {
  claim @has_lines(result, level)

  var lines = List<Polyline>()
  for chain in chains.join(@exits(crossed, level)) {
    // A line shrinks to one point around a peak that only just reaches the level.
    line = @line(chain, level)
    if line.points.size > 1 { lines.push(line) }
  }

  lines
}

// Maps the edge by which the level enters each triangle to the one by which it leaves.
fn Mesh.exits(self, crossed: [Size], level: F64) -> Map<Edge, Edge> {
  claim @are_crossed(result, level)

  var exits = Map<Edge, Edge>()
  for index in crossed {
    (entry, exit) = @passage(index, level)
    if exits.put(entry, exit) is not none { panic("no two triangles are entered by the same edge") }
  }

  exits
}

// Returns the edges by which a level enters and leaves a triangle that it crosses.
fn Mesh.passage(self, index: Size, level: F64) -> (Edge, Edge) {
  claim @is_crossed(result.0, level) and @is_crossed(result.1, level)

  [a, b, c] = @triangles[index]
  (@rising_side([c, b, a], level), @rising_side([a, b, c], level))
}

// Going through the corners in this order, returns the side that rises to the level.
fn Mesh.rising_side(self, corners: Triangle, level: F64) -> Edge {
  for i, below in corners {
    above = corners[(i + 1) % 3]
    if @sites[below].reading < level <= @sites[above].reading { return Edge { below, above } }
  }

  panic("the level crosses this triangle")
}

fn Mesh.line(self, chain: Chain, level: F64) -> Polyline {
  proved require every edge in chain { @is_crossed(edge, level) }

  claim every point in result.points { @has_vertex(point, level) }

  var points = List<Point>()
  for edge in chain {
    // Edges that meet at a site on the level all give the same point.
    point = @vertex(edge, level)
    if points.last() != point { points.push(point) }
  }

  Polyline { points, is_closed: chain.first() == chain.last() }
}

fn Mesh.vertex(self, edge: Edge, level: F64) -> Point {
  claim if @is_crossed(edge, level) { @has_vertex(result, level) }

  crossing(@sites[edge.below], @sites[edge.above], level)
}

// The rest is for the claims.

pub spec fn Mesh.has_lines(self, lines: [Polyline], level: F64) -> Bool {
  every line in lines {
    every point in line.points { @has_vertex(point, level) }
  }
}

// Whether the point is where the level crosses an edge.
spec fn Mesh.has_vertex(self, point: Point, level: F64) -> Bool {
  any edge: Edge {
    @is_crossed(edge, level) and is_at_level(point, @sites[edge.below], @sites[edge.above], level)
  }
}

// Whether the edge is a side of a triangle, and its corners are on opposite sides of the level.
spec fn Mesh.is_crossed(self, edge: Edge, level: F64) -> Bool {
  edge.below < @sites.size
    and edge.above < @sites.size
    and @sites[edge.below].reading < level <= @sites[edge.above].reading
    and any triangle in @triangles { triangle.has(edge.below) and triangle.has(edge.above) }
}

spec fn Mesh.are_crossed(self, exits: Map<Edge, Edge>, level: F64) -> Bool {
  every entry, exit in exits { @is_crossed(entry, level) and @is_crossed(exit, level) }
}
