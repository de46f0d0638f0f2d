// The terms and lemmas that lead from whole chains of edges to whole lines.
part of mesh

spec fn Mesh.are_exits(self, exits: Map<Edge, Edge>, level: F64) -> Bool {
  (every entry, exit in exits { @is_passage(entry, exit, level) })
    and every triangle in @triangles {
      if @is_crossed_triangle(triangle, level) { @has_passage(exits, triangle, level) }
    }
}

spec fn Mesh.has_passage(self, exits: Map<Edge, Edge>, triangle: Triangle, level: F64) -> Bool {
  any entry, exit in exits { @passes(triangle, entry, exit, level) }
}

spec fn Mesh.draws_chain(self, lines: [Polyline], chain: [Edge], level: F64) -> Bool {
  every i in 1..chain.size { @is_drawn(lines, chain[i - 1], chain[i], level) }
}

// Whether the points are the places of the chain's edges, in order, apart from repeats.
spec fn Mesh.follows(self, points: [Point], chain: [Edge], level: F64) -> Bool {
  if chain.is_empty() { return points.is_empty() }
  points.size > 0
    and is_same(points[0], @place(chain[0], level))
    and is_same(points[points.size - 1], @place(chain[chain.size - 1], level))
    and (every i in 1..chain.size {
      is_same(@place(chain[i - 1], level), @place(chain[i], level))
        or @has_step(points, chain[i - 1], chain[i], level)
    })
    and every j in 1..points.size { @is_step_of(points[j - 1], points[j], chain, level) }
}

spec fn Mesh.is_step_of(self, from: Point, to: Point, chain: [Edge], level: F64) -> Bool {
  any i in 1..chain.size { @joins(from, to, chain[i - 1], chain[i], level) }
}

proof fn Mesh.whole_chain_gives_whole_line(
  self,
  line: Polyline,
  chain: [Edge],
  exits: Map<Edge, Edge>,
  level: F64,
) {
  require @are_exits(exits, level), is_path(chain, exits), is_whole(chain, exits)
  require @follows(line.points, chain, level), line.is_closed == (chain.first() == chain.last())

  claim if line.points.size > 1 { @is_whole_line(line, level) }

  spec first = chain[0]
  spec last = chain[chain.size - 1]
  @chain_is_crossed(chain, exits, level)
  @inner_edges_go_on(first, exits, level)
  @inner_edges_go_on(last, exits, level)
}

// A level has only one way into a triangle, and one way out.
proof fn Mesh.inner_edges_go_on(self, edge: Edge, exits: Map<Edge, Edge>, level: F64) {
  require @are_exits(exits, level), @straddles(edge, level)

  claim if @has_side(edge.above, edge.below) { exits.has(edge) }
  claim if @has_side(edge.below, edge.above) { is_led_to(edge, exits) }
}

proof fn Mesh.chain_is_crossed(self, chain: [Edge], exits: Map<Edge, Edge>, level: F64) {
  require @are_exits(exits, level), is_path(chain, exits)

  claim every i in 1..chain.size { @is_passage(chain[i - 1], chain[i], level) }
  claim every edge in chain { @is_crossed_edge(edge, level) }
}
