// Traces the border between a mesh's triangles and the blank ground around and among them.
import ./chains
import ./delaunay { Triangle }
import ./mesh { is_side }

// A side of a triangle, going counterclockwise, by the positions of its sites.
data Side { from: Size, to: Size }

// The positions of the sites around some ground, which is on its left. It ends by repeating the
// first, and repeats no other.
pub type Loop = List<Size>

pub fn trace(triangles: [Triangle]) -> List<Loop> {
  claim is_outline(result, triangles)

  // Every side is traced and there are no steps to spare, so none is traced twice.
  claim result.sum(corners => corners.size - 1) == border_steps(triangles).size

  steps = border_steps(triangles)
  spec next_sides = steps
  walks = chains.join(steps)
  var loops = List<Loop>()
  for done, walk in walks {
    invariant every earlier in walks[..done] {
      every i in 0..earlier.size - 1 { is_traced(earlier[i].from, earlier[i].to, loops) }
    }

    // Every side on the border leads on to another, so no walk has an end.
    prove walk[0] == walk[walk.size - 1]

    sites = walk.map(side => side.from)
    prove every i in 1..walk.size { next_sides.get(walk[i - 1]) == walk[i] }
    prove every i in 1..walk.size {
      sites[i - 1] == walk[i - 1].from and sites[i] == walk[i - 1].to
    }

    prove is_on_border(sites, triangles)
    found = split_at_repeats(sites)
    prove every corners in found { is_on_border(corners, triangles) }
    loops.append(found)
  }

  prove every side, _ in next_sides { is_traced(side.from, side.to, loops) }

  loops
}

// Maps each side that has a triangle on one side only to the next such side.
fn border_steps(triangles: [Triangle]) -> Map<Side, Side> {
  claim every side: Side { result.has(side) == is_border(side.from, side.to, triangles) }
  claim every side, next in result { next.from == side.to and result.has(next) }

  far_corners = far_corners_of(triangles)
  var steps = Map<Side, Side>()
  for side, corner in far_corners {
    invariant every done, next in steps {
      next.from == done.to and is_border(next.from, next.to, triangles)
    }

    if far_corners.has(Side { from: side.to, to: side.from }) { continue }

    // Turning through the triangles at the side's end keeps to its own piece of ground, where
    // several meet at that site.
    var next = Side { from: side.to, to: corner }
    while far_corners.get(Side { from: next.to, to: next.from }) is some(beyond) {
      invariant next.from == side.to and far_corners.has(next)

      next.to = beyond
    }

    steps[side] = next
  }

  steps
}

// Maps each side of a triangle to its other corner.
fn far_corners_of(triangles: [Triangle]) -> Map<Side, Size> {
  claim every side: Side { result.has(side) == has_side(side.from, side.to, triangles) }
  claim every side, corner in result { result.has(Side { from: side.to, to: corner }) }

  var corners = Map<Side, Size>()
  for [a, b, c] in triangles {
    corners[Side { from: a, to: b }] = c
    corners[Side { from: b, to: c }] = a
    corners[Side { from: c, to: a }] = b
  }

  if corners.size != 3 * triangles.size {
    panic("no two triangles lie on the same side of an edge")
  }

  corners
}

// A walk comes back to a site where a gap in its ground touches the outside, or another gap.
fn split_at_repeats(walk: [Size]) -> List<Loop> {
  proved require walk.size >= 2 and walk[0] == walk[walk.size - 1]

  claim every corners in result { is_simple(corners) and keeps_to(corners, walk) }
  claim every i in 1..walk.size { is_traced(walk[i - 1], walk[i], result) }
  claim result.sum(corners => corners.size - 1) == walk.size - 1

  var loops = List<Loop>(), path = List<Size>(), on_path = Set<Size>()
  for done, site in walk {
    invariant every corner: Size { on_path.has(corner) == path.has(corner) }
    invariant loops.sum(corners => corners.size - 1) + path.size == done
    invariant are_different(path) and keeps_to(path, walk)
    invariant if done == 0 {
      path.size == 0
    } else {
      path.size > 0 and path[0] == walk[0] and path[path.size - 1] == walk[done - 1]
    }

    invariant every i in 1..done {
      has_step(path, walk[i - 1], walk[i]) or is_traced(walk[i - 1], walk[i], loops)
    }

    if on_path.has(site) {
      start = path.find_last_where(earlier => earlier == site) else panic("the site is on the path")
      corners = path.split_off(start)
      for gone, corner in corners {
        invariant every other: Size {
          on_path.has(other) == (path.has(other) or corners[gone..].has(other))
        }

        _ = on_path.swap_remove(corner)
      }

      loops.push(corners + [site])
    }

    path.push(site)
    on_path.add(site)
  }

  loops
}

// The rest is for the claims.

pub spec fn is_outline(loops: [Loop], triangles: [Triangle]) -> Bool {
  (every corners in loops { is_simple(corners) and is_on_border(corners, triangles) })
    and every from: Size {
      every to: Size {
        if is_border(from, to, triangles) { is_traced(from, to, loops) }
      }
    }
}

// Whether the loop closes, and otherwise repeats no site.
spec fn is_simple(corners: [Size]) -> Bool {
  corners.size >= 2 and corners[0] == corners[corners.size - 1] and every j in 0..corners.size - 1 {
    every i in 0..j { corners[i] != corners[j] }
  }
}

spec fn are_different(sites: [Size]) -> Bool {
  every j in 0..sites.size {
    every i in 0..j { sites[i] != sites[j] }
  }
}

spec fn is_on_border(sites: [Size], triangles: [Triangle]) -> Bool {
  every i in 1..sites.size { is_border(sites[i - 1], sites[i], triangles) }
}

// Whether there's a triangle on the left of this side, and none on its right.
spec fn is_border(from: Size, to: Size, triangles: [Triangle]) -> Bool {
  has_side(from, to, triangles) and not has_side(to, from, triangles)
}

spec fn has_side(from: Size, to: Size, triangles: [Triangle]) -> Bool {
  any triangle in triangles { is_side(triangle, from, to) }
}

spec fn is_traced(from: Size, to: Size, loops: [Loop]) -> Bool {
  any corners in loops { has_step(corners, from, to) }
}

spec fn keeps_to(sites: [Size], walk: [Size]) -> Bool {
  every i in 1..sites.size { has_step(walk, sites[i - 1], sites[i]) }
}

spec fn has_step(sites: [Size], from: Size, to: Size) -> Bool {
  any i in 1..sites.size { sites[i - 1] == from and sites[i] == to }
}
