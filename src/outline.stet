// Traces the border between a mesh's triangles and the blank ground around and among them.
import ./chains
import ./delaunay { Triangle }

// A side of a triangle, going counterclockwise, by the positions of its sites.
data Side { from: Size, to: Size }

// The positions of the sites around some ground, which is on its left. It ends by repeating the
// first, and repeats no other.
pub type Loop = List<Size>

pub fn trace(triangles: [Triangle]) -> List<Loop> {
  var loops = List<Loop>()
  for walk in chains.join(border_steps(triangles)) {
    loops.append(split_at_repeats(walk.map(side => side.from)))
  }

  loops
}

// Maps each side that has a triangle on one side only to the next such side.
fn border_steps(triangles: [Triangle]) -> Map<Side, Side> {
  far_corners = far_corners_of(triangles)
  var steps = Map<Side, Side>()
  for side, corner in far_corners {
    if far_corners.has(Side { from: side.to, to: side.from }) { continue }

    // Turning through the triangles at the side's end keeps to its own piece of ground, where
    // several meet at that site.
    var next = Side { from: side.to, to: corner }
    while far_corners.get(Side { from: next.to, to: next.from }) is some(beyond) {
      next.to = beyond
    }

    steps[side] = next
  }

  steps
}

// Maps each side of a triangle to its other corner.
fn far_corners_of(triangles: [Triangle]) -> Map<Side, Size> {
  var corners = Map<Side, Size>()
  for [a, b, c] in triangles {
    corners[Side { from: a, to: b }] = c
    corners[Side { from: b, to: c }] = a
    corners[Side { from: c, to: a }] = b
  }

  if corners.size != 3 * triangles.size {
    panic("no two triangles lie on the same side of an edge")
  }

  corners
}

// A walk comes back to a site where a gap in its ground touches the outside, or another gap.
fn split_at_repeats(walk: [Size]) -> List<Loop> {
  var loops = List<Loop>(), path = List<Size>(), on_path = Set<Size>()
  for site in walk {
    if on_path.has(site) {
      start = path.find_last_where(earlier => earlier == site) else panic("the site is on the path")
      corners = path.split_off(start)
      for corner in corners { _ = on_path.swap_remove(corner) }
      loops.push(corners + [site])
    }

    path.push(site)
    on_path.add(site)
  }

  loops
}
