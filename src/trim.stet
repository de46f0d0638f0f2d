// Drops the triangles that aren't over surveyed ground.
import ./bounds { Bounds, BoundsTree }
import ./delaunay { Triangle }
import ./mesh { Mesh }
import ./point { Point, is_farther_than }
import ./problem { Problem }
import ./ring { Ring }
import ./survey { Site }

// The caller's limits on the ground, once they've been checked.
pub type Trim { max_edge: F64?, boundary: Ring?, holes: List<Ring>, hole_bounds: BoundsTree }

pub fn Trim.of(max_edge: F64?, boundary: [Point]?, holes: [List<Point>]) -> Trim fails Problem {
  if max_edge is some(length) and not (length.is_finite() and length > 0.0) {
    fail :bad_max_edge(length)
  }

  fence = if boundary is some(points) { some(Ring.of(points, :boundary)) } else { none }
  var ponds = List.filled_by(holes.size, index => Ring.of(holes[index], :hole(index)))
  ponds.sort_by(pond => pond.bounds().low.x)
  hole_bounds = BoundsTree.of(ponds.map(pond => pond.bounds()))
  Trim { max_edge, boundary: fence, holes: ponds, hole_bounds }
}

pub fn Trim.is_empty(self) -> Bool {
  @max_edge is none and @boundary is none and @holes.is_empty()
}

pub fn Trim.kept_triangles(self, whole: Mesh) -> List<Triangle> {
  whole.triangles.filter(triangle => {
    [a, b, c] = triangle
    not @rules_out([whole.sites[a].position, whole.sites[b].position, whole.sites[c].position])
  })
}

fn Trim.rules_out(self, corners: [Point; 3]) -> Bool {
  around = Bounds.between(corners[0], corners[1]).union(Bounds.between(corners[1], corners[2]))
  (@max_edge is some(length) and has_longer_side(corners, length))
    or (@boundary is some(ring) and ring.placing(corners, around) is not :inside)
    or @hole_bounds.any(
      bounds => bounds.meets(around),
      hole => @holes[hole].placing(corners, around) is not :outside,
    )
}

fn has_longer_side(corners: [Point; 3], length: F64) -> Bool {
  [a, b, c] = corners
  is_farther_than(a, b, length) or is_farther_than(b, c, length) or is_farther_than(c, a, length)
}

// Returns the sites that have a triangle in the whole mesh, and none among those that were kept.
pub fn cut_off_sites(whole: Mesh, kept: [Triangle]) -> List<Size> {
  had_triangle = mark_corners(whole.triangles, whole.sites.size)
  has_triangle = mark_corners(kept, whole.sites.size)
  var cut_off = List<Size>()
  for site in 0..whole.sites.size {
    if had_triangle[site] and not has_triangle[site] { cut_off.push(site) }
  }

  cut_off
}

fn mark_corners(triangles: [Triangle], site_count: Size) -> List<Bool> {
  var is_corner = List.filled(site_count, false)
  for [a, b, c] in triangles {
    is_corner[a] = true
    is_corner[b] = true
    is_corner[c] = true
  }

  is_corner
}

pub fn remaining_sites(sites: [Site], cut_off: [Size]) -> List<Site> {
  gone = Set.of(cut_off)
  var remaining = List<Site>()
  for index, site in sites {
    if not gone.has(index) { remaining.push(site) }
  }

  remaining
}
