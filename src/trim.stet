// Drops the triangles that aren't over surveyed ground.
import ./bounds { Bounds }
import ./delaunay { Triangle }
import ./holes { Holes }
import ./mesh { Mesh }
import ./point { Point, is_farther_than }
import ./problem { Problem }
import ./ring { Ring }
import ./survey { Site }

// How the caller asked for the map to be trimmed, once that's been checked.
pub type Trim { max_edge: F64?, boundary: Ring?, holes: Holes }

pub fn Trim.of(max_edge: F64?, boundary: [Point]?, holes: [List<Point>]) -> Trim fails Problem {
  claim fails :bad_max_edge(_) == (max_edge is some(length) and not (0.0 < length < F64.infinity()))
  claim succeeds or fails :bad_max_edge(_) or fails :bad_ring(..)
  claim if max_edge is none and boundary is none and holes.is_empty() {
    succeeds and result.is_empty()
  }

  if max_edge is some(length) and not (length.is_finite() and length > 0.0) {
    fail :bad_max_edge(length)
  }

  fence = if boundary is some(points) { some(Ring.of(points, :boundary)) } else { none }
  ponds = List.filled_by(holes.size, index => Ring.of(holes[index], :hole(index)))
  Trim { max_edge, boundary: fence, holes: Holes.of(ponds) }
}

pub fn Trim.is_empty(self) -> Bool {
  @max_edge is none and @boundary is none and @holes.is_empty()
}

// Returns the mesh with the triangles that are kept, and the positions of the sites that are cut
// off.
pub fn Trim.apply(self, take whole: Mesh) -> (Mesh, List<Size>) {
  if @is_empty() { return (whole, []) }

  kept = @kept_triangles(whole)
  cut_off = cut_off_sites(whole, kept)
  (Mesh { sites: take whole.sites, triangles: kept }, cut_off)
}

fn Trim.kept_triangles(self, whole: Mesh) -> List<Triangle> {
  whole.triangles.filter(triangle => {
    [a, b, c] = triangle
    not @rules_out([whole.sites[a].position, whole.sites[b].position, whole.sites[c].position])
  })
}

fn Trim.rules_out(self, corners: [Point; 3]) -> Bool {
  around = Bounds.between(corners[0], corners[1]).union(Bounds.between(corners[1], corners[2]))
  (@max_edge is some(length) and has_longer_side(corners, length))
    or (@boundary is some(ring) and ring.placing(corners, around) is not :inside)
    or @holes.share_area_with(corners, around)
}

fn has_longer_side(corners: [Point; 3], length: F64) -> Bool {
  [a, b, c] = corners
  is_farther_than(a, b, length) or is_farther_than(b, c, length) or is_farther_than(c, a, length)
}

// Returns the sites that have a triangle in the whole mesh, and none among those that were kept.
fn cut_off_sites(whole: Mesh, kept: [Triangle]) -> List<Size> {
  claim are_cut_off(result, whole.triangles, kept)
  claim if kept == whole.triangles { result.is_empty() }

  had_triangle = mark_corners(whole.triangles, whole.sites.size)
  has_triangle = mark_corners(kept, whole.sites.size)
  var cut_off = List<Size>()
  for site in 0..whole.sites.size {
    invariant every earlier: Size {
      cut_off.has(earlier)
        == (earlier < site and had_triangle[earlier] and not has_triangle[earlier])
    }

    if had_triangle[site] and not has_triangle[site] { cut_off.push(site) }
  }

  cut_off
}

fn mark_corners(triangles: [Triangle], site_count: Size) -> List<Bool> {
  claim result.size == site_count
  claim every site: Size {
    is_corner(site, triangles) == (site < site_count and result[site])
  }

  var marks = List.filled(site_count, false)
  for [a, b, c] in triangles {
    marks[a] = true
    marks[b] = true
    marks[c] = true
  }

  marks
}

pub fn remaining_sites(sites: [Site], cut_off: [Size]) -> List<Site> {
  claim every site in result {
    any index, original in sites { identical(original, site) and not cut_off.has(index) }
  }

  claim if cut_off.is_empty() { identical(result, sites) }

  gone = Set.of(cut_off)
  var remaining = List<Site>()
  for index, site in sites {
    if not gone.has(index) { remaining.push(site) }
  }

  remaining
}

// The rest is for the claims.

pub spec fn are_cut_off(cut_off: [Size], whole: [Triangle], kept: [Triangle]) -> Bool {
  (every i in 1..cut_off.size { cut_off[i - 1] < cut_off[i] }) and every site: Size {
    cut_off.has(site) == (is_corner(site, whole) and not is_corner(site, kept))
  }
}

spec fn is_corner(site: Size, triangles: [Triangle]) -> Bool {
  any triangle in triangles {
    triangle[0] == site or triangle[1] == site or triangle[2] == site
  }
}

pub spec fn is_between_remaining(number: F64, sites: [Site], cut_off: [Size]) -> Bool {
  (any index, site in sites { site.reading < number and not cut_off.has(index) })
    and any index, site in sites { number < site.reading and not cut_off.has(index) }
}
