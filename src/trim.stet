// Drops the triangles that aren't over surveyed ground.
import ./delaunay { Triangle }
import ./mesh { Mesh }
import ./point { Point, is_farther_than }
import ./problem { Problem }

// The caller's limits on the ground, once they've been checked.
pub type Trim { max_edge: F64? }

pub fn Trim.of(max_edge: F64?) -> Trim fails Problem {
  if max_edge is some(length) and not (length.is_finite() and length > 0.0) {
    fail :bad_max_edge(length)
  }

  Trim { max_edge }
}

pub fn Trim.kept_triangles(self, whole: Mesh) -> List<Triangle> {
  whole.triangles.filter(triangle => {
    [a, b, c] = triangle
    not @rules_out([whole.sites[a].position, whole.sites[b].position, whole.sites[c].position])
  })
}

fn Trim.rules_out(self, corners: [Point; 3]) -> Bool {
  @max_edge is some(length) and has_longer_side(corners, length)
}

fn has_longer_side(corners: [Point; 3], length: F64) -> Bool {
  [a, b, c] = corners
  is_farther_than(a, b, length) or is_farther_than(b, c, length) or is_farther_than(c, a, length)
}
