// This file is only here for the proofs. The claims of a generic function are proved for the types
// that it's called with, so this calls `draw` with a record that has each kind of field.
import ./contours { ContourMap, Point, Problem, Site, Spacing, Span, Triangle, number_in }
import ./src/point { is_farther_than }
import ./src/trim { are_cut_off }

pub type Ph = F64 where 0.0 <= it <= 14.0
pub type Rainfall = Decimal(1)
pub data Sample { label: Text, x: F64, y: Int, ph: Ph?, rain: Rainfall } where rain >= 0

pub fn draw_samples(
  samples: [Sample],
  reading: Str,
  spacing: Spacing,
  over: Span,
  x: Str,
  y: Str,
  max_levels: Int,
  max_edge: F64?,
  boundary: [Point]?,
  holes: [List<Point>],
) -> ContourMap fails Problem {
  contours.draw(samples, reading, spacing, over, x, y, max_levels, max_edge, boundary, holes)
}

// A limit only refuses a map that has more levels than it allows.
pub proof fn too_many_is_true(
  samples: [Sample],
  reading: Str,
  spacing: Spacing,
  over: Span,
  limit: Int,
  other_limit: Int,
  max_edge: F64?,
  boundary: [Point]?,
  holes: [List<Point>],
) {
  claim if draw_samples(
    samples,
    reading,
    spacing,
    over,
    "x",
    "y",
    limit,
    max_edge,
    boundary,
    holes,
  ) fails :too_many_levels(..) {
    if draw_samples(
      samples,
      reading,
      spacing,
      over,
      "x",
      "y",
      other_limit,
      max_edge,
      boundary,
      holes,
    ) returns map {
      map.contours.size > limit
    }
  }
}

pub fn draw_trimmed(
  samples: [Sample],
  spacing: Spacing,
  over: Span,
  max_edge: F64?,
  boundary: [Point]?,
  holes: [List<Point>],
) -> ContourMap fails Problem {
  contours.draw(samples, "ph", spacing, over, max_edge: max_edge, boundary: boundary, holes: holes)
}

// Trimming takes whole triangles away and lists the sites that lost all of theirs. If it takes
// none, it changes nothing.
pub proof fn trimming_only_drops_triangles(
  samples: [Sample],
  spacing: Spacing,
  over: Span,
  max_edge: F64?,
  boundary: [Point]?,
  holes: [List<Point>],
) {
  claim if draw_trimmed(samples, spacing, over, none, none, []) returns whole
      and draw_trimmed(samples, spacing, over, max_edge, boundary, holes) returns map {
    identical(map.sites, whole.sites)
      and map.used == whole.used
      and map.skipped == whole.skipped
      and (every triangle in map.triangles { whole.triangles.has(triangle) })
      and are_cut_off(map.cut_off, whole.triangles, map.triangles)
  }

  claim if draw_trimmed(samples, spacing, over, none, none, []) returns whole
      and draw_trimmed(samples, spacing, over, max_edge, boundary, holes) returns map {
    if map.triangles == whole.triangles { identical(map, whole) }
  }

  claim if draw_trimmed(samples, spacing, over, none, none, []) returns whole
      and draw_trimmed(samples, spacing, over, max_edge, boundary, holes) returns map
      and max_edge is some(length) {
    every triangle in whole.triangles {
      if has_long_side(triangle, whole.sites, length) {
        not map.triangles.has(triangle)
      } else {
        map.triangles.has(triangle) or boundary is not none or holes.size > 0
      }
    }
  }
}

// A level has the same lines, whichever spacing and span gave it.
pub proof fn spacing_leaves_lines_alone(
  samples: [Sample],
  spacing: Spacing,
  over: Span,
  other_spacing: Spacing,
  other_over: Span,
  max_edge: F64?,
  boundary: [Point]?,
  holes: [List<Point>],
) {
  claim if draw_trimmed(samples, spacing, over, max_edge, boundary, holes) returns map
      and draw_trimmed(
        samples, other_spacing, other_over, max_edge, boundary, holes,
      ) returns other {
    every contour in map.contours {
      every same in other.contours {
        if identical(contour.level, same.level) { identical(contour.lines, same.lines) }
      }
    }
  }
}

spec fn has_long_side(triangle: Triangle, sites: [Site], length: F64) -> Bool {
  any i in 0..3 {
    sites.get(triangle[i]) is some(from)
      and sites.get(triangle[(i + 1) % 3]) is some(to)
      and is_farther_than(from.position, to.position, length)
  }
}

// The claims of `draw` read a record by the same code that it does. These name the fields instead.
pub fn draw_ph(samples: [Sample], spacing: Spacing, over: Span) -> ContourMap fails Problem {
  claim if succeeds { result.used == samples.count(sample => has_ph(sample)) }
  claim if succeeds {
    every sample in samples {
      if has_ph(sample) {
        any site in result.sites { is_at(sample, site) }
      }
    }
  }

  claim if succeeds {
    every site in result.sites {
      (any sample in samples {
        is_at(sample, site) and sample.ph is some(ph) and ph <= site.reading
      })
        and any sample in samples {
          is_at(sample, site) and sample.ph is some(ph) and site.reading <= ph
        }
    }
  }

  claim if succeeds and over is :measured and spacing is not :levels(_) {
    levels_are_within(result, 0, 14)
  }

  // Otherwise this rests on reading a float bound from its source, which the prover can't follow.
  tested claim if succeeds { levels_are_within(result, 0, 14) }

  contours.draw(samples, "ph", spacing, over)
}

spec fn has_ph(sample: Sample) -> Bool { sample.ph is not none and not sample.x.is_nan() }

spec fn is_at(sample: Sample, site: Site) -> Bool {
  site.position.x == sample.x and site.position.y == F64(sample.y)
}

// Each of these readings is limited in another way. The claims take their numbers from here, and
// not from the range that `draw` reads.
pub type Percent = Int where 0 <= it <= 100
pub data Core { x: F64, y: F64, sand: Percent?, depth: u8 } where depth <= 30
pub data Joined { x: F64, y: F64, moisture: u8, depth: u8 } where moisture <= 100 and depth <= 30
pub data IfPresent { x: F64, y: F64, moisture: u8? } where if moisture is some(m) { m <= 100 }

pub fn draw_sand(cores: [Core], spacing: Spacing, over: Span, max_edge: F64?) -> ContourMap
    fails Problem {
  claim if succeeds { levels_are_within(result, 0, 100) }

  // A `draw` that refused everything would meet all the other claims. This holds even if every
  // site is cut off.
  claim if spacing is :at_most(count)
      and count >= 1
      and 0.0 < (max_edge else 1.0) < F64.infinity() {
    if every core in cores { core.x.is_finite() and core.y.is_finite() } { succeeds }
  }

  claim if spacing is :levels(listed) and 0.0 < (max_edge else 1.0) < F64.infinity() {
    if every core in cores { core.x.is_finite() and core.y.is_finite() } {
      succeeds == (listed.size > 0 and every level in listed { 0.0 <= level <= 100.0 })
    }
  }

  contours.draw(cores, "sand", spacing, over, max_edge: max_edge)
}

pub fn draw_depth(cores: [Core], spacing: Spacing, over: Span) -> ContourMap fails Problem {
  claim if succeeds { levels_are_within(result, 0, 30) }

  contours.draw(cores, "depth", spacing, over)
}

pub fn draw_joined(cores: [Joined], spacing: Spacing) -> ContourMap fails Problem {
  claim if succeeds { levels_are_within(result, 0, 100) }
  claim if succeeds { spacing is :levels(_) }

  map = contours.draw(cores, "moisture", spacing, :declared)
  prove every core in cores {
    if number_in(core, "moisture") is some(number) { 0.0 <= number <= 100.0 }
  }

  prove every site in map.sites { 0.0 <= site.reading <= 100.0 }
  map
}

pub fn draw_if_present(cores: [IfPresent], spacing: Spacing) -> ContourMap fails Problem {
  claim if succeeds { levels_are_within(result, 0, 100) }
  claim if succeeds { spacing is :levels(_) }

  map = contours.draw(cores, "moisture", spacing, :declared)
  prove every core in cores {
    if number_in(core, "moisture") is some(number) { 0.0 <= number <= 100.0 }
  }

  prove every site in map.sites { 0.0 <= site.reading <= 100.0 }
  map
}

// These only have to be finite, so any list of finite levels is drawn, whatever the readings are.
pub type Finite = F64 where it.is_finite()
pub data Assay { x: Finite, y: Finite, lead: Finite, zinc: F64 } where zinc.is_finite()

pub fn draw_lead(assays: [Assay], listed: List<F64>, over: Span) -> ContourMap fails Problem {
  claim succeeds == (listed.size > 0 and every level in listed { level.is_finite() })

  contours.draw(assays, "lead", :levels(listed), over)
}

pub fn draw_zinc(assays: [Assay], listed: List<F64>, over: Span) -> ContourMap fails Problem {
  claim succeeds == (listed.size > 0 and every level in listed { level.is_finite() })

  contours.draw(assays, "zinc", :levels(listed), over)
}

// These allow a code as well as a pH, and nothing between the two.
pub type CodedPh = F64 where it == -999.0 or 0.0 <= it <= 14.0
pub data Logged { x: F64, y: F64, ph: CodedPh? }
pub data Filed { x: F64, y: F64, ph: F64 } where ph == -999.0 or 0.0 <= ph <= 14.0

pub fn draw_logged(
  records: [Logged],
  spacing: Spacing,
  over: Span,
  max_levels: Int,
  max_edge: F64?,
  boundary: [Point]?,
  holes: [List<Point>],
) -> ContourMap fails Problem {
  claim fails

  contours.draw(records, "ph", spacing, over, "x", "y", max_levels, max_edge, boundary, holes)
}

pub fn draw_filed(
  records: [Filed],
  spacing: Spacing,
  over: Span,
  max_levels: Int,
  max_edge: F64?,
  boundary: [Point]?,
  holes: [List<Point>],
) -> ContourMap fails Problem {
  claim fails

  contours.draw(records, "ph", spacing, over, "x", "y", max_levels, max_edge, boundary, holes)
}

spec fn levels_are_within(map: ContourMap, low: F64, high: F64) -> Bool {
  every contour in map.contours { low <= contour.level <= high }
}
