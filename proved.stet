// This file is only here for the proofs. A generic function's claims are proved for the types that
// it's called with, so this calls `draw` with several sample records. It also has the claims that
// can't go on `draw`, because they compare two calls or name a record's own fields and limits.
//
// Its three sections follow "What's proved" in README.md, which names the claim behind each rule.
import ./contours { ContourMap, Point, Problem, Site, Spacing, Span, Triangle, number_in }
import ./src/point { is_farther_than }
import ./src/trim { are_cut_off }

// Every map. These claims are on `draw` itself.

// This has each kind of field.
pub type Ph = F64 where 0.0 <= it <= 14.0
pub type Rainfall = Decimal(1)
pub data Sample { label: Text, x: F64, y: Int, ph: Ph?, rain: Rainfall } where rain >= 0

pub data Options {
  spacing: Spacing,
  over: Span,
  max_levels: Int,
  max_edge: F64?,
  boundary: List<Point>?,
  holes: List<List<Point>>,
}

pub data Names { reading: Text, x: Text, y: Text }

pub fn draw_samples(samples: [Sample], names: Names, options: Options) -> ContourMap fails Problem {
  Options { spacing, over, max_levels, max_edge, boundary, holes } = options
  Names { reading, x, y } = names
  contours.draw(samples, reading, spacing, over, x, y, max_levels, max_edge, boundary, holes)
}

// Two calls with the same records.

// A level has the same lines, whichever spacing and span gave it.
pub proof fn spacing_leaves_lines_alone(
  samples: [Sample],
  names: Names,
  options: Options,
  spacing: Spacing,
  over: Span,
) {
  claim if draw_samples(samples, names, options) returns map
      and draw_samples(samples, names, Options { ..options, spacing, over }) returns other {
    every contour in map.contours {
      every same in other.contours {
        if identical(contour.level, same.level) { identical(contour.lines, same.lines) }
      }
    }
  }
}

// Trimming only takes triangles away.
pub proof fn trimming_only_drops_triangles(samples: [Sample], names: Names, options: Options) {
  claim if draw_samples(samples, names, options.untrimmed()) returns whole
      and draw_samples(samples, names, options) returns map {
    only_lacks_triangles(map, whole)
  }
}

spec fn Options.untrimmed(self) -> Options {
  Options { ..self, max_edge: none, boundary: none, holes: [] }
}

// Whether the map is the whole one less some triangles, and lists the sites that lost all of
// theirs. If it lacks none, nothing else may differ.
spec fn only_lacks_triangles(map: ContourMap, whole: ContourMap) -> Bool {
  identical(map.sites, whole.sites)
    and map.used == whole.used
    and map.skipped == whole.skipped
    and (every triangle in map.triangles { whole.triangles.has(triangle) })
    and are_cut_off(map.cut_off, whole.triangles, map.triangles)
    and if map.triangles == whole.triangles { identical(map, whole) }
}

// `max_edge` drops each triangle with a longer side, and no other is dropped unless there's a ring.
pub proof fn max_edge_drops_long_sides(samples: [Sample], names: Names, options: Options) {
  claim if draw_samples(samples, names, options.untrimmed()) returns whole
      and draw_samples(samples, names, options) returns map
      and options.max_edge is some(length) {
    every triangle in whole.triangles {
      if has_long_side(triangle, whole.sites, length) {
        not map.triangles.has(triangle)
      } else {
        map.triangles.has(triangle) or options.boundary is not none or options.holes.size > 0
      }
    }
  }
}

spec fn has_long_side(triangle: Triangle, sites: [Site], length: F64) -> Bool {
  any i in 0..3 {
    sites.get(triangle[i]) is some(from)
      and sites.get(triangle[(i + 1) % 3]) is some(to)
      and is_farther_than(from.position, to.position, length)
  }
}

// A step is only refused for too many levels if it has them, as any other limit would show.
pub proof fn too_many_is_true(samples: [Sample], names: Names, options: Options, other_limit: Int) {
  claim if draw_samples(samples, names, options) fails :too_many_levels(..) {
    if draw_samples(samples, names, Options { ..options, max_levels: other_limit }) returns map {
      map.contours.size > options.max_levels
    }
  }
}

// Reading a record's type. The claims of `draw` read a record by the same code that it does. These
// name the fields instead, and take their limits from the types here.

// The right numbers are read from each record, and no level is beyond a float limit.
pub fn draw_ph(samples: [Sample], spacing: Spacing, over: Span) -> ContourMap fails Problem {
  claim if succeeds { result.used == samples.count(sample => has_ph(sample)) }
  claim if succeeds {
    every sample in samples {
      if has_ph(sample) {
        any site in result.sites { is_at(sample, site) }
      }
    }
  }

  claim if succeeds {
    every site in result.sites {
      (any sample in samples {
        is_at(sample, site) and sample.ph is some(ph) and ph <= site.reading
      })
        and any sample in samples {
          is_at(sample, site) and sample.ph is some(ph) and site.reading <= ph
        }
    }
  }

  claim if succeeds and over is :measured and spacing is not :levels(_) {
    levels_are_within(result, 0, 14)
  }

  // Otherwise this rests on reading a float bound from its source, which the prover can't follow.
  tested claim if succeeds { levels_are_within(result, 0, 14) }

  contours.draw(samples, "ph", spacing, over)
}

spec fn has_ph(sample: Sample) -> Bool { sample.ph is not none and not sample.x.is_nan() }

spec fn is_at(sample: Sample, site: Site) -> Bool {
  site.position.x == sample.x and site.position.y == F64(sample.y)
}

// One of these readings is limited by its type, and the other by its record.
pub type Percent = Int where 0 <= it <= 100
pub data Core { x: F64, y: F64, sand: Percent?, depth: u8 } where depth <= 30

// No level is beyond the limits of a percentage, and a sound call isn't refused.
pub fn draw_sand(cores: [Core], spacing: Spacing, over: Span, max_edge: F64?) -> ContourMap
    fails Problem {
  claim if succeeds { levels_are_within(result, 0, 100) }

  // A `draw` that refused everything would meet all the other claims. This holds even if every
  // site is cut off.
  claim if spacing is :at_most(count)
      and count >= 1
      and 0.0 < (max_edge else 1.0) < F64.infinity() {
    if every core in cores { core.x.is_finite() and core.y.is_finite() } { succeeds }
  }

  claim if spacing is :levels(listed) and 0.0 < (max_edge else 1.0) < F64.infinity() {
    if every core in cores { core.x.is_finite() and core.y.is_finite() } {
      succeeds == (listed.size > 0 and every level in listed { 0.0 <= level <= 100.0 })
    }
  }

  contours.draw(cores, "sand", spacing, over, max_edge: max_edge)
}

// No level is beyond a limit in the record's own `where`.
pub fn draw_depth(cores: [Core], spacing: Spacing, over: Span) -> ContourMap fails Problem {
  claim if succeeds { levels_are_within(result, 0, 30) }

  contours.draw(cores, "depth", spacing, over)
}

// These limit the moisture to 100 by an unclear condition, so the declared range is only that of a
// u8. The limit is kept all the same: over `:declared` a count or a step is refused, and so is a
// list that goes past it.
pub data Joined { x: F64, y: F64, moisture: u8, depth: u8 } where moisture <= 100 and depth <= 30
pub data IfPresent { x: F64, y: F64, moisture: u8? } where if moisture is some(m) { m <= 100 }

// The limit is joined to another field's by `and`.
pub fn draw_joined(cores: [Joined], spacing: Spacing) -> ContourMap fails Problem {
  claim if succeeds { levels_are_within(result, 0, 100) }
  claim if succeeds { spacing is :levels(_) }

  map = contours.draw(cores, "moisture", spacing, :declared)
  prove every core in cores {
    if number_in(core, "moisture") is some(number) { 0.0 <= number <= 100.0 }
  }

  prove every site in map.sites { 0.0 <= site.reading <= 100.0 }
  map
}

// The limit only applies if the reading is present.
pub fn draw_if_present(cores: [IfPresent], spacing: Spacing) -> ContourMap fails Problem {
  claim if succeeds { levels_are_within(result, 0, 100) }
  claim if succeeds { spacing is :levels(_) }

  map = contours.draw(cores, "moisture", spacing, :declared)
  prove every core in cores {
    if number_in(core, "moisture") is some(number) { 0.0 <= number <= 100.0 }
  }

  prove every site in map.sites { 0.0 <= site.reading <= 100.0 }
  map
}

// These only have to be finite, so any list of finite levels is drawn, whatever the readings are.
pub type Finite = F64 where it.is_finite()
pub data Assay { x: Finite, y: Finite, lead: Finite, zinc: F64 } where zinc.is_finite()

pub fn draw_lead(assays: [Assay], listed: List<F64>, over: Span) -> ContourMap fails Problem {
  claim succeeds == (listed.size > 0 and every level in listed { level.is_finite() })

  contours.draw(assays, "lead", :levels(listed), over)
}

pub fn draw_zinc(assays: [Assay], listed: List<F64>, over: Span) -> ContourMap fails Problem {
  claim succeeds == (listed.size > 0 and every level in listed { level.is_finite() })

  contours.draw(assays, "zinc", :levels(listed), over)
}

// These allow a code as well as a pH, and nothing between the two. So they're never drawn.
pub type CodedPh = F64 where it == -999.0 or 0.0 <= it <= 14.0
pub data Logged { x: F64, y: F64, ph: CodedPh? }
pub data Filed { x: F64, y: F64, ph: F64 } where ph == -999.0 or 0.0 <= ph <= 14.0

pub fn draw_logged(
  records: [Logged],
  spacing: Spacing,
  over: Span,
  max_levels: Int,
  max_edge: F64?,
  boundary: [Point]?,
  holes: [List<Point>],
) -> ContourMap fails Problem {
  claim fails

  contours.draw(records, "ph", spacing, over, "x", "y", max_levels, max_edge, boundary, holes)
}

pub fn draw_filed(
  records: [Filed],
  spacing: Spacing,
  over: Span,
  max_levels: Int,
  max_edge: F64?,
  boundary: [Point]?,
  holes: [List<Point>],
) -> ContourMap fails Problem {
  claim fails

  contours.draw(records, "ph", spacing, over, "x", "y", max_levels, max_edge, boundary, holes)
}

spec fn levels_are_within(map: ContourMap, low: F64, high: F64) -> Bool {
  every contour in map.contours { low <= contour.level <= high }
}
