// Draws contour lines for any numeric field of records that were sampled at scattered points.
//
//     map = contours.draw(samples, "ph", :step(0.5))

pub module

// A record only lends its fields to the module that declares `Field`, so the code that reads them
// has to be part of this one. So does the code that uses a `Declaration`, which is private.
part src/choice, src/columns, src/conditions, src/fields

import type_parts { Optional, Rule }
import ./src/delaunay
import ./src/levels { Multiples, are_same_numbers, distinct_in_order, is_increasing, round_levels }
import ./src/mesh { Mesh }
import ./src/outline
import ./src/point
import ./src/problem
import ./src/range
import ./src/survey { Row, Survey }
import ./src/trim { Trim }

pub type Contour = mesh.Contour
pub type End = range.End
pub type Point = point.Point
pub type Polyline = mesh.Polyline
pub type Problem = problem.Problem
pub type Range = range.Range
pub type RingFault = problem.RingFault
pub type RingName = problem.RingName
pub type Site = survey.Site
pub type Spacing = levels.Spacing
pub type Triangle = delaunay.Triangle

pub data ContourMap {
  // There's one for each level, from the lowest up, even if it has no lines.
  contours: List<Contour>,
  declared_range: Range,
  used: Size,
  skipped: Size,
  // The places that have the reading, and the triangles between them.
  sites: List<Site>,
  triangles: List<Triangle>,
  // The positions in `sites`, in rising order, of those whose triangles were all trimmed away.
  cut_off: List<Size> = [],
}

// Returns closed polylines around the map's triangles, with the drawn ground on their left. None
// passes through a place twice, and pieces of ground that meet only at corners have their own.
pub fn ContourMap.outline(self) -> List<Polyline> {
  spec loops = outline.trace(@triangles)

  claim outline.is_outline(loops, @triangles) and result.size == loops.size
  claim every i, line in result {
    line.is_closed and identical(line.points, loops[i].map(corner => @sites[corner].position))
  }

  outline.trace(@triangles).map(corners => Polyline {
    points: corners.map(corner => @sites[corner].position),
    is_closed: true,
  })
}

// Contours the field named by `reading`, over the fields named by `x` and `y`. A record is skipped
// if any of the three is none or NaN. A step that would give more than `max_levels` is refused.
// A triangle is dropped if it has a side longer than `max_edge`, any area outside the ring of
// points in `boundary`, or any area inside one of the rings in `holes`.
pub fn draw<R: record of Field>(
  records: [R],
  reading: Str,
  spacing: Spacing = :at_most(10),
  over: Span = :measured,
  x: Str = "x",
  y: Str = "y",
  max_levels: Int = 10_000,
  max_edge: F64? = none,
  boundary: [Point]? = none,
  holes: [List<Point>] = [],
) -> ContourMap fails Problem {
  spec given = records.map(record => Row {
    x: number_in(record, x),
    y: number_in(record, y),
    reading: number_in(record, reading),
  })

  // Every record is used or skipped, and the sites come from those that are used.
  claim if succeeds { result.used + result.skipped == records.size }
  claim if succeeds { result.used == given.count(row => survey.is_complete(row)) }
  claim if succeeds { survey.are_sites_of(result.sites, given) }

  // Each level is inside the declared range.
  claim if succeeds {
    every contour in result.contours { result.declared_range.has(contour.level) }
  }

  // Measured levels are between two readings. That keeps them between the type's limits even if its
  // conditions are unclear, though one can still fall in a gap that's written without an `or`.
  claim if succeeds and over is :measured and spacing is not :levels(_) {
    every contour in result.contours {
      trim.is_between_remaining(contour.level, result.sites, result.cut_off)
    }
  }

  // The levels are strictly increasing.
  claim if succeeds {
    every i in 1..result.contours.size { result.contours[i - 1].level < result.contours[i].level }
  }

  // Each vertex is where a triangle's edge reaches the level.
  claim if succeeds {
    every contour in result.contours {
      Mesh { sites: result.sites, triangles: result.triangles }.has_lines(
        contour.lines, contour.level,
      )
    }
  }

  // No line is left out or broken.
  claim if succeeds {
    every contour in result.contours {
      Mesh { sites: result.sites, triangles: result.triangles }.are_all_lines(
        contour.lines, contour.level,
      )
    }
  }

  // A level's lines don't depend on the other levels.
  claim if succeeds {
    every contour in result.contours {
      Mesh { sites: result.sites, triangles: result.triangles }.is_traced_alone(contour)
    }
  }

  // There are no more levels than the caller allows.
  claim if succeeds and spacing is :at_most(count) { result.contours.size <= count }
  claim if succeeds and spacing is :step(_) { result.contours.size <= max_levels }

  // A list gives just its levels.
  claim if succeeds and spacing is :levels(listed) { has_just_levels(result, listed) }
  claim if succeeds and spacing is :levels(listed) {
    listed.size > 0 and every level in listed { level.is_finite() }
  }

  // If a condition is unclear, this is what keeps a list between the type's limits.
  claim if succeeds
      and spacing is :levels(_)
      and column(records, reading) returns found
      and found.declaration.unclear_condition is not none {
    every contour in result.contours { is_within_readings(contour.level, result.sites) }
  }

  // A bad `max_edge` is refused.
  claim if max_edge is some(length) and not (0.0 < length < F64.infinity()) {
    fails :bad_max_edge(_)
  }

  trimming = Trim.of(max_edge, boundary, holes)
  readings = column(records, reading)
  choice = Choice.of(spacing, over, max_levels, readings.declaration)
  xs = column(records, x).values
  ys = column(records, y).values
  rows = List.filled_by(records.size, i => Row { x: xs[i], y: ys[i], reading: readings.values[i] })
  prove identical(rows, given)
  map_of(Survey.of(rows), choice, trimming)
}

fn map_of(take found: Survey, choice: Choice, trimming: Trim) -> ContourMap {
  proved require every site in found.sites { site.reading.is_finite() }

  claim if succeeds {
    result.used == old found.used and result.skipped == old found.skipped
  }

  claim if succeeds { identical(result.sites, old found.sites) }
  claim if succeeds {
    every contour in result.contours {
      Mesh { sites: result.sites, triangles: result.triangles }.is_traced_alone(contour)
    }
  }

  claim if succeeds {
    every contour in result.contours { choice.declaration.range.has(contour.level) }
  }

  claim if succeeds {
    every i in 1..result.contours.size { result.contours[i - 1].level < result.contours[i].level }
  }

  claim if choice.declaration.may_have_gap() { fails }
  claim if succeeds
      and choice.spacing is :levels(_)
      and choice.declaration.unclear_condition is not none {
    every contour in result.contours { is_within_readings(contour.level, result.sites) }
  }

  claim if succeeds and choice.spacing is :levels(listed) { has_just_levels(result, listed) }
  claim if succeeds and choice.over is :measured and choice.spacing is not :levels(_) {
    every contour in result.contours {
      trim.is_between_remaining(contour.level, result.sites, result.cut_off)
    }
  }

  // The triangles take most of the time. So the levels are chosen first, and a refusal is quick,
  // unless they depend on which sites are cut off.
  has_to_wait = choice.leaves_out_cut_off_sites() and not trimming.is_empty()
  early = if has_to_wait { none } else { some(choice.levels(found.sites)) }
  (ground, cut_off) = trimming.apply(Mesh.of(take found.sites))
  chosen = early else choice.levels(trim.remaining_sites(ground.sites, cut_off))

  ContourMap {
    contours: ground.contours(chosen),
    declared_range: choice.declaration.range,
    used: found.used,
    skipped: found.skipped,
    sites: ground.sites,
    triangles: ground.triangles,
    cut_off,
  }
}

// Whether the map has each listed level and no other, with 0 in place of -0.
spec fn has_just_levels(map: ContourMap, listed: [F64]) -> Bool {
  (every contour in map.contours {
    listed.has(contour.level) and not identical(contour.level, -0.0)
  })
    and every level in listed {
      any contour in map.contours { contour.level == level }
    }
}

spec fn is_within_readings(level: F64, sites: [Site]) -> Bool {
  (any site in sites { site.reading <= level }) and any site in sites { level <= site.reading }
}
