// This file is only here for the proofs. The claims of a generic function are proved for the types
// that it's called with, so this calls `draw` with a record that has each kind of field.
import ./contours { ContourMap, Problem, Site, Spacing, Span }

pub type Ph = F64 where 0.0 <= it <= 14.0
pub type Rainfall = Decimal(1)
pub data Sample { label: Text, x: F64, y: Int, ph: Ph?, rain: Rainfall } where rain >= 0

pub fn draw_samples(
  samples: [Sample],
  reading: Str,
  spacing: Spacing,
  over: Span,
  x: Str,
  y: Str,
) -> ContourMap fails Problem {
  contours.draw(samples, reading, spacing, over, x, y)
}

// The claims of `draw` read a record by the same code that it does. These name the fields instead.
pub fn draw_ph(samples: [Sample], spacing: Spacing, over: Span) -> ContourMap fails Problem {
  claim if succeeds { result.used == samples.count(sample => has_ph(sample)) }
  claim if succeeds {
    every sample in samples {
      if has_ph(sample) {
        any site in result.sites { is_at(sample, site) }
      }
    }
  }

  claim if succeeds {
    every site in result.sites {
      (any sample in samples {
        is_at(sample, site) and sample.ph is some(ph) and ph <= site.reading
      })
        and any sample in samples {
          is_at(sample, site) and sample.ph is some(ph) and site.reading <= ph
        }
    }
  }

  contours.draw(samples, "ph", spacing, over)
}

spec fn has_ph(sample: Sample) -> Bool { sample.ph is not none and not sample.x.is_nan() }

spec fn is_at(sample: Sample, site: Site) -> Bool {
  site.position.x == sample.x and site.position.y == F64(sample.y)
}
