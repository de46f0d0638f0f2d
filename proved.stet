// This file is only here for the proofs. The claims of a generic function are proved for the types
// that it's called with, so this calls `draw` with a record that has each kind of field.
import ./contours { ContourMap, Problem, Spacing, Span }

pub type Ph = F64 where 0.0 <= it <= 14.0
pub type Rainfall = Decimal(1)
pub data Sample { label: Text, x: F64, y: Int, ph: Ph?, rain: Rainfall } where rain >= 0

pub fn draw_samples(
  samples: [Sample],
  reading: Str,
  spacing: Spacing,
  over: Span,
  x: Str,
  y: Str,
) -> ContourMap fails Problem {
  contours.draw(samples, reading, spacing, over, x, y)
}
