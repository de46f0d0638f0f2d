// Chooses round levels inside a range.
import ./problem { Problem }
import ./range { Range }

// The levels are always the multiples of a step. With `at_most`, that's the finest round step that
// gives no more than so many levels.
pub type Spacing = at_most(Int) | step(F64)

// In tenths. A round step is one of these times a power of ten.
const round_steps = [10, 20, 25, 50]

// An F64 keeps 15 digits, so multiples that are more steps than this from zero may run together.
const most_steps_from_zero = 1_000_000_000_000_000

pub spec fn is_increasing(levels: [F64]) -> Bool {
  every i in 1..levels.size { levels[i - 1] < levels[i] }
}

pub fn choose(range: Range, spacing: Spacing) -> List<F64> fails Problem {
  claim if succeeds {
    is_increasing(result) and every level in result { range.has(level) }
  }

  claim if succeeds and spacing is :at_most(count) { result.size <= count }
  claim if spacing is :at_most(count) { succeeds == (count >= 1 and range.is_bounded()) }

  low = range.low?.value else fail :unbounded_range
  high = range.high?.value else fail :unbounded_range
  if not low.is_finite() or not high.is_finite() { fail :unbounded_range }

  match spacing {
    :at_most(count) => {
      if count < 1 { fail :bad_count(count) }
      round_levels(range, low, high, count)
    }
    :step(step) => {
      if not step.is_finite() or step <= 0.0 { fail :bad_step(step) }
      multiples(range, low, high, step) else fail :step_too_fine(step)
    }
  }
}

fn round_levels(range: Range, low: F64, high: F64, count: Int) -> List<F64> {
  require count >= 1

  claim is_increasing(result) and every level in result { range.has(level) }
  claim result.size <= count

  // The search starts from a step that gives too many levels. The ends are halved because their
  // difference could overflow.
  too_fine = (high / 2.0 - low / 2.0) / (F64(count) + 2.0)
  for power in too_fine.log10().floor().to_int_clamped(-308, 308)..=308 {
    for tenths in round_steps {
      step = F64.from_decimal(tenths, power - 1)
      if multiples(range, low, high, step) is some(levels) and levels.size <= count {
        return levels
      }
    }
  }

  // Only a range that's nearly as wide as all the floats gets here, and zero is its roundest level.
  if range.has(0.0) { [0.0] } else { [] }
}

// Returns the multiples of the step that are in the range, whose ends are low and high. Returns
// none if floats that large can't be trusted to tell them apart.
fn multiples(range: Range, low: F64, high: F64, step: F64) -> List<F64>? {
  claim if result is some(levels) {
    is_increasing(levels) and every level in levels { range.has(level) }
  }

  if step < F64.smallest_normal() { return none }
  (digits, exponent) = try step.decimal_digits()
  first = try (low / step).floor().to_int(-most_steps_from_zero, most_steps_from_zero)
  last = try (high / step).ceil().to_int(-most_steps_from_zero, most_steps_from_zero)

  var levels = List<F64>()
  for index in first..last + 1 {
    // Multiplying in decimal makes three steps of 0.1 come to 0.3, and not 0.30000000000000004.
    level = match digits.checked_mul(index) {
      some(product) => F64.from_decimal(product, exponent)
      none => step * F64(index)
    }

    if not range.has(level) { continue }
    if levels.last() is some(previous) and not (previous < level) { return none }
    levels.push(level)
  }

  levels
}
