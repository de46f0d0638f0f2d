// The ways to space levels, and their arithmetic. choice.stet decides which levels a call gets.
import ./range { Range }

// The levels are the multiples of a step, or the caller's own list in any order. With `at_most`,
// the step is the finest round one that gives no more than so many levels.
//
// Saved data names this type by its module, so moving it would break a caller that has saved one.
pub type Spacing = at_most(Int) | step(F64) | levels(List<F64>)

// In tenths. A round step is one of these times a power of ten.
const round_steps = [10, 20, 25, 50]

// An F64 keeps 15 digits, so multiples that are more steps than this from zero may run together.
const most_steps_from_zero = 1_000_000_000_000_000

pub spec fn is_increasing(levels: [F64]) -> Bool {
  every i in 1..levels.size { levels[i - 1] < levels[i] }
}

pub spec fn are_same_numbers(levels: [F64], listed: [F64]) -> Bool {
  (every level in levels { listed.has(level) and not identical(level, -0.0) })
    and every level in listed { levels.has(level) }
}

pub fn distinct_in_order(listed: [F64]) -> List<F64> {
  proved require every level in listed { level.is_finite() }

  claim is_increasing(result) and are_same_numbers(result, listed)

  // -0 equals 0, so this turns it into 0.
  var levels = listed.map(level => if level == 0.0 { 0.0 } else { level })
  levels.sort()
  levels.dedup()
  levels
}

// Returns the multiples of the finest round step that has no more than `count` in the range, whose
// ends are low and high.
pub fn round_levels(range: Range, low: F64, high: F64, count: Int) -> List<F64> {
  require count >= 1
  proved require range.is_bounded()

  claim is_increasing(result) and every level in result { range.has(level) }
  claim result.size <= count

  // The search starts from a step that gives too many levels. The ends are halved because their
  // difference could overflow.
  too_fine = (high / 2.0 - low / 2.0) / (F64(count) + 2.0)
  for power in too_fine.log10().floor().to_int_clamped(-308, 308)..=308 {
    for tenths in round_steps {
      step = F64.from_decimal(tenths, power - 1)
      found = Multiples.within(range, low, high, step) else continue
      if found.count() <= count and found.levels() is some(levels) { return levels }
    }
  }

  // Only a range that's nearly as wide as all the floats gets here, and zero is its roundest level.
  if range.has(0.0) { [0.0] } else { [] }
}

// The multiples of a step, from `first` times it to `last` times it. They can be counted without
// being made. The step prints as `digits` times ten to the `exponent`.
pub type Multiples { step: F64, digits: Int, exponent: Int, first: Int, last: Int }

// Returns the multiples of the step that are in the range, whose ends are low and high. Returns
// none if floats that large can't be trusted to tell them apart.
pub fn Multiples.within(range: Range, low: F64, high: F64, step: F64) -> Multiples? {
  claim if result is some(found) and found.count() > 0 {
    range.has(found.at(found.first)) and range.has(found.at(found.last))
  }

  if step < F64.smallest_normal() { return none }
  (digits, exponent) = try step.decimal_digits()
  first = try (low / step).floor().to_int(-most_steps_from_zero, most_steps_from_zero)
  last = try (high / step).ceil().to_int(-most_steps_from_zero, most_steps_from_zero)

  // Those were rounded outward, so a multiple or two at each end may be outside the range.
  var found = Multiples { step, digits, exponent, first, last }
  while found.count() > 0 and not range.has(found.at(found.first)) { found.first += 1 }
  while found.count() > 0 and not range.has(found.at(found.last)) { found.last -= 1 }
  found
}

pub fn Multiples.count(self) -> Int { max(@last - @first + 1, 0) }

// Multiplying in decimal makes three steps of 0.1 come to 0.3, and not 0.30000000000000004. A step
// such as 1.0 / 3.0 has so many digits that their product can overflow an Int. It isn't a round
// number anyway, so the floats are multiplied then, which can only change the last digit.
fn Multiples.at(self, index: Int) -> F64 {
  match @digits.checked_mul(index) {
    some(product) => F64.from_decimal(product, @exponent)
    none => @step * F64(index)
  }
}

// Returns none if two neighbors run together.
pub fn Multiples.levels(self) -> List<F64>? {
  proved require @count() == 0 or not @at(@first).is_nan()

  claim if result is some(levels) { levels.size == @count() and is_increasing(levels) }
  claim if result is some(levels) {
    every level in levels { @at(@first) <= level <= @at(@last) }
  }

  var levels = List<F64>()
  for index in @first..@last + 1 {
    invariant if levels.size > 0 { identical(levels[levels.size - 1], @at(index - 1)) }
    invariant every level in levels { @at(@first) <= level <= @at(index - 1) }

    level = @at(index)
    if levels.last() is some(previous) and not (previous < level) { return none }
    levels.push(level)
  }

  levels
}
