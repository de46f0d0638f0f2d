const limit = 10_000

// Returns the levels that cover a declared range.
fn choose(range: Range, spacing: Spacing, max_levels: Int) -> List<F64> {
  Choice.of(spacing, :declared, max_levels, Declaration { range }).levels([])
}

test "a step gives each of its multiples in the range" {
  expect choose(Range.closed(0, 14), :step(3.5), limit) == [0.0, 3.5, 7.0, 10.5, 14.0]
  expect choose(Range.open(0, 14), :step(3.5), limit) == [3.5, 7.0, 10.5]
  expect choose(Range.closed(-7.2, 3), :step(2.5), limit) == [-5.0, -2.5, 0.0, 2.5]
  expect choose(Range.closed(1, 2), :step(5), limit).is_empty()
}

test "multiples of a decimal step are as round as the step" {
  expect choose(Range.closed(0.3, 0.7), :step(0.1), limit) == [0.3, 0.4, 0.5, 0.6, 0.7]
}

test "a step with many digits works far from zero" {
  levels = choose(Range.closed(9000.1, 9000.9), :step(1.0 / 3.0), limit)
  expect levels.size == 2
  expect levels[0].is_near(9000.0 + 1.0 / 3.0, 1e-9) and levels[1].is_near(9000.0 + 2.0 / 3.0, 1e-9)
}

test "a count gives the finest round step that fits" {
  expect choose(Range.closed(0, 14), :at_most(8), limit)
    == [0.0, 2.0, 4.0, 6.0, 8.0, 10.0, 12.0, 14.0]
  expect choose(Range.closed(0, 14), :at_most(7), limit) == [0.0, 2.5, 5.0, 7.5, 10.0, 12.5]
  expect choose(Range.open(6.12, 6.88), :at_most(5), limit) == [6.2, 6.4, 6.6, 6.8]
  expect choose(Range.open(-3100, 900), :at_most(1), limit) == [0.0]
}

test "the narrowest and widest ranges get the levels that they have room for" {
  expect choose(Range.closed(3, 3), :at_most(5), limit) == [3.0]
  expect choose(Range.open(3, 3), :at_most(5), limit).is_empty()
  expect choose(Range.open(0.3, 0.1 + 0.2), :at_most(5), limit).is_empty()

  everything = Range.closed(-F64.max_value(), F64.max_value())
  expect choose(everything, :at_most(3), limit) == [-1e308, 0.0, 1e308]
  expect choose(everything, :at_most(1), limit) == [0.0]
}

test "a request that can't be met is refused" {
  range = Range.closed(0, 14)
  expect choose(range, :at_most(0), limit) fails :bad_count(0)
  expect choose(range, :step(each(0.0, -1.0, F64.nan(), F64.infinity())), limit) fails :bad_step(_)
  expect choose(range, :step(1e-20), limit) fails :step_too_fine(_)
  expect choose(Range.closed(1e20, 1e20 + 1e6), :step(1), limit) fails :step_too_fine(_)
  expect choose(Range { low: End { value: 0 } }, :step(1), limit) fails :unbounded_range
  expect choose(Range.closed(0, F64.infinity()), :at_most(3), limit) fails :unbounded_range
}

test "a bad step or range keeps its own refusal, whatever the limit" {
  (range, max_levels) = (Range.closed(0, 14), each(-1, 0, 1, Int.max_value()))
  expect choose(range, :step(-1), max_levels) fails :bad_step(_)
  expect choose(Range.closed(0, 1e-310), :step(1e-315), max_levels) fails :step_too_fine(_)
  expect choose(Range.closed(0, 1e15 + 1.0), :step(1), max_levels) fails :step_too_fine(_)
  expect choose(Range { low: End { value: 0 } }, :step(1), max_levels) fails :unbounded_range
}

test "levels are counted exactly, without being made" {
  // Making even the levels that are allowed here would take petabytes.
  allowed = 2_000_000_000_000_000
  expect choose(Range.closed(-1e15, 1e15), :step(1), allowed) fails :too_many_levels(..)
  expect choose(Range.open(-1e15, 1e15), :step(1), allowed - 2) fails :too_many_levels(..)
  expect choose(Range.open(1e15 - 3.0, 1e15), :step(1), 2) == [1e15 - 2.0, 1e15 - 1.0]

  everything = Range.closed(-F64.max_value(), F64.max_value())
  expect choose(everything, :step(1e308), 3) == [-1e308, 0.0, 1e308]
  expect choose(everything, :step(1e308), 2) fails :too_many_levels(..)
}

type Hundredths = Int where -3000 <= it <= 3000
type Count = Int where 1 <= it <= 40

// The multiples of a step that are strictly between two numbers, all counted in the same unit.
fn whole_multiples(low: Int, high: Int, step: Int) -> List<Int> {
  var found = List<Int>()
  for index in low.floor_div(step) + 1..high.ceil_div(step) { found.push(index * step) }
  found
}

test "a step matches whole-number arithmetic" (low: Hundredths, width: u8, step: Count) {
  high = low + width
  expect choose(Range.open(F64(low) / 100.0, F64(high) / 100.0), :step(F64(step) / 100.0), limit)
    == whole_multiples(low, high, step).map(level => F64(level) / 100.0)
}

test "a count matches a search through the round steps" (
  low: Hundredths,
  width: Count,
  count: Count,
) {
  high = low + width * width
  levels = choose(Range.open(F64(low) / 100.0, F64(high) / 100.0), :at_most(count), limit)
  expect levels.size >= max(1, count / 2)

  // These are in millionths.
  for power in 0..8 {
    for tenths in [10, 20, 25, 50] {
      step = tenths * Int(10).pow(power)
      if (high - low) * 10_000 / step > count + 2 { continue }
      expected = whole_multiples(low * 10_000, high * 10_000, step)
      if expected.size <= count {
        expect levels == expected.map(level => F64(level) / 1e6)
        return
      }
    }
  }

  panic("some step is coarse enough")
}

test "any finite range can be given a count" (a: F64, b: F64, count: Count) {
  if a.is_finite() and b.is_finite() {
    expect choose(Range.closed(min(a, b), max(a, b)), :at_most(count), limit)
      .all(level => level.is_finite())
  } else {
    expect choose(Range.closed(a, b), :at_most(count), limit) fails :unbounded_range
  }
}

test "any step is allowed as many levels as it gives, and no fewer" (
  step: F64,
  start: i32,
  scale: u16,
  width: u8,
  is_open: [Bool; 2],
) {
  // The ends are on multiples of the step, or a rounding error away from them.
  first = F64(Int(start) * scale)
  range = Range {
    low: End { value: step * first, is_open: is_open[0] },
    high: End { value: step * (first + F64(width)), is_open: is_open[1] },
  }

  levels = choose(range, :step(step), limit) catch e {
    expect e is :bad_step(_) | :step_too_fine(_) | :unbounded_range
    expect not (1e-300 < step < 1e290)
    return
  }

  expect levels.size >= Int(width) - 1 and levels.all(level => range.has(level))
  expect choose(range, :step(step), max(levels.size, 1)) == levels
  if levels.size > 1 {
    expect choose(range, :step(step), levels.size - 1) fails :too_many_levels(..)
  }
}
