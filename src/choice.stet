// Decides which levels a call gets, or why it can't have any.
part of contours

// What the levels cover. `measured` is the part of the declared range that's strictly between the
// lowest reading and the highest, of the sites that aren't cut off. `declared` is all of it, so
// that every survey gets the same levels. A list of levels takes no notice of it.
pub type Span = measured | declared

// All that the levels depend on, apart from the readings.
type Choice { spacing: Spacing, over: Span, max_levels: Int, declaration: Declaration }
  claim if @spacing is :levels(listed) {
    every level in listed { level.is_finite() and @declaration.range.has(level) }
  }

// Refuses a list that no survey could be drawn with. That comes before any fault in the records,
// and the refusals of `Choice.levels` come after.
fn Choice.of(spacing: Spacing, over: Span, max_levels: Int, declaration: Declaration) -> Choice
    fails Problem {
  claim succeeds
    == if spacing is :levels(listed) {
      listed.size > 0
        and every level in listed { level.is_finite() and declaration.range.has(level) }
    }

  if spacing is :levels(listed) {
    if listed.is_empty() { fail :no_levels }
    faulty = listed.filter(level => not (level.is_finite() and declaration.range.has(level)))
    if not faulty.is_empty() { fail :bad_levels(faulty) }
  }

  Choice { spacing, over, max_levels, declaration }
}

// Whether `levels` has to be given just the sites that aren't cut off, and not all of them. A list
// only uses the readings to see what the field can hold, which any site shows.
fn Choice.leaves_out_cut_off_sites(self) -> Bool {
  @over is :measured and @spacing is not :levels(_)
}

// `max_levels` only limits a step, since a count or a list is its own limit.
fn Choice.levels(self, sites: [Site]) -> List<F64> fails Problem {
  claim if succeeds {
    is_increasing(result) and every level in result { @declaration.range.has(level) }
  }

  claim if succeeds and @spacing is :at_most(count) { result.size <= count }
  claim if succeeds and @spacing is :step(_) { result.size <= @max_levels }
  claim if succeeds and @spacing is :levels(listed) { are_same_numbers(result, listed) }

  // Even a level between two readings might fall in a gap.
  if @declaration.unclear_condition is some(condition) and @declaration.may_have_gap() {
    fail :unclear_range(condition)
  }

  match @spacing {
    :at_most(count) => levels_by_count(@range_to_cover(sites), count)
    :step(step) => levels_by_step(@range_to_cover(sites), step, @max_levels)
    :levels(listed) => levels_from_list(listed, @declaration.unclear_condition, sites)
  }
}

fn Choice.range_to_cover(self, sites: [Site]) -> Range fails Problem {
  match @over {
    :measured => @declaration.range.intersection(survey.measured_range(sites))
    :declared => {
      // Levels that only kept to the bounds might be numbers that this condition rules out.
      if @declaration.unclear_condition is some(condition) { fail :unclear_range(condition) }
      @declaration.range
    }
  }
}

fn levels_by_count(range: Range, count: Int) -> List<F64> fails Problem {
  claim succeeds == (count >= 1 and range.is_bounded())
  claim if succeeds { result.size <= count }
  claim if succeeds {
    is_increasing(result) and every level in result { range.has(level) }
  }

  (low, high) = finite_ends(range)
  if count < 1 { fail :bad_count(count) }
  round_levels(range, low, high, count)
}

fn levels_by_step(range: Range, step: F64, max_levels: Int) -> List<F64> fails Problem {
  claim if succeeds { result.size <= max_levels }
  claim if succeeds {
    is_increasing(result) and every level in result { range.has(level) }
  }

  (low, high) = finite_ends(range)
  if not step.is_finite() or step <= 0.0 { fail :bad_step(step) }
  found = Multiples.within(range, low, high, step) else fail :step_too_fine(step)
  if max_levels < 1 { fail :bad_count(max_levels) }
  if found.count() > max_levels { fail :too_many_levels(step, max_levels, low, high) }
  found.levels() else fail :step_too_fine(step)
}

fn levels_from_list(listed: [F64], unclear_condition: Text?, sites: [Site]) -> List<F64>
    fails Problem {
  proved require every level in listed { level.is_finite() }

  claim if unclear_condition is none { succeeds }
  claim if succeeds { is_increasing(result) and are_same_numbers(result, listed) }
  claim if succeeds and unclear_condition is not none {
    every level in listed { is_within_readings(level, sites) }
  }

  // Only the readings show which numbers an unclear condition allows.
  if unclear_condition is some(condition) {
    readings = sites.map(site => site.reading)
    (some(lowest), some(highest)) =
      (readings.min(), readings.max()) else fail :unclear_levels(listed, condition)

    beyond = listed.filter(level => not (lowest <= level <= highest))
    if not beyond.is_empty() { fail :unclear_levels(beyond, condition) }
  }

  distinct_in_order(listed)
}

fn finite_ends(range: Range) -> (F64, F64) fails Problem {
  low = range.low?.value else fail :unbounded_range
  high = range.high?.value else fail :unbounded_range
  if not low.is_finite() or not high.is_finite() { fail :unbounded_range }
  (low, high)
}
