// Ranges of numbers, whose ends may be open, closed or missing.

// An open end's own value is outside the range.
pub data End { value: F64, is_open: Bool = false }

// An end that's none sets no limit on that side.
pub data Range { low: End? = none, high: End? = none }

pub fn Range.closed(low: F64, high: F64) -> Range {
  Range { low: End { value: low }, high: End { value: high } }
}

pub fn Range.open(low: F64, high: F64) -> Range {
  Range { low: End { value: low, is_open: true }, high: End { value: high, is_open: true } }
}

pub fn Range.has(self, number: F64) -> Bool {
  claim if result and @low is some(end) {
    end.value <= number and not (end.is_open and end.value == number)
  }

  claim if result and @high is some(end) {
    number <= end.value and not (end.is_open and end.value == number)
  }

  claim if @low is some(low) and @high is some(high) and low.value < number < high.value { result }

  is_past_low = match @low {
    some(end) => if end.is_open { end.value < number } else { end.value <= number }
    none => true
  }

  is_before_high = match @high {
    some(end) => if end.is_open { number < end.value } else { number <= end.value }
    none => true
  }

  is_past_low and is_before_high
}

pub spec fn Range.is_bounded(self) -> Bool {
  @low is some(low) and @high is some(high) and low.value.is_finite() and high.value.is_finite()
}

// Returns the numbers that are in both ranges.
pub fn Range.intersection(self, other: Range) -> Range {
  claim every number: F64 { result.has(number) == (@has(number) and other.has(number)) }

  Range { low: higher_start(@low, other.low), high: lower_stop(@high, other.high) }
}

// An end that's NaN lets no number in, so it wins here and in lower_stop.
fn higher_start(first: End?, second: End?) -> End? {
  a = first else return second
  b = second else return first
  if a.value.is_nan() or a.value > b.value or (a.value == b.value and a.is_open) { a } else { b }
}

fn lower_stop(first: End?, second: End?) -> End? {
  a = first else return second
  b = second else return first
  if a.value.is_nan() or a.value < b.value or (a.value == b.value and a.is_open) { a } else { b }
}
