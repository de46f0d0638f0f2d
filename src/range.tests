test "a closed range has its ends, and an open one doesn't" {
  end = each(0.0, 14.0)
  expect Range.closed(0.0, 14.0).has(end) and not Range.open(0.0, 14.0).has(end)
  expect Range.closed(0.0, 14.0).has(7.0) and Range.open(0.0, 14.0).has(7.0)
  expect not Range.closed(0.0, 14.0).has(each(-0.1, 14.1, F64.nan()))
}

test "a missing end sets no limit" {
  positive = Range { low: End { value: 0.0, is_open: true } }
  expect positive.has(1e300) and not positive.has(0.0)
  expect Range {}.has(-1e300)
}

test "an intersection keeps the tighter end on each side" {
  expect Range.closed(0.0, 9.0).intersection(Range.closed(2.0, 14.0)) == Range.closed(2.0, 9.0)
  expect Range.closed(0.0, 9.0).intersection(Range.open(0.0, 9.0)) == Range.open(0.0, 9.0)
  expect Range {}.intersection(Range.open(0.0, 9.0)) == Range.open(0.0, 9.0)
}
