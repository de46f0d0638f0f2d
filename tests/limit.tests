// A step never gives more levels than the caller allows, and is only refused if it would.
import contours { Field, Problem, Spacing }
import ./helpers { Sample, levels_of, square }

fn levels<T: Field>(records: [Sample<T>], spacing: Spacing, limit: Int) -> List<F64> {
  levels_of(contours.draw(records, "value", spacing, max_levels: limit))
}

test "a stray reading is refused, with a message that points to it" {
  records = square<F64>([5, 7, 5, 99_999_999])
  problem = Problem.too_many_levels(1, 10_000, 5, 99_999_999)
  expect contours.draw(records, "value", :step(1)) fails problem
  expect "{problem}" == "a step of 1 from 5 to 99999999 gives more levels than max_levels (10000)"
  expect levels(records, :at_most(10), 10_000) == List.filled_by(9, i => F64(i + 1) * 1e7)
}

test "a step that gives over 10,000 levels is refused" {
  expect contours.draw(square<F64>([0, 10_002, 0, 0]), "value", :step(1)) fails :too_many_levels(..)
}

test "exactly as many levels as the limit are allowed" {
  map = contours.draw(square<F64>([0, 10_001, 0, 0]), "value", :step(1))
  expect levels_of(map) == List.filled_by(10_000, i => F64(i + 1))
  expect levels(square<F64>([0, 10_002, 0, 0]), :step(1), 10_001).size == 10_001
}

type Ph = F64 where 0.0 <= it <= 14.0

test "the limit holds over the declared range too" {
  records = square<Ph>([5, 7, 5, 6])
  expect contours.draw(records, "value", :step(0.5), :declared, max_levels: 29).contours.size == 29

  problem = Problem.too_many_levels(0.5, 28, 0, 14)
  expect contours.draw(records, "value", :step(0.5), :declared, max_levels: 28) fails problem
}

test "a wide integer type is refused over its declared range, even with no records" {
  problem = Problem.too_many_levels(1, 10_000, -2_147_483_648, 2_147_483_647)
  counts = square<i32>([5, 7, 5, 6]).first_items(each(0, 4))
  expect contours.draw(counts, "value", :step(1), :declared) fails problem
}

test "a count takes no notice of the limit" {
  records = square<F64>([0, 10_002, 0, 0])
  expect contours.draw(records, "value", :at_most(20_000)).contours.size == 10_001
  expect levels(records, :at_most(20_000), 0).size == 10_001
}

test "a limit below 1 is a bad count, even for a step that gives no levels" {
  (highest, limit) = (each(0.0, 10_002.0), each(0, -1))
  expect levels(square([0.0, highest, 0.0, 0.0]), :step(1), limit) fails :bad_count(limit)
}

type Hundredths = Int where -3000 <= it <= 3000
type Step = Int where 1 <= it <= 40

test "a step is refused just when it has more levels than the limit" (
  lowest: Hundredths,
  width: u8,
  step: Step,
) {
  highest = lowest + width
  (low, high, size) = (F64(lowest) / 100.0, F64(highest) / 100.0, F64(step) / 100.0)
  records = square([low, high, low, low])
  var count = 0
  for number in lowest + 1..highest {
    if number % step == 0 { count += 1 }
  }

  limit = max(1, count + each(-2..=1))
  if count <= limit {
    expect levels(records, :step(size), limit).size == count
  } else {
    expect levels(records, :step(size), limit) fails :too_many_levels(size, limit, low, high)
  }
}
