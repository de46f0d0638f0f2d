// Checks that a refusal which doesn't depend on the triangles doesn't wait for them.
import contours { ContourMap, Problem }
import random

// The condition is unclear, so a listed level beyond the readings is refused.
data Sample { x: F64, y: F64, value: F64 where it.abs() <= 1e6 }

// A narrow strip that runs north to south is slow to triangulate.
fn survey() -> List<Sample> {
  var rng = random.new(1)
  List.filled_by(1_000_000, i => {
    Sample { x: 30.0 * rng.float(), y: 30_000.0 * rng.float(), value: F64(i) }
  })
}

fn is_refused_within(
  limit: Duration,
  expected: Problem,
  draw: fn() -> ContourMap fails Problem,
) -> Bool {
  // The machine may be busy, so a slow call is tried again.
  for _ in 0..3 {
    start = Clock.monotonic()
    _ = draw() catch problem {
      elapsed = Clock.monotonic() - start
      Console.print("refused in {elapsed}: {problem}")
      if problem == expected and elapsed < limit { return true }
    }
  }

  Log.line("this refusal didn't come within {limit}: {expected}")
  false
}

fn main() -> u8 {
  samples = survey()
  start = Clock.monotonic()
  map = contours.draw(samples, "value")
  drawing = Clock.monotonic() - start
  Console.print("drew {map.contours.size} levels in {drawing}")

  passed = [
    is_refused_within(
      drawing / 4,
      :too_many_levels(1, 10_000, 0, 999_999),
      () => contours.draw(samples, "value", :step(1)),
    ),
    is_refused_within(
      drawing / 4,
      :unclear_levels([-1], "it.abs() <= 1e6"),
      () => contours.draw(samples, "value", :levels([-1]), max_edge: 10),
    ),
  ]

  if passed.has(false) { 1 } else { 0 }
}
