fn row(x: F64?, y: F64?, reading: F64?) -> Row { Row { x, y, reading } }
fn site(x: F64, y: F64, reading: F64) -> Site { Site { position: Point { x, y }, reading } }

test "a row that lacks its reading or a coordinate is skipped and counted" {
  missing = each(none, some(F64.nan()))
  rows = [row(5, 1, 7), row(missing, 2, 8), row(3, missing, 9), row(4, 4, missing), row(2, 6, 0)]
  expect Survey.of(rows) == Survey { sites: [site(2, 6, 0), site(5, 1, 7)], used: 2, skipped: 3 }
}

test "an infinite number is refused, unless its row is skipped anyway" {
  huge = each(F64.infinity(), -F64.infinity())
  bad = each(row(huge, 1, 1), row(1, huge, 1), row(1, 1, huge))
  expect Survey.of([row(0, 0, none), bad]) fails :infinite_number(1)
  expect Survey.of([row(huge, 0, none)]).skipped == 1
}

test "readings at one place are all used, and give it their mean" {
  expect Survey.of([row(1, 1, 6), row(0, 1, 3), row(1, 1, 8)])
    == Survey { sites: [site(0, 1, 3), site(1, 1, 7)], used: 3, skipped: 0 }
}

test "zero and negative zero are one place" {
  expect Survey.of([row(-0.0, 1, 2), row(-0.0, 5, 9), row(0.0, 1, 4)]).sites
    == [site(0, 1, 3), site(0, 5, 9)]
}

test "the mean of equal readings is that reading" {
  reading = each(14.0, 0.1, F64.max_value(), 5e-324)
  rows = List.filled(each(1..12), row(0, 0, reading))
  expect Survey.of(rows).sites == [site(0, 0, reading)]
}

test "the largest and smallest readings have a mean" {
  (huge, tiny) = (F64.max_value(), 5e-324)
  (a, b, mean) = each(
    (1.5e308, 1.7e308, 1.6e308),
    (-huge, huge, 0.0),
    (tiny, 1e308, 5e307),
    (tiny, 3.0 * tiny, 2.0 * tiny),
    (huge.nextafter(0), huge, huge.nextafter(0)),
  )

  expect Survey.of([row(0, 0, a), row(0, 0, b)]).sites == [site(0, 0, mean)]
}

test "the measured range lies between the extreme readings" {
  rows = [row(0, 0, 5), row(1, 0, -2), row(2, 0, 9), row(none, 0, 99)]
  expect measured_range(Survey.of(rows).sites) == Range.open(-2, 9)
  expect not measured_range(Survey.of([]).sites).has(0)
}

type Small = Int where 0 <= it <= 2

type Places = Int where 0 <= it <= 6

// The claims only put a site's reading between two that were taken there. Here the readings are
// counted in their last decimal place, so the true mean is one division of exact floats.
test "each site has the float nearest to the mean of its place's readings" (
  taken: List<(Small, Small, i16)>,
  places: Places,
) {
  unit = Int(10).pow(places)
  rows = taken.map(((x, y, units)) => row(F64(x), F64(y), F64(units) / F64(unit)))
  for found in Survey.of(rows).sites {
    here = taken.filter(((x, y, _)) => found.position == Point { x: F64(x), y: F64(y) })
    expect found.reading == F64(here.sum(each => Int(each.2))) / F64(here.size * unit)
  }
}
