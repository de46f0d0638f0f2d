// Sorts the records into those that can go on the map and those that have to be skipped.
import ./point { Point }
import ./problem { Problem }
import ./range { Range }

// The three numbers that are needed from a record.
pub data Row { x: F64?, y: F64?, reading: F64? }

// A place where the reading was taken.
pub data Site { position: Point, reading: F64 }

// The sites are all at different places, in order of x and then y.
pub data Survey { sites: List<Site>, used: Size, skipped: Size }

spec fn is_known(number: F64?) -> Bool { number is some(value) and not value.is_nan() }

spec fn is_complete(row: Row) -> Bool {
  is_known(row.x) and is_known(row.y) and is_known(row.reading)
}

pub fn Survey.of(rows: [Row]) -> Survey fails Problem {
  claim if succeeds { result.used + result.skipped == rows.size }
  claim if succeeds { result.used == rows.count(row => is_complete(row)) }

  var sites = List<Site>(), skipped = 0
  for index, row in rows {
    match row.site() {
      some(site) if site.is_finite() => sites.push(site)
      some(_) => fail :infinite_number(index)
      none => skipped += 1
    }
  }

  Survey { used: sites.size, skipped, sites: merge_repeats(sites) }
}

// Returns the numbers that are strictly between the lowest reading and the highest.
pub fn Survey.measured_range(self) -> Range {
  [first, ..] = @sites else return Range.open(0, 0)
  var low = first.reading, high = first.reading
  for site in @sites {
    low = min(low, site.reading)
    high = max(high, site.reading)
  }

  Range.open(low, high)
}

// Instruments and other programs often write a NaN for a number that's missing.
fn Row.site(self) -> Site? {
  (x, y, reading) = (try @x, try @y, try @reading)
  if x.is_nan() or y.is_nan() or reading.is_nan() { return none }
  Site { position: Point { x, y }, reading }
}

fn Site.is_finite(self) -> Bool {
  @position.x.is_finite() and @position.y.is_finite() and @reading.is_finite()
}

// Sorting by the reading too keeps a mean's rounding from depending on the order of the records.
fn merge_repeats(take sites: List<Site>) -> List<Site> {
  sites.sort_by(site => (site.position.x, site.position.y, site.reading))
  sites.chunks_by(site => site.position).map(repeats => mean_of(repeats))
}

// The sites are at one place, in order of their readings.
fn mean_of(repeats: [Site]) -> Site {
  (lowest, highest) = (repeats[0], repeats[repeats.size - 1])
  mean = repeats.sum(site => site.reading / F64(repeats.size))

  // Rounding could otherwise take the mean of equal readings past them, and out of their range.
  Site { position: lowest.position, reading: mean.clamp(lowest.reading, highest.reading) }
}
