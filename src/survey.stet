// Sorts the records into those that can go on the map and those that have to be skipped.
import big { Integer }
import ./point { Point }
import ./problem { Problem }
import ./range { Range }

// The three numbers that are needed from a record.
pub data Row { x: F64?, y: F64?, reading: F64? }

// A place where the reading was taken.
pub data Site { position: Point, reading: F64 }

// The sites are all at different places, in order of x and then y.
pub data Survey { sites: List<Site>, used: Size, skipped: Size }

pub fn Survey.of(rows: [Row]) -> Survey fails Problem {
  claim if succeeds { result.used + result.skipped == rows.size }
  claim if succeeds { result.used == rows.count(row => is_complete(row)) }
  claim if succeeds { are_sites_of(result.sites, rows) }
  claim if succeeds {
    every site in result.sites { site.reading.is_finite() }
  }

  claim fails == any row in rows { is_complete(row) and is_infinite(row) }

  var sites = List<Site>(), skipped = 0
  for index, row in rows {
    invariant every site in sites {
      site.is_finite() and any done in rows {
        is_taken_at(done, site.position) and done.reading == site.reading
      }
    }

    invariant every done in rows[..index] {
      if is_complete(done) {
        not is_infinite(done) and any site in sites { is_taken_at(done, site.position) }
      }
    }

    match row.site() {
      some(site) if site.is_finite() => sites.push(site)
      some(_) => fail :infinite_number(index)
      none => skipped += 1
    }
  }

  Survey { used: sites.size, skipped, sites: merge_repeats(sites) }
}

// Returns the numbers that are strictly between the lowest reading and the highest.
pub fn measured_range(sites: [Site]) -> Range {
  claim if every site in sites { site.reading.is_finite() } { result.is_bounded() }
  claim every number: F64 {
    if result.has(number) { is_between_readings(number, sites) }
  }

  [first, ..] = sites else return Range.open(0, 0)
  var low = first.reading, high = first.reading
  for site in sites {
    invariant low.is_nan() or any lowest in sites { lowest.reading == low }
    invariant high.is_nan() or any highest in sites { highest.reading == high }

    low = min(low, site.reading)
    high = max(high, site.reading)
  }

  Range.open(low, high)
}

// Instruments and other programs often write a NaN for a number that's missing.
fn Row.site(self) -> Site? {
  (x, y, reading) = (try @x, try @y, try @reading)
  if x.is_nan() or y.is_nan() or reading.is_nan() { return none }
  Site { position: Point { x, y }, reading }
}

fn Site.is_finite(self) -> Bool {
  @position.x.is_finite() and @position.y.is_finite() and @reading.is_finite()
}

fn merge_repeats(take sites: List<Site>) -> List<Site> {
  proved require every site in sites { site.is_finite() }

  claim every site in old sites {
    any merged in result { merged.position == site.position }
  }

  claim every merged in result { is_among(merged, old sites) }
  claim are_in_order(result)

  sites.sort_by(site => (site.position.x, site.position.y, site.reading))
  prove every site in sites { site.is_finite() }
  prove every i in 1..sites.size {
    is_before(sites[i - 1].position, sites[i].position)
      or (sites[i - 1].position == sites[i].position and sites[i - 1].reading <= sites[i].reading)
  }

  var places = List<Site>(), first = 0
  for last, site in sites {
    invariant 0 <= first <= last and (last < sites.size or first == last)
    invariant if last < sites.size {
      sites[first].reading <= sites[last].reading
        and every i in first..last + 1 { sites[i].position == sites[first].position }
    }

    invariant every i in 0..first {
      any place in places { place.position == sites[i].position }
    }

    invariant every place in places { is_among(place, sites) }
    invariant are_in_order(places)
    invariant if places.size > 0 and first < sites.size {
      is_before(places[places.size - 1].position, sites[first].position)
    }

    if last + 1 < sites.size and sites[last + 1].position == site.position { continue }
    places.push(mean_of(sites[first..last + 1]))
    first = last + 1
  }

  places
}

// The sites are at one place, in order of their readings.
fn mean_of(repeats: [Site]) -> Site {
  proved require repeats.size > 0 and every site in repeats { site.is_finite() }
  proved require repeats[0].reading <= repeats[repeats.size - 1].reading

  claim identical(result.position, repeats[0].position)
  claim repeats[0].reading <= result.reading <= repeats[repeats.size - 1].reading

  (lowest, highest) = (repeats[0], repeats[repeats.size - 1])
  if lowest.reading == highest.reading { return lowest }

  mean = decimal_mean(repeats.map(site => site.reading))
  if not (lowest.reading <= mean <= highest.reading) { panic("a mean is between its readings") }
  Site { position: lowest.position, reading: mean }
}

// Adds up the decimals that the numbers print as, and rounds only once. In floats, the mean of 6.1
// and 6.3 is 6.199999999999999, which is on the wrong side of the level 6.2.
fn decimal_mean(numbers: [F64]) -> F64 {
  decimals = numbers.map(number => number.decimal_digits() else panic("a reading is finite"))
  var places = 0
  for (_, exponent) in decimals { places = max(places, -exponent) }

  ten = Integer.from_int(10)
  var total = Integer.from_int(0)
  for (digits, exponent) in decimals {
    total = total.add(ten.pow(exponent + places).mul_int(digits))
  }

  total.divide_to_float(ten.pow(places).mul_int(numbers.size)) else panic("a mean is finite")
}

// The rest is for the claims.

// Whether there's one site for each place where the reading was taken, and no other. A site's
// reading has to be between two that were taken there, so if only one was, it's that one.
pub spec fn are_sites_of(sites: [Site], rows: [Row]) -> Bool {
  are_in_order(sites) and (every site in sites { comes_from(site, rows) }) and every row in rows {
    if is_complete(row) {
      any site in sites { is_taken_at(row, site.position) }
    }
  }
}

spec fn comes_from(site: Site, rows: [Row]) -> Bool {
  (any row in rows {
    is_taken_at(row, site.position) and row.reading is some(low) and low <= site.reading
  })
    and any row in rows {
      is_taken_at(row, site.position) and row.reading is some(high) and site.reading <= high
    }
}

spec fn is_among(merged: Site, sites: [Site]) -> Bool {
  (any site in sites {
    site.position == merged.position and site.reading <= merged.reading
  })
    and any site in sites {
      site.position == merged.position and merged.reading <= site.reading
    }
}

pub spec fn is_between_readings(number: F64, sites: [Site]) -> Bool {
  (any site in sites { site.reading < number }) and any site in sites { number < site.reading }
}

spec fn are_in_order(sites: [Site]) -> Bool {
  every i in 1..sites.size { is_before(sites[i - 1].position, sites[i].position) }
}

spec fn is_before(a: Point, b: Point) -> Bool { a.x < b.x or (a.x == b.x and a.y < b.y) }

spec fn is_taken_at(row: Row, position: Point) -> Bool {
  row.x == position.x and row.y == position.y and is_known(row.reading)
}

pub spec fn is_complete(row: Row) -> Bool {
  is_known(row.x) and is_known(row.y) and is_known(row.reading)
}

spec fn is_known(number: F64?) -> Bool { number is some(value) and not value.is_nan() }

pub spec fn is_infinite(row: Row) -> Bool {
  not (is_finite(row.x) and is_finite(row.y) and is_finite(row.reading))
}

spec fn is_finite(number: F64?) -> Bool { number is some(value) and value.is_finite() }
