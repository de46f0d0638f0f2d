// Trims large surveys by many holes, and checks that it's quick whichever way they run. Pass a
// number of records to time another size.
import contours { ContourMap, Point }
import random

data Sample { x: F64, y: F64, value: F64 }
data Ground { places: List<Point>, holes: List<List<Point>> }

const usual_size = 200_000

fn scatter(edit rng: random.Rng, count: Int, width: F64, height: F64) -> List<Point> {
  List.filled_by(count, _ => Point { x: width * rng.float(), y: height * rng.float() })
}

// A strip that runs north to south, with 10,000 small, upright squares.
fn levee(size: Int) -> Ground {
  var rng = random.new(1)
  square = [(0, 0), (4, 0), (4, 4), (0, 4)].map(((x, y)) => Point { x: F64(x), y: F64(y) })
  Ground {
    places: scatter(edit rng, size, 30, 30_000),
    holes: scatter(edit rng, 10_000, 26, 29_996).map(at => square.map(corner => at + corner)),
  }
}

// A ditch that's 0.5 wide, with a point on each bank beside each point of its course.
fn ditch(course: [Point]) -> List<Point> {
  course + course.reversed().map(at => at + Point { x: 0.5, y: 0 })
}

// A square with 500 upright ditches that run its whole height.
fn drained_field(size: Int) -> Ground {
  var rng = random.new(1)
  Ground {
    places: scatter(edit rng, size, 5000, 5000),
    holes: List.filled_by(500, i => {
      ditch(List.filled_by(201, j => Point { x: 10.0 * F64(i), y: 25.0 * F64(j) }))
    }),
  }
}

// Two strips of any proportions that cross, with small holes of any proportions along them.
fn some_roads(edit rng: random.Rng, size: Int) -> Ground {
  length = 10_000.0 + 40_000.0 * rng.float()
  width = 1e6 / length / 2.0
  (across, along) = (4.0 * rng.float().powi(3), 4.0 * rng.float().powi(3))
  shape = [Point { x: 0, y: 0 }, Point { x: across, y: 0 }, Point { x: 0, y: along }]
  one = Ground {
    places: scatter(edit rng, size / 2, width, length),
    holes: scatter(edit rng, 5_000, width, length).map(at => shape.map(corner => at + corner)),
  }

  other = one.moved(at => Point { x: at.y - length / 2.0, y: at.x + length / 2.0 })
  Ground { places: one.places + other.places, holes: one.holes + other.holes }
}

// Two sets of ditches that cross at any angle. Each has its own place and length, and wanders a
// little. Some have few points, and so have long sides.
fn some_drains(edit rng: random.Rng, size: Int) -> Ground {
  var holes = List<List<Point>>()
  for degrees in [0, rng.below(180)] {
    courses = scatter(edit rng, 200, 5000, 2500).map(start => {
      (length, points) = (1000.0 + 3000.0 * rng.float(), 2 + rng.below(100))
      List.filled_by(points, i => {
        start + Point { x: rng.float() - 2500.0, y: length * F64(i) / F64(points - 1) - 2500.0 }
      })
    })

    holes.append(Ground { places: [], holes: courses.map(ditch) }.turned(degrees).holes)
  }

  places = scatter(edit rng, size, 5000, 5000).map(at => at - Point { x: 2500, y: 2500 })
  Ground { places, holes }
}

fn Ground.turned(self, degrees: Int) -> Ground {
  (sin, cos) = (F64(degrees).to_radians().sin(), F64(degrees).to_radians().cos())
  @moved(at => Point { x: at.x * cos - at.y * sin, y: at.x * sin + at.y * cos })
}

fn Ground.moved(self, move: fn(Point) -> Point) -> Ground {
  Ground { places: @places.map(move), holes: @holes.map(hole => hole.map(move)) }
}

fn timed_map(places: [Point], holes: [List<Point>]) -> (ContourMap, Duration) {
  samples = places.map(place => Sample { x: place.x, y: place.y, value: place.y / 1000.0 })
  start = Clock.monotonic()
  map = contours.draw(samples, "value", holes: holes)
  (map, Clock.monotonic() - start)
}

fn checksum(map: ContourMap) -> Int {
  var sum = 0
  for triangle in map.triangles {
    for corner in triangle { sum = (sum * 31 + corner) % 1_000_000_007 }
  }

  sum
}

// A fast machine can hide a slow search in 2 seconds. So the call also has to take less than three
// times as long as its records and its holes do apart. `kept` is the checksum at the usual size.
fn is_right(name: Str, ground: Ground, kept: Int? = none) -> Bool {
  size = ground.places.size

  // The machine may be busy, so a slow call is tried again.
  for _ in 0..3 {
    apart = timed_map(ground.places, []).1 + timed_map([], ground.holes).1
    (map, elapsed) = timed_map(ground.places, ground.holes)
    Console.print("{name}: {map.triangles.size} triangles in {elapsed}, against {apart} apart")
    if size == usual_size and kept is some(sum) and checksum(map) != sum {
      Log.line("the map for {name} has the wrong triangles, with checksum {checksum(map)}")
      return false
    }

    if elapsed < min(apart * 3, 2s * size.ceil_div(usual_size)) { return true }
  }

  Log.line("the map for {name} took too long")
  false
}

fn main() -> u8 {
  size = match Env.args() {
    [text] => text.to_int() else panic("the argument is a number of records")
    else => usual_size
  }

  strip = levee(size)
  var passed: List<Bool> = [
    is_right("the levee from north to south", strip, 482_533_899),
    is_right(
      "the levee from east to west",
      strip.moved(at => Point { x: at.y, y: at.x }),
      427_119_078,
    ),
  ]

  field = drained_field(size)
  for (degrees, kept) in [
    (0, 793_778_211),
    (30, 924_493_323),
    (45, 899_277_053),
    (90, 193_424_499),
  ] {
    passed.push(is_right("the drained field at {degrees}°", field.turned(degrees), kept))
  }

  var rng = random.new(1)
  for degrees in [0, 1, 90, rng.below(360), rng.below(360)] {
    passed.push(is_right("roads at {degrees}°", some_roads(edit rng, size / 4).turned(degrees)))
  }

  for degrees in [0, 1, 45, rng.below(360), rng.below(360)] {
    passed.push(is_right("drains at {degrees}°", some_drains(edit rng, size / 4).turned(degrees)))
  }

  if passed.has(false) { 1 } else { 0 }
}
