// Compares the maps of scattered surveys with the plain model in model.tests.
import contours { ContourMap, Site }
import random
import ./helpers { levels_of }
import ./model { expect_every_piece_once, expect_unbroken, turn }

type Height = Int where 0 <= it <= 40
data Station { x: Int, y: Int, height: Height? }

// Checks that the triangles cover the surveyed area once, and returns the sides on its border.
fn checked_border(map: ContourMap) -> List<(Site, Site)> {
  places = map.sites.map(site => site.position)
  var sides = Set<(Size, Size)>()
  for triangle in map.triangles {
    expect turn(places[triangle[0]], places[triangle[1]], places[triangle[2]]) > 0.0
    for i in 0..3 { sides.add((triangle[i], triangle[(i + 1) % 3])) }
  }

  expect sides.size == 3 * map.triangles.size
  border = sides.keys().filter(((from, to)) => not sides.has((to, from)))
  for (from, to) in border {
    expect places.all(place => turn(places[from], places[to], place) >= 0.0)
  }

  is_flat = places.size < 3 or places.all(place => turn(places[0], places[1], place) == 0.0)
  expect map.triangles.size == if is_flat { 0 } else { 2 * places.size - 2 - border.size }
  border.map(((from, to)) => (map.sites[from], map.sites[to]))
}

// The heights are whole and the step is 2.5, so some levels pass through sites and others can't.
fn checked_map(stations: [Station], over: contours.Span) -> ContourMap {
  map = contours.draw(stations, "height", :step(2.5), over)
  levels = List.filled_by(17, i => 2.5 * F64(i)).filter(level => {
    is_reached =
      map.sites.any(site => site.reading < level) and map.sites.any(site => site.reading > level)
    is_reached or over is :declared
  })

  expect levels_of(map) == levels
  border = checked_border(map)
  for contour in map.contours {
    expect_every_piece_once(map, contour.level, contour.lines)
    expect_unbroken(border, contour.level, contour.lines)
  }

  map
}

// In a narrow plot, many stations share a place.
fn scattered(seed: Int, size: Int, width: Int) -> List<Station> {
  var rng = random.new(seed)
  List.filled_by(size, _ => Station {
    x: rng.below(width),
    y: rng.below(width),
    height: if rng.below(8) == 0 { none } else { Height(rng.below(41)) },
  })
}

type Few = Int where 0 <= it <= 30

test "a scattered survey has every line, whole" (seed: Int, size: Few, over: contours.Span) {
  _ = checked_map(scattered(seed, size, 1000), over)
}

test "a crowded survey, full of straight rows, ties and repeats, has every line" (
  seed: Int,
  size: Few,
  over: contours.Span,
) {
  _ = checked_map(scattered(seed, size, 5), over)
}

test "a larger survey has every line, with many of each kind at one level" {
  map = checked_map(scattered(each(1, 2), 400, each(25, 1000)), :measured)
  expect map.contours.any(contour => {
    loops = contour.lines.count(line => line.is_closed)
    loops >= 5 and contour.lines.size - loops >= 3
  })
}
