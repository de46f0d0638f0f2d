// Contours large surveys in the layouts that are hardest to triangulate. Pass a number of points to
// try another size.
import contours { Contour, ContourMap }
import math { tau }
import random

type Ph = F64 where 0.0 <= it <= 14.0
data Sample { x: F64, y: F64, ph: Ph? }
type Layout = scattered | grid | turned_grid | ring | two_transects

fn position(layout: Layout, index: Int, size: Int, edit rng: random.Rng) -> (F64, F64) {
  width = size.isqrt()
  (column, row) = (F64(index % width) / F64(width), F64(index / width) / F64(width))
  along = F64(index) / F64(size)
  match layout {
    :scattered => (rng.float(), rng.float())
    :grid => (column, row)
    :turned_grid => (0.8 * column - 0.6 * row, 0.6 * column + 0.8 * row)
    :ring => ((tau * along).cos(), (tau * along).sin())
    :two_transects => if index % 2 == 0 { (along, 0.0) } else { (0.5, along) }
  }
}

// The readings lie on a plane, so the true contours are known whatever the triangles are.
fn ph_at(x: F64, y: F64) -> F64 { 7.0 + 3.0 * x - 2.0 * y }

fn survey(layout: Layout, size: Int) -> List<Sample> {
  var rng = random.new(1), samples = List<Sample>()
  for index in 0..size {
    (x, y) = position(layout, index, size, edit rng)
    samples.push(Sample { x, y, ph: if index % 100 == 0 { none } else { Ph(ph_at(x, y)) } })
  }

  samples
}

fn is_right(map: ContourMap, size: Int) -> Bool {
  map.skipped == size.ceil_div(100)
    and map.used == size - map.skipped
    and 25 <= map.contours.size <= 50
    and map.contours.all(contour => {
      [line] = contour.lines else return false
      line.points.all(point => ph_at(point.x, point.y).is_near(contour.level, 1e-9))
    })
}

// Lists the map's levels backward, and as many more as there are samples, below all the readings.
fn is_same_from_list(samples: [Sample], map: ContourMap) -> Bool {
  unreached = List.filled_by(samples.size, i => F64(i) / F64(samples.size))
  listed = (unreached + map.contours.map(contour => contour.level)).reversed()
  start = Clock.monotonic()
  found = contours.draw(samples, "ph", :levels(listed)).contours
  Console.print("a list of {listed.size} levels in {Clock.monotonic() - start}")
  found == unreached.map(level => Contour { level, lines: [] }) + map.contours
}

fn main() -> u8 {
  size = match Env.args() {
    [text] => text.to_int() else panic("the argument is a number of points")
    else => 100_000
  }

  for layout in Layout.all {
    samples = survey(layout, size)
    start = Clock.monotonic()
    map = contours.draw(samples, "ph", :at_most(50))
    Console.print("{layout}: {map.triangles.size} triangles in {Clock.monotonic() - start}")
    if not is_right(map, size) {
      Log.line("the lines for {layout} are wrong")
      return 1
    }

    if layout is :scattered and not is_same_from_list(samples, map) {
      Log.line("the lines for a list of levels are wrong")
      return 1
    }
  }

  0
}
