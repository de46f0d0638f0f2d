// Draws one reading of a made-up soil survey, and prints it as an SVG picture. The argument is the
// reading's name: ph (the default) or moisture.
import contours { ContourMap, Point }
import csv
import markup

type Ph = F64 where 0.0 <= it <= 14.0
type Percent = Int where 0 <= it <= 100

// The coordinates are in meters, and an empty cell is a reading that wasn't taken.
data Sample { label: Text, east: F64, north: F64, ph: Ph?, moisture: Percent? }
Sample is csv.Csv

const survey: Str = embed "soil.csv"
const field_height = 160.0

fn main() {
  reading = Env.args().first()?.utf8_lossy() else "ph"
  samples = csv.decode<Sample>(survey, ',')
  map = contours.draw(samples, reading, :at_most(12), x: "east", y: "north")
  Console.print(picture(map, reading).text())
}

fn picture(map: ContourMap, reading: Str) -> Html {
  var shapes = List<Html>(), labels = List<Html>()
  for site in map.sites {
    at = on_page(site.position)
    shapes.push("<circle cx='{at.x}' cy='{at.y}' r='0.6' fill='#999'/>")
  }

  for index, contour in map.contours {
    color = "hsl({230 - 220 * index / map.contours.size} 70% 38%)"
    for line in contour.lines {
      points = line.points.map(point => on_page(point))
      path = points.map(point => "{point.x},{point.y}").join(" ")
      shapes.push("<polyline points='{path}' fill='none' stroke='{color}' stroke-width='0.6'/>")

      at = points[points.size / 2]
      labels.push("<text x='{at.x}' y='{at.y}' dy='1.4' fill='{color}'>{contour.level}</text>")
    }
  }

  """
    <svg xmlns="http://www.w3.org/2000/svg" viewBox="-5 -10 250 175" font-family="sans-serif">
    <text x="0" y="-2" font-size="5">{reading}: {map.used} samples used, {map.skipped} skipped</text>
    {shapes}
    <g font-size="4" text-anchor="middle" stroke="white" paint-order="stroke">{labels}</g>
    </svg>
    """
}

// A page's y runs downward.
fn on_page(point: Point) -> Point {
  Point { x: point.x.round_to(2), y: (field_height - point.y).round_to(2) }
}
