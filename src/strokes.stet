// Draws an arrow along its route.
import markup
import ./arrows { Use }
import ./layout { Point, Route }

const head_length = 10

// `hint` is shown when the pointer rests on the arrow.
pub fn draw(route: Route, use: Use, hint: Str) -> Html {
  spread = head_spread(use)
  (shaft, head) = match route {
    :line(points) => line_paths(points, spread)
    :ring(center, radius) => ring_paths(center, radius, spread)
  }

  "<g class='arrow {use.name}'><title>{hint}</title>{paths(use, shaft, head)}</g>\n"
}

// A short arrow for the key, which points right from the origin.
pub fn sample(use: Use, length: Int) -> Html {
  spread = head_spread(use)
  head = "M{length} 0l{-head_length} {-spread}v{2 * spread}z"
  "<g class='{use.name}'>{paths(use, "M0 0h{length - head_length}", head)}</g>"
}

fn paths(use: Use, shaft: Str, head: Str) -> Html {
  // A pale core splits the shaft into two rails, so that uses can be told apart without color.
  has_rails = use is :row_by_row | :column_by_column
  core: Html = if has_rails { "<path class='core' d='{shaft}'/>" } else { "" }
  "<path class='shaft' d='{shaft}'/>{core}<path class='head' d='{head}'/>"
}

table head_spread(use: Use) -> Int {
  :total                                      => 8
  :single or :position or :unknown or :lookup => 4
  else                                        => 6
}

// Returns the path data of the shaft and of the head. A line always arrives vertically.
fn line_paths(points: [Point], spread: Int) -> (Text, Text) {
  [.., before, tip] = points else panic("a line has two ends")
  neck = Point { x: tip.x, y: tip.y - head_length * (tip.y - before.y).sign() }
  var shaft = "M{points[0].x} {points[0].y}"
  for i in 1..points.size {
    shaft.add(segment(points[i - 1], if i == points.size - 1 { neck } else { points[i] }))
  }

  (shaft, "M{tip.x} {tip.y}L{tip.x - spread} {neck.y}h{2 * spread}z")
}

fn segment(from: Point, to: Point) -> Text {
  if from.x == to.x { return "V{to.y}" }
  middle = (from.y + to.y) / 2
  "C{from.x} {middle} {to.x} {middle} {to.x} {to.y}"
}

// A loop leaves the side of its card, and comes back lower down, as a balance does to the next row.
fn ring_paths(center: Point, radius: Int, spread: Int) -> (Text, Text) {
  (
    "M{center.x} {center.y - radius}h{head_length}a{radius} {radius} 0 0 1 0 {2 * radius}",
    "M{center.x} {center.y + radius}l{head_length} {-spread}v{2 * spread}z",
  )
}
