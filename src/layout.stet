// Gives cards and arrows their coordinates, in pixels from the top left.
import ./layers { Edge, Layers }

pub const card_width = 232
const card_margin = 14
const lane_margin = 9
const min_row_gap = 52
const max_row_gap = 150
const first_loop_radius = 20
const loop_spacing = 9
const settling_passes = 24

pub data Point { x: Int, y: Int }

// A `line` runs from the arrow's tail to its head. It only moves sideways between two rows, where
// there are no cards. A `ring` has its center on the right edge of its card.
pub type Route = line(List<Point>) | ring(Point, radius: Int)

// `corners` has the top left of each card, and `routes` has one route for each edge.
pub data Layout { width: Int, height: Int, corners: List<Point>, routes: List<Route> }

// How much room a slot needs on each side of its center.
data Reach { left: Int, right: Int }

// The top and the bottom of a row.
data Band { top: Int, bottom: Int }

// Where a line meets the top or the bottom of a card, on its way to the slot `toward`.
data Port { card: Int, toward: Int, style: Int, is_head: Bool }

data Plan { heights: [Int], layers: Layers, centers: List<Int>, bands: List<Band> }

pub fn place(heights: [Int], edges: [Edge]) -> Layout {
  arranged = layers.arrange(heights.size, edges)
  reaches = slot_reaches(arranged.slots.size, heights.size, edges)
  centers = settle(arranged, reaches, heights.size)
  plan = Plan { heights, bands: stack_rows(arranged, heights, centers), layers: arranged, centers }
  Layout {
    width: List.filled_by(reaches.size, slot => plan.centers[slot] + reaches[slot].right).max()
      else 0,
    height: plan.bands.last()?.bottom else 0,
    corners: List.filled_by(heights.size, card => plan.corner(card)),
    routes: plan.routes(edges),
  }
}

fn slot_reaches(slot_count: Size, card_count: Size, edges: [Edge]) -> List<Reach> {
  half_card = card_width / 2 + card_margin
  var reaches = List.filled(card_count, Reach { left: half_card, right: half_card })
  reaches.grow_to(slot_count, Reach { left: lane_margin, right: lane_margin })
  for card, loops in edges.filter(edge => edge.from == edge.to).group_by(edge => edge.from) {
    reaches[card].right += loop_radius(loops.size)
  }

  reaches
}

// A card's loops go around each other.
fn loop_radius(loops_inside: Int) -> Int { first_loop_radius + loop_spacing * loops_inside }

// Returns each slot's center. Slots are drawn toward those that they're joined to, and lanes pull
// hardest, so that long arrows run straight.
fn settle(arranged: Layers, reaches: [Reach], card_count: Size) -> List<Int> {
  var centers = List.filled(reaches.size, 0)
  for pass in 0..settling_passes {
    for step in 0..arranged.rows.size {
      row = arranged.rows[if pass % 2 == 0 { arranged.rows.size - 1 - step } else { step }]
      pulls = row.map(index => {
        slot = arranged.slots[index]
        joined = (slot.above + slot.below).map(other => centers[other])
        target = if joined.is_empty() {
          centers[index]
        } else {
          joined.sum().floor_div(joined.size)
        }

        Pull { target, weight: if index < card_count { 1 } else { 3 }, reach: reaches[index] }
      })

      for i, center in pack(pulls) { centers[row[i]] = center }
    }
  }

  // Averaging leaves a long arrow as a staircase. Going down pushes its lanes clear of every card
  // on the way, and going back up brings the earlier lanes into line with the later ones.
  for row in arranged.rows {
    align_lanes(row, reaches, card_count, edit centers, lane => copy arranged.slots[lane].above)
  }

  for row in reverse arranged.rows {
    align_lanes(row, reaches, card_count, edit centers, lane => copy arranged.slots[lane].below)
  }

  left_edge = List.filled_by(centers.size, slot => centers[slot] - reaches[slot].left).min() else 0
  centers.map(center => center - left_edge)
}

// Lines each of a row's lanes up with a lane that it's joined to, as far as its neighbors allow.
fn align_lanes(
  row: [Int],
  reaches: [Reach],
  card_count: Size,
  edit centers: [Int],
  joined: fn(Int) -> List<Int>,
) {
  // One sweep each way, since a lane may have to wait for its neighbor to make room.
  positions = List.filled_by(row.size, i => i).filter(i => row[i] >= card_count)
  for i in positions + positions.reversed() {
    guide = joined(row[i]).first_where(slot => slot >= card_count) else continue
    var center = centers[guide]
    if row.get(i - 1) is some(left) {
      center = max(center, centers[left] + reaches[left].right + lane_margin)
    }

    if row.get(i + 1) is some(right) {
      center = min(center, centers[right] - reaches[right].left - lane_margin)
    }

    centers[row[i]] = center
  }
}

data Pull { target: Int, weight: Int, reach: Reach }

// Slots that touch, and so move as one. `moment` is the weighted sum of the shifts that they want.
data Clump { count: Int, weight: Int, moment: Int }

fn Clump.shift(self) -> Int { @moment.floor_div(@weight) }

// Puts a row's slots as near to their targets as they can be without overlapping. This is isotonic
// regression, by pooling adjacent violators.
fn pack(pulls: [Pull]) -> List<Int> {
  var tight = List<Int>(), clumps = List<Clump>(), used = 0
  for pull in pulls {
    center = used + pull.reach.left
    used = center + pull.reach.right
    tight.push(center)
    var clump = Clump {
      count: 1,
      weight: pull.weight,
      moment: (pull.target - center) * pull.weight,
    }

    while clumps.last() is some(last) and last.shift() > clump.shift() {
      clump = Clump {
        count: clump.count + last.count,
        weight: clump.weight + last.weight,
        moment: clump.moment + last.moment,
      }

      _ = clumps.pop()
    }

    clumps.push(clump)
  }

  shifts = clumps.flat_map(clump => List.filled(clump.count, clump.shift()))
  List.filled_by(tight.size, i => tight[i] + shifts[i])
}

// Rows are further apart where the arrows between them have far to go sideways.
fn stack_rows(arranged: Layers, heights: [Int], centers: [Int]) -> List<Band> {
  var bands = List<Band>(), top = 0
  for row in arranged.rows {
    height = row.filter_map(slot => heights.get(slot)).max() else panic("every row has a card")
    bands.push(Band { top, bottom: top + height })
    slants = row.flat_map(
      slot => arranged.slots[slot].below.map(next => (centers[next] - centers[slot]).abs())
    )
    top += height + min(min_row_gap + (slants.max() else 0) / 14, max_row_gap)
  }

  bands
}

fn Plan.band(self, slot: Int) -> Band { @bands[@layers.slots[slot].row] }

fn Plan.corner(self, card: Int) -> Point {
  Point { x: @centers[card] - card_width / 2, y: @band(card).top }
}

fn Plan.routes(self, edges: [Edge]) -> List<Route> {
  ports = @place_ports(edges)
  var loop_counts = List.filled(@heights.size, 0)
  for edge in edges.filter(edge => edge.from == edge.to) { loop_counts[edge.from] += 1 }

  var routes = List<Route>(), drawn = List.filled(@heights.size, 0)
  for index, edge in edges {
    if edge.from != edge.to {
      routes.push(:line(@line(edge, @layers.paths[index], ports)))
      continue
    }

    routes.push(@ring(edge.from, drawn[edge.from], loop_counts[edge.from]))
    drawn[edge.from] += 1
  }

  routes
}

// Loops close up if the outermost wouldn't otherwise start and end on the card.
fn Plan.ring(self, card: Int, loops_inside: Int, loop_count: Int) -> Route {
  corner = @corner(card)
  drop = min(2 * first_loop_radius, @heights[card] / 2)
  outermost = min(loop_radius(loop_count - 1), drop - 2)
  spacing = min(loop_spacing, outermost / loop_count)
  center = Point { x: corner.x + card_width, y: corner.y + drop }
  :ring(center, outermost - spacing * (loop_count - 1 - loops_inside))
}

// The upper end of an edge that isn't a loop, and the lower.
fn ports_of(edge: Edge, path: [Int]) -> [Port; 2] {
  (upper, lower) = (path[0], path[path.size - 1])
  [
    Port { card: upper, toward: path[1], style: edge.style, is_head: upper == edge.to },
    Port { card: lower, toward: path[path.size - 2], style: edge.style, is_head: lower == edge.to },
  ]
}

// Spreads each card's ports along its top and its bottom, in the order of where they lead.
fn Plan.place_ports(self, edges: [Edge]) -> Map<Port, Int> {
  var all = Set<Port>()
  for index, edge in edges {
    if edge.from != edge.to { all.extend(ports_of(edge, @layers.paths[index])) }
  }

  var xs = Map<Port, Int>()
  for _, side in all.keys().group_by(port => (port.card, @layers.slots[port.toward].row)) {
    for rank, port in side.sorted_by(port => @centers[port.toward]) {
      xs[port] = @corner(port.card).x + card_width * (rank + 1) / (side.size + 1)
    }
  }

  xs
}

fn Plan.line(self, edge: Edge, path: [Int], port_xs: Map<Port, Int>) -> List<Point> {
  [upper, lower] = ports_of(edge, path)
  (some(upper_x), some(lower_x)) =
    (port_xs.get(upper), port_xs.get(lower)) else panic("every port is placed")
  start = @band(upper.card)
  var points: List<Point> = [Point { x: upper_x, y: start.top + @heights[upper.card] }]
  extend_line(edit points, Point { x: upper_x, y: start.bottom })
  for lane in path[1..path.size - 1] {
    extend_line(edit points, Point { x: @centers[lane], y: @band(lane).top })
    extend_line(edit points, Point { x: @centers[lane], y: @band(lane).bottom })
  }

  extend_line(edit points, Point { x: lower_x, y: @band(lower.card).top })
  if upper.is_head { points.reverse() }
  points
}

// Leaves out a point that's in the middle of a straight run.
fn extend_line(edit points: List<Point>, next: Point) {
  if points is [.., before, last] and before.x == last.x and last.x == next.x { _ = points.pop() }
  if points.last() != next { points.push(next) }
}
