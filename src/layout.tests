import random

data Bounds { left: Int, top: Int, right: Int, bottom: Int }

fn Bounds.cuts(self, other: Bounds) -> Bool {
  @left < other.right and other.left < @right and @top < other.bottom and other.top < @bottom
}

fn Bounds.has_port(self, point: Point) -> Bool {
  @left <= point.x <= @right and (point.y == @top or point.y == @bottom)
}

fn around(a: Point, b: Point) -> Bounds {
  Bounds { left: min(a.x, b.x), top: min(a.y, b.y), right: max(a.x, b.x), bottom: max(a.y, b.y) }
}

test "no card hides another, and each arrow joins its own cards and crosses none" (seed: u64) {
  var rng = random.new(seed)
  count = 1 + rng.below(25)
  heights = List.filled_by(count, _ => 60 + rng.below(150))
  edges = List.filled_by(rng.below(50), _ => {
    Edge {
      from: rng.below(count),
      to: rng.below(count),
      style: rng.below(3),
      may_point_up: rng.below(4) == 0,
    }
  })

  placed = place(heights, edges)
  cards = List.filled_by(count, card => {
    corner = placed.corners[card]
    around(corner, Point { x: corner.x + card_width, y: corner.y + heights[card] })
  })

  for card in cards {
    expect cards.count(other => other.cuts(card)) == 1
    expect card.left >= 0
      and card.top >= 0
      and card.right <= placed.width
      and card.bottom <= placed.height
  }

  expect placed.routes.size == edges.size
  for index, edge in edges {
    match placed.routes[index] {
      :line(points) => {
        expect cards[edge.from].has_port(points[0])
          and cards[edge.to].has_port(points[points.size - 1])
        for i in 1..points.size {
          expect not cards.any(card => card.cuts(around(points[i - 1], points[i])))
        }
      }
      :ring(center, radius) => {
        expect edge.from == edge.to and center.x == cards[edge.from].right
        ring = around(
          Point { x: center.x, y: center.y - radius },
          Point { x: center.x + radius, y: center.y + radius },
        )
        expect not cards.any(card => card.cuts(ring))
        expect cards[edge.from].top < ring.top < ring.bottom < cards[edge.from].bottom
      }
    }
  }
}

test "a loop of every style can be told from the others" {
  loops = List.filled_by(9, style => Edge { from: 0, to: 0, style })
  routes = place([each(60, 200)], loops).routes
  for route in routes { expect routes.count(other => other == route) == 1 }
}

test "a chain runs straight down" {
  corners = place([80, 80, 80], [Edge { from: 0, to: 1 }, Edge { from: 1, to: 2 }]).corners
  expect corners.all(corner => corner.x == card_margin)
  expect corners.map(corner => corner.y) == [0, 132, 264]
}

test "a long arrow beside a chain bends only near its ends" {
  chain = List.filled_by(7, from => Edge { from, to: from + 1 })
  :line(points) =
    place(List.filled(8, 80), chain + [Edge { from: 0, to: 7 }]).routes[7] else panic("not a loop")
  expect Set.of(points.map(point => point.x)).size <= 4
}
