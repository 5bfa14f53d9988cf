// Arranges cards in rows so that arrows point down and seldom cross, by Sugiyama's method.
import graph { Graph }

// A row takes this many cards, or more in a map that would otherwise be far taller than it's wide.
const usual_row_size = 6
const ordering_passes = 8

// An arrow between two cards, or a loop on one. Edges of different styles never share a line. Where
// cards read each other in a ring, an edge that `may_point_up` is the first choice to close it.
pub data Edge { from: Int, to: Int, style: Int = 0, may_point_up: Bool = false }

// A place in a row, with the slots that it's joined to in the rows on either side.
pub data Slot { row: Int, above: List<Int> = [], below: List<Int> = [] }

pub data Layers {
  // The cards come first. The other slots are lanes, by which long edges pass between cards.
  slots: List<Slot>,
  // Each row's slots, from left to right.
  rows: List<List<Int>>,
  // Each edge's slots, from top to bottom. A loop has just one.
  paths: List<List<Int>>,
}

// Long edges that have an end and a style in common travel as one line.
data Bundle { card: Int, is_leaving: Bool, style: Int }

pub fn arrange(card_count: Size, edges: [Edge]) -> Layers {
  card_rows = assign_rows(card_count, edges)
  row_count = card_rows.max().map(last => last + 1) else 0
  var layers = Layers { slots: [], rows: List.filled(row_count, List<Int>()), paths: [] }
  for row in card_rows { _ = layers.add_slot(row) }
  layers.add_paths(edges)
  layers.reduce_crossings()
  layers
}

// Works up from the final figures, and puts each card as low as it can go. That keeps an input
// beside the step that first needs it, rather than at the far end of a long arrow.
fn assign_rows(card_count: Size, edges: [Edge]) -> List<Int> {
  neighbors = graph_of(card_count, edges + edges.map(edge => Edge { from: edge.to, to: edge.from }))
  row_size = max(usual_row_size, card_count.isqrt())
  var heights = Map<Int, Int>(), crowding = Map<Int, Int>()
  for ring in rings_readers_first(card_count, edges) {
    // A ring stays together, above all that's calculated from any part of it.
    floor = ring.map(card => height_above(neighbors.successors(card), heights)).max() else 0
    for card in ring {
      var height = max(floor, height_above(neighbors.successors(card), heights))
      while crowding.get(height) == row_size { height += 1 }
      crowding.increment(height)
      heights[card] = height
    }
  }

  List.filled_by(
    card_count,
    card => crowding.size - 1 - (heights.get(card) else panic("every card is placed")),
  )
}

// The lowest height that's above those of the cards that have been placed.
fn height_above(cards: [u32], heights: Map<Int, Int>) -> Int {
  cards.filter_map(card => heights.get(card)).max().map(highest => highest + 1) else 0
}

// Groups cards that read each other. Most groups have just one.
fn rings_readers_first(card_count: Size, edges: [Edge]) -> List<List<u32>> {
  rings = graph_of(card_count, edges).strongly_connected_components().labels
  downward = edges.filter(edge => not (edge.may_point_up and rings[edge.from] == rings[edge.to]))

  // allow(slow-guard): it's checked once, and takes less time than the search
  order = graph_of(card_count, downward).postorder(List.filled_by(card_count, card => card))
  order.sorted_by(card => rings[card]).group_by(card => rings[card]).values()
}

fn graph_of(card_count: Size, edges: [Edge]) -> Graph {
  Graph.from_edges(card_count, edges.map(edge => (edge.from, edge.to)))
    else panic("edges join cards")
}

fn Layers.add_slot(edit self, row: Int) -> Int {
  @rows[row].push(@slots.size)
  @slots.push(Slot { row })
  @slots.size - 1
}

fn Edge.bundles(self) -> [Bundle; 2] {
  [
    Bundle { card: @from, is_leaving: true, style: @style },
    Bundle { card: @to, is_leaving: false, style: @style },
  ]
}

fn Layers.add_paths(edit self, edges: [Edge]) {
  var demand = Map<Bundle, Int>()
  for edge in edges {
    if (@slots[edge.from].row - @slots[edge.to].row).abs() < 2 { continue }
    for bundle in edge.bundles() { demand.increment(bundle) }
  }

  var lanes = Map<(Bundle, Int), Int>()
  for edge in edges {
    [leaving, arriving] = edge.bundles()
    bundle = if (demand.get(arriving) else 0) > (demand.get(leaving) else 0) {
      arriving
    } else {
      leaving
    }

    (upper, lower) = if @slots[edge.from].row < @slots[edge.to].row {
      (edge.from, edge.to)
    } else {
      (edge.to, edge.from)
    }

    var path: List<Int> = [upper]
    for row in @slots[upper].row + 1..@slots[lower].row {
      path.push(lanes.get_or_insert_by((bundle, row), () => @add_slot(row)))
    }

    if lower != upper { path.push(lower) }
    @add_path(path)
  }
}

fn Layers.add_path(edit self, take path: List<Int>) {
  for i in 1..path.size {
    @slots[path[i - 1]].below.push_unique(path[i])
    @slots[path[i]].above.push_unique(path[i - 1])
  }

  @paths.push(path)
}

// Sweeps down and up, moving each slot toward those that it's joined to.
fn Layers.reduce_crossings(edit self) {
  var ranks = List.filled(@slots.size, 0.0)
  for row in @rows { record_ranks(row, edit ranks) }
  for _ in 0..ordering_passes {
    for row in 0..@rows.size { @sort_row(row, edit ranks, is_sweeping_down: true) }
    for row in reverse 0..@rows.size { @sort_row(row, edit ranks, is_sweeping_down: false) }
  }

  for _ in 0..ordering_passes {
    for row in 0..@rows.size { @swap_tangled_neighbors(row, edit ranks) }
  }
}

// A slot's rank is how far along its row it is, from 0 to 1.
fn record_ranks(row: [Int], edit ranks: [F64]) {
  for index, slot in row { ranks[slot] = (F64(index) + 0.5) / F64(row.size) }
}

fn Layers.sort_row(edit self, row: Int, edit ranks: [F64], is_sweeping_down: Bool) {
  for slot in @rows[row] {
    joined = if is_sweeping_down { @slots[slot].above } else { @slots[slot].below }
    if not joined.is_empty() {
      ranks[slot] = joined.sum(other => ranks[other]) / F64(joined.size)
    }
  }

  @rows[row].sort_by(slot => ranks[slot])
  record_ranks(@rows[row], edit ranks)
}

fn Layers.swap_tangled_neighbors(edit self, row: Int, edit ranks: [F64]) {
  for i in 1..@rows[row].size {
    left = @slots[@rows[row][i - 1]]
    right = @slots[@rows[row][i]]
    if crossings(right, left, ranks) < crossings(left, right, ranks) { @rows[row].swap(i - 1, i) }
  }

  record_ranks(@rows[row], edit ranks)
}

fn crossings(left: Slot, right: Slot, ranks: [F64]) -> Int {
  left.above.sum(a => right.above.count(b => ranks[b] < ranks[a]))
    + left.below.sum(a => right.below.count(b => ranks[b] < ranks[a]))
}
