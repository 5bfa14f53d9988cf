// Finds circular references. This works on actual cells and never on blocks, since a running
// balance's block reads itself though none of its cells does.
import graph { Graph }
import ./cell_index { CellIndex }
import ./dependence { Evidence, Step }
import ./grid { Address }
import ./segment_tree { SegmentTree }
import ./workbook { Workbook }

pub data Circle {
  // Cells that all depend on each other, in reading order.
  members: List<Address>,
  // One way around: each of these cells reads the next, and the last is the first again.
  chain: List<Address>,
}

pub spec fn Circle.is_real(self, book: Workbook) -> Bool {
  dependence.is_chain(book, @chain) and @chain.first() == @chain.last() and every a in @members {
    every b in @members { dependence.depends(book, a, b) }
  }
}

// In reading order of their first cells.
pub fn find(book: Workbook) -> List<Circle> {
  claim every circle in result { circle.is_real(book) }

  index = CellIndex(book.cells.keys().filter(cell => book.pattern_at(cell) is not none), :down)
  first_leaf = index.cells.size
  dependencies = dependency_graph(book, index)
  cycles = dependencies.cycles()
  if cycles.all(cycle => cycle is none) { return [] }

  readers = dependencies.reversed()
  var circles = List<Circle>()
  var seen_forward = List.filled(cycles.size, false), seen_back = List.filled(cycles.size, false)
  for cycle, leaves in List
      .filled_by(first_leaf, i => first_leaf + i)
      .group_by(leaf => cycles[leaf]) {
    if cycle is none { continue }
    start = leaves[0]
    path = dependencies.shortest_path(start, node => node == start) else panic("it's on a cycle")
    circle = Circle {
      members: leaves
        .map(leaf => index.cells[leaf - first_leaf])
        .sorted_by(cell => cell.order(:across)),
      chain: path.filter(node => node >= first_leaf).map(leaf => index.cells[leaf - first_leaf]),
    }

    evidence = Evidence {
      root: index.cells[start - first_leaf],
      to_precedents: steps_from(start, dependencies, cycles, index.cells, edit seen_forward),
      to_dependents: steps_from(start, readers, cycles, index.cells, edit seen_back),
    }

    if not dependence.is_closed_chain(book, circle.chain)
        or not evidence.ties(book, circle.members) {
      panic("a cycle of the graph is a cycle of cells")
    }

    circles.push(circle)
  }

  circles.sorted_by(circle => circle.members[0].order(:across))
}

// Searches the cycle that a leaf is on, and returns a step to each of its cells.
fn steps_from(
  start: Int,
  edges: Graph,
  cycles: [Int?],
  cells: [Address],
  edit seen: [Bool],
) -> List<Step> {
  var steps = List<Step>()

  // With the last cell passed.
  var pending: List<(Int, Address)> = [(start, cells[start - cells.size])]
  while pending.pop() is some((node, known)) {
    for next in edges.successors(node) {
      if cycles[next] != cycles[start] or seen[next] { continue }
      seen[next] = true
      cell = cells.get(Int(next) - cells.size)
      if cell is some(reached) { steps.push(Step { known, next: reached }) }
      pending.push((next, cell else known))
    }
  }

  steps
}

// The n formula cells are the nodes n..2n, which are the leaves of a segment tree.
fn dependency_graph(book: Workbook, index: CellIndex) -> Graph {
  tree = SegmentTree { leaf_count: index.cells.size }
  var dependencies = Graph.new()
  tree.add_to(edit dependencies, (edges, at) => {
    cell = index.cells[at]
    pattern = book.pattern_at(cell) else panic("only formulas are in the index")
    for operand in book.patterns[pattern].operands() {
      needed = operand.needed(cell) else continue
      for span in index.spans_in(needed) { tree.add_span(edit edges, span) }
    }
  })

  dependencies
}
