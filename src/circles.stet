// Finds circular references. This works on actual cells and never on blocks, since a running
// balance's block reads itself though none of its cells does.
import graph { Graph }
import ./cell_index { CellIndex }
import ./grid { Address, Span }
import ./workbook { Workbook }

pub data Circle {
  // Cells that all depend on each other, in reading order.
  members: List<Address>,
  // One way around: each of these cells reads the next, and the last is the first again.
  chain: List<Address>,
}

// In reading order of their first cells.
pub fn find(book: Workbook) -> List<Circle> {
  claim every circle in result { is_closed_chain(book, circle.chain) }

  circles = search(book)
  for circle in circles {
    if not is_closed_chain(book, circle.chain) { panic("a cycle of the graph is a cycle of cells") }
  }

  circles
}

fn is_closed_chain(book: Workbook, chain: [Address]) -> Bool {
  chain.size >= 2
    and chain.first() == chain.last()
    and every i in 1..chain.size { depends_directly(book, chain[i - 1], chain[i]) }
}

fn depends_directly(book: Workbook, cell: Address, other: Address) -> Bool {
  pattern = book.pattern_at(cell) else return false
  book.patterns[pattern].operands().any(operand => {
    operand.role.is_dependence and operand.reference.at(cell).has(other)
  })
}

fn search(book: Workbook) -> List<Circle> {
  index = CellIndex(book.cells.keys().filter(cell => book.pattern_at(cell) is not none), :down)
  first_leaf = index.cells.size
  dependencies = dependency_graph(book, index)
  cycles = dependencies.cycles()

  var circles = List<Circle>()
  for cycle, leaves in List
      .filled_by(index.cells.size, i => first_leaf + i)
      .group_by(leaf => cycles[leaf]) {
    if cycle is none { continue }
    start = leaves[0]
    path = dependencies.shortest_path(start, node => node == start) else panic("it's on a cycle")
    circles.push(Circle {
      members: leaves
        .map(leaf => index.cells[leaf - first_leaf])
        .sorted_by(cell => cell.order(:across)),
      chain: path.filter(node => node >= first_leaf).map(leaf => index.cells[leaf - first_leaf]),
    })
  }

  circles.sorted_by(circle => circle.members[0].order(:across))
}

// An edge from each cell to each cell of its ranges would be quadratic for SUM(B$2:B2) copied down.
// So the n formula cells are the leaves n..2n of a segment tree, whose node i leads to 2i and 2i+1,
// and a range is a few edges into that tree. Node 0 is unused.
fn dependency_graph(book: Workbook, index: CellIndex) -> Graph {
  first_leaf = index.cells.size
  Graph.filled_by(2 * first_leaf, (edges, node) => {
    if node == 0 { return }
    if node < first_leaf { return edges.add_all([2 * node, 2 * node + 1]) }

    cell = index.cells[node - first_leaf]
    pattern = book.pattern_at(cell) else panic("only formulas are in the index")
    for operand in book.patterns[pattern].operands() {
      if not operand.role.is_dependence { continue }
      for span in index.spans_in(operand.reference.at(cell)) {
        add_range(edit edges, span, first_leaf)
      }
    }
  })
}

fn add_range(edit edges: Graph, span: Span, first_leaf: Int) {
  var start = first_leaf + span.first, end = first_leaf + span.last + 1
  while start < end {
    if start % 2 == 1 { edges.add(start) }
    if end % 2 == 1 { edges.add(end - 1) }
    start = (start + 1) / 2
    end /= 2
  }
}
