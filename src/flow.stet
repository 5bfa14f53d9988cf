// Follows references from cell to cell, in either direction. Every reference counts in full here,
// though a circle is only sought through the cells that a formula is known to need.
import graph { Graph }
import ./cell_index { CellIndex }
import ./grid { Address, Area }
import ./segment_tree { SegmentTree }
import ./workbook { Workbook }

// The listed cells a line at a time, as the leaves of a tree.
data Lines { index: CellIndex, tree: SegmentTree }

// A cell's own node is its leaf among the columns, which leads to all that the cell reads.
pub type Flow { columns: Lines, reads: Graph }

pub fn Flow.new(book: Workbook) -> Flow {
  cells = book.cells.keys()
  columns = Lines { index: CellIndex(cells, :down), tree: SegmentTree { leaf_count: cells.size } }
  rows = Lines {
    index: CellIndex(cells, :across),
    tree: SegmentTree { first_node: columns.tree.end(), leaf_count: cells.size },
  }

  // A table takes some edges for each of its lines, so all its readers share one node for it.
  var reads = Graph.new(), tables = Map<Area, Int>()
  columns.tree.add_to(edit reads, (edges, at) => {
    cell = columns.index.cells[at]
    pattern = book.pattern_at(cell) else return
    for operand in book.patterns[pattern].operands() {
      area = operand.reference.at(cell)
      if area.is_grid() {
        edges.add(tables.get_or_insert(area, rows.tree.end() + tables.size))
      } else {
        add_area(edit edges, area, columns, rows)
      }
    }
  })

  rows.tree.add_to(edit reads, (edges, at) => columns.add(edit edges, rows.index.cells[at].area()))
  for area, _ in tables {
    add_area(edit reads, area, columns, rows)
    reads.end_node()
  }

  Flow { columns, reads }
}

// Goes by whichever the area has fewer of, so that SUM($A2:B2) copied across isn't quadratic
// either.
fn add_area(edit edges: Graph, area: Area, columns: Lines, rows: Lines) {
  if area.is_wide() { rows.add(edit edges, area) } else { columns.add(edit edges, area) }
}

fn Lines.add(self, edit edges: Graph, area: Area) {
  for span in @index.spans_in(area) { @tree.add_span(edit edges, span) }
}

// The place's listed cells, and all that they read, directly or through others.
pub fn Flow.feeding(self, place: Area) -> Set<Address> { @search(@reads, place) }

// The place's listed cells, and all that read them, directly or through others.
pub fn Flow.fed_by(self, place: Area) -> Set<Address> { @search(@reads.reversed(), place) }

fn Flow.search(self, edges: Graph, place: Area) -> Set<Address> {
  Lines { index, tree } = @columns
  starts = index.spans_in(place)
    .flat_map(span => List.filled_by(span.count(), i => tree.first_leaf() + span.first + i))

  // allow(slow-guard): it's checked once, and takes less time than the search
  is_reached = edges.reached(starts)
  var found = Set<Address>()
  for at, cell in index.cells {
    if is_reached[tree.first_leaf() + at] { found.add(cell) }
  }

  found
}

pub fn Flow.listed_cells(self) -> read CellIndex { @columns.index }
