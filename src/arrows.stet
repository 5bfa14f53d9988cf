// Turns links into arrows, which say how a block uses what it reads.
import graph { Graph }
import ./blocks { Block }
import ./cell_index { CellIndex }
import ./circles { Circle }
import ./grid { Address, Area, Direction }
import ./links { Link }

pub table Use      | label: Str {
  row_by_row       | "row by row"
  column_by_column | "column by column"
  total            | "total"
  running          | "running balance"
  lookup           | "lookup"
  single           | "one cell"
  position         | "position only"
  unknown          | "unknown cells"
  circular         | "circular"
}

// `source` and `reader` are indexes of blocks, and are equal for a loop. `ranges` are what the
// arrow's references cover over the whole of the reader, which may be more than the source.
pub data Arrow { source: Int, reader: Int, use: Use, ranges: List<Area> = [] }

// References between the same two blocks share an arrow if they have the same use.
pub fn of_links(all: [Block], found: [Link], circular: [Circle]) -> List<Arrow> {
  components = block_components(all, found)
  caught = circular_cells(all, circular)
  var arrows = Map<(Int, Int, Use), Arrow>()
  for link in found {
    reader = link.reader
    feeds_back = link.sources.any(source => components[source] == components[reader])
    usual = use_of(link, all[reader].area, feeds_back)
    for source in link.sources {
      use = if is_circular(link, caught[reader], caught[source]) { Use.circular } else { usual }
      edit arrow = arrows.get_or_insert((source, reader, use), Arrow { source, reader, use })
      arrow.ranges.push_unique(link.range)
    }
  }

  arrows.values()
}

// `feeds_back` is whether the link reads its own block, or one that's calculated from that. So an
// opening balance that reads the previous row's closing balance is running, and a change since the
// previous month isn't.
fn use_of(link: Link, copies: Area, feeds_back: Bool) -> Use {
  claim result != :circular

  (reference, role) = (link.operand.reference, link.operand.role)
  is_range = reference.at(copies.first()).count() > 1 or reference.at(copies.last()).count() > 1
  moving = Direction.all.filter(
    direction => copies.length(direction) > 1 and reference.extent(direction).moves()
  )
  is_running = moving.any(direction => {
    extent = reference.extent(direction)
    extent.stretches() or (feeds_back and extent.is_offset())
  })

  if role is :position { return :position }
  if is_range and role is :searched | :indexed { return :lookup }
  if is_running { return :running }
  if is_range { return :total }
  match moving.first() {
    some(:down) => :row_by_row
    some(:across) => :column_by_column
    none => :single
  }
}

// Blocks that read each other, directly or not, have the same number.
fn block_components(all: [Block], found: [Link]) -> List<u32> {
  edges = found.flat_map(link => link.sources.map(source => (link.reader, source)))
  reads = Graph.from_edges(all.size, edges) else panic("links are between blocks")
  reads.strongly_connected_components().labels
}

// For each block, its cells that are in a circle, by that circle's index.
fn circular_cells(all: [Block], circular: [Circle]) -> List<Map<Int, CellIndex>> {
  var circle_of = Map<Address, Int>()
  for number, circle in circular {
    for cell in circle.members { circle_of[cell] = number }
  }

  all.map(block => {
    var by_circle = Map<Int, CellIndex>()
    for key, cells in block.cells.group_by(cell => circle_of.get(cell)) {
      if key is some(number) { by_circle[number] = CellIndex(cells, :down) }
    }

    by_circle
  })
}

// Whether this link takes a cell of the reader to a cell of the source that's in the same circle.
fn is_circular(link: Link, in_reader: Map<Int, CellIndex>, in_source: Map<Int, CellIndex>) -> Bool {
  link.operand.role.is_dependence and in_reader.any((circle, readers) => {
    targets = in_source.get(circle) else return false
    readers.cells.any(cell => targets.has_any_in(link.operand.reference.at(cell)))
  })
}
