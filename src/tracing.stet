// Narrows a map to the cells that feed one place, or that another feeds.
import ./arrows { Arrow }
import ./blocks { Block }
import ./circles { Circle }
import ./flow { Flow }
import ./formula_map { FormulaMap }
import ./grid { Address, Area }
import ./links
import ./workbook { Workbook }

// The places that were asked for.
pub data Ends { from: Area? = none, to: Area? = none }

pub data Trace {
  ends: Ends,
  // Some of these may be on no card, as a column's heading isn't.
  cells: Set<Address>,
  // Each of the map's blocks, at the same index, with only its traced cells. It may have none.
  parts: List<Block>,
  arrows: List<Arrow>,
  circles: List<Circle>,
  // How many formulas have a reference that can't be traced, and so could belong in the trace, or
  // bring more into it.
  doubtful_count: Int,
}

pub fn Trace.of(map: FormulaMap, ends: Ends) -> Trace {
  claim every index, block in map.blocks {
    result.parts.get(index) is some(part) and is_part_of(part, block, result.cells)
  }

  claim every circle in result.circles { map.circles.has(circle) }
  claim every circle in map.circles {
    result.circles.has(circle) == every cell in circle.members { result.cells.has(cell) }
  }

  book = map.book
  paths = Flow(book)
  feeding = if ends.to is some(to) { paths.feeding(to) } else { Set.of(book.cells.keys()) }
  doubtful_count = count_doubtful(book, feeding)
  cells = if ends.from is some(from) { paths.fed_by(from).intersection(feeding) } else { feeding }
  parts = map.blocks.map(block => part_of(block, cells))

  // A circle's cells all feed each other, so it's traced whole or not at all.
  circular = map.circles.filter(circle => circle.members.all(cell => cells.has(cell)))
  kept = links.narrow(book, parts, map.links)
  drawn = arrows.of_trace(map, parts, kept, circular)
  Trace { ends, cells, parts, arrows: drawn, circles: circular, doubtful_count }
}

fn count_doubtful(book: Workbook, cells: Set<Address>) -> Int {
  is_doubtful = book.patterns.map(pattern => not pattern.untraced().is_empty())
  cells.count(cell => book.pattern_at(cell) is some(pattern) and is_doubtful[pattern])
}

spec fn is_part_of(part: Block, block: Block, traced: Set<Address>) -> Bool {
  part.kind == block.kind and part.area == block.area and every cell: Address {
    part.cells.has(cell) == (block.cells.has(cell) and traced.has(cell))
      and part.odd_cells.has(cell) == (block.odd_cells.has(cell) and traced.has(cell))
  }
}

fn part_of(block: Block, traced: Set<Address>) -> Block {
  claim is_part_of(result, block, traced)

  Block {
    kind: block.kind,
    area: block.area,
    cells: block.cells.filter(cell => traced.has(cell)),
    odd_cells: block.odd_cells.filter(cell => traced.has(cell)),
  }
}
