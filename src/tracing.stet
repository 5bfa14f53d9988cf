// Narrows a map to the cells that feed one place, or that another feeds.
part proofs/tracing

import ./arrows { Arrow }
import ./blocks { Block, only_adds_cards }
import ./circles { Circle }
import ./empty_cards
import ./flow { Flow }
import ./formula_map { FormulaMap, closes_a_circle, is_true }
import ./grid { Address, Area }
import ./links { Link }
import ./pattern { Operand }
import ./tiling
import ./workbook { Workbook }

// The places that were asked for.
pub data Ends { from: Area? = none, to: Area? = none }

pub fn Ends.is_empty(self) -> Bool { @from is none and @to is none }

pub fn Ends.has(self, cell: Address) -> Bool {
  (@from is some(from) and from.has(cell)) or (@to is some(to) and to.has(cell))
}

pub data Trace {
  ends: Ends,
  // Some of these may be on no card, as a column's heading isn't.
  cells: Set<Address>,
  // Each of the map's blocks, at the same index, with only its traced cells. It may have none.
  // The trace's own empty cards come after them.
  parts: List<Block>,
  arrows: List<Arrow>,
  circles: List<Circle>,
  // How many formulas have a reference that can't be traced, and so could belong in the trace, or
  // bring more into it.
  doubtful_count: Int,
}

// The numbers are those of the rules in NOTES.md.
pub fn Trace.of(map: FormulaMap, ends: Ends) -> Trace {
  proved require map.can_be_traced()

  // 8 and 9, given the traced cells
  claim every index, block in map.blocks {
    result.parts.get(index) is some(part) and is_part_of(part, block, result.cells)
  }

  claim every circle in result.circles { map.circles.has(circle) }
  claim every circle in map.circles {
    result.circles.has(circle) == every cell in circle.members { result.cells.has(cell) }
  }

  // 3
  claim shows_readings(map.book, result.parts, result.arrows)
  claim every arrow in result.arrows {
    arrow.use is :unknown or is_true(arrow, map.book, result.parts)
  }

  // 4
  claim every circle in result.circles { circle.is_real(map.book) }
  claim every arrow in result.arrows {
    if arrow.use is :circular { closes_a_circle(arrow, map.book, result.parts) }
  }

  book = map.book
  paths = Flow(book)
  feeding = if ends.to is some(to) { paths.feeding(to) } else { Set.of(book.cells.keys()) }
  doubtful_count = count_doubtful(book, feeding)
  cells = if ends.from is some(from) { paths.fed_by(from).intersection(feeding) } else { feeding }
  var parts = map.blocks.map(block => part_of(block, cells))

  // A circle's cells all feed each other, so it's traced whole or not at all.
  circular = map.circles.filter(circle => circle.members.all(cell => cells.has(cell)))
  var kept = links.narrow(book, parts, map.links)

  spec cut = parts
  spec exact = kept

  // Neither an empty cell nor one that can't be traced is known to be fed by anything.
  is_to_alone = ends.from is none
  if is_to_alone {
    empty_cards.add_to_trace(book, map.blocks, paths.listed_cells(), edit parts, edit kept)
  }

  unknown = map.arrows.filter(
    arrow => is_to_alone and arrow.use is :unknown and not parts[arrow.reader].cells.is_empty()
  )
  proof links_fit_parts(map, cells, cut, exact)
  proof empty_cards_fit(map.book, cut, exact, parts, kept)
  drawn = arrows.of_trace(map, parts, kept, circular)
  proof arrows_fit_parts(map.book, parts, kept, circular, drawn)
  Trace { ends, cells, parts, arrows: drawn + unknown, circles: circular, doubtful_count }
}

// There's an arrow wherever a traced copy refers to a traced cell of a card.
spec fn shows_readings(book: Workbook, parts: [Block], drawn: [Arrow]) -> Bool {
  every reader, part in parts {
    every operand: Operand {
      every index, source in parts {
        if part.mentions(book, :operand(operand)) and part.reads(book, operand.reference, source) {
          any arrow in drawn { arrow.reader == reader and arrow.source == index }
        }
      }
    }
  }
}

fn count_doubtful(book: Workbook, cells: Set<Address>) -> Int {
  is_doubtful = book.patterns.map(pattern => not pattern.untraced().is_empty())
  cells.count(cell => book.pattern_at(cell) is some(pattern) and is_doubtful[pattern])
}

spec fn is_part_of(part: Block, block: Block, traced: Set<Address>) -> Bool {
  part.kind == block.kind and part.area == block.area and every cell: Address {
    part.cells.has(cell) == (block.cells.has(cell) and traced.has(cell))
      and part.odd_cells.has(cell) == (block.odd_cells.has(cell) and traced.has(cell))
  }
}

fn part_of(block: Block, traced: Set<Address>) -> Block {
  claim is_part_of(result, block, traced)

  Block {
    kind: block.kind,
    area: block.area,
    cells: block.cells.filter(cell => traced.has(cell)),
    odd_cells: block.odd_cells.filter(cell => traced.has(cell)),
  }
}

// The indexes of the parts that are shown, in the whole map's order. That has the empty cards
// before those for what can't be traced.
pub fn Trace.cards(self, book: Workbook) -> List<Int> {
  sources = Set.of(@arrows.map(arrow => arrow.source))
  List
    .filled_by(@parts.size, index => index)
    .filter(index => sources.has(index) or @parts[index].has_cells(book))
    .sorted_by(index => @parts[index].kind is :untraced(_))
}
