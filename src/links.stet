// Works out which blocks each reference reads.
import ./blocks { Block }
import ./formula { Operand }
import ./grid { Address, Area }
import ./reference { Reference }
import ./tiling
import ./workbook { Workbook }

// One reference of the `reader` block's formula. `reader` and `sources` are indexes of blocks, and
// `range` is the smallest rectangle that holds what all the copies refer to.
pub data Link { reader: Int, operand: Operand, range: Area, sources: List<Int> }

// A set of cells as a few rectangles, so that a block costs no more to follow than a cell does.
data Footprint { bounds: Area, pieces: List<Area> }

spec fn Footprint.holds(self, cell: Address) -> Bool {
  @bounds.has(cell) and any piece in @pieces { piece.has(cell) }
}

fn Footprint.of(cells: [Address]) -> Footprint {
  // allow(slow-guard): tiling visits every cell anyway
  require every cell in cells { cell.sheet == cells[0].sheet }
  claim every cell in cells { result.holds(cell) }

  Footprint { bounds: Area.around(cells), pieces: tiling.rectangles(cells) }
}

fn Footprint.reads(self, reference: Reference, source: Footprint) -> Bool {
  claim every home: Address, target: Address {
    if @holds(home) and source.holds(target) and reference.covers(home, target) { result }
  }

  @pieces.any(piece => {
    swept = reference.sweep(piece)
    source.pieces.any(other => other.overlaps(swept))
  })
}

// If any copy's reference covers any cell of a block, that block is among the sources.
spec fn Link.is_complete(self, all: [Block]) -> Bool {
  0 <= @reader < all.size and every index, source in all {
    every home in all[@reader].cells {
      every target in source.cells {
        if @operand.reference.covers(home, target) { @sources.has(index) }
      }
    }
  }
}

// A link has no sources if all the cells that it reads are empty.
pub fn find(book: Workbook, all: [Block]) -> List<Link> {
  claim every link in result { link.is_complete(all) }
  claim every reader, block in all {
    if block.kind is :formula(number) and book.patterns.get(number) is some(pattern) {
      every token in pattern.tokens {
        if token is :operand(operand) {
          any link in result { link.reader == reader and link.operand == operand }
        }
      }
    }
  }

  footprints = all.map(block => Footprint.of(block.shown_cells(book)))
  var links = List<Link>()
  for reader, block in all {
    :formula(pattern) = block.kind else continue
    copies = Footprint.of(block.cells)
    for operand in book.patterns[pattern].operands() {
      links.push(Link {
        reader,
        operand,
        range: operand.reference.sweep(copies.bounds),
        sources: sources(copies, operand.reference, footprints),
      })
    }
  }

  links
}

fn sources(copies: Footprint, reference: Reference, footprints: [Footprint]) -> List<Int> {
  claim every index, source in footprints {
    every home: Address, target: Address {
      if copies.holds(home) and source.holds(target) and reference.covers(home, target) {
        result.has(index)
      }
    }
  }

  reach = reference.sweep(copies.bounds)
  var found = List<Int>()
  for index, source in footprints {
    if source.bounds.overlaps(reach) and copies.reads(reference, source) { found.push(index) }
  }

  found
}
