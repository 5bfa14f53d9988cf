// Works out which blocks each reference reads.
import ./blocks { Block }
import ./formula { Operand }
import ./grid { Address, Area }
import ./reference { Reference }
import ./tiling
import ./workbook { Workbook }

// One reference of the `reader` block's formula. `reader` and `sources` are indexes of blocks.
pub data Link { reader: Int, operand: Operand, sources: List<Int> }

// A set of cells as a few rectangles, so that a block costs no more to follow than a cell does.
data Footprint { bounds: Area, pieces: List<Area> }

fn Footprint.of(cells: [Address]) -> Footprint {
  Footprint { bounds: Area.around(cells), pieces: tiling.rectangles(cells) }
}

fn Footprint.reads(self, reference: Reference, source: Footprint) -> Bool {
  @pieces.any(piece => {
    swept = reference.sweep(piece)
    source.pieces.any(other => other.overlaps(swept))
  })
}

// A link has no sources if all the cells that it reads are empty.
pub fn find(book: Workbook, all: [Block]) -> List<Link> {
  footprints = all.map(block => Footprint.of(block.shown_cells(book)))
  var links = List<Link>()
  for reader, block in all {
    :formula(pattern) = block.kind else continue
    copies = Footprint.of(block.cells)
    for operand in book.patterns[pattern].operands() {
      links.push(Link { reader, operand, sources: sources(copies, operand.reference, footprints) })
    }
  }

  links
}

fn sources(copies: Footprint, reference: Reference, footprints: [Footprint]) -> List<Int> {
  reach = reference.sweep(copies.bounds)
  var found = List<Int>()
  for index, source in footprints {
    if source.bounds.overlaps(reach) and copies.reads(reference, source) { found.push(index) }
  }

  found
}
