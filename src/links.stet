// Works out which blocks each reference reads.
import ./blocks { Block }
import ./grid { Address, Area }
import ./lattice { Lattice }
import ./pattern { Operand }
import ./reference { Reference }
import ./tiling
import ./workbook { Workbook }

// One reference of the `reader` block's formula. `reader` and `sources` are indexes of blocks, and
// `range` is the smallest rectangle that holds what all the copies refer to. The sources
// are in order, other than empty cards.
pub data Link { reader: Int, operand: Operand, range: Area, sources: List<Int> }

// A set of cells as a few rectangles, so that a block costs no more to follow than a cell does.
data Footprint { bounds: Area, pieces: List<Lattice> }

spec fn Footprint.holds(self, cell: Address) -> Bool {
  any piece in @pieces { piece.has(cell) }
}

spec fn Footprint.is_bounded(self) -> Bool {
  every piece in @pieces {
    every cell: Address {
      if piece.has(cell) { @bounds.has(cell) }
    }
  }
}

spec fn Footprint.refers_to(self, reference: Reference, source: Footprint) -> Bool {
  any home: Address, target: Address {
    @holds(home) and source.holds(target) and reference.covers(home, target)
  }
}

fn Footprint.of(book: Workbook, cells: [Address]) -> Footprint {
  // allow(slow-guard): tiling visits every cell anyway
  require every cell in cells { cell.sheet == cells[0].sheet }
  claim every cell: Address { result.holds(cell) == cells.has(cell) }
  claim result.is_bounded()

  Footprint { bounds: Area.around(cells), pieces: tiling.rectangles(book, cells) }
}

// A part may have no cells, so it's bounded by its block's area.
fn Footprint.of_part(book: Workbook, part: Block, cells: [Address]) -> Footprint {
  claim every cell: Address { result.holds(cell) == cells.has(cell) }

  Footprint { bounds: part.area, pieces: tiling.rectangles(book, cells) }
}

fn Footprint.reads(self, reference: Reference, source: Footprint) -> Bool {
  claim result == @refers_to(reference, source)

  for piece in @pieces {
    swept = reference.sweep(piece)
    for other in source.pieces {
      target = swept.first_shared(other) else continue
      prove swept.has(target) and other.has(target) and source.holds(target)

      // A sweep is exact, so one of the piece's copies reads that cell.
      spec home = reference.home_for(piece, target)
      prove piece.has(home) and @holds(home) and reference.covers(home, target)
      return true
    }
  }

  false
}

// The reference is one of the reader's own, and its sources are just the blocks that it reads.
pub spec fn Link.is_exact(self, book: Workbook, all: [Block]) -> Bool {
  0 <= @reader < all.size
    and all[@reader].mentions(book, :operand(@operand))
    and all[@reader].stays_within(@operand.reference, @range)
    and (every index in @sources { 0 <= index < all.size })
    and every index, source in all {
      @sources.has(index) == all[@reader].reads(book, @operand.reference, source)
    }
}

// A link has no sources if all the cells that it reads are empty.
pub fn find(book: Workbook, all: [Block]) -> List<Link> {
  claim every link in result { link.is_exact(book, all) }
  claim every reader, block in all {
    every operand: Operand {
      if block.mentions(book, :operand(operand)) {
        any link in result { link.reader == reader and link.operand == operand }
      }
    }
  }

  footprints = all.map(block => Footprint.of(book, block.shown_cells(book)))
  var links = List<Link>()
  for reader in 0..all.size { links.append(links_of(book, all, footprints, reader)) }

  links
}

fn links_of(book: Workbook, all: [Block], footprints: [Footprint], reader: Size) -> List<Link> {
  proved require reader < all.size and footprints.size == all.size
  proved require every index, footprint in footprints {
    footprint.is_bounded()
      and every cell: Address { footprint.holds(cell) == all[index].shows(book, cell) }
  }

  claim every link in result { link.is_exact(book, all) }
  claim every operand: Operand {
    if all[reader].mentions(book, :operand(operand)) {
      any link in result { link.reader == reader and link.operand == operand }
    }
  }

  :formula(pattern) = all[reader].kind else return []
  copies = Footprint.of(book, all[reader].cells)
  var links = List<Link>()
  for operand in book.patterns[pattern].operands() {
    range = operand.reference.sweep(Lattice.of(copies.bounds)).area()
    link = Link { reader, operand, range, sources: sources(copies, operand.reference, footprints) }
    prove every index, source in all {
      copies.refers_to(operand.reference, footprints[index])
        == all[reader].reads(book, operand.reference, source)
    }

    prove link.is_exact(book, all)
    links.push(link)
  }

  links
}

fn sources(copies: Footprint, reference: Reference, footprints: [Footprint]) -> List<Int> {
  proved require copies.is_bounded() and every source in footprints { source.is_bounded() }
  claim every index in result { 0 <= index < footprints.size }
  claim every index, source in footprints {
    result.has(index) == copies.refers_to(reference, source)
  }

  reach = reference.sweep(Lattice.of(copies.bounds)).area()
  var found = List<Int>()
  for index, source in footprints {
    if source.bounds.overlaps(reach) and copies.reads(reference, source) { found.push(index) }
  }

  found
}

pub spec fn Link.is_narrowed(self, whole: Link, book: Workbook, parts: [Block]) -> Bool {
  @reader == whole.reader
    and @operand == whole.operand
    and 0 <= @reader < parts.size
    and (every index in @sources { 0 <= index < parts.size })
    and every index, source in parts {
      @sources.has(index)
        == (whole.sources.has(index) and parts[@reader].reads(book, @operand.reference, source))
    }
}

// The same links, each with just the sources that are still read once the blocks are cut down to
// these parts.
pub fn narrow(book: Workbook, parts: [Block], found: [Link]) -> List<Link> {
  claim result.size == found.size
  claim every at, link in result { link.is_narrowed(found[at], book, parts) }

  copies = parts.map(part => Footprint.of_part(book, part, part.cells))
  footprints = parts.map(part => Footprint.of_part(book, part, part.shown_cells(book)))
  found.map(link => narrowed(book, parts, link, copies[link.reader], footprints))
}

fn narrowed(
  book: Workbook,
  parts: [Block],
  link: Link,
  copies: Footprint,
  footprints: [Footprint],
) -> Link {
  proved require 0 <= link.reader < parts.size and footprints.size == parts.size
  proved require every cell: Address { copies.holds(cell) == parts[link.reader].cells.has(cell) }
  proved require every index, footprint in footprints {
    every cell: Address { footprint.holds(cell) == parts[index].shows(book, cell) }
  }

  claim result.is_narrowed(link, book, parts)

  reference = link.operand.reference

  Link {
    ..link,
    sources: link.sources.filter(source => copies.reads(reference, footprints[source])),
  }
}
