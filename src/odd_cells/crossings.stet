// Settles whose a cell is, where a row or a column of one formula runs through copies of another.
// Such a line seems to interrupt those copies at a gap of its own, and at any of its copies that
// the gap leaves alone.
import ../grid { Address }
import ../workbook { Workbook }
import ./gaps { Gap, Suspects }

// The cells in and around a gap that belong to the line that runs through. Its `copies` may have
// looked like edits of the other formula.
pub data Crossing { pattern: Int, copies: List<Address>, odd_cells: List<Address> }

// The signs that a gap's line runs through the copies around another gap, which crosses it.
data Signs {
  // The two gaps' bounds mark out a rectangle. This many of its corners have the other's formula.
  corners: Int,
  // This many of the gap's own bounds lie between two copies of some formula other than theirs.
  cuts: Int,
}

// The cuts only break a tie in the corners.
fn Signs.outweigh(self, other: Signs) -> Bool {
  if @corners != other.corners { @corners > other.corners } else { @cuts > other.cuts }
}

// None unless the gap's line runs through copies that have made suspects of its cells.
pub fn at_gap(book: Workbook, gap: Gap, suspects: Suspects) -> Crossing? {
  (cells, sideways) = (gap.cells(book), gap.stretch.direction().sideways())
  crossed = try (cells + gap.bounds())
    .filter_map(cell => suspects.get((cell, sideways)))
    .first_where(other => runs_through(book, gap, other))

  // Two like edits may be on either side of a line that has none of those copies.
  if not cells.any(cell => level_patterns(book, crossed, cell).has(crossed.pattern)) { return none }

  // A cell that would divide the line is only taken from a crossing line that suspects it.
  if gap.is_divided(book) and not cells.all(cell => suspects.has((cell, sideways))) { return none }

  odd_cells = cells.filter(cell => {
    other = suspects.get((cell, sideways)) else return true
    runs_through(book, gap, other)
  })

  Crossing { pattern: gap.pattern, copies: copies_around(book, gap, suspects), odd_cells }
}

// The copies on either side of the gap, and any more of them that are suspects along with its
// bounds.
fn copies_around(book: Workbook, gap: Gap, suspects: Suspects) -> List<Address> {
  sideways = gap.stretch.direction().sideways()
  var copies = List<Address>()
  for at in [gap.before, gap.after] {
    copies.append(book.lattice(gap.stretch.segments[at].area).cells())
  }

  for other in gap.bounds().filter_map(bound => suspects.get((bound, sideways))) {
    copies.append(other.cells(book).filter(cell => book.pattern_at(cell) == gap.pattern))
  }

  copies
}

// Whether the gap's line runs through the other's copies, and is too long to pass for edits of
// them.
fn runs_through(book: Workbook, gap: Gap, other: Gap) -> Bool {
  length = gap.stretch.usage(gap.pattern).copies + gap.lattice(book).count()
  signs(book, gap, other).outweigh(signs(book, other, gap))
    and not gap.stretch.is_rare(length, other.pattern)
}

fn signs(book: Workbook, gap: Gap, other: Gap) -> Signs {
  sides = gap.bounds().map(bound => level_patterns(book, other, bound))
  Signs {
    corners: sides.sum(side => side.count(corner => corner == other.pattern)),
    cuts: sides.count(side => side[0] == side[1] and side[0] is some(own) and own != gap.pattern),
  }
}

// The patterns of the two cells in this cell's line that are level with the gap's bounds.
fn level_patterns(book: Workbook, gap: Gap, cell: Address) -> List<Int?> {
  direction = gap.stretch.direction()
  gap.bounds().map(bound => {
    book.pattern_at(cell.step(direction, bound.along(direction) - cell.along(direction)))
  })
}
