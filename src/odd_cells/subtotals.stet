// Tells a formula that sums up its own line from an edited copy.
import ../grid { Address, Area }
import ../lattice { Lattice }
import ../workbook { Workbook }
import ./stretches { Segment, Stretch }

// Whether the segment reads two cells of the stretch, and some that a copy of `pattern` in its
// place wouldn't.
pub fn is_subtotal(book: Workbook, stretch: Stretch, segment: Segment, pattern: Int) -> Bool {
  :formula(own) = segment.content else return false
  if segment.cells_read(book, stretch.area()) < 2 { return false }

  book.lattice(segment.area).cells().any(cell => {
    (read, usual) = (parts_read(book, stretch, own, cell), parts_read(book, stretch, pattern, cell))

    // The first cell that only the segment reads starts one of its parts, or follows one of the
    // copy's.
    starts = read.map(part => part.first()) + usual.map(part => stretch.stride.step(part.last(), 1))
    starts.any(
      start => read.any(part => part.has(start)) and not usual.any(part => part.has(start))
    )
  })
}

// Whether the cell only sums up a range of its line, as the total at the foot of a column does.
pub fn is_plain_total(book: Workbook, stretch: Stretch, cell: Address) -> Bool {
  pattern = book.pattern_at(cell) else return false
  direction = stretch.direction()
  ranges = book.patterns[pattern].references().map(reference => reference.at(cell))
  ranges.all(range => range.hull(cell.area()).is_line(direction) and range.sheet == cell.sheet)
    and parts_read(book, stretch, pattern, cell).any(part => part.count() > 1)
}

// What each reference reads of the stretch, if a formula at `home` has this pattern.
fn parts_read(book: Workbook, stretch: Stretch, pattern: Int, home: Address) -> List<Area> {
  line = book.lattice(stretch.area())
  book.patterns[pattern].references().filter_map(reference => {
    range = Lattice.of(reference.at(home))
    first = try line.first_shared(range)
    Area.between(first, stretch.stride.step(first, line.shared_count(range) - 1))
  })
}
