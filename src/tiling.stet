// Cuts a set of cells into rectangles, which reach across spacers.
import ./grid { Address, Direction, Span }
import ./lattice { Lattice, Series }
import ./workbook { Workbook }

pub spec fn skips_only_empty_lines(book: Workbook, rectangle: Lattice) -> Bool {
  every cell: Address {
    if book.cells.has(cell) and cell.sheet == rectangle.sheet {
      rectangle.rows.span.has(cell.row) == rectangle.rows.has(cell.row)
        and rectangle.columns.span.has(cell.column) == rectangle.columns.has(cell.column)
    }
  }
}

// The rectangles don't overlap, and hold just these cells. If the cells are in reading order, any
// that form a rectangle by themselves are returned as one.
pub fn rectangles(book: Workbook, cells: [Address]) -> List<Lattice> {
  claim every rectangle in result { skips_only_empty_lines(book, rectangle) }
  claim every cell in cells { result.any(area => area.has(cell)) }
  claim every cell: Address { result.count(area => area.has(cell)) == Int(cells.has(cell)) }

  var free = Set.of(cells), found = List<Lattice>()
  for at, corner in cells {
    invariant every cell in cells[..at] { not free.has(cell) }
    invariant every cell: Address {
      found.count(area => area.has(cell)) + Int(free.has(cell)) == Int(cells.has(cell))
    }

    if not free.has(corner) { continue }
    rectangle = largest_from(book, corner, free)
    remove(edit free, rectangle)
    found.push(rectangle)
  }

  found
}

fn remove(edit free: Set<Address>, area: Lattice) {
  claim every cell: Address {
    free.has(cell) == ((old free).has(cell) and not area.has(cell))
  }

  cells = area.cells()
  for at, done in cells {
    invariant every cell: Address {
      free.has(cell) == ((old free).has(cell) and not cells[..at].has(cell))
    }

    _ = free.swap_remove(done)
  }
}

// A tie goes to the taller one, since formulas are most often copied down.
fn largest_from(book: Workbook, corner: Address, free: Set<Address>) -> Lattice {
  claim result.has(corner) and skips_only_empty_lines(book, result)
  claim every cell: Address {
    if result.has(cell) { cell == corner or free.has(cell) }
  }

  start = Lattice.of(corner.area())
  tall = grow(book, grow(book, start, :down, free), :across, free)
  wide = grow(book, grow(book, start, :across, free), :down, free)
  if wide.count() > tall.count() { wide } else { tall }
}

// Adds whole rows to a row, or whole columns to a column, for as long as their cells are free. If a
// spacer comes first, one has to come before each of them.
fn grow(book: Workbook, start: Lattice, direction: Direction, free: Set<Address>) -> Lattice {
  proved require start.series(direction).span.first == start.series(direction).span.last
  proved require skips_only_empty_lines(book, start)
  claim skips_only_empty_lines(book, result)
  claim result.series(direction.sideways()) == start.series(direction.sideways())
  claim every cell: Address {
    if start.has(cell) { result.has(cell) }
  }

  claim every cell: Address {
    if result.has(cell) { start.has(cell) or free.has(cell) }
  }

  first = start.area().first()
  is_spaced = book.is_spacer(first.step(direction, 1), direction)
  var grown = start, last = first
  loop {
    invariant grown == start.with_series(direction, grown.series(direction))
    invariant grown.series(direction).span
      == Span { first: first.along(direction), last: last.along(direction) }
    invariant grown.series(direction).is_spaced
      == (is_spaced and last.along(direction) > first.along(direction))
    invariant skips_only_empty_lines(book, grown)

    if is_spaced and not book.is_spacer(last.step(direction, 1), direction) { return grown }
    last = last.step(direction, if is_spaced { 2 } else { 1 })
    end = last.along(direction)
    strip = start.with_series(direction, Series { span: Span { first: end, last: end } })
    span = Span { first: first.along(direction), last: end }
    longer = start.with_series(direction, Series { span, is_spaced })
    if not strip.cells().all(cell => may_join(cell, longer, free)) { return grown }
    grown = longer
  }
}

// A double-spaced rectangle doesn't take the first of some adjacent cells away from the others.
fn may_join(cell: Address, rectangle: Lattice, free: Set<Address>) -> Bool {
  free.has(cell)
    and not (rectangle.rows.is_spaced and free.has(cell.step(:down, 1)))
    and not (rectangle.columns.is_spaced and free.has(cell.step(:across, 1)))
}
