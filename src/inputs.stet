// Groups typed cells by how the formulas read them. A column that's read row by row is one input,
// even if it has gaps, while three rates that are listed together but read one at a time are three.
import ./cell_index { CellIndex }
import ./grid { Address, Area, Direction, Span }
import ./workbook { Workbook }

// What one reference reads, from all the copies in the `reader` area. `area` counts the copies that
// were overwritten, so that they don't split an input, and `parts` is what the others read.
pub data Reading { reader: Area, area: Area, parts: List<Area> }

// Each of the `typed` cells that's read is in one group. A group is in reading order.
pub fn group(book: Workbook, typed: [Address], readings: [Reading]) -> List<List<Address>> {
  claim every cells in result {
    every cell in cells { typed.has(cell) }
  }

  index = CellIndex(typed, :down)
  read_in_full = Set.of(readings.flat_map(reading => copy reading.parts))
  var taken = Set<Address>(), groups = List<List<Address>>()
  for zone in zones(without_headings(book, readings)) {
    cells = index.cells_in(zone).filter(cell => not taken.has(cell))
    taken.extend(cells)
    if not cells.is_empty() and (read_in_full.has(zone) or is_any_read(cells, readings)) {
      groups.push(cells.sorted_by(cell => cell.order(:across)))
    }
  }

  groups
}

fn is_any_read(cells: [Address], readings: [Reading]) -> Bool {
  bounds = Area.around(cells)
  readings.any(reading => {
    reading.area.overlaps(bounds) and reading.parts.any(part => cells.any(cell => part.has(cell)))
  })
}

// A cell goes to the first zone that holds it. Columns come first, so that a check total over a
// whole table doesn't lump its columns together.
fn zones(readings: [Reading]) -> List<Area> {
  areas = Set.of(readings.map(reading => reading.area)).keys()
  tables = areas.filter(area => area.is_grid()).sorted_by(area => area.count())
  lines(readings, :down)
    + lines(readings, :across)
    + tables
    + areas.filter(area => area.count() == 1)
}

// The parts of single lines that are read, joined where they mostly overlap.
fn lines(readings: [Reading], direction: Direction) -> List<Area> {
  // A running balance's first row has a formula of its own, but its entry belongs with the others.
  first_entries =
    Set.of(readings.filter(reading => reading.is_level(direction)).map(reading => reading.area))

  parts = readings.map(reading => reading.area).filter(area => area.is_line(direction))
  var joined = List<Area>()
  for part in parts.sorted_by(area => area.first().order(direction)) {
    if edit joined.last() is some(line)
        and 2 * line.shared_count(part) > min(line.count(), part.count()) {
      line = line.hull(part)
    } else {
      before = part.first().step(direction, -1).area()
      joined.push(if first_entries.has(before) { part.hull(before) } else { part })
    }
  }

  joined
}

fn Reading.is_level(self, direction: Direction) -> Bool {
  @reader.first().along(direction) == @area.first().along(direction)
}

// B:B takes in the column's heading, which is no input. So start it at the first row where it has a
// figure, or has text with a figure beside it.
fn without_headings(book: Workbook, readings: [Reading]) -> List<Reading> {
  var first_rows = Map<(Int, Int), Int>()
  for cell, _ in book.cells {
    if book.is_figure(cell) or cell.neighbors(:across).any(beside => book.is_figure(beside)) {
      edit first_row = first_rows.get_or_insert((cell.sheet, cell.column), cell.row)
      first_row = min(first_row, cell.row)
    }
  }

  readings.map(reading => {
    Area { sheet, rows, columns } = reading.area
    if rows.count() < grid.last_row { return reading }
    starts = List
      .filled_by(columns.count(), i => columns.first + i)
      .filter_map(column => first_rows.get((sheet, column)))
    Reading {
      ..reading,
      area: Area { sheet, rows: Span.between(starts.min() else 1, rows.last), columns },
    }
  })
}
