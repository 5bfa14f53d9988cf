// Groups typed cells by how the formulas read them. A column that's read row by row is one input,
// even if it has gaps, while three rates that are listed together but read one at a time are three.
import ./cell_index { CellIndex }
import ./grid { Address, Area, Direction, Span }
import ./lattice { Lattice, Series }
import ./workbook { Workbook }

// What one reference reads, from all the copies in the `reader` area. `whole` counts the copies
// that were overwritten, so that they don't split an input, and `parts` is what the others read.
pub data Reading { reader: Area, whole: Lattice, parts: List<Lattice>, is_lookup: Bool }

// Ranges whose cells make one input, and the area around them.
data Zone { area: Area, ranges: List<Lattice> }

fn Zone.of(range: Lattice) -> Zone { Zone { area: range.area(), ranges: [range] } }

fn Zone.add(edit self, range: Lattice) {
  @area = @area.hull(range.area())
  if @ranges.last() != range { @ranges.push(range) }
}

// Double-spaced copies may read every other cell of a table that isn't spaced.
fn Zone.cells(self, index: CellIndex) -> List<Address> {
  claim every cell in result { index.cells.has(cell) }

  is_solid = @ranges.all(range => not range.rows.is_spaced and not range.columns.is_spaced)
  index.cells_in(@area).filter(cell => is_solid or @ranges.any(range => range.has(cell)))
}

// Each of the `typed` cells that's read is in one group. A group is in reading order.
pub fn group(book: Workbook, typed: [Address], readings: [Reading]) -> List<List<Address>> {
  claim every cells in result {
    every cell in cells { typed.has(cell) }
  }

  index = CellIndex(typed, :down)
  read_in_full = Set.of(readings.flat_map(reading => copy reading.parts))
  var taken = Set<Address>(), groups = List<List<Address>>()
  for zone in zones(book, without_headings(book, readings)) {
    cells = zone.cells(index).filter(cell => not taken.has(cell))
    taken.extend(cells)
    is_all_read = zone.ranges.all(range => read_in_full.has(range))
    if not cells.is_empty() and (is_all_read or is_any_read(cells, readings)) {
      groups.push(cells.sorted_by(cell => cell.order(:across)))
    }
  }

  groups
}

fn is_any_read(cells: [Address], readings: [Reading]) -> Bool {
  bounds = Area.around(cells)
  readings.any(reading => {
    reading.whole.area().overlaps(bounds)
      and reading.parts.any(part => cells.any(cell => part.has(cell)))
  })
}

// A cell goes to the first zone that holds it. Columns come first, so that a check total over a
// whole table doesn't lump its columns together.
fn zones(book: Workbook, readings: [Reading]) -> List<Zone> {
  ranges = Set.of(readings.map(reading => reading.whole)).keys()
  tables = ranges
    .filter(range => range.area().is_grid())
    .sorted_by(range => book.lattice(range.area()).count())
  lines(book, readings, :down)
    + lines(book, readings, :across)
    + (tables + ranges.filter(range => range.count() == 1)).map(Zone.of)
}

// The parts of single lines that are read, joined where they mostly overlap.
fn lines(book: Workbook, readings: [Reading], direction: Direction) -> List<Zone> {
  // A running balance's first row has a formula of its own, but its entry belongs with the others.
  first_entries =
    Set.of(readings.filter(reading => reading.is_level(direction)).map(reading => reading.whole))

  parts = readings.map(reading => reading.whole).filter(part => part.area().is_line(direction))
  var joined = List<Zone>()
  for part in parts.sorted_by(range => range.area().first().order(direction)) {
    area = part.area()
    if edit joined.last() is some(line)
        and 2 * line.area.shared_count(area) > min(line.area.count(), area.count()) {
      line.add(part)
    } else {
      var line = Zone.of(part)
      if entry_before(book, part, direction) is some(entry) and first_entries.has(entry) {
        line.add(entry)
      }

      joined.push(line)
    }
  }

  joined
}

// The cell that would come first if the line began one entry sooner, and kept its spacing.
fn entry_before(book: Workbook, line: Lattice, direction: Direction) -> Lattice? {
  first = line.area().first()
  is_spaced = first.neighbors(direction).all(beside => book.is_spacer(beside, direction))
  if line.series(direction).is_spaced and not is_spaced { return none }
  Lattice.of(first.step(direction, if is_spaced { -2 } else { -1 }).area())
}

fn Reading.is_level(self, direction: Direction) -> Bool {
  @reader.first().along(direction) == @whole.area().first().along(direction)
}

fn Reading.has_whole_columns(self) -> Bool { @whole.rows.count() >= grid.last_row }

// B:B takes in the column's heading, which is no input. So start it at the first row where it has a
// figure, or has text with a figure beside it. A lookup finds text as well, so it only leaves out
// the first row that has anything.
fn without_headings(book: Workbook, readings: [Reading]) -> List<Reading> {
  if not readings.any(Reading.has_whole_columns) { return readings }

  filled_rows = first_rows(book, _ => true)
  figure_rows = first_rows(book, cell => {
    book.is_figure(cell) or book.neighbors(cell, :across).any(beside => book.is_figure(beside))
  })

  readings.map(reading => {
    if not reading.has_whole_columns() { return reading }
    Lattice { sheet, rows, columns } = reading.whole
    places = List.filled_by(columns.count(), i => (sheet, columns.span.first + i * columns.step()))
    var start = places.filter_map(place => figure_rows.get(place)).min() else 1
    if reading.is_lookup and places.filter_map(place => filled_rows.get(place)).min() is some(top) {
      start = min(start, top + 1)
    }

    span = Span.between(start, rows.span.last)
    Reading { ..reading, whole: Lattice { sheet, rows: Series { span }, columns } }
  })
}

// For each sheet and column, the first row that has a cell which counts.
fn first_rows(book: Workbook, counts: fn(Address) -> Bool) -> Map<(Int, Int), Int> {
  var found = Map<(Int, Int), Int>()
  for cell, _ in book.cells {
    if counts(cell) {
      edit first_row = found.get_or_insert((cell.sheet, cell.column), cell.row)
      first_row = min(first_row, cell.row)
    }
  }

  found
}
