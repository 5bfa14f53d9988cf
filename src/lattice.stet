// A rectangle of cells that may leave out every other row, or every other column.
import ./grid { Address, Area, Direction, Span }

// All the rows of a span, or every other one from its first to its last. The same goes for columns.
pub data Series { span: Span, is_spaced: Bool = false }
  where not is_spaced or (span.first < span.last and is_in_step(span.first, span.last))

pub data Lattice { sheet: Int, rows: Series, columns: Series }

fn is_in_step(a: Int, b: Int) -> Bool { a.floor_mod(2) == b.floor_mod(2) }

pub fn Series.step(self) -> Int {
  if @is_spaced { 2 } else { 1 }
}

pub fn Series.count(self) -> Int { (@span.count() - 1) / @step() + 1 }

pub fn Series.has(self, position: Int) -> Bool {
  @span.has(position) and (not @is_spaced or is_in_step(@span.first, position))
}

fn Series.first_shared(self, other: Series) -> Int? {
  claim if result is some(position) { @has(position) and other.has(position) }
  claim every position: Int {
    if @has(position) and other.has(position) { result is some(first) and first <= position }
  }

  start = max(@span.first, other.span.first)
  if @has(start) and other.has(start) { return start }
  if @has(start + 1) and other.has(start + 1) { start + 1 } else { none }
}

// How many are in both, given the first that is.
fn Series.shared_from(self, first: Int, other: Series) -> Int {
  (min(@span.last, other.span.last) - first) / max(@step(), other.step()) + 1
}

// The stretches that have nothing left out.
fn Series.spans(self) -> List<Span> {
  claim not result.is_empty()

  if not @is_spaced { return [@span] }
  List.filled_by(@count(), i => Span.between(@span.first + 2 * i, @span.first + 2 * i))
}

// All of the area's cells.
pub fn Lattice.of(area: Area) -> Lattice {
  Lattice {
    sheet: area.sheet,
    rows: Series { span: area.rows },
    columns: Series { span: area.columns },
  }
}

// From its first cell to its last.
pub fn Lattice.area(self) -> Area {
  Area { sheet: @sheet, rows: @rows.span, columns: @columns.span }
}

// The rows when going down, and the columns when going across.
pub fn Lattice.series(self, direction: Direction) -> Series {
  if direction is :down { @rows } else { @columns }
}

pub fn Lattice.with_series(self, direction: Direction, series: Series) -> Lattice {
  if direction is :down {
    Lattice { ..self, rows: series }
  } else {
    Lattice { ..self, columns: series }
  }
}

pub fn Lattice.count(self) -> Int { @rows.count() * @columns.count() }

pub fn Lattice.has(self, cell: Address) -> Bool {
  @sheet == cell.sheet and @rows.has(cell.row) and @columns.has(cell.column)
}

// In reading order.
pub fn Lattice.cells(self) -> List<Address> {
  claim every cell: Address { result.has(cell) == @has(cell) }

  var cells = @area().cells()
  cells.retain(cell => @has(cell))
  cells
}

// The top left one of the cells that are in both.
pub fn Lattice.first_shared(self, other: Lattice) -> Address? {
  claim if result is some(cell) { @has(cell) and other.has(cell) }
  claim every cell: Address {
    if @has(cell) and other.has(cell) { result is not none }
  }

  if @sheet != other.sheet { return none }
  Address {
    sheet: @sheet,
    row: try @rows.first_shared(other.rows),
    column: try @columns.first_shared(other.columns),
  }
}

// How many cells are in both.
pub fn Lattice.shared_count(self, other: Lattice) -> Int {
  first = @first_shared(other) else return 0
  @rows.shared_from(first.row, other.rows) * @columns.shared_from(first.column, other.columns)
}

// Its cells as rectangles that have nothing left out.
pub fn Lattice.solid_parts(self) -> List<Area> {
  claim not result.is_empty()

  @rows.spans()
    .flat_map(rows => @columns.spans().map(columns => Area { sheet: @sheet, rows, columns }))
}
