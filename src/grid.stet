// Places on a worksheet: cells, rectangles of cells, and how they're written.

// The size of an Excel sheet. It decides whether a word such as TAX2026 is a cell or a name.
pub const last_row = 1_048_576
pub const last_column = 16_384

// Rows and columns count from 1, and `sheet` is an index into the workbook's sheets. An address may
// be off the sheet, as the one above A1 is. No cell is ever found there.
pub data Address { sheet: Int, row: Int, column: Int }

// The rows, or the columns, from `first` to `last` inclusive.
pub data Span { first: Int, last: Int } where first <= last

pub data Area { sheet: Int, rows: Span, columns: Span }

// A line is a column when going down, and a row when going across.
pub type Direction = down | across

pub fn Direction.sideways(self) -> Direction {
  if self is :down { :across } else { :down }
}

// Which line the cell is in.
pub fn Address.line(self, direction: Direction) -> Int {
  if direction is :down { @column } else { @row }
}

// How far along its line the cell is.
pub fn Address.along(self, direction: Direction) -> Int { @line(direction.sideways()) }

// Sorts cells a line at a time. Going across, that's reading order.
pub fn Address.order(self, direction: Direction) -> (Int, Int, Int) {
  (@sheet, @line(direction), @along(direction))
}

pub fn Address.step(self, direction: Direction, distance: Int) -> Address {
  match direction {
    :down => Address { ..self, row: @row + distance }
    :across => Address { ..self, column: @column + distance }
  }
}

// The cells just before and just after this one.
pub fn Address.neighbors(self, direction: Direction) -> [Address; 2] {
  [@step(direction, -1), @step(direction, 1)]
}

pub fn Address.area(self) -> Area { Area.between(self, self) }

pub fn Address.a1(self) -> Text { "{column_letters(@column)}{@row}" }

pub fn Span.between(a: Int, b: Int) -> Span { Span { first: min(a, b), last: max(a, b) } }

pub fn Span.count(self) -> Int { @last - @first + 1 }

pub fn Span.has(self, position: Int) -> Bool { @first <= position <= @last }

pub fn Span.overlaps(self, other: Span) -> Bool { @first <= other.last and other.first <= @last }

fn Span.shared_count(self, other: Span) -> Int {
  if @overlaps(other) { min(@last, other.last) - max(@first, other.first) + 1 } else { 0 }
}

// The smallest span that holds both.
pub fn Span.hull(self, other: Span) -> Span {
  Span { first: min(@first, other.first), last: max(@last, other.last) }
}

// The rectangle that has these two corners, on the sheet of the first.
pub fn Area.between(a: Address, b: Address) -> Area {
  Area {
    sheet: a.sheet,
    rows: Span.between(a.row, b.row),
    columns: Span.between(a.column, b.column),
  }
}

// The smallest rectangle that holds these cells of one sheet.
pub fn Area.around(cells: [Address]) -> Area {
  require not cells.is_empty()
  claim every cell in cells {
    if cell.sheet == cells[0].sheet { result.has(cell) }
  }

  var area = cells[0].area()
  for cell in cells { area = area.hull(cell.area()) }
  area
}

pub fn Area.first(self) -> Address {
  Address { sheet: @sheet, row: @rows.first, column: @columns.first }
}

pub fn Area.last(self) -> Address {
  Address { sheet: @sheet, row: @rows.last, column: @columns.last }
}

pub fn Area.length(self, direction: Direction) -> Int {
  if direction is :down { @rows.count() } else { @columns.count() }
}

pub fn Area.count(self) -> Int { @rows.count() * @columns.count() }

// Whether it's two or more cells of one line.
pub fn Area.is_line(self, direction: Direction) -> Bool {
  @length(direction) > 1 and @length(direction.sideways()) == 1
}

pub fn Area.is_grid(self) -> Bool { @rows.count() > 1 and @columns.count() > 1 }

pub fn Area.is_wide(self) -> Bool { @columns.count() > @rows.count() }

pub fn Area.has(self, cell: Address) -> Bool {
  @sheet == cell.sheet and @rows.has(cell.row) and @columns.has(cell.column)
}

pub fn Area.is_on_sheet(self) -> Bool {
  1 <= @rows.first
    and @rows.last <= last_row
    and 1 <= @columns.first
    and @columns.last <= last_column
}

pub fn Area.overlaps(self, other: Area) -> Bool {
  @sheet == other.sheet and @rows.overlaps(other.rows) and @columns.overlaps(other.columns)
}

// How many cells are in both.
pub fn Area.shared_count(self, other: Area) -> Int {
  if @sheet != other.sheet { return 0 }
  @rows.shared_count(other.rows) * @columns.shared_count(other.columns)
}

// The smallest rectangle that holds both, on this one's sheet.
pub fn Area.hull(self, other: Area) -> Area {
  Area { sheet: @sheet, rows: @rows.hull(other.rows), columns: @columns.hull(other.columns) }
}

// In reading order.
pub fn Area.cells(self) -> List<Address> {
  claim every cell: Address { result.has(cell) == @has(cell) }

  var cells = List<Address>()
  for row in @rows.first..=@rows.last {
    for column in @columns.first..=@columns.last {
      invariant every cell: Address {
        cells.has(cell)
          == (@has(cell) and (cell.row < row or (cell.row == row and cell.column < column)))
      }

      cells.push(Address { sheet: @sheet, row, column })
    }
  }

  cells
}

pub fn Area.a1(self) -> Text {
  if @count() == 1 { @first().a1() } else { "{@first().a1()}:{@last().a1()}" }
}

pub fn column_letters(column: Int) -> Text {
  if column < 1 { return "" }
  "{column_letters((column - 1) / 26)}{Char(u8((column - 1) % 26) + 'A')}"
}

// Takes letters in either case. Returns none unless they name one of a sheet's columns.
pub fn parse_column(letters: Str) -> Int? {
  var column = 0
  for letter in letters.bytes {
    if not letter.is_letter() { return none }
    column = column * 26 + Int(letter.lower_ascii() - 'a') + 1
    if column > last_column { return none }
  }

  if column == 0 { none } else { column }
}

// Returns none unless the digits name one of a sheet's rows.
pub fn parse_row(digits: Str) -> Int? {
  row = try digits.parse_digits(10)
  if 1 <= row <= last_row { Int(row) } else { none }
}

// Reads a plain address, such as B12.
pub fn parse_address(sheet: Int, text: Str) -> Address? {
  digits_at = try text.bytes.find_where(byte => byte.is_digit())
  Address {
    sheet,
    row: try parse_row(text[digits_at..]),
    column: try parse_column(text[..digits_at]),
  }
}
