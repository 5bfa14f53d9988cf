// The cells of a workbook. Formulas that are copies of each other share one numbered pattern.
import ./grid { Address, Area, Direction }
import ./lattice { Lattice, Series }
import ./pattern { Pattern }
import ./scope { Scope }
import ./spacing { RowOrColumn }

// `formula` holds an index into the workbook's patterns. A date counts as a number.
pub type Content = number | text | formula(Int)

// `source` is the cell as the listing has it. A stand-in is a dash or a quoted number that lies
// between copies, and so counts as a number.
pub data Cell { content: Content, source: Text, is_stand_in: Bool = false }

pub type Workbook {
  pub readonly names: Scope,
  pub readonly patterns: List<Pattern>,
  pub readonly cells: Map<Address, Cell>,
  spacers: Set<RowOrColumn>,
  has_several_sheets: Bool,
}
  // A spacer is empty across the whole sheet.
  claim every cell: Address, direction: Direction {
    if @cells.has(cell) { not @spacers.has(RowOrColumn.at(cell, direction)) }
  }

pub fn Workbook.new(
  take names: Scope,
  take patterns: List<Pattern>,
  take cells: Map<Address, Cell>,
) -> Workbook {
  spacers = spacing.spacers(cells.keys())
  has_several_sheets = names.sheets.has_several()
  Workbook { names, patterns, cells, spacers, has_several_sheets }
}

// Has a cell that was read as text count as a number, or as text again.
pub fn Workbook.set_stand_in(edit self, address: Address, is_stand_in: Bool) {
  edit cell = @cells.get(address) else panic("an empty cell stands in for nothing")
  cell.content = if is_stand_in { :number } else { :text }
  cell.is_stand_in = is_stand_in
}

// None for an empty cell.
pub fn Workbook.content(self, address: Address) -> Content? { @cells.get(address)?.content }

// Empty for an empty cell.
pub fn Workbook.source(self, address: Address) -> Str {
  if @cells.get(address) is some(cell) { cell.source } else { "" }
}

// The number of the cell's pattern, if it holds a formula.
pub fn Workbook.pattern_at(self, address: Address) -> Int? {
  if @content(address) is some(:formula(pattern)) { pattern } else { none }
}

// Whether the cell holds a number or a formula.
pub fn Workbook.is_figure(self, address: Address) -> Bool {
  @content(address) is some(:number | :formula(_))
}

// A formula such as =1200+300 counts, since it's only a way to type 1500.
pub fn Workbook.is_typed_number(self, address: Address) -> Bool {
  match @content(address) {
    some(:number) => true
    some(:formula(pattern)) => @patterns[pattern].is_arithmetic()
    some(:text) | none => false
  }
}

// Whether the cell's row is a spacer, when going down, or its column is, when going across.
pub fn Workbook.is_spacer(self, address: Address, direction: Direction) -> Bool {
  claim every cell: Address {
    if result
        and cell.sheet == address.sheet
        and cell.along(direction) == address.along(direction) {
      not @cells.has(cell)
    }
  }

  @spacers.has(RowOrColumn.at(address, direction))
}

// The area's cells, with every other line left out if it's double-spaced from its first cell on.
pub fn Workbook.lattice(self, area: Area) -> Lattice {
  Lattice {
    sheet: area.sheet,
    rows: Series { span: area.rows, is_spaced: @is_spaced(area, :down) },
    columns: Series { span: area.columns, is_spaced: @is_spaced(area, :across) },
  }
}

fn Workbook.is_spaced(self, area: Area, direction: Direction) -> Bool {
  length = area.length(direction)
  length > 1 and length % 2 == 1 and @is_spacer(area.first().step(direction, 1), direction)
}

// The cell on the other side of a spacer, where `side` is -1 or 1. Adjacent copies are a
// single-spaced block, which has no neighbor there.
pub fn Workbook.beyond_spacer(self, address: Address, direction: Direction, side: Int) -> Address? {
  if not @is_spacer(address.step(direction, side), direction) { return none }
  beyond = address.step(direction, 2 * side)
  if [address, beyond].any(cell => @has_adjacent_copy(cell, direction)) { none } else { beyond }
}

fn Workbook.has_adjacent_copy(self, address: Address, direction: Direction) -> Bool {
  pattern = @pattern_at(address) else return false
  address.neighbors(direction).any(beside => @pattern_at(beside) == pattern)
}

// The cell before or after this one, passing over a spacer.
pub fn Workbook.neighbor(self, address: Address, direction: Direction, side: Int) -> Address {
  @beyond_spacer(address, direction, side) else address.step(direction, side)
}

pub fn Workbook.neighbors(self, address: Address, direction: Direction) -> [Address; 2] {
  [@neighbor(address, direction, -1), @neighbor(address, direction, 1)]
}

// Whether the cell is a number such as 2026 at the top of a column of figures. Right under a
// heading it's more likely to be an amount, unless it's in a row of years. Over a single-spaced
// table, a spacer above it is just an empty row.
pub fn Workbook.is_year_heading(self, address: Address) -> Bool {
  if not @could_be_year(address) { return false }
  above = @beyond_spacer(address, :down, -1)
  if above is not none and @is_over_adjacent_rows(address) { return true }
  match @content(above else address.step(:down, -1)) {
    none => true
    some(:text) => @neighbors(address, :across).any(beside => @could_be_year(beside))
    some(:number | :formula(_)) => false
  }
}

// Whether the figures that come next in the column have two adjacent numbers, or copies.
fn Workbook.is_over_adjacent_rows(self, address: Address) -> Bool {
  var cell = address.step(:down, if @is_spacer(address.step(:down, 1), :down) { 2 } else { 1 })
  while @is_figure(cell) {
    below = cell.step(:down, 1)
    if @content(below) == @content(cell) { return true }
    cell = below
  }

  false
}

fn Workbook.could_be_year(self, address: Address) -> Bool {
  @cells.get(address) is some(cell)
    and not cell.is_stand_in
    and cell.source.to_int() is some(1900..=2100)
}

// Every cell that isn't empty, a line at a time.
pub fn Workbook.addresses(self, direction: Direction) -> List<Address> {
  claim every cell: Address { result.has(cell) == @cells.has(cell) }

  @cells.keys().sorted_by(address => address.order(direction))
}

// An area as people write it. The sheet is left out if there's only one.
pub fn Workbook.locate(self, area: Area) -> Text {
  if @has_several_sheets { @names.sheets.prefix(area.sheet) + area.a1() } else { area.a1() }
}
