// The cells of a workbook. Formulas that are copies of each other share one numbered pattern.
import ./formula { Pattern }
import ./grid { Address, Area, Direction }
import ./scope { Scope }

// `formula` holds an index into the workbook's patterns. A date counts as a number.
pub type Content = number | text | formula(Int)

// `source` is the cell as the listing has it.
pub data Cell { content: Content, source: Text }

pub data Workbook { names: Scope, patterns: List<Pattern>, cells: Map<Address, Cell> }

// None for an empty cell.
pub fn Workbook.content(self, address: Address) -> Content? { @cells.get(address)?.content }

// Empty for an empty cell.
pub fn Workbook.source(self, address: Address) -> Str {
  if @cells.get(address) is some(cell) { cell.source } else { "" }
}

// The number of the cell's pattern, if it holds a formula.
pub fn Workbook.pattern_at(self, address: Address) -> Int? {
  if @content(address) is some(:formula(pattern)) { pattern } else { none }
}

// Every cell that isn't empty, a line at a time.
pub fn Workbook.addresses(self, direction: Direction) -> List<Address> {
  @cells.keys().sorted_by(address => address.order(direction))
}

// An area as people write it. The sheet is left out if there's only one.
pub fn Workbook.locate(self, area: Area) -> Text {
  if @names.sheet_names.size == 1 { area.a1() } else { @names.sheet_prefix(area.sheet) + area.a1() }
}
