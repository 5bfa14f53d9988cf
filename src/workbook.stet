// The cells of a workbook. Formulas that are copies of each other share one numbered pattern.
import ./formula { Pattern }
import ./grid { Address, Area, Direction }
import ./scope { Scope }

// `formula` holds an index into the workbook's patterns. A date counts as a number.
pub type Content = number | text | formula(Int)

// `source` is the cell as the listing has it. A stand-in is a dash or a quoted number that lies
// between copies, and so counts as a number.
pub data Cell { content: Content, source: Text, is_stand_in: Bool = false }

pub data Workbook { names: Scope, patterns: List<Pattern>, cells: Map<Address, Cell> }

// None for an empty cell.
pub fn Workbook.content(self, address: Address) -> Content? { @cells.get(address)?.content }

// Empty for an empty cell.
pub fn Workbook.source(self, address: Address) -> Str {
  if @cells.get(address) is some(cell) { cell.source } else { "" }
}

// The number of the cell's pattern, if it holds a formula.
pub fn Workbook.pattern_at(self, address: Address) -> Int? {
  if @content(address) is some(:formula(pattern)) { pattern } else { none }
}

// Whether the cell holds a number or a formula.
pub fn Workbook.is_figure(self, address: Address) -> Bool {
  @content(address) is some(:number | :formula(_))
}

// A formula such as =1200+300 counts, since it's only a way to type 1500.
pub fn Workbook.is_typed_number(self, address: Address) -> Bool {
  match @content(address) {
    some(:number) => true
    some(:formula(pattern)) => @patterns[pattern].is_arithmetic()
    some(:text) | none => false
  }
}

// Whether the cell is a number such as 2026 at the top of a column of figures. Right under a
// heading it's more likely to be an amount, unless it's in a row of years.
pub fn Workbook.is_year_heading(self, address: Address) -> Bool {
  @could_be_year(address) and match @content(address.step(:down, -1)) {
    none => true
    some(:text) => address.neighbors(:across).any(beside => @could_be_year(beside))
    some(:number | :formula(_)) => false
  }
}

fn Workbook.could_be_year(self, address: Address) -> Bool {
  @cells.get(address) is some(cell)
    and not cell.is_stand_in
    and cell.source.to_int() is some(1900..=2100)
}

// Every cell that isn't empty, a line at a time.
pub fn Workbook.addresses(self, direction: Direction) -> List<Address> {
  claim every cell: Address { result.has(cell) == @cells.has(cell) }

  @cells.keys().sorted_by(address => address.order(direction))
}

// An area as people write it. The sheet is left out if there's only one.
pub fn Workbook.locate(self, area: Area) -> Text {
  if @names.sheet_names.size == 1 { area.a1() } else { @names.sheet_prefix(area.sheet) + area.a1() }
}
