// Reads a place that a trace starts or ends at: a cell, a range or a defined name.
import ./formula
import ./grid { Address, Area }
import ./workbook { Workbook }

pub table Problem | message: Str {
  unreadable      | "expected a cell, a range or a defined name"
  no_sheet        | "an address needs its sheet, since the listing has several"
  nothing_listed  | "nothing is listed there"
}

// No sheet has this number.
const unknown_sheet = -1

// A place is written as a formula that's nothing but one reference, to one sheet.
pub fn parse(book: Workbook, text: Str) -> Area {
  claim if succeeds {
    any cell in book.cells.keys() { result.has(cell) }
  }

  var names = copy book.names
  home = Address { sheet: names.sheets.only_listed() else unknown_sheet, row: 1, column: 1 }
  pattern = formula.parse(text, edit names, home) catch _ { fail Problem.unreadable }
  [:operand(operand)] = pattern.tokens else fail Problem.unreadable
  if operand.run is not none { fail Problem.unreadable }
  area = operand.reference.at(home)
  if area.sheet == unknown_sheet and not book.cells.is_empty() { fail Problem.no_sheet }
  if not book.cells.keys().any(cell => area.has(cell)) { fail Problem.nothing_listed }
  area
}
