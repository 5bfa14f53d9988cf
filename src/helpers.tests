// Shorthand for the tests of every module.
import ./grid { Address, Area }

// A cell of the first sheet, such as "B2".
pub fn cell(text: Str) -> Address { grid.parse_address(0, text) else panic("not an address") }

// A rectangle of the first sheet, such as "B2:C9" or "B2".
pub fn area(text: Str) -> Area {
  (first, last) = text.cut(':')
  Area.between(cell(first), cell(last else first))
}

// The lines that list each cell of an area. In `content`, # is the cell's row, ~ is the row above
// it and @ is its column.
pub fn fill(cells: Str, content: Str) -> Text {
  var lines = ""
  for at in area(cells).cells() {
    with_rows = content.replace("#", "{at.row}").replace("~", "{at.row - 1}")
    lines.add("{at.a1()} {with_rows.replace("@", grid.column_letters(at.column))}\n")
  }

  lines
}
