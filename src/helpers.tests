// Shorthand for the tests of every module.
import ./arrows { Arrow }
import ./blocks { Block }
import ./formula_map { FormulaMap }
import ./grid { Address, Area }
import ./listing
import ./odd_cells
import ./outline
import ./workbook { Workbook }

// A cell of the first sheet, such as "B2".
pub fn cell(text: Str) -> Address { grid.parse_address(0, text) else panic("not an address") }

// A rectangle of the first sheet, such as "B2:C9" or "B2".
pub fn area(text: Str) -> Area {
  (first, last) = text.cut(':')
  Area.between(cell(first), cell(last else first))
}

// The lines that list each cell of an area. In `content`, # is the cell's row, ~ is the row above
// it and @ is its column.
pub fn fill(cells: Str, content: Str) -> Text {
  var lines = ""
  for at in area(cells).cells() {
    with_rows = content.replace("#", "{at.row}").replace("~", "{at.row - 1}")
    lines.add("{at.a1()} {with_rows.replace("@", grid.column_letters(at.column))}\n")
  }

  lines
}

pub fn map_of(text: Str) -> FormulaMap { FormulaMap.of(listing.parse(text)) }

// The block that a cell is merged into, or else the one that it interrupts.
pub fn block_of(map: FormulaMap, at: Address) -> Int? {
  map.blocks.find_where(block => block.cells.has(at))
    else map.blocks.find_where(block => block.odd_cells.has(at))
}

// Spells each arrow between these blocks, as in "A2:A9 > B2:B9: row by row".
pub fn spelled_arrows(all: [Block], drawn: [Arrow]) -> List<Text> {
  places = all.map(block => match block.kind {
    :untraced(name) => copy name
    :empty => "empty {block.area.a1()}"
    :input | :formula(_) => block.area.a1()
  })

  drawn.map(arrow => "{places[arrow.source]} > {places[arrow.reader]}: {arrow.use.label}")
}

pub fn outlined(lines: [Text]) -> Text { outline.write(map_of(lines.join("\n"))) }

// The addresses of a listing's odd cells, in reading order.
pub fn odd(lines: [Text]) -> Text {
  cells = odd_cells.find(listing.parse(lines.join("\n"))).keys()
  cells.sorted_by(at => at.order(:across)).map(at => at.a1()).join(" ")
}

pub fn sheet_names(book: Workbook) -> List<Text> {
  book.names.sheets.all.map(sheet => copy sheet.name)
}
