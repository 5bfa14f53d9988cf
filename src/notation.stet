// Reads references in A1 notation: B2, $B$2:B9, B:D, 3:3 and 'Form 4562'!B2.
import scan { Scanner }
import unicode
import ./grid { Address, Span }
import ./reference { Extent, Reference, Written }
import ./sheets { Sheets }

const letters = ascii_set_where(c => c is 'a'..='z' | 'A'..='Z')
pub const digits = ascii_set("0123456789")
const last_two_letter_column = 702

// One side of a range's colon. A whole column has no row, and a whole row has no column.
data Corner { column: Written?, row: Written? }

// Reads the reference that comes next in a formula at `home`. If none does, it consumes nothing.
// A sheet that it names is added to those that are known.
pub fn read_reference(edit input: Scanner, edit known: Sheets, home: Address) -> Reference? {
  var ahead = input
  sheet_name = read_sheet_prefix(edit ahead)
  if sheet_name is none and starts_run_of_sheets(input) { return none }

  prefix = ahead.text_since(input.offset())
  (first, last) = try read_corners(edit ahead, sheet_name)
  input = ahead
  sheet = if sheet_name is some(name) { known.add_mentioned(name, prefix) } else { home.sheet }
  reference_between(first, last, sheet, home)
}

fn reference_between(first: Corner, last: Corner, sheet: Int, home: Address) -> Reference {
  Reference {
    sheet,
    rows: extent_between(first.row, last.row, home.row, grid.last_row),
    columns: extent_between(first.column, last.column, home.column, grid.last_column),
  }
}

// Reads a run such as Jan:Mar!B2, as its sheets and its cells on the first of them. It consumes
// nothing unless one comes next, and both its ends are on the `sheets` line.
pub fn read_run(edit input: Scanner, known: Sheets, home: Address) -> (Span, Reference)? {
  if not known.has_order() { return none }

  var ahead = input
  written = try read_sheet_name(edit ahead)
  run = if ahead.eat(":") {
    try known.run_between(written, try read_sheet_name(edit ahead))
  } else {
    (one_end, other_end) = written.cut(':')  // One pair of quotes holds both, as in 'Jan:Sch C'.
    try known.run_between(one_end, try other_end)
  }

  if not ahead.eat("!") { return none }
  (first, last) = try read_corners(edit ahead, none)
  input = ahead
  (run, reference_between(first, last, run.first, home))
}

// Whether a cell or a range comes next, with no sheet before it.
pub fn starts_address(input: Scanner) -> Bool {
  var ahead = input
  read_corners(edit ahead, none) is not none
}

// A single cell is both corners.
fn read_corners(edit input: Scanner, sheet_name: Text?) -> (Corner, Corner)? {
  first = try read_corner(edit input)
  second = read_second_corner(edit input, first, sheet_name)
  if second is none and (first.row is none or first.column is none) { return none }
  (first, second else first)
}

fn extent_between(first: Written?, last: Written?, home: Int, sheet_end: Int) -> Extent {
  Extent.of(
    first else Written { position: 1, is_fixed: true },
    last else Written { position: sheet_end, is_fixed: true },
    home,
  )
}

// A sheet of another workbook, as in [2025.xlsx]Return!B2, has the workbook in its name. A run of
// sheets, as in 'Jan 26:Dec 26'!B2, isn't a sheet.
pub fn read_sheet_prefix(edit input: Scanner) -> Text? {
  var ahead = input
  name = try read_sheet_name(edit ahead)
  if name.is_empty() or not ahead.eat("!") { return none }
  if (name.cut_last(']').1 else name).has(':') { return none }

  input = ahead
  name
}

// Q1:Q4!B2 begins like the cell Q1, but means B2 on each of the sheets from Q1 to Q4.
pub fn starts_run_of_sheets(input: Scanner) -> Bool {
  var ahead = input
  not read_sheet_word(edit ahead).is_empty()
    and ahead.eat(":")
    and read_sheet_prefix(edit ahead) is not none
}

// Returns none if its quote isn't closed, and an empty name if there isn't one.
pub fn read_sheet_name(edit input: Scanner) -> Text? {
  if input.peek() == '\'' { read_quoted(edit input, "'") } else { read_sheet_word(edit input) }
}

fn read_sheet_word(edit input: Scanner) -> Text {
  start = input.offset()
  if input.eat("[") {
    _ = input.eat_until(']')
    _ = input.eat("]")
  }

  _ = input.eat_chars_while(is_word_char)
  input.text_since(start)
}

// Reads text between quotes, where a doubled quote stands for one. Returns none if it isn't closed.
pub fn read_quoted(edit input: Scanner, quote: Str) -> Text? {
  var pieces = List<Text>()
  while input.eat(quote) {
    pieces.push(input.eat_until_text(quote))
    if not input.eat(quote) { return none }
  }

  pieces.join(quote)
}

fn read_second_corner(edit input: Scanner, first: Corner, sheet_name: Text?) -> Corner? {
  var ahead = input
  if not ahead.eat(":") { return none }
  repeated = read_sheet_prefix(edit ahead)
  if repeated is some(name) and not (sheet_name is some(own) and sheets.is_same(name, own)) {
    return none
  }

  corner = try read_corner(edit ahead)
  if (corner.row is none) != (first.row is none) { return none }
  if (corner.column is none) != (first.column is none) { return none }

  input = ahead
  corner
}

fn read_corner(edit input: Scanner) -> Corner? {
  column = read_coordinate(edit input, letters, grid.parse_column)
  row = read_coordinate(edit input, digits, grid.parse_row)
  if column is none and row is none { return none }

  // Q1_total is a name, Q4! is a sheet and T1[ is a table. LOG10( is a function, but A1( isn't.
  if input.peek() is some(next) and (is_word_char(next) or next is '!' | '[') { return none }
  if input.peek() == '(' and column is some(word) and word.position > last_two_letter_column {
    return none
  }

  Corner { column, row }
}

fn read_coordinate(edit input: Scanner, symbols: AsciiSet, parse: fn(Str) -> Int?) -> Written? {
  var ahead = input
  is_fixed = ahead.eat("$")
  position = try parse(ahead.eat_while(symbols))
  input = ahead
  Written { position, is_fixed }
}

pub fn is_word_char(c: Char) -> Bool {
  c is 'a'..='z' | 'A'..='Z' | '0'..='9' | '_' | '.' | '\\'
    or (Int(c) > 127 and unicode.is_letter(c))
}
