// Reads the text listing of a workbook. README.md describes the format.
import scan
import ./amounts
import ./formula
import ./formula/syntax
import ./formula/tokenizer
import ./grid { Address }
import ./notation
import ./odd_cells
import ./pattern { Pattern }
import ./scope { Scope }
import ./sheets { Sheets }
import ./workbook { Cell, Workbook }

pub data BadLine { line_number: Int, message: Text }

table Problem    | message: Str {
  not_utf8       | "the line isn't UTF-8"
  not_a_cell     | "expected a cell and its content, such as B2 =A2*2"
  bad_sheet      | "expected a sheet's name in square brackets"
  bad_name       | "expected a name and fixed cells, such as name Rate Rates!$B$2"
  repeated_cell  | "this cell is already listed"
  repeated_name  | "this name is already defined"
  bad_order      | "expected the sheets' names, such as sheets Jan Feb 'Sch C'"
  repeated_sheet | "this line names a sheet twice"
  repeated_order | "there's already a sheets line"
}

// Where cells go until a line names a sheet.
const default_sheet = "Sheet1"

type Reader {
  names: Scope = Scope.new(),
  patterns: List<Pattern> = [],
  cells: Map<Address, Cell> = Map(),
  pattern_numbers: Map<Pattern, Int> = Map(),
  sheet_name: Text = default_sheet,
  // The first sheet to be listed that isn't on a `sheets` line.
  left_out: Int? = none,
}
  // Two different patterns never get the same number.
  claim every pattern, number in @pattern_numbers { @patterns.get(number) == pattern }

// The order of sheets and the names are read in passes of their own, so that a formula may come
// before a line that it relies on.
type Pass = order | names | cells

pub fn parse(listing: [u8]) -> Workbook {
  var reader = Reader {}
  text = listing.strip_prefix("\u{feff}") else listing
  lines = text.split(if text.trim_end().has('\n') { '\n' } else { '\r' }).list()
  for pass in Pass.all {
    reader.sheet_name = default_sheet
    for index, line in lines {
      reader.read_line(line, pass) catch e {
        message = match e {
          Problem(problem) => problem.message
          syntax.Problem(problem) => problem.message
        }

        fail BadLine { line_number: index + 1, message }
      }
    }
  }

  if lines.find_where(is_sheets_line) is some(index) and reader.left_out is some(sheet) {
    name = reader.names.sheets.all[sheet].name
    fail BadLine { line_number: index + 1, message: "this line leaves out the sheet {name}" }
  }

  // A sheet may be listed after the formulas that read it, so this has to come last.
  patterns = reader.patterns.map(pattern => pattern.without_unknown_sheets(reader.names.sheets))
  var book = Workbook(reader.names, patterns, reader.cells)
  count_stand_ins(edit book)
  book
}

// A dash or a quoted number is a number between copies, and text anywhere else. To see which, each
// is first tried as a number.
fn count_stand_ins(edit book: Workbook) {
  var candidates = List<Address>()
  for address, cell in book.cells {
    if cell.content is :text and (cell.source.trim() == "-" or is_number(cell.source)) {
      candidates.push(address)
    }
  }

  for address in candidates { book.set_stand_in(address, true) }
  for address in odd_cells.not_between_copies(book, candidates) {
    book.set_stand_in(address, false)
  }
}

fn Reader.read_line(edit self, bytes: [u8], pass: Pass) {
  // The first pass reads just the `sheets` line, and the others skip it.
  if is_sheets_line(bytes) != (pass is :order) { return }

  line = bytes.trim().utf8() else fail Problem.not_utf8
  if line.is_empty() or line.starts_with("#") { return }
  if line.starts_with("[") { return @start_sheet(line) }

  (first_word, rest) = split_first_word(line)
  match (pass, first_word == "name") {
    (:order, _) => @order_sheets(rest)
    (:names, true) => @define_name(rest)
    (:cells, false) => @add_cell(line)
    else => {}
  }
}

fn is_sheets_line(line: [u8]) -> Bool {
  rest = line.trim_start().strip_prefix("sheets") else return false
  rest.is_empty() or rest[0].is_space()
}

fn split_first_word(text: Str) -> (Str, Str) {
  end = text.bytes.find_where(byte => byte.is_space() or byte == '=') else text.size
  (text[..end], text[end..].trim())
}

fn Reader.order_sheets(edit self, list: Str) {
  if @names.sheets.has_order() { fail Problem.repeated_order }

  var input = scan.new(list), tabs = List<Text>()
  while input.skip_to_token() is not none {
    name = notation.read_sheet_name(edit input) else fail Problem.bad_order
    if name.is_blank() or (input.peek_byte() is some(next) and not next.is_space()) {
      fail Problem.bad_order
    }

    tabs.push(name)
  }

  if tabs.is_empty() { fail Problem.bad_order }
  @names.sheets = Sheets.from_line(tabs) else fail Problem.repeated_sheet
}

fn Reader.start_sheet(edit self, line: Str) {
  name = line.trim_prefix("[").strip_suffix("]") else fail Problem.bad_sheet
  if name.is_blank() { fail Problem.bad_sheet }
  @sheet_name = name.trim()
  _ = @list_sheet(@sheet_name)
}

fn Reader.list_sheet(edit self, name: Str) -> Int {
  sheet = @names.sheets.add_listed(name)
  if @left_out is none and not @names.sheets.all[sheet].is_on_line { @left_out = sheet }
  sheet
}

// Returns the sheet that's named next, as in Rates!B2, or else the current one.
fn Reader.read_sheet(self, edit input: scan.Scanner) -> Text {
  notation.read_sheet_prefix(edit input) else @sheet_name
}

fn Reader.define_name(edit self, definition: Str) {
  (name, target) = split_first_word(definition)
  tight = tokenizer.close_up(target.trim_prefix("=").trim())
  var input = scan.new(tight), prefix = scan.new(tight)
  sheet_name = @read_sheet(edit prefix)
  home = Address {
    sheet: @names.sheets.add_mentioned(sheet_name, prefix.text_since(0)),
    row: 1,
    column: 1,
  }

  cells = notation.read_reference(edit input, edit @names.sheets, home) else fail Problem.bad_name
  if not input.is_at_end() or cells.rows.moves() or cells.columns.moves() { fail Problem.bad_name }
  if name.is_empty() or grid.parse_address(home.sheet, name) is not none { fail Problem.bad_name }
  if not @names.define(name, cells) { fail Problem.repeated_name }
}

fn Reader.add_cell(edit self, line: Str) {
  var input = scan.new(line)
  sheet = @list_sheet(@read_sheet(edit input))
  (place, source) = split_first_word(input.rest)
  address = grid.parse_address(sheet, place.trim_suffix(":")) else fail Problem.not_a_cell
  if @cells.has(address) { fail Problem.repeated_cell }
  if source.is_empty() { return }

  cell = @read_cell(address, source)
  @cells[address] = cell
}

fn Reader.read_cell(edit self, address: Address, source: Str) -> Cell {
  if expression_in(source) is some(expression) {
    pattern = formula.parse(expression, edit @names, address)
    return Cell { content: :formula(@number_pattern(pattern)), source }
  }

  if source.strip_prefix("\"") is some(rest) and rest.strip_suffix("\"") is some(quoted) {
    return Cell { content: :text, source: quoted }
  }

  Cell { content: if is_number(source) { :number } else { :text }, source }
}

// A spreadsheet shows an array formula in braces, as in {=SUM(A1:A9*2)}.
fn expression_in(source: Str) -> Str? {
  if source.strip_prefix("\{=") is some(rest) { return rest.strip_suffix("}") }
  source.strip_prefix("=")
}

fn Reader.number_pattern(edit self, take pattern: Pattern) -> Int {
  if @pattern_numbers.get(pattern) is some(number) { return number }
  @pattern_numbers[pattern] = @patterns.size
  @patterns.push(pattern)
  @patterns.size - 1
}

fn is_number(source: Str) -> Bool { amounts.is_amount(source) or is_date(source) }

fn is_date(source: Str) -> Bool {
  dashed = source.replace("/", "-")
  dashed.split('-').count() == 3
    and dashed.split('-').all(part => part.parse_digits(10) is not none)
}
