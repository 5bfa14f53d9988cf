import ./helpers { area, cell, sheet_names }

const sample = """
  # Every kind of line
  [Sales]
  A1 Amount due
  A2: 1,200.50
  a3\t"2026"
  A4
  B2=A2*rate
  B3 = A3 * 'Tax rates'!$B$1

  'Tax rates'!B1 21%
  name Rate = 'Tax rates'!$B$1
  """

test "each kind of line is read" {
  book = parse(sample)
  expect sheet_names(book) == ["Sales", "Tax rates"]
  expect book.cells.size == 6
  expect book.cells.get(cell("A1")) == Cell { content: :text, source: "Amount due" }
  expect book.cells.get(cell("A2")) == Cell { content: :number, source: "1,200.50" }
  expect book.cells.get(cell("A3")) == Cell { content: :text, source: "2026" }
  expect book.pattern_at(cell("B2")) == 0 and book.pattern_at(cell("B3")) == 0
  expect book.content(Address { sheet: 1, row: 1, column: 2 }) == :number
  expect book.locate(area("B2:B3")) == "Sales!B2:B3"
}

expect parse("\u{feff}A1 5\r\nA2 6\r\n").source(cell("A1")) == "5"
expect parse("name Both Tax!$A$1 : tax!$A$2").names.lookup("both")?.at(cell("C3")) == area("A1:A2")
expect parse("").cells.is_empty()

test "numbers are told from text" {
  expect is_number(each("0", "-1.5", "($1,200.50)", "€9", "21 %", "1e3", "2026-04-15", "4/15/26"))
  expect not is_number(each("-", "n/a", "nan", "7a", "401(k)", "1099-MISC", "12-3456789", "Line 7"))
  expect not is_number(each("$ -", "'26", "'261", "2025 2026", "123 45 6789"))
}

test "a bad line is reported with its number" {
  (line, problem) = each(
    ("Total 5", Problem.not_a_cell),
    ("A2:A9 5", Problem.not_a_cell),
    ("a1 6", Problem.repeated_cell),
    ("[Sales", Problem.bad_sheet),
    ("name Limit B2", Problem.bad_name),
    ("name TAX26 $B$2", Problem.bad_name),
    ("name RATE $B$3", Problem.repeated_name),
  )
  expect parse("A1 5\nname Rate $A$1\n{line}") fails BadLine { line_number: 3, message }
    and message == problem.message
}

expect parse([0xff]) fails BadLine { line_number: 1, message: "the line isn't UTF-8" }
expect parse("\nA1 =(1") fails BadLine { line_number: 2, message: "the brackets don't match" }

expect parse("B1 \{=SUM(A1:A2*2)}").pattern_at(cell("B1")) == 0
expect parse("A1 5\rA2 =A1\r").pattern_at(cell("A2")) == 0
expect parse("[Jan ]\nA1 5\n[Total]\nA1 ='Jan '!A1").names.sheets.all.size == 2

test "the sheets line numbers the sheets, wherever it is" {
  var lines: List<Text> = ["name Rate Old!$A$1", "[Year]", "A1 =Other!A1", "'Bob''s K-1'!A1 5"]
  lines.insert(each(0..=4), "  sheets 2026\t'Bob''s K-1'  Année 'Year' ")
  book = parse(lines.join("\n"))
  expect sheet_names(book) == ["2026", "Bob's K-1", "Année", "Year", "Old", "Other"]
  expect book.cells.keys().map(at => at.sheet) == [3, 1]
}

test "a sheet keeps the listing's spelling" {
  expect sheet_names(parse("sheets jan FEB Mar\n[Jan]\nFeb!A1 =MAR!A1\n[JAN]"))
    == ["Jan", "Feb", "Mar"]
}

test "a bad sheets line is reported with its number" {
  (line, problem) = each(
    ("sheets", Problem.bad_order),
    ("sheets Jan ''", Problem.bad_order),
    ("sheets Jan ' '", Problem.bad_order),
    ("sheets Jan 'Feb", Problem.bad_order),
    ("sheets Jan, Feb", Problem.bad_order),
    ("sheets Jan K-1", Problem.bad_order),
    ("sheets Jan'Feb'", Problem.bad_order),
    ("sheets Jan:Mar", Problem.bad_order),
    ("sheets Jan Feb JAN", Problem.repeated_sheet),
    ("sheets Jan 'Jan '", Problem.repeated_sheet),
  )
  expect parse("[Jan]\n{line}\nA1 5") fails BadLine { line_number: 2, message }
    and message == problem.message
}

expect parse("sheets Jan\n[Jan]\nsheets Jan") fails BadLine {
  line_number: 3,
  message: "there's already a sheets line",
}

test "the sheets line has to name each sheet that the listing starts or has cells on" {
  (lines, name) = each(("[Feb]", "Feb"), ("Feb!A1 5", "Feb"), ("Feb!A1", "Feb"), ("A1 5", "Sheet1"))
  expect parse("#\nsheets Jan Mar\n{lines}") fails BadLine { line_number: 2, message }
    and message == "this line leaves out the sheet {name}"
  expect parse("{lines}\n#\nsheets Jan Mar") fails BadLine { line_number: 3, .. }
}

expect parse("sheets!A1 5\nA2 sheets Jan").cells.size == 2

expect parse(
  "sheets Jan Feb\nname Both {each("Jan:Feb", "'Jan:Feb'", "'Jan':'Feb'")}!$B$2"
) fails BadLine { line_number: 2, message } and message == Problem.bad_name.message

test "a sheets line that leaves out several sheets is refused for the first to be listed" {
  expect parse("sheets Jan\nname Rate Mar!$A$1\n[Feb]\n[Mar]") fails BadLine { message, .. }
    and message == "this line leaves out the sheet Feb"
}
