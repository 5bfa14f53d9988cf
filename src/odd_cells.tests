import random { Rng }
import ./blocks
import ./grid { Area, Span }
import ./helpers { area, fill, outlined }
import ./listing

fn odd(lines: [Text]) -> Text {
  cells = find(listing.parse(lines.join("\n"))).keys()
  cells.sorted_by(cell => cell.order(:across)).map(cell => cell.a1()).join(" ")
}

// A column of copies from C2 to C9, with something else in C5.
fn column_with(copied: Str, middle: Str) -> Text {
  odd([fill("B2:B9", "7"), fill("C2:C4", copied), "C5 {middle}", fill("C6:C9", copied)])
}

test "a typed number or an edited formula interrupts a column or a running balance" {
  expect column_with(each("=B#*2", "=C~+B#"), each("14", "=10+4", "=B5*2+1", "=C4+C4*B5")) == "C5"
}

expect column_with("=B#*2", each("−5", "¥500", "$\u{a0}5", "1 200,50")) == "C5"

test "a blank, a heading or a subtotal only divides a column" {
  expect column_with("=B#*2", each("", "Second half", "=SUM(C2:C4)", "=C3+C4", "=SUM(C6:C9)")) == ""
}

test "a long paste is found" {
  expect odd([fill("C1:C2", "=B#"), fill("C3:C7", "1"), "C8 =B8"]) == "C3 C4 C5 C6 C7"
}

test "a row is interrupted as a column is" {
  expect odd([fill("A2:B2", "=@1*2"), "C2 5", fill("D2:E2", "=@1*2")]) == "C2"
}

test "two copies are enough around one cell, but not around more" {
  expect odd(["B1 =A1", "B2 5", "B3 =A3"]) == "B2"
  expect odd(["B1 =A1", "B2 5", "B3 5", "B4 =A4"]) == ""
}

test "the inputs between a form's matching lines aren't odd" {
  expect odd(["B1 5", "B2 5", "B3 =B1+B2", "B4 5", "B5 =B3+B4", "B6 5", "B7 =B5+B6"]) == ""
}

test "a column of inputs between two linked columns isn't odd" {
  expect odd([fill("A1:A5", "=Old!A#"), fill("B1:B5", "3"), fill("C1:C5", "=Old!C#")]) == ""
}

test "formulas that take turns aren't odd" {
  expect odd(["B1 =A1", "B2 =-A2", "B3 =A3", "B4 =-A4", "B5 =A5", "B6 =-A6"]) == ""
}

test "a column's first or last copy may be the one that was changed" {
  changed = each("14", "=B#*3")
  inputs = fill("B2:B9", "7")
  expect odd([inputs, fill("C2", changed), fill("C3:C9", "=B#*2")]) == "C2"
  expect odd([inputs, fill("C2:C8", "=B#*2"), fill("C9", changed)]) == "C9"
}

test "a cell isn't odd if a copy there would refer off the sheet" {
  expect odd(["D3 5", "E3 =A$5+H5", "F3 =B$5+I5", "G5 1", "H5 1"]) == ""
  expect odd([fill("A1:A3", "1"), "B1 =A1+C1048575", "B2 =A2+C1048576", "B3 5"]) == ""
}

test "an opening balance isn't odd, but a typed closing balance is" {
  entries = "A2 5\nA3 5\nB4 2\nA5 5\nB6 1"
  expect odd([entries, each("C2 100", "C2 =A2-B2"), fill("C3:C5", "=C~+A#-B#"), "C6 99"]) == "C6"
}

test "the opening principal of a loan isn't odd" {
  expect odd(["B1 End", "A2 900", fill("A3:A6", "=B~"), fill("B2:B6", "=A#-100")]) == ""
}

test "a total below a column, or a year above it, isn't odd" {
  total = each("C6 56", "C6 =SUM(C2:C5)", "B6 28\nC6 =SUM(C2:C5)", "B6 =SUM(B2:B5)\nC6 56")
  expect odd(["B1 2025", "C1 2026", fill("B2:B5", "7"), fill("C2:C5", "=B#*2"), total]) == ""
}

test "the zeros under a staircase of copies aren't odd" {
  copies = ["B2:E2", "C3:E3", "D4:E4", "E5"].map(cells => fill(cells, "=$A#*@$1"))
  zero = each("0", "$0.00")
  zeros = ["B3", "B4:C4", "B5:D5"].map(cells => fill(cells, zero))
  expect odd([fill("A2:A5", "7"), fill("B1:E1", "3")] + copies + zeros) == ""
}

test "a number typed on the edge of a narrow grid of balances is found" {
  copies = [fill("B2:B9", "=A#*1.1"), fill("C3:C9", "=B#*1.1"), fill("D2:D9", "=C#*1.1")]
  expect odd([fill("A2:A9", "7"), "C2 5"] + copies) == "C2"
}

test "numbers typed between copies on one line of any grid are found" (seed: u64) {
  var rng = random.new(seed)
  direction = Direction.all[rng.below(2)]
  (length, width) = (3 + rng.below(5), 2 + rng.below(3))
  corner = Address { sheet: 0, row: 4, column: 4 }
  board =
    Area.between(corner, corner.step(direction, length - 1).step(direction.sideways(), width - 1))

  start = 1 + rng.below(length - 2)
  first = corner.step(direction, start).step(direction.sideways(), rng.below(width))
  typed = Area.between(first, first.step(direction, rng.below(length - 1 - start)))

  // Each copy reads cells near it, which may be in the grid.
  offsets = List.filled_by(1 + rng.below(2), _ => (rng.below(5) - 2, rng.below(5) - 2))
  value = each("0", "9")
  lines = board.cells().map(at => {
    terms = offsets.map(((down, across)) => at.step(:down, down).step(:across, across).a1())
    if typed.has(at) { "{at.a1()} {value}" } else { "{at.a1()} ={terms.join("+")}" }
  })

  expect odd(lines) == typed.cells().map(at => at.a1()).join(" ")
}

// A number as a spreadsheet might show it, in some country.
fn formatted(thousands: [Str], seed: u64) -> Text {
  var rng = random.new(seed)
  space = ["", " ", "\u{a0}", "\u{202f}"][rng.below(4)]
  separator = ["", ",", "'", "’", space][rng.below(5)]
  digits = thousands.join(separator) + ["", ".00"][rng.below(2)]
  unit = ["", "%", "$", "€", "£", "¥", "₹", "₩", "¢"][rng.below(9)]
  amount = if rng.below(2) == 0 { "{unit}{space}{digits}" } else { "{digits}{space}{unit}" }
  ["#", "-#", "−#", "+#", "(#)", "#-"][rng.below(6)].replace("#", amount)
}

test "a number is odd, or isn't, whatever its format" (seed: u64) {
  expect column_with("=B#*2", formatted(["12", "500"], seed)) == "C5"

  // In a grid's corner, only a number other than zero is.
  board: List<Text> = [fill("A2:A4", "7"), fill("B1:D1", "3"), fill("B2:D3", "=$A#*@$1")]
  last_row = fill("C4:D4", "=$A#*@$1")
  expect odd(board + [last_row, "B4 {formatted(["12", "500"], seed)}"]) == "B4"
  expect odd(board + [last_row, "B4 {formatted(["0"], seed)}"]) == ""
}

test "numbers typed over any one or two cells of a grid are found" {
  board = area("B2:E7").cells()
  for a in board {
    for b in board {
      lines = board.map(at => fill(at.a1(), if at == a or at == b { "9" } else { "=$A#*@$1" }))
      expect odd([fill("A2:A7", "7"), fill("B1:E1", "3")] + lines)
        == board.filter(at => at == a or at == b).map(at => at.a1()).join(" ")
    }
  }
}

test "a dash or a quoted number is odd between copies, but not past their ends" {
  written = each("-", `"45.00"`)
  expect column_with("=B#*2", written) == "C5"
  expect odd([fill("B2:B9", "7"), "C2 {written}", fill("C3:C8", "=B#*2"), "C9 {written}"]) == ""
}

expect column_with("=B#*2", each("--", "n/a", `"45 due"`)) == ""

test "a number or a dash is odd anywhere inside a double-spaced column" {
  (typed, written) = (each(4, 6, 8), each("14", "2000", "-", `"45.00"`))
  lines = [2, 4, 6, 8, 10].map(
    row => "B{row} 7\nC{row} {if row == typed { written } else { "=B{row}*2" }}"
  )
  expect odd(lines) == "C{typed}"
}

test "a number between two single-spaced tables isn't odd in either" {
  tables: List<Text> = [
    fill("B2:B4", "7"),
    fill("C2:C4", "=B#*2"),
    fill("B8:B9", "7"),
    fill("C8:C9", "=B#*2"),
  ]
  expect odd(tables + ["B6 7\nC6 14"]) == ""
}

test "an edit on a single-spaced grid's edge is odd, though it's copied beyond a spacer" {
  board: List<Text> = [fill("B2:D3", "=$A#"), "B4 =$A4\nC4 =-$A4\nD4 =$A4"]
  expect odd(board + ["C6 =-$A6\nC8 =-$A8"]) == "C4"
}

// A grid whose lines run in one direction, each a copy of one of the `formulas`. In those, * is the
// cell before it in its line, ^ is the one beside it in the previous line, and # is the line's
// input.
data Stripes { direction: Direction, pitch: Int, length: Int, formulas: List<Text> }

fn Stripes.cell(self, line: Int, place: Int) -> Address {
  Address { sheet: 0, row: 4, column: 4 }
    .step(@direction, @pitch * place)
    .step(@direction.sideways(), @pitch * line)
}

fn Stripes.formula(self, line: Int, place: Int) -> Text {
  input = @cell(line, -1)
  column = grid.column_letters(input.column)
  @formulas[line]
    .replace("*", @cell(line, place - 1).a1())
    .replace("^", @cell(line - 1, place).a1())
    .replace("#", if @direction is :down { "{column}${input.row}" } else { "${column}{input.row}" })
}

fn Stripes.book(self, changes: Map<Address, Text>) -> Workbook {
  var text = ""
  for line in 0..@formulas.size {
    text.add("{@cell(line, -1).a1()} 5\n")
    for place in 0..@length {
      at = @cell(line, place)
      text.add("{at.a1()} {changes.get(at) else @formula(line, place)}\n")
    }
  }

  listing.parse(text)
}

// Each odd cell, with the formula that it's said to replace.
fn replaced(book: Workbook) -> List<Text> {
  find(book)
    .map((cell, pattern) => "{cell.a1()} {book.patterns[pattern].formula_at(cell, book.names)}")
    .sorted()
}

// The areas of the blocks of copies, other than those of these cells' own formulas.
fn areas_apart_from(book: Workbook, changes: Map<Address, Text>) -> List<Area> {
  blocks.find(book)
    .filter(block => block.kind is :formula(_) and not changes.has(block.cells[0]))
    .map(block => block.area)
}

// A grid of one formula with a line of another through it, and perhaps more such lines. Returns the
// number of one of them too.
fn Stripes.random(edit rng: Rng, direction: Direction, pitch: Int) -> (Stripes, Int) {
  choices: List<Text> = ["=#+1", "=^/10", "=*/2", "=MIN(#,500)"]
  [usual, own] = rng.sample(choices, 2) else panic("two were drawn")
  count = 3 + rng.below(5)
  line = 1 + rng.below(count - 2)
  formulas = List.filled_by(count, at => {
    if at == line or (0 < at < count - 1 and rng.below(4) == 0) { copy own } else { copy usual }
  })

  // What's read from between copies that don't read each other may be an input.
  length = (if own == "=*/2" { 6 } else { 3 }) + rng.below(6)
  (Stripes { direction, pitch, length, formulas }, line)
}

test "a line that runs through a grid keeps the cells that are changed inside it" (seed: u64) {
  var rng = random.new(seed), changes = Map<Address, Text>()
  (board, line) = Stripes.random(edit rng, each(Direction.all), each(1, 2))
  places = Set.of(List.filled_by(1 + Int(board.length > 5), _ => 1 + rng.below(board.length - 2)))
  for place in places {
    choices: List<Text> = ["999", "-", "=900+99", board.formula(line, place) + "+7"]
    changes[board.cell(line, place)] = choices[rng.below(choices.size)]
  }

  book = board.book(changes)
  expect replaced(book)
    == places.map(place => "{board.cell(line, place).a1()} {board.formula(line, place)}").sorted()
  expect areas_apart_from(book, changes) == areas_apart_from(board.book(Map()), Map())
}

// Rows 2 to 6 copy one formula from B to F, other than these cells.
fn replaced_in_grid(others: [(Str, Str)]) -> List<Text> {
  replaced(
    listing.parse(
      area("B2:F6")
        .cells()
        .map(at => {
          other = others.find_last_where(((cells, _)) => area(cells).has(at))
          fill(at.a1(), if other is some(index) { others[index].1 } else { "=$A#*@$1" })
        })
        .join("")
    )
  )
}

test "such a line keeps a long paste, and an edit that reads the line" {
  row = ("B4:F4", "=-@$1")
  expect replaced_in_grid([row, ("C4:E4", "9")]) == ["C4 =-C$1", "D4 =-D$1", "E4 =-E$1"]
  expect replaced_in_grid([row, ("C4", "=B4+D4")]) == ["C4 =-C$1"]
  expect replaced_in_grid([row, ("D3:D5", "9")]) == ["D3 =$A3*D$1", "D4 =-D$1", "D5 =$A5*D$1"]
}

test "where that doesn't settle it, a cell belongs to its column, or the line that it's inside" {
  row = ("B4:F4", "=-@$1")
  expect replaced_in_grid([row, ("D2:D6", "=-$A#"), ("D4", "9")]) == ["D4 =-$A4"]
  expect replaced_in_grid([row, ("F4", "9")]) == ["F4 =$A4*F$1"]
  expect replaced_in_grid([row, ("D4", "=$A#*@$1")]) == []
}

test "two like edits aren't a line, if a copy or a column of inputs is between them" {
  edits = [("C4", "=-@$1"), ("E4", "=-@$1")]
  expect replaced_in_grid(edits) == ["C4 =$A4*C$1", "E4 =$A4*E$1"]
  expect replaced_in_grid(edits + [("D2:D6", "9")]).has(each("C4 =$A4*C$1", "E4 =$A4*E$1"))
}

test "nor are two like edits in a line that runs through a grid" {
  row = fill("B3", "=@2") + fill("D3", "=@2") + fill("F3:G3", "=@2") + "C3 =-C2\nE3 =-E2\n"
  book = listing.parse(fill("B2:G2", "=$A#") + row + fill("B4:G4", "=$A#"))
  expect replaced(book) == ["C3 =C2", "E3 =E2"]
}

test "a copy in the next line isn't odd for being beside one that's left alone" {
  rows = ["B2:E3", "B6:E7"].map(cells => fill(cells, "=$A#")).join("") + fill("B5:E5", "=@$1")
  expect replaced(listing.parse(rows + "B4 =B$1\nC4 9\nD4 =D$1\nE4 =E$1")) == ["C4 =C$1"]
}

// A line of four inputs and then ten copies. `ranges` are the places that a cell there reads.
data Schedule { direction: Direction, pitch: Int, ranges: List<(Reach, Reach)> }

// One end of a range: a fixed place in the line, or one that's some way back from the formula.
type Reach = fixed(Int) | back(Int)

fn Reach.random(edit rng: Rng) -> Reach {
  if rng.below(2) == 0 { :fixed(rng.below(4)) } else { :back(1 + rng.below(4)) }
}

fn Schedule.cell(self, place: Int) -> Address {
  Address { sheet: 0, row: 2, column: 2 }.step(@direction, @pitch * place)
}

fn Reach.place(self, home: Int) -> Int {
  match self {
    :fixed(place) => place
    :back(distance) => home - distance
  }
}

fn Schedule.written(self, end: Reach, home: Int) -> Text {
  at = @cell(end.place(home))
  if end is :fixed(_) { "${grid.column_letters(at.column)}${at.row}" } else { at.a1() }
}

fn Schedule.formula(self, home: Int) -> Text {
  "=MAX({@ranges.map(((a, b)) => "{@written(a, home)}:{@written(b, home)}").join(",")})"
}

fn Schedule.reads(self, home: Int, place: Int) -> Bool {
  @ranges.any(((a, b)) => Span.between(a.place(home), b.place(home)).has(place))
}

test "a formula is a subtotal just if it reads more of its line than a copy there would" (
  seed: u64,
) {
  var rng = random.new(seed)
  ranges = List.filled_by(1 + rng.below(3), _ => {
    first = Reach.random(edit rng)
    (first, if rng.below(2) == 0 { first } else { Reach.random(edit rng) })
  })

  // Each copy reads the one before it, or else just the inputs.
  carries = ranges.any(((a, b)) => a is :back(_) or b is :back(_))
  line = Schedule {
    direction: each(Direction.all),
    pitch: each(1, 2),
    ranges: ranges + if carries { [(Reach.back(1), Reach.back(1))] } else { [] },
  }

  // The other formula adds up some cells one at a time, or as a range.
  home = 7 + rng.below(4)
  last = 1 + rng.below(home - 1)
  first = max(last - 1 - rng.below(3), 0)
  places = List.filled_by(last - first + 1, i => first + i)
  edited = each(
    "={places.map(place => line.cell(place).a1()).join("+")}",
    "=SUM({line.cell(first).a1()}:{line.cell(last).a1()})",
  )

  lines = List.filled_by(14, place => {
    content: Text = if place < 4 {
      "5"
    } else if place == home {
      edited
    } else {
      line.formula(place)
    }

    "{line.cell(place).a1()} {content}"
  })

  is_edit = places.all(place => line.reads(home, place))
  expect odd(lines) == if is_edit { line.cell(home).a1() } else { "" }
}

test "two edits in a row are no subtotal, though each reads a cell of the line" {
  expect odd([fill("C2:C4", "=C~*2"), fill("C5:C6", "=C~*3"), fill("C7:C9", "=C~*2")]) == "C5 C6"
}

test "the last copy of a schedule may be edited, but a total below it is no edit" {
  sheet: List<Text> = [fill("A3:A9", "7"), "B2 0", fill("B3:B8", "=A#-SUM(B$2:B~)")]
  expect odd(sheet + ["B9 =A9-SUM(B$2:B8)+1"]) == "B9"
  expect odd(sheet + [each("B9 =SUM(B3:B8)", "B9 =SUBTOTAL(9,B2:B8)")]) == ""
}

test "a line of subtotals keeps a typed cell, though each line that it crosses has its own formula" {
  direction = each(Direction.all)
  board = Stripes {
    direction,
    pitch: each(1, 2),
    length: 7,
    formulas: ["=#+1", "=^/2", "=^/3", "=^/4"],
  }

  var changes = Map<Address, Text>()
  for line in 0..4 {
    changes[board.cell(line, 3)] = "=SUM({board.cell(line, 0).a1()}:{board.cell(line, 2).a1()})"
  }

  typed = board.cell(each(1, 2), 3)
  subtotal = replace(edit changes.get_or_insert(typed, ""), "999")
  expect replaced(board.book(changes)) == ["{typed.a1()} {subtotal}"]
}

test "a sum of only what a copy would read is called out between the copies" {
  sheet = """
    D1 9000
    B2 1800
    B3 =($D$1-SUM(B$2:B2))*0.2
    B4 =($D$1-SUM(B$2:B3))*0.2
    B5 =($D$1-SUM(B$2:B4))*0.2
    B6 =($D$1-SUM(B$2:B5))*0.2
    B7 =SUM(B3:B6)
    B8 =($D$1-SUM(B$2:B7))*0.2
    B9 =($D$1-SUM(B$2:B8))*0.2
    B10 =($D$1-SUM(B$2:B9))*0.2
    """
  expect outlined([sheet]) == """
    15 references in 8 formulas: 4 blocks, 1 odd cell, 0 circular references

    D1: input, 1 typed value
      9000

    B2: input, 1 typed value
      1800

    B3:B10: final figure, 7 copies
      =($D$1-SUM(B$2:B2))*0.2
      one cell: D1
      running balance: B2
      running balance: itself
      running balance: B7
      ! B7 has another formula, instead of =($D$1-SUM(B$2:B6))*0.2

    B7: breaks a pattern, 1 formula
      =SUM(B3:B6)
      total: B3:B10

    """
}

test "a subtotal divides a column, and each part has its own odd cells" {
  sheet = """
    A1 Sales
    B1 Tax
    A2 200
    B2 =A2*0.06
    A3 300
    B3 =A3*0.06
    A4 400
    B4 12
    A5 500
    B5 15
    A6 600
    B6 =A6*0.06
    A7 700
    B7 =A7*0.06
    B8 =SUM(B2:B7)
    A9 900
    B9 =A9*0.06
    A10 1000
    B10 =A10*0.06
    A11 1100
    B11 =20+4
    A12 1200
    B12 =A12*0.06
    A13 1300
    B13 =A13*0.06
    """
  expect outlined([sheet]) == """
    9 references in 10 formulas: 6 blocks, 3 odd cells, 0 circular references

    Sales (A2:A7): input, 6 typed values
      200 … 700

    Tax (B2:B7): calculation, 4 copies
      =A2*0.06
      row by row: Sales (A2:A7)
      ! B4:B5 are typed numbers, instead of =A4*0.06

    Tax (B8): final figure, 1 formula
      =SUM(B2:B7)
      total: Tax (B2:B7)

    Sales (A9:A13): input, 5 typed values
      900 … 1300

    Tax (B9:B13): final figure, 4 copies
      =A9*0.06
      row by row: Sales (A9:A13)
      ! B11 is typed: =20+4, instead of =A11*0.06

    Tax (B11): breaks a pattern, 1 formula
      =20+4

    """
}

test "a number typed where two lines cross is called out with its column's formula" {
  sheet = """
    A1 5
    A2 6
    D2 =$A$1
    D3 =$A$1
    B4 =$A$2
    C4 =$A$2
    D4 9
    E4 =$A$2
    F4 =$A$2
    D5 =$A$1
    D6 =$A$1
    """
  expect outlined([sheet]) == """
    8 references in 8 formulas: 5 blocks, 1 odd cell, 0 circular references

    A1: input, 1 typed value
      5

    A2: input, 1 typed value
      6

    D2:D6: final figure, 4 copies
      =$A$1
      one cell: A1
      ! D4 is typed: 9, instead of =$A$1

    B4:C4: final figure, 2 copies
      =$A$2
      one cell: A2

    E4:F4: final figure, 2 copies
      =$A$2
      one cell: A2

    """
}
