import random { Rng }
import ../blocks
import ../grid { Area, Direction }
import ../helpers { area, fill, outlined }
import ../listing
import ../odd_cells

// A grid whose lines run in one direction, each a copy of one of the `formulas`. In those, * is the
// cell before it in its line, ^ is the one beside it in the previous line, and # is the line's
// input.
data Stripes { direction: Direction, pitch: Int, length: Int, formulas: List<Text> }

fn Stripes.cell(self, line: Int, place: Int) -> Address {
  Address { sheet: 0, row: 4, column: 4 }
    .step(@direction, @pitch * place)
    .step(@direction.sideways(), @pitch * line)
}

fn Stripes.formula(self, line: Int, place: Int) -> Text {
  input = @cell(line, -1)
  column = grid.column_letters(input.column)
  @formulas[line]
    .replace("*", @cell(line, place - 1).a1())
    .replace("^", @cell(line - 1, place).a1())
    .replace("#", if @direction is :down { "{column}${input.row}" } else { "${column}{input.row}" })
}

fn Stripes.book(self, changes: Map<Address, Text>) -> Workbook {
  var text = ""
  for line in 0..@formulas.size {
    text.add("{@cell(line, -1).a1()} 5\n")
    for place in 0..@length {
      at = @cell(line, place)
      text.add("{at.a1()} {changes.get(at) else @formula(line, place)}\n")
    }
  }

  listing.parse(text)
}

// Each odd cell, with the formula that it's said to replace.
fn replaced(book: Workbook) -> List<Text> {
  odd_cells.find(book)
    .map(
      (cell, pattern) => "{cell.a1()} {book.patterns[pattern].formula_at(cell, book.names.sheets)}"
    )
    .sorted()
}

// The areas of the blocks of copies, other than those of these cells' own formulas.
fn areas_apart_from(book: Workbook, changes: Map<Address, Text>) -> List<Area> {
  blocks.find(book)
    .filter(block => block.kind is :formula(_) and not changes.has(block.cells[0]))
    .map(block => block.area)
}

// A grid of one formula with a line of another through it, and perhaps more such lines. Returns the
// number of one of them too.
fn Stripes.random(edit rng: Rng, direction: Direction, pitch: Int) -> (Stripes, Int) {
  choices: List<Text> = ["=#+1", "=^/10", "=*/2", "=MIN(#,500)"]
  [usual, own] = rng.sample(choices, 2) else panic("two were drawn")
  count = 3 + rng.below(5)
  line = 1 + rng.below(count - 2)
  formulas = List.filled_by(count, at => {
    if at == line or (0 < at < count - 1 and rng.below(4) == 0) { copy own } else { copy usual }
  })

  // What's read from between copies that don't read each other may be an input.
  length = (if own == "=*/2" { 6 } else { 3 }) + rng.below(6)
  (Stripes { direction, pitch, length, formulas }, line)
}

test "a line that runs through a grid keeps the cells that are changed inside it" (seed: u64) {
  var rng = random.new(seed), changes = Map<Address, Text>()
  (board, line) = Stripes.random(edit rng, each(Direction.all), each(1, 2))
  places = Set.of(List.filled_by(1 + Int(board.length > 5), _ => 1 + rng.below(board.length - 2)))
  for place in places {
    choices: List<Text> = ["999", "-", "=900+99", board.formula(line, place) + "+7"]
    changes[board.cell(line, place)] = choices[rng.below(choices.size)]
  }

  book = board.book(changes)
  expect replaced(book)
    == places.map(place => "{board.cell(line, place).a1()} {board.formula(line, place)}").sorted()
  expect areas_apart_from(book, changes) == areas_apart_from(board.book(Map()), Map())
}

// Rows 2 to 6 copy one formula from B to F, other than these cells.
fn replaced_in_grid(others: [(Str, Str)]) -> List<Text> {
  replaced(
    listing.parse(
      area("B2:F6")
        .cells()
        .map(at => {
          other = others.find_last_where(((cells, _)) => area(cells).has(at))
          fill(at.a1(), if other is some(index) { others[index].1 } else { "=$A#*@$1" })
        })
        .join("")
    )
  )
}

test "a line that runs through a grid keeps a long paste, and an edit that reads the line" {
  row = ("B4:F4", "=-@$1")
  expect replaced_in_grid([row, ("C4:E4", "9")]) == ["C4 =-C$1", "D4 =-D$1", "E4 =-E$1"]
  expect replaced_in_grid([row, ("C4", "=B4+D4")]) == ["C4 =-C$1"]
  expect replaced_in_grid([row, ("D3:D5", "9")]) == ["D3 =$A3*D$1", "D4 =-D$1", "D5 =$A5*D$1"]
}

test "where a crossing isn't settled, a cell goes to its column, or the line that it's inside" {
  row = ("B4:F4", "=-@$1")
  expect replaced_in_grid([row, ("D2:D6", "=-$A#"), ("D4", "9")]) == ["D4 =-$A4"]
  expect replaced_in_grid([row, ("F4", "9")]) == ["F4 =$A4*F$1"]
  expect replaced_in_grid([row, ("D4", "=$A#*@$1")]) == []
}

test "two like edits aren't a line, if a copy or a column of inputs is between them" {
  edits = [("C4", "=-@$1"), ("E4", "=-@$1")]
  expect replaced_in_grid(edits) == ["C4 =$A4*C$1", "E4 =$A4*E$1"]
  expect replaced_in_grid(edits + [("D2:D6", "9")]).has(each("C4 =$A4*C$1", "E4 =$A4*E$1"))
}

test "two like edits in a line that runs through a grid aren't a line of their own" {
  row = fill("B3", "=@2") + fill("D3", "=@2") + fill("F3:G3", "=@2") + "C3 =-C2\nE3 =-E2\n"
  book = listing.parse(fill("B2:G2", "=$A#") + row + fill("B4:G4", "=$A#"))
  expect replaced(book) == ["C3 =C2", "E3 =E2"]
}

test "a copy in the next line isn't odd for being beside one that's left alone" {
  rows = ["B2:E3", "B6:E7"].map(cells => fill(cells, "=$A#")).join("") + fill("B5:E5", "=@$1")
  expect replaced(listing.parse(rows + "B4 =B$1\nC4 9\nD4 =D$1\nE4 =E$1")) == ["C4 =C$1"]
}

test "a line of subtotals keeps a typed cell, though each line that it crosses has its own formula" {
  direction = each(Direction.all)
  board = Stripes {
    direction,
    pitch: each(1, 2),
    length: 7,
    formulas: ["=#+1", "=^/2", "=^/3", "=^/4"],
  }

  var changes = Map<Address, Text>()
  for line in 0..4 {
    changes[board.cell(line, 3)] = "=SUM({board.cell(line, 0).a1()}:{board.cell(line, 2).a1()})"
  }

  typed = board.cell(each(1, 2), 3)
  subtotal = replace(edit changes.get_or_insert(typed, ""), "999")
  expect replaced(board.book(changes)) == ["{typed.a1()} {subtotal}"]
}

test "a number typed where two lines cross is called out with its column's formula" {
  sheet = """
    A1 5
    A2 6
    D2 =$A$1
    D3 =$A$1
    B4 =$A$2
    C4 =$A$2
    D4 9
    E4 =$A$2
    F4 =$A$2
    D5 =$A$1
    D6 =$A$1
    """
  expect outlined([sheet]) == """
    8 references in 8 formulas: 5 blocks, 1 odd cell, 0 circular references

    A1: input, 1 typed value
      5

    A2: input, 1 typed value
      6

    D2:D6: final figure, 4 copies
      =$A$1
      one cell: A1
      ! D4 is typed: 9, instead of =$A$1

    B4:C4: final figure, 2 copies
      =$A$2
      one cell: A2

    E4:F4: final figure, 2 copies
      =$A$2
      one cell: A2

    """
}

test "a number typed in a row that runs through a grid is called out with that row's formula" {
  sheet: List<Text> = [
    "B1 200\nC1 300\nD1 400\nE1 500\nF1 600\nG1 700",
    fill("A2:A4", "#"),
    fill("B2:G2", "=@$1*$A#"),
    fill("B3:C3", "=@2*0.1") + "D3 999\n" + fill("E3:G3", "=@2*0.1"),
    fill("B4:G4", "=@$1*$A#"),
  ]
  expect outlined(sheet) == """
    29 references in 17 formulas: 6 blocks, 1 odd cell, 0 circular references

    B1:G1: input, 6 typed values
      200 … 700

    A2: input, 1 typed value
      2

    B2:G2: calculation, 6 copies
      =B$1*$A2
      column by column: B1:G1
      one cell: A2

    B3:G3: final figure, 5 copies
      =B2*0.1
      column by column: B2:G2
      ! D3 is typed: 999, instead of =D2*0.1

    A4: input, 1 typed value
      4

    B4:G4: final figure, 6 copies
      =B$1*$A4
      column by column: B1:G1
      one cell: A4

    """
}
