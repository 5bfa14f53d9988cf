import random
import ./grid { Area }
import ./helpers { area, fill, odd }

// A column of copies from C2 to C9, with something else in C5.
fn column_with(copied: Str, middle: Str) -> Text {
  odd([fill("B2:B9", "7"), fill("C2:C4", copied), "C5 {middle}", fill("C6:C9", copied)])
}

test "a typed number or an edited formula interrupts a column or a running balance" {
  expect column_with(each("=B#*2", "=C~+B#"), each("14", "=10+4", "=B5*2+1", "=C4+C4*B5")) == "C5"
}

expect column_with("=B#*2", each("−5", "¥500", "$\u{a0}5", "1 200,50")) == "C5"

test "a blank, a heading or a subtotal only divides a column" {
  expect column_with("=B#*2", each("", "Second half", "=SUM(C2:C4)", "=C3+C4", "=SUM(C6:C9)")) == ""
}

test "a long paste is found" {
  expect odd([fill("C1:C2", "=B#"), fill("C3:C7", "1"), "C8 =B8"]) == "C3 C4 C5 C6 C7"
}

test "a row is interrupted as a column is" {
  expect odd([fill("A2:B2", "=@1*2"), "C2 5", fill("D2:E2", "=@1*2")]) == "C2"
}

test "two copies are enough around one cell, but not around more" {
  expect odd(["B1 =A1", "B2 5", "B3 =A3"]) == "B2"
  expect odd(["B1 =A1", "B2 5", "B3 5", "B4 =A4"]) == ""
}

test "the inputs between a form's matching lines aren't odd" {
  expect odd(["B1 5", "B2 5", "B3 =B1+B2", "B4 5", "B5 =B3+B4", "B6 5", "B7 =B5+B6"]) == ""
}

test "a column of inputs between two linked columns isn't odd" {
  expect odd([fill("A1:A5", "=Old!A#"), fill("B1:B5", "3"), fill("C1:C5", "=Old!C#")]) == ""
}

test "formulas that take turns aren't odd" {
  expect odd(["B1 =A1", "B2 =-A2", "B3 =A3", "B4 =-A4", "B5 =A5", "B6 =-A6"]) == ""
}

test "numbers typed between copies on one line of any grid are found" (seed: u64) {
  var rng = random.new(seed)
  direction = Direction.all[rng.below(2)]
  (length, width) = (3 + rng.below(5), 2 + rng.below(3))
  corner = Address { sheet: 0, row: 4, column: 4 }
  board =
    Area.between(corner, corner.step(direction, length - 1).step(direction.sideways(), width - 1))

  start = 1 + rng.below(length - 2)
  first = corner.step(direction, start).step(direction.sideways(), rng.below(width))
  typed = Area.between(first, first.step(direction, rng.below(length - 1 - start)))

  // Each copy reads cells near it, which may be in the grid.
  offsets = List.filled_by(1 + rng.below(2), _ => (rng.below(5) - 2, rng.below(5) - 2))
  value = each("0", "9")
  lines = board.cells().map(at => {
    terms = offsets.map(((down, across)) => at.step(:down, down).step(:across, across).a1())
    if typed.has(at) { "{at.a1()} {value}" } else { "{at.a1()} ={terms.join("+")}" }
  })

  expect odd(lines) == typed.cells().map(at => at.a1()).join(" ")
}

// A number as a spreadsheet might show it, in some country.
fn formatted(thousands: [Str], seed: u64) -> Text {
  var rng = random.new(seed)
  space = ["", " ", "\u{a0}", "\u{202f}"][rng.below(4)]
  separator = ["", ",", "'", "’", space][rng.below(5)]
  digits = thousands.join(separator) + ["", ".00"][rng.below(2)]
  unit = ["", "%", "$", "€", "£", "¥", "₹", "₩", "¢"][rng.below(9)]
  amount = if rng.below(2) == 0 { "{unit}{space}{digits}" } else { "{digits}{space}{unit}" }
  ["#", "-#", "−#", "+#", "(#)", "#-"][rng.below(6)].replace("#", amount)
}

test "a number is odd, or isn't, whatever its format" (seed: u64) {
  expect column_with("=B#*2", formatted(["12", "500"], seed)) == "C5"

  // In a grid's corner, only a number other than zero is.
  board: List<Text> = [fill("A2:A4", "7"), fill("B1:D1", "3"), fill("B2:D3", "=$A#*@$1")]
  last_row = fill("C4:D4", "=$A#*@$1")
  expect odd(board + [last_row, "B4 {formatted(["12", "500"], seed)}"]) == "B4"
  expect odd(board + [last_row, "B4 {formatted(["0"], seed)}"]) == ""
}

test "numbers typed over any one or two cells of a grid are found" {
  board = area("B2:E7").cells()
  for a in board {
    for b in board {
      lines = board.map(at => fill(at.a1(), if at == a or at == b { "9" } else { "=$A#*@$1" }))
      expect odd([fill("A2:A7", "7"), fill("B1:E1", "3")] + lines)
        == board.filter(at => at == a or at == b).map(at => at.a1()).join(" ")
    }
  }
}

test "a dash or a quoted number is odd between copies, but not past their ends" {
  written = each("-", `"45.00"`)
  expect column_with("=B#*2", written) == "C5"
  expect odd([fill("B2:B9", "7"), "C2 {written}", fill("C3:C8", "=B#*2"), "C9 {written}"]) == ""
}

expect column_with("=B#*2", each("--", "n/a", `"45 due"`)) == ""

test "a number or a dash is odd anywhere inside a double-spaced column" {
  (typed, written) = (each(4, 6, 8), each("14", "2000", "-", `"45.00"`))
  lines = [2, 4, 6, 8, 10].map(
    row => "B{row} 7\nC{row} {if row == typed { written } else { "=B{row}*2" }}"
  )
  expect odd(lines) == "C{typed}"
}

test "a number between two single-spaced tables isn't odd in either" {
  tables: List<Text> = [
    fill("B2:B4", "7"),
    fill("C2:C4", "=B#*2"),
    fill("B8:B9", "7"),
    fill("C8:C9", "=B#*2"),
  ]
  expect odd(tables + ["B6 7\nC6 14"]) == ""
}

test "an edit on a single-spaced grid's edge is odd, though it's copied beyond a spacer" {
  board: List<Text> = [fill("B2:D3", "=$A#"), "B4 =$A4\nC4 =-$A4\nD4 =$A4"]
  expect odd(board + ["C6 =-$A6\nC8 =-$A8"]) == "C4"
}
