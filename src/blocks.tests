import ./helpers { area, cell, fill }
import ./listing

fn found(text: Str) -> Text {
  find(listing.parse(text)).map(block => block.area.a1()).join(" ")
}

expect found(fill("C2:C500", "=A#*$B$1")) == "C2:C500"
expect found("B2 =$A2*B$1\nC2 =$A2*C$1\nB3 =$A3*B$1\nC3 =$A3*C$1") == "B2:C3"
expect found("B3 =A3\nB1 =A1\nB2 =A2") == "B1:B3"

// The same text in two cells isn't a copy, unless its references are fixed.
expect found(fill("B1:B2", "=A1")) == "B1 B2"
expect found(fill("B1:B2", "=$A$1")) == "B1:B2"

test "a typed number stays out of the block that it interrupts, and doesn't split it" {
  [block] = find(listing.parse("B1 =A1\nB2 =A2\nB3 99\nB4 =A4")) else panic("expected one block")
  expect block.area == area("B1:B4")
  expect block.cells == [cell("B1"), cell("B2"), cell("B4")]
  expect block.odd_cells == [cell("B3")]
}

expect found("B1 =A1\nB2 =A2\nB3 =A3+1\nB4 =A4") == "B1:B4 B3"

test "double-spaced rows of adjacent copies are one block" {
  expect found([2, 4, 6].map(row => fill("B{row}:D{row}", "=$A#*2")).join("")) == "B2:D6"
}

test "a total over a run of sheets is copied like any other formula" {
  expect found(fill("C2:C4", "=SUM(Jan:Dec!B2)")) == "C2 C3 C4"
  expect found(fill("C2:C4", "=SUM(Jan:Dec!B#)")) == "C2:C4"
}
