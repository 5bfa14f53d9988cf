import ./blocks
import ./helpers { fill }
import ./listing

fn found(lines: [Text]) -> Text {
  all = blocks.find(listing.parse(lines.join("\n")))
  all.filter(block => block.kind is :input).map(block => block.area.a1()).join(" ")
}

test "a column is one input, despite gaps, a check total and a formula that picks one cell" {
  others = "E1 =SUM(A1:B9)\nE2 =A4"
  expect found([fill("A1:A9", "5"), "B2 1\nB7 1", fill("C1:C9", "=A#-B#"), others]) == "A1:A9 B2:B7"
}

test "rates that are read one at a time are separate, and an unused one is left out" {
  expect found([fill("A1:A3", "5%"), fill("C5:C9", "=$A$1*$A$2")]) == "A1 A2"
}

test "what only an overwritten copy would have read is no input by itself" {
  copies = "B1 =A1\nB2 5\nB3 =A3"
  expect found([copies, "A2 7"]) == ""
  expect found([copies, "A2 7\nA3 7"]) == "A2:A3"
}

test "a running balance's first entry is with the others" {
  expect found([fill("A1:A9", "5"), "B1 =A1", fill("B2:B9", "=B~+A#")]) == "A1:A9"
}

test "the sections of a form are separate, though their ranges meet" {
  expect found([fill("A1:A3", "5"), "A4 =SUM(A1:A3)", fill("A5:A7", "5"), "A8 =SUM(A4:A7)"])
    == "A1:A3 A5:A7"
}

expect found(["A1 Single\nB1 5\nA2 Joint\nB2 9", `D1 =VLOOKUP("Joint",A1:B2,2)`]) == "A1:B2"

expect found(["A1 Cost\nB1 Tax", fill("A2:A4", "5"), fill("B2:B4", "=A#"), "D2 =SUM(A:B)"])
  == "A2:A4"

test "a whole column of text is read in full, wherever the sheet's figures start" {
  expect found(["A1 CO\nA2 NM\nA3 UT", `D9 =COUNTIF(A:A,"CO")`]) == "A1:A3"
  expect found(["A1 State\nA2 NM\nB2 5\nA3 UT", `D9 =COUNTIF(A:A,"CO")`]) == "A2:A3"
}

test "double-spaced copies take just the cells that they read from a table that isn't spaced" {
  copies = [2, 4, 6].map(row => fill("B{row}", "=Old!A#")).join("")
  book = listing.parse(copies + "D2 =Old!A3\n[Old]\n" + fill("A2:A6", "5"))
  groups = blocks.find(book).filter(block => block.kind is :input)
  expect groups.map(block => block.cells.map(cell => cell.row)) == [[2, 4, 6], [3]]
}

test "a first entry joins double-spaced ones only if it's spaced as they are" {
  entries = [5, 7, 9].map(row => "A{row} 5\nB{row} =A{row}*2\n").join("")
  expect found([entries, "A3 5\nB3 =A3"]) == "A3:A9"
  expect found([entries, "A4 5\nB4 =A4"]) == "A4 A5:A9"
}

test "over whole columns, a lookup leaves out one row of text at most, and a count may leave more" {
  states = "A2 State\nA3 CO\nA4 NM\nB4 5\nA5 UT"
  expect found([states, `D9 =MATCH("CO",A:A,0)`]) == "A3:A5"
  expect found([states, `D9 =COUNTIF(A:A,"CO")`]) == "A4:A5"
  expect found([states, "B2 7", `D9 =MATCH("CO",A:A,0)`]) == "A2:A5"
}
