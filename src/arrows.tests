import ./helpers { fill, map_of, spelled_arrows }

fn drawn(lines: [Text]) -> List<Text> {
  map = map_of(lines.join("\n"))
  spelled_arrows(map.blocks, map.arrows)
}

test "row-by-row use, a fixed rate and a total each have their own label" {
  expect drawn(["D1 5%", fill("A2:A9", "1"), fill("B2:B9", "=A#*$D$1+A#"), "B10 =SUM(B2:B9)"])
    == ["A2:A9 > B2:B9: row by row", "D1 > B2:B9: one cell", "B2:B9 > B10: total"]
}

test "a sum of each row is a total, and a formula that's copied across goes column by column" {
  expect drawn([fill("A1:C2", "1"), fill("E1:E2", "=SUM(A#:C#)")]) == ["A1:C2 > E1:E2: total"]
  expect drawn([fill("A1:C1", "1"), fill("A2:C2", "=@$1*2")]) == ["A1:C1 > A2:C2: column by column"]
}

test "a running balance is a loop, or a range that stretches" {
  expect drawn([fill("A2:A9", "1"), fill("B2:B9", "=B~+A#")])
    == ["B2:B9 > B2:B9: running balance", "A2:A9 > B2:B9: row by row"]
  expect drawn([fill("A2:A9", "1"), fill("B2:B9", "=SUM(A$2:A#)")])
    == ["A2:A9 > B2:B9: running balance"]
}

test "a balance may run through two blocks" {
  expect drawn(["A1 900", fill("A2:A9", "=B~"), fill("B1:B9", "=A#-100")])
    == ["A1 > B1:B9: row by row", "A2:A9 > B1:B9: row by row", "B1:B9 > A2:A9: running balance"]
}

test "a change since the previous row isn't a running balance" {
  expect drawn([fill("A1:A9", "1"), fill("B2:B9", "=A#-A~")]) == ["A1:A9 > B2:B9: row by row"]
}

test "a lookup table isn't a total" {
  expect drawn([fill("A1:A5", "1"), fill("B1:B5", "=VLOOKUP(A#,$E$1:$F$3,2)"), fill("E1:F3", "1")])
    == ["A1:A5 > B1:B5: row by row", "E1:F3 > B1:B5: lookup"]
}

test "empty cells and references that can't be followed have arrows too" {
  expect drawn(["A1 =Z9+Rate*#REF!"])
    == ["empty Z9 > A1: one cell", "RATE > A1: unknown cells", "#REF! > A1: unknown cells"]
}

test "a running balance that's only fed by a circle isn't circular itself" {
  expect drawn(["A1 =B1", "B1 =A1*2", fill("B2:B5", "=B~+1")]) == [
    "B1 > A1: circular",
    "A1 > B1: circular",
    "B1 > B2:B5: running balance",
    "B2:B5 > B2:B5: running balance",
  ]
}

test "an empty card leaves out what only an overwritten copy would have read" {
  expect drawn([fill("B1:B4", "=A#"), "B5 5\nB6 =A6"]) == ["empty A1:A6 > B1:B6: row by row"]
  expect drawn([fill("B1:B4", "=A#"), "A5 7\nB5 5\nB6 =A6"])
    == ["empty A1:A4 > B1:B6: row by row", "empty A6 > B1:B6: row by row"]
  expect drawn([fill("A1:A5", "1"), fill("B1:B4", "=A#+D#"), "B5 5"])
    == ["A1:A5 > B1:B5: row by row", "empty D1:D4 > B1:B5: row by row"]
}

test "no card is off the sheet" {
  expect drawn(["D3 5", "E3 =A$5+H5", "F3 =B$5+I5", "G5 1", "H5 1"])
    == ["empty A5:B5 > E3:F3: column by column", "H5 > E3:F3: column by column"]
}

test "copies that read only spacers have no arrow from the cells between those" {
  ledger = [2, 4, 6].map(row => "A{row} 5\nB{row} =A{row}+A{row + 1}+C{row}").join("\n")
  expect drawn([ledger]) == [
    "A2:A6 > B2:B6: row by row",
    "empty A3 > B2:B6: row by row",
    "empty A5 > B2:B6: row by row",
    "empty A7 > B2:B6: row by row",
    "empty C2:C6 > B2:B6: row by row",
  ]
}

test "a run is a total, whatever takes it and however it's copied" {
  formula =
    each("Jan:Feb!A#", "SUM(Jan:Feb!A$1:A#)", "ROWS(Jan:Feb!A#)", "MATCH(1,Jan:Feb!$A$1:$A$2)")
  expect drawn([
    "sheets Jan Feb Year\n[Jan]",
    fill("A1:A2", "1"),
    "[Year]",
    fill("B1:B2", "={formula}"),
  ]) == ["A1:A2 > B1:B2: total", "empty A1:A2 > B1:B2: total"]
}

test "a run that takes in its own cell is circular, unless it only asks where it is" {
  start: Text = "sheets Jan Year\nJan!B2 5"
  expect drawn([start, "Year!B2 =SUM(Jan:Year!B2)"]) == ["B2 > B2: total", "B2 > B2: circular"]
  expect drawn([start, "Year!B2 =SHEETS(Jan:Year!B2)"]) == ["B2 > B2: total", "B2 > B2: total"]
}
