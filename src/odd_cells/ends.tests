import ../helpers { fill, odd }

test "a column's first or last copy may be the one that was changed" {
  changed = each("14", "=B#*3")
  inputs = fill("B2:B9", "7")
  expect odd([inputs, fill("C2", changed), fill("C3:C9", "=B#*2")]) == "C2"
  expect odd([inputs, fill("C2:C8", "=B#*2"), fill("C9", changed)]) == "C9"
}

test "a cell isn't odd if a copy there would refer off the sheet" {
  expect odd(["D3 5", "E3 =A$5+H5", "F3 =B$5+I5", "G5 1", "H5 1"]) == ""
  expect odd([fill("A1:A3", "1"), "B1 =A1+C1048575", "B2 =A2+C1048576", "B3 5"]) == ""
}

test "an opening balance isn't odd, but a typed closing balance is" {
  entries = "A2 5\nA3 5\nB4 2\nA5 5\nB6 1"
  expect odd([entries, each("C2 100", "C2 =A2-B2"), fill("C3:C5", "=C~+A#-B#"), "C6 99"]) == "C6"
}

test "the opening principal of a loan isn't odd" {
  expect odd(["B1 End", "A2 900", fill("A3:A6", "=B~"), fill("B2:B6", "=A#-100")]) == ""
}

test "a total below a column, or a year above it, isn't odd" {
  total = each("C6 56", "C6 =SUM(C2:C5)", "B6 28\nC6 =SUM(C2:C5)", "B6 =SUM(B2:B5)\nC6 56")
  expect odd(["B1 2025", "C1 2026", fill("B2:B5", "7"), fill("C2:C5", "=B#*2"), total]) == ""
}

test "the zeros under a staircase of copies aren't odd" {
  copies = ["B2:E2", "C3:E3", "D4:E4", "E5"].map(cells => fill(cells, "=$A#*@$1"))
  zero = each("0", "$0.00")
  zeros = ["B3", "B4:C4", "B5:D5"].map(cells => fill(cells, zero))
  expect odd([fill("A2:A5", "7"), fill("B1:E1", "3")] + copies + zeros) == ""
}

test "a number typed on the edge of a narrow grid of balances is found" {
  copies = [fill("B2:B9", "=A#*1.1"), fill("C3:C9", "=B#*1.1"), fill("D2:D9", "=C#*1.1")]
  expect odd([fill("A2:A9", "7"), "C2 5"] + copies) == "C2"
}
