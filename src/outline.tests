import ./helpers { fill, outlined }

test "an outline has a summary, and then each card with its arrows and callouts" {
  sheet: List<Text> = [
    "A1 Sales\nB1 Tax\nC1 Owed",
    fill("A2:A6", "#00"),
    fill("B2:B3", "=A#*Rate") + "B4 31.50\n" + fill("B5:B6", "=A#*Rate"),
    "C2 =B2\n" + fill("C3:C6", "=C~+B#"),
  ]
  expect outlined(sheet) == """
    17 references in 9 formulas: 5 blocks, 1 odd cell, 0 circular references

    Sales (A2:A6): input, 5 typed values
      200 … 600

    Tax (B2:B6): calculation, 4 copies
      =A2*Rate
      row by row: Sales (A2:A6)
      unknown cells: RATE (B2:B6)
      ! B4 is typed: 31.50, instead of =A4*RATE

    Owed (C2): calculation, 1 formula
      =B2
      one cell: Tax (B2:B6)

    Owed (C3:C6): final figure, 4 copies
      =C2+B3
      running balance: Owed (C2)
      running balance: itself
      row by row: Tax (B2:B6)

    RATE (B2:B6): not in the listing, can't be traced

    """
}

test "a paste is one callout, and an edited formula is another" {
  text = outlined([fill("B1:B3", "=A#"), fill("B4:B6", "1"), "B7 =-A7", fill("B8:B9", "=A#")])
  expect text.contains(
    "  ! B4:B6 are typed numbers, instead of =A4\n  ! B7 has another formula, instead of =A7\n"
  )
  expect text.contains("B7: breaks a pattern, 1 formula\n  =-A7\n")
}

test "a circle is shown by its cells" {
  expect outlined(["A1 =Tax!B2\nTax!B2 =Sheet1!A1"])
    .contains("! A1 depends on itself, A1 ← Tax!B2 ← A1\n")
  expect outlined(["A1 =A20", fill("A2:A20", "=A~")])
    .contains("A1 ← A20 ← A19 ← A18 ← A17 ← A16 ← A15 ← … ← A1\n")
}

expect not outlined(["A1 \u{1b}[2J Tax\nA2 =1"]).contains("\u{1b}")
expect outlined(["B1 =SUM(A1:INDEX(A:A,3))"]).contains("unknown cells: Calculated range (B1)")

expect outlined([fill("B1:B2", "=SUM(A#:A$9)"), "B3 5", "B4 =SUM(A4:A$9)"])
  .contains("B3 is typed: 5, instead of =SUM(A3:A$9)\n")
