// Checks whole maps that have lookups.
import server/scenarios { run_command }
import ./command { expect_outline, with_command }
import ./helpers { outlined }

test "a lookup over whole columns keeps the rows of text under their headings" with scenarios {
  codes = "[Codes]\nA1 Code\nB1 Account\nC1 Limit\nA2 R\nB2 Rent\nA3 F\nB3 Fuel\n"
    + "A4 M\nB4 Meals\nC4 50%\n[Ledger]\nA2 R\nB2 =VLOOKUP(A2,Codes!A:B,2,0)\n"
  expect_outline("--to Ledger!B2", codes, """
    2 references in 1 formula: 3 blocks, 0 odd cells, 0 circular references
    Traced to Ledger!B2

    Code … Account (Codes!A2:B4): input, 6 typed values
      R … Meals

    A2 (Ledger!A2): input, 1 typed value
      R

    R (Ledger!B2): final figure, 1 formula
      =VLOOKUP(A2,Codes!A:B,2,0)
      one cell: A2 (Ledger!A2)
      lookup: Code … Account (Codes!A2:B4)

    """)
  with_command(() => {
    expect run_command("--text --from Codes!B2", input: codes).stdout
      .contains("  lookup: Code … Account (Codes!A2:B4)\n")
  })
}

test "a circle through the column that a lookup searches is shown" {
  sheet: List<Text> = [
    "A1 Income\nB1 Rate\nD1 From\nE1 Percent",
    "A2 50,000\nB2 =VLOOKUP(A2,D2:E3,2)\nD2 0\nE2 10%",
    "D3 =B2*1000\nE3 12%",
  ]
  expect outlined(sheet) == """
    3 references in 2 formulas: 4 blocks, 0 odd cells, 1 circular reference

    Income (A2): input, 1 typed value
      50,000

    Rate (B2): calculation, 1 formula
      =VLOOKUP(A2,D2:E3,2)
      one cell: Income (A2)
      lookup: From … Percent (D2:E3)
      circular: From (D3)
      ! B2 depends on itself, B2 ← D3 ← B2

    From … Percent (D2:E3): input, 3 typed values
      0 … 12%

    From (D3): calculation, 1 formula
      =B2*1000
      circular: Rate (B2)

    """
}

test "a circle through the edge that a two-argument LOOKUP searches is shown" {
  expect outlined(["A2 5\nB2 =LOOKUP(A2,D2:E3)\nD2 1\nE2 10\nD3 =B2*1000\nE3 20"]) == """
    3 references in 2 formulas: 4 blocks, 0 odd cells, 1 circular reference

    A2: input, 1 typed value
      5

    B2: calculation, 1 formula
      =LOOKUP(A2,D2:E3)
      one cell: A2
      lookup: D2:E3
      circular: D3
      ! B2 depends on itself, B2 ← D3 ← B2

    D2:E3: input, 3 typed values
      1 … 20

    D3: calculation, 1 formula
      =B2*1000
      circular: B2

    """
}

test "a balance that looks up its own earlier row has a lookup loop, and no circle" {
  sheet: List<Text> = [
    "A1 Period\nB1 Paid\nC1 Balance",
    "A2 0\nC2 900",
    "A3 1\nB3 30\nC3 =VLOOKUP(A3-1,$A$2:$C$5,3,FALSE)-B3",
    "A4 2\nB4 40\nC4 =VLOOKUP(A4-1,$A$2:$C$5,3,FALSE)-B4",
    "A5 3\nB5 50\nC5 =VLOOKUP(A5-1,$A$2:$C$5,3,FALSE)-B5",
  ]
  expect outlined(sheet) == """
    9 references in 3 formulas: 4 blocks, 0 odd cells, 0 circular references

    Period … Balance (A2:C2): input, 2 typed values
      0 … 900

    Period (A3:A5): input, 3 typed values
      1 … 3

    Paid (B3:B5): input, 3 typed values
      30 … 50

    Balance (C3:C5): final figure, 3 copies
      =VLOOKUP(A3-1,$A$2:$C$5,3,FALSE)-B3
      row by row: Period (A3:A5)
      lookup: Period … Balance (A2:C2)
      lookup: Period (A3:A5)
      lookup: Paid (B3:B5)
      lookup: itself
      row by row: Paid (B3:B5)

    """
}

test "INDEX, ROWS, OFFSET and a lookup with semicolons label their arrows by their roles" {
  sheet = """
    A1 10
    A2 20
    A3 30
    C1 5
    E5 =INDEX(A1:A3,MATCH(C1,A1:A3,0))
    G7 =ROWS(A1:A3)+SUM(OFFSET(C1,1,0))
    I9 =VLOOKUP(C1;A1:A3;1)
    """
  expect outlined([sheet]) == """
    8 references in 3 formulas: 6 blocks, 0 odd cells, 0 circular references

    A1:A3: input, 3 typed values
      10 … 30

    C1: input, 1 typed value
      5

    E5: final figure, 1 formula
      =INDEX(A1:A3,MATCH(C1,A1:A3,0))
      lookup: A1:A3
      one cell: C1

    G7: final figure, 1 formula
      =ROWS(A1:A3)+SUM(OFFSET(C1,1,0))
      position only: A1:A3
      position only: C1
      unknown cells: OFFSET (G7)

    I9: final figure, 1 formula
      =VLOOKUP(C1;A1:A3;1)
      one cell: C1
      lookup: A1:A3

    OFFSET (G7): not in the listing, can't be traced

    """
}
