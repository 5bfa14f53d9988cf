// Checks whole maps that have lookups.
import server/scenarios { run_command }
import ./command { expect_outline, with_command }

test "a lookup over whole columns keeps the rows of text under their headings" with scenarios {
  codes = "[Codes]\nA1 Code\nB1 Account\nC1 Limit\nA2 R\nB2 Rent\nA3 F\nB3 Fuel\n"
    + "A4 M\nB4 Meals\nC4 50%\n[Ledger]\nA2 R\nB2 =VLOOKUP(A2,Codes!A:B,2,0)\n"
  expect_outline("--to Ledger!B2", codes, """
    2 references in 1 formula: 3 blocks, 0 odd cells, 0 circular references
    Traced to Ledger!B2

    Code … Account (Codes!A2:B4): input, 6 typed values
      R … Meals

    A2 (Ledger!A2): input, 1 typed value
      R

    R (Ledger!B2): final figure, 1 formula
      =VLOOKUP(A2,Codes!A:B,2,0)
      one cell: A2 (Ledger!A2)
      lookup: Code … Account (Codes!A2:B4)

    """)
  with_command(() => {
    expect run_command("--text --from Codes!B2", input: codes).stdout
      .contains("  lookup: Code … Account (Codes!A2:B4)\n")
  })
}
