// Checks whole maps that refer to another workbook's cells.
import server/scenarios
import ./command { expect_outline }
import ./helpers { outlined }

test "another workbook's cell can't be traced, unless the listing has its sheet" with scenarios {
  expect_outline(
    "--to B1",
    "A1 5\nB1 =A1+[Prior.xlsx]Return!B2\n",
    """
      2 references in 1 formula: 3 blocks, 0 odd cells, 0 circular references
      Traced to B1
      May be incomplete: 1 formula can't be traced

      A1: input, 1 typed value
        5

      B1: final figure, 1 formula
        =A1+[Prior.xlsx]Return!B2
        one cell: A1
        unknown cells: [PRIOR.XLSX]RETURN! (B1)

      [PRIOR.XLSX]RETURN! (B1): not in the listing, can't be traced

      """,
  )
}

test "another workbook's sheet that's listed is traced, and its other cells are empty"
    with scenarios {
  sheets = """
    [Now]
    B1 =[Prior.xlsx]Return!B2+[Prior.xlsx]Return!B9
    [[Prior.xlsx]Return]
    B2 500
    """
  expect_outline("--to Now!B1", sheets, """
    2 references in 1 formula: 3 blocks, 0 odd cells, 0 circular references
    Traced to Now!B1

    B1 (Now!B1): final figure, 1 formula
      =[Prior.xlsx]Return!B2+[Prior.xlsx]Return!B9
      one cell: B2 ('[Prior.xlsx]Return'!B2)
      one cell: B9 ('[Prior.xlsx]Return'!B9)

    B2 ('[Prior.xlsx]Return'!B2): input, 1 typed value
      500

    B9 ('[Prior.xlsx]Return'!B9): not in the listing, empty

    """)
}

// Reads the sheet whose prefix is ~, in each way that a formula can.
const readers = """
  A1 5
  B1 =A1+~B1
  B2 7
  B3 =A3+~B3
  B4 =A4+~B4
  D1 =VLOOKUP(A1,~A:B,2)+SUM(~$B$1:$B$3)
  """

test "another workbook's sheet that isn't listed is like a run that can't be traced" {
  prefix = each("[PRIOR.XLSX]RETURN!", "[1]RETURN!", `'C:\TAX\[2025 FINAL.XLSX]BOB''S K-1'!`)
  expected = outlined([readers.replace("~", "JAN:DEC!")]).replace("JAN:DEC!", prefix)
  expect outlined([readers.replace("~", prefix)]) == expected

  // It's the same by a defined name, or by one for each end.
  names = "name Costs {prefix}$B$1:$B$3\nname First {prefix}$B$1\nname Last {prefix}$B$3"
  written = each("Costs", "First:Last")
  expect outlined([readers.replace("~$B$1:$B$3", written).replace("~", prefix), names])
    == expected.replace("SUM({prefix}$B$1:$B$3)", "SUM({written})")
}

test "another workbook's listed sheet is followed like any other, wherever it's listed" {
  listed = each("[~]\nB1 3", "[~]", "'~'!B1 3")
  parts: List<Text> = [
    "[Now]\n" + readers.replace("~", "'~'!") + "\nname Top '~'!$B$1\nE1 =Top",
    listed,
  ]
  text = each(parts, parts.reversed()).join("\n")
  expect outlined([text.replace("~", "[Prior.xlsx]Form 1")])
    == outlined([text.replace("~", "Form 1")]).replace("Form 1", "[Prior.xlsx]Form 1")
}

test "copies match, whether or not another workbook's sheet is quoted" {
  expect outlined(["B1 =[Prior.xlsx]Return!B1\nB2 ='[prior.xlsx]return'!B2"])
    .contains("B1:B2: final figure, 2 copies\n")
}
