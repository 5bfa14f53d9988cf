// Checks whole maps that refer to another workbook's cells.
import server/scenarios
import ./command { expect_outline }

test "another workbook's cell can't be traced, unless the listing has its sheet" with scenarios {
  expect_outline(
    "--to B1",
    "A1 5\nB1 =A1+[Prior.xlsx]Return!B2\n",
    """
      2 references in 1 formula: 3 blocks, 0 odd cells, 0 circular references
      Traced to B1
      May be incomplete: 1 formula can't be traced

      A1: input, 1 typed value
        5

      B1: final figure, 1 formula
        =A1+[Prior.xlsx]Return!B2
        one cell: A1
        unknown cells: [PRIOR.XLSX]RETURN! (B1)

      [PRIOR.XLSX]RETURN! (B1): not in the listing, can't be traced

      """,
  )
}

test "another workbook's sheet that's listed is traced, and its other cells are empty"
    with scenarios {
  sheets = """
    [Now]
    B1 =[Prior.xlsx]Return!B2+[Prior.xlsx]Return!B9
    [[Prior.xlsx]Return]
    B2 500
    """
  expect_outline("--to Now!B1", sheets, """
    2 references in 1 formula: 3 blocks, 0 odd cells, 0 circular references
    Traced to Now!B1

    B1 (Now!B1): final figure, 1 formula
      =[Prior.xlsx]Return!B2+[Prior.xlsx]Return!B9
      one cell: B2 ('[Prior.xlsx]Return'!B2)
      one cell: B9 ('[Prior.xlsx]Return'!B9)

    B2 ('[Prior.xlsx]Return'!B2): input, 1 typed value
      500

    B9 ('[Prior.xlsx]Return'!B9): not in the listing, empty

    """)
}
