// Checks whole maps that have a `sheets` line, or a run of sheets such as Jan:Mar!B2.
import server/scenarios { CommandResult }
import ./command { expect_outline, expect_result }
import ./helpers { map_of }
import ./view { View }

fn month(name: Str, receipts: Int) -> Text {
  "[{name}]\nA2 Receipts\nB2 {receipts}\nA3 Tax\nB3 =B2*0.06\n"
}

const jan = month("Jan", 100)
const feb = month("Feb", 200)
const mar = month("Mar", 300)
const year = "[Year]\nA2 Receipts\nB2 =SUM(Jan:Mar!B2)\nA3 Tax\nB3 =SUM(Jan:Mar!B3)\n"
const year_tax = "[Year]\nA3 Tax\nB3 =SUM(Jan:Mar!B3)\n"

test "a run reads each of its sheets, and counts as one reference" with scenarios {
  expect_outline(
    "",
    "sheets Jan Feb Mar Year\n{jan}{feb}{mar}{year}",
    """
      5 references in 5 formulas: 7 blocks, 0 odd cells, 0 circular references

      Receipts (Jan!B2): input, 1 typed value
        100

      Tax (Jan!B3): calculation, 1 formula
        =B2*0.06
        one cell: Receipts (Jan!B2)

      Receipts (Feb!B2): input, 1 typed value
        200

      Tax (Feb!B3): calculation, 1 formula
        =B2*0.06
        one cell: Receipts (Feb!B2)

      Receipts (Mar!B2): input, 1 typed value
        300

      Tax (Mar!B3): calculation, 1 formula
        =B2*0.06
        one cell: Receipts (Mar!B2)

      Receipts … Tax (Year!B2:B3): final figure, 2 copies
        =SUM(Jan:Mar!B2)
        total: Receipts (Jan!B2)
        total: Tax (Jan!B3)
        total: Receipts (Feb!B2)
        total: Tax (Feb!B3)
        total: Receipts (Mar!B2)
        total: Tax (Mar!B3)

      """,
  )
}

test "the sheets line may come last, and a run's ends in either order" with scenarios {
  so_far = "[Year]\nA2 Tax so far\nB2 =SUM(feb:jan!B3)\n"
  expect_outline(
    "",
    "{so_far}{mar}{jan}{feb}sheets Jan Feb Mar Year\n",
    """
      4 references in 4 formulas: 7 blocks, 0 odd cells, 0 circular references

      Receipts (Jan!B2): input, 1 typed value
        100

      Tax (Jan!B3): calculation, 1 formula
        =B2*0.06
        one cell: Receipts (Jan!B2)

      Receipts (Feb!B2): input, 1 typed value
        200

      Tax (Feb!B3): calculation, 1 formula
        =B2*0.06
        one cell: Receipts (Feb!B2)

      Receipts (Mar!B2): input, 1 typed value
        300

      Tax (Mar!B3): final figure, 1 formula
        =B2*0.06
        one cell: Receipts (Mar!B2)

      Tax so far (Year!B2): final figure, 1 formula
        =SUM(feb:jan!B3)
        total: Tax (Jan!B3)
        total: Tax (Feb!B3)

      """,
  )
}

test "a run's ends may be in quotes" with scenarios {
  parts: List<Text> = [
    "sheets 'Elm St' 'Oak St' 'Sch E'",
    "[Elm St]\nB1 Repairs\nB2 90\nB3 120",
    "[Oak St]\nB1 Repairs\nB2 40\nB3 75",
    "[Sch E]\nA1 Share\nB1 50%\nA2 My repairs\nB2 =SUM('Elm St:Oak St'!B2:B3)*B1",
  ]
  expect_outline("", parts.join("\n"), """
    2 references in 1 formula: 4 blocks, 0 odd cells, 0 circular references

    Repairs ('Elm St'!B2:B3): input, 2 typed values
      90 … 120

    Repairs ('Oak St'!B2:B3): input, 2 typed values
      40 … 75

    Share ('Sch E'!B1): input, 1 typed value
      50%

    My repairs ('Sch E'!B2): final figure, 1 formula
      =SUM('Elm St:Oak St'!B2:B3)*B1
      total: Repairs ('Elm St'!B2:B3)
      total: Repairs ('Oak St'!B2:B3)
      one cell: Share ('Sch E'!B1)

    """)
}

test "a callout spells a run as a run" with scenarios {
  parts: List<Text> = [
    "sheets Jan Feb Year",
    "[Jan]\nA2 Receipts\nB2 100\nA3 Wages\nB3 40\nA4 Rent\nB4 10\nA5 Fuel\nB5 5",
    "[Feb]\nA2 Receipts\nB2 200\nA3 Wages\nB3 50\nA4 Rent\nB4 10\nA5 Fuel\nB5 6",
    "[Year]\nB1 Year\nA2 Receipts\nB2 =SUM(Jan:Feb!B2)\nA3 Wages\nB3 95\nA4 Rent\nB4 =SUM(Jan:Feb!B4)\nA5 Fuel\nB5 =SUM(Jan:Feb!B5)",
  ]
  expect_outline("", parts.join("\n"), """
    3 references in 3 formulas: 3 blocks, 1 odd cell, 0 circular references

    Receipts … Fuel (Jan!B2:B5): input, 4 typed values
      100 … 5

    Receipts … Fuel (Feb!B2:B5): input, 4 typed values
      200 … 6

    Year (Year!B2:B5): final figure, 3 copies
      =SUM(Jan:Feb!B2)
      total: Receipts … Fuel (Jan!B2:B5)
      total: Receipts … Fuel (Feb!B2:B5)
      ! B3 is typed: 95, instead of =SUM(Jan:Feb!B3)

    """)
}

test "a month is traced forward through a run" with scenarios {
  expect_outline(
    "--from Feb!B2",
    "sheets Jan Feb Mar Year\n{jan}{feb}{mar}{year_tax}",
    """
      2 references in 2 formulas: 3 blocks, 0 odd cells, 0 circular references
      Traced from Feb!B2

      Receipts (Feb!B2): input, 1 typed value
        200

      Tax (Feb!B3): calculation, 1 formula
        =B2*0.06
        one cell: Receipts (Feb!B2)

      Tax (Year!B3): final figure, 1 formula
        =SUM(Jan:Mar!B3)
        total: Tax (Feb!B3)

      """,
  )
}

test "a run is traced back, and a sheet with nothing listed gets an empty card" with scenarios {
  expect_outline(
    "--to Year!B3",
    "sheets Jan Feb Mar Year\n{jan}{mar}{year_tax}",
    """
      3 references in 3 formulas: 6 blocks, 0 odd cells, 0 circular references
      Traced to Year!B3

      Receipts (Jan!B2): input, 1 typed value
        100

      Tax (Jan!B3): calculation, 1 formula
        =B2*0.06
        one cell: Receipts (Jan!B2)

      Receipts (Mar!B2): input, 1 typed value
        300

      Tax (Mar!B3): calculation, 1 formula
        =B2*0.06
        one cell: Receipts (Mar!B2)

      Tax (Year!B3): final figure, 1 formula
        =SUM(Jan:Mar!B3)
        total: Tax (Jan!B3)
        total: B3 (Feb!B3)
        total: Tax (Mar!B3)

      B3 (Feb!B3): not in the listing, empty

      """,
  )
}

test "a run with an end that isn't on the line can't be traced" with scenarios {
  whole_year = "[Year]\nA3 Tax\nB3 =SUM(Jan:Dec!B3)\n"
  expect_outline(
    "",
    "sheets Jan Feb Year\n{jan}{feb}{whole_year}",
    """
      3 references in 3 formulas: 6 blocks, 0 odd cells, 0 circular references

      Receipts (Jan!B2): input, 1 typed value
        100

      Tax (Jan!B3): final figure, 1 formula
        =B2*0.06
        one cell: Receipts (Jan!B2)

      Receipts (Feb!B2): input, 1 typed value
        200

      Tax (Feb!B3): final figure, 1 formula
        =B2*0.06
        one cell: Receipts (Feb!B2)

      Tax (Year!B3): final figure, 1 formula
        =SUM(Jan:Dec!B3)
        unknown cells: JAN:DEC! (Year!B3)

      JAN:DEC! (Year!B3): not in the listing, can't be traced

      """,
  )
}

test "a sheets line that leaves out a sheet is refused" with scenarios {
  expect_result(
    "--text",
    "# First quarter\nsheets Jan Mar Year\n{jan}{feb}{mar}{year}",
    CommandResult {
      exit_code: 1,
      stderr: "formula-map: line 2: this line leaves out the sheet Feb\n",
    },
  )
}

test "the sheets line gives the order of the cards" {
  map = map_of("[Year]\nB2 =Feb!B2+Jan!B2\nFeb!B2 5\nJan!B2 6\nsheets Jan Feb Year")
  expect View.of(map, none).captions.map(caption => copy caption.place)
    == ["Jan!B2", "Feb!B2", "Year!B2"]
}
