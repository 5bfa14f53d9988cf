// These tests run the real main on a simulated machine.
import random
import server/scenarios {
  CommandResult, check_all_or_nothing, read_file, read_file_bytes, run_command, start_command,
  write_file,
}
import ./helpers { fill }
import ./samples { random_listing }

const doubling = "A1 5\nA2 6\nB1 =A1*2\nB2 =A2*2\n"

const doubling_outline = """
  2 references in 2 formulas: 2 blocks, 0 odd cells, 0 circular references

  A1:A2: input, 2 typed values
    5 … 6

  B1:B2: final figure, 2 copies
    =A1*2
    row by row: A1:A2

  """

fn with_tool(scene: fn()) {
  scenarios.run(main, autostart: false, files: [("in", doubling)], scene)
}

test "the listing comes from a file or from standard input" with scenarios {
  with_tool(() => {
    expect run_command("in --text") == CommandResult { stdout: doubling_outline }
    expect run_command("", input: doubling) == run_command("in")
    expect run_command("-", input: doubling) == run_command("in")
  })
}

test "each failure has its message and its exit code" with scenarios {
  with_tool(() => {
    expect run_command("", input: "A1 5\nB1 =SUM(A1")
      == CommandResult { exit_code: 1, stderr: "formula-map: line 2: the brackets don't match\n" }
    expect run_command("x")
      == CommandResult { exit_code: 2, stderr: "formula-map: \"x\": no such file or folder\n" }
    expect run_command("x -o in") == run_command("x")
  })
}

test "the picture can be saved, but not over the listing" with scenarios {
  with_tool(() => {
    expect run_command("in --title Doubling -o map.svg") == CommandResult {}
    expect read_file("map.svg") is some(svg) and svg.contains("<title>Doubling</title>")
    expect run_command("in -o ./in")
      == CommandResult { exit_code: 2, stderr: "formula-map: --out could overwrite the listing\n" }
    expect read_file("in") == doubling
  })
}

test "nor is it saved over a listing that came through a pipe" with scenarios {
  with_tool(() => {
    expect run_command("-o in", input: doubling)
      == CommandResult { exit_code: 2, stderr: "formula-map: --out could overwrite the listing\n" }
    expect read_file("in") == doubling
    expect run_command("-o in", input: doubling.replace("5", "7")).exit_code == 2
    expect read_file("in") == doubling
  })
}

test "a listing isn't taken for a map because it mentions a circular reference" with scenarios {
  form = "1040!A1 Check for circular references\n1040!B2 100\n1040!B3 =B2*2\n"
  with_tool(() => {
    write_file("l.txt", form)
    expect run_command("-o l.txt", input: form)
      == CommandResult { exit_code: 2, stderr: "formula-map: --out could overwrite the listing\n" }
    expect run_command("l.txt --text").stdout == """
      1 reference in 1 formula: 2 blocks, 0 odd cells, 0 circular references

      B2: input, 1 typed value
        100

      B3: final figure, 1 formula
        =B2*2
        one cell: B2

      """
  })
}

test "whatever a piped listing was made from is kept" (seed: u64, other: List<u8>) with scenarios {
  // It may be a listing, or something that the pipe turned into one.
  source = each(random_listing(seed).into_bytes(), [0xff, 0xfe] + other)
  with_tool(() => {
    write_file("source", source)
    expect run_command(each("-o source", "- -o source"), input: doubling).exit_code == 2
    expect read_file_bytes("source") == source
  })
}

test "a listing is kept, though its first line quotes a map" (seed: u64) with scenarios {
  var rng = random.new(seed)
  rest = random_listing(seed).replace("\r", "\n")
  sheet = ["", "1040", "2", "svg"][rng.below(4)]
  with_tool(() => {
    (line, _) = run_command(each("", "--text"), input: rest).stdout.cut('\n')
    quoted = line.last_bytes(line.size - rng.below(2) * rng.below(line.size))
    first =
      ["# {quoted}", "{sheet}{if sheet == "" { "" } else { "!" }}Z99 See {quoted}"][rng.below(2)]
    source = "{first}\n{doubling}"
    write_file("source", source)
    expect run_command("source").exit_code == 0
    expect run_command("-o source", input: source).exit_code == 2
    expect read_file("source") == source
  })
}

test "so is one that's saved while it's being piped in, as tee does" with scenarios {
  with_tool(() => {
    if each(true, false) { write_file("saved", "") }
    process = start_command("-o saved")
    expect process.wait_for_exit(1s) is none
    write_file("saved", doubling)
    process.type_text(doubling)
    process.close_input()
    expect process.wait_for_exit(1m) == 2
    expect read_file("saved") == doubling
  })
}

test "the map of a piped listing replaces an earlier map, or an empty file" with scenarios {
  with_tool(() => {
    write_file("map", "")
    for input in ["", "A1 =B1", fill("A1:A1000", "=B#"), doubling] {
      for options in ["", "--text"] {
        expect run_command("-o map {options}".trim(), input) == CommandResult {}
        expect read_file("map") == run_command(options, input).stdout
      }
    }
  })
}

test "the map of a named listing replaces any other file" with scenarios {
  with_tool(() => {
    write_file("map", "stale")
    expect run_command("in --text -o map") == CommandResult {}
    expect read_file("map") == doubling_outline
  })
}

test "whatever fails, the picture is saved whole or not at all" with scenarios {
  with_tool(() => check_all_or_nothing("in -o map.svg"))
}

test "a reader that goes away ends the tool with 141" with scenarios {
  with_tool(() => {
    process = start_command("in")
    process.close_output()
    expect process.wait_for_exit(1m) == 141
  })
}

fn expect_outline(options: Str, input: Str, outlined: Text) {
  with_tool(() => {
    expect run_command("--text {options}", input) == CommandResult { stdout: outlined }
  })
}

const assets = """
  [Assets]
  A1 Asset
  B1 Cost
  C1 Depreciation
  A2 Oven
  B2 1,000
  C2 =B2*Rate
  A3 Van
  B3 2,000
  C3 250
  A4 Mixer
  B4 3,000
  C4 =B4*Rate
  A5 Laptop
  B5 4,000
  C5 =B5*Rate
  A6 Shelving
  B6 5,000
  C6 =B6*Rate
  A7 Total
  C7 =SUM(C2:C5)
  [Return]
  A1 Rate
  B1 20%
  A2 Receipts
  B2 9,000
  A3 Profit
  B3 =B2-Assets!C7
  A4 Tax
  B4 =B3*0.21
  name Rate Return!$B$1
  """

test "one figure is traced back" with scenarios {
  expect_outline("--to Return!B3", assets, """
    9 references in 5 formulas: 6 blocks, 1 odd cell, 0 circular references
    Traced to Return!B3

    Cost (Assets!B2:B6): input, 5 typed values
      1,000 … 4,000
      traced: 3 of 5 cells, in B2:B5

    Depreciation (Assets!C2:C6): calculation, 4 copies
      =B2*Rate
      traced: 4 of 5 cells, in C2:C5
      row by row: Cost (Assets!B2:B6)
      one cell: Rate (Return!B1)
      ! C3 is typed: 250, instead of =B3*Return!$B$1

    Total · Depreciation (Assets!C7): calculation, 1 formula
      =SUM(C2:C5)
      total: Depreciation (Assets!C2:C6)

    Rate (Return!B1): input, 1 typed value
      20%

    Receipts (Return!B2): input, 1 typed value
      9,000

    Profit (Return!B3): calculation, 1 formula
      =B2-Assets!C7
      one cell: Receipts (Return!B2)
      one cell: Total · Depreciation (Assets!C7)

    """)
}

test "two inputs are traced forward, and a typed number doesn't pass one on" with scenarios {
  expect_outline("--from Assets!B3:B4", assets, """
    6 references in 4 formulas: 5 blocks, 0 odd cells, 0 circular references
    Traced from Assets!B3:B4
    Left out: 1 odd cell, 0 circular references

    Cost (Assets!B2:B6): input, 5 typed values
      2,000 … 3,000
      traced: 2 of 5 cells, in B3:B4

    Depreciation (Assets!C2:C6): calculation, 4 copies
      =B4*Rate
      traced: 1 of 5 cells, in C4
      row by row: Cost (Assets!B2:B6)

    Total · Depreciation (Assets!C7): calculation, 1 formula
      =SUM(C2:C5)
      total: Depreciation (Assets!C2:C6)

    Profit (Return!B3): calculation, 1 formula
      =B2-Assets!C7
      one cell: Total · Depreciation (Assets!C7)

    Tax (Return!B4): final figure, 1 formula
      =B3*0.21
      one cell: Profit (Return!B3)

    """)
}

test "a name is traced to a total" with scenarios {
  expect_outline("--from Rate --to Assets!C7", assets, """
    7 references in 4 formulas: 3 blocks, 0 odd cells, 0 circular references
    Traced from Return!B1 to Assets!C7
    Left out: 1 odd cell, 0 circular references

    Depreciation (Assets!C2:C6): calculation, 4 copies
      =B2*Rate
      traced: 3 of 5 cells, in C2:C5
      one cell: Rate (Return!B1)

    Total · Depreciation (Assets!C7): calculation, 1 formula
      =SUM(C2:C5)
      total: Depreciation (Assets!C2:C6)

    Rate (Return!B1): input, 1 typed value
      20%

    """)
}

test "an edited cell is called out on its own card when its block isn't shown" with scenarios {
  rows: List<Text> = [
    "A1 Sales\nB1 Tax\nC1 Owed so far",
    "C2 0",
    "A3 100\nB3 =A3*0.06\nC3 =C2+B3",
    "A4 200\nB4 =A4*0.06\nC4 =C3+B4",
    "A5 300\nB5 =A5*0.05\nC5 =C4+B5",
    "A6 400\nB6 =A6*0.06\nC6 =C5+B6",
    "A7 500\nB7 =A7*0.06\nC7 =C6+B7",
  ]
  expect_outline("--from A5", rows.join("\n"), """
    7 references in 4 formulas: 3 blocks, 1 odd cell, 0 circular references
    Traced from A5

    Sales (A3:A7): input, 5 typed values
      300
      traced: 1 of 5 cells, in A5

    Owed so far (C3:C7): final figure, 5 copies
      =C4+B5
      traced: 3 of 5 cells, in C5:C7
      running balance: itself
      row by row: Tax (B5)

    Tax (B5): breaks a pattern, 1 formula
      =A5*0.05
      one cell: Sales (A3:A7)
      ! B5 has another formula, instead of =A5*0.06

    """)
}

test "a circle that's left out is counted, and makes no arrow circular" with scenarios {
  rows: List<Text> = [
    "A1 Pay\nB1 Bonus\nC1 Total pay",
    "A2 100\nB2 =A2*0.1\nC2 =A2+B2",
    "A3 200\nB3 =A3*0.1\nC3 =A3+B3",
    "A4 =C4-50\nB4 =A4*0.1\nC4 =A4+B4",
  ]
  expect_outline("--to C3", rows.join("\n"), """
    3 references in 2 formulas: 3 blocks, 0 odd cells, 0 circular references
    Traced to C3
    Left out: 0 odd cells, 1 circular reference

    Pay (A2:A3): input, 2 typed values
      200
      traced: 1 of 2 cells, in A3

    Bonus (B2:B4): calculation, 3 copies
      =A3*0.1
      traced: 1 of 3 cells, in B3
      row by row: Pay (A2:A3)

    Total pay (C2:C4): calculation, 3 copies
      =A3+B3
      traced: 1 of 3 cells, in C3
      row by row: Pay (A2:A3)
      row by row: Bonus (B2:B4)

    """)
}

test "a trace back shows empty cells, and what can't be traced" with scenarios {
  rows: List<Text> = [
    "A1 Cost\nB1 Used\nC1 Left",
    "A2 100\nB2 10\nC2 =A2-B2-Prior",
    "A3 200\nC3 =A3-B3-Prior",
    "A4 300\nB4 30\nC4 =A4-B4-Prior",
  ]
  expect_outline("--to C3", rows.join("\n"), """
    3 references in 1 formula: 4 blocks, 0 odd cells, 0 circular references
    Traced to C3
    May be incomplete: 1 formula can't be traced

    Cost (A2:A4): input, 3 typed values
      200
      traced: 1 of 3 cells, in A3

    Left (C2:C4): final figure, 3 copies
      =A3-B3-Prior
      traced: 1 of 3 cells, in C3
      row by row: Cost (A2:A4)
      row by row: Used (B3)
      unknown cells: PRIOR (C2:C4)

    Used (B3): not in the listing, empty

    PRIOR (C2:C4): not in the listing, can't be traced

    """)
}

test "with nothing between two places, the heading stands alone" with scenarios {
  expect_outline("--from Assets!B6 --to Return!B4", assets, """
    0 references in 0 formulas: 0 blocks, 0 odd cells, 0 circular references
    Traced from Assets!B6 to Return!B4
    Left out: 1 odd cell, 0 circular references

    """)
}

test "a bad place is refused, naming its option" with scenarios {
  option = each("--to", "--from")
  (written, problem) = each(
    ("B3", "an address needs its sheet, since the listing has several"),
    ("Assets!Z9", "nothing is listed there"),
    ("Profit", "expected a cell, a range or a defined name"),
  )
  with_tool(() => {
    expect run_command("--text {option} {written} -o map", input: assets)
      == CommandResult { exit_code: 2, stderr: "formula-map: {option}: {problem}\n" }
    expect read_file("map") is none
  })
}

test "a trace can be saved, and replaces an earlier one" with scenarios {
  with_tool(() => {
    for options in ["--text --to B2", "--from A1", "--from A1 --to B2", "--text --from A2"] {
      expect run_command("-o map {options}", input: doubling) == CommandResult {}
      expect read_file("map") is some(saved) and saved.contains("Traced ")
      expect read_file("map") == run_command(options, input: doubling).stdout
    }
  })
}

fn month(name: Str, receipts: Int) -> Text {
  "[{name}]\nA2 Receipts\nB2 {receipts}\nA3 Tax\nB3 =B2*0.06\n"
}

const jan = month("Jan", 100)
const feb = month("Feb", 200)
const mar = month("Mar", 300)
const year = "[Year]\nA2 Receipts\nB2 =SUM(Jan:Mar!B2)\nA3 Tax\nB3 =SUM(Jan:Mar!B3)\n"
const year_tax = "[Year]\nA3 Tax\nB3 =SUM(Jan:Mar!B3)\n"

test "a run reads each of its sheets, and counts as one reference" with scenarios {
  expect_outline(
    "",
    "sheets Jan Feb Mar Year\n{jan}{feb}{mar}{year}",
    """
      5 references in 5 formulas: 7 blocks, 0 odd cells, 0 circular references

      Receipts (Jan!B2): input, 1 typed value
        100

      Tax (Jan!B3): calculation, 1 formula
        =B2*0.06
        one cell: Receipts (Jan!B2)

      Receipts (Feb!B2): input, 1 typed value
        200

      Tax (Feb!B3): calculation, 1 formula
        =B2*0.06
        one cell: Receipts (Feb!B2)

      Receipts (Mar!B2): input, 1 typed value
        300

      Tax (Mar!B3): calculation, 1 formula
        =B2*0.06
        one cell: Receipts (Mar!B2)

      Receipts … Tax (Year!B2:B3): final figure, 2 copies
        =SUM(Jan:Mar!B2)
        total: Receipts (Jan!B2)
        total: Tax (Jan!B3)
        total: Receipts (Feb!B2)
        total: Tax (Feb!B3)
        total: Receipts (Mar!B2)
        total: Tax (Mar!B3)

      """,
  )
}

test "the line may come last, and a run's ends in either order" with scenarios {
  so_far = "[Year]\nA2 Tax so far\nB2 =SUM(feb:jan!B3)\n"
  expect_outline(
    "",
    "{so_far}{mar}{jan}{feb}sheets Jan Feb Mar Year\n",
    """
      4 references in 4 formulas: 7 blocks, 0 odd cells, 0 circular references

      Receipts (Jan!B2): input, 1 typed value
        100

      Tax (Jan!B3): calculation, 1 formula
        =B2*0.06
        one cell: Receipts (Jan!B2)

      Receipts (Feb!B2): input, 1 typed value
        200

      Tax (Feb!B3): calculation, 1 formula
        =B2*0.06
        one cell: Receipts (Feb!B2)

      Receipts (Mar!B2): input, 1 typed value
        300

      Tax (Mar!B3): final figure, 1 formula
        =B2*0.06
        one cell: Receipts (Mar!B2)

      Tax so far (Year!B2): final figure, 1 formula
        =SUM(feb:jan!B3)
        total: Tax (Jan!B3)
        total: Tax (Feb!B3)

      """,
  )
}

test "a run's ends may be in quotes" with scenarios {
  parts: List<Text> = [
    "sheets 'Elm St' 'Oak St' 'Sch E'",
    "[Elm St]\nB1 Repairs\nB2 90\nB3 120",
    "[Oak St]\nB1 Repairs\nB2 40\nB3 75",
    "[Sch E]\nA1 Share\nB1 50%\nA2 My repairs\nB2 =SUM('Elm St:Oak St'!B2:B3)*B1",
  ]
  expect_outline("", parts.join("\n"), """
    2 references in 1 formula: 4 blocks, 0 odd cells, 0 circular references

    Repairs ('Elm St'!B2:B3): input, 2 typed values
      90 … 120

    Repairs ('Oak St'!B2:B3): input, 2 typed values
      40 … 75

    Share ('Sch E'!B1): input, 1 typed value
      50%

    My repairs ('Sch E'!B2): final figure, 1 formula
      =SUM('Elm St:Oak St'!B2:B3)*B1
      total: Repairs ('Elm St'!B2:B3)
      total: Repairs ('Oak St'!B2:B3)
      one cell: Share ('Sch E'!B1)

    """)
}

test "a callout spells a run as a run" with scenarios {
  parts: List<Text> = [
    "sheets Jan Feb Year",
    "[Jan]\nA2 Receipts\nB2 100\nA3 Wages\nB3 40\nA4 Rent\nB4 10\nA5 Fuel\nB5 5",
    "[Feb]\nA2 Receipts\nB2 200\nA3 Wages\nB3 50\nA4 Rent\nB4 10\nA5 Fuel\nB5 6",
    "[Year]\nB1 Year\nA2 Receipts\nB2 =SUM(Jan:Feb!B2)\nA3 Wages\nB3 95\nA4 Rent\nB4 =SUM(Jan:Feb!B4)\nA5 Fuel\nB5 =SUM(Jan:Feb!B5)",
  ]
  expect_outline("", parts.join("\n"), """
    3 references in 3 formulas: 3 blocks, 1 odd cell, 0 circular references

    Receipts … Fuel (Jan!B2:B5): input, 4 typed values
      100 … 5

    Receipts … Fuel (Feb!B2:B5): input, 4 typed values
      200 … 6

    Year (Year!B2:B5): final figure, 3 copies
      =SUM(Jan:Feb!B2)
      total: Receipts … Fuel (Jan!B2:B5)
      total: Receipts … Fuel (Feb!B2:B5)
      ! B3 is typed: 95, instead of =SUM(Jan:Feb!B3)

    """)
}

test "a month is traced forward through a run" with scenarios {
  expect_outline(
    "--from Feb!B2",
    "sheets Jan Feb Mar Year\n{jan}{feb}{mar}{year_tax}",
    """
      2 references in 2 formulas: 3 blocks, 0 odd cells, 0 circular references
      Traced from Feb!B2

      Receipts (Feb!B2): input, 1 typed value
        200

      Tax (Feb!B3): calculation, 1 formula
        =B2*0.06
        one cell: Receipts (Feb!B2)

      Tax (Year!B3): final figure, 1 formula
        =SUM(Jan:Mar!B3)
        total: Tax (Feb!B3)

      """,
  )
}

test "a run is traced back, and a sheet with nothing listed gets an empty card" with scenarios {
  expect_outline(
    "--to Year!B3",
    "sheets Jan Feb Mar Year\n{jan}{mar}{year_tax}",
    """
      3 references in 3 formulas: 6 blocks, 0 odd cells, 0 circular references
      Traced to Year!B3

      Receipts (Jan!B2): input, 1 typed value
        100

      Tax (Jan!B3): calculation, 1 formula
        =B2*0.06
        one cell: Receipts (Jan!B2)

      Receipts (Mar!B2): input, 1 typed value
        300

      Tax (Mar!B3): calculation, 1 formula
        =B2*0.06
        one cell: Receipts (Mar!B2)

      Tax (Year!B3): final figure, 1 formula
        =SUM(Jan:Mar!B3)
        total: Tax (Jan!B3)
        total: B3 (Feb!B3)
        total: Tax (Mar!B3)

      B3 (Feb!B3): not in the listing, empty

      """,
  )
}

test "a run with an end that isn't on the line can't be traced" with scenarios {
  whole_year = "[Year]\nA3 Tax\nB3 =SUM(Jan:Dec!B3)\n"
  expect_outline(
    "",
    "sheets Jan Feb Year\n{jan}{feb}{whole_year}",
    """
      3 references in 3 formulas: 6 blocks, 0 odd cells, 0 circular references

      Receipts (Jan!B2): input, 1 typed value
        100

      Tax (Jan!B3): final figure, 1 formula
        =B2*0.06
        one cell: Receipts (Jan!B2)

      Receipts (Feb!B2): input, 1 typed value
        200

      Tax (Feb!B3): final figure, 1 formula
        =B2*0.06
        one cell: Receipts (Feb!B2)

      Tax (Year!B3): final figure, 1 formula
        =SUM(Jan:Dec!B3)
        unknown cells: JAN:DEC! (Year!B3)

      JAN:DEC! (Year!B3): not in the listing, can't be traced

      """,
  )
}

test "a sheets line that leaves out a sheet is refused" with scenarios {
  with_tool(() => {
    expect run_command(
      "--text",
      input: "# First quarter\nsheets Jan Mar Year\n{jan}{feb}{mar}{year}",
    )
      == CommandResult {
        exit_code: 1,
        stderr: "formula-map: line 2: this line leaves out the sheet Feb\n",
      }
  })
}

test "a lookup over whole columns keeps the rows of text under their headings" with scenarios {
  codes = "[Codes]\nA1 Code\nB1 Account\nC1 Limit\nA2 R\nB2 Rent\nA3 F\nB3 Fuel\n"
    + "A4 M\nB4 Meals\nC4 50%\n[Ledger]\nA2 R\nB2 =VLOOKUP(A2,Codes!A:B,2,0)\n"
  expect_outline("--to Ledger!B2", codes, """
    2 references in 1 formula: 3 blocks, 0 odd cells, 0 circular references
    Traced to Ledger!B2

    Code … Account (Codes!A2:B4): input, 6 typed values
      R … Meals

    A2 (Ledger!A2): input, 1 typed value
      R

    R (Ledger!B2): final figure, 1 formula
      =VLOOKUP(A2,Codes!A:B,2,0)
      one cell: A2 (Ledger!A2)
      lookup: Code … Account (Codes!A2:B4)

    """)
  with_tool(() => {
    expect run_command("--text --from Codes!B2", input: codes).stdout
      .contains("  lookup: Code … Account (Codes!A2:B4)\n")
  })
}

test "another workbook's cell can't be traced, unless the listing has its sheet" with scenarios {
  expect_outline(
    "--to B1",
    "A1 5\nB1 =A1+[Prior.xlsx]Return!B2\n",
    """
      2 references in 1 formula: 3 blocks, 0 odd cells, 0 circular references
      Traced to B1
      May be incomplete: 1 formula can't be traced

      A1: input, 1 typed value
        5

      B1: final figure, 1 formula
        =A1+[Prior.xlsx]Return!B2
        one cell: A1
        unknown cells: [PRIOR.XLSX]RETURN! (B1)

      [PRIOR.XLSX]RETURN! (B1): not in the listing, can't be traced

      """,
  )
}

test "a circle through two sheets is traced whole, and its arrows stay circular" with scenarios {
  sheets = """
    [Federal]
    A1 Income
    B1 90,000
    A2 Tax
    B2 =(B1-State!B1)*0.21
    A3 Refund
    B3 =20000-B2
    [State]
    A1 State tax
    B1 =(Federal!B1-Federal!B2)*0.05
    """
  expect_outline("--to Federal!B2", sheets, """
    4 references in 2 formulas: 3 blocks, 0 odd cells, 1 circular reference
    Traced to Federal!B2

    Income (Federal!B1): input, 1 typed value
      90,000

    Tax (Federal!B2): calculation, 1 formula
      =(B1-State!B1)*0.21
      one cell: Income (Federal!B1)
      circular: State tax (State!B1)
      ! B2 depends on itself, B2 ← State!B1 ← B2

    State tax (State!B1): calculation, 1 formula
      =(Federal!B1-Federal!B2)*0.05
      one cell: Income (Federal!B1)
      circular: Tax (Federal!B2)

    """)
}

test "another workbook's sheet that's listed is traced, and its other cells are empty"
    with scenarios {
  sheets = """
    [Now]
    B1 =[Prior.xlsx]Return!B2+[Prior.xlsx]Return!B9
    [[Prior.xlsx]Return]
    B2 500
    """
  expect_outline("--to Now!B1", sheets, """
    2 references in 1 formula: 3 blocks, 0 odd cells, 0 circular references
    Traced to Now!B1

    B1 (Now!B1): final figure, 1 formula
      =[Prior.xlsx]Return!B2+[Prior.xlsx]Return!B9
      one cell: B2 ('[Prior.xlsx]Return'!B2)
      one cell: B9 ('[Prior.xlsx]Return'!B9)

    B2 ('[Prior.xlsx]Return'!B2): input, 1 typed value
      500

    B9 ('[Prior.xlsx]Return'!B9): not in the listing, empty

    """)
}
