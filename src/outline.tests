import random
import ./grid { Address, Direction }
import ./helpers { fill, map_of, outlined }

test "a small ledger" {
  sheet: List<Text> = [
    "A1 Sales\nB1 Tax\nC1 Owed",
    fill("A2:A6", "#00"),
    fill("B2:B3", "=A#*Rate") + "B4 31.50\n" + fill("B5:B6", "=A#*Rate"),
    "C2 =B2\n" + fill("C3:C6", "=C~+B#"),
  ]
  expect outlined(sheet) == """
    17 references in 9 formulas: 5 blocks, 1 odd cell, 0 circular references

    Sales (A2:A6): input, 5 typed values
      200 … 600

    Tax (B2:B6): calculation, 4 copies
      =A2*Rate
      row by row: Sales (A2:A6)
      unknown cells: RATE (B2:B6)
      ! B4 is typed: 31.50, instead of =A4*RATE

    Owed (C2): calculation, 1 formula
      =B2
      one cell: Tax (B2:B6)

    Owed (C3:C6): final figure, 4 copies
      =C2+B3
      running balance: Owed (C2)
      running balance: itself
      row by row: Tax (B2:B6)

    RATE (B2:B6): not in the listing, can't be traced

    """
}

test "a paste is one callout, and an edited formula is another" {
  text = outlined([fill("B1:B3", "=A#"), fill("B4:B6", "1"), "B7 =-A7", fill("B8:B9", "=A#")])
  expect text.contains(
    "  ! B4:B6 are typed numbers, instead of =A4\n  ! B7 has another formula, instead of =A7\n"
  )
  expect text.contains("B7: breaks a pattern, 1 formula\n  =-A7\n")
}

test "a circle is shown by its cells" {
  expect outlined(["A1 =Tax!B2\nTax!B2 =Sheet1!A1"])
    .contains("! A1 depends on itself, A1 ← Tax!B2 ← A1\n")
  expect outlined(["A1 =A20", fill("A2:A20", "=A~")])
    .contains("A1 ← A20 ← A19 ← A18 ← A17 ← A16 ← A15 ← … ← A1\n")
}

expect not outlined(["A1 \u{1b}[2J Tax\nA2 =1"]).contains("\u{1b}")
expect outlined(["B1 =SUM(A1:INDEX(A:A,3))"]).contains("unknown cells: Calculated range (B1)")

expect outlined([fill("B1:B2", "=SUM(A#:A$9)"), "B3 5", "B4 =SUM(A4:A$9)"])
  .contains("B3 is typed: 5, instead of =SUM(A3:A$9)\n")

test "a typed 2000 at the top of a column is called out, and doesn't name it" {
  text =
    outlined(["B1 Children\nC1 Credit\nC2 2000", fill("B2:B5", "1"), fill("C3:C5", "=B#*2000")])
  expect text.contains(each("Credit (C2:C5): final figure", "C2 is typed: 2000"))
}

test "under a heading, the size of an amount changes nothing else in the map" (seed: u64) {
  var rng = random.new(seed)
  (amount, row) = (1850 + rng.below(300), 2 + rng.below(5))
  column = each("A", "B")
  rows = fill("A2:A6", "5") + fill("B2:B6", "=A#*2")
  others = rows.lines().filter(line => not line.starts_with("{column}{row} ")).join("\n")
  sheet: List<Text> = ["A1 Cost\nB1 Tax\nA7 =SUM(A2:A6)", others]
  expect outlined(sheet + ["{column}{row} {amount}"])
    == outlined(sheet + ["{column}{row} 7777"]).replace("7777", "{amount}")
}

test "a balance with an edited cell" {
  sheet: List<Text> = [
    "A1 Paid\nB1 Balance",
    "B2 100",
    "A3 1\nB3 =B2-A3",
    "A4 2\nB4 =B3-A4",
    "A5 3\nB5 =B4-A5+7",
    "A6 4\nB6 =B5-A6",
    "A7 5\nB7 =B6-A7",
  ]
  expect outlined(sheet) == """
    10 references in 5 formulas: 4 blocks, 1 odd cell, 0 circular references

    Balance (B2): input, 1 typed value
      100

    Paid (A3:A7): input, 5 typed values
      1 … 5

    Balance (B3:B7): final figure, 4 copies
      =B2-A3
      running balance: Balance (B2)
      running balance: itself
      running balance: Balance (B5)
      row by row: Paid (A3:A7)
      ! B5 has another formula, instead of =B4-A5

    Balance (B5): breaks a pattern, 1 formula
      =B4-A5+7
      one cell: Balance (B3:B7)
      one cell: Paid (A3:A7)

    """
}

test "a circle through the column that a lookup searches" {
  sheet: List<Text> = [
    "A1 Income\nB1 Rate\nD1 From\nE1 Percent",
    "A2 50,000\nB2 =VLOOKUP(A2,D2:E3,2)\nD2 0\nE2 10%",
    "D3 =B2*1000\nE3 12%",
  ]
  expect outlined(sheet) == """
    3 references in 2 formulas: 4 blocks, 0 odd cells, 1 circular reference

    Income (A2): input, 1 typed value
      50,000

    Rate (B2): calculation, 1 formula
      =VLOOKUP(A2,D2:E3,2)
      one cell: Income (A2)
      lookup: From … Percent (D2:E3)
      circular: From (D3)
      ! B2 depends on itself, B2 ← D3 ← B2

    From … Percent (D2:E3): input, 3 typed values
      0 … 12%

    From (D3): calculation, 1 formula
      =B2*1000
      circular: Rate (B2)

    """
}

test "a circle through the edge that a two-argument LOOKUP searches" {
  expect outlined(["A2 5\nB2 =LOOKUP(A2,D2:E3)\nD2 1\nE2 10\nD3 =B2*1000\nE3 20"]) == """
    3 references in 2 formulas: 4 blocks, 0 odd cells, 1 circular reference

    A2: input, 1 typed value
      5

    B2: calculation, 1 formula
      =LOOKUP(A2,D2:E3)
      one cell: A2
      lookup: D2:E3
      circular: D3
      ! B2 depends on itself, B2 ← D3 ← B2

    D2:E3: input, 3 typed values
      1 … 20

    D3: calculation, 1 formula
      =B2*1000
      circular: B2

    """
}

test "a balance that looks up its own earlier row" {
  sheet: List<Text> = [
    "A1 Period\nB1 Paid\nC1 Balance",
    "A2 0\nC2 900",
    "A3 1\nB3 30\nC3 =VLOOKUP(A3-1,$A$2:$C$5,3,FALSE)-B3",
    "A4 2\nB4 40\nC4 =VLOOKUP(A4-1,$A$2:$C$5,3,FALSE)-B4",
    "A5 3\nB5 50\nC5 =VLOOKUP(A5-1,$A$2:$C$5,3,FALSE)-B5",
  ]
  expect outlined(sheet) == """
    9 references in 3 formulas: 4 blocks, 0 odd cells, 0 circular references

    Period … Balance (A2:C2): input, 2 typed values
      0 … 900

    Period (A3:A5): input, 3 typed values
      1 … 3

    Paid (B3:B5): input, 3 typed values
      30 … 50

    Balance (C3:C5): final figure, 3 copies
      =VLOOKUP(A3-1,$A$2:$C$5,3,FALSE)-B3
      row by row: Period (A3:A5)
      lookup: Period … Balance (A2:C2)
      lookup: Period (A3:A5)
      lookup: Paid (B3:B5)
      lookup: itself
      row by row: Paid (B3:B5)

    """
}

test "a dash and a number stored as text are called out" {
  sheet: List<Text> = [
    "A1 Pay\nB1 Tax",
    "A2 200\nB2 =A2*0.06",
    "A3 300\nB3 -",
    "A4 400\nB4 =A4*0.06",
    "A5 500\nB5 =A5*0.06",
    "A6 600\nB6 \"45.00\"",
    "A7 700\nB7 =A7*0.06",
    "A8 800\nB8 =A8*0.06",
    "B9 =SUM(B2:B8)",
  ]
  expect outlined(sheet) == """
    6 references in 6 formulas: 3 blocks, 2 odd cells, 0 circular references

    Pay (A2:A8): input, 7 typed values
      200 … 800

    Tax (B2:B8): calculation, 5 copies
      =A2*0.06
      row by row: Pay (A2:A8)
      ! B3 is typed: -, instead of =A3*0.06
      ! B6 is typed: 45.00, instead of =A6*0.06

    Tax (B9): final figure, 1 formula
      =SUM(B2:B8)
      total: Tax (B2:B8)

    """
}

type Entry = copied | edited | number | stand_in | words

// Whether these entries, which lead away from a cell, reach a copy before any words.
fn reach_a_copy(entries: [Entry]) -> Bool {
  entries.first_where(entry => entry is :copied | :words) is some(:copied)
}

test "a dash or a quoted number is a typed number between copies, and else text" (seed: u64) {
  var rng = random.new(seed)
  direction = Direction.all[rng.below(2)]
  choices: List<Entry> = [:copied, :copied, :copied, :stand_in, :stand_in, :number, :words]
  var entries = List.filled_by(3 + rng.below(8), _ => choices[rng.below(choices.size)])
  if rng.below(2) == 0 { entries[rng.below(entries.size)] = :edited }

  // Each copy reads the input beside it, or the cell before it.
  (read_direction, written) = (Direction.all[rng.below(2)], each("-", `"-"`, `"45.00"`, `"($3)"`))
  shown = written.trim_chars("\"")
  var lines = List<Text>(), plain_lines = List<Text>()
  for index, entry in entries {
    at = Address { sheet: 0, row: 3, column: 3 }.step(direction, index)
    formula = "={at.step(read_direction, -1).a1()}*2"
    is_between = reach_a_copy(entries[..index].reversed()) and reach_a_copy(entries[index..])
    (content, plain): (Text, Text) = match entry {
      :copied => (formula, formula)
      :edited => ("{formula}+1", "{formula}+1")
      :number => ("12", "12")
      :stand_in => (written, if is_between { "7777" } else { "~{shown}" })
      :words => ("Heading", "Heading")
    }

    input = "{at.step(direction.sideways(), -1).a1()} 5"
    lines.push("{input}\n{at.a1()} {content}")
    plain_lines.push("{input}\n{at.a1()} {plain}")
  }

  expect outlined(lines) == outlined(plain_lines).replace("7777", shown).replace("~", "")
}

test "a quoted year between the copies in a row doesn't name its column" {
  text = outlined([fill("A1:B1", "=Old!@1"), `C1 "2026"`, "D1 =Old!D1", fill("C2:C3", "=Z#")])
  expect text.contains(each("C1 is typed: 2026", "\nC2:C3 (Sheet1!C2:C3): final figure"))
}

test "a double-spaced ledger" {
  sheet: List<Text> = [
    "A1 Miles\nB1 Deduction\nC1 To date",
    "A2 10\nB2 =A2*0.7\nC2 =SUM(B$2:B2)",
    "A4 20\nB4 =A4*0.7\nC4 =SUM(B$2:B4)",
    "A6 30\nB6 25\nC6 =SUM(B$2:B6)",
    "A8 40\nB8 =A8*0.7\nC8 =SUM(B$2:B8)",
    "A10 50\nB10 =A10*0.7\nC10 =SUM(B$2:B10)",
  ]
  expect outlined(sheet) == """
    9 references in 9 formulas: 3 blocks, 1 odd cell, 0 circular references

    Miles (A2:A10): input, 5 typed values
      10 … 50

    Deduction (B2:B10): calculation, 4 copies
      =A2*0.7
      row by row: Miles (A2:A10)
      ! B6 is typed: 25, instead of =A6*0.7

    To date (C2:C10): final figure, 5 copies
      =SUM(B$2:B2)
      running balance: Deduction (B2:B10)

    """
}

test "quarters with a spacer column between them" {
  sheet: List<Text> = [
    "D1 Q1\nF1 Q2\nH1 Q3\nJ1 Q4",
    "A2 Paid\nD2 100\nF2 110\nH2 120\nJ2 130",
    "A3 Owed\nB3 900\nD3 =B3-D2\nF3 =D3-F2\nH3 =F3-H2\nJ3 =H3-J2",
  ]
  expect outlined(sheet) == """
    8 references in 4 formulas: 3 blocks, 0 odd cells, 0 circular references

    Paid (D2:J2): input, 4 typed values
      100 … 130

    Owed (B3): input, 1 typed value
      900

    Owed (D3:J3): final figure, 4 copies
      =B3-D2
      running balance: Owed (B3)
      running balance: itself
      column by column: Paid (D2:J2)

    """
}

test "a lone empty row divides two accounts" {
  sheet: List<Text> = [
    "A1 Paid\nB1 Balance",
    "B2 500",
    "A3 30\nB3 =B2-A3",
    "A4 40\nB4 =B3-A4",
    "A5 50\nB5 =B4-A5",
    "B7 800",
    "A8 80\nB8 =B7-A8",
    "A9 90\nB9 =B8-A9",
    "A10 100\nB10 =B9-A10",
  ]
  expect outlined(sheet) == """
    12 references in 6 formulas: 6 blocks, 0 odd cells, 0 circular references

    Balance (B2): input, 1 typed value
      500

    Paid (A3:A5): input, 3 typed values
      30 … 50

    Balance (B3:B5): final figure, 3 copies
      =B2-A3
      running balance: Balance (B2)
      running balance: itself
      row by row: Paid (A3:A5)

    Balance (B7): input, 1 typed value
      800

    Paid (A8:A10): input, 3 typed values
      80 … 100

    Balance (B8:B10): final figure, 3 copies
      =B7-A8
      running balance: Balance (B7)
      running balance: itself
      row by row: Paid (A8:A10)

    """
}

test "the sheets line gives the order of the cards" {
  map = map_of("[Year]\nB2 =Feb!B2+Jan!B2\nFeb!B2 5\nJan!B2 6\nsheets Jan Feb Year")
  expect View.of(map, none).captions.map(caption => copy caption.place)
    == ["Jan!B2", "Feb!B2", "Year!B2"]
}

test "a variable of LET hides a defined name, other than in its own value" {
  sheet: List<Text> = [
    "name Tax $B$3\nname Rate $B$2",
    "B1 50000\nB2 20%",
    "B3 =LET(tax,B1*B2,MAX(tax,0))",
    "D5 =LET(rate,Rate/2,B1*rate)",
  ]
  expect outlined(sheet) == """
    8 references in 2 formulas: 6 blocks, 0 odd cells, 0 circular references

    B1: input, 1 typed value
      50000

    B2: input, 1 typed value
      20%

    B3: final figure, 1 formula
      =LET(tax,B1*B2,MAX(tax,0))
      one cell: B1
      one cell: B2
      unknown cells: TAX (B3)

    D5: final figure, 1 formula
      =LET(rate,Rate/2,B1*rate)
      one cell: B2
      one cell: B1
      unknown cells: RATE (D5)

    TAX (B3): not in the listing, can't be traced

    RATE (D5): not in the listing, can't be traced

    """
}

// Reads the sheet whose prefix is ~, in each way that a formula can.
const readers = """
  A1 5
  B1 =A1+~B1
  B2 7
  B3 =A3+~B3
  B4 =A4+~B4
  D1 =VLOOKUP(A1,~A:B,2)+SUM(~$B$1:$B$3)
  """

test "another workbook's sheet that isn't listed is like a run that can't be traced" {
  prefix = each("[PRIOR.XLSX]RETURN!", "[1]RETURN!", `'C:\TAX\[2025 FINAL.XLSX]BOB''S K-1'!`)
  expected = outlined([readers.replace("~", "JAN:DEC!")]).replace("JAN:DEC!", prefix)
  expect outlined([readers.replace("~", prefix)]) == expected

  // It's the same by a defined name, or by one for each end.
  names = "name Costs {prefix}$B$1:$B$3\nname First {prefix}$B$1\nname Last {prefix}$B$3"
  written = each("Costs", "First:Last")
  expect outlined([readers.replace("~$B$1:$B$3", written).replace("~", prefix), names])
    == expected.replace("SUM({prefix}$B$1:$B$3)", "SUM({written})")
}

test "one that's listed is followed like any other, wherever it comes in the listing" {
  listed = each("[~]\nB1 3", "[~]", "'~'!B1 3")
  parts: List<Text> = [
    "[Now]\n" + readers.replace("~", "'~'!") + "\nname Top '~'!$B$1\nE1 =Top",
    listed,
  ]
  text = each(parts, parts.reversed()).join("\n")
  expect outlined([text.replace("~", "[Prior.xlsx]Form 1")])
    == outlined([text.replace("~", "Form 1")]).replace("Form 1", "[Prior.xlsx]Form 1")
}

test "copies match, whether or not another workbook's sheet is quoted" {
  expect outlined(["B1 =[Prior.xlsx]Return!B1\nB2 ='[prior.xlsx]return'!B2"])
    .contains("B1:B2: final figure, 2 copies\n")
}

test "an empty cell doesn't take a distant heading" {
  expect outlined(["A1 Name\nB1 Hours\nC1 Total pay\nA2 Ann\nB2 3\nC2 =B2*2\nA4 =Z1*2"]) == """
    2 references in 2 formulas: 4 blocks, 0 odd cells, 0 circular references

    Ann · Hours (B2): input, 1 typed value
      3

    Ann · Total pay (C2): final figure, 1 formula
      =B2*2
      one cell: Ann · Hours (B2)

    Ann (A4): final figure, 1 formula
      =Z1*2
      one cell: Z1

    Z1: not in the listing, empty

    """
}
