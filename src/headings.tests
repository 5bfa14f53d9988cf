import random
import ./helpers { area, fill, outlined }
import ./listing

fn named(cells: Str, lines: [Text]) -> Text {
  book = listing.parse(lines.join("\n"))
  name = Headings(book).name(area(cells))
  "{name.title}|{name.detail}"
}

test "each part of a table is named after its headings and its labels" {
  sheet: List<Text> = ["B1 Gross\nC1 Tax\nA2 Jan\nA3 Feb\nA4 Mar\nA5 Total", fill("B2:C5", "1")]
  expect named("C2:C4", sheet) == "Tax|Jan … Mar"
  expect named("C3:C4", sheet) == "Tax|Feb … Mar"
  expect named("B5:C5", sheet) == "Total|Gross … Tax"
  expect named("C3", sheet) == "Feb · Tax|"
  expect named("B2:C4", sheet) == "Gross … Tax|Jan … Mar"
}

expect named("C2", ["C1 Amount\nA2 1a\nB2 Wages\nC2 5"]) == "Wages|"

expect named("B3:C4", ["B1 Depreciation\nB2 2026\nC2 2027", fill("B3:C4", "1")])
  == "Depreciation|2026 … 2027"

expect named("B3:C4", ["A1 Vans\nB2 2026\nC2 2027", fill("B3:C4", "1")]) == "Vans|2026 … 2027"
expect named("B4:B5", ["B1 Tax\nB2 n/a\nB3 -", fill("B4:B5", "1")]) == "Tax|"

test "a heading that's far away, or on another sheet, isn't borrowed" {
  expect named("B4", ["B1 Tax\nB4 1"]) == "Tax|"
  expect named("B5", ["B1 Tax\nB5 1"]) == "|"
  expect named("B2", ["B2 1\nOther!B1 Tax"]) == "|"
}

test "a year is a heading at the very top of a column, or in a row of years" {
  expect named("B2:B3", ["B1 2026", fill("B2:B3", "1")]) == "2026|"
  expect named("C3:C4", ["B1 Plan\nC1 Plan\nB2 2026\nC2 2027", fill("B3:C4", "1")]) == "2027|"
}

test "a quoted year after a subtotal is a heading" {
  sections: List<Text> = [fill("B2:B4", "=A#"), "B5 =SUM(B2:B4)", `B6 "2027"`, fill("B7:B9", "=A#")]
  expect named("B7:B9", sections) == "2027|"
}

test "a year still heads a single-spaced table that comes after a spacer" {
  first_table = "B1 Tax\n" + fill("B2:B3", "1")
  expect named("B8:B9", [first_table, "B5 =SUM(B2:B3)\nB7 2027", fill("B8:B9", "1")]) == "2027|"
  expect named("B7:B9", [first_table, "B5 2027", fill("B7:B9", "1")]) == "2027|"
}

expect named("B8", ["B1 Tax\nB2 5\nB4 2000\nB6 5\nB8 2000\nB9 =SUM(B2:B8)"]) == "Tax|"

test "a title is across a spacer from a double-spaced grid's headings, but not a single-spaced one's" {
  top = "B1 Vans\nB3 Cost\nC3 Tax"
  expect named("B5:C7", [top, fill("B5:C5", "1"), fill("B7:C7", "1")]) == "Vans|Cost … Tax"
  expect named("B5:C6", [top, fill("B5:C6", "1")]) == "Cost … Tax|"
}

test "a heading reaches a cell, filled or not, unless three empty lines are between" (seed: u64) {
  var rng = random.new(seed)
  direction = each(Direction.all)
  heading = Address { sheet: 0, row: 2, column: 2 }
  distance = 1 + rng.below(12)
  cell = heading.step(direction, distance)

  // Numbers off to the side keep some of the lines from being empty.
  used = List.filled_by(15, at => at + 1).filter(_ => rng.below(3) == 0)
  numbers = used.map(at => "{heading.step(direction, at).step(direction.sideways(), 5).a1()} 1")
  is_divided = any start in 1..distance - 2 {
    every at in start..start + 3 { not used.has(at) }
  }

  sheet: List<Text> = ["B2 Tax", each("", "{cell.a1()} 1")]
  expect named(cell.a1(), sheet + numbers) == if is_divided { "|" } else { "Tax|" }
}

expect named("B3:Z4", ["A1 Vans\nB2 Cost\nC2 Tax"]) == "Vans|Cost"

test "a typed 2000 at the top of a column is called out, and doesn't name it" {
  text =
    outlined(["B1 Children\nC1 Credit\nC2 2000", fill("B2:B5", "1"), fill("C3:C5", "=B#*2000")])
  expect text.contains(each("Credit (C2:C5): final figure", "C2 is typed: 2000"))
}

test "under a heading, the size of an amount changes nothing else in the map" (seed: u64) {
  var rng = random.new(seed)
  (amount, row) = (1850 + rng.below(300), 2 + rng.below(5))
  column = each("A", "B")
  rows = fill("A2:A6", "5") + fill("B2:B6", "=A#*2")
  others = rows.lines().filter(line => not line.starts_with("{column}{row} ")).join("\n")
  sheet: List<Text> = ["A1 Cost\nB1 Tax\nA7 =SUM(A2:A6)", others]
  expect outlined(sheet + ["{column}{row} {amount}"])
    == outlined(sheet + ["{column}{row} 7777"]).replace("7777", "{amount}")
}

test "an empty cell doesn't take a distant heading" {
  expect outlined(["A1 Name\nB1 Hours\nC1 Total pay\nA2 Ann\nB2 3\nC2 =B2*2\nA4 =Z1*2"]) == """
    2 references in 2 formulas: 4 blocks, 0 odd cells, 0 circular references

    Ann · Hours (B2): input, 1 typed value
      3

    Ann · Total pay (C2): final figure, 1 formula
      =B2*2
      one cell: Ann · Hours (B2)

    Ann (A4): final figure, 1 formula
      =Z1*2
      one cell: Z1

    Z1: not in the listing, empty

    """
}
