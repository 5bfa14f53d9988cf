import ./listing

const two_sheets = "[Assets]\nB2 5\nB3 6\n[Form 4562]\nB2 7\nname Costs Assets!$B$2:$B$3"

fn located(cells: Str, text: Str) -> Text {
  book = listing.parse(cells)
  book.locate(parse(book, text))
}

test "a place is written as it would be in a formula" {
  expect located(two_sheets, each("Assets!B2", "assets!$b$2", " 'Assets' ! B2 ")) == "Assets!B2"
  expect located(two_sheets, each("Assets!B3:B2", "Assets!B2:Assets!B3", "costs")) == "Assets!B2:B3"
  expect located(two_sheets, "'Form 4562'!B:B") == "'Form 4562'!B1:B1048576"
}

test "an address needs its sheet only if the listing has several" {
  expect located(each("B2 5", "[Tax]\nB2 5", "Tax!B2 5"), "B2") == "B2"
  expect located("sheets Spare Tax\n[Tax]\nB2 5", "B2") == "Tax!B2"
  expect located("name Rate Rates!$B$1\n[Tax]\nB2 =Rate*Old!A1", "B2") == "Tax!B2"
  expect located(each(two_sheets, "B2 5\nTax!A1 6", "B2 5\n[Tax]"), "B2") fails Problem.no_sheet
}

test "anything but one reference is refused" {
  text =
    each("", "B", "B0", "B2:", "B2+1", "B2,B3", "B2 B3", "SUM(B2)", "Prior", "Jan:Dec!B2", "'B2")
  expect located("B2 5\nB3 6", text) fails Problem.unreadable
}

test "a place has to have something listed in it" {
  expect located(
    "B2 =C2\nname Spare $D$1",
    each("C2", "C:D", "Spare", "Other!B2"),
  ) fails Problem.nothing_listed
  expect located("", "B2") fails Problem.nothing_listed
}

test "any text is a place that has a listed cell, or is refused" (text: Text) {
  book = listing.parse(two_sheets)
  area = parse(book, each("", "Assets!", "Assets!B2", "Costs") + text) catch _ { return }
  expect book.cells.keys().any(cell => area.has(cell))
}

expect located(
  "sheets Jan Feb\nJan!B2 5\nFeb!B2 6",
  each("Jan:Feb!B2", "'Jan:Feb'!B2", "Jan:Jan!B2"),
) fails Problem.unreadable
