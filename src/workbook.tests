import ./helpers { area, cell, fill }
import ./listing

fn spacer_rows(text: Str) -> List<Int> {
  book = listing.parse(text)
  area("A1:A12").cells().filter(at => book.is_spacer(at, :down)).map(at => at.row)
}

test "spacers are the single empty rows between three or more that are used" {
  expect spacer_rows("A1 x\nA2 x\nC4 x\nA6 x\nB8 x\nA11 x") == [3, 5, 7]
  expect spacer_rows("A2 x\nA4 x\nA5 x\nA7 x").is_empty()
  expect spacer_rows("A2 x\nA4 x\nA6 x\nZ5 x").is_empty()
  expect spacer_rows("A2 x\nA4 x\nA6 x\nOther!A5 x") == [3, 5]
}

test "cells are neighbors across a spacer, unless one is among adjacent copies" {
  book = listing.parse(fill("B1:B2", "=A#") + "A2 1\nA4 1\nB4 =A4\nA6 1\nB6 =A6")
  expect book.neighbors(cell("A4"), :down) == [cell("A2"), cell("A6")]
  expect book.neighbors(cell("B4"), :down) == [cell("B3"), cell("B6")]
  expect book.neighbors(cell("A4"), :across)[1] == cell("B4")
  expect book.lattice(area("A2:B6")).count() == 6
}
