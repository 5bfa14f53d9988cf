import ./helpers { area, cell }

expect [1, 26, 27, 702, 703, 16_384].map(column_letters).join(" ") == "A Z AA ZZ AAA XFD"

test "every column's letters read back" {
  for column in 1..=last_column { expect parse_column(column_letters(column)) == column }
}

expect parse_address(2, "ab12") == Address { sheet: 2, row: 12, column: 28 }
expect cell("XFD1048576").a1() == "XFD1048576"

test "what isn't on a sheet isn't an address" {
  expect parse_address(0, each("", "A", "7", "A0", "XFE1", "A1048577", "A1B", "é1", "A-1")) is none
}

expect area("C9:B2").a1() == "B2:C9"
expect area("B2:C3").cells().map(address => address.a1()).join(" ") == "B2 C2 B3 C3"
expect area("B2:C3").overlaps(area("C3:D9")) and not area("B2:C3").overlaps(area("D3:D9"))
expect area("B5").hull(area("D2:D3")) == area("B2:D5")
