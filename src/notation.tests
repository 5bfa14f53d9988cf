import ./helpers { cell }

// Reads a reference in a formula at C5, and writes it as a copy at D7 would, with what was left.
fn copied(text: Str) -> Text {
  var known = Sheets(), input = scan.new(text)
  _ = known.add_listed("Home")
  found = read_reference(edit input, edit known, cell("C5")) else return "none|{input.rest}"
  "{known.prefix(found.sheet)}{found.a1(cell("D7"))}|{input.rest}"
}

expect copied("b5+1") == "Home!C7|+1"
expect copied("$B5") == "Home!$B7|"
expect copied("HOME!B$5") == "Home!C$5|"
expect copied("$B$2:B5)") == "Home!$B$2:C7|)"
expect copied("B9:A1") == "Home!B3:C11|"
expect copied("A:$B") == "Home!$B:B|"
expect copied("3:4") == "Home!5:6|"
expect copied("Rates!A1:Rates!B2") == "Rates!B3:C4|"
expect copied("'Bob''s K-1'!$A$1") == "'Bob''s K-1'!$A$1|"
expect copied("[2025.xlsx]Return!$A$1") == "'[2025.xlsx]Return'!$A$1|"
expect copied("A1:INDEX(") == "Home!B3|:INDEX("

test "what only looks like a reference is left unread" {
  text =
    each("LOG10(2)", "Q1_total", "TAX", "12", "1.5", "T1[Cost]", "Q1:Q4!B2", "'a:b'!B2", "'open")
  expect copied(text) == "none|{text}"
}
