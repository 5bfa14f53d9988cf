import ./grid { Area }
import ./helpers { cell }
import ./sheets { Sheets }

fn two_sheets() -> Scope {
  var names = Scope.new()
  for name in ["Home", "Rates"] { _ = names.sheets.add_listed(name) }
  names
}

fn pattern(home: Str, source: Str) -> Pattern {
  var names = two_sheets()
  parse(source, edit names, cell(home))
}

test "copies have one pattern, whatever their case and spacing" {
  expect pattern("C2", "A2*$B$1") == pattern("C9", "a9 * $b$1")
  expect pattern("C2", "$A2*C$1") == pattern("F7", "$A7*F$1")
  expect pattern("C2", "SUM(B$2:B2)") == pattern("C9", "sum( Home!B$2:B9 )")
  expect pattern("C2", "SUM(B2:B$5)") == pattern("C9", "SUM(B$5:B9)")
}

test "a space may come between any two parts of a formula" {
  parts = each(
    "SUM ( A1 : $A$3 )",
    "SUM ( a : b , 1 : 2 )",
    "Rates ! A1 : RATES ! A3",
    "'Rates' ! B2 * LOG10 ( A1 )",
    "SUM ( Q1 : Q4 ! B2 ) + Old ! Rate",
    "IF ( A1 < 0 , #n/a , T[Cost] )",
  )
    .words()
    .list()
  at = each(0..12)
  spaced = List.filled_by(parts.size, i => "{parts[i]}{if i == at { " \t" } else { "" }}")
  expected = pattern("C2", parts.join("").upper_ascii())
  expect pattern("C2", spaced.join("")) == expected and pattern("C2", parts.join(" ")) == expected
}

test "a space in a string or a name is kept" {
  text = each(`"a : (b"`, "'a ! b'!B2", "T[A : (B)]")
  var names = two_sheets()
  found = parse(text, edit names, cell("C2"))
  expect found.formula_at(cell("C2"), names.sheets) == "={text}"
}

expect pattern("C2", "Rates!A1:rates!A3") == pattern("C2", "Rates!A1:A3")

test "a defined name is its cells, unless it's called as a function" {
  var names = two_sheets()
  fixed = pattern("C2", "$A$1")
  for name in ["Offset", "Fiyatı"] { _ = names.define(name, fixed.references()[0]) }
  expect parse(each("OFFSET ", "Fiyatı"), edit names, cell("C2")) == fixed
  expect parse("Offset(B1,1,1)", edit names, cell("C2")) == pattern("C2", "OFFSET(B1,1,1)")
}

test "formulas that only look alike have different patterns" {
  expect pattern("C2", "A2*B1") != pattern("C3", each("A2*B1", "A3*B1", "B2*A3", "A3+B2", "A3*$B2"))
  expect pattern("C2", "A2*0.21") != pattern("C3", "A3*0.12")
  expect pattern("C2", "A2") != pattern("C3", "Rates!A3")
  expect pattern("C2", `A2&"A2"`) != pattern("C3", each(`A3&"A3"`, `A3&"a2"`))
}

test "strings, numbers and functions aren't references" {
  found = pattern("C2", `IF(A2="say ""B2""",LOG10(1E5),#N/A)+.5e-3+TRUE`)
  expect found.operands().size == 1
  expect found.untraced().is_empty()
}

test "references that can't be followed are kept" {
  name = each("RATE", "#REF!", "#REF!#REF!", "OLD!#REF!", "OLD!RATE", "T[[#ALL],[A1]]")
  expect pattern("C2", "SUM({name})+1").untraced() == [name]
  expect pattern("C2", `INDIRECT("B2")`).untraced() == ["INDIRECT"]
}

test "an address on sheets that can't be followed moves when it's copied" {
  sheets = each("#REF!", "Q1:Q4!", "'A 1:A 9'!")
  found = pattern("C2", "SUM({sheets}$B$2:C9)")
  expect found.untraced() == [sheets] and found.operands().is_empty()
  expect found.formula_at(cell("D3"), two_sheets().sheets) == "=SUM({sheets}$B$2:D10)"
  expect pattern("C2", "{sheets}B:B 1:1") fails Problem.intersection
}

test "a range's second end moves, though its first can't be followed" {
  first = each("#REF!", "Old!Rate")
  expect pattern("C2", "SUM({first}:B2)") == pattern("C3", "SUM({first}:B3)")
}

test "a colon joins names and ranges into one range" {
  var names = two_sheets()
  _ = names.define("First", pattern("C2", "$A$1").references()[0])
  _ = names.define("Last", pattern("C2", "$B$8:$B$9").references()[0])
  (written, meant) = each(
    ("First:Last", "$A$1:$B$9"),
    ("First:A5", "$A$1:A5"),
    ("ROWS(A5 : First)", "ROWS($A$1:A5)"),
    ("A2:A1:B3", "A1:B3"),
    ("Home!A1:Rates!A3", "A1:(Rates!A3)"),
  )
  expect parse(written, edit names, cell("C2")).operands() == pattern("C2", meant).operands()
}

test "a range whose ends can't be known isn't mistaken for two cells" {
  range =
    each("A1:INDEX(A1:A9,B1)", "IF(B1,A1,A2):A9", "(A1):(A3)", "A$1:A2:A3", "Home!A1:Rates!A3")
  expect pattern("C2", "SUM({range})").untraced() == [unknown_range]
}

test "a reference's role comes from the function around it" {
  found = pattern("C2", "INDEX(A1:A9,MATCH(B2,D1:D9,0))+ROWS(C$2:C2)+OFFSET(C2,B1,0)")
  expect found.operands().map(operand => operand.role.name).join(" ")
    == "indexed searched searched position position value"
}

expect pattern("C2", "round(B2 * rates!$B$1, 2)").formula_at(cell("C7"), two_sheets().sheets)
  == "=ROUND(B7*Rates!$B$1,2)"

test "broken formulas are refused" {
  expect pattern("C2", each("", "A1+", "A1:")) fails Problem.unfinished
  expect pattern("C2", each("SUM(A1", "A1)", "T[a")) fails Problem.unbalanced
  expect pattern("C2", each("\"a", "'a!B2")) fails Problem.unclosed_quote
  expect pattern("C2", each("A1×2", "$", "A1?")) fails Problem.stray_character
}

test "an intersection is refused, however its sides are written" {
  sides = ["B:B", "(1:1)", "INDEX(A1:B2,1,0)", "Rates!A1"]
  expect pattern("C2", "{sides[each(0..4)]} {sides[each(0..4)]}") fails Problem.intersection
  expect pattern("C2", each("Costs 1:1", "1:1 Costs", "B:B T[Cost]")) fails Problem.intersection
}

expect pattern("C2", "LAMBDA(x,x+1)(A1)+B1#").operands().size == 2

fn months() -> Scope {
  Scope(Sheets.from_line(["Jan", "Feb", "Q1", "Bob's K-1", "2026"]) else panic("none is repeated"))
}

fn with_months(source: Str) -> Pattern {
  var names = months()
  parse(source, edit names, cell("C2"))
}

test "a run reads each sheet from one end to the other, however it's written" {
  found = with_months(each("Feb:2026!B2", "2026 : feb ! b2", "'Feb:2026'!B2", "'2026':'Feb'!B2"))
  expect found.operands().map(operand => operand.reference.at(cell("C2")))
    == List.filled_by(4, i => Area { ..cell("B2").area(), sheet: 1 + i })
  expect found == with_months("Feb:2026!B2") and found.reference_count() == 1
}

test "runs match only if they have the same sheets" {
  expect with_months("Jan:Feb!B2") != with_months(each("Jan:Q1!B2", "Feb:Q1!B2", "Jan!B2"))
  expect with_months("Jan:Jan!B2") != with_months("Jan!B2")
}

test "a run is spelled as a run" {
  (written, copied) = each(
    ("q1:JAN!B2", "Jan:Q1!C3"),
    ("Jan:Jan!B:B", "Jan:Jan!C:C"),
    ("Jan:'Bob''s K-1'!B$2:B9", "'Jan:Bob''s K-1'!C$2:C10"),
    ("Jan:Feb!B2:Jan:Feb!B9", "Jan:Feb!C3:C10"),
  )
  expect with_months(written).formula_at(cell("D3"), months().sheets) == "={copied}"
}

test "a run with an end that isn't on the line can't be traced, even if that sheet is mentioned" {
  sheets = each("JAN:DEC!", "DEC:JAN!", "'JAN:FEB:Q1'!", "[2025.XLSX]JAN:FEB!")
  found = with_months("Dec!A1+SUM({sheets}B2)")
  expect found.untraced() == [sheets] and found.operands().size == 1
}

expect with_months("SUM(Jan:Feb!Rate)").untraced() == ["JAN:FEB!RATE"]
expect with_months(each("Jan:Feb!B2:Jan!B9", "Jan!B2:Jan:Feb!$B$9")).untraced() != []
expect with_months("Jan:Feb!B:B 1:1") fails Problem.intersection

fn roles_in(source: Str) -> Text {
  pattern("C2", source).operands().map(operand => operand.role.name).join(" ")
}

test "an array's separators don't divide the call around it, which it's still within" {
  expect roles_in("VLOOKUP(\{1,2;3,4},A1:B9,2)") == "first_column"
  expect roles_in("MATCH(1,\{A1})") == "searched"
}

test "a semicolon starts an argument as a comma does, and so does a decimal comma outside LET" {
  expect roles_in("VLOOKUP(1;A1:B9;2)") == "first_column"
  expect roles_in("VLOOKUP(0,5;A1:B9;2)") == "searched"
}

test "only round brackets have to match" {
  expect roles_in(each("MATCH(1},A1)+A2", "MATCH(\{1,A1)+A2")) == "searched value"
  expect pattern("C2", each("(A1}", "\{A1)")) fails Problem.unbalanced
}
