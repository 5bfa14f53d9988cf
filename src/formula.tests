import random { Rng }
import unicode
import ./grid { Area }
import ./helpers { cell, outlined }
import ./sheets { Sheets }

fn two_sheets() -> Scope {
  var names = Scope.new()
  for name in ["Home", "Rates"] { _ = names.sheets.add_listed(name) }
  names
}

fn pattern(home: Str, source: Str) -> Pattern {
  var names = two_sheets()
  parse(source, edit names, cell(home))
}

test "copies have one pattern, whatever their case and spacing" {
  expect pattern("C2", "A2*$B$1") == pattern("C9", "a9 * $b$1")
  expect pattern("C2", "$A2*C$1") == pattern("F7", "$A7*F$1")
  expect pattern("C2", "SUM(B$2:B2)") == pattern("C9", "sum( Home!B$2:B9 )")
  expect pattern("C2", "SUM(B2:B$5)") == pattern("C9", "SUM(B$5:B9)")
}

test "a space may come between any two parts of a formula" {
  parts = each(
    "SUM ( A1 : $A$3 )",
    "SUM ( a : b , 1 : 2 )",
    "Rates ! A1 : RATES ! A3",
    "'Rates' ! B2 * LOG10 ( A1 )",
    "SUM ( Q1 : Q4 ! B2 ) + Old ! Rate",
    "IF ( A1 < 0 , #n/a , T[Cost] )",
  )
    .words()
    .list()
  at = each(0..12)
  spaced = List.filled_by(parts.size, i => "{parts[i]}{if i == at { " \t" } else { "" }}")
  expected = pattern("C2", parts.join("").upper_ascii())
  expect pattern("C2", spaced.join("")) == expected and pattern("C2", parts.join(" ")) == expected
}

test "a space in a string or a name is kept" {
  text = each(`"a : (b"`, "'a ! b'!B2", "T[A : (B)]")
  var names = two_sheets()
  found = parse(text, edit names, cell("C2"))
  expect found.formula_at(cell("C2"), names.sheets) == "={text}"
}

expect pattern("C2", "Rates!A1:rates!A3") == pattern("C2", "Rates!A1:A3")

test "a defined name is its cells, unless it's called as a function" {
  var names = two_sheets()
  fixed = pattern("C2", "$A$1")
  for name in ["Offset", "Fiyatı"] { _ = names.define(name, fixed.references()[0]) }
  expect parse(each("OFFSET ", "Fiyatı"), edit names, cell("C2")) == fixed
  expect parse("Offset(B1,1,1)", edit names, cell("C2")) == pattern("C2", "OFFSET(B1,1,1)")
}

test "formulas that only look alike have different patterns" {
  expect pattern("C2", "A2*B1") != pattern("C3", each("A2*B1", "A3*B1", "B2*A3", "A3+B2", "A3*$B2"))
  expect pattern("C2", "A2*0.21") != pattern("C3", "A3*0.12")
  expect pattern("C2", "A2") != pattern("C3", "Rates!A3")
  expect pattern("C2", `A2&"A2"`) != pattern("C3", each(`A3&"A3"`, `A3&"a2"`))
}

test "strings, numbers and functions aren't references" {
  found = pattern("C2", `IF(A2="say ""B2""",LOG10(1E5),#N/A)+.5e-3+TRUE`)
  expect found.operands().size == 1
  expect found.untraced().is_empty()
}

test "references that can't be followed are kept" {
  name = each("RATE", "#REF!", "#REF!#REF!", "OLD!#REF!", "OLD!RATE", "T[[#ALL],[A1]]")
  expect pattern("C2", "SUM({name})+1").untraced() == [name]
  expect pattern("C2", `INDIRECT("B2")`).untraced() == ["INDIRECT"]
}

test "an address on sheets that can't be followed moves when it's copied" {
  sheets = each("#REF!", "Q1:Q4!", "'A 1:A 9'!")
  found = pattern("C2", "SUM({sheets}$B$2:C9)")
  expect found.untraced() == [sheets] and found.operands().is_empty()
  expect found.formula_at(cell("D3"), two_sheets().sheets) == "=SUM({sheets}$B$2:D10)"
  expect pattern("C2", "{sheets}B:B 1:1") fails Problem.intersection
}

test "a range's second end moves, though its first can't be followed" {
  first = each("#REF!", "Old!Rate")
  expect pattern("C2", "SUM({first}:B2)") == pattern("C3", "SUM({first}:B3)")
}

test "a colon joins names and ranges into one range" {
  var names = two_sheets()
  _ = names.define("First", pattern("C2", "$A$1").references()[0])
  _ = names.define("Last", pattern("C2", "$B$8:$B$9").references()[0])
  (written, meant) = each(
    ("First:Last", "$A$1:$B$9"),
    ("First:A5", "$A$1:A5"),
    ("ROWS(A5 : First)", "ROWS($A$1:A5)"),
    ("A2:A1:B3", "A1:B3"),
    ("Home!A1:Rates!A3", "A1:(Rates!A3)"),
  )
  expect parse(written, edit names, cell("C2")).operands() == pattern("C2", meant).operands()
}

test "a range whose ends can't be known isn't mistaken for two cells" {
  range =
    each("A1:INDEX(A1:A9,B1)", "IF(B1,A1,A2):A9", "(A1):(A3)", "A$1:A2:A3", "Home!A1:Rates!A3")
  expect pattern("C2", "SUM({range})").untraced() == [unknown_range]
}

test "a reference's role comes from the function around it" {
  found = pattern("C2", "INDEX(A1:A9,MATCH(B2,D1:D9,0))+ROWS(C$2:C2)+OFFSET(C2,B1,0)")
  expect found.operands().map(operand => operand.role.name).join(" ")
    == "indexed searched searched position position value"
}

expect pattern("C2", "round(B2 * rates!$B$1, 2)").formula_at(cell("C7"), two_sheets().sheets)
  == "=ROUND(B7*Rates!$B$1,2)"

test "broken formulas are refused" {
  expect pattern("C2", each("", "A1+", "A1:")) fails Problem.unfinished
  expect pattern("C2", each("SUM(A1", "A1)", "T[a")) fails Problem.unbalanced
  expect pattern("C2", each("\"a", "'a!B2")) fails Problem.unclosed_quote
  expect pattern("C2", each("A1×2", "$", "A1?")) fails Problem.stray_character
}

test "an intersection is refused, however its sides are written" {
  sides = ["B:B", "(1:1)", "INDEX(A1:B2,1,0)", "Rates!A1"]
  expect pattern("C2", "{sides[each(0..4)]} {sides[each(0..4)]}") fails Problem.intersection
  expect pattern("C2", each("Costs 1:1", "1:1 Costs", "B:B T[Cost]")) fails Problem.intersection
}

expect pattern("C2", "LAMBDA(x,x+1)(A1)+B1#").operands().size == 2

fn months() -> Scope {
  Scope(Sheets.from_line(["Jan", "Feb", "Q1", "Bob's K-1", "2026"]) else panic("none is repeated"))
}

fn with_months(source: Str) -> Pattern {
  var names = months()
  parse(source, edit names, cell("C2"))
}

test "a run reads each sheet from one end to the other, however it's written" {
  found = with_months(each("Feb:2026!B2", "2026 : feb ! b2", "'Feb:2026'!B2", "'2026':'Feb'!B2"))
  expect found.operands().map(operand => operand.reference.at(cell("C2")))
    == List.filled_by(4, i => Area { ..cell("B2").area(), sheet: 1 + i })
  expect found == with_months("Feb:2026!B2") and found.reference_count() == 1
}

test "runs match only if they have the same sheets" {
  expect with_months("Jan:Feb!B2") != with_months(each("Jan:Q1!B2", "Feb:Q1!B2", "Jan!B2"))
  expect with_months("Jan:Jan!B2") != with_months("Jan!B2")
}

test "a run is spelled as a run" {
  (written, copied) = each(
    ("q1:JAN!B2", "Jan:Q1!C3"),
    ("Jan:Jan!B:B", "Jan:Jan!C:C"),
    ("Jan:'Bob''s K-1'!B$2:B9", "'Jan:Bob''s K-1'!C$2:C10"),
    ("Jan:Feb!B2:Jan:Feb!B9", "Jan:Feb!C3:C10"),
  )
  expect with_months(written).formula_at(cell("D3"), months().sheets) == "={copied}"
}

test "a run with an end that isn't on the line can't be traced, even if that sheet is mentioned" {
  sheets = each("JAN:DEC!", "DEC:JAN!", "'JAN:FEB:Q1'!", "[2025.XLSX]JAN:FEB!")
  found = with_months("Dec!A1+SUM({sheets}B2)")
  expect found.untraced() == [sheets] and found.operands().size == 1
}

expect with_months("SUM(Jan:Feb!Rate)").untraced() == ["JAN:FEB!RATE"]
expect with_months(each("Jan:Feb!B2:Jan!B9", "Jan!B2:Jan:Feb!$B$9")).untraced() != []
expect with_months("Jan:Feb!B:B 1:1") fails Problem.intersection

// Writes nested calls at random. `meanings` has what each word that it writes stands for: the cell
// of a defined name, or else the variable's own name.
data Nesting { rng: Rng, separator: Text, meanings: List<Text> = [] }

const defined: List<(Text, Text)> = [("TAX", "A1"), ("RATE", "A2"), ("NÉT", "A3")]

// Returns the word in capitals, and as it's written.
fn Nesting.word(edit self, hidden: [Text], is_declared: Bool) -> (Text, Text) {
  (name, place) = defined[@rng.below(defined.size)]
  @meanings.push(if is_declared or hidden.has(name) { name } else { place })
  (name, if @rng.below(2) == 0 { name } else { "{unicode.lower(name)} " })
}

fn Nesting.expression(edit self, hidden: [Text], depth: Int) -> Text {
  var inner = copy hidden, arguments = List<Text>()
  function = match @rng.below(if depth == 0 { 4 } else { 9 }) {
    0 => return ["\{1,2;3,4}", `"a,b;("`, if @separator == ";" { "0,5" } else { "0.5" }][@rng.below(
      3
    )]
    1..=3 => return @word(hidden, false).1
    4 => return @expression(hidden, depth - 1) + "+" + @expression(hidden, depth - 1)
    5 => "MAX"
    6 => ["LAMBDA", "_xlfn.LAMBDA"][@rng.below(2)]
    else => ["LET", "let ", "_xlfn.LET"][@rng.below(3)]
  }

  for _ in 0..1 + @rng.below(3) {
    if function == "MAX" {
      arguments.push(@expression(inner, depth - 1))
      continue
    }

    (name, written) = @word(inner, true)
    arguments.push(written)
    if not function.ends_with("LAMBDA") { arguments.push(@expression(inner, depth - 1)) }
    inner.push(name)
  }

  arguments.push(@expression(inner, depth - 1))
  "{function}({arguments.join(@separator)})"
}

fn meanings_in(source: Str) -> List<Text> {
  var names = two_sheets()
  for (name, place) in defined {
    _ = names.define(name, pattern("C2", "${place[..1]}${place[1..]}").references()[0])
  }

  parse(source, edit names, cell("C2")).tokens.filter_map(token => match token {
    :operand(operand) => some(operand.reference.at(cell("C2")).a1())
    :untraced(name) => some(copy name)
    :plain(_) | :address(_) => none
  })
}

test "a word is a defined name just where no variable of that spelling is in force" (seed: u64) {
  var nesting = Nesting { rng: random.new(seed), separator: each(",", ";") }
  source = nesting.expression([], 3)
  expect meanings_in(source) == nesting.meanings
}

expect meanings_in("LAMBDA(x,[rate],x*rate)(Rate)") == ["X", "[RATE]", "X", "RATE", "A2"]

test "INDEX, ROWS, OFFSET and a lookup with semicolons label their arrows by their roles" {
  sheet = """
    A1 10
    A2 20
    A3 30
    C1 5
    E5 =INDEX(A1:A3,MATCH(C1,A1:A3,0))
    G7 =ROWS(A1:A3)+SUM(OFFSET(C1,1,0))
    I9 =VLOOKUP(C1;A1:A3;1)
    """
  expect outlined([sheet]) == """
    8 references in 3 formulas: 6 blocks, 0 odd cells, 0 circular references

    A1:A3: input, 3 typed values
      10 … 30

    C1: input, 1 typed value
      5

    E5: final figure, 1 formula
      =INDEX(A1:A3,MATCH(C1,A1:A3,0))
      lookup: A1:A3
      one cell: C1

    G7: final figure, 1 formula
      =ROWS(A1:A3)+SUM(OFFSET(C1,1,0))
      position only: A1:A3
      position only: C1
      unknown cells: OFFSET (G7)

    I9: final figure, 1 formula
      =VLOOKUP(C1;A1:A3;1)
      one cell: C1
      lookup: A1:A3

    OFFSET (G7): not in the listing, can't be traced

    """
}

test "a decimal comma doesn't end an argument of a LET that has semicolons" {
  sheet = """
    name Tax $B$3
    name Rate $B$2
    B1 50000
    B2 20%
    B3 =LET(rate;0,5*Rate;tax;B1*rate;MAX(tax;0))
    """
  expect outlined([sheet]) == """
    6 references in 1 formula: 5 blocks, 0 odd cells, 0 circular references

    B1: input, 1 typed value
      50000

    B2: input, 1 typed value
      20%

    B3: final figure, 1 formula
      =LET(rate;0,5*Rate;tax;B1*rate;MAX(tax;0))
      one cell: B2
      one cell: B1
      unknown cells: RATE (B3)
      unknown cells: TAX (B3)

    RATE (B3): not in the listing, can't be traced

    TAX (B3): not in the listing, can't be traced

    """
}

fn roles_in(source: Str) -> Text {
  pattern("C2", source).operands().map(operand => operand.role.name).join(" ")
}

test "an array's separators don't divide the call around it, which it's still within" {
  expect roles_in("VLOOKUP(\{1,2;3,4},A1:B9,2)") == "first_column"
  expect roles_in("MATCH(1,\{A1})") == "searched"
}

test "a semicolon starts an argument as a comma does, and so does a decimal comma outside LET" {
  expect roles_in("VLOOKUP(1;A1:B9;2)") == "first_column"
  expect roles_in("VLOOKUP(0,5;A1:B9;2)") == "searched"
}

test "only round brackets have to match" {
  expect roles_in(each("MATCH(1},A1)+A2", "MATCH(\{1,A1)+A2")) == "searched value"
  expect pattern("C2", each("(A1}", "\{A1)")) fails Problem.unbalanced
}
