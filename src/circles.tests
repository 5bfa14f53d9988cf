import ./helpers { fill }
import ./listing

fn chains(text: Str) -> Text {
  find(listing.parse(text)).map(circle => circle.chain.map(at => at.a1()).join(">")).join(" ")
}

test "running balances aren't circular" {
  expect chains(fill("B2:B500", "=B~+A#")) == ""
  expect chains(fill("B2:B500", "=SUM(B$1:B~)")) == ""
  expect chains(fill("A2:A500", "=C~") + fill("B2:B500", "=A#*0.05") + fill("C2:C500", "=A#+B#"))
    == ""
}

test "a running balance that opens with its own result is circular" {
  expect chains("B1 =B4\n" + fill("B2:B4", "=B~+A#")) == "B1>B4>B3>B2>B1"
}

expect chains("") == ""
expect chains("A1 5\nA2 =A1\nA3 =SUM(A1:A3)") == "A3>A3"
expect chains("A1 1\nA2 =SUM(A1 : A3)\nA3 3") == "A2>A2"
expect chains("name Top $A$1\nname Last $A$3\nA2 =SUM(Top:Last)") == "A2>A2"
expect chains("A1 =Other!B7\nOther!B7 =Sheet1!A1\nC1 =A1") == "A1>B7>A1"
expect chains("A1 =Other!A1") == ""

test "a formula that only uses its own position isn't circular" {
  copied = each("=ROWS(B$2:B#)", "=OFFSET(B#,-1,0)+A#", "=INDEX(B:B,ROW()-1)+A#")
  expect chains(fill("B2:B5", copied)) == ""
}

test "a position is still one in brackets, but not once it's calculated with" {
  expect chains(each("B2 =ROW((B2))", "B2 =INDEX((A:A,B:B),1,1,2)", "B2 =ROWS(B2:INDEX(A:A,9))"))
    == ""
  expect chains(each("B2 =INDEX(B1:B3*2,0)", "B2 =INDEX((B1:B3)*2,0)", "B2 =INDEX(A:A,B2)"))
    == "B2>B2"
}

test "a balance that looks up the previous closing balance isn't circular" {
  opening =
    each("=VLOOKUP(A#-1,$A$2:$C$5,3,FALSE)", "=XLOOKUP(A#-1,A:A,C:C)", "=LOOKUP(A#-1,$A$2:$C$5)")
  expect chains(fill("A2:A5", "#") + fill("B3:B5", opening) + fill("C2:C5", "=B#+5")) == ""
}

test "a balance that takes its own row of a column isn't circular" {
  closing = each("=@B:B+5", "=@$B$2:$B$4+5", "=_xlfn.SINGLE(B:B)+5")
  expect chains("B3 =C2\nB4 =C3\nC2 {closing}\nC3 {closing}\nC4 {closing}") == ""
  expect chains("B2 =@B2") == "B2>B2"
}

expect chains(`A1 =CELL("filename",A1)`) == ""

test "a circle through the cells that a lookup searches is found" {
  lookup = each("VLOOKUP(A2,D2:E3,2)", "HLOOKUP(A2,D3:E4,2)", "LOOKUP(A2,D2:D3,E2:E3)")
  expect chains("B2 ={lookup}\nD3 =B2*1000") == "B2>D3>B2"
  expect chains("B2 ={lookup}\nE4 =B2*1000\nE2 =B2*1000") == ""
}

test "a two-argument LOOKUP searches a wide table's first row, and any other's first column" {
  (table_cells, searched, picked) =
    each(("D2:F3", "E2", "D3"), ("D2:E3", "D3", "E2"), ("D:F", "D3", "E1"))
  expect chains("B2 =LOOKUP(A2,{table_cells})\n{searched} =B2") == "B2>{searched}>B2"
  expect chains("B2 =LOOKUP(A2,{table_cells})\n{picked} =B2") == ""
}

test "each copy of a LOOKUP goes by the shape of its own table" {
  copies = fill("A2:A3", "=LOOKUP(1,$D$1:$F#)")
  expect chains(copies + "E1 =A2\nD2 =A3") == "A2>E1>A2 A3>D2>A3"
  expect chains(copies + "E1 =A3\nD2 =A2") == "A2>E1>A3>D2>A2"
}

test "a table's corner isn't known to be searched if its other end is calculated" {
  expect chains("C1 =VLOOKUP(1,C1:INDEX(A:A,9),2)") == ""
  expect chains("C1 =LOOKUP(1,C1:INDEX(A:A,9))") == ""
}
