import random { Rng }
import ../grid { Direction, Span }
import ../helpers { fill, odd, outlined }

// A line of four inputs and then ten copies. `ranges` are the places that a cell there reads.
data Schedule { direction: Direction, pitch: Int, ranges: List<(Reach, Reach)> }

// One end of a range: a fixed place in the line, or one that's some way back from the formula.
type Reach = fixed(Int) | back(Int)

fn Reach.random(edit rng: Rng) -> Reach {
  if rng.below(2) == 0 { :fixed(rng.below(4)) } else { :back(1 + rng.below(4)) }
}

fn Schedule.cell(self, place: Int) -> Address {
  Address { sheet: 0, row: 2, column: 2 }.step(@direction, @pitch * place)
}

fn Reach.place(self, home: Int) -> Int {
  match self {
    :fixed(place) => place
    :back(distance) => home - distance
  }
}

fn Schedule.written(self, end: Reach, home: Int) -> Text {
  at = @cell(end.place(home))
  if end is :fixed(_) { "${grid.column_letters(at.column)}${at.row}" } else { at.a1() }
}

fn Schedule.formula(self, home: Int) -> Text {
  "=MAX({@ranges.map(((a, b)) => "{@written(a, home)}:{@written(b, home)}").join(",")})"
}

fn Schedule.reads(self, home: Int, place: Int) -> Bool {
  @ranges.any(((a, b)) => Span.between(a.place(home), b.place(home)).has(place))
}

test "a formula is a subtotal just if it reads more of its line than a copy there would" (
  seed: u64,
) {
  var rng = random.new(seed)
  ranges = List.filled_by(1 + rng.below(3), _ => {
    first = Reach.random(edit rng)
    (first, if rng.below(2) == 0 { first } else { Reach.random(edit rng) })
  })

  // Each copy reads the one before it, or else just the inputs.
  carries = ranges.any(((a, b)) => a is :back(_) or b is :back(_))
  line = Schedule {
    direction: each(Direction.all),
    pitch: each(1, 2),
    ranges: ranges + if carries { [(Reach.back(1), Reach.back(1))] } else { [] },
  }

  // The other formula adds up some cells one at a time, or as a range.
  home = 7 + rng.below(4)
  last = 1 + rng.below(home - 1)
  first = max(last - 1 - rng.below(3), 0)
  places = List.filled_by(last - first + 1, i => first + i)
  edited = each(
    "={places.map(place => line.cell(place).a1()).join("+")}",
    "=SUM({line.cell(first).a1()}:{line.cell(last).a1()})",
  )

  lines = List.filled_by(14, place => {
    content: Text = if place < 4 {
      "5"
    } else if place == home {
      edited
    } else {
      line.formula(place)
    }

    "{line.cell(place).a1()} {content}"
  })

  is_edit = places.all(place => line.reads(home, place))
  expect odd(lines) == if is_edit { line.cell(home).a1() } else { "" }
}

test "two edits in a row are no subtotal, though each reads a cell of the line" {
  expect odd([fill("C2:C4", "=C~*2"), fill("C5:C6", "=C~*3"), fill("C7:C9", "=C~*2")]) == "C5 C6"
}

test "the last copy of a schedule may be edited, but a total below it is no edit" {
  sheet: List<Text> = [fill("A3:A9", "7"), "B2 0", fill("B3:B8", "=A#-SUM(B$2:B~)")]
  expect odd(sheet + ["B9 =A9-SUM(B$2:B8)+1"]) == "B9"
  expect odd(sheet + [each("B9 =SUM(B3:B8)", "B9 =SUBTOTAL(9,B2:B8)")]) == ""
}

test "a sum of only what a copy would read is called out between the copies" {
  sheet = """
    D1 9000
    B2 1800
    B3 =($D$1-SUM(B$2:B2))*0.2
    B4 =($D$1-SUM(B$2:B3))*0.2
    B5 =($D$1-SUM(B$2:B4))*0.2
    B6 =($D$1-SUM(B$2:B5))*0.2
    B7 =SUM(B3:B6)
    B8 =($D$1-SUM(B$2:B7))*0.2
    B9 =($D$1-SUM(B$2:B8))*0.2
    B10 =($D$1-SUM(B$2:B9))*0.2
    """
  expect outlined([sheet]) == """
    15 references in 8 formulas: 4 blocks, 1 odd cell, 0 circular references

    D1: input, 1 typed value
      9000

    B2: input, 1 typed value
      1800

    B3:B10: final figure, 7 copies
      =($D$1-SUM(B$2:B2))*0.2
      one cell: D1
      running balance: B2
      running balance: itself
      running balance: B7
      ! B7 has another formula, instead of =($D$1-SUM(B$2:B6))*0.2

    B7: breaks a pattern, 1 formula
      =SUM(B3:B6)
      total: B3:B10

    """
}

test "a subtotal divides a column, and each part has its own odd cells" {
  sheet = """
    A1 Sales
    B1 Tax
    A2 200
    B2 =A2*0.06
    A3 300
    B3 =A3*0.06
    A4 400
    B4 12
    A5 500
    B5 15
    A6 600
    B6 =A6*0.06
    A7 700
    B7 =A7*0.06
    B8 =SUM(B2:B7)
    A9 900
    B9 =A9*0.06
    A10 1000
    B10 =A10*0.06
    A11 1100
    B11 =20+4
    A12 1200
    B12 =A12*0.06
    A13 1300
    B13 =A13*0.06
    """
  expect outlined([sheet]) == """
    9 references in 10 formulas: 6 blocks, 3 odd cells, 0 circular references

    Sales (A2:A7): input, 6 typed values
      200 … 700

    Tax (B2:B7): calculation, 4 copies
      =A2*0.06
      row by row: Sales (A2:A7)
      ! B4:B5 are typed numbers, instead of =A4*0.06

    Tax (B8): final figure, 1 formula
      =SUM(B2:B7)
      total: Tax (B2:B7)

    Sales (A9:A13): input, 5 typed values
      900 … 1300

    Tax (B9:B13): final figure, 4 copies
      =A9*0.06
      row by row: Sales (A9:A13)
      ! B11 is typed: =20+4, instead of =A11*0.06

    Tax (B11): breaks a pattern, 1 formula
      =20+4

    """
}

test "an edited formula is called out, though its rate is in its own column" {
  copied = "=B~*(1+$B$1)"
  sheet: List<Text> = [
    "B1 5%\nB2 1000",
    fill("B3:B6", copied),
    fill("B7", "{copied}+50"),
    fill("B8:B12", copied),
  ]
  expect outlined(sheet) == """
    20 references in 10 formulas: 4 blocks, 1 odd cell, 0 circular references

    B1: input, 1 typed value
      5%

    B2: input, 1 typed value
      1000

    B3:B12: final figure, 9 copies
      =B2*(1+$B$1)
      running balance: B2
      running balance: itself
      running balance: B7
      one cell: B1
      ! B7 has another formula, instead of =B6*(1+$B$1)

    B7: breaks a pattern, 1 formula
      =B6*(1+$B$1)+50
      one cell: B3:B12
      one cell: B1

    """
}

test "an edited formula is called out, though it reads the inputs in its own row" {
  copied = "=SLN($B2,$C2,$D2)"
  row: List<Text> = [
    fill("B2:D2", "5"),
    fill("E2:G2", copied),
    "H2 =SLN($B2,$C2,7)",
    fill("I2:K2", copied),
  ]
  expect outlined(row).contains("! H2 has another formula, instead of {copied}\n")
}
