// Checks whole maps in which a dash or a quoted number stands in for a typed number.
import random
import ./grid { Address, Direction }
import ./helpers { fill, outlined }

test "a dash and a number stored as text are called out" {
  sheet: List<Text> = [
    "A1 Pay\nB1 Tax",
    "A2 200\nB2 =A2*0.06",
    "A3 300\nB3 -",
    "A4 400\nB4 =A4*0.06",
    "A5 500\nB5 =A5*0.06",
    "A6 600\nB6 \"45.00\"",
    "A7 700\nB7 =A7*0.06",
    "A8 800\nB8 =A8*0.06",
    "B9 =SUM(B2:B8)",
  ]
  expect outlined(sheet) == """
    6 references in 6 formulas: 3 blocks, 2 odd cells, 0 circular references

    Pay (A2:A8): input, 7 typed values
      200 … 800

    Tax (B2:B8): calculation, 5 copies
      =A2*0.06
      row by row: Pay (A2:A8)
      ! B3 is typed: -, instead of =A3*0.06
      ! B6 is typed: 45.00, instead of =A6*0.06

    Tax (B9): final figure, 1 formula
      =SUM(B2:B8)
      total: Tax (B2:B8)

    """
}

type Entry = copied | edited | number | stand_in | words

// Whether these entries, which lead away from a cell, reach a copy before any words.
fn reach_a_copy(entries: [Entry]) -> Bool {
  entries.first_where(entry => entry is :copied | :words) is some(:copied)
}

test "a dash or a quoted number is a typed number between copies, and else text" (seed: u64) {
  var rng = random.new(seed)
  direction = Direction.all[rng.below(2)]
  choices: List<Entry> = [:copied, :copied, :copied, :stand_in, :stand_in, :number, :words]
  var entries = List.filled_by(3 + rng.below(8), _ => choices[rng.below(choices.size)])
  if rng.below(2) == 0 { entries[rng.below(entries.size)] = :edited }

  // Each copy reads the input beside it, or the cell before it.
  (read_direction, written) = (Direction.all[rng.below(2)], each("-", `"-"`, `"45.00"`, `"($3)"`))
  shown = written.trim_chars("\"")
  var lines = List<Text>(), plain_lines = List<Text>()
  for index, entry in entries {
    at = Address { sheet: 0, row: 3, column: 3 }.step(direction, index)
    formula = "={at.step(read_direction, -1).a1()}*2"
    is_between = reach_a_copy(entries[..index].reversed()) and reach_a_copy(entries[index..])
    (content, plain): (Text, Text) = match entry {
      :copied => (formula, formula)
      :edited => ("{formula}+1", "{formula}+1")
      :number => ("12", "12")
      :stand_in => (written, if is_between { "7777" } else { "~{shown}" })
      :words => ("Heading", "Heading")
    }

    input = "{at.step(direction.sideways(), -1).a1()} 5"
    lines.push("{input}\n{at.a1()} {content}")
    plain_lines.push("{input}\n{at.a1()} {plain}")
  }

  expect outlined(lines) == outlined(plain_lines).replace("7777", shown).replace("~", "")
}

test "a quoted year between the copies in a row doesn't name its column" {
  text = outlined([fill("A1:B1", "=Old!@1"), `C1 "2026"`, "D1 =Old!D1", fill("C2:C3", "=Z#")])
  expect text.contains(each("C1 is typed: 2026", "\nC2:C3 (Sheet1!C2:C3): final figure"))
}
