// Checks whole maps of sheets that have spacer rows or columns.
import random { Rng }
import ./captions
import ./grid { Address, Area, Direction }
import ./helpers { area, map_of, outlined }

// How far apart a sheet's rows are written, and its columns.
data Pitch { rows: Int, columns: Int }

fn Pitch.spread(self, at: Address) -> Address {
  Address { ..at, row: at.row * @rows, column: at.column * @columns }
}

// A cell as the first copy refers to it.
data Corner { at: Address, is_row_fixed: Bool, is_column_fixed: Bool }

fn random_corner(edit rng: Rng, near: Address) -> Corner {
  Corner {
    at: near.step(:down, rng.below(4) - 2).step(:across, rng.below(4) - 2),
    is_row_fixed: rng.below(5) == 0,
    is_column_fixed: rng.below(5) == 0,
  }
}

fn Corner.written(self, first: Address, home: Address, pitch: Pitch) -> Text {
  down = if @is_row_fixed { 0 } else { home.row - first.row }
  across = if @is_column_fixed { 0 } else { home.column - first.column }
  at = pitch.spread(@at.step(:down, down).step(:across, across))
  [row_mark, column_mark] = [@is_row_fixed, @is_column_fixed].map(is_fixed => if is_fixed {
    "$"
  } else {
    ""
  }) else panic("there are two")

  "{column_mark}{grid.column_letters(at.column)}{row_mark}{at.row}"
}

// The same seed gives the same sheet at any pitch. It's filled a rectangle at a time, from large to
// small, and has marks down one side and along another so that none of its own lines is empty.
fn random_sheet(seed: u64, pitch: Pitch) -> Text {
  var rng = random.new(seed), cells = Map<Address, Text>()
  for at in area("N1:N14").cells() + area("A14:M14").cells() { cells[at] = "*" }
  for turn in 0..3 + rng.below(14) {
    first = Address { sheet: 0, row: 3 + rng.below(5), column: 3 + rng.below(5) }
    reach = if turn < 6 { 6 } else { 1 }
    last = first.step(:down, rng.below(reach)).step(:across, rng.below(2) * rng.below(reach))
    terms = List.filled_by(1 + rng.below(2), _ => {
      List.filled_by(1 + rng.below(4) / 3, _ => random_corner(edit rng, first))
    })

    kind = rng.below(8)
    for at in Area.between(first, last).cells() {
      written = terms.map(ends => ends.map(end => end.written(first, at, pitch)).join(":"))
      cells[at] = match kind {
        0 => "Name {at.a1()}{"s".repeat(rng.below(3))}"
        1..=3 => ["5", "5", "0", "2000", "-", `"45"`, ""][rng.below(7)]
        else => "=SUM({written.join(",")})"
      }
    }
  }

  cells.map((at, content) => "{pitch.spread(at).a1()} {content}").join("\n")
}

// All that the map says, with its addresses spread out by this pitch.
fn described(text: Str, pitch: Pitch) -> List<Text> {
  map = map_of(text)
  var lines = map.arrows.map(arrow => "{arrow.source} > {arrow.reader}: {arrow.use.label}")
  for index, caption in captions.of_parts(map, map.blocks) {
    block = map.blocks[index]
    place = Area.between(pitch.spread(block.area.first()), pitch.spread(block.area.last())).a1()
    title = if caption.name.title == caption.place { "" } else { caption.name.title }
    odd = block.odd_cells.map(cell => pitch.spread(cell).a1())
    lines.push("{place} {title}, {caption.name.detail}: {caption.stage.label}, {caption.tally}")
    lines.push("{place} has {caption.callouts.size} callouts for {odd}")
  }

  lines
}

test "spacing out a sheet's rows or columns changes nothing in its map but addresses" (seed: u64) {
  single = Pitch { rows: 1, columns: 1 }
  (rows, columns) = each((2, 1), (1, 2), (2, 2))
  spaced = Pitch { rows, columns }
  expect described(random_sheet(seed, spaced), single)
    == described(random_sheet(seed, single), spaced)
}

type Line = empty | note | copied

// Whether lines `at` and `at + 2` are two of three that have just one empty line between each pair.
fn are_neighbors(lines: [Line], at: Int) -> Bool {
  [at - 2, at].any(start => {
    every i in 0..5 {
      ((lines.get(start + i) else :empty) is :empty) == (i % 2 == 1)
    }
  })
}

fn is_lone_copy(lines: [Line], at: Int) -> Bool {
  lines.get(at) == :copied and lines.get(at - 1) != :copied and lines.get(at + 1) != :copied
}

test "copies and their inputs join across an empty line just where the rule says" (seed: u64) {
  var rng = random.new(seed), lines = List<Line>()
  for _ in 0..2 + rng.below(10) {
    lines.push(if rng.below(5) == 0 { :note } else { :copied })
    lines.grow_by([0, 1, 1, 1, 1, 2][rng.below(6)], :empty)
  }

  direction = each(Direction.all)
  var text = "", expected = List<List<Address>>()
  for at, line in lines {
    input = Address { sheet: 0, row: 1, column: 1 }.step(direction, at)
    home = input.step(direction.sideways(), 1)
    if line is :note {
      text.add("{home.step(direction.sideways(), 20).a1()} Note\n")
    }

    if line is not :copied { continue }

    text.add("{input.a1()} 5\n{home.a1()} ={input.a1()}*2\n")
    joins = lines.get(at - 1) == :copied
      or (is_lone_copy(lines, at - 2) and is_lone_copy(lines, at) and are_neighbors(lines, at - 2))
    if not joins { expected.append([[], []]) }
    expected[expected.size - 2].push(input)
    expected[expected.size - 1].push(home)
  }

  found = map_of(text).blocks
  expect Set.of(found.map(block => copy block.cells)) == Set.of(expected)
  expect found.all(block => block.odd_cells.is_empty() and block.area == Area.around(block.cells))
}

test "a double-spaced ledger has a block for each column" {
  sheet: List<Text> = [
    "A1 Miles\nB1 Deduction\nC1 To date",
    "A2 10\nB2 =A2*0.7\nC2 =SUM(B$2:B2)",
    "A4 20\nB4 =A4*0.7\nC4 =SUM(B$2:B4)",
    "A6 30\nB6 25\nC6 =SUM(B$2:B6)",
    "A8 40\nB8 =A8*0.7\nC8 =SUM(B$2:B8)",
    "A10 50\nB10 =A10*0.7\nC10 =SUM(B$2:B10)",
  ]
  expect outlined(sheet) == """
    9 references in 9 formulas: 3 blocks, 1 odd cell, 0 circular references

    Miles (A2:A10): input, 5 typed values
      10 … 50

    Deduction (B2:B10): calculation, 4 copies
      =A2*0.7
      row by row: Miles (A2:A10)
      ! B6 is typed: 25, instead of =A6*0.7

    To date (C2:C10): final figure, 5 copies
      =SUM(B$2:B2)
      running balance: Deduction (B2:B10)

    """
}

test "quarters with a spacer column between them are one block" {
  sheet: List<Text> = [
    "D1 Q1\nF1 Q2\nH1 Q3\nJ1 Q4",
    "A2 Paid\nD2 100\nF2 110\nH2 120\nJ2 130",
    "A3 Owed\nB3 900\nD3 =B3-D2\nF3 =D3-F2\nH3 =F3-H2\nJ3 =H3-J2",
  ]
  expect outlined(sheet) == """
    8 references in 4 formulas: 3 blocks, 0 odd cells, 0 circular references

    Paid (D2:J2): input, 4 typed values
      100 … 130

    Owed (B3): input, 1 typed value
      900

    Owed (D3:J3): final figure, 4 copies
      =B3-D2
      running balance: Owed (B3)
      running balance: itself
      column by column: Paid (D2:J2)

    """
}

test "a lone empty row divides two accounts" {
  sheet: List<Text> = [
    "A1 Paid\nB1 Balance",
    "B2 500",
    "A3 30\nB3 =B2-A3",
    "A4 40\nB4 =B3-A4",
    "A5 50\nB5 =B4-A5",
    "B7 800",
    "A8 80\nB8 =B7-A8",
    "A9 90\nB9 =B8-A9",
    "A10 100\nB10 =B9-A10",
  ]
  expect outlined(sheet) == """
    12 references in 6 formulas: 6 blocks, 0 odd cells, 0 circular references

    Balance (B2): input, 1 typed value
      500

    Paid (A3:A5): input, 3 typed values
      30 … 50

    Balance (B3:B5): final figure, 3 copies
      =B2-A3
      running balance: Balance (B2)
      running balance: itself
      row by row: Paid (A3:A5)

    Balance (B7): input, 1 typed value
      800

    Paid (A8:A10): input, 3 typed values
      80 … 100

    Balance (B8:B10): final figure, 3 copies
      =B7-A8
      running balance: Balance (B7)
      running balance: itself
      row by row: Paid (A8:A10)

    """
}
