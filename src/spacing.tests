// Checks whole maps of sheets that have spacer rows or columns.
import random { Rng }
import ./captions
import ./grid { Address, Area, Direction }
import ./helpers { area, map_of }

// How far apart a sheet's rows are written, and its columns.
data Pitch { rows: Int, columns: Int }

fn Pitch.spread(self, at: Address) -> Address {
  Address { ..at, row: at.row * @rows, column: at.column * @columns }
}

// A cell as the first copy refers to it.
data Corner { at: Address, is_row_fixed: Bool, is_column_fixed: Bool }

fn random_corner(edit rng: Rng, near: Address) -> Corner {
  Corner {
    at: near.step(:down, rng.below(4) - 2).step(:across, rng.below(4) - 2),
    is_row_fixed: rng.below(5) == 0,
    is_column_fixed: rng.below(5) == 0,
  }
}

fn Corner.written(self, first: Address, home: Address, pitch: Pitch) -> Text {
  down = if @is_row_fixed { 0 } else { home.row - first.row }
  across = if @is_column_fixed { 0 } else { home.column - first.column }
  at = pitch.spread(@at.step(:down, down).step(:across, across))
  [row_mark, column_mark] = [@is_row_fixed, @is_column_fixed].map(is_fixed => if is_fixed {
    "$"
  } else {
    ""
  }) else panic("there are two")

  "{column_mark}{grid.column_letters(at.column)}{row_mark}{at.row}"
}

// The same seed gives the same sheet at any pitch. It's filled a rectangle at a time, from large to
// small, and has marks down one side and along another so that none of its own lines is empty.
fn random_sheet(seed: u64, pitch: Pitch) -> Text {
  var rng = random.new(seed), cells = Map<Address, Text>()
  for at in area("N1:N14").cells() + area("A14:M14").cells() { cells[at] = "*" }
  for turn in 0..3 + rng.below(14) {
    first = Address { sheet: 0, row: 3 + rng.below(5), column: 3 + rng.below(5) }
    reach = if turn < 6 { 6 } else { 1 }
    last = first.step(:down, rng.below(reach)).step(:across, rng.below(2) * rng.below(reach))
    terms = List.filled_by(1 + rng.below(2), _ => {
      List.filled_by(1 + rng.below(4) / 3, _ => random_corner(edit rng, first))
    })

    kind = rng.below(8)
    for at in Area.between(first, last).cells() {
      written = terms.map(ends => ends.map(end => end.written(first, at, pitch)).join(":"))
      cells[at] = match kind {
        0 => "Name {at.a1()}{"s".repeat(rng.below(3))}"
        1..=3 => ["5", "5", "0", "2000", "-", `"45"`, ""][rng.below(7)]
        else => "=SUM({written.join(",")})"
      }
    }
  }

  cells.map((at, content) => "{pitch.spread(at).a1()} {content}").join("\n")
}

// All that the map says, with its addresses spread out by this pitch.
fn described(text: Str, pitch: Pitch) -> List<Text> {
  map = map_of(text)
  var lines = map.arrows.map(arrow => "{arrow.source} > {arrow.reader}: {arrow.use.label}")
  for index, caption in captions.of_parts(map, map.blocks) {
    block = map.blocks[index]
    place = Area.between(pitch.spread(block.area.first()), pitch.spread(block.area.last())).a1()
    title = if caption.name.title == caption.place { "" } else { caption.name.title }
    odd = block.odd_cells.map(cell => pitch.spread(cell).a1())
    lines.push("{place} {title}, {caption.name.detail}: {caption.stage.label}, {caption.tally}")
    lines.push("{place} has {caption.callouts.size} callouts for {odd}")
  }

  lines
}

test "spacing out a sheet's rows or columns changes nothing in its map but addresses" (seed: u64) {
  single = Pitch { rows: 1, columns: 1 }
  (rows, columns) = each((2, 1), (1, 2), (2, 2))
  spaced = Pitch { rows, columns }
  expect described(random_sheet(seed, spaced), single)
    == described(random_sheet(seed, single), spaced)
}

type Line = empty | note | copied

// Whether lines `at` and `at + 2` are two of three that have just one empty line between each pair.
fn are_neighbors(lines: [Line], at: Int) -> Bool {
  [at - 2, at].any(start => {
    every i in 0..5 {
      ((lines.get(start + i) else :empty) is :empty) == (i % 2 == 1)
    }
  })
}

fn is_lone_copy(lines: [Line], at: Int) -> Bool {
  lines.get(at) == :copied and lines.get(at - 1) != :copied and lines.get(at + 1) != :copied
}

test "copies and their inputs join across an empty line just where the rule says" (seed: u64) {
  var rng = random.new(seed), lines = List<Line>()
  for _ in 0..2 + rng.below(10) {
    lines.push(if rng.below(5) == 0 { :note } else { :copied })
    lines.grow_by([0, 1, 1, 1, 1, 2][rng.below(6)], :empty)
  }

  direction = each(Direction.all)
  var text = "", expected = List<List<Address>>()
  for at, line in lines {
    input = Address { sheet: 0, row: 1, column: 1 }.step(direction, at)
    home = input.step(direction.sideways(), 1)
    if line is :note {
      text.add("{home.step(direction.sideways(), 20).a1()} Note\n")
    }

    if line is not :copied { continue }

    text.add("{input.a1()} 5\n{home.a1()} ={input.a1()}*2\n")
    joins = lines.get(at - 1) == :copied
      or (is_lone_copy(lines, at - 2) and is_lone_copy(lines, at) and are_neighbors(lines, at - 2))
    if not joins { expected.append([[], []]) }
    expected[expected.size - 2].push(input)
    expected[expected.size - 1].push(home)
  }

  found = map_of(text).blocks
  expect Set.of(found.map(block => copy block.cells)) == Set.of(expected)
  expect found.all(block => block.odd_cells.is_empty() and block.area == Area.around(block.cells))
}
