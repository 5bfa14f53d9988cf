import random
import ./grid { Area, Direction }
import ./helpers { area, fill, map_of, outlined }

fn stage_of(cells: Str, lines: [Text]) -> Stage {
  map = map_of(lines.join("\n"))
  index = map.blocks.find_where(block => block.area == area(cells)) else panic("no such block")
  of_parts(map, map.blocks)[index].stage
}

test "a balance that only its own edited cell reads is a final figure" {
  balance = fill("B3:B4", "=B~-A#") + "B5 =B4-A5+7\n" + fill("B6:B7", "=B~-A#")
  expect stage_of("B3:B7", [balance]) == :final
  expect stage_of("B3:B7", [balance, "D9 =B5*2"]) == :calculation
}

test "however a balance is edited, it's final unless another formula reads it" (seed: u64) {
  var rng = random.new(seed)
  direction = Direction.all[rng.below(2)]
  first = Address { sheet: 0, row: 3, column: 3 }
  cells = Area.between(first, first.step(direction, 11)).cells()

  // Two edits that are side by side differ, or they'd be a balance of their own and not odd cells.
  (a, b) = (1 + rng.below(11), 1 + rng.below(11))
  edits = Map.of_pairs([(cells[a], 1), (cells[b], if (a - b).abs() == 1 { 2 } else { each(1, 2) })])
  lines = cells.map(at => {
    (previous, entry) = (at.step(direction, -1), at.step(direction.sideways(), -1))
    change = if edits.get(at) is some(amount) { "+{amount}" } else { "" }
    "{entry.a1()} 5\n{at.a1()} ={previous.a1()}-{entry.a1()}{change}"
  })

  // With the last two edited, the very last is no longer taken for part of the balance.
  if min(a, b) == 10 and max(a, b) == 11 {
    expect stage_of(Area.around(cells[..11]).a1(), lines) == :calculation
    expect stage_of(cells[11].a1(), lines) == :final
    return
  }

  balance = Area.around(cells).a1()
  expect stage_of(balance, lines) == :final
  for read in cells {
    expect stage_of(balance, lines + ["Z99 ={read.a1()}"]) == :calculation
  }
}

test "a balance's edited cell is called out, and has a card of its own" {
  sheet: List<Text> = [
    "A1 Paid\nB1 Balance",
    "B2 100",
    "A3 1\nB3 =B2-A3",
    "A4 2\nB4 =B3-A4",
    "A5 3\nB5 =B4-A5+7",
    "A6 4\nB6 =B5-A6",
    "A7 5\nB7 =B6-A7",
  ]
  expect outlined(sheet) == """
    10 references in 5 formulas: 4 blocks, 1 odd cell, 0 circular references

    Balance (B2): input, 1 typed value
      100

    Paid (A3:A7): input, 5 typed values
      1 … 5

    Balance (B3:B7): final figure, 4 copies
      =B2-A3
      running balance: Balance (B2)
      running balance: itself
      running balance: Balance (B5)
      row by row: Paid (A3:A7)
      ! B5 has another formula, instead of =B4-A5

    Balance (B5): breaks a pattern, 1 formula
      =B4-A5+7
      one cell: Balance (B3:B7)
      one cell: Paid (A3:A7)

    """
}
