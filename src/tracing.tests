// Checks traces against the model's on random workbooks, and by examples.
import server/scenarios
import ./command { expect_outline }
import ./grid { Span }
import ./helpers { area, block_of, fill, map_of, spelled_arrows }
import ./samples { Asking, Case }

test "a trace has each cell on the map that feeds or is fed, and no other" (seed: u64) {
  Case { map, ends, kept, .. } = Case.random(seed, each(Asking.all))
  traced = Trace.of(map, ends)
  expect traced.cells == kept
  for index, block in map.blocks {
    expect traced.parts[index].cells == block.cells.filter(cell => kept.has(cell))
    expect traced.parts[index].odd_cells == block.odd_cells.filter(cell => kept.has(cell))
  }
}

test "a trace's circles are its cells that depend on themselves" (seed: u64) {
  Case { sample, map, ends, kept } = Case.random(seed, each(Asking.all))
  found = Trace.of(map, ends).circles
  expect Set.of(found.flat_map(circle => circle.members + circle.chain))
    == Set.of(kept.keys().filter(cell => sample.precedents(cell).has(cell)))
}

test "doubtful formulas are counted among those that --to alone would keep" (seed: u64) {
  Case { sample, map, ends, .. } = Case.random(seed, each(Asking.all))
  among = if ends.to is some(to) { sample.traced_to(to).keys() } else { sample.formulas() }
  expect Trace.of(map, ends).doubtful_count
    == among.count(cell => sample.terms(cell).any(term => term.is_untraced()))
}

fn between_cells(traced: Trace) -> List<Arrow> {
  traced.arrows.filter(arrow => traced.parts[arrow.source].kind is :formula(_) | :input)
}

test "two cards have an arrow exactly when a traced cell reads a traced cell" (seed: u64) {
  Case { sample, map, ends, kept } = Case.random(seed, each(Asking.all))
  var expected = Set<(Int?, Int?)>(), circular = Set<(Int?, Int?)>()
  for cell in kept {
    for target in sample.reads(cell).filter(at => kept.has(at) and block_of(map, at) is not none) {
      step = (block_of(map, target), block_of(map, cell))
      expected.add(step)
      if sample.dependencies(cell).has(target) and sample.precedents(target).has(cell) {
        circular.add(step)
      }
    }
  }

  drawn = between_cells(Trace.of(map, ends))
  expect Set.of(drawn.map(arrow => (some(arrow.source), some(arrow.reader)))) == expected
  closing = drawn.filter(arrow => arrow.use is :circular)
  expect Set.of(closing.map(arrow => (some(arrow.source), some(arrow.reader)))) == circular
}

test "arrows keep their kinds and their order, unless they're no longer circular" (seed: u64) {
  Case { map, ends, .. } = Case.random(seed, each(Asking.all))
  circular = map.arrows.filter(arrow => arrow.use is :circular)
  positions = between_cells(Trace.of(map, ends))
    .filter(arrow => {
      arrow.use is :circular
        or not circular.any(other => (other.source, other.reader) == (arrow.source, arrow.reader))
    })
    .map(arrow => map.arrows.find_where(whole => Arrow { ..whole, ranges: arrow.ranges } == arrow))
  expect positions.filter_map(position => position).size == positions.size
  expect positions.filter_map(position => position).is_sorted()
}

fn arrows_of(text: Str, ends: Ends) -> List<Text> {
  traced = Trace.of(map_of(text), ends)
  spelled_arrows(traced.parts, traced.arrows)
}

test "of two arrows between the same cards, only the one that's read by is shown" {
  text = fill("A1:A3", "1") + fill("B1:B3", "=A#/SUM($A$1:$A$3)")
  expect arrows_of(text, Ends { from: area("A1"), to: area("B2") }) == ["A1:A3 > B1:B3: total"]
}

test "an arrow keeps its order, though it's only shown for its second reference" {
  text = "A1 =NOW()\n" + fill("A2:A4", "1") + fill("D2:D4", "1") + fill("B2:B4", "=A~+D#+A#")
  expect arrows_of(text, Ends { to: area("B2") })
    == ["A1 > B2:B4: row by row", "A2:A4 > B2:B4: row by row", "D2:D4 > B2:B4: row by row"]
}

test "a balance through two blocks is still running where only one step is traced" {
  text = "A1 900\n" + fill("A2:A9", "=B~") + fill("B1:B9", "=A#-100")
  expect arrows_of(text, Ends { from: area("B4"), to: area("A5") })
    == ["B1:B9 > A2:A9: running balance"]
}

test "an arrow that's circular only through cells that are left out has its ordinary kind" {
  text = "A1 1\nA2 2\nA3 =C3\n" + fill("B1:B3", "=A#") + fill("C1:C3", "=B#*2")
  expect arrows_of(text, Ends { to: area("C2") })
    == ["A1:A2 > B1:B3: row by row", "B1:B3 > C1:C3: row by row"]
  expect arrows_of(text, Ends { to: area("C2:C3") }).has("B1:B3 > C1:C3: circular")
}

test "an arrow stays circular while any of its circles is traced" {
  // One circle goes through each of the two references, and only C1's is traced.
  text = "A1 =C1\nA4 =C3\n" + fill("B1:B4", "=A#") + "C1 =B1+B2\nC2 =B2+B3\nC3 =B3+B4"
  expect arrows_of(text, Ends { to: area("C1") }).filter(arrow => arrow.starts_with("B1:B4"))
    == ["B1:B4 > C1:C3: circular"]
}

test "a card is shown if it has a traced cell, which an edited cell isn't of its host" (seed: u64) {
  Case { map, ends, kept, .. } = Case.random(seed, each(Asking.all))
  traced = Trace.of(map, ends)
  expect traced.cards(map.book).filter(card => traced.parts[card].kind is :formula(_) | :input)
    == Set.of(kept.keys().filter_map(cell => block_of(map, cell))).keys().sorted()
}

test "with --from, there's no card without cells" (seed: u64) {
  Case { map, ends, .. } = Case.random(seed, each(Asking.from, Asking.both))
  traced = Trace.of(map, ends)
  expect traced.cards(map.book).all(card => traced.parts[card].kind is :formula(_) | :input)
}

test "with --to alone, what a traced formula can't trace keeps its card" (seed: u64) {
  Case { sample, map, ends, kept } = Case.random(seed, :to)
  readers = kept.keys()
    .filter(cell => sample.terms(cell).any(term => term.is_untraced()))
    .filter_map(cell => block_of(map, cell))
  expect Trace.of(map, ends).arrows.filter(arrow => arrow.use is :unknown)
    == map.arrows.filter(arrow => arrow.use is :unknown and readers.has(arrow.reader))
}

// A few positions from each end of the span.
fn near_ends(span: Span) -> List<Int> {
  List.filled_by(min(span.count(), 8), i => i).flat_map(i => [span.first + i, span.last - i])
}

test "with --to alone, empty cards have just what a reference finds only empty" (seed: u64) {
  Case { sample, map, ends, .. } = Case.random(seed, :to)
  traced = Trace.of(map, ends)
  for reader, part in traced.parts {
    first = part.cells.first() else continue
    wanted = List
      .filled_by(
        sample.references(first).size,
        at => part.cells.map(cell => sample.references(cell)[at].1.area()),
      )
      .filter(areas => areas.all(read => sample.cells_in(read).is_empty()))
      .flat_map(areas => copy areas)
    cards = traced.arrows
      .filter(arrow => arrow.reader == reader and traced.parts[arrow.source].kind is :empty)
      .map(arrow => traced.parts[arrow.source].area)
    for read in wanted {
      expect cards.any(card => card.hull(read) == card and card.overlaps(read))
    }

    // A card may also take in what a copy would read from an odd cell, or a spacer, between them.
    holes = Area.around(part.cells).cells().filter(cell => not map.blocks[reader].cells.has(cell))
    allowed = wanted + holes.flat_map(hole => {
      sample.references(first)
        .map(((_, range)) => range.copied(hole.row - first.row, hole.column - first.column).area())
    })

    for card in cards {
      expect sample.cells_in(card).is_empty()
      for row in near_ends(card.rows) {
        for column in near_ends(card.columns) {
          expect allowed.any(read => read.has(Address { sheet: card.sheet, row, column }))
        }
      }

      expect wanted.any(read => read.rows.first == card.rows.first)
      expect wanted.any(read => read.rows.last == card.rows.last)
      expect wanted.any(read => read.columns.first == card.columns.first)
      expect wanted.any(read => read.columns.last == card.columns.last)
    }
  }
}

test "a typed number doesn't divide an empty card, unless it would have read a filled cell" {
  text = fill("B1:B3", "=A#") + "B4 5\n" + fill("B5:B7", "=A#")
  expect arrows_of(text, Ends { to: area("B2:B6") }) == ["empty A2:A6 > B1:B7: row by row"]
  expect arrows_of(text + "A4 7", Ends { to: area("B2:B6") })
    == ["empty A2:A3 > B1:B7: row by row", "empty A5:A6 > B1:B7: row by row"]
}

test "an empty card leaves out what only untraced copies read" {
  text = fill("B1:B4", "=A#+$D$1+SUM(E$1:E#)") + "C9 =B1+B3"
  expect arrows_of(text, Ends { to: area("C9") }).filter(arrow => arrow.starts_with("empty")) == [
    "empty A1 > B1:B4: row by row",
    "empty A3 > B1:B4: row by row",
    "empty D1 > B1:B4: one cell",
    "empty E1:E3 > B1:B4: running balance",
  ]
}

test "double-spaced copies share an empty card" {
  text = [2, 4, 6, 8].map(row => "B{row} =A{row}").join("\n")
  expect arrows_of(text, Ends { to: area("B2:B6") }) == ["empty A2:A6 > B2:B8: row by row"]
}

test "a column that has only a heading isn't called empty" {
  text = "A1 Pay\nB1 Tips\nA2 5\nD4 =SUM(A:A)\nE4 =SUM(B:B)"
  expect arrows_of(text, Ends { to: area("E4") }).is_empty()
}

const assets = """
  [Assets]
  A1 Asset
  B1 Cost
  C1 Depreciation
  A2 Oven
  B2 1,000
  C2 =B2*Rate
  A3 Van
  B3 2,000
  C3 250
  A4 Mixer
  B4 3,000
  C4 =B4*Rate
  A5 Laptop
  B5 4,000
  C5 =B5*Rate
  A6 Shelving
  B6 5,000
  C6 =B6*Rate
  A7 Total
  C7 =SUM(C2:C5)
  [Return]
  A1 Rate
  B1 20%
  A2 Receipts
  B2 9,000
  A3 Profit
  B3 =B2-Assets!C7
  A4 Tax
  B4 =B3*0.21
  name Rate Return!$B$1
  """

test "one figure is traced back" with scenarios {
  expect_outline("--to Return!B3", assets, """
    9 references in 5 formulas: 6 blocks, 1 odd cell, 0 circular references
    Traced to Return!B3

    Cost (Assets!B2:B6): input, 5 typed values
      1,000 … 4,000
      traced: 3 of 5 cells, in B2:B5

    Depreciation (Assets!C2:C6): calculation, 4 copies
      =B2*Rate
      traced: 4 of 5 cells, in C2:C5
      row by row: Cost (Assets!B2:B6)
      one cell: Rate (Return!B1)
      ! C3 is typed: 250, instead of =B3*Return!$B$1

    Total · Depreciation (Assets!C7): calculation, 1 formula
      =SUM(C2:C5)
      total: Depreciation (Assets!C2:C6)

    Rate (Return!B1): input, 1 typed value
      20%

    Receipts (Return!B2): input, 1 typed value
      9,000

    Profit (Return!B3): calculation, 1 formula
      =B2-Assets!C7
      one cell: Receipts (Return!B2)
      one cell: Total · Depreciation (Assets!C7)

    """)
}

test "two inputs are traced forward, and a typed number doesn't pass one on" with scenarios {
  expect_outline("--from Assets!B3:B4", assets, """
    6 references in 4 formulas: 5 blocks, 0 odd cells, 0 circular references
    Traced from Assets!B3:B4
    Left out: 1 odd cell, 0 circular references

    Cost (Assets!B2:B6): input, 5 typed values
      2,000 … 3,000
      traced: 2 of 5 cells, in B3:B4

    Depreciation (Assets!C2:C6): calculation, 4 copies
      =B4*Rate
      traced: 1 of 5 cells, in C4
      row by row: Cost (Assets!B2:B6)

    Total · Depreciation (Assets!C7): calculation, 1 formula
      =SUM(C2:C5)
      total: Depreciation (Assets!C2:C6)

    Profit (Return!B3): calculation, 1 formula
      =B2-Assets!C7
      one cell: Total · Depreciation (Assets!C7)

    Tax (Return!B4): final figure, 1 formula
      =B3*0.21
      one cell: Profit (Return!B3)

    """)
}

test "a name is traced to a total" with scenarios {
  expect_outline("--from Rate --to Assets!C7", assets, """
    7 references in 4 formulas: 3 blocks, 0 odd cells, 0 circular references
    Traced from Return!B1 to Assets!C7
    Left out: 1 odd cell, 0 circular references

    Depreciation (Assets!C2:C6): calculation, 4 copies
      =B2*Rate
      traced: 3 of 5 cells, in C2:C5
      one cell: Rate (Return!B1)

    Total · Depreciation (Assets!C7): calculation, 1 formula
      =SUM(C2:C5)
      total: Depreciation (Assets!C2:C6)

    Rate (Return!B1): input, 1 typed value
      20%

    """)
}

test "an edited cell is called out on its own card when its block isn't shown" with scenarios {
  rows: List<Text> = [
    "A1 Sales\nB1 Tax\nC1 Owed so far",
    "C2 0",
    "A3 100\nB3 =A3*0.06\nC3 =C2+B3",
    "A4 200\nB4 =A4*0.06\nC4 =C3+B4",
    "A5 300\nB5 =A5*0.05\nC5 =C4+B5",
    "A6 400\nB6 =A6*0.06\nC6 =C5+B6",
    "A7 500\nB7 =A7*0.06\nC7 =C6+B7",
  ]
  expect_outline("--from A5", rows.join("\n"), """
    7 references in 4 formulas: 3 blocks, 1 odd cell, 0 circular references
    Traced from A5

    Sales (A3:A7): input, 5 typed values
      300
      traced: 1 of 5 cells, in A5

    Owed so far (C3:C7): final figure, 5 copies
      =C4+B5
      traced: 3 of 5 cells, in C5:C7
      running balance: itself
      row by row: Tax (B5)

    Tax (B5): breaks a pattern, 1 formula
      =A5*0.05
      one cell: Sales (A3:A7)
      ! B5 has another formula, instead of =A5*0.06

    """)
}

test "a circle that's left out is counted, and makes no arrow circular" with scenarios {
  rows: List<Text> = [
    "A1 Pay\nB1 Bonus\nC1 Total pay",
    "A2 100\nB2 =A2*0.1\nC2 =A2+B2",
    "A3 200\nB3 =A3*0.1\nC3 =A3+B3",
    "A4 =C4-50\nB4 =A4*0.1\nC4 =A4+B4",
  ]
  expect_outline("--to C3", rows.join("\n"), """
    3 references in 2 formulas: 3 blocks, 0 odd cells, 0 circular references
    Traced to C3
    Left out: 0 odd cells, 1 circular reference

    Pay (A2:A3): input, 2 typed values
      200
      traced: 1 of 2 cells, in A3

    Bonus (B2:B4): calculation, 3 copies
      =A3*0.1
      traced: 1 of 3 cells, in B3
      row by row: Pay (A2:A3)

    Total pay (C2:C4): calculation, 3 copies
      =A3+B3
      traced: 1 of 3 cells, in C3
      row by row: Pay (A2:A3)
      row by row: Bonus (B2:B4)

    """)
}

test "a circle through two sheets is traced whole, and its arrows stay circular" with scenarios {
  sheets = """
    [Federal]
    A1 Income
    B1 90,000
    A2 Tax
    B2 =(B1-State!B1)*0.21
    A3 Refund
    B3 =20000-B2
    [State]
    A1 State tax
    B1 =(Federal!B1-Federal!B2)*0.05
    """
  expect_outline("--to Federal!B2", sheets, """
    4 references in 2 formulas: 3 blocks, 0 odd cells, 1 circular reference
    Traced to Federal!B2

    Income (Federal!B1): input, 1 typed value
      90,000

    Tax (Federal!B2): calculation, 1 formula
      =(B1-State!B1)*0.21
      one cell: Income (Federal!B1)
      circular: State tax (State!B1)
      ! B2 depends on itself, B2 ← State!B1 ← B2

    State tax (State!B1): calculation, 1 formula
      =(Federal!B1-Federal!B2)*0.05
      one cell: Income (Federal!B1)
      circular: Tax (Federal!B2)

    """)
}

test "a trace back shows empty cells, and what can't be traced" with scenarios {
  rows: List<Text> = [
    "A1 Cost\nB1 Used\nC1 Left",
    "A2 100\nB2 10\nC2 =A2-B2-Prior",
    "A3 200\nC3 =A3-B3-Prior",
    "A4 300\nB4 30\nC4 =A4-B4-Prior",
  ]
  expect_outline("--to C3", rows.join("\n"), """
    3 references in 1 formula: 4 blocks, 0 odd cells, 0 circular references
    Traced to C3
    May be incomplete: 1 formula can't be traced

    Cost (A2:A4): input, 3 typed values
      200
      traced: 1 of 3 cells, in A3

    Left (C2:C4): final figure, 3 copies
      =A3-B3-Prior
      traced: 1 of 3 cells, in C3
      row by row: Cost (A2:A4)
      row by row: Used (B3)
      unknown cells: PRIOR (C2:C4)

    Used (B3): not in the listing, empty

    PRIOR (C2:C4): not in the listing, can't be traced

    """)
}

test "with nothing between two places, the heading stands alone" with scenarios {
  expect_outline("--from Assets!B6 --to Return!B4", assets, """
    0 references in 0 formulas: 0 blocks, 0 odd cells, 0 circular references
    Traced from Assets!B6 to Return!B4
    Left out: 1 odd cell, 0 circular references

    """)
}
