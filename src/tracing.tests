// Checks a trace a cell at a time, against the model's, on random workbooks.
import ./grid { Span }
import ./helpers { area, block_of, fill, map_of, spelled_arrows }
import ./samples { Asking, Case }

test "a trace has each cell on the map that feeds or is fed, and no other" (seed: u64) {
  Case { map, ends, kept, .. } = Case.random(seed, each(Asking.all))
  traced = Trace.of(map, ends)
  expect traced.cells == kept
  for index, block in map.blocks {
    expect traced.parts[index].cells == block.cells.filter(cell => kept.has(cell))
    expect traced.parts[index].odd_cells == block.odd_cells.filter(cell => kept.has(cell))
  }
}

test "a trace's circles are its cells that depend on themselves" (seed: u64) {
  Case { sample, map, ends, kept } = Case.random(seed, each(Asking.all))
  found = Trace.of(map, ends).circles
  expect Set.of(found.flat_map(circle => circle.members + circle.chain))
    == Set.of(kept.keys().filter(cell => sample.precedents(cell).has(cell)))
}

test "doubtful formulas are counted among those that --to alone would keep" (seed: u64) {
  Case { sample, map, ends, .. } = Case.random(seed, each(Asking.all))
  among = if ends.to is some(to) { sample.traced_to(to).keys() } else { sample.formulas() }
  expect Trace.of(map, ends).doubtful_count
    == among.count(cell => sample.terms(cell).any(term => term.is_untraced()))
}

fn between_cells(traced: Trace) -> List<Arrow> {
  traced.arrows.filter(arrow => traced.parts[arrow.source].kind is :formula(_) | :input)
}

test "two cards have an arrow exactly when a traced cell reads a traced cell" (seed: u64) {
  Case { sample, map, ends, kept } = Case.random(seed, each(Asking.all))
  var expected = Set<(Int?, Int?)>(), circular = Set<(Int?, Int?)>()
  for cell in kept {
    for target in sample.reads(cell).filter(at => kept.has(at) and block_of(map, at) is not none) {
      step = (block_of(map, target), block_of(map, cell))
      expected.add(step)
      if sample.dependencies(cell).has(target) and sample.precedents(target).has(cell) {
        circular.add(step)
      }
    }
  }

  drawn = between_cells(Trace.of(map, ends))
  expect Set.of(drawn.map(arrow => (some(arrow.source), some(arrow.reader)))) == expected
  closing = drawn.filter(arrow => arrow.use is :circular)
  expect Set.of(closing.map(arrow => (some(arrow.source), some(arrow.reader)))) == circular
}

test "arrows keep their kinds and their order, unless they're no longer circular" (seed: u64) {
  Case { map, ends, .. } = Case.random(seed, each(Asking.all))
  circular = map.arrows.filter(arrow => arrow.use is :circular)
  positions = between_cells(Trace.of(map, ends))
    .filter(arrow => {
      arrow.use is :circular
        or not circular.any(other => (other.source, other.reader) == (arrow.source, arrow.reader))
    })
    .map(arrow => map.arrows.find_where(whole => Arrow { ..whole, ranges: arrow.ranges } == arrow))
  expect positions.filter_map(position => position).size == positions.size
  expect positions.filter_map(position => position).is_sorted()
}

fn arrows_of(text: Str, ends: Ends) -> List<Text> {
  traced = Trace.of(map_of(text), ends)
  spelled_arrows(traced.parts, traced.arrows)
}

test "of two arrows between the same cards, only the one that's read by is shown" {
  text = fill("A1:A3", "1") + fill("B1:B3", "=A#/SUM($A$1:$A$3)")
  expect arrows_of(text, Ends { from: area("A1"), to: area("B2") }) == ["A1:A3 > B1:B3: total"]
}

test "an arrow keeps its order, though it's only shown for its second reference" {
  text = "A1 =NOW()\n" + fill("A2:A4", "1") + fill("D2:D4", "1") + fill("B2:B4", "=A~+D#+A#")
  expect arrows_of(text, Ends { to: area("B2") })
    == ["A1 > B2:B4: row by row", "A2:A4 > B2:B4: row by row", "D2:D4 > B2:B4: row by row"]
}

test "a balance through two blocks is still running where only one step is traced" {
  text = "A1 900\n" + fill("A2:A9", "=B~") + fill("B1:B9", "=A#-100")
  expect arrows_of(text, Ends { from: area("B4"), to: area("A5") })
    == ["B1:B9 > A2:A9: running balance"]
}

test "an arrow that's circular only through cells that are left out has its ordinary kind" {
  text = "A1 1\nA2 2\nA3 =C3\n" + fill("B1:B3", "=A#") + fill("C1:C3", "=B#*2")
  expect arrows_of(text, Ends { to: area("C2") })
    == ["A1:A2 > B1:B3: row by row", "B1:B3 > C1:C3: row by row"]
  expect arrows_of(text, Ends { to: area("C2:C3") }).has("B1:B3 > C1:C3: circular")
}

test "an arrow stays circular while any of its circles is traced" {
  // One circle goes through each of the two references, and only C1's is traced.
  text = "A1 =C1\nA4 =C3\n" + fill("B1:B4", "=A#") + "C1 =B1+B2\nC2 =B2+B3\nC3 =B3+B4"
  expect arrows_of(text, Ends { to: area("C1") }).filter(arrow => arrow.starts_with("B1:B4"))
    == ["B1:B4 > C1:C3: circular"]
}

test "a card is shown if it has a traced cell, which an edited cell isn't of its host" (seed: u64) {
  Case { map, ends, kept, .. } = Case.random(seed, each(Asking.all))
  traced = Trace.of(map, ends)
  expect traced.cards(map.book).filter(card => traced.parts[card].kind is :formula(_) | :input)
    == Set.of(kept.keys().filter_map(cell => block_of(map, cell))).keys().sorted()
}

test "with --from, there's no card without cells" (seed: u64) {
  Case { map, ends, .. } = Case.random(seed, each(Asking.from, Asking.both))
  traced = Trace.of(map, ends)
  expect traced.cards(map.book).all(card => traced.parts[card].kind is :formula(_) | :input)
}

test "with --to alone, what a traced formula can't trace keeps its card" (seed: u64) {
  Case { sample, map, ends, kept } = Case.random(seed, :to)
  readers = kept.keys()
    .filter(cell => sample.terms(cell).any(term => term.is_untraced()))
    .filter_map(cell => block_of(map, cell))
  expect Trace.of(map, ends).arrows.filter(arrow => arrow.use is :unknown)
    == map.arrows.filter(arrow => arrow.use is :unknown and readers.has(arrow.reader))
}

// A few positions from each end of the span.
fn near_ends(span: Span) -> List<Int> {
  List.filled_by(min(span.count(), 8), i => i).flat_map(i => [span.first + i, span.last - i])
}

test "with --to alone, empty cards have just what a reference finds only empty" (seed: u64) {
  Case { sample, map, ends, .. } = Case.random(seed, :to)
  traced = Trace.of(map, ends)
  for reader, part in traced.parts {
    first = part.cells.first() else continue
    wanted = List
      .filled_by(
        sample.references(first).size,
        at => part.cells.map(cell => sample.references(cell)[at].1.area()),
      )
      .filter(areas => areas.all(read => sample.cells_in(read).is_empty()))
      .flat_map(areas => copy areas)
    cards = traced.arrows
      .filter(arrow => arrow.reader == reader and traced.parts[arrow.source].kind is :empty)
      .map(arrow => traced.parts[arrow.source].area)
    for read in wanted {
      expect cards.any(card => card.hull(read) == card and card.overlaps(read))
    }

    // A card may also take in what a copy would read from an odd cell, or a spacer, between them.
    holes = Area.around(part.cells).cells().filter(cell => not map.blocks[reader].cells.has(cell))
    allowed = wanted + holes.flat_map(hole => {
      sample.references(first)
        .map(((_, range)) => range.copied(hole.row - first.row, hole.column - first.column).area())
    })

    for card in cards {
      expect sample.cells_in(card).is_empty()
      for row in near_ends(card.rows) {
        for column in near_ends(card.columns) {
          expect allowed.any(read => read.has(Address { sheet: card.sheet, row, column }))
        }
      }

      expect wanted.any(read => read.rows.first == card.rows.first)
      expect wanted.any(read => read.rows.last == card.rows.last)
      expect wanted.any(read => read.columns.first == card.columns.first)
      expect wanted.any(read => read.columns.last == card.columns.last)
    }
  }
}

test "a typed number doesn't divide an empty card, unless it would have read a filled cell" {
  text = fill("B1:B3", "=A#") + "B4 5\n" + fill("B5:B7", "=A#")
  expect arrows_of(text, Ends { to: area("B2:B6") }) == ["empty A2:A6 > B1:B7: row by row"]
  expect arrows_of(text + "A4 7", Ends { to: area("B2:B6") })
    == ["empty A2:A3 > B1:B7: row by row", "empty A5:A6 > B1:B7: row by row"]
}

test "an empty card leaves out what only untraced copies read" {
  text = fill("B1:B4", "=A#+$D$1+SUM(E$1:E#)") + "C9 =B1+B3"
  expect arrows_of(text, Ends { to: area("C9") }).filter(arrow => arrow.starts_with("empty")) == [
    "empty A1 > B1:B4: row by row",
    "empty A3 > B1:B4: row by row",
    "empty D1 > B1:B4: one cell",
    "empty E1:E3 > B1:B4: running balance",
  ]
}

test "double-spaced copies share an empty card" {
  text = [2, 4, 6, 8].map(row => "B{row} =A{row}").join("\n")
  expect arrows_of(text, Ends { to: area("B2:B6") }) == ["empty A2:A6 > B2:B8: row by row"]
}

test "a column that has only a heading isn't called empty" {
  text = "A1 Pay\nB1 Tips\nA2 5\nD4 =SUM(A:A)\nE4 =SUM(B:B)"
  expect arrows_of(text, Ends { to: area("E4") }).is_empty()
}
