// Finds the cells that break a copied formula's pattern: numbers typed over a copy, and formulas
// that were edited. Most of the work is in passing over cells that differ for a good reason, such
// as inputs, opening balances and subtotals.
import ./grid { Address, Direction }
import ./odd_cells/crossings
import ./odd_cells/ends
import ./odd_cells/gaps { Gap }
import ./odd_cells/stretches
import ./odd_cells/verdicts { Verdicts }
import ./workbook { Workbook }

// Returns each odd cell, with the number of the pattern that it interrupts.
pub fn find(book: Workbook) -> Map<Address, Int> {
  // Columns come before rows, here and so among the gaps and their suspects.
  cut = Direction.all.flat_map(direction => stretches.find(book, book.cells.keys(), direction))
  var all_gaps = List<Gap>()
  for stretch in cut { all_gaps.append(gaps.find(book, stretch)) }
  suspects = gaps.suspects(book, all_gaps)
  settled = all_gaps.filter_map(gap => crossings.at_gap(book, gap, suspects))

  // A cell's first verdict stands, so the strongest evidence comes first. That's a line that runs
  // through other copies. If two such lines have the same cell, it goes to its row.
  var known = Verdicts()
  for crossing in settled { known.give(crossing.copies, :sound) }
  for crossing in reverse settled { known.give(crossing.odd_cells, :odd(crossing.pattern)) }

  // Any other cell that's a suspect in both its column and its row goes to its column.
  for (cell, _), gap in suspects { known.give([cell], :odd(gap.pattern)) }

  // The ends come last, because they're judged by what the cells near them ought to hold.
  for stretch in cut { ends.judge(book, stretch, edit known) }

  known.odd_cells()
}

// Those of the cells that aren't in a gap between two copies, in their row or in their column.
pub fn not_between_copies(book: Workbook, cells: [Address]) -> List<Address> {
  if cells.is_empty() { return [] }

  var between = Set<Address>()
  for direction in Direction.all {
    lines = Set.of(cells.map(cell => (cell.sheet, cell.line(direction))))
    in_lines = book.cells.keys().filter(cell => lines.has((cell.sheet, cell.line(direction))))
    for stretch in stretches.find(book, in_lines, direction) {
      for gap in gaps.find(book, stretch) {
        if not gap.is_divided(book) { between.extend(gap.cells(book)) }
      }
    }
  }

  cells.filter(cell => not between.has(cell))
}
