// Finds the cells that break a copied formula's pattern: numbers typed over a copy, and formulas
// that were edited. Most of the work is in passing over cells that differ for a good reason, such
// as inputs, opening balances and subtotals.
import ./amounts
import ./grid { Address, Area, Direction }
import ./odd_cells/crossings
import ./odd_cells/gaps { Gap }
import ./odd_cells/stretches { Segment, Stretch }
import ./odd_cells/subtotals
import ./workbook { Content, Workbook }

// A segment's first or last copy. `outward` is the step, -1 or 1, that leads away from the segment.
data End { cell: Address, pattern: Int, direction: Direction, outward: Int }

// Returns each odd cell, with the number of the pattern that it interrupts.
pub fn find(book: Workbook) -> Map<Address, Int> {
  all = Direction.all.flat_map(direction => stretches.find(book, book.cells.keys(), direction))
  var between = List<Gap>()
  for stretch in all { between.append(gaps.find(book, stretch)) }

  // A cell may be in a gap of its column and one of its row. The column's comes first.
  suspects = gaps.suspects(book, between)
  var odd = Map<Address, Int>()
  for (cell, _), gap in suspects { _ = odd.get_or_insert(cell, gap.pattern) }

  var sound = Set<Address>()  // Copies that only looked like edits
  for crossing in between.filter_map(gap => crossings.at_gap(book, gap, suspects)) {
    sound.extend(crossing.copies)
    for cell in crossing.odd_cells { odd[cell] = crossing.pattern }
  }

  odd.retain((cell, _) => not sound.has(cell))

  // The gaps come first, because the ends are judged by what the cells near them ought to hold.
  for stretch in all {
    for segment in stretch.segments {
      pattern = segment.host_pattern(book) else continue
      if odd.has(segment.area.first()) { continue }
      for cell in overwritten_ends(book, stretch, segment, pattern, odd) {
        if not sound.has(cell) { odd[cell] = pattern }
      }
    }
  }

  odd
}

// Those of the cells that aren't in a gap between two copies, in their row or in their column.
pub fn not_between_copies(book: Workbook, cells: [Address]) -> List<Address> {
  if cells.is_empty() { return [] }

  var between = Set<Address>()
  for direction in Direction.all {
    lines = Set.of(cells.map(cell => (cell.sheet, cell.line(direction))))
    in_lines = book.cells.keys().filter(cell => lines.has((cell.sheet, cell.line(direction))))
    for stretch in stretches.find(book, in_lines, direction) {
      for gap in gaps.find(book, stretch) {
        if not gap.is_divided(book) { between.extend(gap.cells(book)) }
      }
    }
  }

  cells.filter(cell => not between.has(cell))
}

// The cells just past a segment's ends that the copy seems to have covered once. There's no copy
// beyond them to show that, so the evidence has to come from the cells around them.
fn overwritten_ends(
  book: Workbook,
  stretch: Stretch,
  segment: Segment,
  pattern: Int,
  odd: Map<Address, Int>,
) -> List<Address> {
  copies = stretch.usage(pattern).copies
  if segment.count == 1 and copies <= 2 { return [] }

  var found = List<Address>()
  for (cell, outward) in [(segment.area.first(), -1), (segment.area.last(), 1)] {
    cells = overhang(
      book,
      stretch,
      segment,
      End { cell, pattern, direction: stretch.direction(), outward },
      odd,
    )
    if 2 * cells.size <= copies { found.append(cells) }
  }

  found
}

fn overhang(
  book: Workbook,
  stretch: Stretch,
  segment: Segment,
  end: End,
  odd: Map<Address, Int>,
) -> List<Address> {
  var cells = List<Address>(), cell = end.cell
  loop {
    cell = stretch.stride.next(book, cell, end.outward) else return cells
    content = book.content(cell) else return cells
    if odd.get(cell) == end.pattern { continue }

    is_opening_value = segment.cells_read(book, cell.area()) > 0
    if is_opening_value or odd.has(cell) or book.is_year_heading(cell) { return cells }
    if not gaps.may_interrupt(book, stretch, Segment { area: cell.area(), content }, end.pattern) {
      return cells
    }

    if subtotals.is_plain_total(book, stretch, cell) { return cells }
    if not end.is_squared_off_by(book, cell) or not end.would_fit(book, cell, odd) { return cells }
    cells.push(cell)
  }
}

// If a block is more than one line thick, only a notch in its edge counts. A whole typed line along
// its side doesn't, and nor do the zeros that pad a staircase of copies.
fn End.is_squared_off_by(self, book: Workbook, cell: Address) -> Bool {
  sideways = @direction.sideways()
  if not has_beside(book, @cell, sideways, @pattern) { return true }
  has_beside(book, cell, sideways, @pattern) and not amounts.is_zero(book.source(cell))
}

fn has_beside(book: Workbook, cell: Address, direction: Direction, pattern: Int) -> Bool {
  book.neighbors(cell, direction).any(beside => book.pattern_at(beside) == pattern)
}

// Whether a copy in this cell would read the same sorts of cell as the last real copy does.
fn End.would_fit(self, book: Workbook, cell: Address, odd: Map<Address, Int>) -> Bool {
  var has_evidence = false
  for reference in book.patterns[@pattern].references() {
    (usual, there) = (reference.at(@cell), reference.at(cell))
    if not there.is_on_sheet() { return false }
    for (from, to) in [(usual.first(), there.first()), (usual.last(), there.last())] {
      if from == to { continue }
      match (expected_content(book, from, odd), expected_content(book, to, odd)) {
        // Columns such as Debit and Credit have a number on only some of their rows.
        (none | some(:number), none) => {}
        (none | some(:number), some(:number)) => has_evidence = true
        (was, now) if was != now => return false
        (_, now) => if now != :formula(@pattern) { has_evidence = true }
      }
    }
  }

  has_evidence
}

fn expected_content(book: Workbook, cell: Address, odd: Map<Address, Int>) -> Content? {
  if odd.get(cell) is some(pattern) { :formula(pattern) } else { book.content(cell) }
}
