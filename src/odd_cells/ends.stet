// Finds the cells just past a formula's copies that it seems to have covered once. There's no copy
// beyond them to show that, so the evidence has to come from the cells around them.
import ../amounts
import ../grid { Address, Direction }
import ../workbook { Content, Workbook }
import ./gaps
import ./stretches { Segment, Stretch }
import ./subtotals
import ./verdicts { Verdicts }

// `cell` is a segment's first or last copy, and `outward` is the step, -1 or 1, that leads away.
data End { stretch: read Stretch, segment: Segment, pattern: Int, cell: Address, outward: Int }

// Calls those of the stretch's cells odd, unless they already have a verdict.
pub fn judge(book: Workbook, stretch: Stretch, edit known: Verdicts) {
  for segment in stretch.segments {
    pattern = segment.host_pattern(book) else continue
    if known.is_odd(segment.area.first()) { continue }
    known.give(overwritten(book, stretch, segment, pattern, known), :odd(pattern))
  }
}

fn overwritten(
  book: Workbook,
  stretch: Stretch,
  segment: Segment,
  pattern: Int,
  known: Verdicts,
) -> List<Address> {
  if segment.count == 1 and stretch.usage(pattern).copies <= 2 { return [] }

  var found = List<Address>()
  for (cell, outward) in [(segment.area.first(), -1), (segment.area.last(), 1)] {
    cells = End { stretch, segment, pattern, cell, outward }.overhang(book, known)
    if stretch.is_rare(cells.size, pattern) { found.append(cells) }
  }

  found
}

// The cells past this end, as far as each could be a copy that was changed.
fn End.overhang(self, book: Workbook, known: Verdicts) -> List<Address> {
  var cells = List<Address>(), cell = @cell
  loop {
    cell = @stretch.stride.next(book, cell, @outward) else return cells
    content = book.content(cell) else return cells
    if known.interrupted(cell) == @pattern { continue }

    is_opening_value = @segment.cells_read(book, cell.area()) > 0
    if is_opening_value or known.is_odd(cell) or book.is_year_heading(cell) { return cells }

    alone = Segment { area: cell.area(), content }
    if not gaps.may_interrupt(book, @stretch, alone, @pattern) { return cells }
    if subtotals.is_plain_total(book, @stretch, cell) { return cells }
    if not @is_squared_off_by(book, cell) or not @would_fit(book, cell, known) { return cells }
    cells.push(cell)
  }
}

// If a block is more than one line thick, only a notch in its edge counts. A whole typed line along
// its side doesn't, and nor do the zeros that pad a staircase of copies.
fn End.is_squared_off_by(self, book: Workbook, cell: Address) -> Bool {
  sideways = @stretch.direction().sideways()
  if not has_beside(book, @cell, sideways, @pattern) { return true }
  has_beside(book, cell, sideways, @pattern) and not amounts.is_zero(book.source(cell))
}

fn has_beside(book: Workbook, cell: Address, direction: Direction, pattern: Int) -> Bool {
  book.neighbors(cell, direction).any(beside => book.pattern_at(beside) == pattern)
}

// Whether a copy in this cell would read the same sorts of cell as the last real copy does.
fn End.would_fit(self, book: Workbook, cell: Address, known: Verdicts) -> Bool {
  var has_evidence = false
  for reference in book.patterns[@pattern].references() {
    (usual, there) = (reference.at(@cell), reference.at(cell))
    if not there.is_on_sheet() { return false }
    for (from, to) in [(usual.first(), there.first()), (usual.last(), there.last())] {
      if from == to { continue }
      match (expected_content(book, from, known), expected_content(book, to, known)) {
        // Columns such as Debit and Credit have a number on only some of their rows.
        (none | some(:number), none) => {}
        (none | some(:number), some(:number)) => has_evidence = true
        (was, now) if was != now => return false
        (_, now) => if now != :formula(@pattern) { has_evidence = true }
      }
    }
  }

  has_evidence
}

fn expected_content(book: Workbook, cell: Address, known: Verdicts) -> Content? {
  if known.interrupted(cell) is some(pattern) { :formula(pattern) } else { book.content(cell) }
}
