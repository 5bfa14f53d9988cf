// Finds the cells that break a copied formula's pattern: numbers typed over a copy, and formulas
// that were edited. Most of the work is in passing over cells that differ for a good reason, such
// as inputs, opening balances and subtotals.
import ./amounts
import ./grid { Address, Area, Direction }
import ./lattice { Lattice }
import ./odd_cells/stretches { Segment, Stretch }
import ./workbook { Content, Workbook }

// More different formulas than this in one gap are a calculation of their own.
const max_formulas_in_gap = 2

// A segment's first or last copy. `outward` is the step, -1 or 1, that leads away from the segment.
data End { cell: Address, pattern: Int, direction: Direction, outward: Int }

// The cells between two segments of one formula's copies. `before` and `after` are indexes of
// segments.
data Gap { stretch: read Stretch, pattern: Int, before: Int, after: Int }

// The gap that makes a cell odd in its column, or in its row.
type Interruptions = Map<(Address, Direction), Gap>

// Returns each odd cell, with the number of the pattern that it interrupts.
pub fn find(book: Workbook) -> Map<Address, Int> {
  all = Direction.all.flat_map(direction => stretches.find(book, book.cells.keys(), direction))
  var gaps = List<Gap>()
  for stretch in all { gaps.append(gaps_in(book, stretch)) }

  // A cell may be in a gap of its column and one of its row. The column's comes first.
  var odd = Map<Address, Int>(), interrupted = Interruptions()
  for gap in gaps {
    is_host_odd = odd.has(gap.stretch.segments[gap.before].area.first())
    if is_host_odd or gap.is_divided(book) or gap.is_excused(book) { continue }
    for cell in gap.cells(book) {
      _ = odd.get_or_insert(cell, gap.pattern)
      _ = interrupted.get_or_insert((cell, gap.stretch.direction()), gap)
    }
  }

  var sound = Set<Address>()  // Copies that only looked like edits
  for gap in gaps {
    for cell in gap.won_back(book, interrupted) {
      if book.pattern_at(cell) == gap.pattern { sound.add(cell) } else { odd[cell] = gap.pattern }
    }
  }

  odd.retain((cell, _) => not sound.has(cell))

  // The gaps come first, because the ends are judged by what the cells near them ought to hold.
  for stretch in all {
    for segment in stretch.segments {
      pattern = segment.host_pattern(book) else continue
      if odd.has(segment.area.first()) { continue }
      for cell in overwritten_ends(book, stretch, segment, pattern, odd) {
        if not sound.has(cell) { odd[cell] = pattern }
      }
    }
  }

  odd
}

// Those of the cells that aren't in a gap between two copies, in their row or in their column.
pub fn not_between_copies(book: Workbook, cells: [Address]) -> List<Address> {
  if cells.is_empty() { return [] }

  var between = Set<Address>()
  for direction in Direction.all {
    lines = Set.of(cells.map(cell => (cell.sheet, cell.line(direction))))
    in_lines = book.cells.keys().filter(cell => lines.has((cell.sheet, cell.line(direction))))
    for stretch in stretches.find(book, in_lines, direction) {
      for gap in gaps_in(book, stretch) {
        if not gap.is_divided(book) { between.extend(gap.cells(book)) }
      }
    }
  }

  cells.filter(cell => not between.has(cell))
}

fn gaps_in(book: Workbook, stretch: Stretch) -> List<Gap> {
  var gaps = List<Gap>()
  for before, segment in stretch.segments {
    pattern = segment.host_pattern(book) else continue
    after = next_copies(book, stretch, before, pattern) else continue
    gaps.push(Gap { stretch, pattern, before, after })
  }

  gaps
}

fn Gap.lattice(self, book: Workbook) -> Lattice {
  book.lattice(@stretch.segments[@before + 1].area.hull(@stretch.segments[@after - 1].area))
}

fn Gap.cells(self, book: Workbook) -> List<Address> { @lattice(book).cells() }

// The copy on each side of it.
fn Gap.bounds(self) -> [Address; 2] {
  [@stretch.segments[@before].area.last(), @stretch.segments[@after].area.first()]
}

// Whether it has something such as a subtotal, which ends one block of copies and starts another.
fn Gap.is_divided(self, book: Workbook) -> Bool {
  @stretch.segments[@before + 1..@after].any(
    segment => not may_interrupt(book, @stretch, segment, @pattern)
  )
}

// Whether its cells differ from the copies for a good reason.
fn Gap.is_excused(self, book: Workbook) -> Bool {
  gap = @lattice(book)
  usage = @stretch.usage(@pattern)
  is_read =
    [@before, @after].any(segment => @stretch.segments[segment].cells_read(book, gap.area()) > 0)
  is_input = is_read and not usage.carries_forward

  // Just two matching formulas are often a coincidence.
  is_chance = usage.copies == 2
    and (gap.count() > 1 or repeats_sideways(book, @stretch, gap.area().first(), @pattern))
  (is_input or is_chance) and not is_notch(book, @stretch, @bounds()[0], gap, @pattern)
}

// A line that runs through another formula's copies seems to interrupt them at a gap of its own,
// and at any copy that the gap leaves alone. If that has happened, this returns the cells that
// belong to the line after all, both copies and odd ones.
fn Gap.won_back(self, book: Workbook, interrupted: Interruptions) -> List<Address> {
  (cells, sideways) = (@cells(book), @stretch.direction().sideways())
  beaten = (cells + @bounds())
      .filter_map(cell => interrupted.get((cell, sideways)))
      .first_where(other => @runs_through(book, other))
    else return []

  // Two like edits may be on either side of a line that has none of those copies.
  if not cells.any(cell => beaten.patterns_level_with(book, cell).has(beaten.pattern)) { return [] }

  // A cell that would divide the line is only taken from a crossing line that has called it odd.
  if @is_divided(book) and not cells.all(cell => interrupted.has((cell, sideways))) { return [] }

  var won = cells.filter(cell => {
    other = interrupted.get((cell, sideways)) else return true
    @runs_through(book, other)
  })

  for segment in [@before, @after] {
    won.append(book.lattice(@stretch.segments[segment].area).cells())
  }

  for other in @bounds().filter_map(bound => interrupted.get((bound, sideways))) {
    won.append(other.cells(book).filter(cell => book.pattern_at(cell) == @pattern))
  }

  won
}

// Whether this line runs through the other's copies, and is too long to pass for edits of them.
fn Gap.runs_through(self, book: Workbook, other: Gap) -> Bool {
  length = @stretch.usage(@pattern).copies + @lattice(book).count()
  @signs_of_crossing(book, other) > other.signs_of_crossing(book, self)
    and not @stretch.is_rare(length, other.pattern)
}

// The copies around two gaps that cross mark out a rectangle. This counts its corners that have the
// other's formula, and then this gap's bounds that lie between two copies of some other formula.
fn Gap.signs_of_crossing(self, book: Workbook, other: Gap) -> (Int, Int) {
  sides = @bounds().map(bound => other.patterns_level_with(book, bound))
  (
    sides.sum(side => side.count(corner => corner == other.pattern)),
    sides.count(side => side[0] == side[1] and side[0] is some(pattern) and pattern != @pattern),
  )
}

// Those of the two cells in this cell's line that are level with the bounds.
fn Gap.patterns_level_with(self, book: Workbook, cell: Address) -> List<Int?> {
  direction = @stretch.direction()
  @bounds().map(bound => {
    book.pattern_at(cell.step(direction, bound.along(direction) - cell.along(direction)))
  })
}

// The next segment of the same copies, unless a calculation of its own comes first.
fn next_copies(book: Workbook, stretch: Stretch, index: Int, pattern: Int) -> Int? {
  var formulas = 0
  for next in index + 1..stretch.segments.size {
    segment = stretch.segments[next]
    if segment.content == stretch.segments[index].content { return next }
    own = segment.host_pattern(book) else continue
    formulas += segment.count
    if formulas > max_formulas_in_gap or not stretch.is_rare(stretch.usage(own).copies, pattern) {
      return none
    }
  }

  none
}

// Whether the next line has copies all along the gap and past both its ends.
fn is_notch(book: Workbook, stretch: Stretch, before: Address, gap: Lattice, pattern: Int) -> Bool {
  book.neighbors(before, stretch.direction().sideways()).any(first => {
    every at in 0..gap.count() + 2 { book.pattern_at(stretch.stride.step(first, at)) == pattern }
  })
}

// Whether the next line has the same gap, as where a column of inputs lies between two of formulas.
fn repeats_sideways(book: Workbook, stretch: Stretch, gap: Address, pattern: Int) -> Bool {
  book.neighbors(gap, stretch.direction().sideways()).any(beside => {
    book.is_typed_number(beside) and book.pattern_at(stretch.stride.step(beside, 1)) == pattern
  })
}

// A typed number always may. A formula may if it's rare, isn't copied sideways and isn't a
// subtotal.
fn may_interrupt(book: Workbook, stretch: Stretch, segment: Segment, pattern: Int) -> Bool {
  first = segment.area.first()
  if book.is_typed_number(first) { return true }

  :formula(own) = segment.content else return false

  // On the edge of a single-spaced grid, what's beyond a spacer doesn't count.
  adjacent = first.neighbors(stretch.direction().sideways())
  is_in_grid = adjacent.any(cell => book.pattern_at(cell) == pattern)
  beside = if is_in_grid { adjacent } else { book.neighbors(first, stretch.direction().sideways()) }
  stretch.is_rare(stretch.usage(own).copies, pattern)
    and not beside.any(cell => book.pattern_at(cell) == own)
    and not is_subtotal(book, stretch, segment, own, pattern)
}

// Whether the segment reads two cells of the stretch, and some that a copy in its place wouldn't.
fn is_subtotal(book: Workbook, stretch: Stretch, segment: Segment, own: Int, pattern: Int) -> Bool {
  segment.cells_read(book, stretch.area()) >= 2 and book.lattice(segment.area).cells().any(cell => {
    (read, usual) = (parts_read(book, stretch, own, cell), parts_read(book, stretch, pattern, cell))

    // The first cell that only the segment reads starts one of its parts, or follows one of the
    // copy's.
    (read.map(part => part.first()) + usual.map(part => stretch.stride.step(part.last(), 1))).any(
      start => read.any(part => part.has(start)) and not usual.any(part => part.has(start))
    )
  })
}

// What each reference reads of the stretch, if a formula at `home` has this pattern.
fn parts_read(book: Workbook, stretch: Stretch, pattern: Int, home: Address) -> List<Area> {
  line = book.lattice(stretch.area())
  book.patterns[pattern].references().filter_map(reference => {
    range = Lattice.of(reference.at(home))
    first = try line.first_shared(range)
    Area.between(first, stretch.stride.step(first, line.shared_count(range) - 1))
  })
}

// Whether the cell only sums up a range of its line, as the total at the foot of a column does.
fn is_plain_total(book: Workbook, stretch: Stretch, cell: Address) -> Bool {
  pattern = book.pattern_at(cell) else return false
  ranges = book.patterns[pattern].references().map(reference => reference.at(cell))
  ranges.all(
    range => range.hull(cell.area()).is_line(stretch.direction()) and range.sheet == cell.sheet
  ) and parts_read(book, stretch, pattern, cell).any(part => part.count() > 1)
}

// The cells just past a segment's ends that the copy seems to have covered once. There's no copy
// beyond them to show that, so the evidence has to come from the cells around them.
fn overwritten_ends(
  book: Workbook,
  stretch: Stretch,
  segment: Segment,
  pattern: Int,
  odd: Map<Address, Int>,
) -> List<Address> {
  copies = stretch.usage(pattern).copies
  if segment.count == 1 and copies <= 2 { return [] }

  var found = List<Address>()
  for (cell, outward) in [(segment.area.first(), -1), (segment.area.last(), 1)] {
    cells = overhang(
      book,
      stretch,
      segment,
      End { cell, pattern, direction: stretch.direction(), outward },
      odd,
    )
    if 2 * cells.size <= copies { found.append(cells) }
  }

  found
}

fn overhang(
  book: Workbook,
  stretch: Stretch,
  segment: Segment,
  end: End,
  odd: Map<Address, Int>,
) -> List<Address> {
  var cells = List<Address>(), cell = end.cell
  loop {
    cell = stretch.stride.next(book, cell, end.outward) else return cells
    content = book.content(cell) else return cells
    if odd.get(cell) == end.pattern { continue }

    is_opening_value = segment.cells_read(book, cell.area()) > 0
    if is_opening_value or odd.has(cell) or book.is_year_heading(cell) { return cells }
    if not may_interrupt(book, stretch, Segment { area: cell.area(), content }, end.pattern) {
      return cells
    }

    if is_plain_total(book, stretch, cell) { return cells }
    if not end.is_squared_off_by(book, cell) or not end.would_fit(book, cell, odd) { return cells }
    cells.push(cell)
  }
}

// If a block is more than one line thick, only a notch in its edge counts. A whole typed line along
// its side doesn't, and nor do the zeros that pad a staircase of copies.
fn End.is_squared_off_by(self, book: Workbook, cell: Address) -> Bool {
  sideways = @direction.sideways()
  if not has_beside(book, @cell, sideways, @pattern) { return true }
  has_beside(book, cell, sideways, @pattern) and not amounts.is_zero(book.source(cell))
}

fn has_beside(book: Workbook, cell: Address, direction: Direction, pattern: Int) -> Bool {
  book.neighbors(cell, direction).any(beside => book.pattern_at(beside) == pattern)
}

// Whether a copy in this cell would read the same sorts of cell as the last real copy does.
fn End.would_fit(self, book: Workbook, cell: Address, odd: Map<Address, Int>) -> Bool {
  var has_evidence = false
  for reference in book.patterns[@pattern].references() {
    (usual, there) = (reference.at(@cell), reference.at(cell))
    if not there.is_on_sheet() { return false }
    for (from, to) in [(usual.first(), there.first()), (usual.last(), there.last())] {
      if from == to { continue }
      match (expected_content(book, from, odd), expected_content(book, to, odd)) {
        // Columns such as Debit and Credit have a number on only some of their rows.
        (none | some(:number), none) => {}
        (none | some(:number), some(:number)) => has_evidence = true
        (was, now) if was != now => return false
        (_, now) => if now != :formula(@pattern) { has_evidence = true }
      }
    }
  }

  has_evidence
}

fn expected_content(book: Workbook, cell: Address, odd: Map<Address, Int>) -> Content? {
  if odd.get(cell) is some(pattern) { :formula(pattern) } else { book.content(cell) }
}
