// Finds the cells that lie between two copies in a line, and judges whether they interrupt them.
import ../grid { Address, Direction }
import ../lattice { Lattice }
import ../workbook { Workbook }
import ./stretches { Segment, Stretch }
import ./subtotals

// More different formulas than this in one gap are a calculation of their own.
const max_formulas_in_gap = 2

// The cells between two segments of one formula's copies. `before` and `after` are their indexes.
pub data Gap { stretch: read Stretch, pattern: Int, before: Int, after: Int }

// The gap that makes a cell look odd in its column, or in its row.
pub type Suspects = Map<(Address, Direction), Gap>

pub fn find(book: Workbook, stretch: Stretch) -> List<Gap> {
  var gaps = List<Gap>()
  for before, segment in stretch.segments {
    pattern = segment.host_pattern(book) else continue
    after = next_copies(book, stretch, before, pattern) else continue
    gaps.push(Gap { stretch, pattern, before, after })
  }

  gaps
}

// The next segment of the same copies, unless a calculation of its own comes first.
fn next_copies(book: Workbook, stretch: Stretch, index: Int, pattern: Int) -> Int? {
  var formulas = 0
  for next in index + 1..stretch.segments.size {
    segment = stretch.segments[next]
    if segment.content == stretch.segments[index].content { return next }
    own = segment.host_pattern(book) else continue
    formulas += segment.count
    is_rare = stretch.is_rare(stretch.usage(own).copies, pattern)
    if formulas > max_formulas_in_gap or not is_rare { return none }
  }

  none
}

// The cells of each gap that has no good reason to be there, in the order of the gaps. Copies that
// an earlier gap has made suspect don't make suspects of their own.
pub fn suspects(book: Workbook, gaps: [Gap]) -> Suspects {
  var found = Suspects()
  for gap in gaps {
    host = gap.stretch.segments[gap.before].area.first()
    is_host_suspect = Direction.all.any(direction => found.has((host, direction)))
    if is_host_suspect or gap.is_divided(book) or gap.is_excused(book) { continue }
    for cell in gap.cells(book) {
      _ = found.get_or_insert((cell, gap.stretch.direction()), gap)
    }
  }

  found
}

pub fn Gap.lattice(self, book: Workbook) -> Lattice {
  book.lattice(@stretch.segments[@before + 1].area.hull(@stretch.segments[@after - 1].area))
}

pub fn Gap.cells(self, book: Workbook) -> List<Address> { @lattice(book).cells() }

// The copy on each side of it.
pub fn Gap.bounds(self) -> [Address; 2] {
  [@stretch.segments[@before].area.last(), @stretch.segments[@after].area.first()]
}

// Whether it has something such as a subtotal, which ends one block of copies and starts another.
pub fn Gap.is_divided(self, book: Workbook) -> Bool {
  inside = @stretch.segments[@before + 1..@after]
  inside.any(segment => not may_interrupt(book, @stretch, segment, @pattern))
}

// Whether the segment could be a change to this pattern's copies. A typed number always may be. A
// formula may if it's rare, isn't copied sideways and isn't a subtotal.
pub fn may_interrupt(book: Workbook, stretch: Stretch, segment: Segment, pattern: Int) -> Bool {
  first = segment.area.first()
  if book.is_typed_number(first) { return true }

  :formula(own) = segment.content else return false

  // On the edge of a single-spaced grid, what's beyond a spacer doesn't count.
  sideways = stretch.direction().sideways()
  adjacent = first.neighbors(sideways)
  is_in_grid = adjacent.any(cell => book.pattern_at(cell) == pattern)
  beside = if is_in_grid { adjacent } else { book.neighbors(first, sideways) }
  stretch.is_rare(stretch.usage(own).copies, pattern)
    and not beside.any(cell => book.pattern_at(cell) == own)
    and not subtotals.is_subtotal(book, stretch, segment, pattern)
}

// Whether its cells differ from the copies for a good reason.
fn Gap.is_excused(self, book: Workbook) -> Bool {
  cells = @lattice(book)
  usage = @stretch.usage(@pattern)
  is_read = [@before, @after].any(at => @stretch.segments[at].cells_read(book, cells.area()) > 0)
  is_input = is_read and not usage.carries_forward

  // Just two matching formulas are often a coincidence.
  is_chance = usage.copies == 2 and (cells.count() > 1 or @repeats_sideways(book))
  (is_input or is_chance) and not @is_notch(book)
}

// Whether the next line has the same gap, as where a column of inputs lies between two of formulas.
fn Gap.repeats_sideways(self, book: Workbook) -> Bool {
  first = @stretch.segments[@before + 1].area.first()
  book.neighbors(first, @stretch.direction().sideways()).any(beside => {
    book.is_typed_number(beside) and book.pattern_at(@stretch.stride.step(beside, 1)) == @pattern
  })
}

// Whether the next line has copies all along the gap and past both its ends.
fn Gap.is_notch(self, book: Workbook) -> Bool {
  length = @lattice(book).count() + 2
  book.neighbors(@bounds()[0], @stretch.direction().sideways()).any(first => {
    every at in 0..length { book.pattern_at(@stretch.stride.step(first, at)) == @pattern }
  })
}
