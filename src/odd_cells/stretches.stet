// Cuts a workbook's rows and columns into stretches of figures, which odd cells are sought in.
import ../grid { Address, Area, Direction }
import ../workbook { Content, Workbook }

// How a line is walked: down or across, and a cell at a time or over spacers.
pub data Stride { direction: Direction, is_spaced: Bool }

// Neighboring cells in a line that are all numbers, or all copies of one formula.
pub data Segment { area: Area, content: Content, count: Int = 1 }

// How one formula is used in a stretch. It carries forward if a copy reads one next to it.
pub data Usage { copies: Int = 0, carries_forward: Bool = false }

// Part of a line that has no text and no empty cell in it, or else has a spacer between each pair
// of its cells. A cell at the end of a double-spaced stretch may be in a single-spaced one too.
pub data Stretch { stride: Stride, segments: List<Segment>, usages: Map<Int, Usage> }

// `cells` are all those of some lines. A stretch that has just one segment is left out.
pub fn find(book: Workbook, cells: [Address], direction: Direction) -> List<Stretch> {
  in_order = cells.sorted_by(cell => cell.order(direction))
  by_spacers = in_order.filter(
    cell => cell.neighbors(direction).any(beside => book.is_spacer(beside, direction))
  )
  cut(book, in_order, Stride { direction, is_spaced: false })
    + cut(book, by_spacers, Stride { direction, is_spaced: true })
}

fn cut(book: Workbook, cells: [Address], stride: Stride) -> List<Stretch> {
  var stretches = List<Stretch>(), segments = List<Segment>()
  for cell in cells {
    content = book.content(cell) else panic("a listed cell has content")
    if content is :text { continue }

    if edit segments.last() is some(segment) and segment.content == content {
      segment.area = segment.area.hull(cell.area())
      segment.count += 1
    } else {
      segments.push(Segment { area: cell.area(), content })
    }

    if not (stride.next(book, cell, 1) is some(next) and book.is_figure(next)) {
      if segments.size > 1 {
        stretches.push(Stretch { stride, segments, usages: usages_in(book, segments) })
      }

      segments.clear()
    }
  }

  stretches
}

fn usages_in(book: Workbook, segments: [Segment]) -> Map<Int, Usage> {
  var usages = Map<Int, Usage>()
  for segment in segments {
    :formula(pattern) = segment.content else continue
    edit usage = usages.get_or_insert(pattern, Usage {})
    usage.copies += segment.count
    if segment.cells_read(book, segment.area) > 0 { usage.carries_forward = true }
  }

  usages
}

pub fn Stride.step(self, cell: Address, places: Int) -> Address {
  cell.step(@direction, if @is_spaced { 2 * places } else { places })
}

// Where a stretch would go on from this cell, on the side that's -1 or 1.
pub fn Stride.next(self, book: Workbook, cell: Address, side: Int) -> Address? {
  if @is_spaced { book.beyond_spacer(cell, @direction, side) } else { cell.step(@direction, side) }
}

// Its pattern, if it's one that a cell could interrupt. That of =1200+300 isn't.
pub fn Segment.host_pattern(self, book: Workbook) -> Int? {
  first = @area.first()
  if book.is_typed_number(first) { none } else { book.pattern_at(first) }
}

// How many of the area's cells it reads. A cell counts once for each different reference.
pub fn Segment.cells_read(self, book: Workbook, area: Area) -> Int {
  :formula(pattern) = @content else return 0
  (copies, cells) = (book.lattice(@area), book.lattice(area))
  book.patterns[pattern].references().sum(reference => reference.sweep(copies).shared_count(cells))
}

pub fn Stretch.direction(self) -> Direction { @stride.direction }

pub fn Stretch.area(self) -> Area { @segments[0].area.hull(@segments[@segments.size - 1].area) }

pub fn Stretch.usage(self, pattern: Int) -> Usage {
  @usages.get(pattern) else panic("every formula in a stretch is counted")
}

// Whether so many cells are few enough to be edits among this pattern's copies.
pub fn Stretch.is_rare(self, count: Int, pattern: Int) -> Bool {
  @usages.get(pattern) is some(usage) and 2 * count <= usage.copies
}
