// Names an area after the headings above it and to its left.
import unicode
import ./cell_index { CellIndex }
import ./grid { Address, Area, Direction }
import ./workbook { Workbook }

// A heading doesn't reach across this many rows, or columns, that are empty from end to end.
const dividing_gap = 3

// `detail` says what the area runs over, such as "Jan … Dec". Either may be empty.
pub data Name { title: Text, detail: Text = "" }

// The headings for one direction, the rows or columns that aren't empty, and the first of those in
// each section. Each row or column comes with its sheet.
data Axis {
  direction: Direction,
  headings: CellIndex,
  used: Set<(Int, Int)>,
  section_starts: List<(Int, Int)>,
}

pub type Headings { book: read Workbook, above: Axis, left: Axis }

pub fn Headings.new(book: Workbook) -> Headings {
  Headings { book, above: Axis.of(book, :down), left: Axis.of(book, :across) }
}

fn Axis.of(book: Workbook, direction: Direction) -> Axis {
  cells = book.cells.keys()
  headings = cells.filter(
    cell => is_label(book, cell) or (direction is :down and book.is_year_heading(cell))
  )
  used = Set.of(cells.map(cell => (cell.sheet, cell.along(direction))))
  section_starts = used.keys().filter(((sheet, at)) => follows_gap(used, sheet, at)).sorted()
  Axis { direction, headings: CellIndex(headings, direction), used, section_starts }
}

fn follows_gap(used: Set<(Int, Int)>, sheet: Int, at: Int) -> Bool {
  every gap in 1..=dividing_gap { not used.has((sheet, at - gap)) }
}

// Text such as "n/a" or "-" stands in for a figure, and names nothing.
fn is_label(book: Workbook, cell: Address) -> Bool {
  text = book.source(cell)
  book.content(cell) == :text
    and text.char_list().any(c => unicode.is_letter(c) or c.is_digit())
    and not text.equals_no_case_ascii("n/a")
}

// An empty row or column starts no section, however far it is from the last one.
fn Axis.heading(self, cell: Address) -> Address? {
  if follows_gap(@used, cell.sheet, cell.along(@direction)) { none } else { @last_in_section(cell) }
}

fn Axis.last_in_section(self, cell: Address) -> Address? {
  heading = try @headings.nearest_before(cell)
  if @section(heading) == @section(cell) { heading } else { none }
}

fn Axis.section(self, cell: Address) -> Int {
  @section_starts.partition_point(start => start <= (cell.sheet, cell.along(@direction)))
}

pub fn Headings.name(self, area: Area) -> Name {
  (columns, rows) = (@span(@above, area), @span(@left, area))
  if columns.is_empty() or (rows.is_empty() and not area.is_grid()) {
    return Name { title: columns + rows }
  }

  if area.is_line(:down) { return Name { title: columns, detail: rows } }
  if area.is_line(:across) { return Name { title: rows, detail: columns } }
  if not area.is_grid() {
    return Name { title: @cell_title(area.first(), rows, columns) }
  }

  if @banner(area) is some(title) {
    Name { title, detail: columns }
  } else {
    Name { title: columns, detail: rows }
  }
}

// The heading of the area's first line, followed by that of its last if that differs.
fn Headings.span(self, axis: Axis, area: Area) -> Text {
  nearest = axis.heading(area.first()) else return ""
  first = if axis.direction is :across { @longest_label(area, nearest) } else { nearest }
  sideways = axis.direction.sideways()
  last = first.step(sideways, area.length(sideways) - 1)
  (from, to) = (@book.source(first), @book.source(last))
  if from == to or @book.content(first) != @book.content(last) { from } else { "{from} … {to}" }
}

// The cell before or after another, when naming this area. That's across a spacer, unless the area
// itself is single-spaced that way.
fn Headings.next_to(self, area: Area, cell: Address, direction: Direction, side: Int) -> Address {
  is_single_spaced =
    area.length(direction) > 1 and not @book.is_spacer(area.first().step(direction, 1), direction)
  if is_single_spaced { cell.step(direction, side) } else { @book.neighbor(cell, direction, side) }
}

// A row may begin with several texts, such as a line number, a description and a code.
fn Headings.longest_label(self, area: Area, nearest: Address) -> Address {
  var best = nearest, cell = nearest
  while is_label(@book, cell) {
    if @book.source(cell).size >= @book.source(best).size { best = cell }
    cell = @next_to(area, cell, :across, -1)
  }

  best
}

// A line of a form is named by its label alone, and a cell of a table by its column too.
fn Headings.cell_title(self, cell: Address, row_label: Str, column_heading: Str) -> Text {
  is_in_table = @book.neighbors(cell, :across).any(beside => @book.is_figure(beside))
    or row_label.lower_ascii() is "total" | "totals" | "subtotal"
  is_nearer_to_heading = is_label(@book, @book.neighbor(cell, :down, -1))
    and not is_label(@book, @book.neighbor(cell, :across, -1))
  if is_in_table or is_nearer_to_heading { "{row_label} · {column_heading}" } else { row_label }
}

// A title that has the row above a grid's column headings to itself.
fn Headings.banner(self, area: Area) -> Text? {
  over_first = @next_to(area, try @above.heading(area.first()), :down, -1)
  title = try @left.last_in_section(over_first.step(:across, area.columns.count()))
  (before, after) = (@next_to(area, title, :across, -1), @next_to(area, title, :across, 1))
  is_alone = title.column <= over_first.column and not is_label(@book, before)
  if is_alone and not @book.is_figure(after) { @book.source(title) } else { none }
}
