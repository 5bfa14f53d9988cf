// Finds cells by their position. A range such as A:Z has millions of cells, nearly all of them
// empty, so it can't be searched a cell at a time.
import ./grid { Address, Area, Direction, Span }

pub type CellIndex { direction: Direction, pub readonly cells: List<Address> }
  // The cells are sorted a line at a time.
  claim every i in 0..@cells.size {
    every j in i..@cells.size { @cells[i].order(@direction) <= @cells[j].order(@direction) }
  }

pub fn CellIndex.new(cells: [Address], direction: Direction) -> CellIndex {
  claim every cell: Address { result.cells.has(cell) == cells.has(cell) }

  CellIndex { direction, cells: cells.sorted_by(cell => cell.order(direction)) }
}

fn CellIndex.count_before(self, order: (Int, Int, Int)) -> Int {
  claim 0 <= result <= @cells.size
  claim every at, cell in @cells { (at < result) == (cell.order(@direction) < order) }

  @cells.partition_point(cell => cell.order(@direction) < order)
}

// The positions in `cells` of those in the area. There's a span for each line that has any.
pub fn CellIndex.spans_in(self, area: Area) -> List<Span> {
  claim every span in result { 0 <= span.first and span.last < @cells.size }
  claim every at, cell in @cells { area.has(cell) == result.any(span => span.has(at)) }

  (sheet, first_line, start) = area.first().order(@direction)
  (_, last_line, end) = area.last().order(@direction)
  var spans = List<Span>(), next = @count_before((sheet, first_line, start))
  while @cells.get(next) is some(cell)
      and cell.sheet == sheet
      and cell.line(@direction) <= last_line {
    invariant 0 <= next <= @cells.size
    invariant every span in spans { 0 <= span.first and span.last < next }
    invariant every at in 0..next { area.has(@cells[at]) == spans.any(span => span.has(at)) }
    invariant every at in next..@cells.size {
      (sheet, first_line, start) <= @cells[at].order(@direction)
    }

    line = cell.line(@direction)
    (first, after) = (@count_before((sheet, line, start)), @count_before((sheet, line, end + 1)))
    if first < after { spans.push(Span { first, last: after - 1 }) }
    next = @count_before((sheet, line + 1, start))
  }

  spans
}

pub fn CellIndex.has_any_in(self, area: Area) -> Bool {
  claim result == any cell in @cells { area.has(cell) }

  spans = @spans_in(area)
  prove if spans.first() is some(span) { area.has(@cells[span.first]) }
  not spans.is_empty()
}

pub fn CellIndex.cells_in(self, area: Area) -> List<Address> {
  claim every cell in result { @cells.has(cell) }

  var found = List<Address>()
  for span in @spans_in(area) { found.extend(@cells[span.first..span.last + 1]) }
  found
}

// The nearest cell that comes before this address in its line.
pub fn CellIndex.nearest_before(self, address: Address) -> Address? {
  cell = try @cells.get(@count_before(address.order(@direction)) - 1)
  is_in_line = cell.sheet == address.sheet and cell.line(@direction) == address.line(@direction)
  if is_in_line { cell } else { none }
}
