// A plain model of a workbook, which is edited as a person would: by typing cells and by filling
// rectangles with copies. It uses none of the program's logic.
import random { Rng }
import ./grid { Address, Area, Direction, Span }

pub const sheet_rows = 1_048_576
pub const sheet_columns = 16_384

pub data Part { position: Int, is_fixed: Bool }
pub data Ends { low: Part, high: Part }

// A whole column has no rows, and a whole row has no columns.
pub data Range { sheet: Int, rows: Ends?, columns: Ends? }

// What's done with a range. A formula is only known to depend on a cell if it needs that cell's
// value whatever the other cells hold, so it isn't if it picks one out, or only asks where it is.
// A lookup does need the cells that it searches.
pub table Call | needs: Needs {
  sum          | :all
  bare         | :all
  lookup       | :all
  keys         | :all
  wanted       | :all
  contents     | :all
  tall_table   | :left_edge
  wide_table   | :top_edge
  index        | :nothing
  lookup_table | :edge_by_shape
  results      | :nothing
  rows         | :nothing
  about        | :nothing
}

pub type Needs = all | left_edge | top_edge | edge_by_shape | nothing

pub fn Call.is_lookup(self) -> Bool {
  self is :lookup | :keys | :tall_table | :wide_table | :index | :lookup_table | :results
}

pub fn Call.needed(self, range: Range) -> Area? {
  whole = range.area()
  left = Area { ..whole, columns: Span { ..whole.columns, last: whole.columns.first } }
  top = Area { ..whole, rows: Span { ..whole.rows, last: whole.rows.first } }
  is_wider = whole.columns.last - whole.columns.first > whole.rows.last - whole.rows.first
  match @needs {
    :all => whole
    :left_edge => left
    :top_edge => top
    :edge_by_shape => if is_wider { top } else { left }
    :nothing => none
  }
}

// A `decoy` only looks like a reference, and an `unknown` is a name that isn't defined. `elsewhere`
// is a range that follows one of the `untraced_sheets`. A `run` goes from its range's sheet to the
// other one that it names, which isn't an earlier one.
pub type Term =
  | range(Call, Range)
  | run(Call, Range, Int)
  | decoy
  | unknown
  | elsewhere(Text, Range)

const untraced_sheets: List<Text> = [
  "Jan:Dec!",
  "Q1:Q4!",
  "'Jan 26:Dec 26'!",
  "#REF!",
  "[Prior.xlsx]Tab!",
  `'C:\Tax\[25 (2).xlsx]Q1'!`,
]

pub fn Term.is_untraced(self) -> Bool { self is :unknown | :elsewhere(_, _) }

pub type Entry = number | heading | formula(List<Term>)

// Sheets are numbered in the order of their tabs. `has_line` is whether the listing gives that.
pub data Model { entries: Map<Address, Entry>, has_line: Bool = false }

pub fn Model.sheet_count(self) -> Int {
  if @has_line { 5 } else { 2 }
}

// Where a random workbook's cells go. Most are on the first of `sheets`, and none is past the
// third.
data Site { origin: (Int, Int), sheets: List<Int>, has_line: Bool }

// A workbook is built just after one of these: at the sheet's edges, or where its addresses get
// longer.
const row_origins = [0, 0, 95, sheet_rows - 12]
const column_origins = [0, 0, 22, 698, sheet_columns - 9]

pub fn Model.random(seed: u64) -> Model {
  var rng = random.new(seed)
  var sample = Model { entries: Map(), has_line: rng.below(2) == 0 }
  var sheets = List.filled_by(sample.sheet_count(), sheet => Int(sheet))
  rng.shuffle(edit sheets)
  origin = (row_origins[rng.below(4)], column_origins[rng.below(5)])
  site = Site { origin, sheets, has_line: sample.has_line }

  // Some workbooks leave every other row, or column, empty for most of their fills.
  spacing = (1 + rng.below(3) / 2, 1 + rng.below(3) / 2)
  for _ in 0..1 + rng.below(14) {
    (row_step, column_step) = if rng.below(8) == 0 { (1, 1) } else { spacing }
    corner = Address {
      sheet: random_sheet(edit rng, site),
      row: origin.0 + 1 + rng.below(6) / row_step * row_step,
      column: origin.1 + 1 + rng.below(5) / column_step * column_step,
    }

    (height, width) = if rng.below(2) == 0 { (1, 1) } else { (1 + rng.below(6), 1 + rng.below(3)) }
    entry: Entry = match rng.below(8) {
      0 => :heading
      1..=3 => :number
      else => :formula(List.filled_by(1 + rng.below(2), _ => random_term(edit rng, site)))
    }

    for down in 0..height by row_step {
      for across in 0..width by column_step {
        at = Address { ..corner, row: corner.row + down, column: corner.column + across }
        sample.entries[at] = entry.copied(down, across)
      }
    }
  }

  sample
}

fn random_sheet(edit rng: Rng, site: Site) -> Int {
  match rng.below(6) {
    0 => site.sheets[1]
    1 if site.has_line => site.sheets[2]
    else => site.sheets[0]
  }
}

fn random_term(edit rng: Rng, site: Site) -> Term {
  if site.has_line and rng.below(3) == 0 { return random_run(edit rng, site) }
  match rng.below(16) {
    0 => :decoy
    1 => :unknown
    2..=6 => :range(Call.all[rng.below(Call.all.size)], random_range(edit rng, site))
    7 => :elsewhere(untraced_sheets[rng.below(untraced_sheets.size)], Range {
      ..random_range(edit rng, site),
      sheet: 0,
    })
    else => :range(:sum, random_range(edit rng, site))
  }
}

fn random_run(edit rng: Rng, site: Site) -> Term {
  call = if rng.below(2) == 0 { Call.sum } else { Call.all[rng.below(Call.all.size)] }
  (a, b) = (rng.below(site.sheets.size), rng.below(site.sheets.size))
  :run(call, Range { ..random_range(edit rng, site), sheet: min(a, b) }, max(a, b))
}

fn random_range(edit rng: Rng, site: Site) -> Range {
  (sheet, shape) = (random_sheet(edit rng, site), rng.below(18))
  rows = random_ends(edit rng, site.origin.0, is_long: shape < 7)
  columns = random_ends(edit rng, site.origin.1, is_long: shape < 4)
  match shape {
    0 | 17 => Range { sheet, rows: none, columns }
    6 => Range { sheet, rows, columns: none }
    else => Range { sheet, rows, columns }
  }
}

fn random_ends(edit rng: Rng, origin: Int, is_long: Bool) -> Ends {
  parts = List.filled_by(2, _ => {
    Part { position: origin + 1 + rng.below(7), is_fixed: rng.below(3) == 0 }
  })

  Ends { low: parts[0], high: parts[if is_long { 1 } else { 0 }] }
}

fn Part.moved(self, distance: Int) -> Part {
  if @is_fixed { self } else { Part { ..self, position: @position + distance } }
}

// A spreadsheet always writes a range's lower end first.
fn Ends.moved(self, distance: Int) -> Ends {
  (a, b) = (@low.moved(distance), @high.moved(distance))
  is_in_order = (a.position, a.is_fixed) <= (b.position, b.is_fixed)
  if is_in_order { Ends { low: a, high: b } } else { Ends { low: b, high: a } }
}

pub fn Range.copied(self, down: Int, across: Int) -> Range {
  Range {
    sheet: @sheet,
    rows: @rows.map(ends => ends.moved(down)),
    columns: @columns.map(ends => ends.moved(across)),
  }
}

fn Entry.copied(self, down: Int, across: Int) -> Entry {
  :formula(terms) = self else return self
  :formula(terms.map(term => match term {
    :range(call, range) => :range(call, range.copied(down, across))
    :run(call, range, last) => :run(call, range.copied(down, across), last)
    :elsewhere(sheets, range) => :elsewhere(sheets, range.copied(down, across))
    :decoy | :unknown => term
  }))
}

fn span_of(part: Ends?, sheet_end: Int) -> Span {
  ends = part else return Span { first: 1, last: sheet_end }
  Span { first: ends.low.position, last: ends.high.position }
}

pub fn Range.area(self) -> Area {
  Area {
    sheet: @sheet,
    rows: span_of(@rows, sheet_rows),
    columns: span_of(@columns, sheet_columns),
  }
}

// The cells of an area that aren't empty.
pub fn Model.cells_in(self, area: Area) -> List<Address> {
  @entries.keys().filter(at => {
    at.sheet == area.sheet
      and area.rows.first <= at.row <= area.rows.last
      and area.columns.first <= at.column <= area.columns.last
  })
}

// Whether the cell's row, or its column, is empty across the whole sheet.
pub fn Model.is_on_empty_line(self, at: Address) -> Bool {
  Direction.all.any(direction => {
    @entries.keys()
      .all(other => other.sheet != at.sheet or other.line(direction) != at.line(direction))
  })
}

pub fn Model.formulas(self) -> List<Address> {
  @entries.keys().filter(at => @entries.get(at) is some(:formula(_)))
}

pub fn Model.is_copy(self, from: Address, to: Address) -> Bool {
  original = @entries.get(from) else return false
  original is :formula(_)
    and @entries.get(to) == original.copied(to.row - from.row, to.column - from.column)
}

// Whether there's a formula on one side of the cell and its copy on the other, each within `reach`.
pub fn Model.has_copies_around(self, at: Address, reach: Int) -> Bool {
  any direction in Direction.all {
    any before in 1..=reach {
      any after in 1..=reach {
        @is_copy(at.step(direction, -before), at.step(direction, after))
      }
    }
  }
}

pub fn Model.terms(self, at: Address) -> List<Term> {
  if @entries.get(at) is some(:formula(terms)) { terms } else { [] }
}

// Each sheet of a run is read as if it had a reference of its own.
pub fn Term.references(self) -> List<(Call, Range)> {
  match self {
    :range(call, range) => [(call, range)]
    :run(call, range, last) =>
      List.filled_by(last - range.sheet + 1, i => (call, Range { ..range, sheet: range.sheet + i }))
    :decoy | :unknown | :elsewhere(_, _) => []
  }
}

pub fn Model.references(self, at: Address) -> List<(Call, Range)> {
  @terms(at).flat_map(term => term.references())
}

// Whether it's text with no number or formula above it, which a whole column needn't count.
fn Model.is_column_heading(self, cell: Address) -> Bool {
  above = Area { ..cell.area(), rows: Span { first: 1, last: cell.row } }
  @cells_in(above).all(at => @entries.get(at) == :heading)
}

// Whether a reference may leave this cell of its range off the map. A lookup may only do that to
// the first filled row of its columns.
pub fn Model.may_leave_out(self, call: Call, range: Range, cell: Address) -> Bool {
  is_in_first_row = @cells_in(range.area()).all(other => other.row >= cell.row)
  range.rows is none and @is_column_heading(cell) and (is_in_first_row or not call.is_lookup())
}

// The cells that aren't empty and that this one's value is calculated from.
pub fn Model.dependencies(self, at: Address) -> List<Address> {
  @references(at)
    .filter_map(((call, range)) => call.needed(range))
    .flat_map(area => @cells_in(area))
}

// Every cell that this one depends on, however indirectly.
pub fn Model.precedents(self, at: Address) -> Set<Address> {
  var seen = Set<Address>(), pending: List<Address> = [at]
  while pending.pop() is some(next) {
    for cell in @dependencies(next) {
      if not seen.has(cell) { pending.push(cell) }
      seen.add(cell)
    }
  }

  seen
}

// The cells that aren't empty and that this one refers to, whatever it does with them.
pub fn Model.reads(self, at: Address) -> List<Address> {
  @references(at).flat_map(((_, range)) => @cells_in(range.area()))
}

// What `--to` keeps.
pub fn Model.traced_to(self, place: Area) -> Set<Address> {
  var kept = Set.of(@cells_in(place))
  loop {
    more = kept.keys().flat_map(at => @reads(at)).filter(at => not kept.has(at))
    if more.is_empty() { return kept }
    kept.extend(more)
  }
}

// What `--from` keeps.
pub fn Model.traced_from(self, place: Area) -> Set<Address> {
  var kept = Set.of(@cells_in(place))
  loop {
    more = @formulas().filter(at => not kept.has(at) and @reads(at).any(read => kept.has(read)))
    if more.is_empty() { return kept }
    kept.extend(more)
  }
}

// One of its cells, or the rectangle from one to another.
pub fn Model.random_place(self, edit rng: Rng) -> Area {
  cells = @entries.keys()
  (a, b) = (cells[rng.below(cells.size)], cells[rng.below(cells.size)])
  Area.between(a, if rng.below(3) == 0 { b } else { a })
}
