// References in a form that copying doesn't change, like Excel's R1C1.
import ./grid { Address, Area, Direction, Span }
import ./lattice { Lattice, Series }

// A row or a column as a formula has it: the 5 of B5, or the $5 of B$5.
pub data Written { position: Int, is_fixed: Bool }

// `relative` holds the distance from the formula's own row or column.
pub type Coordinate = fixed(Int) | relative(Int)

// The two ends of a reference's rows, or of its columns. They're equal for a single cell.
pub data Extent { start: Coordinate, end: Coordinate }

pub data Reference { sheet: Int, rows: Extent, columns: Extent }

// `home` is the row or the column of the formula's own cell, here and below.
fn Coordinate.of(written: Written, home: Int) -> Coordinate {
  if written.is_fixed { :fixed(written.position) } else { :relative(written.position - home) }
}

fn Coordinate.at(self, home: Int) -> Int {
  match self {
    :fixed(position) => position
    :relative(distance) => home + distance
  }
}

fn Coordinate.dollar(self) -> Str {
  if self is :fixed(_) { "$" } else { "" }
}

// A spreadsheet swaps the ends of a range when copying moves one past the other, so B3:B$5 becomes
// B$5:B7. To have those match, the ends are kept in an order that copying can't change.
pub fn Extent.of(a: Written, b: Written, home: Int) -> Extent {
  is_in_order = if a.is_fixed == b.is_fixed { a.position <= b.position } else { a.is_fixed }
  (start, end) = if is_in_order { (a, b) } else { (b, a) }
  Extent { start: Coordinate.of(start, home), end: Coordinate.of(end, home) }
}

// What copying does in a spreadsheet: a part with a $ stays, and any other moves with the formula.
spec fn becomes(original: Written, copied: Written, distance: Int) -> Bool {
  copied.is_fixed == original.is_fixed
    and copied.position == original.position + (if original.is_fixed { 0 } else { distance })
}

// Two extents are equal exactly when copying the first to the second's place gives the second.
pub proof fn only_copies_match(a: Written, b: Written, from: Int, c: Written, d: Written, to: Int) {
  claim (Extent.of(a, b, from) == Extent.of(c, d, to))
    == ((becomes(a, c, to - from) and becomes(b, d, to - from))
      or (becomes(a, d, to - from) and becomes(b, c, to - from)))
}

fn Extent.at(self, home: Int) -> Span { Span.between(@start.at(home), @end.at(home)) }

pub fn Extent.moves(self) -> Bool { @start is :relative(_) or @end is :relative(_) }

// Whether one end stays while the other moves, as the rows of B$2:B2 do.
pub fn Extent.stretches(self) -> Bool { (@start is :fixed(_)) != (@end is :fixed(_)) }

// Whether it follows the formula at a distance, as the row of B4 does in a formula on row 5.
pub fn Extent.is_offset(self) -> Bool {
  [@start, @end].any(end => end is :relative(distance) and distance != 0)
}

// Whether it's written with two different ends.
pub fn Reference.is_range(self) -> Bool {
  @rows.start != @rows.end or @columns.start != @columns.end
}

// The part that copying in this direction can move.
pub fn Reference.extent(self, direction: Direction) -> Extent {
  if direction is :down { @rows } else { @columns }
}

spec fn Coordinate.position(self, home: Int) -> Int {
  match self {
    :fixed(position) => position
    :relative(distance) => home + distance
  }
}

spec fn Extent.covers(self, home: Int, target: Int) -> Bool {
  @start.position(home) <= target <= @end.position(home)
    or @end.position(home) <= target <= @start.position(home)
}

// What a reference means, for claims: whether a formula at `home` refers to `target` by it.
pub spec fn Reference.covers(self, home: Address, target: Address) -> Bool {
  @sheet == target.sheet
    and @rows.covers(home.row, target.row)
    and @columns.covers(home.column, target.column)
}

// Whether neither of its ends comes before the target.
pub spec fn Extent.starts_from(self, home: Int, target: Int) -> Bool {
  target <= @start.position(home) and target <= @end.position(home)
}

spec fn Extent.distance(self, home: Int) -> Int {
  max(@start.position(home), @end.position(home)) - min(@start.position(home), @end.position(home))
}

// Whether it covers more columns than rows from a formula at `home`.
pub spec fn Reference.is_wide_at(self, home: Address) -> Bool {
  @columns.distance(home.column) > @rows.distance(home.row)
}

// The cells that it refers to from a formula at `home`.
pub fn Reference.at(self, home: Address) -> Area {
  claim every target: Address { result.has(target) == @covers(home, target) }

  Area { sheet: @sheet, rows: @rows.at(home.row), columns: @columns.at(home.column) }
}

// The two ends of a range that spans both extents wherever they're copied to. There are none if the
// nearest or the furthest end is a fixed one in some places and a relative one in others.
fn Extent.joined(self, other: Extent) -> Extent? {
  match (@start, @end, other.start, other.end) {
    (:fixed(a), :fixed(b), :fixed(c), :fixed(d)) => Extent {
      start: :fixed(min(min(a, b), min(c, d))),
      end: :fixed(max(max(a, b), max(c, d))),
    }
    (:relative(a), :relative(b), :relative(c), :relative(d)) => Extent {
      start: :relative(min(min(a, b), min(c, d))),
      end: :relative(max(max(a, b), max(c, d))),
    }
    _ if @start != @end or other.start != other.end => none
    (:fixed(_), _, _, _) => Extent { start: @start, end: other.start }
    else => Extent { start: other.start, end: @start }
  }
}

// What a colon between two references means, as in First:Last, if one reference can say it.
pub fn Reference.joined(self, other: Reference) -> Reference? {
  claim if result is some(range) {
    every home: Address { range.at(home) == @at(home).hull(other.at(home)) }
  }

  if @sheet != other.sheet { return none }
  Reference {
    sheet: @sheet,
    rows: try @rows.joined(other.rows),
    columns: try @columns.joined(other.columns),
  }
}

// One of the copies that covers `target`, if any does.
spec fn Extent.home_for(self, copies: Series, target: Int) -> Int {
  if @covers(copies.span.first, target) { return copies.span.first }
  if @start is :relative(distance) and copies.span.first <= target - distance <= copies.span.last {
    level = target - distance
    if not copies.is_spaced or (level - copies.span.first) % 2 == 0 { return level }
    return if @covers(level - 1, target) { level - 1 } else { level + 1 }
  }

  copies.span.last
}

pub spec fn Reference.home_for(self, copies: Lattice, target: Address) -> Address {
  Address {
    sheet: copies.sheet,
    row: @rows.home_for(copies.rows, target.row),
    column: @columns.home_for(copies.columns, target.column),
  }
}

// Double-spaced copies of a single row read every other row. Those of a range leave no gaps.
fn Extent.sweep(self, copies: Series) -> Series {
  Series {
    span: @at(copies.span.first).hull(@at(copies.span.last)),
    is_spaced: copies.is_spaced and @start == @end and @moves(),
  }
}

// The cells that it refers to from anywhere in a rectangle of copies.
pub fn Reference.sweep(self, copies: Lattice) -> Lattice {
  claim every home: Address, target: Address {
    if copies.has(home) and @covers(home, target) { result.has(target) }
  }

  claim every target: Address {
    if result.has(target) {
      copies.has(@home_for(copies, target)) and @covers(@home_for(copies, target), target)
    }
  }

  Lattice { sheet: @sheet, rows: @rows.sweep(copies.rows), columns: @columns.sweep(copies.columns) }
}

// How a formula at `home` writes it, without the sheet.
pub fn Reference.a1(self, home: Address) -> Text {
  if not @at(home).is_on_sheet() { return "#REF!" }

  Area { rows, columns, .. } = @at(home)
  (first_row, last_row) = @rows.in_order(home.row)
  (first_column, last_column) = @columns.in_order(home.column)
  (top, bottom) = (row_text(first_row, home), row_text(last_row, home))
  (left, right) = (column_text(first_column, home), column_text(last_column, home))
  if rows.count() == grid.last_row and not @rows.moves() { return "{left}:{right}" }
  if columns.count() == grid.last_column and not @columns.moves() { return "{top}:{bottom}" }
  if top == bottom and left == right { "{left}{top}" } else { "{left}{top}:{right}{bottom}" }
}

fn Extent.in_order(self, home: Int) -> (Coordinate, Coordinate) {
  if @start.at(home) <= @end.at(home) { (@start, @end) } else { (@end, @start) }
}

fn row_text(row: Coordinate, home: Address) -> Text { "{row.dollar()}{row.at(home.row)}" }

fn column_text(column: Coordinate, home: Address) -> Text {
  "{column.dollar()}{grid.column_letters(column.at(home.column))}"
}
