// A plain model of a workbook, which is edited as a person would: by typing cells and by filling
// rectangles with copies. It uses none of the program's logic.
import random { Rng }
import ./grid { Address }

data Part { position: Int, is_fixed: Bool }
data Range { sheet: Int, top: Part, bottom: Part, left: Part, right: Part }
pub type Entry = typed(Text) | sum(List<Range>)
pub data Model { entries: Map<Address, Entry> }

pub fn Model.random(seed: u64) -> Model {
  var rng = random.new(seed), entries = Map<Address, Entry>()
  for _ in 0..1 + rng.below(14) {
    corner = Address {
      sheet: random_sheet(edit rng),
      row: 1 + rng.below(6),
      column: 1 + rng.below(5),
    }

    (height, width) = if rng.below(2) == 0 { (1, 1) } else { (1 + rng.below(6), 1 + rng.below(3)) }
    entry: Entry = match rng.below(8) {
      0 => :typed("Heading")
      1..=3 => :typed("12")
      else => :sum(List.filled_by(1 + rng.below(2), _ => random_range(edit rng)))
    }

    for down in 0..height {
      for across in 0..width {
        at = Address { ..corner, row: corner.row + down, column: corner.column + across }
        entries[at] = entry.copied(down, across)
      }
    }
  }

  Model { entries }
}

fn random_sheet(edit rng: Rng) -> Int {
  if rng.below(6) == 0 { 1 } else { 0 }
}

fn random_range(edit rng: Rng) -> Range {
  parts = List.filled_by(4, _ => Part { position: 1 + rng.below(7), is_fixed: rng.below(3) == 0 })
  (top, left) = (parts[0], parts[1])
  (bottom, right) = match rng.below(6) {
    0 => (parts[2], parts[3])
    1 => (parts[2], left)
    else => (top, left)
  }

  Range { sheet: random_sheet(edit rng), top, bottom, left, right }
}

fn Part.moved(self, distance: Int) -> Part {
  if @is_fixed { self } else { Part { ..self, position: @position + distance } }
}

fn Entry.copied(self, down: Int, across: Int) -> Entry {
  :sum(ranges) = self else return self
  :sum(ranges.map(range => {
    (top, bottom) = in_order(range.top.moved(down), range.bottom.moved(down))
    (left, right) = in_order(range.left.moved(across), range.right.moved(across))
    Range { sheet: range.sheet, top, bottom, left, right }
  }))
}

// A spreadsheet always writes a range's lower end first.
fn in_order(a: Part, b: Part) -> (Part, Part) {
  if (a.position, a.is_fixed) <= (b.position, b.is_fixed) { (a, b) } else { (b, a) }
}

fn letter(column: Int) -> Char { Char(u8(column - 1) + 'A') }

fn corner_text(column: Part, row: Part) -> Text {
  dollars = [column, row].map(part => if part.is_fixed { "$" } else { "" })
  "{dollars[0]}{letter(column.position)}{dollars[1]}{row.position}"
}

fn Range.text(self) -> Text {
  "Tab{@sheet}!{corner_text(@left, @top)}:{corner_text(@right, @bottom)}"
}

pub fn Model.listing(self) -> Text {
  var text = "[Tab0]\n[Tab1]\n"
  for at, entry in @entries {
    content = match entry {
      :typed(typed) => copy typed
      :sum(ranges) => "=SUM({ranges.map(range => range.text()).join(",")})"
    }

    text.add("Tab{at.sheet}!{letter(at.column)}{at.row} {content}\n")
  }

  text
}

pub fn Model.formulas(self) -> List<Address> {
  @entries.keys().filter(at => @entries.get(at) is some(:sum(_)))
}

pub fn Model.is_copy(self, from: Address, to: Address) -> Bool {
  original = @entries.get(from) else return false
  original is :sum(_)
    and @entries.get(to) == original.copied(to.row - from.row, to.column - from.column)
}

// The cells of each of the formula's references.
pub fn Model.references(self, at: Address) -> List<List<Address>> {
  some(:sum(ranges)) = @entries.get(at) else return []
  ranges.map(range => {
    var cells = List<Address>()
    for row in range.top.position..=range.bottom.position {
      for column in range.left.position..=range.right.position {
        cells.push(Address { sheet: range.sheet, row, column })
      }
    }

    cells
  })
}

// Every cell that this one depends on, however indirectly.
pub fn Model.precedents(self, at: Address) -> Set<Address> {
  var seen = Set<Address>(), pending: List<Address> = [at]
  while pending.pop() is some(next) {
    for cell in @references(next).join([]) {
      if not seen.has(cell) { pending.push(cell) }
      seen.add(cell)
    }
  }

  seen
}
