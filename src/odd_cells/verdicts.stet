// What has been decided about the cells that were in doubt. A cell's first verdict stands.
import ../grid { Address }

// `odd` holds the number of the pattern that the cell interrupts. A `sound` cell is a copy in its
// own line, however it looks from the side.
pub type Verdict = sound | odd(Int)

pub type Verdicts { by_cell: Map<Address, Verdict> = Map() }

pub fn Verdicts.new() -> Verdicts { Verdicts {} }

// Gives the verdict to those of the cells that have none yet.
pub fn Verdicts.give(edit self, cells: [Address], verdict: Verdict) {
  for cell in cells { _ = @by_cell.get_or_insert(cell, verdict) }
}

// The pattern that the cell interrupts, if it's odd.
pub fn Verdicts.interrupted(self, cell: Address) -> Int? {
  if @by_cell.get(cell) is some(:odd(pattern)) { pattern } else { none }
}

pub fn Verdicts.is_odd(self, cell: Address) -> Bool { @interrupted(cell) is not none }

// Each odd cell, with the pattern that it interrupts.
pub fn Verdicts.odd_cells(self) -> Map<Address, Int> {
  var found = Map<Address, Int>()
  for cell, verdict in @by_cell {
    if verdict is :odd(pattern) { found[cell] = pattern }
  }

  found
}
