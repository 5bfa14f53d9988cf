// Finds the empty rows and columns that only space a table out.
import ./grid { Address, Direction }

// A row or a column of a sheet. Going down crosses rows, and going across crosses columns.
pub data RowOrColumn { sheet: Int, direction: Direction, position: Int }

pub fn RowOrColumn.at(cell: Address, direction: Direction) -> RowOrColumn {
  RowOrColumn { sheet: cell.sheet, direction, position: cell.along(direction) }
}

fn RowOrColumn.step(self, distance: Int) -> RowOrColumn {
  RowOrColumn { ..self, position: @position + distance }
}

// The empty lines between three or more that are used, where there's just one between each pair.
pub fn spacers(cells: [Address]) -> Set<RowOrColumn> {
  claim every cell in cells {
    every direction: Direction { not result.has(RowOrColumn.at(cell, direction)) }
  }

  var used = Set<RowOrColumn>()
  for at, cell in cells {
    invariant every done in cells[..at] {
      used.has(RowOrColumn.at(done, :down)) and used.has(RowOrColumn.at(done, :across))
    }

    used.add(RowOrColumn.at(cell, :down))
    used.add(RowOrColumn.at(cell, :across))
  }

  var found = Set<RowOrColumn>()
  for middle in used {
    (before, after) = (middle.step(-1), middle.step(1))
    if used.has(before) or used.has(after) { continue }
    if used.has(middle.step(-2)) and used.has(middle.step(2)) {
      found.add(before)
      found.add(after)
    }
  }

  found
}
