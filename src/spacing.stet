// Finds the empty rows and columns that only space a table out.
import ./grid { Address, Direction }

// A row or a column of a sheet. Going down crosses rows, and going across crosses columns.
pub data Crossing { sheet: Int, direction: Direction, position: Int }

pub fn Crossing.at(cell: Address, direction: Direction) -> Crossing {
  Crossing { sheet: cell.sheet, direction, position: cell.along(direction) }
}

fn Crossing.step(self, distance: Int) -> Crossing {
  Crossing { ..self, position: @position + distance }
}

// The empty lines between three or more that are used, where there's just one between each pair.
pub fn spacers(cells: [Address]) -> Set<Crossing> {
  claim every cell in cells {
    every direction: Direction { not result.has(Crossing.at(cell, direction)) }
  }

  var used = Set<Crossing>()
  for at, cell in cells {
    invariant every done in cells[..at] {
      used.has(Crossing.at(done, :down)) and used.has(Crossing.at(done, :across))
    }

    used.add(Crossing.at(cell, :down))
    used.add(Crossing.at(cell, :across))
  }

  var found = Set<Crossing>()
  for middle in used {
    (before, after) = (middle.step(-1), middle.step(1))
    if used.has(before) or used.has(after) { continue }
    if used.has(middle.step(-2)) and used.has(middle.step(2)) {
      found.add(before)
      found.add(after)
    }
  }

  found
}
