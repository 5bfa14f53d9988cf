// Cuts a set of cells into rectangles.
import ./grid { Address, Area, Direction }

// The rectangles don't overlap, and hold just these cells. If the cells are in reading order, any
// that form a rectangle by themselves are returned as one.
pub fn rectangles(cells: [Address]) -> List<Area> {
  claim every cell in cells { result.any(area => area.has(cell)) }

  var free = Set.of(cells), found = List<Area>()
  for corner in cells {
    invariant every cell in cells { free.has(cell) or found.any(area => area.has(cell)) }

    if not free.has(corner) { continue }
    rectangle = largest_from(corner, free)
    for cell in rectangle.cells() { _ = free.swap_remove(cell) }
    found.push(rectangle)
  }

  found
}

// A tie goes to the taller one, since formulas are most often copied down.
fn largest_from(corner: Address, free: Set<Address>) -> Area {
  tall = grow(grow(corner.area(), :down, free), :across, free)
  wide = grow(grow(corner.area(), :across, free), :down, free)
  if wide.count() > tall.count() { wide } else { tall }
}

// Adds whole rows or whole columns for as long as their cells are free.
fn grow(start: Area, direction: Direction, free: Set<Address>) -> Area {
  claim every cell: Address {
    if start.has(cell) { result.has(cell) }
  }

  var area = start
  loop {
    strip = Area.between(
      area.first().step(direction, area.length(direction)),
      area.last().step(direction, 1),
    )
    if not strip.cells().all(cell => free.has(cell)) { return area }
    area = area.hull(strip)
  }
}
