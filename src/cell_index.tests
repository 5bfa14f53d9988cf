type Small = Int where 1 <= it <= 5
data Spot { is_on_second_sheet: Bool, row: Small, column: Small }

fn Spot.address(self) -> Address {
  Address { sheet: if @is_on_second_sheet { 1 } else { 0 }, row: @row, column: @column }
}

test "a search finds the cells that a scan does" (
  spots: List<Spot>,
  a: Spot,
  b: Spot,
  direction: Direction,
) {
  index = CellIndex(spots.map(spot => spot.address()), direction)
  area = Area.between(a.address(), b.address())
  expect index.cells.size == spots.size
  expect index.cells_in(area) == index.cells.filter(cell => area.has(cell))
}
