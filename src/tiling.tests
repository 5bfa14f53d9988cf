import ./helpers { area }

fn tiled(areas: Str) -> Text {
  cells = areas.words().list().flat_map(text => area(text).cells())
  rectangles(cells.sorted_by(cell => cell.order(:across))).map(found => found.a1()).join(" ")
}

expect tiled("") == ""
expect tiled("B2:B9 C2:D9") == "B2:D9"
expect tiled("B2:B4 B6:B9") == "B2:B4 B6:B9"
expect tiled("A1:F2 A3") == "A1:F2 A3"
expect tiled("A1:B6 C1") == "A1:B6 C1"

test "every shape of three rows and four columns is covered exactly once" {
  board = area("A1:D3").cells()
  for shape in 0..1 << 12 {
    cells = board.filter(cell => (shape >> ((cell.row - 1) * 4 + cell.column - 1)) % 2 == 1)
    covered = rectangles(cells).flat_map(found => found.cells())
    expect covered.sorted_by(cell => cell.order(:across)) == cells
  }
}
