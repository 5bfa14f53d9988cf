import ./helpers { area, fill }
import ./listing

fn tiled(areas: Str) -> Text {
  cells = areas.words().list().flat_map(text => area(text).cells())
  book = listing.parse(areas.words().map(text => fill(text, "1")).join(""))
  rectangles(book, cells.sorted_by(cell => cell.order(:across)))
    .map(found => found.area().a1())
    .join(" ")
}

expect tiled("") == ""
expect tiled("B2:B9 C2:D9") == "B2:D9"
expect tiled("B2:B4 B6:B9") == "B2:B4 B6:B9"
expect tiled("A1:F2 A3") == "A1:F2 A3"
expect tiled("A1:B6 C1") == "A1:B6 C1"
expect tiled("B2:C2 B4:C4 B6:C6") == "B2:C6"
expect tiled("B2:B3 B5 B7 B9:B10") == "B2:B3 B5:B7 B9:B10"

test "every shape of three rows and four columns is covered exactly once" {
  board = area("A1:D3").cells()
  book = listing.parse(fill("A1:D3", "1"))
  for shape in 0..1 << 12 {
    cells = board.filter(cell => (shape >> ((cell.row - 1) * 4 + cell.column - 1)) % 2 == 1)
    covered = rectangles(book, cells).flat_map(found => found.cells())
    expect covered.sorted_by(cell => cell.order(:across)) == cells
  }
}
