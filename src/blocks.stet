// Finds the rectangles that were filled by copying one formula.
import ./grid { Address, Area }
import ./tiling
import ./workbook { Workbook }

// `formula` holds the number of the pattern.
pub type Kind = formula(Int)

// `cells` are in reading order.
pub data Block { kind: Kind, area: Area, cells: List<Address> }

// In reading order. A formula that has no copy beside it is a block of one cell.
pub fn find(book: Workbook) -> List<Block> {
  var blocks = List<Block>()
  for key, cells in book.addresses(:across).group_by(cell => book.pattern_at(cell)) {
    pattern = key else continue
    for area in tiling.rectangles(cells) {
      blocks.push(Block { kind: :formula(pattern), area, cells: area.cells() })
    }
  }

  blocks.sorted_by(block => block.area.first().order(:across))
}
