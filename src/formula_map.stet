// Everything that's known about a workbook, before it's drawn or printed.
import ./arrows { Arrow }
import ./blocks { Block }
import ./cell_index { CellIndex }
import ./circles { Circle }
import ./grid { Area }
import ./links { Link }
import ./workbook { Workbook }

pub data FormulaMap {
  book: Workbook,
  blocks: List<Block>,
  arrows: List<Arrow>,
  circles: List<Circle>,
}

pub fn FormulaMap.of(take book: Workbook) -> FormulaMap {
  var all = blocks.find(book)
  var found = links.find(book, all)
  add_empty_blocks(book, edit all, edit found)

  circular = circles.find(book)
  traced = arrows.of_links(all, found, circular)
  var map = FormulaMap { book, blocks: all, arrows: traced, circles: circular }
  map.add_untraced_blocks()
  map
}

// A reference to empty cells still needs an arrow, and so a block for it to come from.
fn add_empty_blocks(book: Workbook, edit all: List<Block>, edit found: List<Link>) {
  // A range may hold a cell that no copy reads, because the one that would have was overwritten.
  has_doubt =
    found.any(link => link.sources.is_empty() and not all[link.reader].odd_cells.is_empty())
  filled = CellIndex(if has_doubt { book.cells.keys() } else { [] }, :down)
  var added = Map<Area, Int>()
  for edit link in found {
    if not link.sources.is_empty() { continue }
    areas: List<Area> = if filled.has_any_in(link.range) {
      all[link.reader].pieces().map(piece => link.operand.reference.sweep(piece))
    } else {
      [link.range]
    }

    for area in areas {
      source = added.get_or_insert(area, all.size)
      if source == all.size { all.push(Block { kind: :empty, area, cells: [] }) }
      link.sources.push(source)
    }
  }
}

fn FormulaMap.add_untraced_blocks(edit self) {
  for reader, block in copy @blocks {
    :formula(pattern) = block.kind else continue
    for name in Set.of(@book.patterns[pattern].untraced()) {
      @arrows.push(Arrow { source: @blocks.size, reader, use: :unknown })
      @blocks.push(Block { kind: :untraced(name), area: block.area, cells: [] })
    }
  }
}
