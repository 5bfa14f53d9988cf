// A reference that finds only empty cells still needs an arrow, and so a card for it to come from.
import ./blocks { Block, only_adds_cards }
import ./cell_index { CellIndex }
import ./grid { Address, Area }
import ./lattice { Lattice }
import ./links { Link }
import ./tiling
import ./workbook { Workbook }

spec fn is_empty_card(all: [Block], index: Int) -> Bool {
  0 <= index < all.size and all[index].kind is :empty
}

// Each link keeps its sources, or may get empty cards if it had none.
pub spec fn are_filled_in(before: [Link], after: [Link], all: [Block]) -> Bool {
  after.size == before.size and every at, link in after { is_filled_in(before[at], link, all) }
}

spec fn is_filled_in(before: Link, after: Link, all: [Block]) -> Bool {
  after.reader == before.reader
    and after.operand == before.operand
    and after.range == before.range
    and if before.sources.is_empty() {
      every index in after.sources { is_empty_card(all, index) }
    } else {
      after.sources == before.sources
    }
}

// A link has a source, unless its reader has no cell.
pub spec fn has_source(link: Link, all: [Block]) -> Bool {
  not link.sources.is_empty()
    or not 0 <= link.reader < all.size
    or all[link.reader].cells.is_empty()
}

// Gives cards to each of a whole map's links that has no source.
pub fn add_to_map(book: Workbook, edit all: List<Block>, edit found: List<Link>) {
  claim only_adds_cards(old all, all) and are_filled_in(old found, found, all)
  claim every link in found { has_source(link, all) }

  // A range may hold a cell that no copy reads, because the one that would have was overwritten, or
  // would be on a spacer.
  has_doubt = found.any(link => {
    link.sources.is_empty() and all[link.reader].cells.size < all[link.reader].area.count()
  })

  filled = CellIndex(if has_doubt { book.cells.keys() } else { [] }, :down)
  areas = found.map(link => areas_on_map(book, link, all[link.reader], filled))
  add_cards(areas, edit all, edit found)
}

// Gives cards to each link that finds only empty cells from its block's traced copies. `whole` has
// the map's blocks, and `filled` all the listed cells.
pub fn add_to_trace(
  book: Workbook,
  whole: [Block],
  filled: CellIndex,
  edit parts: List<Block>,
  edit kept: List<Link>,
) {
  claim only_adds_cards(old parts, parts) and are_filled_in(old kept, kept, parts)

  areas = kept.map(link => {
    areas_in_trace(book, link, whole[link.reader], parts[link.reader].cells, filled)
  })

  add_cards(areas, edit parts, edit kept)
}

// Gives each link that has no source a card for each of its areas. Links share an area's card.
fn add_cards(areas: [List<Area>], edit all: List<Block>, edit found: List<Link>) {
  proved require areas.size == found.size
  claim only_adds_cards(old all, all) and are_filled_in(old found, found, all)
  claim every at, link in found {
    if (old found)[at].sources.is_empty() { link.sources.size == areas[at].size }
  }

  var added = Map<Area, Int>()
  for at in 0..found.size {
    if found[at].sources.is_empty() {
      found[at].sources = cards_for(areas[at], edit all, edit added)
    }
  }
}

// Returns the index of a block for each area. `added` has those that were made earlier.
fn cards_for(areas: [Area], edit all: List<Block>, edit added: Map<Area, Int>) -> List<Int> {
  proved require every _, index in added { is_empty_card(all, index) }
  claim only_adds_cards(old all, all)
  claim every _, index in added { is_empty_card(all, index) }
  claim result.size == areas.size and every index in result { is_empty_card(all, index) }

  var cards = List<Int>()
  for area in areas {
    card = added.get_or_insert(area, all.size)
    if card == all.size { all.push(Block { kind: :empty, area, cells: [] }) }
    cards.push(card)
  }

  cards
}

fn areas_on_map(book: Workbook, link: Link, reader: Block, filled: CellIndex) -> List<Area> {
  claim if link.sources.is_empty() and not reader.cells.is_empty() { not result.is_empty() }

  if not link.sources.is_empty() { return [] }
  if not filled.has_any_in(link.range) { return [link.range] }
  reader.pieces(book).flat_map(piece => areas_read(link, piece, filled))
}

// `copies` are those of the reader's that are traced.
fn areas_in_trace(
  book: Workbook,
  link: Link,
  reader: Block,
  copies: [Address],
  filled: CellIndex,
) -> List<Area> {
  if not link.sources.is_empty() or copies.is_empty() { return [] }

  // Odd cells and spacers don't divide a card, any more than on the whole map. Untraced copies do.
  bounds = Area.around(copies)
  range = link.operand.reference.sweep(Lattice.of(bounds)).area()
  is_unbroken = reader.cells.count(cell => bounds.has(cell)) == copies.size
  if is_unbroken and not filled.has_any_in(range) { return [range] }

  areas = tiling.rectangles(book, copies).flat_map(piece => areas_read(link, piece, filled))

  // B:B may find just the column's heading, which is on no card.
  if areas.any(area => filled.has_any_in(area)) { [] } else { joined(areas) }
}

// What a rectangle of copies reads by the link: one area, unless that would take in a filled cell.
fn areas_read(link: Link, copies: Lattice, filled: CellIndex) -> List<Area> {
  claim not result.is_empty()

  swept = link.operand.reference.sweep(copies)
  if filled.has_any_in(swept.area()) { swept.solid_parts() } else { [swept.area()] }
}

// The same cells, with neighbors joined where they make a rectangle between them.
fn joined(areas: [Area]) -> List<Area> {
  var found = List<Area>()
  for area in areas.sorted_by(each => each.first().order(:across)) {
    var grown = area
    while found.last() is some(last)
        and last.hull(grown).count() == last.count() + grown.count() - last.shared_count(grown) {
      grown = last.hull(grown)
      _ = found.pop()
    }

    found.push(grown)
  }

  found
}
