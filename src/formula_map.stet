// Everything that's known about a workbook, before it's drawn or printed.
part proofs/formula_map

import ./arrows { Arrow, LinkUse }
import ./blocks { Block, only_adds_cards }
import ./circles { Circle }
import ./dependence { depends, depends_directly }
import ./empty_cards
import ./grid { Address }
import ./links { Link }
import ./pattern { Operand }
import ./workbook { Workbook }

pub data FormulaMap {
  book: Workbook,
  blocks: List<Block>,
  links: List<Link>,
  // One for each link.
  uses: List<LinkUse>,
  arrows: List<Arrow>,
  circles: List<Circle>,
}

// The numbers are those of the rules in NOTES.md.
pub fn FormulaMap.of(take book: Workbook) -> FormulaMap {
  claim identical(result.book, book)

  // 1 and 5
  claim every block in result.blocks { block.merges_only_copies(book) }

  // 2
  claim every cell: Address {
    if book.pattern_at(cell) is not none { blocks.homes(result.blocks, cell) == 1 }
  }

  claim every block in result.blocks {
    block.kind is :formula(_) or every cell in block.cells { book.pattern_at(cell) is none }
  }

  // 3
  claim shows_references(book, result.blocks, result.arrows)
  claim shows_untraced(book, result.blocks, result.arrows)
  claim every arrow in result.arrows { is_true(arrow, book, result.blocks) }

  // 4
  claim every circle in result.circles { circle.is_real(book) }
  claim every arrow in result.arrows {
    if arrow.use is :circular { closes_a_circle(arrow, book, result.blocks) }
  }

  claim result.can_be_traced()

  var all = blocks.find(book)
  var found = links.find(book, all)
  spec merged = all
  spec exact = found
  empty_cards.add_to_map(book, edit all, edit found)
  proof empty_blocks_fit(book, merged, exact, all, found)

  circular = circles.find(book)
  uses = arrows.uses_on_map(all, found, circular)
  var drawn = arrows.of_links(found, uses)
  proof arrows.have_causes(drawn, uses, all, found, circular)
  proof references_are_shown(book, all, found, drawn)
  prove every arrow in drawn {
    is_true(arrow, book, all) and (arrow.use is not :circular or closes_a_circle(arrow, book, all))
  } by {
    cause_is_real(book, all, found, circular, arrow)
  }

  spec linked = all
  spec linked_arrows = drawn
  add_untraced_blocks(book, edit all, edit drawn)
  proof untraced_blocks_fit(book, linked, linked_arrows, all, drawn)
  proof homes_are_kept(linked, all)  // The new cards have no cells, so rule 2 still holds.
  FormulaMap { book, blocks: all, links: found, uses, arrows: drawn, circles: circular }
}

// What a trace relies on.
pub spec fn FormulaMap.can_be_traced(self) -> Bool {
  (every block in @blocks { block.merges_only_copies(@book) })
    and (every circle in @circles { circle.is_real(@book) })
    and (every link in @links { fits(link, @book, @blocks) })
    and has_every_link(@book, @blocks, @links)
}

// Each reference has an arrow with a range that holds it, and one from every block that it reads.
spec fn shows_references(book: Workbook, all: [Block], drawn: [Arrow]) -> Bool {
  every reader, block in all {
    every operand: Operand {
      if block.mentions(book, :operand(operand)) and not block.cells.is_empty() {
        (any arrow in drawn {
          arrow.reader == reader
            and any range in arrow.ranges { block.stays_within(operand.reference, range) }
        })
          and every index, source in all {
            if block.reads(book, operand.reference, source) {
              any arrow in drawn { arrow.reader == reader and arrow.source == index }
            }
          }
      }
    }
  }
}

// Whatever can't be traced has an arrow from a card with its name.
spec fn shows_untraced(book: Workbook, all: [Block], drawn: [Arrow]) -> Bool {
  every reader, block in all {
    every name: Text {
      if block.mentions(book, :untraced(name)) { has_card(all, drawn, reader, name) }
    }
  }
}

spec fn has_card(all: [Block], drawn: [Arrow], reader: Int, name: Text) -> Bool {
  any arrow in drawn {
    arrow.reader == reader
      and all.get(arrow.source) is some(source)
      and source.kind == :untraced(name)
  }
}

// The reader's formula has what the arrow stands for. That an empty card is empty is only tested.
pub spec fn is_true(arrow: Arrow, book: Workbook, all: [Block]) -> Bool {
  (some(reader), some(source)) = (all.get(arrow.reader), all.get(arrow.source)) else return false
  (source.kind is :untraced(name) and reader.mentions(book, :untraced(name)))
    or any operand: Operand {
      reader.mentions(book, :operand(operand))
        and (source.kind is :empty or reader.reads(book, operand.reference, source))
    }
}

// A cell of the reader depends directly on a cell of the source, which depends on it in turn.
pub spec fn closes_a_circle(arrow: Arrow, book: Workbook, all: [Block]) -> Bool {
  (some(reader), some(source)) = (all.get(arrow.reader), all.get(arrow.source)) else return false
  any home: Address, target: Address {
    reader.cells.has(home)
      and source.cells.has(target)
      and depends_directly(book, home, target)
      and depends(book, target, home)
  }
}

fn add_untraced_blocks(book: Workbook, edit all: List<Block>, edit drawn: List<Arrow>) {
  claim only_adds_cards(old all, all)
  claim only_adds_unknowns(book, all, old drawn, drawn)
  claim shows_untraced(book, all, drawn)

  for reader in 0..all.size {
    invariant every done in 0..reader {
      every name: Text {
        if all[done].mentions(book, :untraced(name)) { has_card(all, drawn, done, name) }
      }
    }

    :formula(pattern) = all[reader].kind else continue
    names = Set.of(book.patterns[pattern].untraced()).keys()
    for at, name in names {
      invariant every other in names[..at] { has_card(all, drawn, reader, other) }

      drawn.push(Arrow { source: all.size, reader, use: :unknown })
      all.push(Block { kind: :untraced(name), area: all[reader].area, cells: [] })
    }
  }
}
