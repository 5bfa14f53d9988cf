// Why the cards that have no cells, and the step from links to arrows, keep a map's rules.
part of formula_map

spec fn only_adds_unknowns(book: Workbook, all: [Block], before: [Arrow], after: [Arrow]) -> Bool {
  before.size <= after.size
    and (every i in 0..before.size { after[i] == before[i] })
    and every i in before.size..after.size {
      after[i].use is :unknown
        and 0 <= after[i].reader < all.size
        and 0 <= after[i].source < all.size
        and all[after[i].source].kind is :untraced(name)
        and all[after[i].reader].mentions(book, :untraced(name))
    }
}

// What's left of `Link.is_exact` once the empty cards are there.
pub spec fn fits(link: Link, book: Workbook, all: [Block]) -> Bool {
  reader = all.get(link.reader) else return false
  reader.mentions(book, :operand(link.operand))
    and reader.stays_within(link.operand.reference, link.range)
    and (reader.cells.is_empty() or not link.sources.is_empty())
    and (every index in link.sources {
      0 <= index < all.size
        and (all[index].kind is :empty or reader.reads(book, link.operand.reference, all[index]))
    })
    and every index, source in all {
      if reader.reads(book, link.operand.reference, source) { link.sources.has(index) }
    }
}

pub spec fn has_every_link(book: Workbook, all: [Block], found: [Link]) -> Bool {
  every reader, block in all {
    every operand: Operand {
      if block.mentions(book, :operand(operand)) {
        any link in found { link.reader == reader and link.operand == operand }
      }
    }
  }
}

proof fn homes_are_kept(before: [Block], after: [Block]) {
  require only_adds_cards(before, after)
  claim every cell: Address { blocks.homes(after, cell) == blocks.homes(before, cell) }
}

proof fn empty_blocks_fit(
  book: Workbook,
  merged: [Block],
  exact: [Link],
  all: [Block],
  found: [Link],
) {
  require only_adds_cards(merged, all), has_every_link(book, merged, exact)
  require every link in exact { link.is_exact(book, merged) }
  require empty_cards.are_filled_in(exact, found, all)
  require every link in found { empty_cards.has_source(link, all) }
  claim every link in found { fits(link, book, all) }
  claim has_every_link(book, all, found)
}

proof fn references_are_shown(book: Workbook, all: [Block], found: [Link], drawn: [Arrow]) {
  require has_every_link(book, all, found), every link in found { fits(link, book, all) }
  require every link in found {
    every source in link.sources {
      any arrow in drawn { arrow.carries(link, source) }
    }
  }

  claim shows_references(book, all, drawn)
}

proof fn cause_is_real(
  book: Workbook,
  all: [Block],
  found: [Link],
  circular: [Circle],
  arrow: Arrow,
) {
  require every block in all { block.merges_only_copies(book) }
  require every link in found { fits(link, book, all) }
  require every circle in circular { circle.is_real(book) }
  require arrow.has_cause(all, found, circular)
  claim is_true(arrow, book, all)
  claim if arrow.use is :circular { closes_a_circle(arrow, book, all) }
}

proof fn untraced_blocks_fit(
  book: Workbook,
  linked: [Block],
  before: [Arrow],
  all: [Block],
  drawn: [Arrow],
) {
  require only_adds_cards(linked, all), only_adds_unknowns(book, all, before, drawn)
  require shows_references(book, linked, before)
  require every arrow in before {
    is_true(arrow, book, linked)
      and (arrow.use is not :circular or closes_a_circle(arrow, book, linked))
  }

  claim shows_references(book, all, drawn)
  claim every arrow in drawn { is_true(arrow, book, all) }
  claim every arrow in drawn {
    if arrow.use is :circular { closes_a_circle(arrow, book, all) }
  }
}
