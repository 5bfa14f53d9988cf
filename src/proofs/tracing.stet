// Why cutting a map's blocks down to their traced cells keeps its arrows true.
part of tracing

// The reference is one of the reader's own. Its sources are the parts that it reads, and empty
// cards.
spec fn fits(link: Link, book: Workbook, parts: [Block]) -> Bool {
  reader = parts.get(link.reader) else return false
  reader.mentions(book, :operand(link.operand))
    and (every index in link.sources {
      0 <= index < parts.size
        and (parts[index].kind is :empty
          or reader.reads(book, link.operand.reference, parts[index]))
    })
    and every index, source in parts {
      if reader.reads(book, link.operand.reference, source) { link.sources.has(index) }
    }
}

spec fn has_only_copies(part: Block, book: Workbook) -> Bool {
  :formula(pattern) = part.kind else return true
  every cell in part.cells { book.content(cell) == :formula(pattern) }
}

spec fn are_linked(book: Workbook, parts: [Block], kept: [Link]) -> Bool {
  (every part in parts { has_only_copies(part, book) })
    and (every link in kept { fits(link, book, parts) })
    and formula_map.has_every_link(book, parts, kept)
}

proof fn links_fit_parts(map: FormulaMap, traced: Set<Address>, parts: [Block], kept: [Link]) {
  require map.can_be_traced(), parts.size == map.blocks.size, kept.size == map.links.size
  require every index, part in parts { is_part_of(part, map.blocks[index], traced) }
  require every at, link in kept { link.is_narrowed(map.links[at], map.book, parts) }
  claim are_linked(map.book, parts, kept)
}

proof fn empty_cards_fit(
  book: Workbook,
  cut: [Block],
  exact: [Link],
  parts: [Block],
  kept: [Link],
) {
  require are_linked(book, cut, exact), only_adds_cards(cut, parts)
  require empty_cards.are_filled_in(exact, kept, parts)
  claim are_linked(book, parts, kept)
}

proof fn arrows_fit_parts(
  book: Workbook,
  parts: [Block],
  kept: [Link],
  circular: [Circle],
  drawn: [Arrow],
) {
  require are_linked(book, parts, kept), every circle in circular { circle.is_real(book) }
  require every arrow in drawn { arrow.has_cause(parts, kept, circular) }
  require every link in kept {
    every source in link.sources {
      any arrow in drawn { arrow.carries(link, source) }
    }
  }

  claim shows_readings(book, parts, drawn)
  claim every arrow in drawn { is_true(arrow, book, parts) }
  claim every arrow in drawn {
    if arrow.use is :circular { closes_a_circle(arrow, book, parts) }
  }
}
