// What it means for one actual cell to depend on another, and checks of evidence that it does.
import ./grid { Address }
import ./pattern { Operand }
import ./workbook { Workbook }

pub spec fn depends_directly(book: Workbook, cell: Address, other: Address) -> Bool {
  book.content(cell) is some(:formula(number))
    and book.patterns.get(number) is some(pattern)
    and any operand: Operand {
      pattern.mentions(:operand(operand)) and operand.needs(cell, other)
    }
}

// Each cell depends directly on the next.
pub spec fn is_chain(book: Workbook, cells: [Address]) -> Bool {
  cells.size >= 2 and every i in 1..cells.size { depends_directly(book, cells[i - 1], cells[i]) }
}

spec data Chain { cells: List<Address> }

spec fn Chain.leads(self, book: Workbook, from: Address, to: Address) -> Bool {
  is_chain(book, @cells) and @cells[0] == from and @cells[@cells.size - 1] == to
}

pub spec fn depends(book: Workbook, cell: Address, other: Address) -> Bool {
  any chain: Chain { chain.leads(book, cell, other) }
}

pub proof fn one_step(book: Workbook, cell: Address, other: Address) {
  require depends_directly(book, cell, other)
  claim depends(book, cell, other)

  prove Chain { cells: [cell, other] }.leads(book, cell, other)
}

pub proof fn chains_join(book: Workbook, a: Address, b: Address, c: Address) {
  claim if depends(book, a, b) and depends(book, b, c) { depends(book, a, c) }

  prove every first: Chain, second: Chain {
    if first.leads(book, a, b) and second.leads(book, b, c) { depends(book, a, c) }
  } by {
    prove Chain { cells: first.cells + second.cells[1..] }.leads(book, a, c)
  }
}

fn reads(book: Workbook, cell: Address, other: Address) -> Bool {
  claim result == depends_directly(book, cell, other)

  pattern = book.pattern_at(cell) else return false
  book.patterns[pattern].tokens.any(token => {
    token is :operand(written)
      and written.sheets().has(other.sheet)
      and written.on(other.sheet).needed(cell) is some(area)
      and area.has(other)
  })
}

pub fn is_closed_chain(book: Workbook, chain: [Address]) -> Bool {
  claim result == (is_chain(book, chain) and chain.first() == chain.last())

  chain.size >= 2
    and chain.first() == chain.last()
    and every i in 1..chain.size { reads(book, chain[i - 1], chain[i]) }
}

// A search got to the cell `next` from the cell `known`.
pub data Step { known: Address, next: Address }

// Two searches from `root`: one through the cells that are read, and one through their readers.
pub data Evidence { root: Address, to_precedents: List<Step>, to_dependents: List<Step> }

// Whether it shows that each of these cells depends on every one of them, itself included.
pub fn Evidence.ties(self, book: Workbook, cells: [Address]) -> Bool {
  claim if result {
    every a in cells {
      every b in cells { depends(book, a, b) }
    }
  }

  precedents = follow(book, @root, @to_precedents, is_backward: false)
  dependents = follow(book, @root, @to_dependents, is_backward: true)
  prove every a: Address, b: Address {
    if dependents.has(a) and precedents.has(b) { depends(book, a, b) }
  } by {
    chains_join(book, a, @root, b)
  }

  cells.all(cell => precedents.has(cell) and dependents.has(cell))
}

// The cells that the steps really get to.
fn follow(book: Workbook, root: Address, steps: [Step], is_backward: Bool) -> Set<Address> {
  claim every cell: Address {
    if result.has(cell) {
      if is_backward { depends(book, cell, root) } else { depends(book, root, cell) }
    }
  }

  var reached = Set<Address>()
  for step in steps {
    (reader, source) = if is_backward { (step.next, step.known) } else { (step.known, step.next) }
    if (step.known == root or reached.has(step.known)) and reads(book, reader, source) {
      proof one_step(book, reader, source)
      proof chains_join(book, root, reader, source)  // Going forward, the step ends a chain.
      proof chains_join(book, reader, source, root)  // Going backward, it starts one.
      reached.add(step.next)
    }
  }

  reached
}
