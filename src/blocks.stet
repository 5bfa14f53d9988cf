// Finds the rectangles that were filled by copying one formula, and the inputs that they read.
import ./grid { Address, Area }
import ./inputs { Reading }
import ./lattice { Lattice }
import ./odd_cells
import ./pattern { Token }
import ./reference { Reference }
import ./tiling
import ./workbook { Workbook }

// `formula` holds the number of the pattern. The last two have no cells, and are only there for an
// arrow to start from. The area of an `untraced` block is that of the formulas that mention it.
pub type Kind = formula(Int) | input | empty | untraced(Text)

pub data Block {
  kind: Kind,
  area: Area,
  // The cells that were merged into the block, in reading order.
  cells: List<Address>,
  // The cells in its area that interrupt it. One that has a formula is also in a block of its own.
  odd_cells: List<Address> = [],
}

// An arrow from a block stands for its own cells, and the numbers typed over it.
pub spec fn Block.shows(self, book: Workbook, cell: Address) -> Bool {
  @cells.has(cell) or (@odd_cells.has(cell) and book.content(cell) is not some(:formula(_)))
}

pub fn Block.shown_cells(self, book: Workbook) -> List<Address> {
  claim every cell: Address { result.has(cell) == @shows(book, cell) }

  if @odd_cells.is_empty() { return @cells }
  (@cells + @odd_cells.filter(cell => book.pattern_at(cell) is none)).sorted_by(
    cell => cell.order(:across)
  )
}

// Whether it shows any cell.
pub fn Block.has_cells(self, book: Workbook) -> Bool {
  not @cells.is_empty() or @odd_cells.any(cell => book.pattern_at(cell) is none)
}

// A formula block's own cells, as a few rectangles that go around its odd cells.
pub fn Block.pieces(self, book: Workbook) -> List<Lattice> {
  claim @cells.is_empty() or not result.is_empty()

  if @odd_cells.is_empty() { [book.lattice(@area)] } else { tiling.rectangles(book, @cells) }
}

// Each cell in a formula block's area is merged into it if it has the block's pattern, and is an
// odd cell if it has anything else. No other cell is either, and so no empty one.
pub spec fn Block.merges_only_copies(self, book: Workbook) -> Bool {
  :formula(pattern) = @kind else return true
  every cell: Address {
    @cells.has(cell) == (@area.has(cell) and book.content(cell) == :formula(pattern))
      and @odd_cells.has(cell)
        == (@area.has(cell) and book.cells.has(cell) and book.content(cell) != :formula(pattern))
  }
}

// Whether the block's formula has this token.
pub spec fn Block.mentions(self, book: Workbook, token: Token) -> Bool {
  @kind is :formula(number)
    and book.patterns.get(number) is some(pattern)
    and pattern.mentions(token)
}

// Whether some copy in this block refers, by this reference, to a cell that the source stands for.
pub spec fn Block.reads(self, book: Workbook, reference: Reference, source: Block) -> Bool {
  any home: Address, target: Address {
    @cells.has(home) and source.shows(book, target) and reference.covers(home, target)
  }
}

// Whether the range holds all that the copies in this block refer to by this reference.
pub spec fn Block.stays_within(self, reference: Reference, range: Area) -> Bool {
  every home: Address, target: Address {
    if @cells.has(home) and reference.covers(home, target) { range.has(target) }
  }
}

// How many of the blocks have merged the cell.
pub spec fn homes(all: [Block], cell: Address) -> Int { all.count(block => block.cells.has(cell)) }

// The blocks are as they were, and any after them are cards that have no cells.
pub spec fn only_adds_cards(before: [Block], after: [Block]) -> Bool {
  before.size <= after.size
    and (every i in 0..before.size { after[i] == before[i] })
    and every i in before.size..after.size {
      after[i].kind is :empty | :untraced(_)
        and after[i].cells.is_empty()
        and after[i].odd_cells.is_empty()
    }
}

// In reading order. A typed cell that no formula reads is in no block.
pub fn find(book: Workbook) -> List<Block> {
  claim every block in result { block.merges_only_copies(book) }
  claim every cell: Address {
    if book.pattern_at(cell) is not none { homes(result, cell) == 1 }
  }

  claim every block in result {
    block.kind is :formula(_) or every cell in block.cells { book.pattern_at(cell) is none }
  }

  formulas = formula_blocks(book)
  (formulas + input_blocks(book, formulas)).sorted_by(block => block.area.first().order(:across))
}

// A formula that has no copy beside it is a block of one cell.
fn formula_blocks(book: Workbook) -> List<Block> {
  claim every block in result { block.kind is :formula(_) and block.merges_only_copies(book) }
  claim every cell: Address {
    homes(result, cell) == Int(book.pattern_at(cell) is not none)
  }

  odd = odd_cells.find(book)
  addresses = book.addresses(:across)

  // An odd cell stands in for the copy that it replaced, so that it doesn't split the rectangle.
  hosts = gather(book, addresses, cell => odd.get(cell) else book.pattern_at(cell))
  intruders =
    addresses.filter(cell => odd.get(cell) is some(host) and book.pattern_at(cell) != host)
  guests = gather(book, intruders, cell => book.pattern_at(cell))
  hosts + guests
}

fn gather(book: Workbook, cells: [Address], expected_pattern: fn(Address) -> Int?) -> List<Block> {
  claim every block in result { block.kind is :formula(_) and block.merges_only_copies(book) }
  claim every cell: Address {
    homes(result, cell) == Int(
      cells.has(cell) and book.pattern_at(cell) is some(own) and expected_pattern(cell) == own
    )
  }

  var blocks = List<Block>()
  groups = cells.group_by(expected_pattern)
  for key, group in groups {
    invariant every cell: Address {
      homes(blocks, cell) == Int(
        cells.has(cell)
          and book.pattern_at(cell) is some(own)
          and expected_pattern(cell) == own
          and not _rest.has(some(own))
      )
    }

    pattern = key else continue
    prove every cell: Address {
      group.has(cell) == (cells.has(cell) and expected_pattern(cell) == key)
    }

    blocks.append(tile(book, group, pattern))
  }

  blocks
}

fn tile(book: Workbook, cells: [Address], pattern: Int) -> List<Block> {
  claim every block in result { block.kind is :formula(_) and block.merges_only_copies(book) }
  claim every cell: Address {
    homes(result, cell) == Int(cells.has(cell) and book.pattern_at(cell) == pattern)
  }

  rectangles = tiling.rectangles(book, cells)
  var blocks = List<Block>()
  for at, rectangle in rectangles {
    invariant every cell: Address {
      homes(blocks, cell)
        == if book.pattern_at(cell) == pattern {
          rectangles[..at].count(done => done.has(cell))
        } else {
          0
        }
    }

    block = block_in(book, rectangle.area(), pattern)
    if not block.cells.is_empty() { blocks.push(block) }
  }

  blocks
}

fn block_in(book: Workbook, area: Area, pattern: Int) -> Block {
  claim result.kind == :formula(pattern) and result.area == area
  claim result.merges_only_copies(book)

  cells = area.cells()
  Block {
    kind: :formula(pattern),
    area,
    cells: cells.filter(cell => book.pattern_at(cell) == pattern),
    odd_cells: cells.filter(cell => book.pattern_at(cell) != pattern and book.cells.has(cell)),
  }
}

fn input_blocks(book: Workbook, formulas: [Block]) -> List<Block> {
  claim every block in result { block.kind is :input }
  claim every block in result {
    every cell in block.cells { book.pattern_at(cell) is none }
  }

  var readings = List<Reading>(), odd = Set<Address>()
  for block in formulas {
    :formula(pattern) = block.kind else continue
    odd.extend(block.odd_cells)
    pieces = block.pieces(book)
    looked_up = book.patterns[pattern].looked_up()
    for reference in book.patterns[pattern].references() {
      readings.push(Reading {
        reader: block.area,
        whole: reference.sweep(book.lattice(block.area)),
        parts: pieces.map(piece => reference.sweep(piece)),
        is_lookup: looked_up.has(reference),
      })
    }
  }

  typed = book.cells.keys().filter(cell => book.pattern_at(cell) is none and not odd.has(cell))
  inputs.group(book, typed, readings)
    .map(cells => Block { kind: :input, area: Area.around(cells), cells })
}
