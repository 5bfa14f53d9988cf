// Puts a map into words, for both the picture and the outline.
import ./blocks { Block }
import ./circles { Circle }
import ./formula
import ./formula_map { FormulaMap }
import ./grid { Address }
import ./headings { Headings, Name }
import ./tiling
import ./workbook { Workbook }

// A longer way around a circle is shortened to this many cells.
const max_chain_cells = 8

// A final figure is a formula that no other block reads.
pub table Stage | label: Str {
  input         | "input"
  calculation   | "calculation"
  final         | "final figure"
  odd           | "breaks a pattern"
  missing       | "not in the listing"
}

pub data Callout { is_circular: Bool = false, headline: Text, explanation: Text }

pub data Caption {
  stage: Stage,
  name: Name,
  place: Text,
  // Such as "240 copies".
  tally: Text,
  // The first cell's formula, or an input's first and last values.
  sample: Text,
  callouts: List<Callout>,
}

pub fn Callout.sentence(self) -> Text { "{@headline}, {@explanation}" }

pub fn label(title: Str, place: Str) -> Text {
  if title == place { place } else { "{title} ({place})" }
}

pub fn Caption.label(self) -> Text { label(@name.title, @place) }

pub fn summary(map: FormulaMap) -> Text {
  var formulas = 0, references = 0
  for block in map.blocks {
    :formula(number) = block.kind else continue
    pattern = map.book.patterns[number]
    formulas += block.cells.size
    references += block.cells.size * (pattern.operands().size + pattern.untraced().size)
  }

  odd = counted(map.blocks.sum(block => block.odd_cells.size), "odd cell")
  "{counted(references, "reference")} in {counted(formulas, "formula")}: "
    + "{counted(map.blocks.size, "block")}, {odd}, {counted(map.circles.size, "circular reference")}"
}

fn counted(count: Int, noun: Str) -> Text {
  "{count.with_commas()} {noun}{if count == 1 { "" } else { "s" }}"
}

// A caption for each of the map's blocks.
pub fn of_blocks(map: FormulaMap) -> List<Caption> {
  book = map.book
  names = Headings(book)
  hosts = hosts_of(map.blocks)
  sources = read_blocks(map, hosts)
  circles_from = Map.of(map.circles, circle => (circle.chain[0], circle_callout(book, circle)))
  List.filled_by(map.blocks.size, index => {
    block = map.blocks[index]
    circular = block.cells.filter_map(cell => copy circles_from.get(cell))
    Caption {
      stage: stage(block, sources.has(index), hosts[index] != index),
      name: name(block, names),
      place: book.locate(block.area),
      tally: tally(block),
      sample: sample(book, block),
      callouts: circular + odd_callouts(book, block),
    }
  })
}

// For each block, the index of the one that it interrupts, or else its own.
fn hosts_of(all: [Block]) -> List<Int> {
  var hosts = Map<Address, Int>()
  for index, block in all {
    for cell in block.odd_cells { hosts[cell] = index }
  }

  List.filled_by(all.size, index => {
    first = all[index].cells.first() else return index
    hosts.get(first) else index
  })
}

// The blocks that another one reads. A block's own edited cell only counts if it's read in turn.
fn read_blocks(map: FormulaMap, hosts: [Int]) -> Set<Int> {
  arrows_to = map.arrows.group_by(arrow => arrow.reader)
  var found = Set<Int>()
  var pending = map.arrows.filter(arrow => hosts[arrow.source] != hosts[arrow.reader])
  while pending.pop() is some(arrow) {
    if found.has(arrow.source) { continue }
    found.add(arrow.source)
    if arrows_to.get(arrow.source) is some(earlier) { pending.extend(earlier) }
  }

  found
}

fn stage(block: Block, is_read: Bool, is_odd: Bool) -> Stage {
  match block.kind {
    :input => :input
    :empty | :untraced(_) => :missing
    :formula(_) if is_odd => :odd
    :formula(_) => if is_read { :calculation } else { :final }
  }
}

fn name(block: Block, names: Headings) -> Name {
  if block.kind is :untraced(title) {
    return Name { title: if title == formula.unknown_range { "Calculated range" } else { title } }
  }

  borrowed = names.name(block.area)
  if borrowed.title.is_empty() { Name { title: block.area.a1() } } else { borrowed }
}

fn tally(block: Block) -> Text {
  count = block.cells.size
  match block.kind {
    :input => counted(count, "typed value")
    :formula(_) => if count == 1 { "1 formula" } else { "{count.with_commas()} copies" }
    :empty => "empty"
    :untraced(_) => "can't be traced"
  }
}

fn sample(book: Workbook, block: Block) -> Text {
  match block.cells {
    [] => ""
    [first, .., last] if block.kind is :input => "{book.source(first)} … {book.source(last)}"
    [first, ..] => book.source(first)
  }
}

// Typed numbers that are side by side share a callout.
fn odd_callouts(book: Workbook, block: Block) -> List<Callout> {
  :formula(pattern) = block.kind else return []
  typed = tiling.rectangles(book, block.odd_cells.filter(cell => book.is_typed_number(cell)))
    .map(rectangle => rectangle.area())
  edited = block.odd_cells.filter(cell => not book.is_typed_number(cell)).map(cell => cell.area())
  (typed + edited).map(area => {
    first = area.first()
    headline = if area.count() > 1 {
      "{area.a1()} are typed numbers"
    } else if book.is_typed_number(first) {
      "{area.a1()} is typed: {book.source(first)}"
    } else {
      "{area.a1()} has another formula"
    }

    Callout {
      headline,
      explanation: "instead of {book.patterns[pattern].formula_at(first, book.names)}",
    }
  })
}

fn circle_callout(book: Workbook, circle: Circle) -> Callout {
  start = circle.chain[0]
  var steps = circle.chain.first_items(max_chain_cells).map(cell => {
    if cell.sheet == start.sheet { cell.a1() } else { book.locate(cell.area()) }
  })

  if circle.chain.size > max_chain_cells { steps[max_chain_cells - 1] = "… ← {start.a1()}" }
  Callout {
    is_circular: true,
    headline: "{start.a1()} depends on itself",
    explanation: steps.join(" ← "),
  }
}
