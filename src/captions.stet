// Puts a map into words, for both the picture and the outline.
import ./blocks { Block }
import ./circles { Circle }
import ./formula_map { FormulaMap }
import ./grid { Address, Area }
import ./headings { Headings, Name }
import ./pattern { unknown_range }
import ./tiling
import ./tracing { Ends }
import ./workbook { Workbook }

// A longer way around a circle is shortened to this many cells.
const max_chain_cells = 8

// A final figure is a formula that no other block reads.
pub table Stage | label: Str {
  input         | "input"
  calculation   | "calculation"
  final         | "final figure"
  odd           | "breaks a pattern"
  missing       | "not in the listing"
}

pub data Callout { is_circular: Bool = false, headline: Text, explanation: Text }

pub data Caption {
  stage: Stage,
  name: Name,
  place: Text,
  // Such as "240 copies".
  tally: Text,
  // The first cell's formula, or an input's first and last values.
  sample: Text,
  // Such as "traced: 4 of 5 cells, in C2:C5". It's empty unless a trace leaves some cells out.
  coverage: Text,
  // Whether it has a cell in a place that a trace was asked for.
  is_asked_for: Bool,
  callouts: List<Callout>,
  // These two are for the card's miniature.
  area: Area,
  odd_cells: List<Address>,
}

pub fn Callout.sentence(self) -> Text { "{@headline}, {@explanation}" }

pub fn label(title: Str, place: Str) -> Text {
  if title == place { place } else { "{title} ({place})" }
}

pub fn Caption.label(self) -> Text { label(@name.title, @place) }

pub fn counted(count: Int, noun: Str) -> Text {
  "{count.with_commas()} {noun}{if count == 1 { "" } else { "s" }}"
}

// A caption for each part, which is as much of the map's block at that index as is shown. It's
// named and counted as its whole block is. `asked` has any places that a trace was asked for.
pub fn of_parts(map: FormulaMap, parts: [Block], asked: Ends = Ends {}) -> List<Caption> {
  book = map.book
  names = Headings(book)
  hosts = hosts_of(map.blocks)
  sources = read_blocks(map, hosts)
  strays = stray_cells(book, parts)
  circles_from = Map.of(map.circles, circle => (circle.chain[0], circle_callout(book, circle)))
  List.filled_by(parts.size, index => {
    part = parts[index]
    block = map.blocks.get(index) else part  // A trace's own empty card is whole.
    is_odd = hosts.get(index) is some(host) and host != index
    circular = part.cells.filter_map(cell => copy circles_from.get(cell))
    Caption {
      stage: stage(block, sources.has(index), is_odd),
      name: name(block, names),
      place: book.locate(block.area),
      tally: tally(block),
      sample: sample(book, part),
      coverage: coverage(book, block, part),
      is_asked_for: not asked.is_empty() and block.shown_cells(book).any(cell => asked.has(cell)),
      callouts: circular + own_callouts(book, part) + moved_callouts(book, part, strays),
      area: part.area,
      odd_cells: part.odd_cells,
    }
  })
}

// For each block, the index of the one that it interrupts, or else its own.
fn hosts_of(all: [Block]) -> List<Int> {
  var hosts = Map<Address, Int>()
  for index, block in all {
    for cell in block.odd_cells { hosts[cell] = index }
  }

  List.filled_by(all.size, index => {
    first = all[index].cells.first() else return index
    hosts.get(first) else index
  })
}

// The blocks that another one reads. A block's own edited cell only counts if it's read in turn.
fn read_blocks(map: FormulaMap, hosts: [Int]) -> Set<Int> {
  arrows_to = map.arrows.group_by(arrow => arrow.reader)
  var found = Set<Int>()
  var pending = map.arrows.filter(arrow => hosts[arrow.source] != hosts[arrow.reader])
  while pending.pop() is some(arrow) {
    if found.has(arrow.source) { continue }
    found.add(arrow.source)
    if arrows_to.get(arrow.source) is some(earlier) { pending.extend(earlier) }
  }

  found
}

fn stage(block: Block, is_read: Bool, is_odd: Bool) -> Stage {
  match block.kind {
    :input => :input
    :empty | :untraced(_) => :missing
    :formula(_) if is_odd => :odd
    :formula(_) => if is_read { :calculation } else { :final }
  }
}

fn name(block: Block, names: Headings) -> Name {
  if block.kind is :untraced(title) {
    return Name { title: if title == unknown_range { "Calculated range" } else { title } }
  }

  borrowed = names.name(block.area)
  if borrowed.title.is_empty() { Name { title: block.area.a1() } } else { borrowed }
}

fn tally(block: Block) -> Text {
  count = block.cells.size
  match block.kind {
    :input => counted(count, "typed value")
    :formula(_) => if count == 1 { "1 formula" } else { "{count.with_commas()} copies" }
    :empty => "empty"
    :untraced(_) => "can't be traced"
  }
}

fn sample(book: Workbook, block: Block) -> Text {
  match block.cells {
    [] => ""
    [first, .., last] if block.kind is :input => "{book.source(first)} … {book.source(last)}"
    [first, ..] => book.source(first)
  }
}

fn coverage(book: Workbook, block: Block, part: Block) -> Text {
  is_whole = part.cells.size == block.cells.size and part.odd_cells.size == block.odd_cells.size
  if is_whole { return "" }

  (all, traced) = (block.shown_cells(book), part.shown_cells(book))
  if traced.is_empty() or traced.size == all.size { return "" }
  "traced: {traced.size.with_commas()} of {counted(all.size, "cell")}, in {Area.around(traced).a1()}"
}

// The edited cells of the blocks that a trace doesn't show, each with the pattern that it
// interrupts.
fn stray_cells(book: Workbook, parts: [Block]) -> Map<Address, Int> {
  var strays = Map<Address, Int>()
  for part in parts {
    :formula(pattern) = part.kind else continue
    if part.has_cells(book) { continue }
    for cell in part.odd_cells { strays[cell] = pattern }
  }

  strays
}

fn own_callouts(book: Workbook, part: Block) -> List<Callout> {
  if part.kind is :formula(pattern) { odd_callouts(book, pattern, part.odd_cells) } else { [] }
}

fn moved_callouts(book: Workbook, part: Block, strays: Map<Address, Int>) -> List<Callout> {
  var callouts = List<Callout>()
  for host, cells in part.cells
      .filter(cell => strays.has(cell))
      .group_by(cell => strays.get(cell)) {
    if host is some(pattern) { callouts.append(odd_callouts(book, pattern, cells)) }
  }

  callouts
}

// Typed numbers that are side by side share a callout.
fn odd_callouts(book: Workbook, pattern: Int, odd: [Address]) -> List<Callout> {
  typed = tiling.rectangles(book, odd.filter(cell => book.is_typed_number(cell)))
    .map(rectangle => rectangle.area())
  edited = odd.filter(cell => not book.is_typed_number(cell)).map(cell => cell.area())
  (typed + edited).map(area => {
    first = area.first()
    headline = if area.count() > 1 {
      "{area.a1()} are typed numbers"
    } else if book.is_typed_number(first) {
      "{area.a1()} is typed: {book.source(first)}"
    } else {
      "{area.a1()} has another formula"
    }

    Callout {
      headline,
      explanation: "instead of {book.patterns[pattern].formula_at(first, book.names.sheets)}",
    }
  })
}

fn circle_callout(book: Workbook, circle: Circle) -> Callout {
  start = circle.chain[0]
  var steps = circle.chain.first_items(max_chain_cells).map(cell => {
    if cell.sheet == start.sheet { cell.a1() } else { book.locate(cell.area()) }
  })

  if circle.chain.size > max_chain_cells { steps[max_chain_cells - 1] = "… ← {start.a1()}" }
  Callout {
    is_circular: true,
    headline: "{start.a1()} depends on itself",
    explanation: steps.join(" ← "),
  }
}
