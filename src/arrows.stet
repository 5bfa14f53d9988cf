// Turns links into arrows, which say how a block uses what it reads.
import graph { Graph }
import ./blocks { Block }
import ./cell_index { CellIndex }
import ./circles { Circle }
import ./formula_map { FormulaMap }
import ./grid { Address, Area, Direction }
import ./links { Link }

pub table Use      | label: Str {
  row_by_row       | "row by row"
  column_by_column | "column by column"
  total            | "total"
  running          | "running balance"
  lookup           | "lookup"
  single           | "one cell"
  position         | "position only"
  unknown          | "unknown cells"
  circular         | "circular"
}

// `source` and `reader` are indexes of blocks, and are equal for a loop. `ranges` are what the
// arrow's references cover over the whole of the reader, which may be more than the source.
pub data Arrow { source: Int, reader: Int, use: Use, ranges: List<Area> = [] }

// Whether the link is one that this arrow stands for.
pub spec fn Arrow.carries(self, link: Link, source: Int) -> Bool {
  @source == source and @reader == link.reader and @ranges.has(link.range)
}

// Whether the link takes a cell of its reader to a cell of the source that's in the same circle.
pub spec fn stays_in_circle(link: Link, reader: Block, source: Block, circular: [Circle]) -> Bool {
  any circle in circular {
    any home in reader.cells {
      any target in source.cells {
        circle.members.has(home) and circle.members.has(target) and link.operand.needs(home, target)
      }
    }
  }
}

pub spec fn Arrow.has_cause(self, all: [Block], found: [Link], circular: [Circle]) -> Bool {
  0 <= @source < all.size and 0 <= @reader < all.size and any link in found {
    link.reader == @reader
      and link.sources.has(@source)
      and (@use is not :circular or stays_in_circle(link, all[@reader], all[@source], circular))
  }
}

// How a link is used. `closing` has the sources that it closes a circle with.
pub data LinkUse { usual: Use, closing: List<Int> } where usual != :circular and closing.is_sorted()

pub fn LinkUse.toward(self, source: Int) -> Use {
  is_closing = @closing.get(@closing.partition_point(other => other < source)) == source
  if is_closing { :circular } else { @usual }
}

pub spec fn are_between(found: [Link], all: [Block]) -> Bool {
  every link in found {
    0 <= link.reader < all.size and every source in link.sources { 0 <= source < all.size }
  }
}

// There's a use for each link, and some link really closes each circle that one of them has.
pub spec fn are_justified(
  uses: [LinkUse],
  all: [Block],
  found: [Link],
  circular: [Circle],
) -> Bool {
  uses.size == found.size and every at, link in found {
    every source in uses[at].closing { is_closed(source, link.reader, all, found, circular) }
  }
}

spec fn is_closed(
  source: Int,
  reader: Int,
  all: [Block],
  found: [Link],
  circular: [Circle],
) -> Bool {
  Arrow { source, reader, use: :circular }.has_cause(all, found, circular)
}

// Whether the arrow stands for one of the links, and has the use that goes with it.
pub spec fn Arrow.comes_from(self, found: [Link], uses: [LinkUse]) -> Bool {
  found.size == uses.size and any at, link in found {
    link.reader == @reader and link.sources.has(@source) and @use == uses[at].toward(@source)
  }
}

pub proof fn have_causes(
  drawn: [Arrow],
  uses: [LinkUse],
  all: [Block],
  found: [Link],
  circular: [Circle],
) {
  require are_between(found, all), are_justified(uses, all, found, circular)
  require every arrow in drawn { arrow.comes_from(found, uses) }
  claim every arrow in drawn { arrow.has_cause(all, found, circular) }
}

// References between the same two blocks share an arrow if they have the same use.
pub fn of_links(found: [Link], uses: [LinkUse]) -> List<Arrow> {
  proved require uses.size == found.size
  claim every link in found {
    every source in link.sources {
      any arrow in result { arrow.carries(link, source) }
    }
  }

  claim every arrow in result { arrow.comes_from(found, uses) }

  var arrows = Map<Route, Arrow>()
  for done, link in found {
    invariant every route, arrow in arrows {
      route == (arrow.source, arrow.reader, arrow.use) and arrow.comes_from(found, uses)
    }

    invariant every earlier in found[..done] {
      every source in earlier.sources { is_drawn(arrows, earlier, source) }
    }

    for at, source in link.sources {
      invariant every route, arrow in arrows {
        route == (arrow.source, arrow.reader, arrow.use) and arrow.comes_from(found, uses)
      }

      invariant every earlier in found[..done] {
        every other in earlier.sources { is_drawn(arrows, earlier, other) }
      }

      invariant every other in link.sources[..at] { is_drawn(arrows, link, other) }

      add_range(edit arrows, (source, link.reader, uses[done].toward(source)), link.range)
      prove is_drawn(arrows, link, source)
    }
  }

  arrows.values()
}

// The arrows of a trace, in the order and with the uses that they have on the whole map. `kept` has
// each of the map's links, with the sources that it has among the trace's `parts`.
pub fn of_trace(map: FormulaMap, parts: [Block], kept: [Link], circular: [Circle]) -> List<Arrow> {
  proved require are_between(kept, parts)
  claim every link in kept {
    every source in link.sources {
      any arrow in result { arrow.carries(link, source) }
    }
  }

  claim every arrow in result { arrow.has_cause(parts, kept, circular) }

  uses = uses_in_trace(map.uses, parts, kept, circular)
  drawn = of_links(kept, uses)

  ranks = route_ranks(map.links, kept, uses)
  drawn.sorted_by(arrow => {
    ranks.get((arrow.source, arrow.reader, arrow.use)) else panic("every route is ranked")
  })
}

// An arrow is ranked by its first reference on the whole map, even if a trace only shows it for a
// later one.
fn route_ranks(whole: [Link], kept: [Link], uses: [LinkUse]) -> Map<Route, Int> {
  var ranks = Map<Route, Int>()
  for at, link in kept {
    for source in whole[at].sources + link.sources {
      _ = ranks.get_or_insert((source, link.reader, uses[at].toward(source)), ranks.size)
    }
  }

  ranks
}

// An arrow's source, reader and use.
type Route = (Int, Int, Use)

spec fn is_drawn(arrows: Map<Route, Arrow>, link: Link, source: Int) -> Bool {
  any use: Use {
    arrows.get((source, link.reader, use)) is some(arrow) and arrow.ranges.has(link.range)
  }
}

fn add_range(edit arrows: Map<Route, Arrow>, route: Route, range: Area) {
  (source, reader, use) = route
  edit arrow = arrows.get_or_insert(route, Arrow { source, reader, use })
  arrow.ranges.push_unique(range)
}

// The use of each link of a whole map.
pub fn uses_on_map(all: [Block], found: [Link], circular: [Circle]) -> List<LinkUse> {
  claim are_justified(result, all, found, circular)

  components = block_components(all, found)
  caught = circular_cells(all, circular)
  var uses = List<LinkUse>()
  for at, link in found {
    invariant uses.size == at and every i in 0..at {
      every source in uses[i].closing { is_closed(source, found[i].reader, all, found, circular) }
    }

    closing = closing_sources(link, caught)
    prove every source in closing {
      stays_in_circle(link, all[link.reader], all[source], circular)
    }

    feeds_back = link.sources.any(source => components[source] == components[link.reader])
    uses.push(LinkUse { usual: use_of(link, all[link.reader].area, feeds_back), closing })
  }

  uses
}

// A link keeps its use on the whole map. But it's only circular while some link between the same
// two blocks closes a circle that's traced.
fn uses_in_trace(
  whole: [LinkUse],
  parts: [Block],
  kept: [Link],
  circular: [Circle],
) -> List<LinkUse> {
  claim are_justified(result, parts, kept, circular)

  caught = circular_cells(parts, circular)
  var closed = Set<(Int, Int)>()
  for link in kept {
    invariant every pair in closed { is_closed(pair.0, pair.1, parts, kept, circular) }

    for source in closing_sources(link, caught) { closed.add((source, link.reader)) }
  }

  List.filled_by(kept.size, at => LinkUse {
    usual: whole[at].usual,
    closing: whole[at].closing.filter(source => closed.has((source, kept[at].reader))),
  })
}

// `feeds_back` is whether the link reads its own block, or one that's calculated from that. So an
// opening balance that reads the previous row's closing balance is running, and a change since the
// previous month isn't.
fn use_of(link: Link, copies: Area, feeds_back: Bool) -> Use {
  claim result != :circular
  claim if link.operand.run is not none { result == :total }

  if link.operand.run is not none { return :total }

  (reference, role) = (link.operand.reference, link.operand.role)
  is_range = reference.at(copies.first()).count() > 1 or reference.at(copies.last()).count() > 1
  moving = Direction.all.filter(
    direction => copies.length(direction) > 1 and reference.extent(direction).moves()
  )
  is_running = moving.any(direction => {
    extent = reference.extent(direction)
    extent.stretches() or (feeds_back and extent.is_offset())
  })

  if role is :position { return :position }
  if is_range and role.is_lookup { return :lookup }
  if is_running { return :running }
  if is_range { return :total }
  match moving.first() {
    some(:down) => :row_by_row
    some(:across) => :column_by_column
    none => :single
  }
}

// Blocks that read each other, directly or not, have the same number.
fn block_components(all: [Block], found: [Link]) -> List<u32> {
  edges = found.flat_map(link => link.sources.map(source => (link.reader, source)))
  reads = Graph.from_edges(all.size, edges) else panic("links are between blocks")
  reads.strongly_connected_components().labels
}

// Each index has only cells that are in both the block and the circle that it's filed under.
spec fn are_caught(by_circle: Map<Int, CellIndex>, block: Block, circular: [Circle]) -> Bool {
  every number, index in by_circle {
    0 <= number < circular.size
      and every cell in index.cells { block.cells.has(cell) and circular[number].members.has(cell) }
  }
}

// For each block, its cells that are in a circle, by that circle's index.
fn circular_cells(all: [Block], circular: [Circle]) -> List<Map<Int, CellIndex>> {
  claim result.size == all.size
  claim every index, block in all { are_caught(result[index], block, circular) }

  var circle_of = Map<Address, Int>()
  for number, circle in circular {
    for cell in circle.members { circle_of[cell] = number }
  }

  all.map(block => caught_in(block, circle_of, circular))
}

fn caught_in(
  block: Block,
  circle_of: Map<Address, Int>,
  circular: [Circle],
) -> Map<Int, CellIndex> {
  proved require every cell, number in circle_of {
    0 <= number < circular.size and circular[number].members.has(cell)
  }

  claim are_caught(result, block, circular)

  var by_circle = Map<Int, CellIndex>()
  for key, cells in block.cells.group_by(cell => circle_of.get(cell)) {
    if key is some(number) { by_circle[number] = CellIndex(cells, :down) }
  }

  by_circle
}

// The sources that the link closes a circle with. `caught` has each block's cells that are in one.
fn closing_sources(link: Link, caught: [Map<Int, CellIndex>]) -> List<Int> {
  claim every source in result {
    link.sources.has(source)
      and 0 <= source < caught.size
      and 0 <= link.reader < caught.size
      and needs_within_circle(link, caught[link.reader], caught[source])
  }

  in_reader = caught[link.reader]
  if in_reader.is_empty() { return [] }
  link.sources.filter(source => is_circular(link, in_reader, caught[source]))
}

spec fn needs_within_circle(
  link: Link,
  in_reader: Map<Int, CellIndex>,
  in_source: Map<Int, CellIndex>,
) -> Bool {
  any number, readers in in_reader {
    in_source.get(number) is some(targets) and any home in readers.cells {
      any target in targets.cells { link.operand.needs(home, target) }
    }
  }
}

// Whether this link takes a cell of the reader to a cell of the source that's in the same circle.
fn is_circular(link: Link, in_reader: Map<Int, CellIndex>, in_source: Map<Int, CellIndex>) -> Bool {
  claim if result { needs_within_circle(link, in_reader, in_source) }

  in_reader.any((circle, readers) => {
    targets = in_source.get(circle) else return false
    readers.cells.any(cell => link.operand.needed(cell) is some(area) and targets.has_any_in(area))
  })
}
