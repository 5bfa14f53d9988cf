// Turns links into arrows, which say how a block uses what it reads.
import graph { Graph }
import ./blocks { Block }
import ./cell_index { CellIndex }
import ./circles { Circle }
import ./formula_map { FormulaMap }
import ./grid { Address, Area, Direction }
import ./links { Link }

pub table Use      | label: Str {
  row_by_row       | "row by row"
  column_by_column | "column by column"
  total            | "total"
  running          | "running balance"
  lookup           | "lookup"
  single           | "one cell"
  position         | "position only"
  unknown          | "unknown cells"
  circular         | "circular"
}

// `source` and `reader` are indexes of blocks, and are equal for a loop. `ranges` are what the
// arrow's references cover over the whole of the reader, which may be more than the source.
pub data Arrow { source: Int, reader: Int, use: Use, ranges: List<Area> = [] }

// Whether the link is one that this arrow stands for.
pub spec fn Arrow.carries(self, link: Link, source: Int) -> Bool {
  @source == source and @reader == link.reader and @ranges.has(link.range)
}

// Whether the link takes a cell of its reader to a cell of the source that's in the same circle.
pub spec fn stays_in_circle(link: Link, reader: Block, source: Block, circular: [Circle]) -> Bool {
  any circle in circular {
    any home in reader.cells {
      any target in source.cells {
        circle.members.has(home) and circle.members.has(target) and link.operand.needs(home, target)
      }
    }
  }
}

pub spec fn Arrow.has_cause(self, all: [Block], found: [Link], circular: [Circle]) -> Bool {
  0 <= @source < all.size and 0 <= @reader < all.size and any link in found {
    link.reader == @reader
      and link.sources.has(@source)
      and (@use is not :circular or stays_in_circle(link, all[@reader], all[@source], circular))
  }
}

// References between the same two blocks share an arrow if they have the same use.
pub fn of_links(all: [Block], found: [Link], circular: [Circle]) -> List<Arrow> {
  claim every link in found {
    every source in link.sources {
      any arrow in result { arrow.carries(link, source) }
    }
  }

  claim every arrow in result { arrow.has_cause(all, found, circular) }

  usual = usual_uses(all, found)
  caught = circular_cells(all, circular)
  var arrows = Map<Route, Arrow>()
  for done, link in found {
    invariant every route, arrow in arrows {
      route == (arrow.source, arrow.reader, arrow.use) and arrow.has_cause(all, found, circular)
    }

    invariant every earlier in found[..done] {
      every source in earlier.sources { is_drawn(arrows, earlier, source) }
    }

    reader = link.reader
    for at, source in link.sources {
      invariant every route, arrow in arrows {
        route == (arrow.source, arrow.reader, arrow.use) and arrow.has_cause(all, found, circular)
      }

      invariant every earlier in found[..done] {
        every other in earlier.sources { is_drawn(arrows, earlier, other) }
      }

      invariant every other in link.sources[..at] { is_drawn(arrows, link, other) }

      use = if is_circular(link, caught[reader], caught[source]) {
        Use.circular
      } else {
        usual[done]
      }

      prove use is not :circular or stays_in_circle(link, all[reader], all[source], circular)
      add_range(edit arrows, (source, reader, use), link.range)
      prove is_drawn(arrows, link, source)
    }
  }

  arrows.values()
}

// The arrows of a trace, in the order and with the uses that they have on the whole map. `kept` has
// each of the map's links, with the sources that it has among the trace's `parts`.
pub fn of_trace(map: FormulaMap, parts: [Block], kept: [Link], circular: [Circle]) -> List<Arrow> {
  claim every link in kept {
    every source in link.sources {
      any arrow in result { arrow.carries(link, source) }
    }
  }

  claim every arrow in result { arrow.has_cause(parts, kept, circular) }

  usual = usual_uses(map.blocks, map.links)
  caught = circular_cells(map.blocks, map.circles)
  closing = Set.of(
    of_links(parts, kept, circular)
      .filter(arrow => arrow.use is :circular)
      .map(arrow => (arrow.source, arrow.reader))
  )

  var arrows = Map<Route, Arrow>(), ranks = Map<Route, Int>()
  for at, link in kept {
    invariant every route, arrow in arrows {
      route == (arrow.source, arrow.reader, arrow.use) and arrow.has_cause(parts, kept, circular)
    }

    invariant every earlier in kept[..at] {
      every other in earlier.sources { is_drawn(arrows, earlier, other) }
    }

    reader = link.reader
    is_kept = Set.of(link.sources)
    candidates = map.links[at].sources + link.sources
    for done, source in candidates {
      invariant every route, arrow in arrows {
        route == (arrow.source, arrow.reader, arrow.use) and arrow.has_cause(parts, kept, circular)
      }

      invariant every earlier in kept[..at] {
        every other in earlier.sources { is_drawn(arrows, earlier, other) }
      }

      invariant every other in candidates[..done] {
        not link.sources.has(other) or is_drawn(arrows, link, other)
      }

      stays_circular =
        closing.has((source, reader)) and is_circular(link, caught[reader], caught[source])
      use = if stays_circular { Use.circular } else { usual[at] }

      // An arrow is ranked by its first reference, even if it's only shown for a later one.
      _ = ranks.get_or_insert((source, reader, use), ranks.size)
      if is_kept.has(source) {
        add_range(edit arrows, (source, reader, use), link.range)
        prove is_drawn(arrows, link, source)
      }
    }
  }

  arrows.values().sorted_by(arrow => {
    ranks.get((arrow.source, arrow.reader, arrow.use)) else panic("every route is ranked")
  })
}

// An arrow's source, reader and use.
type Route = (Int, Int, Use)

spec fn is_drawn(arrows: Map<Route, Arrow>, link: Link, source: Int) -> Bool {
  any use: Use {
    arrows.get((source, link.reader, use)) is some(arrow) and arrow.ranges.has(link.range)
  }
}

fn add_range(edit arrows: Map<Route, Arrow>, route: Route, range: Area) {
  (source, reader, use) = route
  edit arrow = arrows.get_or_insert(route, Arrow { source, reader, use })
  arrow.ranges.push_unique(range)
}

// Each link's use wherever it isn't circular.
fn usual_uses(all: [Block], found: [Link]) -> List<Use> {
  claim result.size == found.size and every use in result { use != :circular }

  components = block_components(all, found)
  found.map(link => {
    feeds_back = link.sources.any(source => components[source] == components[link.reader])
    use_of(link, all[link.reader].area, feeds_back)
  })
}

// `feeds_back` is whether the link reads its own block, or one that's calculated from that. So an
// opening balance that reads the previous row's closing balance is running, and a change since the
// previous month isn't.
fn use_of(link: Link, copies: Area, feeds_back: Bool) -> Use {
  claim result != :circular
  claim if link.operand.run is not none { result == :total }

  if link.operand.run is not none { return :total }

  (reference, role) = (link.operand.reference, link.operand.role)
  is_range = reference.at(copies.first()).count() > 1 or reference.at(copies.last()).count() > 1
  moving = Direction.all.filter(
    direction => copies.length(direction) > 1 and reference.extent(direction).moves()
  )
  is_running = moving.any(direction => {
    extent = reference.extent(direction)
    extent.stretches() or (feeds_back and extent.is_offset())
  })

  if role is :position { return :position }
  if is_range and role.is_lookup { return :lookup }
  if is_running { return :running }
  if is_range { return :total }
  match moving.first() {
    some(:down) => :row_by_row
    some(:across) => :column_by_column
    none => :single
  }
}

// Blocks that read each other, directly or not, have the same number.
fn block_components(all: [Block], found: [Link]) -> List<u32> {
  edges = found.flat_map(link => link.sources.map(source => (link.reader, source)))
  reads = Graph.from_edges(all.size, edges) else panic("links are between blocks")
  reads.strongly_connected_components().labels
}

// Each index has only cells that are in both the block and the circle that it's filed under.
spec fn are_caught(by_circle: Map<Int, CellIndex>, block: Block, circular: [Circle]) -> Bool {
  every number, index in by_circle {
    0 <= number < circular.size
      and every cell in index.cells { block.cells.has(cell) and circular[number].members.has(cell) }
  }
}

// For each block, its cells that are in a circle, by that circle's index.
fn circular_cells(all: [Block], circular: [Circle]) -> List<Map<Int, CellIndex>> {
  claim result.size == all.size
  claim every index, block in all { are_caught(result[index], block, circular) }

  var circle_of = Map<Address, Int>()
  for number, circle in circular {
    for cell in circle.members { circle_of[cell] = number }
  }

  all.map(block => caught_in(block, circle_of, circular))
}

fn caught_in(
  block: Block,
  circle_of: Map<Address, Int>,
  circular: [Circle],
) -> Map<Int, CellIndex> {
  proved require every cell, number in circle_of {
    0 <= number < circular.size and circular[number].members.has(cell)
  }

  claim are_caught(result, block, circular)

  var by_circle = Map<Int, CellIndex>()
  for key, cells in block.cells.group_by(cell => circle_of.get(cell)) {
    if key is some(number) { by_circle[number] = CellIndex(cells, :down) }
  }

  by_circle
}

// Whether this link takes a cell of the reader to a cell of the source that's in the same circle.
fn is_circular(link: Link, in_reader: Map<Int, CellIndex>, in_source: Map<Int, CellIndex>) -> Bool {
  claim if result {
    any number, readers in in_reader {
      in_source.get(number) is some(targets) and any home in readers.cells {
        any target in targets.cells { link.operand.needs(home, target) }
      }
    }
  }

  in_reader.any((circle, readers) => {
    targets = in_source.get(circle) else return false
    readers.cells.any(cell => link.operand.needed(cell) is some(area) and targets.has_any_in(area))
  })
}
