// What both the picture and the outline show, for a whole map or for a trace of it.
import ./arrows { Arrow }
import ./blocks { Block }
import ./captions { Caption, counted }
import ./formula_map { FormulaMap }
import ./tracing { Trace }
import ./workbook { Workbook }

pub data View {
  summary: Text,
  // The lines that follow a trace's summary.
  remarks: List<Text> = [],
  // There's one for each card, and the arrows' ends are indexes into these.
  captions: List<Caption>,
  arrows: List<Arrow>,
}

// This is the one place that chooses between a map's blocks and a trace's parts.
pub fn View.of(map: FormulaMap, traced: Trace?) -> View {
  if traced is some(found) { of_trace(map, found) } else { of_map(map) }
}

fn of_map(map: FormulaMap) -> View {
  View {
    summary: summary(map.book, map.blocks, map.blocks.size, map.circles.size),
    captions: captions.of_parts(map, map.blocks),
    arrows: map.arrows,
  }
}

fn of_trace(map: FormulaMap, traced: Trace) -> View {
  all = captions.of_parts(map, traced.parts, traced.ends)
  origins = traced.cards(map.book)
  View {
    summary: summary(map.book, traced.parts, origins.size, traced.circles.size),
    remarks: remarks(map, traced),
    captions: origins.map(index => copy all[index]),
    arrows: between_cards(traced.arrows, origins),
  }
}

// `origins` has each card's index among the trace's parts.
fn between_cards(drawn: [Arrow], origins: [Int]) -> List<Arrow> {
  var cards = Map<Int, Int>()
  for card, origin in origins { cards[origin] = card }
  drawn.map(arrow => {
    (some(source), some(reader)) =
      (cards.get(arrow.source), cards.get(arrow.reader)) else panic("an arrow's ends are shown")
    Arrow { ..arrow, source, reader }
  })
}

fn summary(book: Workbook, parts: [Block], card_count: Int, circle_count: Int) -> Text {
  var formulas = 0, references = 0
  for part in parts {
    :formula(number) = part.kind else continue
    formulas += part.cells.size
    references += part.cells.size * book.patterns[number].reference_count()
  }

  summary_of(references, formulas, card_count, odd_count(parts), circle_count)
}

fn summary_of(references: Int, formulas: Int, cards: Int, odd: Int, circles: Int) -> Text {
  "{counted(references, "reference")} in {counted(formulas, "formula")}: "
    + "{counted(cards, "block")}, {findings(odd, circles)}"
}

// Whether the line is some map's summary, to the letter. No line of a listing is.
pub fn is_summary(line: Str) -> Bool {
  numbers = line.replace(",", "").words().filter_map(word => word.to_int())
  [references, formulas, cards, odd, circles] = numbers else return false
  line == summary_of(references, formulas, cards, odd, circles)
}

fn odd_count(parts: [Block]) -> Int { parts.sum(part => part.odd_cells.size) }

fn findings(odd: Int, circles: Int) -> Text {
  "{counted(odd, "odd cell")}, {counted(circles, "circular reference")}"
}

fn remarks(map: FormulaMap, traced: Trace) -> List<Text> {
  var route = "Traced"
  if traced.ends.from is some(from) { route.add(" from {map.book.locate(from)}") }
  if traced.ends.to is some(to) { route.add(" to {map.book.locate(to)}") }

  var lines: List<Text> = [route]
  odd = odd_count(map.blocks) - odd_count(traced.parts)
  circles = map.circles.size - traced.circles.size
  if odd > 0 or circles > 0 { lines.push("Left out: {findings(odd, circles)}") }
  if traced.doubtful_count > 0 {
    lines.push("May be incomplete: {counted(traced.doubtful_count, "formula")} can't be traced")
  }

  lines
}
