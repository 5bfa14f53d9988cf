// The map as an SVG: a heading and a key, the cards and arrows, and a list of all the callouts.
import markup
import ./arrows { Arrow, Use }
import ./captions { Caption, Stage }
import ./cards
import ./formula_map { FormulaMap }
import ./layers { Edge }
import ./layout { Point }
import ./lettering { Font }
import ./strokes
import ./tracing { Trace }
import ./view { View }

const style: Html = embed "style.svg"
const margin = 32
const min_width = 760
const key_line_height = 26
const key_sample_width = 34

// The picture is filled from the top, and `height` is how far that has got.
data Page { width: Int, height: Int = margin, parts: List<Html> = [] }

data KeyEntry { sample: Html, label: Str }

pub fn draw(map: FormulaMap, title: Str, traced: Trace? = none) -> Text {
  shown = View.of(map, traced)
  all = shown.captions
  deck = all.map(cards.draw)
  placed = layout.place(deck.map(card => card.height), shown.arrows.map(edge_of))

  var diagram = List<Html>()
  for index, card in deck { diagram.push(moved(placed.corners[index], card.parts)) }
  for index, arrow in shown.arrows {
    diagram.push(strokes.draw(placed.routes[index], arrow.use, hint(map, all, arrow)))
  }

  var page = Page { width: max(placed.width + 2 * margin, min_width) }
  page.add_heading(title, shown.summary, shown.remarks)
  page.add_key(card_keys(all))
  page.add_key(Use.all.filter(use => shown.arrows.any(arrow => arrow.use == use)).map(use_key))
  page.height += margin / 2
  page.parts.push(moved(Point { x: (page.width - placed.width) / 2, y: page.height }, diagram))
  page.height += placed.height
  page.add_callouts(all)
  page.finish(title)
}

// Whether a picture could begin with this line.
pub fn is_first_line(line: [u8]) -> Bool { line.starts_with("<svg ") }

fn edge_of(arrow: Arrow) -> Edge {
  Edge {
    from: arrow.source,
    to: arrow.reader,
    style: Int(arrow.use),
    may_point_up: arrow.use is :running,
  }
}

fn hint(map: FormulaMap, all: [Caption], arrow: Arrow) -> Text {
  ranges = arrow.ranges.map(range => map.book.locate(range)).join(", ")
  source = if ranges.is_empty() { all[arrow.source].name.title } else { ranges }
  "{all[arrow.reader].place} reads {source}: {arrow.use.label}"
}

fn moved(to: Point, parts: [Html]) -> Html {
  "<g transform='translate({to.x} {to.y})'>{parts}</g>\n"
}

fn card_keys(all: [Caption]) -> List<KeyEntry> {
  var entries = Stage.all.filter(stage => all.any(caption => caption.stage == stage)).map(stage_key)
  if all.any(caption => caption.is_asked_for) { entries.push(asked_key()) }
  entries
}

fn asked_key() -> KeyEntry {
  width = key_sample_width - 2 * cards.border_width
  face: Html = "<rect class='face' width='{width}' height='8'/>"
  KeyEntry {
    sample: moved(Point { x: cards.border_width, y: -4 }, [cards.highlight(width, 8), face]),
    label: "asked for",
  }
}

fn stage_key(stage: Stage) -> KeyEntry {
  sample: Html = """
    <g class="{stage.name}"><rect class="face" y="-8" width="{key_sample_width}" height="16" rx="3"/>
    <rect class="frame" y="-8" width="{key_sample_width}" height="16" rx="3"/></g>
    """
  KeyEntry { sample, label: stage.label }
}

fn use_key(use: Use) -> KeyEntry {
  KeyEntry { sample: strokes.sample(use, key_sample_width), label: use.label }
}

fn Page.add_text(edit self, class: Str, x: Int, text: Str) {
  @parts.push("<text class='{class}' x='{x}' y='{@height}'>{text}</text>\n")
}

// For a line that has the user's own words in it.
fn Page.add_line(edit self, class: Str, font: Font, text: Str) {
  @height += font.line_height
  @parts.push(font.line(class, text, margin, @height, @width - margin))
}

fn Page.add_heading(edit self, title: Str, summary: Str, remarks: [Text]) {
  for line in Font.large.wrap(title, @width - 2 * margin, 2) { @add_line("title", :large, line) }

  @height += 22
  @add_text("summary", margin, summary)
  for remark in remarks {
    for line in Font.medium.wrap(remark, @width - 2 * margin, 3) {
      @add_line("summary", :medium, line)
    }
  }

  @height += key_line_height + 4
}

fn Page.add_key(edit self, entries: [KeyEntry]) {
  var x = margin
  for entry in entries {
    width = key_sample_width + Font.plain.width(entry.label) + 30
    if x + width > @width {
      x = margin
      @height += key_line_height
    }

    @parts.push(moved(Point { x, y: @height - 4 }, [entry.sample]))
    @add_text("place", x + key_sample_width + 7, entry.label)
    x += width
  }

  @height += key_line_height
}

fn Page.add_callouts(edit self, all: [Caption]) {
  if all.all(caption => caption.callouts.is_empty()) { return }
  @height += 3 * margin / 2
  @add_text("name", margin, "Worth a look")
  width = @width - 2 * margin
  for caption in all {
    if caption.callouts.is_empty() { continue }

    // However long the heading or the sheet's name is, there's room left for the callout.
    label = captions.label(
      Font.plain.wrap(caption.name.title, width / 2, 1).join(""),
      Font.plain.wrap(caption.place, width / 2, 1).join(""),
    )
    for callout in caption.callouts {
      @height += 5
      for index, line in Font.plain.wrap("{label}: {callout.sentence()}", width, 3) {
        @add_line(if index == 0 { "finding" } else { "continued" }, :plain, line)
      }
    }
  }
}

fn Page.finish(self, title: Str) -> Text {
  height = @height + margin
  svg: Html = """
    <svg xmlns="http://www.w3.org/2000/svg" width="{@width}" height="{height}" viewBox="0 0 {@width} {height}">
    <title>{title}</title>
    {style}<rect class="paper" width="{@width}" height="{height}"/>
    {@parts}</svg>

    """
  svg.xml()
}
