// Draws a block as a card, with its callouts attached below.
import markup
import ./captions { Callout, Caption }
import ./grid { Address, Area, Span }
import ./layout { card_width }
import ./lettering { Font }

// The list at the foot of the picture has the rest.
const max_callouts = 3
const padding = 10
pub const border_width = 6

// A card's corner has a miniature of its block, in at most this many squares each way.
const miniature_rows = 7
const miniature_columns = 3
const square_width = 10
const square_height = 6
const heading_x = padding + miniature_columns * square_width + 6

// The drawing's top left corner is at the origin.
pub data Card { height: Int = 0, parts: List<Html> = [] }

pub fn draw(caption: Caption) -> Card {
  var card = Card { height: padding - 3, parts: miniature(caption.area, caption.odd_cells) }
  card.write("name", :bold, caption.name.title, x: heading_x, max_lines: 2)
  card.write("detail", :plain, caption.name.detail, x: heading_x, max_lines: 2)
  card.write("place", :plain, caption.place, x: heading_x, max_lines: 2)
  card.write("tally", :plain, caption.tally, x: heading_x)
  card.height += 4
  card.write("code", :code, caption.sample, max_lines: 3)
  card.write("place", :plain, caption.coverage, max_lines: 3)
  card.height += padding

  for callout in caption.callouts.first_items(max_callouts) { card.add_callout(callout) }
  if caption.callouts.size > max_callouts {
    more = caption.callouts.size - max_callouts
    card.add_callout(Callout {
      headline: "and {more.with_commas()} more, listed below",
      explanation: "",
    })
  }

  hint = "{caption.name.title} ({caption.place}) {caption.sample}"
  border: Html = if caption.is_asked_for { highlight(card_width, card.height) } else { "" }
  drawing: Html = """
    <g class="card {caption.stage.name}"><title>{hint}</title>{border}
    <rect class="face" width="{card_width}" height="{card.height}" rx="4"/>{card.parts}
    <rect class="frame" width="{card_width}" height="{card.height}" rx="4"/></g>
    """
  Card { height: card.height, parts: [drawing] }
}

// A border to go behind the rectangle at the origin. It has no rule in style.svg, since every
// picture has all of those, and only a trace needs this.
pub fn highlight(width: Int, height: Int) -> Html {
  """
    <rect class="asked" x="{-border_width}" y="{-border_width}" width="{width + 2 * border_width}" height="{height + 2 * border_width}" rx="8" fill="#f5c400"/>
    """
}

fn Card.write(edit self, class: Str, font: Font, text: Str, x: Int = padding, max_lines: Int = 1) {
  for line in font.wrap(text, card_width - padding - x, max_lines) {
    @height += font.line_height
    @parts.push(font.line(class, line, x, @height - 3, card_width - x))
  }
}

fn Card.add_callout(edit self, callout: Callout) {
  var note = Card { height: @height + 4 }
  note.write("headline", :plain, callout.headline, max_lines: 2)
  note.write("code", :code, callout.explanation, max_lines: 3)
  note.height += 6

  class = if callout.is_circular { "callout circular" } else { "callout" }
  @parts.push("""
    <g class="{class}"><rect y="{@height}" width="{card_width}" height="{note.height - @height}"/>{note.parts}</g>
    """)
  @height = note.height
}

// Shows whether the block is a cell, a column, a row or a grid, and roughly where its odd cells
// are.
fn miniature(area: Area, odd_cells: [Address]) -> List<Html> {
  (rows, columns) =
    (min(area.rows.count(), miniature_rows), min(area.columns.count(), miniature_columns))
  odd = Set.of(
    odd_cells.map(
      cell => (scaled(cell.row, area.rows, rows), scaled(cell.column, area.columns, columns))
    )
  )
  left = padding + (miniature_columns - columns) * square_width / 2
  var squares = List<Html>()
  for row in 0..rows {
    for column in 0..columns {
      class = if odd.has((row, column)) { "square flagged" } else { "square" }
      (x, y) = (left + column * square_width, padding + 2 + row * square_height)
      squares.push("""
        <rect class="{class}" x="{x}" y="{y}" width="{square_width - 1}" height="{square_height - 1}"/>
        """)
    }
  }

  squares
}

fn scaled(position: Int, span: Span, squares: Int) -> Int {
  (position - span.first) * squares / span.count()
}
