// Fits text into a width. SVG doesn't wrap text, and the viewer chooses the font, so widths are
// generous estimates for the fonts in style.svg, and a line is cut off if it outgrows them.
import markup
import printf
import unicode

pub table Font | pixels: Int | line_height: Int {
  large        | 22          | 26
  bold         | 14          | 17
  medium       | 13          | 19
  plain        | 11          | 15
  code         | 11          | 15
}

// In hundredths of the font's size.
fn Font.advance(self, grapheme: Str) -> Int {
  if unicode.display_width(grapheme) > 1 { return 125 }
  if self is :code { return 61 }
  width = match grapheme[0] {
    ' ' | 'i' | 'j' | 'l' | 'f' | 't' | 'r' | 'I' | '.' | ',' | ':' | '!' | '\'' | '(' | ')' => 31
    'm' | 'w' | 'M' | 'W' | '%' | '@' => 95
    'A'..='Z' | 128..=255 => 73
    else => 56
  }

  if self is :bold { width + 3 } else { width }
}

pub fn Font.width(self, text: Str) -> Int {
  (unicode.graphemes(text).map(grapheme => @advance(grapheme)).sum() * @pixels).ceil_div(100)
}

// One line, with its baseline at `y`. Its own small viewport hides whatever sticks out, such as a
// letter that's wider than was estimated, or a stack of accents.
pub fn Font.line(self, class: Str, text: Str, x: Int, y: Int, width: Int) -> Html {
  """
    <svg x="{x}" y="{y - @line_height}" width="{width}" height="{@line_height + @pixels / 2}"><text class='{class}' y='{@line_height}'>{text}</text></svg>

    """
}

// Breaks after a space or an operator where it can. What doesn't fit is replaced by an ellipsis.
pub fn Font.wrap(self, text: Str, width: Int, max_lines: Int) -> List<Text> {
  // A mark that changes the direction of text would turn the rest of its line backwards.
  printable = printf.replace_control_chars(text.replace("\t", " "))
  var lines = List<Text>(), rest = printable[..]
  while not rest.is_empty() {
    head = @fitting_prefix(rest, width)
    if head.size == rest.size { return lines + [rest] }
    if lines.size + 1 >= max_lines {
      return lines + ["{@fitting_prefix(rest, width - @pixels).trim_end()}…"]
    }

    last_break = head.bytes.find_last_where(byte => byte is ' ' | ',' | '+' | '*' | '(')
    end = if last_break is some(at) and at >= head.size / 3 { at + 1 } else { head.size }
    lines.push(rest[..end].trim_end())
    rest = rest[end..].trim_start()
  }

  lines
}

fn Font.fitting_prefix(self, text: Str, width: Int) -> Str {
  var used = 0, end = 0
  for grapheme in unicode.graphemes(text) {
    used += @advance(grapheme) * @pixels
    if used > width * 100 { break }
    end += grapheme.size
  }

  text[..end]
}
