// The map as plain text, a block at a time in reading order.
import printf
import ./formula_map { FormulaMap }
import ./tracing { Trace }
import ./view { View }

pub fn write(map: FormulaMap, traced: Trace? = none) -> Text {
  shown = View.of(map, traced)
  all = shown.captions
  arrows_to = shown.arrows.group_by(arrow => arrow.reader)
  var lines: List<Text> = [shown.summary] + shown.remarks
  for index, caption in all {
    lines.push("")
    lines.push("{caption.label()}: {caption.stage.label}, {caption.tally}")
    if not caption.sample.is_empty() { lines.push("  {caption.sample}") }
    if not caption.coverage.is_empty() { lines.push("  {caption.coverage}") }
    if arrows_to.get(index) is some(arrows) {
      for arrow in arrows {
        source = if arrow.source == index { "itself" } else { all[arrow.source].label() }
        lines.push("  {arrow.use.label}: {source}")
      }
    }

    for callout in caption.callouts { lines.push("  ! {callout.sentence()}") }
  }

  lines.map(line => "{printf.replace_control_chars(line)}\n").join("")
}

// Whether an outline could begin with this line.
pub fn is_first_line(line: [u8]) -> Bool { line.utf8() is some(text) and view.is_summary(text) }
