import ./grid { Area }
import ./helpers { area, fill, map_of, sheet_names }
import ./outline
import ./samples { Asking, Case, random_map }
import ./strict_xml { Element }
import ./tracing { Ends }

fn drawn(text: Str) -> Text { draw(map_of(text), "Test") }

test "every block, arrow and callout is drawn" (seed: u64) {
  (_, map) = random_map(seed)
  svg = draw(map, "Test")
  expect svg.count(`class="card `) == map.blocks.size
  expect svg.count("class='finding'")
    == captions.of_parts(map, map.blocks).sum(caption => caption.callouts.size)
  for use in Use.all {
    expect svg.count("class='arrow {use.name}'") == map.arrows.count(arrow => arrow.use == use)
  }
}

// The first point of a path such as "M10 20V90", or of "translate(10 20)".
fn first_point(element: Element, key: Str) -> Point {
  value = element.attributes.get(key) else panic("no such attribute")
  [x, y, ..] = value.split_in(ascii_set_where(c => c is not '0'..='9' | '-'))
      .filter_map(word => word.to_int())
    else panic("no point")
  Point { x, y }
}

fn child(picture: [Element], parent: Int, class: Str) -> Element {
  picture.first_where(element => element.parent == parent and element.has_class(class))
    else panic("no such child")
}

fn with_class(picture: [Element], class: Str) -> List<Int> {
  List.filled_by(picture.size, i => i).filter(i => picture[i].has_class(class))
}

data Frame { corner: Point, width: Int, height: Int }

fn Frame.touches(self, point: Point) -> Bool {
  0 <= point.x - @corner.x <= @width and 0 <= point.y - @corner.y <= @height
}

fn Frame.cuts(self, other: Frame) -> Bool {
  0 - other.width < other.corner.x - @corner.x < @width
    and 0 - other.height < other.corner.y - @corner.y < @height
}

test "in the SVG, cards are apart and each arrow runs from its source to its reader" (seed: u64) {
  (_, map) = random_map(seed)
  expect_joined(strict_xml.elements(draw(map, "Test")), map.arrows)
}

test "in a trace's SVG, cards are apart and each arrow joins its own cards" (seed: u64) {
  Case { map, ends, .. } = Case.random(seed, each(Asking.all))
  traced = Trace.of(map, ends)
  expect_joined(strict_xml.elements(draw(map, "Test", traced)), View.of(map, traced).arrows)
}

fn expect_joined(picture: [Element], drawn_arrows: [Arrow]) {
  expect with_class(picture, "arrow").size == drawn_arrows.size
  frames = with_class(picture, "card").map(card => {
    frame = child(picture, card, "frame")
    corner = first_point(picture[picture[card].parent else panic("it's placed")], "transform")
    Frame { corner, width: frame.number("width"), height: frame.number("height") }
  })

  for frame in frames { expect frames.count(other => other.cuts(frame)) == 1 }
  for index, at in with_class(picture, "arrow") {
    arrow = drawn_arrows[index]
    expect picture[at].has_class(arrow.use.name)
    expect frames[arrow.source].touches(first_point(child(picture, at, "shaft"), "d"))
    expect frames[arrow.reader].touches(first_point(child(picture, at, "head"), "d"))
  }
}

test "the picture's list names each number typed in a block, and each circle" (seed: u64) {
  (sample, map) = random_map(seed)
  listed = findings(strict_xml.elements(draw(map, "Test")))
  for block in map.blocks.filter(block => block.kind is :formula(_)) {
    place = "{map.book.locate(block.area)}"
    named = listed.filter_map(finding => {
      callout = finding.cut_text("{place}): ").1 else try finding.cut_text("{place}: ").1
      (cells, rest) = callout.cut(' ')
      is_typed = (try rest).starts_with("is typed") or (try rest).starts_with("are typed")
      if is_typed { some(area(cells)) } else { none }
    })

    for cell in block.area.cells() {
      expect named.any(cells => cells.rows.has(cell.row) and cells.columns.has(cell.column))
        == (sample.entries.get(cell) == :number)
    }
  }

  expect listed.count(finding => finding.contains("depends on itself")) == map.circles.size
}

test "a running balance is a loop that says what it reads" {
  svg = drawn("B1 Balance\nB2 100\n" + fill("B3:B9", "=B~*1.05"))
  expect svg.contains("<title>B3:B9 reads B2:B8: running balance</title>")
  expect svg.contains("a20 20 0 0 1 0 40") and not svg.contains("arrow circular")
}

test "a fourth loop still starts on its card" {
  picture = strict_xml.elements(drawn(fill("B3:B8", "=B~+ROWS(B$2:B#)+INDEX(B:B,1)+B#")))
  corner = first_point(picture[with_class(picture, "card")[0] - 1], "transform")
  starts = with_class(picture, "arrow").map(at => first_point(child(picture, at, "shaft"), "d"))
  expect starts.size == 4 and starts.all(start => start.y >= corner.y)
}

test "a workbook's text can't become markup" {
  svg = drawn("A1 <script>R&D\u{1}\nA2 =IF(B2<0,\"</svg>\",1)")
  expect svg.contains("&lt;script&gt;R&amp;D")
  expect not svg.contains("<script") and not svg.contains("\u{1}")
  expect svg.count("</svg>") == svg.count("<svg ") and svg.contains("&lt;/svg&gt;")
}

const awkward: List<Text> = [
  "<script>",
  "</text></title></svg>",
  "<!--",
  "]]>",
  "&",
  "&lt;",
  "\"",
  "' onload='x",
  "\u{0}\u{1}\u{1b}\t\r",
  "\u{85}\u{2028}\u{fffe}\u{ffff}",
  "\u{202e}",
  "法人税😀",
  "Long words ".repeat(90),
  "W".repeat(900),
]

// Has this text in a sheet's name, a heading, a label, a typed value, a string in a formula, and a
// name that's defined and one that isn't. B4 is odd, and the circle goes through both sheets.
fn listing_with(text: Str) -> Text {
  word = "x{text.replace("\n", "")}x"
  (quoted, string) = (word.replace("'", "''"), word.replace("\"", "\"\""))
  sheet = "'{quoted.replace(":", "")}'"
  name = "'{quoted.words().list().join("").replace("=", "")}_'"
  copied = "=$D$2&\"{string}\"&'{quoted}?'"
  """
    [Sheet1]
    name {name} {sheet}!$D$9
    B1 {word}
    A2 {word}
    D2 {word}
    B4 5
    {[2, 3, 5, 6].map(row => "B{row} {copied}").join("\n")}
    F9 =D2&{sheet}!A1
    {sheet}!A1 =Sheet1!F9+{name}
    {sheet}!D9 {word}
    """
}

// All that a viewer acts on, other than positions and words.
fn skeleton(picture: [Element]) -> Set<Text> {
  var found = Set<Text>()
  for element in picture {
    found.add(element.name)
    for key, value in element.attributes {
      is_position =
        value.trim_prefix("translate").bytes.all(byte => "0123456789 -()MCVLahlvz".has(byte))
      found.add("{element.name} {key} {if is_position { "" } else { value }}")
    }

    if element.name is not "text" | "title" { found.add(element.text.trim()) }
  }

  // A finding takes more lines if it's longer.
  found.add("text class continued")
  found
}

fn expect_harmless(text: Str) {
  picture = strict_xml.elements(draw(map_of(listing_with(text)), "x{text}"))
  expect skeleton(picture) == skeleton(strict_xml.elements(drawn(listing_with(""))))

  // The text stays within its own card, or the page, and reads from left to right.
  for line in picture.filter(element => element.name == "text" and element.text.has('x')) {
    viewport = picture[line.parent else panic("a line has a parent")]
    holder = picture[viewport.parent else panic("the line isn't cut off")]
    width = if holder.name == "g" { layout.card_width } else { holder.number("width") }
    expect viewport.name == "svg" and viewport.number("x") + viewport.number("width") <= width
    expect not line.text.char_list().any(c => c.is_unsafe_to_print())
  }

  expect findings(picture).size == 2
  for callout in ["B4 is typed: 5", "F9 depends on itself"] {
    expect findings(picture).any(finding => finding.contains(callout))
  }
}

// The list at the foot.
fn findings(picture: [Element]) -> List<Text> {
  var found = List<Text>()
  for element in picture {
    if element.has_class("finding") { found.push(element.text) }
    if element.has_class("continued") { found[found.size - 1].add(" {element.text}") }
  }

  found
}

test "no awkward text, wherever it's put, can break the picture" {
  expect_harmless(awkward[each(0..awkward.size)])
}

test "no random text, wherever it's put, can break the picture" (
  before: Text,
  choice: u8,
  after: Text,
) {
  expect_harmless(before + awkward[choice % awkward.size] + after)
}

test "a sheet's name in a trace's heading can't break the picture" {
  heading = traced_picture(awkward[each(0..awkward.size)])
  expect skeleton(heading) == skeleton(traced_picture(""))
  for line in heading.filter(element => element.has_class("summary") and element.text.has('x')) {
    expect heading[line.parent else panic("a line has a parent")].name == "svg"
    expect not line.text.char_list().any(c => c.is_unsafe_to_print())
  }
}

fn traced_picture(text: Str) -> List<Element> {
  map = map_of(listing_with(text))
  sheet = sheet_names(map.book).find_where(name => name.starts_with("x")) else panic("no sheet")
  place = Area { ..area("A1"), sheet }
  strict_xml.elements(draw(map, "Test", Trace.of(map, Ends { from: place, to: place })))
}

test "a trace's picture has the outline's heading, counts and callouts" (seed: u64) {
  Case { map, ends, .. } = Case.random(seed, each(Asking.all))
  traced = Trace.of(map, ends)
  picture = strict_xml.elements(draw(map, "Test", traced))
  text = outline.write(map, traced)
  expect with_class(picture, "summary").map(at => copy picture[at].text).join(" ")
    == text.cut_text("\n\n").0.trim().replace("\n", " ")
  expect with_class(picture, "card").size == text.count("\n\n")
  expect findings(picture).size == text.count("\n  ! ")

  // A line may be broken anywhere.
  written = picture.filter(element => element.name == "text").map(element => copy element.text)
  for line in text.lines().filter(each => each.starts_with("  traced: ")) {
    expect written.join("").replace(" ", "").contains(line.replace(" ", ""))
  }
}

test "the cards that hold the places asked for are marked, and no others" {
  map = map_of(fill("A1:A3", "1") + fill("B1:B3", "=A#*2") + "C5 =B2\nC7 =-C5")
  (ends, places) = each(
    (Ends { from: area("A2"), to: area("C7") }, "A1:A3 C7"),
    (Ends { to: area("C1:C9") }, "C5 C7"),
    (Ends { from: area("B2") }, "B1:B3"),
  )
  picture = strict_xml.elements(draw(map, "Test", Trace.of(map, ends)))
  marked = with_class(picture, "card")
    .filter(card => picture.any(element => element.parent == card and element.has_class("asked")))
  expect marked.map(card => copy picture[card + 1].text.cut(' ').0).join(" ") == places
  expect picture.any(element => element.text == "asked for")
  expect not draw(map, "Test").contains("asked")
}

test "a card's miniature flags only the odd cells that are traced" {
  map = map_of("B1 =A1\nB2 5\nB3 =A3\nB4 6\nB5 =A5")
  expect draw(map, "Test", Trace.of(map, Ends { to: area("B1:B2") })).count("square flagged") == 1
}

test "text comes out of the picture as it went in" {
  text = each("R&D <2026>", "&amp;", `"Bob's"`, "]]>")
  map = map_of("A1 x{text}\nA2 =1")
  lines = strict_xml.elements(draw(map, text)).filter(element => element.name == "text")
  expect lines.any(line => line.has_class("title") and line.text == text)
  expect lines.any(line => line.has_class("name") and line.text == "x{text}")
}

expect drawn("").contains("0 references in 0 formulas")
