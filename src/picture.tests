import ./helpers { fill }
import ./listing
import ./model { Model }
import ./spelling

fn drawn(text: Str) -> Text { draw(FormulaMap.of(listing.parse(text)), "Test") }

test "every block, arrow and callout is drawn" (seed: u64) {
  map = FormulaMap.of(listing.parse(spelling.listing_of(Model.random(seed), seed)))
  svg = draw(map, "Test")
  expect svg.count(`class="card `) == map.blocks.size
  expect svg.count("class='finding'")
    == captions.of_blocks(map).sum(caption => caption.callouts.size)
  for use in Use.all {
    expect svg.count("class='arrow {use.name}'") == map.arrows.count(arrow => arrow.use == use)
  }
}

test "a running balance is a loop that says what it reads" {
  svg = drawn("B1 Balance\nB2 100\n" + fill("B3:B9", "=B~*1.05"))
  expect svg.contains("<title>B3:B9 reads B2:B8: running balance</title>")
  expect svg.contains("a20 20 0 0 1 0 40") and not svg.contains("arrow circular")
}

test "a workbook's text can't become markup" {
  svg = drawn("A1 <script>R&D\u{1}\nA2 =IF(B2<0,\"</svg>\",1)")
  expect svg.contains("&lt;script&gt;R&amp;D")
  expect not svg.contains("<script") and not svg.contains("\u{1}") and svg.count("</svg>") == 1
}

expect drawn("").contains("0 references in 0 formulas")
