import ./helpers { fill }
import ./listing

fn found(text: Str) -> Text {
  find(listing.parse(text)).map(block => block.area.a1()).join(" ")
}

expect found(fill("C2:C500", "=A#*$B$1")) == "C2:C500"
expect found("B2 =$A2*B$1\nC2 =$A2*C$1\nB3 =$A3*B$1\nC3 =$A3*C$1") == "B2:C3"
expect found("B3 =A3\nB1 =A1\nB2 =A2") == "B1:B3"

// The same text in two cells isn't a copy, unless its references are fixed.
expect found(fill("B1:B2", "=A1")) == "B1 B2"
expect found(fill("B1:B2", "=$A$1")) == "B1:B2"
