import ./helpers { fill }
import ./listing

// Each link, as "reader<sources".
fn linked(text: Str) -> Text {
  book = listing.parse(text)
  all = blocks.find(book)
  places = all.map(block => block.area.a1())
  find(book, all)
    .map(link => "{places[link.reader]}<{link.sources.map(i => copy places[i]).join(",")}")
    .join(" ")
}

expect linked("B1 0\n" + fill("A2:A5", "1") + fill("B2:B5", "=B~+A#"))
  == "B2:B5<B1,B2:B5 B2:B5<A2:A5"

expect linked("A1 =B1") == "A1<"
expect linked("A1 1\nA2 =A1*2\nA3 3\nA4 =SUM(A1 : A3)") == "A2<A1:A3 A4<A1:A3,A2"

test "a total reads an odd formula as well as the block around it" {
  expect linked("B1 =A1\nB2 =NOW()\nB3 =A3\nC1 =SUM(B1:B3)\nD5 =B2") == "B1:B3< C1<B1:B3,B2 D5<B2"
}

test "a typed number is read through the block that it interrupts, and reads nothing itself" {
  expect linked("A2 =NOW()\nB1 =A1\nB2 7\nB3 =A3\nD5 =B2") == "B1:B3< D5<B1:B3"
}
