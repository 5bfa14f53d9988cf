import ./helpers { cell }
import ./listing

test "the check rejects a chain that's open, broken or empty" {
  book = listing.parse("A1 =A2\nA2 =A1\nA3 =A2")
  expect is_closed_chain(book, ["A1", "A2", "A1"].map(cell))
  expect not is_closed_chain(book, each("A1 A2", "A3 A2 A3", "A1 A1", "A1", "").words().map(cell))
}

// Takes steps such as "A1>A2 A2>A3".
fn steps(text: Str) -> List<Step> {
  text.words().map(pair => Step { known: cell(pair[..2]), next: cell(pair[3..]) })
}

test "a cell that only feeds a circle, or only reads it, isn't tied to it" {
  book = listing.parse("A1 =A2+B1\nA2 =A1\nA3 =A2\nB1 =1")
  evidence = Evidence {
    root: cell("A1"),
    to_precedents: steps("A1>A2 A2>A1 A1>B1 A2>A3"),
    to_dependents: steps("A1>A2 A2>A1 A2>A3 A1>B1"),
  }

  expect evidence.ties(book, ["A1", "A2"].map(cell))
  expect not evidence.ties(book, ["A1", "A2", each("A3", "B1")].map(cell))
}
