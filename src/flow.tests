import random
import ./helpers { area, fill }
import ./listing
import ./samples { random_map }

fn in_words(cells: Set<Address>) -> Text { cells.keys().map(cell => cell.a1()).sorted().join(" ") }

fn feeding(text: Str, place: Str) -> Text {
  in_words(Flow(listing.parse(text)).feeding(area(place)))
}

fn fed_by(text: Str, place: Str) -> Text { in_words(Flow(listing.parse(text)).fed_by(area(place))) }

test "a running total is followed a cell at a time, down or across" {
  down = fill("A1:A4", "1") + fill("B1:B4", "=SUM(A$1:A#)")
  expect feeding(down, "B2") == "A1 A2 B2" and fed_by(down, "A3") == "A3 B3 B4"

  across = fill("A1:D1", "1") + fill("A2:D2", "=SUM($A1:@1)")
  expect feeding(across, "B2") == "A1 B1 B2" and fed_by(across, "C1") == "C1 C2 D2"
}

test "a reference counts in full, whatever is done with it" {
  text = fill("D1:E2", "1") + "A1 " + each("=VLOOKUP(1,D1:E2,2)", "=INDEX(D:E,1,1)", "=ROWS(D1:E2)")
  expect feeding(text, "A1") == "A1 D1 D2 E1 E2" and fed_by(text, "E2") == "A1 E2"
}

test "a number typed over a copy reads nothing" {
  text = fill("A1:A3", "1") + "B1 =A1\nB2 5\nB3 =A3\nB4 =SUM(B1:B3)"
  expect feeding(text, "B4") == "A1 A3 B1 B2 B3 B4" and fed_by(text, "A2") == "A2"
}

test "an empty cell in a place feeds nothing" {
  expect fed_by("A1 1\nB1 =A1\nB2 =A2", "A1:A2") == "A1 B1"
}

test "what feeds a place, and what it feeds, are just the cells that a plain search finds" (
  seed: u64,
) {
  (sample, map) = random_map(seed)
  flow = Flow(map.book)
  var rng = random.stream(seed, 2)
  for _ in 0..3 {
    place = sample.random_place(edit rng)
    expect flow.feeding(place) == sample.traced_to(place)
    expect flow.fed_by(place) == sample.traced_from(place)
  }
}
