import ./helpers { fill, map_of }

// The card of a column of 70 copies, with a number typed over each of these rows.
fn card_with_typed(rows: [Int]) -> Text {
  lines = List.filled_by(70, i => fill("B{i + 1}", if rows.has(i + 1) { "12.50" } else { "=A#*2" }))
  map = map_of(lines.join(""))
  draw(captions.of_parts(map, map.blocks)[0]).parts[0].text()
}

test "a typed number is called out, and marked in the miniature" {
  card = card_with_typed([35])
  expect card.contains(each(">69 copies<", ">B35 is typed: 12.50<", ">instead of =A35*2<"))
  expect card.count("square") == 7 and card.count("flagged") == 1
}

test "a card counts the callouts that it has no room for" {
  card = card_with_typed([5, 10, 15, 20, 25])
  expect card.count("is typed") == 3 and card.contains(">and 2 more, listed below<")
}
