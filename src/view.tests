import ./grid { Address, Area }
import ./helpers { area, fill, map_of }
import ./samples { Asking, Case }
import ./tracing { Ends }

fn viewed(text: Str, ends: Ends) -> View {
  map = map_of(text)
  View.of(map, Trace.of(map, ends))
}

// Each card's place, followed by its sample, its coverage and its callouts.
fn cards_of(text: Str, ends: Ends) -> List<Text> {
  viewed(text, ends).captions.map(caption => {
    lines: List<Text> = [caption.place, caption.sample, caption.coverage]
    (lines + caption.callouts.map(callout => callout.headline)).join("|")
  })
}

const edited = "B1 =A1*2\nB2 7\nB3 8\nB4 =A4*2\nB5 =A5*3\nB6 =A6*2\nB7 =A7*2\n"

test "a card with only a typed number traced has no formula, and calls out just that" {
  expect cards_of(edited, Ends { from: area("B3") })
    == ["B1:B7||traced: 1 of 6 cells, in B3|B3 is typed: 8"]
}

test "an edited cell's callout is on its own card only if its host isn't shown" {
  expect cards_of(edited, Ends { from: area("B5") }) == ["B5|=A5*3||B5 has another formula"]
  expect cards_of(edited, Ends { from: area("B5:B6") })
    == ["B1:B7|=A6*2|traced: 1 of 6 cells, in B6|B5 has another formula", "B5|=A5*3|"]
}

test "a sum of typed numbers has a card of its own, like any other edited cell" {
  text = fill("B1:B2", "=A#*2") + "B3 =1200+300\n" + fill("B4:B5", "=A#*2")
  expect cards_of(text, Ends { to: area("B3") }) == ["B3|=1200+300||B3 is typed: =1200+300"]
}

test "large counts have commas" {
  text = fill("A1:A1200", "=Prior")
  expect cards_of(text, Ends { from: area("A2:A1101") })
    == ["A1:A1200|=Prior|traced: 1,100 of 1,200 cells, in A2:A1101"]
  expect viewed(text, Ends { from: area("A2") }).remarks
    == ["Traced from A2", "May be incomplete: 1,200 formulas can't be traced"]
}

test "a card has the name, place, stage, count and order of the whole map's" (seed: u64) {
  Case { map, ends, .. } = Case.random(seed, each(Asking.all))
  traced = Trace.of(map, ends)
  (whole, shown, origins) = (View.of(map, none), View.of(map, traced), traced.cards(map.book))
  expect origins.filter(origin => origin < map.blocks.size).is_sorted()
  for card, caption in shown.captions {
    usual = whole.captions.get(origins[card]) else continue
    expect (caption.name, caption.place, caption.stage, caption.tally)
      == (usual.name, usual.place, usual.stage, usual.tally)
  }
}

// The cells that the cards' callouts name, as odd or as circular.
fn called_out(map: FormulaMap, shown: View, is_circular: Bool) -> List<Address> {
  var cells = List<Address>()
  for caption in shown.captions {
    for callout in caption.callouts.filter(each => each.is_circular == is_circular) {
      named = Area { ..area(callout.headline.cut(' ').0), sheet: caption.area.sheet }
      cells.extend(named.cells().filter(cell => map.book.cells.has(cell)))
    }
  }

  cells
}

fn numbers_in(line: Str) -> List<Int> { line.words().filter_map(word => word.to_int()) }

test "every odd cell and every circle is called out once, or counted as left out" (seed: u64) {
  Case { sample, map, ends, kept } = Case.random(seed, each(Asking.all))
  shown = View.of(map, Trace.of(map, ends))
  (odd, circular) = (called_out(map, shown, false), called_out(map, shown, true))
  all_odd = map.blocks.flat_map(block => copy block.odd_cells)
  expect odd.sorted_by(cell => cell.order(:down))
    == all_odd.filter(cell => kept.has(cell)).sorted_by(cell => cell.order(:down))
  expect circular.all(cell => kept.has(cell) and sample.precedents(cell).has(cell))

  left_out = [all_odd.size - odd.size, map.circles.size - circular.size]
  expect shown.remarks.filter(line => line.starts_with("Left out")).flat_map(numbers_in)
    == if left_out.sum() == 0 { [] } else { left_out.map(count => count) }

  formulas = sample.formulas().filter(cell => kept.has(cell))
  references = formulas.sum(cell => sample.terms(cell).count(term => term is not :decoy))
  expect numbers_in(shown.summary)
    == [references, formulas.size, shown.captions.size, odd.size, circular.size]
}
