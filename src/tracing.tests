// Checks a trace a cell at a time, against the model's, on random workbooks.
import random
import ./listing
import ./model { Model }
import ./spelling

// `kept` is what the model says that the trace keeps.
pub data Case { sample: Model, map: FormulaMap, ends: Ends, kept: Set<Address> }

pub type Asking = to | from | both

pub fn Case.random(seed: u64, asking: Asking) -> Case {
  sample = Model.random(seed)
  var rng = random.stream(seed, 2)
  to = sample.random_place(edit rng)
  feeding = sample.traced_to(to)

  // Two places that are picked separately seldom have anything between them.
  start = rng.choice(feeding.keys()) else panic("a place has a cell")
  from = if rng.below(2) == 0 { start.area() } else { sample.random_place(edit rng) }
  (ends, kept) = match asking {
    :to => (Ends { to }, feeding)
    :from => (Ends { from }, sample.traced_from(from))
    :both => (Ends { from, to }, sample.traced_from(from).intersection(feeding))
  }

  Case { map: FormulaMap.of(listing.parse(spelling.listing_of(sample, seed))), sample, ends, kept }
}

test "a trace has each cell on the map that feeds or is fed, and no other" (seed: u64) {
  Case { map, ends, kept, .. } = Case.random(seed, each(Asking.all))
  traced = Trace.of(map, ends)
  expect traced.cells == kept
  for index, block in map.blocks {
    expect traced.parts[index].cells == block.cells.filter(cell => kept.has(cell))
    expect traced.parts[index].odd_cells == block.odd_cells.filter(cell => kept.has(cell))
  }
}

test "a trace's circles are its cells that depend on themselves" (seed: u64) {
  Case { sample, map, ends, kept } = Case.random(seed, each(Asking.all))
  found = Trace.of(map, ends).circles
  expect Set.of(found.flat_map(circle => circle.members + circle.chain))
    == Set.of(kept.keys().filter(cell => sample.precedents(cell).has(cell)))
}

test "doubtful formulas are counted among those that --to alone would keep" (seed: u64) {
  Case { sample, map, ends, .. } = Case.random(seed, each(Asking.all))
  among = if ends.to is some(to) { sample.traced_to(to).keys() } else { sample.formulas() }
  expect Trace.of(map, ends).doubtful_count
    == among.count(cell => sample.terms(cell).any(term => term.is_untraced()))
}
