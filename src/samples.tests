// Random workbooks and traces, each with the model that says what's right for it.
import random
import ./formula_map { FormulaMap }
import ./grid { Address }
import ./helpers { map_of }
import ./model { Model }
import ./spelling
import ./tracing { Ends }

pub fn random_listing(seed: u64) -> Text { spelling.listing_of(Model.random(seed), seed) }

// The seed picks how the model is spelled.
pub fn map_of_model(sample: Model, seed: u64) -> FormulaMap {
  map_of(spelling.listing_of(sample, seed))
}

pub fn random_map(seed: u64) -> (Model, FormulaMap) {
  sample = Model.random(seed)
  map = map_of_model(sample, seed)
  (sample, map)
}

// `kept` is what the model says that the trace keeps.
pub data Case { sample: Model, map: FormulaMap, ends: Ends, kept: Set<Address> }

pub type Asking = to | from | both

pub fn Case.random(seed: u64, asking: Asking) -> Case {
  (sample, map) = random_map(seed)
  var rng = random.stream(seed, 2)
  to = sample.random_place(edit rng)
  feeding = sample.traced_to(to)

  // Two places that are picked separately seldom have anything between them.
  start = rng.choice(feeding.keys()) else panic("a place has a cell")
  from = if rng.below(2) == 0 { start.area() } else { sample.random_place(edit rng) }
  (ends, kept) = match asking {
    :to => (Ends { to }, feeding)
    :from => (Ends { from }, sample.traced_from(from))
    :both => (Ends { from, to }, sample.traced_from(from).intersection(feeding))
  }

  Case { sample, map, ends, kept }
}
