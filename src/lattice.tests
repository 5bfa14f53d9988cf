import random { Rng }
import ./helpers { area }

fn random_series(edit rng: Rng) -> Series {
  (first, count, step) = (1 + rng.below(5), 1 + rng.below(4), 1 + rng.below(2))
  Series {
    span: Span { first, last: first + (count - 1) * step },
    is_spaced: count > 1 and step == 2,
  }
}

fn random_lattice(edit rng: Rng) -> Lattice {
  Lattice {
    sheet: rng.below(8) / 7,
    rows: random_series(edit rng),
    columns: random_series(edit rng),
  }
}

test "a lattice may leave out every other row" {
  solid = Lattice.of(area("B2:C6"))
  spaced = Lattice { ..solid, rows: Series { ..solid.rows, is_spaced: true } }
  expect spaced.cells().map(cell => cell.a1()).join(" ") == "B2 C2 B4 C4 B6 C6"
  expect spaced.solid_parts().map(part => part.a1()) == ["B2:C2", "B4:C4", "B6:C6"]
}

test "lattices are counted and compared as their cells are" (seed: u64) {
  var rng = random.new(seed)
  (a, b) = (random_lattice(edit rng), random_lattice(edit rng))
  common = a.cells().filter(cell => b.cells().has(cell))
  expect a.count() == a.cells().size and a.area() == Area.around(a.cells())
  expect a.shared_count(b) == common.size and a.first_shared(b) == common.first()
  expect Set.of(a.solid_parts().flat_map(part => part.cells())) == Set.of(a.cells())
}
