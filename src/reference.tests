import scan
import ./helpers { area, cell }
import ./notation
import ./sheets { Sheets }

fn plain(position: Int) -> Written { Written { position, is_fixed: false } }

fn pinned(position: Int) -> Written { Written { position, is_fixed: true } }

expect Extent.of(plain(3), pinned(5), 3) == Extent.of(pinned(5), plain(7), 7)
expect Extent.of(plain(3), plain(3), 3) != Extent.of(pinned(3), pinned(3), 3)

test "a running total's range stretches as it's copied" {
  so_far = Reference {
    sheet: 0,
    rows: Extent.of(pinned(2), plain(2), 2),
    columns: Extent.of(plain(2), plain(2), 3),
  }

  expect so_far.rows.stretches() and not so_far.columns.stretches()
  expect so_far.a1(cell("C9")) == "B$2:B9"
  expect so_far.a1(cell("A9")) == "#REF!"
  expect so_far.sweep(Lattice.of(area("C2:D9"))) == Lattice.of(area("B2:C9"))
}

test "a range is written from its top left, and reads back as itself" {
  ends = [plain(2), plain(9), pinned(1), pinned(5)]
  rows = Extent.of(ends[each(0..4)], ends[each(0..4)], 4)
  columns = Extent.of(ends[each(0..4)], ends[each(0..4)], 4)
  range = Reference { sheet: 0, rows, columns }
  home = cell(each("D4", "G7", "J10"))
  text = range.a1(home)
  expect cell(text.replace("$", "").cut(':').0) == range.at(home).first()

  var input = scan.new(text), known = Sheets()
  expect notation.read_reference(edit input, edit known, home) == range
}

test "a sweep is exactly the cells that some copy refers to" {
  ends = [plain(1), plain(4), plain(9), pinned(1), pinned(5), pinned(9)]
  rows = Extent.of(ends[each(0..6)], ends[each(0..6)], 4)
  columns = Extent.of(ends[each(0..6)], ends[each(0..6)], 4)
  range = Reference { sheet: 0, rows, columns }
  copies = each(Lattice.of(area("D4:F7")), Lattice {
    sheet: 0,
    rows: Series { span: Span { first: 4, last: 8 }, is_spaced: true },
    columns: Series { span: Span { first: 4, last: 6 }, is_spaced: true },
  })

  expect Set.of(range.sweep(copies).cells())
    == Set.of(copies.cells().flat_map(home => range.at(home).cells()))
}
