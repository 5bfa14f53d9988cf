// Checks the rules in NOTES.md a cell at a time, on random workbooks.
import random
import ./grid { Address, Direction }
import ./helpers { area, block_of, outlined, sheet_names }
import ./model { Call, Ends, Model, Part, Range, Term }
import ./samples { map_of_model, random_map }

test "every cell and reference is read as it was meant, however it's spelled" (seed: u64) {
  (sample, map) = random_map(seed)
  book = map.book
  expect book.cells.size == sample.entries.size
    and sheet_names(book).count(name => not name.has(']')) == sample.sheet_count()
  for cell, entry in sample.entries {
    match entry {
      :number => expect book.content(cell) == :number
      :heading => expect book.content(cell) == :text
      :formula(terms) => {
        pattern = book.patterns[book.pattern_at(cell) else panic("a formula wasn't read as one")]
        expect pattern.untraced().size == terms.count(term => term.is_untraced())
        expect pattern.operands().map(found => (found.reference.at(cell), found.needed(cell)))
          == sample.references(cell).map(((call, range)) => (range.area(), call.needed(range)))
      }
    }
  }
}

test "two formulas match exactly when one is a copy of the other" (seed: u64) {
  (sample, map) = random_map(seed)
  formulas = sample.formulas()
  for a in formulas {
    for b in formulas.filter(other => other.sheet == a.sheet) {
      expect (map.book.pattern_at(a) == map.book.pattern_at(b)) == sample.is_copy(a, b)
    }
  }
}

test "only copies merge, and every formula is in exactly one block" (seed: u64) {
  (sample, map) = random_map(seed)
  for cell in sample.formulas() { expect map.blocks.count(block => block.cells.has(cell)) == 1 }
  for block in map.blocks {
    if block.kind is not :formula(_) {
      expect not block.cells.any(cell => sample.formulas().has(cell))
      continue
    }

    for cell in block.area.cells() {
      expect block.cells.has(cell) == sample.is_copy(block.cells[0], cell)
      expect block.odd_cells.has(cell) == (sample.entries.has(cell) and not block.cells.has(cell))
      expect sample.entries.has(cell) or sample.is_on_empty_line(cell)
    }
  }
}

// The rows, or the columns, that hold a block's cells and its odd cells.
fn lines_of(block: Block, direction: Direction) -> List<Int> {
  Set.of((block.cells + block.odd_cells).map(cell => cell.line(direction))).keys().sorted()
}

test "a block of copies is double-spaced throughout or not at all" (seed: u64) {
  direction = each(Direction.all)
  for block in random_map(seed).1.blocks.filter(block => block.kind is :formula(_)) {
    lines = lines_of(block, direction)
    expect any step in 1..=2 {
      every i in 1..lines.size { lines[i] - lines[i - 1] == step }
    }
  }
}

test "every reference has its arrows, and no arrow is made up" (seed: u64) {
  (sample, map) = random_map(seed)
  var expected = Set<(Int, Int)>()
  for cell in sample.formulas() {
    reader = block_of(map, cell) else panic("a formula has no block")
    expect map.arrows.any(arrow => arrow.reader == reader and arrow.use is :unknown)
      == sample.terms(cell).any(term => term.is_untraced())

    for (call, range) in sample.references(cell) {
      area = range.area()
      expect map.arrows.any(arrow => {
        arrow.reader == reader
          and arrow.ranges.any(shown => shown.has(area.first()) and shown.has(area.last()))
      })

      for target in sample.cells_in(area) {
        if sample.may_leave_out(call, range, target) and block_of(map, target) is none { continue }
        expected.add((block_of(map, target) else panic("a cell that's read has no block"), reader))
      }
    }
  }

  between_cells = map.arrows.filter(arrow => map.blocks[arrow.source].kind is :formula(_) | :input)
  expect Set.of(between_cells.map(arrow => (arrow.source, arrow.reader))) == expected
}

test "an empty card is empty, and each range that's shown is on the sheet" (seed: u64) {
  (sample, map) = random_map(seed)
  for arrow in map.arrows {
    source = map.blocks[arrow.source]
    areas = map.blocks[arrow.reader].cells.flat_map(
      cell => sample.references(cell).map(((_, range)) => range.area())
    )
    for shown in arrow.ranges + if source.kind is :empty { [source.area] } else { [] } {
      expect 1 <= shown.rows.first and shown.rows.last <= model.sheet_rows
      expect 1 <= shown.columns.first and shown.columns.last <= model.sheet_columns

      // Each edge is one that some copy's reference really has.
      expect areas.any(area => area.sheet == shown.sheet and area.rows.first == shown.rows.first)
      expect areas.any(area => area.rows.last == shown.rows.last)
      expect areas.any(area => area.columns.first == shown.columns.first)
      expect areas.any(area => area.columns.last == shown.columns.last)
    }

    if source.kind is :empty {
      expect sample.cells_in(source.area).is_empty()
      expect areas.any(area => source.area.has(area.first()) and source.area.has(area.last()))
    }
  }

  for index, block in map.blocks {
    expect block.kind is :formula(_) or map.arrows.any(arrow => arrow.source == index)
  }
}

test "cells and arrows are circular exactly when cells depend on themselves" (seed: u64) {
  (sample, map) = random_map(seed)
  precedents = Map.of(sample.formulas(), cell => (cell, sample.precedents(cell)))
  var cells = Set<Address>(), steps = Set<(Int?, Int?)>()
  for cell in sample.formulas() {
    for target in sample.dependencies(cell) {
      if precedents.get(target) is some(further) and further.has(cell) {
        cells.add(cell)
        steps.add((block_of(map, target), block_of(map, cell)))
      }
    }
  }

  expect Set.of(map.circles.flat_map(circle => copy circle.members)) == cells
  circular = map.arrows.filter(arrow => arrow.use is :circular)
  expect Set.of(circular.map(arrow => (some(arrow.source), some(arrow.reader)))) == steps
}

test "the random workbooks often have odd cells, circles and running balances" {
  maps = List.filled_by(300, seed => random_map(u64(seed)).1)
  expect maps.count(map => map.blocks.any(block => not block.odd_cells.is_empty())) >= 30
  expect 30 <= maps.count(map => map.circles.is_empty()) <= 270
  expect maps.count(map => map.arrows.any(arrow => arrow.use is :running)) >= 30
}

test "the random workbooks often have a run that reads cells between its ends" {
  expect List.filled_by(300, seed => Model.random(u64(seed))).count(sample => {
    sample.formulas().any(cell => sample.terms(cell).any(term => {
      term.references() is [_, (_, between), _, ..]
        and not sample.cells_in(between.area()).is_empty()
    }))
  }) >= 20
}

test "the random workbooks often have double-spaced copies" {
  expect List.filled_by(300, seed => random_map(u64(seed)).1).count(map => map.blocks.any(block => {
    block.kind is :formula(_) and block.cells.size + block.odd_cells.size < block.area.count()
  })) >= 30
}

test "a lookup is circular exactly when a cell that it searches reads it" (seed: u64) {
  var rng = random.new(seed)
  parts = List.filled_by(4, _ => Part { position: 1 + rng.below(4), is_fixed: rng.below(2) == 0 })
  [rows, columns] = [parts[..2], parts[2..]].map(pair => {
    ends = pair.sorted_by(part => part.position)
    Ends { low: ends[0], high: ends[1] }
  }) else panic("a range has rows and columns")

  range = Range { sheet: 0, rows, columns }
  call = each(Call.keys, Call.tall_table, Call.wide_table, Call.lookup_table, Call.results)
  home = Address { sheet: 0, row: 5, column: 5 }
  own = Ends {
    low: Part { position: 5, is_fixed: false },
    high: Part { position: 5, is_fixed: false },
  }

  for target in range.area().cells() {
    var sample = Model { entries: Map() }
    sample.entries[home] = :formula([:range(call, range)])
    sample.entries[target] = :formula([:range(:bare, Range { sheet: 0, rows: own, columns: own })])
    map = map_of_model(sample, seed)
    is_circular = sample.precedents(home).has(home)
    expect map.circles.size == Int(is_circular)
    expect map.arrows.count(arrow => arrow.use is :circular) == 2 * Int(is_circular)
  }
}

test "a lookup over whole columns has an arrow from all but their first filled row" (seed: u64) {
  var rng = random.new(seed), sample = Model { entries: Map() }
  for at in area("A1:D6").cells().filter(_ => rng.below(3) > 0) {
    sample.entries[Address { ..at, sheet: 1 }] = if rng.below(8) == 0 { :number } else { :heading }
  }

  ends = List.filled_by(2, _ => 1 + rng.below(4)).sorted()
  columns = Ends {
    low: Part { position: ends[0], is_fixed: false },
    high: Part { position: ends[1], is_fixed: false },
  }

  // A total may read the same columns.
  call = each(Call.all.filter(kind => kind.is_lookup()))
  range = Range { sheet: 1, rows: none, columns }
  home = Address { sheet: 0, row: 2, column: 2 }
  terms: List<Term> = [:range(:sum, range), :range(call, range)]
  sample.entries[home] = :formula(terms[rng.below(2)..])
  map = map_of_model(sample, seed)
  for cell in sample.cells_in(range.area())
      .filter(at => not sample.may_leave_out(call, range, at)) {
    expect map.arrows.any(arrow => arrow.source == block_of(map, cell) and arrow.use is :lookup)
  }
}

test "each arrow for a run is a total, unless it closes a circle" (seed: u64) {
  (sample, map) = random_map(seed)
  for cell in sample.formulas() {
    for term in sample.terms(cell).filter(term => term is :run(_, _, _)) {
      for (_, range) in term.references() {
        expect map.arrows.any(arrow => {
          arrow.reader == block_of(map, cell)
            and arrow.use is :total | :circular
            and arrow.ranges.any(shown => shown.has(range.area().first()))
        })
      }
    }
  }
}

// The decoys keep it from matching a formula that had no run.
fn written_out(term: Term) -> List<Term> {
  if term is not :run(_, _, _) { return [term] }
  ranges = term.references().map(((call, range)) => Term.range(call, range))
  [Term.decoy] + ranges + [Term.decoy]
}

// All but the numbers of the patterns, and the arrows' labels.
fn shape_of(map: FormulaMap) -> (List<Block>, List<(Int, Int)>, List<Circle>) {
  (
    map.blocks.map(block => Block {
      ..block,
      kind: if block.kind is :formula(_) { :formula(0) } else { block.kind },
    }),
    Set.of(map.arrows.map(arrow => (arrow.source, arrow.reader))).keys(),
    map.circles,
  )
}

test "a run has the blocks, odd cells, arrows and circles of a reference to each sheet" (
  seed: u64,
) {
  (sample, map) = random_map(seed)
  var plain = copy sample
  for cell in sample.formulas() {
    plain.entries[cell] = :formula(sample.terms(cell).flat_map(written_out))
  }

  expect shape_of(map) == shape_of(map_of_model(plain, seed))
}

test "an empty card is divided only where an overwritten copy would read a filled cell" {
  sheet = """
    B1 =A1+D1
    B2 =A2+D2
    A3 7
    B3 5
    B4 =A4+D4
    B5 =A5+D5
    """
  expect outlined([sheet]) == """
    8 references in 4 formulas: 4 blocks, 1 odd cell, 0 circular references

    B1:B5: final figure, 4 copies
      =A1+D1
      row by row: A1:A2
      row by row: A4:A5
      row by row: D1:D5
      ! B3 is typed: 5, instead of =A3+D3

    A1:A2: not in the listing, empty

    A4:A5: not in the listing, empty

    D1:D5: not in the listing, empty

    """
}
