// Checks the rules in NOTES.md a cell at a time, on random workbooks.
import ./grid { Address }
import ./listing
import ./model { Model }

fn map_of(sample: Model) -> FormulaMap { FormulaMap.of(listing.parse(sample.listing())) }

// The block that a cell is merged into, or else the one that it interrupts.
fn FormulaMap.home(self, cell: Address) -> Int? {
  @blocks.find_where(block => block.cells.has(cell))
    else @blocks.find_where(block => block.odd_cells.has(cell))
}

test "only copies merge, and every formula is in exactly one block" (seed: u64) {
  sample = Model.random(seed)
  map = map_of(sample)
  for cell in sample.formulas() { expect map.blocks.count(block => block.cells.has(cell)) == 1 }
  for block in map.blocks {
    if block.kind is not :formula(_) {
      expect not block.cells.any(cell => sample.formulas().has(cell))
      continue
    }

    for cell in block.area.cells() {
      expect block.cells.has(cell) == sample.is_copy(block.cells[0], cell)
      expect block.cells.has(cell) != block.odd_cells.has(cell)
    }
  }
}

test "every reference has its arrows, and no arrow is made up" (seed: u64) {
  sample = Model.random(seed)
  map = map_of(sample)
  var expected = Set<(Int, Int)>()
  for cell in sample.formulas() {
    reader = map.home(cell) else panic("a formula has no block")
    for targets in sample.references(cell) {
      expect map.arrows.any(arrow => {
        arrow.reader == reader
          and arrow.ranges.any(range => targets.all(target => range.has(target)))
      })

      for target in targets.filter(target => sample.entries.has(target)) {
        expected.add((map.home(target) else panic("a cell that's read has no block"), reader))
      }
    }
  }

  between_cells = map.arrows.filter(arrow => map.blocks[arrow.source].kind is not :empty)
  expect Set.of(between_cells.map(arrow => (arrow.source, arrow.reader))) == expected
}

test "cells and arrows are circular exactly when cells depend on themselves" (seed: u64) {
  sample = Model.random(seed)
  map = map_of(sample)
  precedents = Map.of(sample.formulas(), cell => (cell, sample.precedents(cell)))
  var cells = Set<Address>(), steps = Set<(Int?, Int?)>()
  for cell in sample.formulas() {
    for target in sample.references(cell).join([]) {
      if precedents.get(target) is some(further) and further.has(cell) {
        cells.add(cell)
        steps.add((map.home(target), map.home(cell)))
      }
    }
  }

  expect Set.of(map.circles.flat_map(circle => copy circle.members)) == cells
  circular = map.arrows.filter(arrow => arrow.use is :circular)
  expect Set.of(circular.map(arrow => (some(arrow.source), some(arrow.reader)))) == steps
}

test "the random workbooks often have odd cells, circles and running balances" {
  maps = List.filled_by(300, seed => map_of(Model.random(u64(seed))))
  expect maps.count(map => map.blocks.any(block => not block.odd_cells.is_empty())) >= 30
  expect 30 <= maps.count(map => map.circles.is_empty()) <= 270
  expect maps.count(map => map.arrows.any(arrow => arrow.use is :running)) >= 30
}
