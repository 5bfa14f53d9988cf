// Finds the cells that break a copied formula's pattern: numbers typed over a copy, and formulas
// that were edited. Most of the work is in passing over cells that differ for a good reason, such
// as inputs, opening balances and subtotals.
import ./grid { Address, Area, Direction }
import ./workbook { Content, Workbook }

// More different formulas than this in one gap are a calculation of their own.
const max_formulas_in_gap = 2

// Neighboring cells in a line that are all numbers, or all copies of one formula.
data Run { area: Area, content: Content }

// How one formula is used in a stretch. It carries forward if a copy reads one next to it.
data Usage { copies: Int = 0, carries_forward: Bool = false }

// Part of a line that has no text and no empty cell in it.
data Stretch { direction: Direction, runs: List<Run>, usages: Map<Int, Usage> }

// Returns each odd cell, with the number of the pattern that it interrupts.
pub fn find(book: Workbook) -> Map<Address, Int> {
  stretches = Direction.all.flat_map(direction => stretches_of(book, direction))
  var odd = Map<Address, Int>()
  for stretch in stretches {
    for index, run in stretch.runs {
      pattern = host_pattern(book, run, odd) else continue
      for cell in stretch.gap_after(book, index, pattern) { _ = odd.get_or_insert(cell, pattern) }
    }
  }

  odd
}

// The run's pattern, if it's one that a cell could interrupt.
fn host_pattern(book: Workbook, run: Run, odd: Map<Address, Int>) -> Int? {
  first = run.area.first()
  if book.is_typed_number(first) or odd.has(first) { none } else { book.pattern_at(first) }
}

fn stretches_of(book: Workbook, direction: Direction) -> List<Stretch> {
  var stretches = List<Stretch>(), runs = List<Run>()
  for cell in book.addresses(direction) {
    content = book.content(cell) else panic("a listed cell has content")
    if content is :text { continue }

    if edit runs.last() is some(run) and run.content == content {
      run.area = run.area.hull(cell.area())
    } else {
      runs.push(Run { area: cell.area(), content })
    }

    if not book.is_figure(cell.step(direction, 1)) {
      if runs.size > 1 {
        stretches.push(Stretch { direction, runs, usages: usages_in(book, runs) })
      }

      runs.clear()
    }
  }

  stretches
}

fn usages_in(book: Workbook, runs: [Run]) -> Map<Int, Usage> {
  var usages = Map<Int, Usage>()
  for run in runs {
    :formula(pattern) = run.content else continue
    edit usage = usages.get_or_insert(pattern, Usage {})
    usage.copies += run.area.count()
    if run.cells_read(book, run.area) > 0 { usage.carries_forward = true }
  }

  usages
}

fn Stretch.usage(self, pattern: Int) -> Usage {
  @usages.get(pattern) else panic("every formula in a stretch is counted")
}

// How many of the area's cells the run reads, counting a cell once for each reference to it.
fn Run.cells_read(self, book: Workbook, area: Area) -> Int {
  :formula(pattern) = @content else return 0
  book.patterns[pattern].operands()
    .sum(operand => operand.reference.sweep(@area).shared_count(area))
}

// The cells between this run and the next copy of its formula, if they interrupt it.
fn Stretch.gap_after(self, book: Workbook, index: Int, pattern: Int) -> List<Address> {
  next = @next_copies(book, index) else return []
  (before, after) = (@runs[index], @runs[next])
  gap = @runs[index + 1].area.hull(@runs[next - 1].area)
  usage = @usage(pattern)

  is_read = before.cells_read(book, gap) + after.cells_read(book, gap) > 0
  is_input = is_read and not usage.carries_forward

  // Just two matching formulas are often a coincidence.
  is_chance =
    usage.copies == 2 and (gap.count() > 1 or @repeats_sideways(book, gap.first(), pattern))
  if is_input or is_chance { return [] }

  is_odd = @runs[index + 1..next].all(
    run => @may_interrupt(book, run, before) and @may_interrupt(book, run, after)
  )
  if is_odd { gap.cells() } else { [] }
}

fn Stretch.next_copies(self, book: Workbook, index: Int) -> Int? {
  var formulas = 0
  for next in index + 1..@runs.size {
    run = @runs[next]
    if run.content == @runs[index].content { return next }
    if not book.is_typed_number(run.area.first()) { formulas += run.area.count() }
    if formulas > max_formulas_in_gap { return none }
  }

  none
}

// Whether the next line has the same gap, as where a column of inputs lies between two of formulas.
fn Stretch.repeats_sideways(self, book: Workbook, gap: Address, pattern: Int) -> Bool {
  gap.neighbors(@direction.sideways()).any(beside => {
    book.is_typed_number(beside) and book.pattern_at(beside.step(@direction, 1)) == pattern
  })
}

// A typed number always may. A formula may if it's rare, isn't copied sideways and isn't a
// subtotal.
fn Stretch.may_interrupt(self, book: Workbook, run: Run, host: Run) -> Bool {
  first = run.area.first()
  if book.is_typed_number(first) { return true }

  (:formula(own), :formula(usual)) = (run.content, host.content) else return false
  2 * @usage(own).copies <= @usage(usual).copies
    and not first.neighbors(@direction.sideways()).any(beside => book.pattern_at(beside) == own)
    and run.cells_read(book, host.area) < 2
}
