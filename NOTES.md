# Notes

A limit in quotes is one of the headings under Limits in README.md.

## Rules that must always hold
1. Two cells are shown as copies only if copying one's formula onto the other gives the other's
   formula, allowing for relative and fixed references.
2. Every formula is in exactly one block.
3. Every reference is an arrow or a loop on its block, and no arrow is made up. A trace has just those
   by which a traced cell reads a traced cell, and with `--to` alone, those from "empty" and "can't be
   traced" cards.
4. Nothing, not even my running balance, is called circular unless actual cells depend on themselves,
   and in a trace those have to be traced cells. Cells that are known to depend on themselves are always
   called circular. That includes a circle through the cells that a lookup searches: VLOOKUP's first
   column, HLOOKUP's first row, and the keys of MATCH, XLOOKUP and LOOKUP. A two-argument LOOKUP's keys
   are its table's first row if the table is wider than it's tall, or else its first column. For the
   exceptions, see "A circle is missed, or isn't real".
5. A number or a dash typed inside a block's rectangle is called out, and never counted as a copy.
   An empty spacer is never called out. For the numbers that are left outside the rectangle, see "An odd
   cell isn't called out, or gets the wrong formula".
6. The picture can be read: no card hides another, no arrow runs through a card, and nothing in my
   workbook's text can break it.
7. My listing is never overwritten.
8. A trace has every cell on the map that's known to feed my figure, or be fed by my input, and no
   other. For spilled cells and whole columns, see "A map or a trace has too few cells, or too many".
9. In a trace, every odd cell and every circle is either called out or counted as left out. Apart from
   the limits, that's the only exception to rules 4 and 5.
10. A run of sheets reads every sheet from one end to the other on my `sheets` line, and no other sheet.
    Without that line, no order of sheets is guessed, so no run is traced. For a run whose ends are
    quoted separately, see "A reference can't be traced".

## Other rules
Reading
- Spacing and case don't matter in a formula, outside its strings. `A1+B1` doesn't match `B1+A1`,
  nor `0.5` match `0.50`.
- An array formula may be in its braces, which don't matter. Nor do spaces around a sheet's name.
- Lines end in LF or CR LF, or else all in CR. For a mix, see "A listing is refused or misread".
- A word before a bracket is a function, even if it's also a defined name, or a cell such as LOG10.
- A number may have a sign or brackets, any currency's symbol or `%`, and commas, spaces or
  apostrophes between its thousands. A date is all digits. `USD 5` and `15-Apr-26` are text.
- A cell that's listed twice is refused. So is a formula with an unclosed bracket or quote, a final
  operator, a stray character or an intersection (`B:B 1:1`). Its grammar isn't otherwise checked. For
  sound formulas that are refused, see "A listing is refused or misread".
- A defined name counts as its cells, so `Rate` matches `$B$1`, and `First:Last` is the range between.
- A variable of LET or LAMBDA hides a defined name that's spelled like it in any case, but only inside that
  function's brackets, and not before or in its own value.
- An undefined name, `#REF!`, INDIRECT, OFFSET, a table's column, a run with an end that isn't on the
  `sheets` line and a range with a calculated end (`A1:INDEX(A:A,9)`) each get an arrow from a "can't be
  traced" card. The card for such a `Jan:Dec!B2` is named after the sheets, and the address moves with
  each copy like any other. For a run whose ends are quoted separately, see "A reference can't be traced".
- A sheet with `[…]` in its name is another workbook's. If it isn't listed, a reference to it is treated
  like such a run, even through a defined name. Its card has the prefix as it's first written, in
  capitals, and it doesn't give the other cards' places a sheet.

Saving
- `-o` is refused if it names the listing's file. A listing that's named but is a pipe counts as standard
  input. An earlier map is an SVG, or a file whose first line is a summary to the letter. The file is
  judged once the listing is read.

The `sheets` line and runs
- The line is refused if it has a name that would need quotes in a formula, such as `K-1`, without them.
- Cells that come before any sheet is started are on Sheet1, so the line has to name that. It needn't
  name a sheet that only a formula or a name mentions.
- A sheet is spelled as it is where the listing first starts it or has a cell on it, or else as the line
  has it. If the line names several sheets, each card's place has its sheet, even if only one has cells.
- A run's ends may be quoted separately, as in `'Elm St':'Oak St'!B2`.
- `Mar:Jan!B2` matches `Jan:Mar!B2`, and a callout has the ends in the line's order. `Jan:Jan!B2` is a
  run too, and doesn't match `Jan!B2`.
- A run is a dependence just where a reference to one sheet would be, so `SHEETS(Jan:Dec!A1)` makes no
  circle.

Spacing
- The rows, or the columns, on either side of a spacer are neighbors in all the rules below.
- A block of copies is double-spaced throughout or not at all, in its rows and in its columns. Copies
  on adjacent rows don't join any across a spacer row, and their titles and labels aren't sought
  across one. Rows and columns are judged separately, so B2:D2, B4:D4 and B6:D6 are one block.
- A block's place runs from its first cell to its last, and its count leaves out the empty cells.

Odd cells
- Typed numbers between copies in a row or a column are odd, with these two exceptions. For those that are
  missed anyway, here or past a block's end, see "An odd cell isn't called out, or gets the wrong formula".
  - Cells that the copies around them read are inputs, unless the copies read each other.
  - If a line has only two copies, they bridge a gap of one cell, and not one that the next line shares.
  - Neither exception holds if the next line has copies all along the gap and past both its ends.
- `=1200+300` counts as a typed number. A lone `-`, or a quoted number or date, counts as one only between
  copies that have no subtotal between them, and then it names nothing. `$ -` never does, as that limit says.
- Up to two other formulas in a gap are odd, unless they're subtotals, are copied sideways, or are more
  than half as many as the copies. An odd formula also has a card of its own.
- Past a block's end, a formula that takes a range of its line and nothing else is a total, even if a copy
  there would read it all. So among copies of `=($D$1-SUM(B$2:B2))*0.2`, `=SUM(B3:B6)` in B7 is called out
  if it's between them, and excused if it's past their end.
- The copies of a line that runs through another formula's aren't odd. If the other formula would have
  called out any of them, a cell between them is odd despite the exceptions above.
- Past a block's end, a cell is odd only if a copy there would read the same sorts of cell as the last
  one does. Opening balances, year headings and zeros beside a grid aren't, and nor are cells that
  are more than half as many as the copies.
- Other text, or an empty cell that isn't on a spacer, divides a block in two, and isn't called out.

Blocks and arrows
- Typed cells are grouped by the ranges that read them. Those that nothing reads aren't shown, except
  that one which an overwritten copy would have read stays with the rest of its input.
- A reference whose copies read nothing but empty cells gets an arrow from an "empty" card, or from
  several if one card would take in a cell that isn't empty.
- `B:B` has no arrow from the column's heading. For a heading with nothing under it, see "A map or a trace
  has too few cells, or too many".
- References with the same use between the same two blocks share an arrow.
- A range isn't a dependence where a formula only asks where it is (ROW, ROWS, CELL and the like), or
  takes its own row of it (`@B:B`).
- A running balance is a range that stretches as it's copied, or a reference to another row (or
  column) of its own block, or of a block that's calculated from it.
- Any other range is a total, unless a lookup function, MATCH, INDEX or `@` takes it.
- A final figure is a formula block that no other block reads. Its own edited cell doesn't count as
  reading it, unless some other block reads that cell. Edited cells that only read each other don't.

The picture
- A column is named by the nearest text or year above it, and a row or a cell by the text to its left.
  A heading doesn't reach across three empty rows or columns, even to an empty cell. A block with none
  shows its address.
- A whole number from 1900 to 2100 is a year heading if the cell above it is empty, or if it has
  text above it and another such number beside it. A spacer above it counts as an empty cell if the
  figures below it are single-spaced.
- An input sits just above the first step that needs it, so not all inputs are in the top row.
- Text that's too long is shortened, and a control character or a direction mark is shown as �.
- A card shows three callouts, and the list at the foot shows them all.
- Cells that all depend on each other count as one circular reference, and one way around is shown.

Traces
- A sheet that only a formula, a name or the `sheets` line mentions doesn't make a place need its sheet.
- A place may hold only cells that have no card, such as headings. It isn't refused, and they aren't
  shown.
- A number typed over a copy reads nothing.
- A card is shown if it has a traced cell, with the name, place, stage, count and order that it has on
  the whole map. Its cells include the numbers typed over its copies, but not an odd cell that has its
  own card.
- A card's formula, or its first and last values, come from its traced cells. With no traced copy it has
  no formula. If only some cells are traced, it says how many, and the smallest rectangle around them.
- An arrow keeps its kind, its order and its range. If it's circular only through cells that are left
  out, it has its ordinary kind.
- With `--to` alone, whatever a traced formula can't trace keeps its card. A reference that finds only
  empty cells from a card's traced copies gets an "empty" card for just those cells, or several if they
  aren't a rectangle. As on the whole map, odd cells and spacers between the copies don't divide the
  card, so long as it's empty.
- Only traced cells are called out. An edited cell's callout moves to its own card if the block that it
  interrupts isn't shown.
- The summary counts the traced formulas, all their references, and the cards, odd cells and circles
  that are shown. "May be incomplete" counts the formulas with a reference that can't be traced, among
  those that `--to` alone would keep, or in the whole workbook if there's no `--to`.
