# Worksheet Formula Map

Turns a listing of a workbook's cells into an SVG of a few connected blocks, flowing from inputs down
to final figures. It calculates nothing.

- A rectangle that was filled by copying one formula is one card, named after nearby headings.
  It may be double-spaced: three or more rows count as neighbors if each pair has one row between
  that's empty across the whole sheet. The same goes for columns.
- Arrows show how a block is read: row by row, as a total, as a running balance, by a lookup or a
  cell at a time. Rest the pointer on one to see its range.
- A typed number or an edited formula that interrupts a block is called out in orange, with the
  formula that a copy would have there. So is a `-`, or a number stored as text, between two copies.
  Where a row or a column of one formula runs through copies of another, a cell between its own copies
  belongs to it.
- Cells that really depend on themselves are called out in red.

## Running it

Build it with `stet build`, and then:

    tmp/main examples/bakery.txt --title "Bakery, 2026" -o tmp/map.svg
    tmp/main examples/bakery.txt --text

`--text` gives the same map as an outline. With no file it reads standard input, and with no `-o` it
prints. It exits with 1 for a mistake in the listing, whose line it names, with 2 for a bad option or
a file that can't be read, and with 3 if the output can't be written. When the listing comes from
standard input, `-o` replaces only an earlier map or an empty file.

## Tracing a figure or an input

    tmp/main examples/bakery.txt --to 'Return!B5' -o tmp/owed.svg
    tmp/main examples/bakery.txt --from FederalRate --text

`--to` keeps a place's cells and all that they read, directly or through others. `--from` keeps them
and all that read them. Together they keep only the cells that both would, which may be none. A place
is a cell, a range or a defined name, written as in a formula, with its sheet if the listing has
several. One that can't be read, or has nothing listed in it, is refused with exit code 2.

A trace follows actual cells, so a card may say `traced: 4 of 5 cells, in C2:C5`. The heading counts
the odd cells and circles that were left out, and the formulas that can't be traced, which may make the
trace incomplete. In the picture, the cards that hold the places have a yellow border.

## The listing

Each line has a cell's address, a space or a tab, and what's in the cell. Any order will do.

    # A comment
    [Sales]
    A1 Receipts
    B1 Tax
    A2 1,200.00
    B2 =A2*Rate
    A3 (300)
    B3 45.00
    A4 $950
    B4 =A4*Rates!$B$1

    Rates!A1 Sales tax
    Rates!B1 6%
    name Rate Rates!$B$1

`[Sales]` starts a sheet, and `name` defines a name for fixed cells. Both are optional. A cell holds a
formula, a number or a date, or else text. Put text in double quotes if it looks like one of the
others. Formulas use Excel's A1 notation, with any functions, `$`, ranges, whole rows and columns,
and other sheets.

## Totals across sheets

To have `=SUM(Jan:Dec!B2)` followed, give the order of the workbook's tabs in one line, anywhere in the
listing. The cards then come in that order too.

    sheets Jan Feb Mar 'Sch C' Year

Names are quoted and matched as in a formula, and may include sheets that have nothing listed. The line
is refused if it names no sheet, repeats one, leaves out one that the listing starts or has cells on,
or is a second such line.

A run such as `Jan:Mar!B2` or `'Jan:Sch C'!B2:B9` reads those cells on both ends, which may come in
either order, and on every sheet between. A sheet where it finds only empty cells gets an "empty" card.
It counts as one reference, and its arrows are labelled "total", other than one that closes a circle.
`--to` and `--from` follow it, but it can't be a place, or be given a defined name.

## Limits

- The listing has one cell on each line. Typed inputs are grouped: a column of them that's read
  together is one card, though it has no formula.
- There's no "may be circular". A circle that closes only through INDEX, OFFSET, INDIRECT or a
  lookup's results isn't reported. Both branches of an IF count, so a circle may be reported that
  today's values never take.
- The listing's own order of sheets isn't trusted, so `Jan:Dec!B2` is only traced if both its ends are
  on a `sheets` line. Otherwise the months' cells may look unread, or like final figures.
- Nothing is known of another workbook, so `[Prior.xlsx]Return!B2` gets a "can't be traced" card, and
  makes a trace say "May be incomplete". To have it followed, start its sheet with `[[Prior.xlsx]Return]`,
  or list a cell as `'[Prior.xlsx]Return'!B2 500`. That sheet's other cells then count as empty.
- A trace counts every reference in full, so all of a lookup's table feeds it, whichever row it finds.
- A reference to whole columns may leave out what it takes for headings, on the map and in a trace, with
  no warning. A figure, or text that has one next to it, is never left out, and nor is any row below it.
  If the columns have neither, nothing is left out. To keep every row, give the rows, as in `A1:B99`.
  - A lookup (VLOOKUP, HLOOKUP, XLOOKUP, LOOKUP, MATCH, XMATCH, INDEX or `@`) leaves out only the first
    filled row of that reference's columns. So a table with no headings can lose its first row, and so
    can HLOOKUP its keys. Under a title, the headings count as an input.
  - Any other, such as `COUNTIF(A:A,"CO")`, leaves out all the rows of text above the first figure or
    text next to one. So does a range that reaches a lookup through another function, such as IF.
- `--from` starts only from listed cells. So `--from B2:B4` doesn't keep a formula that reads just an
  empty B3, though it would move if B3 were filled.
- A trace's separate "empty" cards stay apart. If C2 and C4 read an empty B2 and B4, and the copy in C3
  isn't traced, there are two cards where the whole map has one.
- The variables of LET and LAMBDA show as undefined names, even if they're spelled like defined ones.
- SUMIF's ranges count as they're written, even where a spreadsheet would stretch one to match the other.
- If a cell lies between copies of one formula in its row and of another in its column, the line that
  runs through is the one whose formula is in fewer of the four corners that those copies mark out.
  Failing that, it's the one that also cuts through the copies on either side, as a row of subtotals does.
  Where that doesn't settle it, the callout's formula is a guess, so check it before you restore it:
  - With a tie, as where two such lines cross, the cell goes to its column.
  - A cell at the very end of such a line isn't between its copies, so it goes to the copies around it.
  - So do the cells of a line that's at most half as long as the other formula's part of that same row or
    column. They're all taken for edits.
  - A cell that has the other formula joins those copies, and isn't called out.
- An edited formula passes for a subtotal, and isn't called out, if it reads two or more cells of its own
  line and a copy there wouldn't read them all.
- Typed cells that are clustered in a grid's corner, or in a very small grid, may be missed. So may a
  zero in a corner.

## What's proved and what's tested

The proofs start once the listing has been read, and stop at the finished map of blocks and arrows,
before it's put into words or drawn. They don't say that the program finishes, or never crashes.

Proved, about blocks:
- Two references' rows, or columns, count as the same exactly when copying one gives the other.
- A formula block merges just those cells of its rectangle that were read as the same formula. Every
  other cell in the rectangle is recorded as odd, unless it's empty. An empty cell is never odd.
  How far the rectangle reaches is only tested, so a typed number may be left outside it, and missed.
- A row or a column that's taken for a spacer is empty across the whole sheet.
- Every formula is merged into exactly one block, and never into an input.

Proved, about arrows:
- Every reference has an arrow or a loop, whose range holds all that its copies refer to.
- A block has an arrow from each block whose cells it reads, counting numbers typed over copies.
  Putting the inputs that it reads into blocks is only tested, so an input may be missing.
- No arrow from a block of cells is made up: some copy really refers to one of those cells.
- Whatever was read as "can't be traced" has an arrow from a card that stands for it.
- An arrow is labelled circular only if a cell at its head reads a cell at its tail that depends on
  it in turn. This rests on the check below, and on which references count as dependences, which is
  only tested.

Proved, about traces:
- Each block keeps just those of its cells, odd or not, that are traced. A circle is kept just when all
  its cells are. Finding which cells are traced is only tested.
- Two blocks of cells have an arrow exactly when a traced copy in one refers to a traced cell of the
  other. This leaves aside arrows labelled "unknown cells", which are only tested.
- An arrow is labelled circular only if a traced cell at its head reads a traced cell at its tail that
  depends on it in turn.

In these rules, a run refers to its cells on every sheet from one end to the other, and on no other.
Reading the `sheets` line, and finding a run's ends on it, are only tested. So is which cells an "empty"
card stands for, and on which sheet.

Proved, about saving: no file is written until it has passed a check that it isn't the listing. The
check itself is only tested. When the listing comes from standard input, the check looks at just the
first line of the file to be replaced. That no listing begins as a map does is tested too.

Checked on every run, by proved code that stops the program if it fails: the cells of a circular
reference all depend on each other, and the way around that's shown is a chain of actual cells.

Only tested:
- Against a plain model, on random workbooks that are spelled in many ways: reading cells and
  formulas, that two formulas match exactly when they're copies, which references count as depending
  on their cells (a lookup's keys among them), that no circle through those is missed, that each
  typed cell that's read is in a block, that an "empty" card is empty, and that each range that's
  shown is on the sheet. For a whole column such as `B:B`, text above the column's first figure isn't
  checked, and may be left off the map. For a lookup, that goes for just the first filled row.
- Against the same model, half of whose workbooks have a `sheets` line: which sheets a run reads, that
  its arrows are totals unless they're circular, and that it gives the same blocks, odd cells, arrows
  and circles as a reference to each sheet.
- Against the same model, from random places: that a trace has every cell that feeds the figure or is
  fed by the input and no other, which cards are shown, the "empty" cards, the heading's counts, and
  that each odd cell and circle is called out or counted as left out. Also that cards and arrows are
  named, labelled and ordered as on the whole map, and that the picture has the outline's heading.
- On random grids and formats: that numbers typed between the copies on one line are found, and that
  a dash or a quoted number counts as one there and nowhere else. Also that a line which runs through
  a grid stays whole, and that a cell changed inside it is called out with that line's formula.
  And that a formula among copies is excused as a subtotal just when it reads more of its line than a
  copy there would.
- On randomly nested LETs and LAMBDAs: which words are variables, and which are defined names.
- On random sheets: which empty lines a block reaches across, that spacing out a whole sheet changes
  nothing in its map but addresses, that editing a balance doesn't hide its final figure, and how far a
  heading reaches.
- On random maps: that everything is drawn, that each arrow joins its own cards, that no card or
  arrow crosses a card, and that each number typed in a block is called out.
- With awkward and random text in sheet names, defined names, cells, formulas and the title: that the
  SVG is well formed, gains no markup, and cuts each line off at the edge of its card.
- By examples: how far a rectangle reaches (and so which cells are odd), the kind of each arrow, the
  names, the outline, saving, reading a place and marking its cards, refusing a `sheets` line, whether
  another workbook's sheet is listed, and spelling a run. The first three are rules of thumb, which
  NOTES.md gives.

Four full columns (4 million cells) took about 10 s and 1.1 GB, or 6 s and 600 MB with every other
row empty, and 20,000 unrelated formulas 2 s. A circle through 600,000 cells took 3 s and 350 MB. Time
and size grow much faster when thousands of cards read each other: 4,000 different formulas with
references far apart took 18 s. A running total down rows that are two empty rows apart is such a
case, since each of its cells has a card.

Tracing 100,000 rows of `=SUM(B$2:B2)` took about a second, either way. Tracing all of four full
columns took nearly twice as long as their whole map, and up to 1.5 GB. A trace through every other
one of 100,000 copies, each reading an empty cell, has 50,000 "empty" cards, and took 5 s and 1.5 GB
to draw.

A run costs about as much as a reference to each of its sheets. Totals over twelve months of 100,000
rows took 3 s and 300 MB, or 5 s and 450 MB to trace. One over 10,000 sheets took under a second.
