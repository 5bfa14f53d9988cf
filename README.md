# Worksheet Formula Map

This command helps you to understand a spreadsheet that somebody else built. You give it a text listing
of the workbook's cells, and it reduces them to a few connected blocks, which flow from the inputs down
to the final figures. It also points out the cell where somebody typed over a formula. It doesn't
calculate anything.

## A first map

Build the command with `stet build`, and then give it this small listing:

```sh
tmp/main --text <<'END'
A1 Sales
B1 Tax
A2 200
B2 =A2*0.06
A3 300
B3 25
A4 400
B4 =A4*0.06
A5 500
B5 =A5*0.06
B6 =SUM(B2:B5)
END
```

It prints an outline of the map, and the line with `!` shows that B3 was typed over:

```text
4 references in 4 formulas: 3 blocks, 1 odd cell, 0 circular references

Sales (A2:A5): input, 4 typed values
  200 … 500

Tax (B2:B5): calculation, 3 copies
  =A2*0.06
  row by row: Sales (A2:A5)
  ! B3 is typed: 25, instead of =A3*0.06

Tax (B6): final figure, 1 formula
  =SUM(B2:B5)
  total: Tax (B2:B5)
```

## Drawing the picture

Without `--text`, the command draws the same map as an SVG, which you can open in a browser:

    tmp/main examples/bakery.txt --title "Bakery, 2026" -o tmp/map.svg

- Each block is drawn as a card, which is named after nearby headings. A block is a rectangle that was
  filled by copying one formula, or a group of typed inputs that are read together.
- An arrow shows how a block is read: row by row, as a total, as a running balance, by a lookup or a
  cell at a time. Rest the pointer on one to see its range.
- An odd cell is a typed number or an edited formula that interrupts a block. It's called out in orange,
  with the formula that a copy would have there. So is a `-`, or a number stored as text, between two
  copies.
- Cells that really depend on themselves make a circle, and are called out in red.

If you name no file, the command reads standard input, and if you give no `-o`, it prints. It exits with
1 for a mistake in the listing, whose line it names, with 2 for a bad option or a file that can't be
read, and with 3 if the output can't be written. When the listing comes from standard input, `-o`
replaces only an earlier map or an empty file.

## Writing a listing

Each line has a cell's address, a space or a tab, and what's in the cell. The lines may come in any order.

    # A comment
    [Sales]
    A1 Receipts
    B1 Tax
    A2 1,200.00
    B2 =A2*Rate
    A3 (300)
    B3 45.00
    A4 $950
    B4 =A4*Rates!$B$1

    Rates!A1 Sales tax
    Rates!B1 6%
    name Rate Rates!$B$1

`[Sales]` starts a sheet, and `name` defines a name for fixed cells. Both are optional. A cell holds a
formula, a number or a date, or else text. Put text in double quotes if it looks like one of the
others. Formulas use Excel's A1 notation, with any functions, `$`, ranges, whole rows and columns,
and other sheets.

## Tracing a figure or an input

A trace shows just the part of the map that one figure comes from, or that one input affects:

    tmp/main examples/bakery.txt --to 'Return!B5' -o tmp/owed.svg
    tmp/main examples/bakery.txt --from FederalRate --text

`--to` keeps a place's cells and all that they read, directly or through others. `--from` keeps them
and all that read them. Together they keep only the cells that both would, which may be none. A place
is a cell, a range or a defined name, written as in a formula, with its sheet if the listing has
several. One that can't be read, or has nothing listed in it, is refused with exit code 2.

A trace follows actual cells, so a card may say `traced: 4 of 5 cells, in C2:C5`. The heading counts
the odd cells and circles that were left out, and the formulas that can't be traced, which may make the
trace incomplete. In the picture, the cards that hold the places have a yellow border.

## Totals across sheets

To have `=SUM(Jan:Dec!B2)` followed, give the order of the workbook's tabs in one line, anywhere in the
listing. The outline's cards then come in that order too, but the picture's follow their arrows.

    sheets Jan Feb Mar 'Sch C' Year

Names are quoted and matched as in a formula, and may include sheets that have nothing listed. The line
is refused if it names no sheet, repeats one, leaves out one that the listing starts or has cells on,
or is a second such line.

A run such as `Jan:Mar!B2` or `'Jan:Sch C'!B2:B9` reads those cells on both ends, which may come in
either order, and on every sheet between. A sheet where it finds only empty cells gets an "empty" card.
It counts as one reference, and its arrows are labelled "total", other than one that closes a circle.
`--to` and `--from` follow it, but it can't be a place, or be given a defined name.

## What's proved and what's tested

The map's main rules are proved for every workbook. A block of copies merges only cells that were read
as the same formula, and each formula is in exactly one block. Every reference has an arrow, and no
arrow from a block of cells is made up. That the cells of a circle really depend on each other is checked
on every run.

The rest is only tested. That includes reading the listing, deciding how far a block reaches and so which
cells are odd, finding every circle, finding which cells a trace keeps, and writing the outline and the
picture. The proofs don't say that the program finishes, or never crashes.
[The last section](#the-proofs-and-tests-in-full) gives each rule exactly.

## Limits

### A listing is refused or misread

- The listing has to have one cell on each line.
- A formula is refused if it has a Thai or Hindi sheet name without quotes, or a name with `?` in it.
- A listing that mixes its line ends can give an empty map.
- A line that lists another workbook's cell needs quotes around its sheet. Without them it's refused, or
  if it ends in a square bracket, it starts a sheet.

### An odd cell isn't called out, or gets the wrong formula

- A typed number can be missed beside a hole in a grid, among copies that read a year back, over a
  forecast's last year, or at the end of totals whose months have a cell such as `=2+3`.
- Typed cells that are clustered in a grid's corner, or in a very small grid, may be missed. So may a
  zero in a corner.
- `$ -` is text, so it isn't called out as `-` is.
- An edited formula passes for a subtotal, and isn't called out, if it reads two or more cells of its own
  row or column and a copy there wouldn't read them all.
- Where a row or a column of one formula runs through copies of another, the callout's formula may be a
  guess, so check it before you restore it. [Lines that cross](#lines-that-cross) says when.

### A circle is missed, or isn't real

- There's no "may be circular". A circle that closes only through INDEX, OFFSET, INDIRECT or a lookup's
  results isn't reported.
- Both branches of an IF count, so a circle may be reported that today's values never take.
- Named ranges that are taken row by row with no `@` can be called circular.
- Outside LET and LAMBDA, a decimal comma is taken to end an argument. So `VLOOKUP(0,5;A1:B9;2)` counts
  as searching its whole table, and can be called circular.

### A reference can't be traced

- The listing's own order of sheets isn't trusted, so `Jan:Dec!B2` is only traced if both its ends are
  on a `sheets` line. Otherwise the months' cells may look unread, or like final figures.
- `'Ash St':'Oak St'!B2` is partly traced if an end isn't on a `sheets` line. To avoid that, use one pair
  of quotes, as in `'Ash St:Oak St'!B2`.
- Nothing is known of another workbook, so `[Prior.xlsx]Return!B2` gets a "can't be traced" card, and
  makes a trace say "May be incomplete". To have it followed, start its sheet with `[[Prior.xlsx]Return]`,
  or list a cell as `'[Prior.xlsx]Return'!B2 500`. That sheet's other cells then count as empty.
- The variables of LET and LAMBDA show as undefined names, even if they're spelled like defined ones.

### A map or a trace has too few cells, or too many

- A reference to whole columns may leave out what it takes for headings, on the map and in a trace, with
  no warning. To keep every row, give the rows, as in `A1:B99`. [Whole columns](#whole-columns) says
  which are left out.
- `B:B` shows a heading as an input if nothing is under it.
- Spilled cells aren't tied to their formula.
- SUMIF's ranges count as they're written, even where a spreadsheet would stretch one to match the other.
- A trace counts every reference in full, so all of a lookup's table feeds it, whichever row it finds.
- `--from` starts only from listed cells. So `--from B2:B4` doesn't keep a formula that reads just an
  empty B3, though it would move if B3 were filled.
- A trace's separate "empty" cards stay apart. If C2 and C4 read an empty B2 and B4, and the copy in C3
  isn't traced, there are two cards where the whole map has one.

### It's slow, or the picture is huge

- Time and size grow quickly when thousands of cards read each other. A running total down rows that are
  two empty rows apart is such a case, since each of its cells has a card.
- Down a long ledger with gaps, a lookup that was copied without `$` is slow, and `=SUM($A$2:B2)` is slow
  and gives a huge picture.
- Running totals across thousands of columns are slow.

## The fine points

### Double spacing

A block may be double-spaced. Three or more rows that aren't empty count as neighbors if each pair has
one row between that's empty across the whole sheet. Such a row is called a spacer. The same goes for
columns.

### Lines that cross

Where a row or a column of one formula runs through copies of another, a cell between its own copies
belongs to it. If a cell lies between copies of one formula in its row and of another in its column, the
line that runs through is the one whose formula is in fewer of the four corners that those copies mark
out. Failing that, it's the one that also cuts through the copies on either side, as a row of subtotals
does. Where that doesn't settle it, the callout's formula is a guess:

- With a tie, as where two such lines cross, the cell goes to its column.
- A cell at the very end of such a line isn't between its copies, so it goes to the copies around it.
- So do the cells of a line that's at most half as long as the other formula's part of that same row or
  column. They're all taken for edits.
- A cell that has the other formula joins those copies, and isn't called out.

### Whole columns

A reference to whole columns never leaves out a figure, or text that has one next to it, or any row below
that. If the columns have neither, nothing is left out.

- A lookup (VLOOKUP, HLOOKUP, XLOOKUP, LOOKUP, MATCH, XMATCH, INDEX or `@`) leaves out only the first
  filled row of that reference's columns. So a table with no headings can lose its first row, and so
  can HLOOKUP its keys. Under a title, the headings count as an input.
- Any other reference, such as `COUNTIF(A:A,"CO")`, leaves out all the rows of text above the first figure
  or text next to one. So does a range that reaches a lookup through another function, such as IF.

### Time and memory

Four full columns (4 million cells) took about 10 s and 1.1 GB, or 6 s and 600 MB with every other
row empty, and 20,000 unrelated formulas took 2 s. A circle through 600,000 cells took 3 s and 350 MB.
With references far apart, 4,000 different formulas took 18 s.

Tracing 100,000 rows of `=SUM(B$2:B2)` took about a second, either way. Tracing all of four full
columns took nearly twice as long as their whole map, and up to 1.5 GB. A trace through every other
one of 100,000 copies, each reading an empty cell, has 50,000 "empty" cards, and took 5 s and 1.5 GB
to draw.

A run costs about as much as a reference to each of its sheets. Totals over twelve months of 100,000
rows took 3 s and 300 MB, or 5 s and 450 MB to trace. One over 10,000 sheets took under a second.

### The proofs and tests in full

The proofs start once the listing has been read, and stop at the finished map of blocks and arrows,
before it's put into words or drawn.

These rules about blocks are proved:
- Two references' rows, or columns, count as the same exactly when copying one gives the other.
- A formula block merges just those cells of its rectangle that were read as the same formula. Every
  other cell in the rectangle is recorded as odd, unless it's empty. An empty cell is never odd.
  How far the rectangle reaches is only tested, so a typed number may be left outside it, and missed.
- A row or a column that's taken for a spacer is empty across the whole sheet.
- Every formula is merged into exactly one block, and never into an input.

These rules about arrows are proved:
- Every reference has an arrow or a loop, whose range holds all that its copies refer to.
- A block has an arrow from each block whose cells it reads, counting numbers typed over copies.
  Putting the inputs that it reads into blocks is only tested, so an input may be missing.
- No arrow from a block of cells is made up: some copy really refers to one of those cells.
- Whatever was read as "can't be traced" has an arrow from a card that stands for it.
- An arrow is labelled circular only if a cell at its head reads a cell at its tail that depends on
  it in turn. This rests on the check below, and on which references count as dependences, which is
  only tested.

These rules about traces are proved:
- Each block keeps just those of its cells, odd or not, that are traced. A circle is kept just when all
  its cells are. Finding which cells are traced is only tested.
- Two blocks of cells have an arrow exactly when a traced copy in one refers to a traced cell of the
  other. This leaves aside arrows labelled "unknown cells", which are only tested.
- An arrow is labelled circular only if a traced cell at its head reads a traced cell at its tail that
  depends on it in turn.

In these rules, a run refers to its cells on every sheet from one end to the other, and on no other.
Reading the `sheets` line, and finding a run's ends on it, are only tested. So is which cells an "empty"
card stands for, and on which sheet.

It's proved that no file is written until it has passed a check that it isn't the listing. The
check itself is only tested. When the listing comes from standard input, the check looks at just the
first line of the file to be replaced. That no listing begins as a map does is tested too.

On every run, proved code checks that the cells of a circular reference all depend on each other, and
that the way around that's shown is a chain of actual cells. It stops the program if either is false.

The following is only tested:
- Random workbooks, spelled in many ways, are compared with a plain model. That tests reading cells and
  formulas, that two formulas match exactly when they're copies, which references count as depending on
  their cells (a lookup's keys among them), that no circle through those is missed, that each typed
  cell that's read is in a block, that an "empty" card is empty, and that each range that's shown is on
  the sheet. For a whole column such as `B:B`, text above the column's first figure isn't checked, and
  may be left off the map. For a lookup, that goes for just the first filled row.
- Half of those workbooks have a `sheets` line. They test which sheets a run reads, that its arrows are
  totals unless they're circular, and that it gives the same blocks, odd cells, arrows and circles as a
  reference to each sheet.
- They're also traced from random places. That tests that a trace has every cell that feeds the figure
  or is fed by the input and no other, which cards are shown, the "empty" cards, the heading's counts,
  and that each odd cell and circle is called out or counted as left out. It also tests that cards and
  arrows are named, labelled and ordered as on the whole map, and that the picture has the outline's
  heading.
- Random grids and formats test that numbers typed between the copies on one line are found, and that a
  dash or a quoted number counts as one there and nowhere else. They test that a line which runs
  through a grid stays whole, and that a cell changed inside it is called out with that line's formula.
  They also test that a formula among copies is excused as a subtotal just when it reads more of its
  line than a copy there would.
- Randomly nested LETs and LAMBDAs test which words are variables, and which are defined names.
- Random sheets test which empty lines a block reaches across, that spacing out a whole sheet changes
  nothing in its map but addresses, that editing a balance doesn't hide its final figure, and how far a
  heading reaches.
- Random maps test that everything is drawn, that each arrow joins its own cards, that no card or arrow
  crosses a card, and that each number typed in a block is called out.
- Awkward and random text is put in sheet names, defined names, cells, formulas and the title, to test
  that the SVG is well formed, gains no markup, and cuts each line off at the edge of its card.
- Examples test how far a rectangle reaches (and so which cells are odd), the kind of each arrow, the
  names, the outline, saving, reading a place and marking its cards, refusing a `sheets` line, whether
  another workbook's sheet is listed, and spelling a run. The first three are rules of thumb, which
  NOTES.md gives.
