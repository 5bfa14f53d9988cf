# Reviews

## 2027-01-08, of e2e36aa

Tried, with nothing found but what's below:
- Runs and the `sheets` line in many spellings: sheets called `Q1`, `1040` or `Bob's`, other workbooks,
  deleted sheets, and runs in names and places. Also edited and typed cells among totals, and a year's
  picture in a browser.
- 5,000 random workbooks with runs, against a separate model of circles and of how many formulas and
  references a trace keeps. None differed, crashed, gave a malformed SVG or depended on the order of
  its lines.
- 365 sheets of year-to-date totals, 100,000 separate circles, and 100,000 rows with gaps or typed
  cells. Each took under 5 s.

### Bugs, worst first

**1. A listing on standard input can be overwritten.** It takes a first line that starts with a digit,
as a sheet named after a form does, and that mentions a circular reference.

    1040!A1 Check for circular references
    1040!B2 100
    1040!B3 =B2*2

With that in l.txt, `tmp/main -o l.txt < l.txt` should be refused with exit 2, by rule 7 and since the
file isn't an earlier map. It exited with 0, and l.txt was replaced by the SVG.

**2. A number typed between copies isn't called out if there's a hole next to it.** Put numbers in
B1:F1 and A2:A7, and fill B2:F7 with copies of `=B$1*$A2`. Then type 999 in D7, and leave D6 empty.

D7 has two copies on each side of it in its row, and NOTES.md says that "typed numbers between copies in
a row or a column are odd". So it should say `D7 is typed: 999, instead of =D$1*$A7`, as it does when D6
has its copy. It said "0 odd cells", and D7 was nowhere on the map. The same happens with `n/a` in D6,
with `-` in D7, and in a grid B2:M40 with G39 empty and G40 typed, so this isn't README.md's limit on
corners and small grids. It also happens inside the grid, with D4 typed and `n/a` in D3 and D5.

**3. A whole-column reference loses the rows of text above the first one that has a number beside it.**

    [Codes]
    A1 Code
    B1 Account
    C1 Limit
    A2 R
    B2 Rent
    A3 F
    B3 Fuel
    A4 M
    B4 Meals
    C4 50%
    [Ledger]
    A2 R
    B2 =VLOOKUP(A2,Codes!A:B,2,0)

The lookup's input should be Codes!A2:B4, since README.md leaves out only a column's heading, and has
all of a lookup's table feed it. With `--text --to 'Ledger!B2'` the input was Codes!A4:B4, named
"F … Fuel". Row 2, which is the one that the lookup finds, was missing with no warning.
`--from 'Codes!B2'` showed the formula alone, with no input and no arrow. `=COUNTA(A:A)` over a list of
names loses them in the same way.

**4. A month that has only its heading is shown as an input.**

    sheets Jan Feb Year
    Jan!B1 Amount
    Jan!B2 1
    Jan!B3 4
    Feb!B1 Amount
    Year!B2 =SUM(Jan:Feb!B:B)

NOTES.md says that "`B:B` has no arrow from the column's heading", so February should show that it has
no figures yet. It got the card `B1 (Feb!B1): input, 1 typed value`, holding "Amount", and a "total"
arrow from it. Without C4, the lookup in bug 3 takes in its headings too, as Codes!A1:B4.

**5. A run that can't be traced is partly traced, if its ends are quoted separately.**

    sheets 'Elm St' 'Oak St' Year
    'Elm St'!B2 1
    'Oak St'!B2 2
    Year!B2 =SUM('Ash St':'Oak St'!B2)

Ash St isn't on the line, so by NOTES.md this is one reference, with one "can't be traced" card named
after the sheets. That's what `'Ash St:Oak St'!B2` gets. It counted 3 references, and drew a "one cell"
arrow from 'Oak St'!B2 and two cards, `'ASH ST'` and "Calculated range". `'Elm St':'Oak St'!B2` does the
same when there's no `sheets` line, against rule 12.

### For the owner to decide

The first three are limits that README.md gives. Each leaves the user with no warning.
- With numbers in B2:B4 and `=SUMIF(A2:A4,"x",B2)`, `--from B3` shows nothing, though a spreadsheet adds
  B3 in. Should such a formula count toward "May be incomplete"?
- With 1 and 2 in A1:A2, `=C1` in B2 and `=VLOOKUP(2,A1:B2,2,0)` in C1, the heading says "0 circular
  references", though the lookup finds B2. The only hint is that the two cards read each other.
- A 0 typed in F7, the corner of bug 2's full grid, isn't called out or shown.
- A number typed over the last of seven copies of `=SUM(Jan:Mar!B2)` is called out. But it isn't, and
  isn't shown, if any one month has `=2+3` in place of a number on that row or the one before. NOTES.md
  counts `=1200+300` as a typed number, and more months make such a cell likelier.
- If a `sheets` line that ends in LF is put before a listing whose lines end in CR, and that starts with
  a comment or a cell of text, the map is empty and the exit code is 0. NOTES.md rules out such a mix,
  but it isn't refused.
- Running totals across are far slower than down. Thirty rows of `=SUM($B3:B3)` over 1,096 columns of
  formulas took 5 s, and ten rows over 3,650 columns took 17 s. README.md's timings don't mention it.
