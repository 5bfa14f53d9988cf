# Reviews

## 2027-01-08, of e2e36aa

Tried, with nothing found but what's below:
- Runs and the `sheets` line in many spellings: sheets called `Q1`, `1040` or `Bob's`, other workbooks,
  deleted sheets, and runs in names and places. Also edited and typed cells among totals, and a year's
  picture in a browser.
- 5,000 random workbooks with runs, against a separate model of circles and of how many formulas and
  references a trace keeps. None differed, crashed, gave a malformed SVG or depended on the order of
  its lines.
- 365 sheets of year-to-date totals, 100,000 separate circles, and 100,000 rows with gaps or typed
  cells. Each took under 5 s.

### Bugs, worst first

**1. A listing on standard input can be overwritten.** It takes a first line that starts with a digit,
as a sheet named after a form does, and that mentions a circular reference.

    1040!A1 Check for circular references
    1040!B2 100
    1040!B3 =B2*2

With that in l.txt, `tmp/main -o l.txt < l.txt` should be refused with exit 2, by rule 7 and since the
file isn't an earlier map. It exited with 0, and l.txt was replaced by the SVG.

**2. A number typed between copies isn't called out if there's a hole next to it.** Put numbers in
B1:F1 and A2:A7, and fill B2:F7 with copies of `=B$1*$A2`. Then type 999 in D7, and leave D6 empty.

D7 has two copies on each side of it in its row, and NOTES.md says that "typed numbers between copies in
a row or a column are odd". So it should say `D7 is typed: 999, instead of =D$1*$A7`, as it does when D6
has its copy. It said "0 odd cells", and D7 was nowhere on the map. The same happens with `n/a` in D6,
with `-` in D7, and in a grid B2:M40 with G39 empty and G40 typed, so this isn't README.md's limit on
corners and small grids. It also happens inside the grid, with D4 typed and `n/a` in D3 and D5.

**3. A whole-column reference loses the rows of text above the first one that has a number beside it.**

    [Codes]
    A1 Code
    B1 Account
    C1 Limit
    A2 R
    B2 Rent
    A3 F
    B3 Fuel
    A4 M
    B4 Meals
    C4 50%
    [Ledger]
    A2 R
    B2 =VLOOKUP(A2,Codes!A:B,2,0)

The lookup's input should be Codes!A2:B4, since README.md leaves out only a column's heading, and has
all of a lookup's table feed it. With `--text --to 'Ledger!B2'` the input was Codes!A4:B4, named
"F … Fuel". Row 2, which is the one that the lookup finds, was missing with no warning.
`--from 'Codes!B2'` showed the formula alone, with no input and no arrow. `=COUNTA(A:A)` over a list of
names loses them in the same way.

**4. A month that has only its heading is shown as an input.**

    sheets Jan Feb Year
    Jan!B1 Amount
    Jan!B2 1
    Jan!B3 4
    Feb!B1 Amount
    Year!B2 =SUM(Jan:Feb!B:B)

NOTES.md says that "`B:B` has no arrow from the column's heading", so February should show that it has
no figures yet. It got the card `B1 (Feb!B1): input, 1 typed value`, holding "Amount", and a "total"
arrow from it. Without C4, the lookup in bug 3 takes in its headings too, as Codes!A1:B4.

**5. A run that can't be traced is partly traced, if its ends are quoted separately.**

    sheets 'Elm St' 'Oak St' Year
    'Elm St'!B2 1
    'Oak St'!B2 2
    Year!B2 =SUM('Ash St':'Oak St'!B2)

Ash St isn't on the line, so by NOTES.md this is one reference, with one "can't be traced" card named
after the sheets. That's what `'Ash St:Oak St'!B2` gets. It counted 3 references, and drew a "one cell"
arrow from 'Oak St'!B2 and two cards, `'ASH ST'` and "Calculated range". `'Elm St':'Oak St'!B2` does the
same when there's no `sheets` line, against rule 12.

### For the owner to decide

The first three are limits that README.md gives. Each leaves the user with no warning.
- With numbers in B2:B4 and `=SUMIF(A2:A4,"x",B2)`, `--from B3` shows nothing, though a spreadsheet adds
  B3 in. Should such a formula count toward "May be incomplete"?
- With 1 and 2 in A1:A2, `=C1` in B2 and `=VLOOKUP(2,A1:B2,2,0)` in C1, the heading says "0 circular
  references", though the lookup finds B2. The only hint is that the two cards read each other.
- A 0 typed in F7, the corner of bug 2's full grid, isn't called out or shown.
- A number typed over the last of seven copies of `=SUM(Jan:Mar!B2)` is called out. But it isn't, and
  isn't shown, if any one month has `=2+3` in place of a number on that row or the one before. NOTES.md
  counts `=1200+300` as a typed number, and more months make such a cell likelier.
- If a `sheets` line that ends in LF is put before a listing whose lines end in CR, and that starts with
  a comment or a cell of text, the map is empty and the exit code is 0. NOTES.md rules out such a mix,
  but it isn't refused.
- Running totals across are far slower than down. Thirty rows of `=SUM($B3:B3)` over 1,096 columns of
  formulas took 5 s, and ten rows over 3,650 columns took 17 s. README.md's timings don't mention it.

## 2027-01-08, of 46203b3

The code is the same as in the review above, whose bugs aren't repeated here. Tried, with nothing found
but what's below:
- 22 common layouts, such as loans, growth, depreciation and totals. Each cell of a block was in turn
  typed over, edited and made a dash. Then each pair was typed over, single- and double-spaced, in about
  11,000 listings. No untouched cell was called out.
- LET, LAMBDA, spills, array formulas, tables, other workbooks, and unusual names for cells and sheets.
- `-o` through hard and symbolic links, `..`, a final slash and /dev/stdin. The listing was never harmed.
- Fifteen shapes of large workbook, with subtotals, gaps, typed cells and circles, and a trace's picture
  in a browser.

### Bugs, worst first

**1. An edited formula isn't called out if it reads two cells of the line that it's copied along.** Put
`5%` in B1 and 1000 in B2, and fill B3:B12 with copies of `=B2*(1+$B$1)`. Then change B7 to
`=B6*(1+$B$1)+50`.

It should say `B7 has another formula, instead of =B6*(1+$B$1)`, as it does when the rate is in D1.
NOTES.md excuses a subtotal, but B7 isn't one. It said "0 odd cells", and showed B7 as an ordinary
calculation between two blocks. The same happens in two kinds of depreciation schedule:
- With the cost in D1, `=D1*0.2` in B2 and copies of `=($D$1-SUM(B$2:B2))*0.2` in B3:B12, change B7's
  rate to 0.25.
- With numbers in B2:D2 and copies of `=SLN($B2,$C2,$D2)` in E2:K2, change H2 to `=SLN($B2,$C2,7)`.

**2. A LET variable that's spelled like a defined name gives a false circle, or a made-up arrow.**

    name Tax $B$3
    B1 50000
    B2 20%
    B3 =LET(tax,B1*B2,MAX(tax,0))

Inside the LET, `tax` is the variable, so B3 reads only B1 and B2. Rule 4 allows no circle, and README.md
says that LET's variables show as undefined names. It said "1 circular reference" and `B3 depends on
itself`. LAMBDA's parameters do the same. With `name Rate $B$1` and `B3 =LET(rate,0.2,B2*rate)`,
`--to B3` showed B1 feeding B3, with no warning, against rules 3 and 8.

**3. A callout can give another row's formula as the one that was overwritten.** Put numbers in B1:G1
and A2:A4. Fill B2:G2 with copies of `=B$1*$A2`, B3:G3 with `=B2*0.1` and B4:G4 with `=B$1*$A4`. That's
three cards of formulas. Then type 999 in D3.

It should say `D3 is typed: 999, instead of =D2*0.1`, since the other five cells of its row have that
formula, and the rows should stay whole. With the sheet turned on its side, it gets this right. It said
`instead of =D$1*$A3`, so anyone who restored that would get a wrong figure. It also cut rows 3 and 4
into five cards, one of them D3:D4. Editing D3 to `=D2*0.2` does the same, and so does a typed cell in
the one row of a grid that has a cap, such as `=MIN(B$1*$A3,500)`.

**4. A typed number can be missed among copies that read the same quarter of the year before.** Put
numbers in B2:E2, and fill F2:N2 with copies of `=B2*1.03`. Then type 888 in J2.

J2 has four copies on each side, and the copies read each other, as K2 reads G2. So by NOTES.md it's odd.
It said "0 odd cells", and showed J2 as an input. With copies in F2:M2 and both I2 and J2 typed, I2 was
called out, and J2 was nowhere on the map. Monthly figures that read twelve rows back do the same.

**5. A lookup that was copied without its `$` signs takes 104 s on a long ledger with gaps.** Give sheet
D numbers in A2:D100001. On another sheet, put numbers in A2:A100001 and copies of
`=VLOOKUP(A2,D!A2:D100002,2,0)` beside them, and leave every tenth row empty. `--text` should take
seconds: with `D!$A$2:$D$100001` it takes 2 s, for a map of the same size. README.md warns of thousands
of cards that read each other, but no formula here reads another. 20,000 rows took 4 s.

**6. Some formulas that Excel allows get the whole listing refused.** With a sheet `[ภาษี]` or `[बिक्री]`,
`=ภาษี!B1` or `=बिक्री!B1` should be read, as names in other alphabets are. It exited with 1, for "a
character that doesn't belong there". Quoting the name gets around it. `name Married? $B$1` is accepted,
but `=IF(Married?,2,1)` is refused in the same way.

### For the owner to decide

- Older workbooks take a row of a named range with no `@`. Name B2:B4 Opening and C2:C4 Change, and put
  `=Opening+Change` in D2:D4, `=D2` in B3 and `=D3` in B4. That running balance is called circular, though
  it isn't with `@Opening`. So is `=INDEX(IF($E$1,C:C,D:D),ROW()-1)+B3` in C3. Should either be?
- A number typed over the last year of a forecast isn't called out or shown. Try 1000 in B2, copies of
  `=B2*1.03` in C2:H2, and 999 in I2. With just three copies, a typed middle one is shown as an input.
- The accounting format shows a zero as `$ -`. Between copies that's text, so it splits the block with no
  callout, where a lone `-` gets one.
- A spilled cell isn't tied to its formula. With `=SEQUENCE(A1)` in B1 and `=B2*2` in C1, `--from A1`
  leaves out C1, with no "May be incomplete".
- A line that lists another workbook's cell is refused, unless it ends in a bracket. Then, as with
  `[2025.xlsx]Return!A1 Wages [W-2]`, it starts a sheet of that name, and the cells after it move there.
- `=SUM($A$2:B2)` down 20,000 rows, with every tenth row empty, took 17 s and gave an SVG of 1.4 GB.
  Adding up the two columns separately took 0.3 s and gave 5 MB.
