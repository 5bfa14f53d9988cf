#!/bin/sh
# Tests the output and exit codes of the built program, $PROGRAM. It runs in an empty folder.
set -eu

# Runs a command, saves what it prints in the files out and err, and checks its exit code.
expect_exit() {
  expected_code=$1
  shift
  code=0
  "$@" > out 2> err || code=$?
  if [ "$code" != "$expected_code" ]; then
    echo "$*: expected exit code $expected_code, but got $code: $(cat err)"
    exit 1
  fi
}

expect_text() {
  grep -qF -- "$2" "$1" || { echo "expected '$2' in $1, but got: $(cat "$1")"; exit 1; }
}

# The README's first example runs as it's shown.
fenced() { sed -n "/^\`\`\`$1\$/,/^\`\`\`\$/p" "$(dirname "$0")/../README.md" | sed '1d;$d'; }
mkdir tmp
ln -s "$PROGRAM" tmp/main
fenced sh > example
expect_exit 0 sh example
expect_text out 'B3 is typed'
fenced text | cmp - out

cp "$(dirname "$0")/../examples/bakery.txt" listing
expect_exit 0 "$PROGRAM" listing -o map.svg
expect_text map.svg '673 references in 258 formulas: 27 blocks, 2 odd cells, 0 circular references'
expect_text map.svg 'E57 is typed: 1,250.00'
expect_text map.svg 'Loan!B3:B13 reads Loan!E2:E12: running balance'

# The listing is safe under any name.
cp listing original
ln -s listing link
expect_exit 2 "$PROGRAM" listing -o link
expect_exit 2 "$PROGRAM" -o listing < listing
cat listing | expect_exit 2 "$PROGRAM" -o listing
sort -r listing | expect_exit 2 "$PROGRAM" -o listing
sort -r listing | expect_exit 2 "$PROGRAM" /dev/stdin -o listing
cmp listing original
(sleep 1; cat listing) | tee saved | expect_exit 2 "$PROGRAM" -o saved
cmp saved original

expect_exit 2 "$PROGRAM" missing
expect_text err 'no such file or folder'

expect_exit 0 "$PROGRAM" --help
expect_text out usage

# A long ledger. Its stretching ranges cover five billion cells between them.
awk 'BEGIN {
  for (row = 2; row <= 100001; row++) {
    print "A" row, row
    print "B" row, (row == 777 ? "12.50" : "=A" row "*0.21")
    print "C" row, "=C" (row - 1) "+B" row
    print "D" row, "=SUM(B$2:B" row ")"
  }
}' > ledger
expect_exit 0 "$PROGRAM" ledger
expect_text out '399,999 references in 299,999 formulas: 4 blocks, 1 odd cell, 0 circular references'

# The same ledger, with an opening balance that reads the closing one.
echo 'C1 =D100001+C100001' >> ledger
expect_exit 0 "$PROGRAM" ledger --text
expect_text out '1 circular reference'
expect_text out 'C1 depends on itself'
expect_text out 'running balance: B2:B100001'

# A double-spaced ledger has the blocks that a single-spaced one has, and as small a picture.
awk 'BEGIN {
  for (row = 2; row <= 200000; row += 2) {
    print "A" row, row
    print "B" row, (row == 778 ? "-" : "=A" row "*0.7")
    print "C" row, "=SUM(B$2:B" row ")"
  }
}' > spaced
expect_exit 0 "$PROGRAM" spaced
expect_text out '199,999 references in 199,999 formulas: 3 blocks, 1 odd cell, 0 circular references'
expect_text out 'B778 is typed: -'
[ "$(wc -c < out)" -lt 20000 ]

# A long running total is traced either way, a cell at a time.
awk 'BEGIN {
  for (row = 2; row <= 100001; row++) {
    print "B" row, row
    print "C" row, "=SUM(B$2:B" row ")"
  }
}' > totals
expect_exit 0 timeout 30 "$PROGRAM" totals --to C100000
expect_text out '1 reference in 1 formula: 2 blocks'
expect_exit 0 timeout 30 "$PROGRAM" totals --text --to C100000
expect_text out 'traced: 99,999 of 100,000 cells, in B2:B100000'
expect_exit 0 timeout 30 "$PROGRAM" totals --text --from B3
expect_text out 'traced: 99,999 of 100,000 cells, in C3:C100001'
expect_exit 0 timeout 30 "$PROGRAM" totals --text --from B:B --to C2:C50001
expect_text out 'traced: 50,000 of 100,000 cells, in B2:B50001'

# So is the long ledger, whose circle takes in every row, and whose typed number reads nothing.
expect_exit 0 timeout 60 "$PROGRAM" ledger --text --to C5
expect_text out '1 odd cell, 1 circular reference'
expect_text out 'traced: 99,999 of 100,000 cells, in A2:A100001'

# A year's totals over twelve long months, one of which has nothing listed.
awk 'BEGIN {
  count = split("Jan Feb Mar Apr May Jun Jul Aug Sep Oct Nov", months)
  for (row = 2; row <= 20001; row++) {
    for (month = 1; month <= count; month++) print months[month] "!B" row, row
    print "Year!B" row, (row == 777 ? "12.50" : "=SUM(Jan:Dec!B$2:B" row ")")
  }
  print "sheets Jan Feb Mar Apr May Jun Jul Aug Sep Oct Nov Dec Year"
}' > months
expect_exit 0 timeout 60 "$PROGRAM" months
expect_text out '19,999 references in 19,999 formulas: 13 blocks, 1 odd cell, 0 circular references'
expect_text out 'Year!B2:B20001 reads Dec!B2:B20001: total'
expect_text out 'instead of =SUM(Jan:Dec!B$2:B777)'
expect_exit 0 timeout 60 "$PROGRAM" months --text --from 'Jun!B20000'
expect_text out 'traced: 2 of 20,000 cells, in B20000:B20001'

# A long column runs through another formula's copies, beside a schedule that reads all its own rows.
awk 'BEGIN {
  for (row = 2; row <= 100001; row++) {
    print "B" row, "=$A" row "*B$1"
    print "C" row, (row == 3 ? "999" : "=B" row "*0.1")
    print "D" row, "=$A" row "*D$1"
    print "F" row, "=($F$1-SUM(F$1:F" (row - 1) "))*" (row == 777 ? "0.25" : "0.2")
  }
}' > crossing
expect_exit 0 timeout 60 "$PROGRAM" crossing --text
expect_text out '2 odd cells'
expect_text out 'C3 is typed: 999, instead of =B3*0.1'
expect_text out 'F777 has another formula'
