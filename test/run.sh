#!/bin/sh
# Runs the built program, $PROGRAM, on real folders. It starts in an empty folder.
set -eu

expect_exit() {
  expected=$1
  shift
  code=0
  "$@" > out 2> err || code=$?
  [ "$code" = "$expected" ] || { echo "$*: exited with $code, not $expected: $(cat err)"; exit 1; }
}

"$PROGRAM" example > class.txt
expect_exit 0 "$PROGRAM" plan class.txt --out spring
[ "$(ls spring | wc -l)" -eq 10 ]

# Each link on the overview leads to a page.
links=$(sed -n 's/.*href="\([^"]*\)".*/\1/p' spring/index.html)
[ "$(echo "$links" | wc -l)" -eq 8 ]
for link in $links; do [ -s "spring/$link" ]; done

# The same file always gives the same pages.
expect_exit 0 "$PROGRAM" plan class.txt --out again
diff -r spring again

# A mistake in the file leaves the earlier pages as they were.
echo 'closed: next Tuesday' | cat class.txt - > mistake.txt
expect_exit 2 "$PROGRAM" plan mistake.txt --out spring
diff -r spring again

# A revision can replace the folder that it reads, and a second one changes nothing.
{ sed 's/2027-02-18 to 2027-02-28/2027-02-18/' class.txt; echo '  away: 2027-02-27'; } > changed.txt
expect_exit 0 "$PROGRAM" revise changed.txt again --from 2027-02-01 --out again
grep -q '^Withdraw the letter to Mei Chen for Sat 27 Feb' out
cmp spring/letter-2027-01-16.html again/letter-2027-01-16.html
expect_exit 0 "$PROGRAM" revise changed.txt again --from 2027-02-02
grep -q '^No letter or chart has changed' out

# An uncovered plan is still written.
sed '/^host: Tom/,$d' class.txt > short.txt
expect_exit 1 "$PROGRAM" plan short.txt --out spring
grep -q UNCOVERED spring/letter-2027-02-13.html
[ ! -e spring/letter-2027-02-18.html ]

# The teacher's own files are never replaced, even a copy of a letter.
expect_exit 3 "$PROGRAM" plan class.txt --out .
cp spring/letter-2027-01-16.html spring/letter-sent.html
expect_exit 3 "$PROGRAM" plan class.txt --out spring
[ -s spring/letter-sent.html ]

[ ! -c /dev/full ] || expect_exit 3 sh -c '"$PROGRAM" plan class.txt > /dev/full'
