#!/bin/sh
# Runs the built program on 200,000 shuffled rows with intended changes, and accepts them.
set -eu

awk 'BEGIN {
  rows = 200000
  print "id,balance,status" > "old.csv"
  print "state,cents,no" > "new.csv"
  split("active closed paused", statuses)
  for (step = 0; step < rows; step++) {
    i = step
    printf "%d,%d.%02d,%s\n", i, i * 3 / 100, i * 3 % 100, statuses[i % 3 + 1] > "old.csv"

    i = step * 7919 % rows
    printf "%d,%d,%07d\n", i % 3 + 1, i * 3, i > "new.csv"
  }
}'

code=0
"$PROGRAM" old.csv new.csv > plain || code=$?
test "$code" = 3

"$PROGRAM" old.csv new.csv --accept status --accept id --accept balance > report
sed -e 's/: altered$/: accepted/' -e 's/Altered columns/Accepted columns/' \
  -e 's/Maybe\..*/Yes. Every row was paired, and every value is intact or accepted./' plain |
  diff - report
grep -qx '  Accepted columns: id, balance, status' report
