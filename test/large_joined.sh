#!/bin/sh
# Runs the built program on 200,000 shuffled rows with two merges and a split, and checks the counts.
set -eu

awk 'BEGIN {
  rows = 200000
  print "id;last;day;middle;place;first;time" > "old.csv"
  print "state;who;ref;at;city" > "new.csv"
  for (step = 0; step < rows; step++) {
    i = step
    printf "%d;lee%d;%02d/03/2021;%s;town%d%s, s%d;ann%d;%02d:%02d\n", i, i * 7, i % 28 + 1,
      i % 50000 == 9 ? "jo" : "", i % 911, i % 40000 == 3 ? ", east" : "", i % 50, i % 997,
      i % 24, i % 59 > "old.csv"

    i = step * 7919 % rows
    who = sprintf("ANN%d %sLEE%d", i % 997, i % 50000 == 9 ? "JO " : "", i * 7)
    printf "s%d;%s;%d;2021-03-%02dT%02d:%02d:00;town%d%s\n", i % 50, i % 1000 == 5 ? "X" i : who, i,
      i % 28 + 1, i % 24, i % 59, i % 911, i % 40000 == 3 ? ", east" : "" > "new.csv"
  }
}'

code=0
"$PROGRAM" old.csv new.csv > report || code=$?
test "$code" = 1

while read -r expected; do
  grep -qF -- "$expected" report || { echo "expected '$expected' in:"; cat report; exit 1; }
done <<'END'
first + middle + last → who: DAMAGED
Best: upper-cased (fits 199,800 rows, doesn't fit 200)
Unexplained: 200 rows
day + time → at: intact
Best: the same date, written differently (fits 200,000 rows, doesn't fit 0)
place → city + state: altered
Split at ", "
Could have been split another way: 5 rows
END
