#!/bin/sh
# Runs the built program on 200,000 shuffled rows with planted damage, and checks the exact counts.
set -eu

awk 'BEGIN {
  rows = 200000
  print "id,name,born,balance,status,owed" > "old.csv"
  print "state,cents,dob,who,ref,due" > "new.csv"
  split("active closed paused", statuses)
  split("A I I", codes)
  for (step = 0; step < rows; step++) {
    i = step
    owed = (i % 50000 == 9 ? "-" : "") (i * 11 + 5) (i % 2 ? ".5" : ".25")
    printf "%d,name %d%s,%02d/%02d/%d,%d.%02d,%s,%s\n", i, i * 7, i % 50 ? "" : " ",
      i % 25 + 1, i % 12 + 1, 1950 + i % 53, i * 3 / 100, i * 3 % 100, statuses[i % 3 + 1], owed > "old.csv"

    i = step * 7919 % rows
    if (i % 10000 == 1) continue
    day = i % 25 + 1
    month = i % 12 + 1
    line = sprintf("%s,%d,%d-%02d-%02d,name %d,C-%06d,%d%d", codes[i % 3 + 1],
      i % 1000 == 5 ? -i * i % 99991 - 1 : i * 3, 1950 + i % 53,
      day <= 12 ? day : month, day <= 12 ? month : day, i * 7, i,
      i * 11 + 5, i % 2 ? 5 : 25)
    print line > "new.csv"
    if (i % 20000 == 2) print line > "new.csv"
  }
}'

code=0
"$PROGRAM" old.csv new.csv > report || code=$?
test "$code" = 1

while read -r expected; do
  grep -qF -- "$expected" report || { echo "expected '$expected' in:"; cat report; exit 1; }
done <<'END'
Key: id → ref
Paired: 199,970
Missing from the new export: 20 old rows
because the key is duplicated: 10 old rows, 20 new rows
Best: trimmed (fits 199,970 rows, doesn't fit 0)
Best: day and month swapped where the day is 12 or less (fits 199,970 rows, doesn't fit 0)
Best: multiplied by 100 (fits 199,770 rows, doesn't fit 200)
Unexplained: 200 rows
"closed", "paused" → "I"
Best: decimal mark dropped, sign dropped (fits 199,970 rows, doesn't fit 0)
199,970 rows lost the decimal mark or lost the sign
END
