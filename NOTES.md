# Notes

## Rules that must always hold
1. Every transformation I'm shown comes with exact counts of the rows it fits and the rows it doesn't.
2. Two distinct old values that became one new value are always reported as a loss, however well
   the change is explained. In a merge, old values are distinct if any part differs, even if only in
   how a null is spelled.
3. Rows with a duplicate or blank key are never paired.
4. No row goes unmentioned: each is paired, or reported as missing, added, duplicated or keyless.
5. A row is listed as unexplained exactly when none of its column's explanations fits it.
6. I'm never told "yes" when something was lost, unexplained or left uncompared.
7. My exports are only read, never changed.
8. In a column of numbers, if some values lost their minus sign while positive ones stayed positive,
   the answer is no, whatever else was done to the column.
9. In a column of numbers, if dropping the decimal mark scaled the values by different factors, the
   answer is no.
10. Amounts that were only scaled by one factor, even -1, or written in another notation, aren't said
    to have lost their sign or decimal mark.
11. An amount that missed a conversion isn't excused. Amounts with decimals of which only some were
    scaled or negated get a no, however often they recur. And where two different amounts became cents,
    in a column in which most values are amounts, a nonzero one that didn't is never counted as
    converted or recoded.
12. I'm never told "yes" on a guess about whether my old numbers were dates, or about their decimal mark.
    Nor am I on a guess about the order of day and month, unless I accept the column.
13. I'm told "yes" about a merge or split only if every row's joined parts have the same value as the
    other side, and no row could have been split another way.
14. Every old column that has values is compared exactly once, alone or as a part, or is reported as lost.
15. Accepting a column never changes the key, the pairing, an explanation or a count.
16. Without `--accept`, no column is accepted, and any altered one keeps the answer from being yes.

## Other rules
Reading
- Cells are separated by commas, semicolons, tabs or bars. If two fit equally well, a tab is preferred,
  then a bar, then a semicolon. Blank lines are skipped. A row with the wrong number of cells, a stray
  quote or a NUL byte is refused.
- The report says if a file wasn't UTF-8. If most of what isn't ASCII is UTF-8, only the stray bytes are
  read as Windows-1252.
- A blank or repeated heading gets its column's number, as in `name#3`.
- An empty cell, `NULL`, `null` and `\N` are nulls. `N/A`, `n/a`, `NA`, `NaN`, `nan`, `None` and `-` count
  as missing values too, but changing one is an alteration, and one can be a key.
- Each column's decimal mark and order of day and month come from its own values. If they don't show
  it, the mark is a point, and the order is the other column's. If both columns have unclear dates, the
  order is a guess if some row kept its day or instant under just one order.
- A value with a leading plus or a needless leading zero is a code, and not a number. But `05` from
  `0.5` is a number in a column that lost its sign, its decimal mark or all its punctuation. So if
  every amount had two decimals, `0.50` → `050` and `-0.75` → `-075` are "multiplied by 100".

Keys and rows
- The first column named like an id is preferred to one that happens to be unique, as long as it
  has at least half as many shared keys and most of its rows have distinct ones.
- A key is passed over if one that the other columns back far better pairs the rows differently.
- If an old key has several new counterparts that are equally good, an exact copy is preferred.
- A key of two or three columns is sought only if no single column is good enough.
- Case, outer spaces and leading zeros in a key are ignored if more keys then match. Date formats,
  punctuation or everything but the digits are ignored only if over twice as many do.
- Unpaired rows aren't compared. But if the rows of one duplicated key now spell it, or a part of it,
  in fewer ways than they did, that's reported as a loss.
- If no rows were paired, the answer is never yes.

Columns and headings
- An old column with no counterpart is a loss unless it held only nulls. A new one doesn't affect
  the answer. A column that had values, and now has only missing ones, is damaged.
- Headings only break ties, and pair leftover columns that have the same one, the most exact first. They
  match most exactly if they're identical, then if they differ only in case, then in spaces or
  underscores too, and then in other punctuation or symbols.
- A heading has moved if a new column other than its counterpart has it, and more exactly. So `Margin`
  can't go to `Margin %` unnoticed. That covers the key and each old part of a merge, but not columns
  that the user paired. It hasn't moved if that new column's heading matches that of its own counterpart
  better, as `margin` does when `Margin %` became `margin_pct` beside `Margin`.

Explanations
- A transformation also fits a row that it doesn't apply to, such as a blank among numbers, if that
  row was left alone. But a factor or an offset doesn't fit a value that it can't read, if that has a
  digit from 1 to 9. A number that it did convert fits even if it's spelled as before, as `1,250` is
  when it's divided by 1,000 and given a decimal comma.
- Further explanations are sought for the rows that the best one misses. A lone exception is left
  unexplained, and a factor, offset or affix has to be confirmed by more than one value. A removed
  affix needn't have been on every value.
- Text cut to fewer than four characters isn't called truncated, since it's likelier a code.
- If a column's day and month changed places, a date that was left alone, such as `04/03/2021`, is now
  the wrong date.
- A recoded category needs two rows, and two thirds of its rows agreeing. If most rows have a value of
  their own, it needs five. A value seen once is recoded only where every recurring category was. A
  category may be recoded as a blank.
- These are never recoded categories, however often they recur: a date that became another date, even
  a placeholder such as `9999-12-31`; an amount with a point or a comma that now has other digits,
  unless it's a bare whole number; and text that kept its ASCII, with three letters or more, but not
  its accents. Nor does a recoding replace damage that fits most of a column's distinct values.

Amounts that missed a conversion. Here a *price* is any amount that's written with decimals.
- In a column of numbers, a price that became another number is a recoded category only if every
  nonzero price became a bare whole number with other digits, as when prices became tiers. Zeros at
  either end don't count, so `10.00` → `1` has the same digits.
- Where amounts were scaled, a recoding can't fit the nonzero ones below, even if they were left alone.
  Nor can it fit another value that was left alone, isn't a plain number and has a digit from 1 to 9.
  Zeros and words can still be recoded.
  - In a column of numbers, that's every number if two different ones moved to or from cents.
  - Beside any other factor there, it's the prices, and the whole numbers too if a price kept its value.
    So 1, 2, 9 → 10, 20, 99 is a recoding.
  - In a column of amounts such as `USD 9.99` or `2,5 kg`, it's every amount if two moved to or from cents
    and another didn't. Bare codes such as `01` don't show a move there.
- It takes two numbers to show a power of ten, and three to show another factor. If more rows were
  recoded, it takes three for any factor but 100. A removed suffix of zeros is called a division if it
  would fit an amount that a recoding can't.
- A column of amounts with no other damage is called inconsistent if some prices became other numbers
  while a nonzero one kept its value, or if two amounts moved to or from cents and another didn't. That's
  so even if a text edit fits them all, as in `64 kr` → `64kr` beside `7.25 kr` → `725kr`. A removed
  prefix or suffix only counts as changing a price if it left the same digits, as in `0.25` → `25`.

Signs and decimal marks
- One factor that fits as many rows is a better explanation than a dropped sign or decimal mark.
- A debt has a minus sign or a dash before or after its figures, brackets around them, or `CR` or `DR`
  after them, with at most three letters in all. `C-12`, `12-A` and `12,-` aren't debts. If a column has
  a debt, then values such as `+7`, `007` and `USD 7` count toward its being one of numbers.
- Letters may touch the figures of a debt that has a dash or brackets, as in `-RM7.25`, `(kr7)` and `R7-`.
  In a column of numbers, `RM12.50` and `E11.9` count as positive ones where lost signs are sought.
- Dropping `CR`, `DR` or a trailing dash, even from `2019-`, is a lost sign. So is -1 recoded as 9 beside
  positive codes. Either of `CR` and `DR` may be the debt, so an amount that has one, before or after,
  never counts as negated. If every amount has one, and both are dropped, the `CR` rows are listed.
- A negative number that an offset carried past zero, or that became a date, is only altered.
- Under a text edit or a recoding, a negative number lost its sign if it's now written just as a
  positive one is, apart from its figures. So `USD 12` beside `USD 7` did, and `12 CR` beside `7` didn't.
  Likewise, `12.5` → `USD 125` lost its decimal mark if `7` → `USD 7`.

Merges and splits
- One may take its single column from an altered or damaged pair, unless that pair's other column is no
  part and explains more rows. So if `first`, `last` and `full` became only an upper-cased `FULL`, it's
  a merge of the first two, and `full` is lost. A column whose counterpart it took is paired afresh.
- One is found only if, for each part, it explains more than half of the paired rows where that part
  isn't null, without recoding that part or cutting all of it away. A part that a prefix, a suffix or a
  shift in time only makes up for counts as cut away. A time of midnight doesn't, if some other time was kept.
- Of those that qualify, the one with the most parts wins, then the one that explains most rows,
  then the one that leaves most unchanged.
- The separator is the one that explains most rows, or a space if the contents show none.
- A `--pair` is refused if it has an unknown column, one that's used twice or is also in `--key`, over
  four parts, or parts on both sides. A heading with a `+` is tried whole first, even as a part. A
  named part is never taken for the key.
- A merge stands where its leftmost old column would. Parts are shown as exported, and a row counts as
  changed only if its joined parts differ from the other side.
- A split's row can be both unexplained and doubtful. Merges have no doubtful rows.
- Rules 8, 9 and 11 cover an amount that's a part of a merge. So `"Ann" + "-12"` → `"Ann12"` beside
  `"Bob" + "7"` → `"Bob7"` lost its sign, though dropped punctuation is otherwise only an alteration.

Accepting
- `--accept` takes one whole heading of the old export, so a `+` or an `=` is part of it. One that the
  old export lacks is refused. Naming a column twice is the same as naming it once.
- Accepted columns have their own closing list, whatever the answer, in the old columns' order and just
  after the place of the altered ones.
- A decimal mark that no old value shows is a guess if a number that depends on it changed or went through
  a formula. A guess about the old numbers bars accepting even where the report has no "Assumed:" line.
