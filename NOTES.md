# Notes

## Rules that must always hold
1. Every transformation I'm shown comes with exact counts of the rows it fits and the rows it doesn't.
2. Two distinct old values that became one new value are always reported as a loss, however well
   the change is explained. In a merge, old values are distinct if any part differs, even if only in
   how a null is spelled.
3. Rows with a duplicate or blank key are never paired.
4. No row goes unmentioned: each is paired, or reported as missing, added, duplicated or keyless.
5. A row is listed as unexplained exactly when none of its column's explanations fits it.
6. I'm never told "yes" when something was lost, unexplained or left uncompared.
7. My exports are only read, never changed.
8. In a column of numbers, if some values lost their minus sign while positive ones stayed positive,
   the answer is no, whatever else was done to the column.
9. In a column of numbers, if dropping the decimal mark scaled the values by different factors, the
   answer is no.
10. Amounts that were only scaled by one factor, even -1, or written in another notation, aren't said
    to have lost their sign or decimal mark.
11. An amount that missed a conversion isn't excused. Amounts with decimals of which only some were
    scaled or negated get a no, however often they recur. And where two different amounts became cents,
    in a column in which most values are amounts, a nonzero one that didn't is never counted as
    converted or recoded.
12. I'm never told "yes" on a guess about whether my old numbers were dates, or about their decimal mark.
    Nor am I on a guess about the order of day and month, unless I accept the column.
13. I'm told "yes" about a merge or split only if every row's joined parts have the same value as the
    other side, and no row could have been split another way.
14. Every old column that has values is compared exactly once, alone or as a part, or is reported as lost.
15. Accepting a column never changes the key, the pairing, an explanation or a count.
16. Without `--accept`, no column is accepted, and any altered one keeps the answer from being yes.

## Other rules
Reading
- An export is delimited text with a row of headings.
- Cells are separated by commas, semicolons, tabs or bars. Blank lines are skipped. A row with the
  wrong number of cells, a stray quote or a NUL byte is refused. If two separators fit equally well, a
  tab is preferred, then a bar, then a semicolon.
- A file that isn't UTF-8 is read as Windows-1252, and the report says so. If most of what isn't ASCII
  is UTF-8, only the stray bytes are read that way.
- A blank or repeated heading gets its column's number, as in `name#3`.
- An empty cell, `NULL`, `null` and `\N` are nulls. `N/A`, `n/a`, `NA`, `NaN`, `nan`, `None` and `-` count
  as missing values too, but changing one is an alteration, and one can be a key.
- Each column's decimal mark and order of day and month come from its own values. If they don't show
  it, the mark is a point, and the order is the other column's. If neither shows an order and it
  matters, the report says which it assumed, and the column is at best altered. It can be accepted.
  If both columns have unclear dates, it matters if some row kept its day or instant under just one order.
- So `1.338` → `1338` beside an unchanged `788` is a dropped mark. `8,249.1` → `8,2491` is "divided by
  1,000" with a decimal comma, if that fits every row.
- A column that would be intact but for a guess about its old numbers is altered, and ends with a line
  that begins "Assumed:". One that's altered or damaged anyway has no such line.
- A value with a leading plus or a needless leading zero is a code, and not a number. But `05` from
  `0.5` is a number in a column that lost its sign, its decimal mark or all its punctuation. So if
  every amount had two decimals, `0.50` → `050` and `-0.75` → `-075` are "multiplied by 100".
- If a column's day and month changed places, a date that was left alone, such as `04/03/2021`, is now
  the wrong date.
- A time with no zone is taken as UTC. Two spellings of one instant are the same date.

Keys
- The first column named like an id is preferred to one that happens to be unique, as long as it
  has at least half as many shared keys and most of its rows have distinct ones.
- A key is passed over if one that the other columns back far better pairs the rows differently.
- If an old key has several new counterparts that are equally good, an exact copy is preferred.
- A key of two or three columns is sought only if no single column is good enough. A row lacks such
  a key only if every part is null.
- Case, outer spaces and leading zeros in a key are ignored if more keys then match. Date formats,
  punctuation or everything but the digits are ignored only if over twice as many do.
- Unpaired rows aren't compared. But if the rows of one duplicated key now spell it, or a part of it,
  in fewer ways than they did, that's reported as a loss.

Columns
- Headings only break ties, and pair leftover columns that have the same one, the most exact first.
- Headings match most exactly if they're identical, then if they differ only in case, then in spaces or
  underscores too, and then in other punctuation or symbols.
- A heading has moved if a new column other than its counterpart has it, and more exactly. So `Margin`
  can't go to `Margin %` unnoticed. That covers the key, so id → legacy_id beside a new id is a maybe,
  but not columns that the user paired. It hasn't moved if that new column's heading matches that of
  its own counterpart better, as `margin` does when `Margin %` became `margin_pct` beside `Margin`.
- A column that had values, and now has only missing ones, is damaged.
- An old column with no counterpart is a loss unless it held only nulls. A new one doesn't affect
  the answer.
- A transformation also fits a row that it doesn't apply to, such as a blank among numbers, if that
  row was left alone. But a factor or an offset doesn't fit a value that it can't read, if that has a
  digit from 1 to 9. A number that it did convert fits even if it's spelled as before, as `1,250` is
  when it's divided by 1,000 and given a decimal comma.
- Further explanations are sought for the rows that the best one misses. A lone exception is left
  unexplained, and a factor, offset or affix has to be confirmed by more than one value.
- Each of these is only an alteration: a recurring whole number or text that became another, a whole
  category that became blank, and a prefix or suffix that only some values had, as in `~12` → `12`
  beside `7`.
- A recoded category needs two rows, and two thirds of its rows agreeing. A value seen once is
  recoded only where every recurring category was. If most rows have a value of their own, it needs five.
- These are never recoded categories, however often they recur: a date that became another date, even
  a placeholder such as `9999-12-31`; an amount with a point or a comma that now has other digits,
  unless it's a bare whole number; and text that kept its ASCII, with three letters or more, but not
  its accents. Nor does a recoding replace damage that fits most of a column's distinct values.
- In a column of numbers, an amount written with decimals that became another number is a recoded
  category only if every nonzero amount with decimals became a bare whole number with other digits, as
  when prices became tiers. Zeros at either end don't count, so `10.00` → `1` has the same digits.
- In a column of numbers, if two different nonzero numbers were multiplied by 100, or two were divided by
  it, no nonzero number is a recoded category. Nor is a nonzero amount with decimals beside any other
  factor, which takes two numbers to show if it's a power of ten and otherwise three. If one with decimals
  kept its value there, no whole number is a recoded category either.
- A recoding doesn't fit such a number even if it was left alone, nor any other value that was left
  alone, isn't a plain number and has a digit from 1 to 9. If a removed suffix of zeros would fit one,
  it's called a division.
- Two amounts confirm a factor of 100 even if more rows were recoded. Another factor then takes three.
- In a column of `USD 9.99` or `2,5 kg`, no amount is a recoded category if two moved to or from cents and
  another didn't. Bare codes such as `01` don't show such a move there.
- If two amounts moved to or from cents, and a text edit fits one that didn't, as in `64 kr` → `64kr`
  beside `7.25 kr` → `725kr`, a column with no other damage is called inconsistent.
- Truncation, rounding, swapped dates, overwriting, garbling, and lost accents, zeros, times, zones
  or centuries are damage even if nothing collapsed. So is transforming only some of a column's rows.
- If some amounts with decimals became other numbers, and a nonzero one kept its value, a column with
  no other damage is called inconsistent. That goes for a column of `USD 9.99` or `2,5 kg` too, and for
  a removed prefix or suffix if it left the same digits, as in `0.25` → `25`.
- A dropped sign or decimal mark is damage in a column of numbers, which is one where more than half of
  the old export's rows hold a number, leaving out missing values. One factor that fits as many rows
  is the better explanation.
- A debt has a minus sign or a dash before or after its figures, brackets around them, or `CR` or `DR`
  after them, with at most three letters in all. `C-12`, `12-A` and `12,-` aren't debts. If a column has
  a debt, then values such as `+7`, `007` and `USD 7` count toward its being one of numbers.
- Letters may touch the figures of a debt that has a dash or brackets, as in `-RM7.25`, `(kr7)` and `R7-`.
  Values such as `RM12.50` and `E11.9` are codes, unless a debt in their column has letters before its
  figures. In a column of numbers, they count as positive ones where lost signs are sought.
- Dropping `CR`, `DR` or a trailing dash, even from `2019-`, is a lost sign. So is -1 recoded as 9 beside
  positive codes. If every amount has `CR` or `DR`, and both are dropped, the `CR` rows are listed.
- Either of `CR` and `DR` may be the debt, so an amount that has one, before or after, never counts as
  negated.
- A negative number that an offset carried past zero, or that became a date, is only altered.
- Under a text edit or a recoding, a negative number lost its sign if it's now written just as a
  positive one is, apart from its figures. So `USD 12` beside `USD 7` did, and `12 CR` beside `7` didn't.
  Likewise, `12.5` → `USD 125` lost its decimal mark if `7` → `USD 7`.
- Text cut to fewer than four characters isn't called truncated, since it's likelier a code.
- If no rows were paired, the answer is never yes.

Merges and splits
- A merge is sought only if some part would otherwise be lost, and a split only if some part would be
  only in the new export. Neither takes a column from the key, from `--pair` or from an intact pair.
- It may take its single column from an altered or damaged pair, unless that pair's other column is no
  part and explains more rows. So if `first`, `last` and `full` became only an upper-cased `FULL`, it's
  a merge of the first two, and `full` is lost.
- One is reported only if, for each part, it explains more than half of the paired rows where that part
  isn't null, without recoding or cutting that part away. A part that a prefix, a suffix or a shift in
  time only makes up for counts as cut away. A time of midnight doesn't, if some other time was kept.
- A part is cut away only if none of it is left. So a merge whose towns were truncated to `Po` and `Sp`
  is found, and shows as damaged.
- Of those that qualify, the one with the most parts wins, then the one that explains most rows,
  then the one that leaves most unchanged. A column whose counterpart it took is paired afresh.
- The separator is the one that explains most rows, or a space if the contents show none.
- A `--pair` is refused if it has an unknown column, one that's used twice or is also in `--key`, over
  four parts, or parts on both sides. A heading with a `+` is tried whole first, even as a part. A
  named part is never taken for the key.
- A merge stands where its leftmost old column would. Parts are shown as exported, and a row counts as
  changed only if its joined parts differ from the other side.
- A split's row can be both unexplained and doubtful. Merges have no doubtful rows.
- The heading of a merge or split has moved if that of any of its old columns has.
- Rules 8, 9 and 11 cover an amount that's a part of a merge. So `"Ann" + "-12"` → `"Ann12"` beside
  `"Bob" + "7"` → `"Bob7"` lost its sign, though dropped punctuation is otherwise only an alteration.

Accepting
- `--accept` takes one whole heading of the old export, so a `+` or an `=` is part of it. One that the
  old export lacks is refused. Naming a column twice is the same as naming it once.
- A named column that would be altered is accepted, even if it's in the key, and no longer keeps the
  answer from being yes. Naming any other changes nothing. Added rows and moved headings still give a maybe.
- Accepted columns have their own closing list, whatever the answer, in the old columns' order and just
  after the place of the altered ones.
- `--accept` doesn't lift rule 13, or what rule 12 says of numbers. An altered merge or split stays altered, and so does a column
  whose old numbers were read by a guess. A line on standard error says why.
- Its old numbers were read by a guess if they were taken for Unix or spreadsheet times. They also were
  if no old value shows the decimal mark, and one that depends on it changed or went through a formula.
  That holds whether or not the column has an "Assumed:" line.
