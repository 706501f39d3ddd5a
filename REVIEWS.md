# Reviews

## 2027-01-07, at a79e203
I ran about 140 hand-made pairs of exports through the built program, many with `--accept`. They had
odd amounts, dates, keys, encodings and headings, and files that were cut short, linked or piped.
Some 2,000 drawn migrations with a known answer got no wrong yes. Some 64,000 drawn tables of odd
values, with merges and splits, gave no panic, and accepting every column only ever turned a maybe
into a yes. 300 columns, long text and 200,000 remapped ids each took under 3 s.

### Bugs, worst first
Unless it says otherwise, each export has the headings `id,v` and the ids 101, 102 and so on. The
values of `v` are listed in order, and one with a comma is quoted in the file.

**1. Amounts that were left out of a conversion to cents are counted as converted.**

    old:  12.50  7.25  310.75  48.10  1,50,000.50  2,75,000.25
    new:  1250   725   31075   4810   1,50,000.50  2,75,000.25

The answer should be no, by rule 11: the two largest balances, in Indian grouping, are now worth a
hundredth of what they were. Written as `150,000.50` and `275,000.25`, they do get a no. The program
says "multiplied by 100 (fits 6 rows, doesn't fit 0)" and shows neither row. It exits with 3, and with
`--accept v` it says yes and exits with 0.

The same happens if the last two are whole amounts in a spelling that README.md lists: `50-` and
`120-`, `−50` and `−120` (U+2212), or `USD 50` and `USD 120`. NOTES.md calls transforming only some of
a column's rows damage, and `-50` and `-120` get a no.

**2. Debts become credits unnoticed if the currency's letters touch the figures.**

    old:  RM12.50  -RM7.25  RM310.75  -RM48.10
    new:  1250     725      31075     4810

The answer should be no, by rule 8. README.md allows `-12` "with a currency", and by NOTES.md a minus
sign before the figures, with at most three letters, is a debt. This is how ringgit are usually written.
The program says `spaces and punctuation dropped, prefix "RM" removed`, and shows only `RM12.50` →
`1250`. It exits with 3, and with `--accept v`, 0. So it does for `-RM7.25` → `RM7.25` beside an
unchanged `RM12.50`, though with a space after `RM` that gets a no. Rule 11 is missed too:
`RM12.50` → `RM1250` twice, beside `RM7.25` unchanged twice, is "categories recoded".

**3. Old numbers that became dates can be accepted into a yes, if the dates are the wrong ones.**

    old:  44000       44000       44031       44031
    new:  2024-06-19  2024-06-19  2024-07-20  2024-07-20

These are spreadsheet days that were counted from 1904, so each is four years late. With `--accept v`
it should be a maybe at best, as README.md says of any "old numbers that became dates". The right
dates, 2020-06-18 and 2020-07-19, do stay a maybe. The program says "categories recoded", and yes.
It also accepts `5 7 12 20` → `1900-01-05 1900-01-07 1900-01-12 1900-01-20`, as padding and a prefix.

**4. A guessed decimal mark can be accepted into a yes, if the currency is in letters.**

    old:  EUR 1,659  EUR 1,729  EUR 1,599  EUR 1,812
    new:  1659       1729       1599       1812

With `--accept v` it should be a maybe, by rule 12 and README.md: no old value shows the mark, and if
these are fuel prices they've grown a thousandfold. `€1,659` → `1659` does stay a maybe. The program
says yes, with nothing on standard error.

**5. A decimal mark that was dropped from debts with a trailing minus isn't noticed.**

    old:  12.5-  7-  3.25-  100.1-  8.75-
    new:  -125   -7  -325   -1001   -875

The answer should be no, by rule 9, since they were scaled by 1, 10 and 100. By NOTES.md this is a
column of numbers, and `-12.5` and so on get a no. The program says `spaces and punctuation dropped,
prefix "-" added`. It exits with 3, and with `--accept v`, 0.

**6. A byte order mark and one stray byte make a sound file unreadable.** The old export is the bytes
`\xef\xbb\xbf"id","name"\n1,Jos\xe9\n2,Bob\n3,Cy\n`, and the new one has the same rows in UTF-8. They
should be compared, since NOTES.md allows stray bytes. The program exits with 2, saying that "an
unquoted cell contains a quote, on line 1". Without the quotes, the first heading is `ï»¿id`, so
`--accept id` is refused.

### Known gaps that could hurt, for the owner to decide
README.md or NOTES.md allows each of these. I saw them all.
- **`--accept` accepts lost amounts, if they recur.** Beside four balances that became cents, five rows
  of `9.99` became blank, or `#VALUE!`, or five of `50` became `0`. Each is a second explanation,
  "categories recoded", and gets a yes. So do `19.99`, `69.99` and `79.99` → `1998`, `6998` and `7998`,
  three times each, which is the usual slip of floats, and passes as tiers. This is the ticket's own use
  of `--accept`, where nobody reads the report. Should a column need a single formula to be accepted?
- **It also accepts other damage that passes as an edit or a recoding:** `USD 12.5` → `125` beside
  `USD 7` → `7`; `CHF-7.25` → `725`; `<5` → `5` and `~12` → `12`; recurring names cut to three letters;
  `14:45` → `02:45`; `05/01/65` → `2065-01-05`; and dates whose order of day and month no value shows.
- **A lost column can be accepted,** if an unrelated new one follows the same categories. A dropped
  `fee` that went with `status` was paired with a new `state_code`, as a recoding.
- **A duplicated id gets a yes,** with no option, if another column is unique. `customer` with 101, 102,
  103, 103, 104 and 105, beside distinct emails, is keyed by email, and 103 goes unmentioned.
- **Codes that lose a last zero get a yes,** as in the diagnosis `250.10` → `250.1`, or version `1.10`.
- **Only the old decimal mark counts as a guess.** `1250` → `1,250` gets a yes, though a new system
  with a decimal comma holds 1.25. Likewise, a local time that was just given a `Z` gets a yes.
- **First and last names in each other's columns get a yes,** as an intact `name → last + first`.
- **An export with no headings** has its first row taken for them, so damage in that row gets a yes.
- **Text padded with spaces,** as by a `CHAR(30)` column, gets a no, and is "LOST" if it was renamed.
  That errs on the safe side, but it can't be accepted.
