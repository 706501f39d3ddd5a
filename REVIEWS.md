# Reviews

## 2027-01-07, at a79e203
I ran about 140 hand-made pairs of exports through the built program, many with `--accept`. They had
odd amounts, dates, keys, encodings and headings, and files that were cut short, linked or piped.
Some 2,000 drawn migrations with a known answer got no wrong yes. Some 64,000 drawn tables of odd
values, with merges and splits, gave no panic, and accepting every column only ever turned a maybe
into a yes. 300 columns, long text and 200,000 remapped ids each took under 3 s.

### Bugs, worst first
Unless it says otherwise, each export has the headings `id,v` and the ids 101, 102 and so on. The
values of `v` are listed in order, and one with a comma is quoted in the file.

**1. Amounts that were left out of a conversion to cents are counted as converted.**

    old:  12.50  7.25  310.75  48.10  1,50,000.50  2,75,000.25
    new:  1250   725   31075   4810   1,50,000.50  2,75,000.25

The answer should be no, by rule 11: the two largest balances, in Indian grouping, are now worth a
hundredth of what they were. Written as `150,000.50` and `275,000.25`, they do get a no. The program
says "multiplied by 100 (fits 6 rows, doesn't fit 0)" and shows neither row. It exits with 3, and with
`--accept v` it says yes and exits with 0.

The same happens if the last two are whole amounts in a spelling that README.md lists: `50-` and
`120-`, `−50` and `−120` (U+2212), or `USD 50` and `USD 120`. NOTES.md calls transforming only some of
a column's rows damage, and `-50` and `-120` get a no.

**2. Debts become credits unnoticed if the currency's letters touch the figures.**

    old:  RM12.50  -RM7.25  RM310.75  -RM48.10
    new:  1250     725      31075     4810

The answer should be no, by rule 8. README.md allows `-12` "with a currency", and by NOTES.md a minus
sign before the figures, with at most three letters, is a debt. This is how ringgit are usually written.
The program says `spaces and punctuation dropped, prefix "RM" removed`, and shows only `RM12.50` →
`1250`. It exits with 3, and with `--accept v`, 0. So it does for `-RM7.25` → `RM7.25` beside an
unchanged `RM12.50`, though with a space after `RM` that gets a no. Rule 11 is missed too:
`RM12.50` → `RM1250` twice, beside `RM7.25` unchanged twice, is "categories recoded".

**3. Old numbers that became dates can be accepted into a yes, if the dates are the wrong ones.**

    old:  44000       44000       44031       44031
    new:  2024-06-19  2024-06-19  2024-07-20  2024-07-20

These are spreadsheet days that were counted from 1904, so each is four years late. With `--accept v`
it should be a maybe at best, as README.md says of any "old numbers that became dates". The right
dates, 2020-06-18 and 2020-07-19, do stay a maybe. The program says "categories recoded", and yes.
It also accepts `5 7 12 20` → `1900-01-05 1900-01-07 1900-01-12 1900-01-20`, as padding and a prefix.

**4. A guessed decimal mark can be accepted into a yes, if the currency is in letters.**

    old:  EUR 1,659  EUR 1,729  EUR 1,599  EUR 1,812
    new:  1659       1729       1599       1812

With `--accept v` it should be a maybe, by rule 12 and README.md: no old value shows the mark, and if
these are fuel prices they've grown a thousandfold. `€1,659` → `1659` does stay a maybe. The program
says yes, with nothing on standard error.

**5. A decimal mark that was dropped from debts with a trailing minus isn't noticed.**

    old:  12.5-  7-  3.25-  100.1-  8.75-
    new:  -125   -7  -325   -1001   -875

The answer should be no, by rule 9, since they were scaled by 1, 10 and 100. By NOTES.md this is a
column of numbers, and `-12.5` and so on get a no. The program says `spaces and punctuation dropped,
prefix "-" added`. It exits with 3, and with `--accept v`, 0.

**6. A byte order mark and one stray byte make a sound file unreadable.** The old export is the bytes
`\xef\xbb\xbf"id","name"\n1,Jos\xe9\n2,Bob\n3,Cy\n`, and the new one has the same rows in UTF-8. They
should be compared, since NOTES.md allows stray bytes. The program exits with 2, saying that "an
unquoted cell contains a quote, on line 1". Without the quotes, the first heading is `ï»¿id`, so
`--accept id` is refused.

### Known gaps that could hurt, for the owner to decide
README.md or NOTES.md allows each of these. I saw them all.
- **`--accept` accepts lost amounts, if they recur.** Beside four balances that became cents, five rows
  of `9.99` became blank, or `#VALUE!`, or five of `50` became `0`. Each is a second explanation,
  "categories recoded", and gets a yes. So do `19.99`, `69.99` and `79.99` → `1998`, `6998` and `7998`,
  three times each, which is the usual slip of floats, and passes as tiers. This is the ticket's own use
  of `--accept`, where nobody reads the report. Should a column need a single formula to be accepted?
- **It also accepts other damage that passes as an edit or a recoding:** `USD 12.5` → `125` beside
  `USD 7` → `7`; `CHF-7.25` → `725`; `<5` → `5` and `~12` → `12`; recurring names cut to three letters;
  `14:45` → `02:45`; `05/01/65` → `2065-01-05`; and dates whose order of day and month no value shows.
- **A lost column can be accepted,** if an unrelated new one follows the same categories. A dropped
  `fee` that went with `status` was paired with a new `state_code`, as a recoding.
- **A duplicated id gets a yes,** with no option, if another column is unique. `customer` with 101, 102,
  103, 103, 104 and 105, beside distinct emails, is keyed by email, and 103 goes unmentioned.
- **Codes that lose a last zero get a yes,** as in the diagnosis `250.10` → `250.1`, or version `1.10`.
- **Only the old decimal mark counts as a guess.** `1250` → `1,250` gets a yes, though a new system
  with a decimal comma holds 1.25. Likewise, a local time that was just given a `Z` gets a yes.
- **First and last names in each other's columns get a yes,** as an intact `name → last + first`.
- **An export with no headings** has its first row taken for them, so damage in that row gets a yes.
- **Text padded with spaces,** as by a `CHAR(30)` column, gets a no, and is "LOST" if it was renamed.
  That errs on the safe side, but it can't be accepted.

## 2027-01-07, at 928c1f7
The review above looked mostly at amounts and `--accept`, so this one looked at headings, keys, the
pairing of columns, dates, splits and very wide exports. I ran about 60 hand-made pairs of exports and
15 large ones. Of 2,500 drawn harmless migrations, with renamed, reordered, sparse and constant columns,
all but one got a yes. That one got a no, since a sparse column was paired with the wrong new one.
Nothing panicked. Line breaks inside cells, bytes that Windows-1252 lacks, numbers of 50,000 digits and
text cut at many widths gave no trouble. The code hasn't changed, so the six bugs above still stand.

### Bugs, worst first
The numbers go on from those above. A ` / ` stands between the lines of a file. Where only values are
listed, the headings are `id,v` and the ids are 101, 102 and so on. None of these needs `--accept`.

**7. Two swapped columns get a yes, if their headings differ by a symbol and the new ones changed case.**

    old:  id,Margin,Margin % / 1,120,12.5 / 2,340,8.1 / 3,75,22.4 / 4,910,5.9
    new:  id,margin,margin % / 1,12.5,120 / 2,8.1,340 / 3,22.4,75 / 4,5.9,910

It should be a maybe, as it is if the headings keep their case. NOTES.md says that "`Margin` can't go to
`Margin %` unnoticed". The program says `Margin → margin %: intact`, and yes. So it does if `Price ($)`
and `Price (€)` are swapped under `price ($)` and `price (€)`. The reverse happens too: a correct move
to `margin` and `margin_pct` gets a maybe, saying that the heading `Margin %` now names another column.

**8. The order of day and month is guessed into a yes, if one date stays in the old format.**

    old:  02/01/2021  03/01/2021  04/01/2021  05/01/2021
    new:  2021-01-02  2021-01-03  2021-01-04  05/01/2021

These are the firsts of February to May in the US, and three are now in January. It should be a maybe:
by NOTES.md, if neither column shows an order and it matters, the report says which it assumed. It does
so if the last value is converted too. The program says "the same date, written differently" and yes,
with no word of a guess. The right dates, `2021-02-01`, `2021-03-01` and `2021-04-01`, get a no, as "day
and month swapped". In the other direction, `2021-02-01` → `01/02/2021` and so on get a yes too, beside
an unchanged `05/01/2021`.

**9. Values that moved under the heading of an empty old column get a yes.**

    old:  id,debit,credit / 1,120, / 2,340, / 3,75, / 4,910,
    new:  id,credit / 1,120 / 2,340 / 3,75 / 4,910

Every debit is now a credit. It should be a maybe, since README.md says that values which moved under
another heading don't get a yes, and the heading `credit` is now over another column. The program says
`debit → credit: intact`, `credit: only in the old export, where it's empty`, and yes.

**10. Codes that a spreadsheet turned into dates get a yes.**

    old:  1.2.10    2.0.1  3.11.12   1.4.2  4.0.0  5.1.3
    new:  01/02/10  2.0.1  03/11/12  1.4.2  4.0.0  5.1.3

These are versions, as the four that can't be dates show, and two were ruined. By rule 6 it shouldn't be
a yes. The program says "the same date, written differently (fits 6 rows, doesn't fit 0)", and yes. So
it does for the bank sort codes `01-02-03` and `09-01-28` → `01/02/03` and `09/01/28`, beside an
unchanged `20-45-77`, `40-47-84` and `60-83-71`.

**11. Ids that gained two decimals are paired with the wrong rows.** The old export has `id,name` and
the ids 1 to 200, each named `n` and its remainder by 7. The new one is the same with the ids `1.00` to
`200.00`, as from a decimal column. With `--key id` it should be a yes, since each id is the same number
written differently, and `1.0` to `200.0` get one. The program pairs `100` with `1.00` and `200` with
`2.00`. It says that the ids were "divided by 100", that `name` is damaged, and that 198 rows are
missing. It exits with 1.

**12. A monthly table can't be paired by its dates once their format changes.** The old export has
`month,v` and the twelve months `01/01/2021`, `02/01/2021` to `12/01/2021`, with `v` the month's
remainder by 3. The new one has `2021-01-01`, `2021-02-01` to `2021-12-01`. NOTES.md lets a key's date
format be ignored, and only month first matches every key, so it should be a maybe that names that
assumption. The program exits with 2 and asks for `--key`. With `--key month` it says no, with all 12 rows
missing. Adding a row for `12/31/2021` to both gets a yes. Three stores by twelve months find no key either.

**13. A column that was only renamed is called damaged, though its exact copy is there.**

    old:  id,created,day / 1,2021-03-15 10:30,2021-03-15 / 2,2021-04-16 11:45,2021-04-16
            / 3,2021-05-17 09:10,2021-05-17 / 4,2021-06-18 17:05,2021-06-18
    new:  the same rows, under id,inserted_at,created_on

It should be a yes: no cell changed, and by NOTES.md headings only break ties. The program says
`created → created_on: DAMAGED`, with the time of day dropped, and `day: LOST`. It exits with 1.

**14. A wide survey takes nearly two minutes, however few rows it has.** Compare a file with itself that
has an id, 1,000 columns of answers drawn from 1 to 5, and 100 rows. It's 205 KB, so seconds should do.
The program says yes after 104 s on four cores. With 1,000 rows, 300 columns take 10 s and 600 take 40 s.

**15. A split that could have been cut elsewhere gets a yes, if its separator overlaps itself.**

    old:  id,p / 1,Oslo - Bergen / 2,Rome - - Pisa / 3,Bern - Chur / 4,Graz - Linz
    new:  id,x,y / 1,Oslo,Bergen / 2,Rome -,Pisa / 3,Bern,Chur / 4,Graz,Linz

It should be a maybe, by rule 13, since row 2 could as well be `Rome` + `- Pisa`. The program says
`Split at " - "`, intact, and yes. So it does for `cc___d` → `cc_` + `d`, split at `__`.

### Known gaps that could hurt, for the owner to decide
README.md or NOTES.md allows each of these. I saw them all.
- **Text garbled by the wrong code page gets a yes.** An old export in Windows-1251 with `Иван`, against
  a new one in UTF-8 with `Èâàí`, is intact, since the program misreads it just as the migration did.
  The report's first line does say how it was read. The correct migration gets a no.
- **A column that shows both decimal marks gets a yes on a guess.** `1,659` → `1659` is "the same number"
  beside an unchanged `12,5` and `1.5`, with no "Assumed:" line.
- **Dates with a two-digit year first are read with it last.** So `21-03-15` → `21-Mar-15` gets a yes,
  though March 2021 became March 2015. And `15/03/21` → `0021-03-15` can be accepted, as "century added".
- **Parts joined by a point are compared as one number.** So chapter `4` + verse `10` → `4.1` gets a yes,
  as does splitting `12.50` into `12` dollars and `5` cents.
- **Swapped columns get a yes if their headings lost accents,** as when the values of `Débit` went under
  `credit`, and those of `Crédit` under `debit`.
- **A surname `"NULL"` that became blank gets a yes,** even if the old export quotes it.
- **An untouched export gets a no if a heading happens to end in `ID`.** `AMOUNT_PAID` with one repeated
  amount is taken for the key, over a unique `NAME`. `--key` can name the right one.
- **Some harmless changes to a key leave its rows "missing",** even with `--key`: timestamps that became
  Unix times, and the ids 1 to 1500 once those from `1,000` on are grouped.
- **Spreadsheet times with a time of day aren't read.** `2021-03-15 10:30` → `44270.4375` gets a no.
