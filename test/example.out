Old: old.csv, 11 rows, 6 columns
New: new.csv, 9 rows, 5 columns
Key: id → customer_no (ignoring case, outer spaces and leading zeros)

Rows
  Paired: 8
  Missing from the new export: 1 old row
    key "10" (old line 12)
  Not paired, because the key is duplicated: 2 old rows, 1 new row
    key "9" (old lines 10, 11; new line 6)

Columns
  id → customer_no: altered
    Best: padded with zeros to a width of 4 (fits 8 rows, doesn't fit 0)
      8 rows changed, such as "1" → "0001"
  name → full_name: altered
    Best: trimmed (fits 8 rows, doesn't fit 0)
      2 rows changed, such as "Ann Lee " → "Ann Lee"
  joined → since: DAMAGED
    Best: day and month swapped where the day is 12 or less (fits 8 rows, doesn't fit 0)
      4 rows got the wrong date
        key "2" (old line 3; new line 7): "03/04/2020" → "2020-03-04"
        key "4" (old line 5; new line 10): "01/11/2021" → "2021-01-11"
        key "6" (old line 7; new line 2): "09/05/2022" → "2022-09-05"
        key "8" (old line 9; new line 4): "02/01/2024" → "2024-02-01"
  balance → cents: DAMAGED
    Best: multiplied by 100 (fits 7 rows, doesn't fit 1)
      7 rows changed, such as "12.50" → "1250"
    Unexplained: 1 row
      key "5" (old line 6; new line 9): "48.10" → "4180"
  status → state: DAMAGED
    Best: categories recoded (fits 8 rows, doesn't fit 0)
      "active" → "A" (4 rows)
      "closed" → "I" (2 rows)
      "paused" → "I" (2 rows)
    Lost: 2 distinct old values collapsed into 1
      "closed", "paused" → "I"
  fax: LOST, since no new column corresponds to it

Did the migration work? No.
  Missing from the new export: 1 old row
  Not paired, because the key is duplicated: 2 old rows, 1 new row
  Lost columns: fax
  Damaged columns: joined, balance, status
  Altered columns: id, name
