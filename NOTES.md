# Notes

## Open questions
- SPEC.md doesn't say when a migration "worked". The command can't know whether scaled numbers or
  recoded categories were intended, so it has three answers: yes, maybe and no.
- SPEC.md doesn't name a file format. Exports are delimited text with a row of headings.

## Rules that must always hold
1. Every transformation I'm shown comes with exact counts of the rows it fits and the rows it doesn't.
2. Two distinct old values that became one new value are always reported as a loss, however well
   the change is explained.
3. Rows with a duplicate or blank key are never paired.
4. No row goes unmentioned: each is paired, or reported as missing, added, duplicated or keyless.
5. A row is listed as unexplained exactly when none of its column's explanations fits it.
6. I'm never told "yes" when something was lost, unexplained or left uncompared.
7. My exports are only read, never changed.
