// What one paired row holds in an old column and in a new one.
pub data Cell { before: Str, after: Str }

pub fn Cell.is_changed(self) -> Bool { @before != @after }

// The same row as it was exported, with a value for each column of a merge or a split.
pub data Parts { before: List<Str>, after: List<Str> }

pub fn undivided(rows: [Cell]) -> List<Parts> {
  rows.map(cell => Parts { before: [cell.before], after: [cell.after] })
}

// These can only mean that there's no value.
pub fn is_null(value: Str) -> Bool { value is "" | "NULL" | "null" | `\N` }

// These usually mean that too, but "NA" is also Namibia.
pub fn is_missing(value: Str) -> Bool {
  is_null(value) or value is "N/A" | "n/a" | "NA" | "NaN" | "nan" | "None" | "-"
}
