// Helpers that several modules' tests share.
import random
import ./cells { Cell }
import ./comparisons { Comparison }
import ./exports { Export }
import ./hints { Hints }
import ./links { ColumnPair }
import ./pairing { RowPair }

// Reads a column's old values and its new ones, which are each given with a bar between them.
pub fn cells_of(before: Str, after: Str) -> List<Cell> {
  (olds, news) = (before.split('|').list(), after.split('|').list())
  List.filled_by(olds.size, at => Cell { before: olds[at], after: news[at] })
}

// Compares a migration of one column beside a key, given each old value with its new one. The
// whole list is exported `repeats` times, and the column's finding comes after the key's.
pub fn compare_column(values: [(Text, Text)], repeats: Size = 1) -> Comparison {
  rows = values.size * repeats
  before = export("id;v", rows, at => "k{at};{values[at % values.size].0}")
  after = export("id;v", rows, at => "k{at};{values[at % values.size].1}")
  comparisons.compare(before, after, Hints { key: [ColumnPair { before: 0, after: 0 }] })
}

pub fn in_order(rows: Size) -> List<RowPair> {
  List.filled_by(rows, row => RowPair { before: row, after: row })
}

// Builds an export from its headings, and a function that writes each row.
pub fn export(headings: Str, rows: Size, row: fn(Int) -> Text) -> Export {
  exports.parse(csv_text(headings, rows, row)) catch e { panic("{e.reason}") }
}

pub fn csv_text(headings: Str, rows: Size, row: fn(Int) -> Text) -> Text {
  "{headings}\n{List.filled_by(rows, at => row(at)).join("\n")}\n"
}

// A number below `limit` that looks unrelated to the row, and to that of any other stream.
pub fn scatter(row: Int, stream: Int, limit: Int) -> Int {
  var rng = random.stream(stream, row)
  rng.below(limit)
}
