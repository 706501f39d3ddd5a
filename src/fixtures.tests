// Helpers that several modules' tests share.
import random
import ./exports { Column, Export }
import ./pairing { RowPair }

pub fn column(cells: [Text]) -> Column {
  var values = Map<Text, ()>()
  value_ids = cells.map(cell => Size(values.position_or_insert(cell, ())))
  Column { heading: "column", values: values.keys(), value_ids }
}

pub fn in_order(rows: Size) -> List<RowPair> {
  List.filled_by(rows, row => RowPair { before: row, after: row })
}

// Builds an export from its headings, and a function that writes each row.
pub fn export(headings: Str, rows: Size, row: fn(Int) -> Text) -> Export {
  exports.parse(csv_text(headings, rows, row)) catch e { panic("{e.reason}") }
}

pub fn csv_text(headings: Str, rows: Size, row: fn(Int) -> Text) -> Text {
  "{headings}\n{List.filled_by(rows, at => row(at)).join("\n")}\n"
}

// A number below `limit` that looks unrelated to the row, and to that of any other stream.
pub fn scatter(row: Int, stream: Int, limit: Int) -> Int {
  var rng = random.stream(stream, row)
  rng.below(limit)
}
