import ./fixtures

// Whether rows that have the same key of two parts collapsed. A bar comes between the rows.
fn collapsed(before: Str, after: Str, text: Str = "key") -> Bool {
  (old_export, new_export) = (export_of(before), export_of(after))
  group = Group { before: all_rows(old_export), after: all_rows(new_export) }
  key = List.filled_by(2, at => ColumnPair { before: at, after: at })
  find(old_export, new_export, key, Map.of_pairs([(copy text, copy group)])) == [group]
}

fn export_of(rows: Str) -> Export {
  lines = rows.split('|').list()
  fixtures.export("a,b", lines.size, at => lines[at])
}

fn all_rows(export: Export) -> List<Size> { List.filled_by(export.row_count(), row => Size(row)) }

test "keys collapsed if they have fewer spellings than they had" {
  expect collapsed("007,x|7,x", each("7,x", "7,x|7,x"))
  expect collapsed("007,x|07,x|7,x", "07,x|7,x|7,x")
  expect collapsed("07,x|7,x|7,X", "07,x|7,X|7,X")
}

test "one part may collapse while another keeps the keys distinct" {
  expect collapsed("007,x|7,X", "7,x|7,X")
}

test "keys that were only duplicated, respelled, lost or blank didn't collapse" {
  expect not collapsed("7,x|7,x", "7,x")
  expect not collapsed("007,x|7,x", "07,x|7,x")
  expect not collapsed("007,x|7,x", "")
  expect not collapsed("NULL,|,", ",|,", text: "")
}
