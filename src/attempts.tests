import ./fixtures

// Returns the separator for a merge of two parts, given each row's parts and whole.
fn separator_for(rows: Size, row: fn(Int) -> (Text, Text)) -> Text {
  old_rows = fixtures.export("a;b", rows, at => row(at).0)
  new_rows = fixtures.export("id;c", rows, at => "{at};{row(at).1}")
  (before, after, pairs) = (Side(old_rows), Side(new_rows), fixtures.in_order(rows))
  Tables { before, after, pairs }.best_separator(Link {
    before: [0, 1],
    after: [1],
  }).columns.separator
}

test "the separator that explains most rows is taken, however narrowly" (seed: u8) {
  between = List.filled_by(301, at => ["-", ", "][fixtures.scatter(at, seed, 2)])
  expect separator_for(301, at => ("a{at};b{at}", "A{at}{between[at]}B{at}"))
    == if between.count(used => used == "-") > 150 { "-" } else { ", " }
}

test "a separator is found from the one row that has both parts" {
  found = separator_for(2000, at => {
    if at == 777 { return ("a;b", "a/b") }
    (if at % 2 == 0 { "n{at};" } else { ";n{at}" }, "n{at}")
  })

  expect found == "/"
}

test "a separator that's shown beats a space that explains as much" {
  expect separator_for(9, at => ("2021-3;{at + 1}", "2021-3-0{at + 1}")) == "-"
}

test "it's a space if the contents show none" {
  whole = each("x-y", "")
  expect separator_for(9, at => ("a{at};b{at}", whole)) == " "
}
