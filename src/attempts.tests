import ./fixtures
import ./tables { Side }

// Returns the separator for a merge of two parts, given each row's parts and whole.
fn separator_for(rows: Size, row: fn(Int) -> (Text, Text)) -> Text {
  old_rows = fixtures.export("a;b", rows, at => row(at).0)
  new_rows = fixtures.export("id;c", rows, at => "{at};{row(at).1}")
  (before, after, pairs) = (Side(old_rows), Side(new_rows), fixtures.in_order(rows))
  merge = Link { before: [0, 1], after: [1] }
  best_separator(Tables { before, after, pairs }, merge).columns.separator
}

test "the separator that explains most rows is taken, however narrowly" (seed: u8) {
  between = List.filled_by(301, at => ["-", ", "][fixtures.scatter(at, seed, 2)])
  expect separator_for(301, at => ("a{at};b{at}", "A{at}{between[at]}B{at}"))
    == if between.count(used => used == "-") > 150 { "-" } else { ", " }
}

test "a separator is found from the one row that has both parts" {
  found = separator_for(2000, at => {
    if at == 777 { return ("a;b", "a/b") }
    (if at % 2 == 0 { "n{at};" } else { ";n{at}" }, "n{at}")
  })

  expect found == "/"
}

test "a separator that's shown beats a space that explains as much" {
  expect separator_for(9, at => ("2021-3;{at + 1}", "2021-3-0{at + 1}")) == "-"
}

test "it's a space if the contents show none" {
  whole = each("x-y", "")
  expect separator_for(9, at => ("a{at};b{at}", whole)) == " "
}

// Tries ten rows of parts and wholes as a merge, or the other way round as a split.
fn confirms(is_split: Bool, row: fn(Int) -> (Text, Text)) -> Bool {
  count = row(0).0.split(';').count()
  parts = fixtures.export(["a", "b", "c"][..count].join(";"), 10, at => row(at).0)
  wholes = fixtures.export("id;whole", 10, at => "{at};{row(at).1}")
  places = List.filled_by(count, at => Size(at))
  (before, after) = if is_split { (Side(wholes), Side(parts)) } else { (Side(parts), Side(wholes)) }
  columns = if is_split {
    Link { before: [1], after: places }
  } else {
    Link { before: places, after: [1] }
  }

  pairs = fixtures.in_order(10)
  tables = Tables { before, after, pairs }
  is_confirmed(tables, best_separator(tables, columns))
}

test "most rows have to be explained, and half isn't most" {
  (is_split, right) = (each(false, true), each(5, 6))
  expect confirms(is_split, at => ("a{at};b{at}", if at < right { "a{at} b{at}" } else { "{at}" }))
    == (right == 6)
}

test "a sparse part is judged by its own rows" {
  (is_split, right) = (each(false, true), each(0, 1, 2))
  confirmed = confirms(is_split, at => {
    (
      "a{at};{if at < 3 { "b{at}" } else { "NULL" }}",
      if at < right { "a{at} b{at}" } else { "a{at}" },
    )
  })

  expect confirmed == (right == 2)
}

test "a part with no values, or parts that were recoded, aren't confirmed" {
  is_split = each(false, true)
  expect not confirms(is_split, at => ("a{at};", "a{at}"))
  expect not confirms(is_split, at => ("a{at % 2};b", ["left", "right"][at % 2]))
}

test "a part may be truncated, but not cut away" {
  width = each(5, 6, 7, 8, 9)
  expect confirms(false, at => ("road{at};{at}town", "road{at} {at}town".first_chars(width)))
    == (width > 6)
}

test "a part that never varies is confirmed only if it shows in the whole" {
  is_split = each(false, true)
  (parts, whole, is_shown) = each(
    ("#;US", "# US", true),
    ("#;US", "#", false),
    ("US;#", "#", false),
    ("#;US;Earth", "#", false),
    ("#;-", "#", false),
  )
  confirmed = confirms(is_split, at => (parts.replace("#", "A{at}"), whole.replace("#", "A{at}")))
  expect confirmed == is_shown
}

test "a time that was dropped, or that a shift makes up for, is cut away" {
  is_split = each(false, true)
  time = each("09:00", "00:00", "0#:30")
  expect not confirms(is_split, at => {
    ("2021-03-2{at};{time.replace("#", "{at}")}", "2021-03-2{at}")
  })
}

test "a time that's mostly midnight isn't cut away" {
  is_split = each(false, true)
  expect confirms(is_split, at => {
    time = if at == 8 { "09:30" } else { "00:00" }
    ("2021-03-2{at};{time}", "2021-03-2{at}T{time}")
  })
}

test "a formula that explains most rows counts, even if a recoding explains them all" {
  is_split = each(false, true)
  expect confirms(is_split, at => {
    (parts, whole) = if at < 3 { ("waco;tx", "waco texas") } else { ("reno;nv", "reno nv") }
    if is_split { (parts.upper_ascii(), whole) } else { (parts, whole.upper_ascii()) }
  })
}
