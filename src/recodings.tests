fn changes_of(rows: [(Str, Str, Int)]) -> List<Change> {
  rows.map(((before, after, count)) => Change { cell: Cell { before, after }, rows: count })
}

fn recoding(rows: [(Str, Str, Int)]) -> Text {
  all = changes_of(rows)
  some(:recoded(found)) = propose_recoding(all, old_totals(all)) else return "none"
  found.codes.map((before, after) => "{before}>{after}").join(" ")
}

test "each category gets the code that most of its rows have" {
  expect recoding([("Y", "1", 9), ("N", "0", 5), ("Y", "0", 2)]) == "Y>1 N>0"
  expect recoding([("Y", "1", 5), ("Y", "0", 5)]) == "none"
}

test "values that never recur aren't categories" {
  expect recoding([("Ann", "x", 1), ("Bob", "y", 1)]) == "none"
}

test "a value that occurs once is recoded only if the categories around it were" {
  expect recoding([("a", "1", 4), ("b", "2", 1)]) == "a>1 b>2"
  expect recoding([("a", "1", 4), ("c", "c", 4), ("b", "2", 1)]) == "a>1"
}

test "a missing value may be respelled, or given a default" {
  all = changes_of([("", "0", 3), ("NULL", "", 1), ("N/A", "7", 1), ("5", "0", 2)])
  expect propose_fillings(all, old_totals(all)) == [:filled("", "0"), :filled("NULL", "")]
}
