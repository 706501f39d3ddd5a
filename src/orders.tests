// A bar stands between a row's columns.
fn examples(rows: [(Str, Str)]) -> List<Example> {
  rows.map(((parts, whole)) => Example { parts: parts.split_text("|"), whole })
}

fn likeliest(rows: [(Str, Str)]) -> List<Size>? {
  copy try propose(examples(rows), rows[0].0.split('|').count()).first()
}

test "a part shows in its whole, whatever became of its case, accents, punctuation or end" {
  row = each(
    ("José", "LEE, JOSE"),
    ("Müller", "Ann MÃ¼ller"),
    ("O'Neil", "AnnONeil"),
    ("€", "12 €"),
    ("007", "B-7"),
    ("Portland", "118 Harbour Road, Po"),
  )
  expect presence(examples([row])) is not none
}

test "a column that shows in a third of its rows or fewer is no part" {
  expect presence(examples([("ab", "ab c"), ("d", "e"), ("f", "NULL")])) is none
  expect presence(examples([("ab", "ab c"), ("d", "e")])) == 1.0
  expect presence([]) is none
}

test "parts are put in the order that they have in the whole" {
  rows = [("Ann|x|Lee|NULL|Dr", "DR LEE ANN"), ("Bob|y|Ray|J|", "RAY BOB J")]
  expect likeliest(rows) == [4, 2, 0, 3]
}

test "short parts that show in each other are still put in order" {
  rows = [("1|2021|2", "2021-02-01"), ("20|2020|12", "2020-12-20"), ("2|2012|1", "2012-01-02")]
  expect likeliest(rows) == [1, 2, 0]
}

test "parts that never have values together keep the order of their columns" {
  expect likeliest([("a|", "a"), ("|b", "b")]) == [0, 1]
}

test "a column that spells the whole alone is no part of it" {
  expect propose(examples([("ann lee|ann|lee", "ann lee")]), 3) == [[1, 2]]
}
