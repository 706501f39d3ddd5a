import ./fixtures { scatter }
import ./tables { Side }

fn matched(before: Export, after: Export) -> List<Text> {
  (old_side, new_side, pairs) = (Side(before), Side(after), fixtures.in_order(before.row_count()))
  match_columns(Tables { before: old_side, after: new_side, pairs }, []).map(found => {
    "{before.columns[found.columns.before[0]].heading} {after.columns[found.columns.after[0]].heading} {found.basis}"
  })
}

test "columns are matched by their contents, whatever their headings say" {
  before = fixtures.export("first,last,price,flag,dropped", 400, at => {
    "ann{at},lee{at},{scatter(at, 1, 900)},{scatter(at, 2, 2)},{scatter(at, 3, 2)}"
  })

  after = fixtures.export("added,c,cents,first,last", 400, at => {
    "{scatter(at, 4, 2)},{["no", "yes"][scatter(at, 2, 2)]},{scatter(at, 1, 900) * 100},lee{at},ANN{at}"
  })

  expect matched(before, after)
    == ["first last contents", "last first contents", "price cents contents", "flag c contents"]
}

test "columns that differ in one row are told apart" {
  before = fixtures.export("a,b", 1000, at => "x{at},{if at == 501 { "y" } else { "x{at}" }}")
  after = fixtures.export("a,b", 1000, at => "{if at == 501 { "y" } else { "x{at}" }},x{at}")
  expect matched(before, after) == ["a b contents", "b a contents"]
}

test "a sparse column and one with many categories are found" {
  before = fixtures.export(
    "note,town",
    3000,
    at => "{if at % 700 == 9 { "n{at}" } else { "" }},t{at % 750}",
  )
  after = fixtures.export(
    "x,y",
    3000,
    at => "{scatter(at % 750, 1, 1_000_000)},{if at % 700 == 9 { "n{at}" } else { "" }}",
  )
  expect matched(before, after) == ["note y contents", "town x contents"]
}

test "headings break ties, and match what contents can't" {
  before = fixtures.export("home,work,Pass Word", 20, at => "{at},{at},p{at}")
  after =
    fixtures.export("work_no,home_no,password", 20, at => "{at},{at},{scatter(at, 1, 99_999)}")
  expect matched(before, after)
    == ["home home_no contents", "work work_no contents", "Pass Word password heading"]
}

test "leftover columns go to the heading that's most like their own" {
  before = fixtures.export("Fee,Fee %", 20, at => "p{at},q{at}")
  after =
    fixtures.export("fee %,fee", 20, at => "{scatter(at, 1, 99_999)},{scatter(at, 2, 99_999)}")
  expect matched(before, after) == ["Fee fee heading", "Fee % fee % heading"]
}
