fn hints_for(key: [Text], matches: [Text]) -> Hints {
  read(exports.parse("id,a=b\n"), exports.parse("c,id\n"), key, matches)
}

test "columns are named by their headings" {
  expect hints_for(["id", "id=id"], ["a=b=c"]) == Hints {
    key: [ColumnPair { before: 0, after: 1 }],
    matches: [Link { before: [1], after: [0] }],
  }
}

test "an unknown heading, or a column with two counterparts, is refused" {
  expect hints_for(["c"], []) fails BadHint {
    reason: `the old export has no column "c". It has id, a=b`,
  }

  expect hints_for(["id"], ["id=c"]) fails BadHint {
    reason: `the column "id" is given two counterparts`,
  }
}

test "an intended column is named by one whole heading of the old export" {
  before = exports.parse("a,b,a=b,b+a\n")
  expect read_intended(before, ["b+a", "a", "a=b"]) == [3, 0, 2]
  expect read_intended(before, ["a", "a+b"]) fails BadHint {
    reason: `the old export has no column "a+b". It has a, b, a=b, b+a`,
  }
}

fn hints_with_parts(key: [Text], matches: [Text]) -> Hints {
  read(exports.parse("a,b,c,d,e,a+b\n"), exports.parse("x,y,z,y+z\n"), key, matches)
}

test "parts are named in order, and a heading with a + is tried whole first" {
  (option, before, after) = each<(Text, List<Size>, List<Size>)>(
    ("d+c+b+a=x", [3, 2, 1, 0], [0]),
    ("c=z+x", [2], [2, 0]),
    ("a+b=y+z", [5], [3]),
    ("a+b+c=y+z", [5, 2], [3]),
    ("e+d+c+a+b=x", [4, 3, 2, 5], [0]),
  )
  expect hints_with_parts([], [option]).matches == [Link { before, after }]
}

test "parts that are unknown, too many, on both sides or used twice are refused" {
  (key, matches, reason) = each<(List<Text>, List<Text>, Text)>(
    ([], ["a+f=x"], `the old export has no column "f". It has a, b, c, d, e, a+b`),
    ([], ["a=x+"], `the new export has no column "". It has x, y, z, y+z`),
    (["a=x+y"], [], `the new export has no column "x+y". It has x, y, z, y+z`),
    ([], ["e+d+c+b+a=x"], `"e+d+c+b+a" has more than 4 parts`),
    ([], ["c+d=x+y"], `"c+d=x+y" has parts on both sides`),
    ([], ["c+c=x"], `the column "c" is given two counterparts`),
    ([], ["c+d=x", "d+c=x"], `the column "c" is given two counterparts`),
    ([], ["c=x+y", "d=y"], `the column "y" is given two counterparts`),
    (["c=x"], ["c+d=y"], `the column "c" is given two counterparts`),
    (["c=x"], ["c=x+y"], `the column "c" is given two counterparts`),
  )
  expect hints_with_parts(key, matches) fails BadHint { reason }
}
