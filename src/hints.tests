fn hints_for(key: [Text], matches: [Text]) -> Hints {
  read(exports.parse("id,a=b\n"), exports.parse("c,id\n"), key, matches)
}

test "columns are named by their headings" {
  expect hints_for(["id", "id=id"], ["a=b=c"]) == Hints {
    key: [ColumnPair { before: 0, after: 1 }],
    matches: [ColumnPair { before: 1, after: 0 }],
  }
}

test "an unknown heading, or a column with two counterparts, is refused" {
  expect hints_for(["c"], []) fails BadHint {
    reason: `the old export has no column "c". It has id, a=b`,
  }

  expect hints_for(["id"], ["id=c"]) fails BadHint {
    reason: `the column "id" is given two counterparts`,
  }
}
