fn joined_cells(columns: [Size]) -> List<Text> {
  export = exports.parse("a,b,c\nAnn,J,Lee\nBob,NULL,Ray\n,N/A,\\N\nnull,,\nAnn,J,Lee\n")
  column = Link { before: columns, after: [0], separator: ", " }.old_column(export)
  List.filled_by(export.row_count(), row => copy column.cell(row))
}

test "parts are joined in order, leaving out nulls" {
  expect joined_cells([2, 0, 1]) == ["Lee, Ann, J", "Ray, Bob", "N/A", "", "Lee, Ann, J"]
}

test "a column that stands alone keeps its nulls" {
  expect joined_cells([1]) == ["J", "NULL", "N/A", "", "J"]
}

test "links overlap if they share a column of the same export" {
  merge = Link { before: [1, 2], after: [3] }
  expect merge.overlaps(each(Link { before: [2], after: [0] }, Link { before: [0], after: [4, 3] }))
  expect not merge.overlaps(Link { before: [3], after: [1, 2] })
}
