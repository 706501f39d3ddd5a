import ./fixtures

test "alike rows are merged, and the commonest come first" {
  (before, after) = (Column.of(["a", "b", "b", "b"]), Column.of(["x", "y", "x", "y"]))
  expect between(before, after, fixtures.in_order(4))
      .map(change => "{change.cell.before}{change.cell.after}{change.rows}")
    == ["by2", "ax1", "bx1"]
}

test "a sample stands for as many rows as the whole" {
  changes =
    List.filled_by(1000, at => Change { cell: Cell { before: "", after: "" }, rows: 1000 - at })
  expect sample(changes, 40).size == 40
  expect row_count(sample(changes, 40)) == row_count(changes)
}

test "a spread has no position twice" (size: u16, limit: u8) {
  positions = spread(size, limit)
  expect Set.of(positions).size == min(size, Int(limit))
  expect positions.all(at => 0 <= at < size)
}
