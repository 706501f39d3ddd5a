import ./fixtures

fn is_partial(before: Str, after: Str, is_numeric: Bool = true) -> Bool {
  rows = fixtures.cells_of(before, after)
  Scales { marks: Marks { before: :point, after: :point }, is_numeric }.is_partly_made(rows)
}

test "an amount missed the move if it's now of any other size, or is gone" {
  expect is_partial("1.25|7|USD 9", "125|700|{each("9", "USD 9", "0", "", "#VALUE!")}")
  expect is_partial("125|700|9", "1.25|7|9")
}

test "zeros, words and other spellings miss nothing" {
  expect not is_partial("1.25|7|0|TBD|-3|1 234.56", "125|700||open|300 D|1 23456")
}

test "it takes two different amounts that made the same move" {
  expect not is_partial("7|7.00|0|9", "700|700|0.0|9")
  expect not is_partial("7|800|9", "700|8|9")
}

test "bare codes show no move, outside a column of numbers" {
  expect not is_partial("01|02|09", "100|200|999", is_numeric: false)
}
