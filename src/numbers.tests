fn reading(text: Str, mark: Mark = :point) -> Text {
  amount = read(text, mark) else return "no number"
  "{amount.number}{amount.symbol}"
}

test "numbers are read as people write them" {
  expect reading("1234.50") == "1,234.50"
  expect reading("1.234,5 €", :comma) == "1,234.5€"
  expect reading("1 234 567") == "1,234,567"
  expect reading("($12.00)") == "-12.00$"
  expect reading("$-.05") == "-0.05$"
  expect reading("1.2E+3") == "1,200"
  expect reading("15e-3") == "0.015"
}

test "codes and malformed numbers aren't numbers" {
  text =
    each("", ".", "-", "--1", "007", "+441234", "12E3", "1,23", "1,234,", "1.2.3", "1e+9999", "$")
  expect reading(text) == "no number"
}

test "a column's values show its decimal mark" {
  expect likely_mark(["1,234", "2,5"]) == :comma
  expect likely_mark(["1,234", "2.5"]) == :point
  expect likely_mark(["1,234"]) == :point
  expect likely_mark(["n/a"]) is none
}

test "a number reads back as it's shown" (digits: Int, exponent: i8) {
  number = Number.of(digits, exponent)
  text = "{number}"
  expect read(text, :point)?.number.reduced() == number.reduced()
}

test "arithmetic agrees with whole numbers of thousandths" (a: i32, b: i32) {
  (x, y) = (Number.of(a, -3), Number.of(b, -1))
  expect x.minus(y).reduced() == Number.of(Int(a) - Int(b) * 100, -3).reduced()
  expect x.times(y).reduced() == Number.of(Int(a) * Int(b), -4).reduced()
  expect x.compare_size(y) == (Int(a).abs() - Int(b).abs() * 100).sign()
}

test "any text is read or refused" (text: Text, mark: Mark) { _ = reading(text, mark) }

test "any text is read or refused as having lost its mark" (text: Text, mark: Mark, places: i8) {
  _ = read_unmarked(text, mark, places)
}
