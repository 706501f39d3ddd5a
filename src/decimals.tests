const points = Marks { before: :point, after: :point }

fn fate_of(before: Str, after: Str) -> Fate? { points.fate(Cell { before, after }) }

test "an amount is followed into any spelling" {
  expect fate_of("-0.50", each("-0.5", "(0,50)", "0.50-", "USD -.5", "-000.50", "0.50 CR")) == :kept
  expect fate_of("0.50", each("50", "050", "+5", "USD 50", "-0.50", "0,50-", "5E+1")) == :rescaled
  expect fate_of("0.50", each("0", "1", "0.51", "USD 7")) == :other_digits
  expect fate_of("0.50", each("", "low", "T1")) == :no_number
}

test "either of CR and DR may be the credit" {
  expect fate_of(each("7.25 CR", "7.25 DR"), each("7.25", "-7.25")) == :kept
}

test "whole numbers and words have no decimals" {
  expect fate_of(each("7", "1,250", "t.b.d.", "1.2.3", ""), "1") is none
}

test "amounts with a unit show their decimal mark" {
  expect likely_mark(["0", "1,250 kg", "2,5 kg"]) == :comma
  expect likely_mark(["0", "1,250 kg"]) == :point
}

test "any two values have a fate or none" (before: Text, after: Text, marks: Marks) {
  _ = marks.fate(Cell { before, after })
}
