import ./fixtures { cells_of }
import ./text_edits { Ends }

fn fate_of(before: Str, after: Str) -> Fate? { fate(Cell { before, after }, Reader {}) }

test "an amount is followed into any spelling" {
  expect fate_of("-0.50", each("-0.5", "(0,50)", "0.50-", "USD -.5", "-000.50", "0.50 CR")) == :kept
  expect fate_of("0.50", each("50", "050", "+5", "USD 50", "-0.50", "0,50-", "5E+1")) == :rescaled
  expect fate_of("0.50", each("0", "1", "0.51", "USD 7")) == :other_digits
  expect fate_of("0.50", each("", "low", "T1")) == :no_number
}

test "either of CR and DR may be the credit" {
  expect fate_of(each("7.25 CR", "7.25 DR"), each("7.25", "-7.25")) == :kept
}

test "whole numbers and words have no decimals" {
  expect fate_of(each("7", "1,250", "t.b.d.", "1.2.3", ""), "1") is none
}

test "any two values have a fate or none" (before: Text, after: Text, reader: Reader) {
  _ = fate(Cell { before, after }, reader)
}

fn is_mixed(before: Str, after: Str, rules: [Rule] = []) -> Bool {
  are_prices_mixed(rules, cells_of(before, after), Reader {})
}

test "only a nonzero amount with decimals shows that a conversion left some out" {
  expect is_mixed("9.99|4.50", each("999|4.50", "-9.99|4.5", "7|USD 4.50"))
  expect not is_mixed("9.99|0.00|5|4.50", "999|0.00|5|free")
  expect not is_mixed("5|4.50", "500|4.50")
}

test "digits that went with an affix aren't a conversion, but a point that did is" {
  rules = [Rule.edited([:remove_ends(Ends { prefix: "0.", suffix: ".99" })])]
  expect not is_mixed("9.99|4.50", "9|4.50", rules)
  expect is_mixed("0.25|4.50", "25|4.50", rules)
}

fn misses_move(before: Str, after: Str, is_numeric: Bool = true) -> Bool {
  is_move_missed(cells_of(before, after), Reader { is_numeric })
}

test "an amount missed the move if it's now of any other size, or is gone" {
  expect misses_move("1.25|7|USD 9", "125|700|{each("9", "USD 9", "0", "", "#VALUE!")}")
  expect misses_move("125|700|9", "1.25|7|9")
}

test "zeros, words and other spellings miss nothing" {
  expect not misses_move("1.25|7|0|TBD|-3|1 234.56", "125|700||open|300 D|1 23456")
}

test "it takes two different amounts that made the same move" {
  expect not misses_move("7|7.00|0|9", "700|700|0.0|9")
  expect not misses_move("7|800|9", "700|8|9")
}

test "bare codes show no move, outside a column of numbers" {
  expect not misses_move("01|02|09", "100|200|999", is_numeric: false)
}
