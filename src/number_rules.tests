// Describes the proposed rules that fit all of the rows.
fn guesses(rows: [(Str, Str)]) -> List<Text> {
  sample = rows.map(((before, after)) => Cell { before, after })
  propose(sample, sample, NumberRule {})
    .filter(rule => sample.all(cell => rule.fits(cell)))
    .map(rule => rule.describe())
}

test "each change to a number is recognized" {
  expect guesses([("1,200.50", "1200.5")]) == ["the same number, written differently"]
  expect guesses([("$12.50", "1250")]) == [`multiplied by 100, "$" removed`]
  expect guesses([("1250", "1.25"), ("n/a", "n/a")]) == ["divided by 1,000"]
  expect guesses([("5", "-5")]) == ["multiplied by -1"]
  expect guesses([("1.26", "1.3"), ("1.24", "1.2")]) == ["rounded to 1 decimal place"]
  expect guesses([("1.9", "1"), ("-2.9", "-2")]) == ["truncated to 0 decimal places"]
  expect guesses([("4111111111111111", "4.11111E+15")]) == ["rounded to 6 significant digits"]
  expect guesses([("1", "1001"), ("2", "1002"), ("70", "1070")]) == ["increased by 1,000"]
}

test "an unusual factor is found from several rows" {
  expect guesses([("10.01", "12.01"), ("99.99", "119.99"), ("5", "6")])
    == ["multiplied by 1.2, rounded to 2 decimal places"]
  expect guesses([("100", "1.67"), ("90", "1.5"), ("1000", "16.67")])
    == ["divided by 60, rounded to 2 decimal places"]
}

expect guesses([("17", "4"), ("230", "911"), ("5", "68")]).is_empty()

test "numbers too long for a float are compared exactly" {
  expect not NumberRule {}.fits(Cell { before: "9007199254740993", after: "9007199254740992" })
}

test "rounding agrees with whole-number arithmetic" {
  for cents in -60..=60 {
    for thirds in -4..=4 {
      (before, after) = ("{Number.of(cents, -2)}", "{Number.of(thirds, -1)}")
      cell = Cell { before, after }
      rule = NumberRule { operation: :divide(Number.of(3)) }
      expect rule.fits(cell) == (cents == thirds * 30)
      expect NumberRule { ..rule, rounding: :cut(1) }.fits(cell) == (cents / 30 == thirds)
      expect NumberRule { ..rule, rounding: :nearest(1) }.fits(cell)
        == ((cents - thirds * 30).abs() <= 15)
    }
  }
}

test "numbers of any size can be examples" (rows: List<(i16, i16, i16, i16)>) {
  texts = rows.map(((a, b, c, d)) => ("{a}e-{Int(b).abs() % 400}", "{c}e+{Int(d).abs() % 400}"))
  _ = guesses(texts.map(((before, after)) => (before[..], after[..])))
}
