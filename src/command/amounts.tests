// The command's reports on amounts' signs and decimal marks.
import server/scenarios
import ../main { expect_column, expect_ending, expect_orders, expect_report, orders }

const balance = "balance → amount"

test "debts that became credits are damage" with scenarios {
  expect_column(
    balance,
    "-12.50|7.00|-130.25|1.10|48.10|0.00",
    "12.50|7.00|130.25|1.10|48.10|0.00",
    1,
    [
      "Best: sign dropped (fits 6 rows, doesn't fit 0)",
      "  2 rows lost the sign",
      `    key "101" (old line 2; new line 2): "-12.50" → "12.50"`,
      `    key "103" (old line 4; new line 4): "-130.25" → "130.25"`,
    ],
  )
}

test "debts that became credits in cents are damage" with scenarios {
  expect_column(
    balance,
    "-12.50|7.00|-130.25|1.10|48.10|61.75",
    "1250|700|13025|110|4810|6175",
    1,
    [
      "Best: multiplied by 100, sign dropped (fits 6 rows, doesn't fit 0)",
      "  2 rows lost the sign",
      `    key "101" (old line 2; new line 2): "-12.50" → "1250"`,
      `    key "103" (old line 4; new line 4): "-130.25" → "13025"`,
    ],
  )
}

test "debts that lost their parentheses are damage" with scenarios {
  expect_column(
    balance,
    "(12.50)|7.00|(130.25)||48.10|(61.75)",
    "12.50|7.00|130.25||48.10|61.75",
    1,
    [
      "Best: sign dropped (fits 6 rows, doesn't fit 0)",
      "  3 rows lost the sign",
      `    key "101" (old line 2; new line 2): "(12.50)" → "12.50"`,
      `    key "103" (old line 4; new line 4): "(130.25)" → "130.25"`,
      `    key "106" (old line 7; new line 7): "(61.75)" → "61.75"`,
    ],
  )
}

test "debts with a minus sign at the end are debts too" with scenarios {
  expect_column(balance, "12-|7|130-|1|48|61", "12|7|130|1|48|61", 1, [
    "Best: spaces and punctuation dropped (fits 6 rows, doesn't fit 0)",
    "  2 rows lost the sign",
    `    key "101" (old line 2; new line 2): "12-" → "12"`,
    `    key "103" (old line 4; new line 4): "130-" → "130"`,
  ])
}

test "debts lose their sign, though their currency touches the figures, and codes don't"
    with scenarios {
  unit = each("RM", "R", "kr")
  columns: List<(Str, Str, Str)> = [
    ("balance", "{unit}12.50|-{unit}7.25|{unit}310.75|-{unit}48.10", "1250|725|31075|4810"),
    ("diagnosis", "E11.9|J45.20|K21.0|M54.50", "E119|J4520|K210|M5450"),
  ]

  ending = """
      balance → balance: DAMAGED
        Best: spaces and punctuation dropped, prefix "{unit}" removed (fits 4 rows, doesn't fit 0)
          2 rows lost the sign
            key "102" (old line 3; new line 3): "-{unit}7.25" → "725"
            key "104" (old line 5; new line 5): "-{unit}48.10" → "4810"
      diagnosis → diagnosis: altered
        Best: spaces and punctuation dropped (fits 4 rows, doesn't fit 0)
          4 rows changed, such as "E11.9" → "E119"

    Did the migration work? No.
      Damaged columns: balance
      Altered columns: diagnosis
    """
  expect_orders(columns, 1, ending, "--accept balance")
}

test "such debts lose their sign if they keep their currency, too" with scenarios {
  before = orders([("balance", "RM12.50|-RM7.25|RM310.75|-RM48.10")])
  after = orders([("balance", "RM12.50|RM7.25|RM310.75|RM48.10")])
  expect_report(before, after, "--accept balance", 1, ["2 rows lost the sign"])
}

test "a lost sign is reported under an edit or a recoding too" with scenarios {
  expect_column(balance, "-12|7|13|1|48|61", "X12|X7|X13|X1|X48|X61", 1, [
    `Best: spaces and punctuation dropped, prefix "X" added (fits 6 rows, doesn't fit 0)`,
    "  1 row lost the sign",
    `    key "101" (old line 2; new line 2): "-12" → "X12"`,
  ])
  expect_column(balance, "-10|20|20|-10|20|20", "12|24|24|12|24|24", 1, [
    "Best: categories recoded (fits 6 rows, doesn't fit 0)",
    `  "20" → "24" (4 rows)`,
    `  "-10" → "12" (2 rows)`,
    "  2 rows lost the sign",
    `    key "101" (old line 2; new line 2): "-10" → "12"`,
    `    key "104" (old line 5; new line 5): "-10" → "12"`,
  ])
}

test "one factor for every amount is only an alteration" with scenarios {
  before = "-12.50|7.00|-130.25|1.10|48.10|61.75"
  expect_column(balance, before, "-1250|700|-13025|110|4810|6175", 3, [
    "Best: multiplied by 100 (fits 6 rows, doesn't fit 0)",
    `  6 rows changed, such as "-12.50" → "-1250"`,
  ])
  expect_column(balance, before, "12.50|-7.00|130.25|-1.10|-48.10|-61.75", 3, [
    "Best: multiplied by -1 (fits 6 rows, doesn't fit 0)",
    `  6 rows changed, such as "-12.50" → "12.50"`,
  ])
  expect_column(balance, "-1.5|-7|-13|0|-48|-61", "1.5|7|13|0|48|61", 3, [
    "Best: multiplied by -1 (fits 6 rows, doesn't fit 0)",
    `  5 rows changed, such as "-1.5" → "1.5"`,
  ])
}

test "an offset that carries numbers past zero is only an alteration" with scenarios {
  expect_column(balance, "-12|7|-13|1|48|61", "261|280|260|274|321|334", 3, [
    "Best: increased by 273 (fits 6 rows, doesn't fit 0)",
    `  6 rows changed, such as "-12" → "261"`,
  ])
}

test "cents with a leading zero are only multiplied, beside debts too" with scenarios {
  columns: List<(Str, Str, Str)> = [
    ("balance", "0.50|-12.25|7.00|-0.75|103.10", "050|-1225|700|-075|10310"),
  ]

  ending = """
      balance → balance: altered
        Best: multiplied by 100 (fits 5 rows, doesn't fit 0)
          5 rows changed, such as "0.50" → "050"

    Did the migration work? Maybe. No loss was found, but check that this is what you intended.
      Altered columns: balance
    """
  expect_orders(columns, 3, ending)
}

test "amounts that lost their decimal mark are damage" with scenarios {
  expect_column(balance, "12.5|7|130.25|1.125|48.1|60", "125|7|13025|1125|481|60", 1, [
    "Best: decimal mark dropped (fits 6 rows, doesn't fit 0)",
    "  4 rows lost the decimal mark",
    `    key "101" (old line 2; new line 2): "12.5" → "125"`,
    `    key "103" (old line 4; new line 4): "130.25" → "13025"`,
    `    key "104" (old line 5; new line 5): "1.125" → "1125"`,
    `    key "105" (old line 6; new line 6): "48.1" → "481"`,
  ])
}

test "amounts that lost their decimal comma are damage" with scenarios {
  half = each("5", "05")
  expect_column(balance, "12,5|7|130,25|1,75|0,5|60", "125|7|13025|175|{half}|60", 1, [
    "Best: decimal mark dropped (fits 6 rows, doesn't fit 0)",
    "  4 rows lost the decimal mark",
    `    key "101" (old line 2; new line 2): "12,5" → "125"`,
    `    key "103" (old line 4; new line 4): "130,25" → "13025"`,
    `    key "104" (old line 5; new line 5): "1,75" → "175"`,
    "    key \"105\" (old line 6; new line 6): \"0,5\" → \"{half}\"",
  ])
}

test "a lost decimal mark and a lost sign are reported together" with scenarios {
  expect_column(balance, "-12.5|-7|0.00|0.25|48.0|60", "125|7|000|025|48|60", 1, [
    "Best: decimal mark dropped, sign dropped (fits 6 rows, doesn't fit 0)",
    "  3 rows lost the decimal mark or lost the sign",
    `    key "101" (old line 2; new line 2): "-12.5" → "125"`,
    `    key "102" (old line 3; new line 3): "-7" → "7"`,
    `    key "104" (old line 5; new line 5): "0.25" → "025"`,
  ])
}

test "a lost decimal mark is reported under an edit too" with scenarios {
  expect_column(balance, "12.5|-7|13|1|48|61", "X125|X7|X13|X1|X48|X61", 1, [
    `Best: spaces and punctuation dropped, prefix "X" added (fits 6 rows, doesn't fit 0)`,
    "  2 rows lost the decimal mark or lost the sign",
    `    key "101" (old line 2; new line 2): "12.5" → "X125"`,
    `    key "102" (old line 3; new line 3): "-7" → "X7"`,
  ])
}

test "phone numbers that lost their punctuation are only altered" with scenarios {
  before = "555-0101|555.0102|555-0177|555-0190|555-0123|555 0148"
  expect_column("phone → contact", before, "5550101|5550102|5550177|5550190|5550123|5550148", 3, [
    "Best: spaces and punctuation dropped (fits 6 rows, doesn't fit 0)",
    `  6 rows changed, such as "555-0101" → "5550101"`,
  ])
}

test "numbers whose decimal mark no value shows are altered, and the guess is reported"
    with scenarios {
  columns: List<(Str, Str, Str)> = [
    ("fuel", "1,659|1,729|1,810|1,659", "1659|1729|1810|1659"),
    ("weight", "1.250|2.375|12.000|800", "1.25|2.375|12|800"),
  ]

  ending = """
      fuel → fuel: altered
        Best: the same number, written differently (fits 4 rows, doesn't fit 0)
          4 rows changed, such as "1,659" → "1659"
        Assumed: the old decimal mark is a point, which no value shows
      weight → weight: altered
        Best: the same number, written differently (fits 4 rows, doesn't fit 0)
          2 rows changed, such as "1.250" → "1.25"
        Assumed: the old decimal mark is a point, which no value shows

    Did the migration work? Maybe. No loss was found, but check that this is what you intended.
      Altered columns: fuel, weight
    """
  expect_orders(columns, 3, ending)
}

test "a column is intact if one value shows its mark, or if it was left alone" with scenarios {
  columns: List<(Str, Str, Str)> = [
    ("sales", "1,659|1,200,000|810|52,000", "1659|1200000|810|52000"),
    ("weight", "1.250|0.375|12.000|800", "1.25|0.375|12|800"),
    ("stock", "3,400|7,125|9,990|15", "3,400|7,125|9,990|15"),
  ]

  ending = """
      sales → sales: intact
        Best: the same number, written differently (fits 4 rows, doesn't fit 0)
          3 rows changed, such as "1,659" → "1659"
      weight → weight: intact
        Best: the same number, written differently (fits 4 rows, doesn't fit 0)
          2 rows changed, such as "1.250" → "1.25"
      stock → stock: intact
        Best: unchanged (fits 4 rows, doesn't fit 0)

    Did the migration work? Yes. Every row was paired, and every value is intact.
    """
  expect_orders(columns, 0, ending)
}

test "rounded weights are damage, beside a column that was emptied" with scenarios {
  before = """
    id,weight,country
    101,12.34,UK
    102,7.28,UK
    103,310.76,UK
    104,48.11,UK
    105,5.99,UK
    106,64.03,UK
    107,21.47,UK
    108,9.50,UK
    """
  after = """
    id,weight,country
    101,12.3,
    102,7.3,
    103,310.8,
    104,48.1,
    105,6.0,
    106,64.0,
    107,21.5,
    108,9.5,
    """
  ending = """
      weight → weight: DAMAGED
        Best: rounded to 1 decimal place (fits 8 rows, doesn't fit 0)
          7 rows lost digits
            key "101" (old line 2; new line 2): "12.34" → "12.3"
            key "102" (old line 3; new line 3): "7.28" → "7.3"
            key "103" (old line 4; new line 4): "310.76" → "310.8"
            key "104" (old line 5; new line 5): "48.11" → "48.1"
            key "105" (old line 6; new line 6): "5.99" → "6.0"
            and 2 more (--all lists them)
      country → country: DAMAGED
        Matched by heading, since the contents don't show it
        Best: categories recoded (fits 8 rows, doesn't fit 0)
          "UK" → "" (8 rows)
        Emptied: none of its rows has a value now

    Did the migration work? No.
      Damaged columns: weight, country
    """
  expect_ending(before, after, "", 1, ending)
}
