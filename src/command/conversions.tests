// The command's reports on amounts that missed a conversion.
import server/scenarios
import ../main { expect_ending, expect_orders, expect_report, orders }

test "recurring prices of which only some became cents are damage" with scenarios {
  columns: List<(Str, Str, Str)> = [
    (
      "price",
      "9.99|19.99|49.50|4.25|12.75|9.99|19.99|49.50|4.25|12.75",
      "999|1999|49.50|4.25|12.75|999|1999|49.50|4.25|12.75",
    ),
  ]

  ending = """
      price → price: DAMAGED
        Best: unchanged (fits 6 rows, doesn't fit 4)
        Also: multiplied by 100 (fits 4 rows, doesn't fit 6), explaining 4 more
          key "101" (old line 2; new line 2): "9.99" → "999"
          key "102" (old line 3; new line 3): "19.99" → "1999"
          key "106" (old line 7; new line 7): "9.99" → "999"
          key "107" (old line 8; new line 8): "19.99" → "1999"
        Inconsistent: its rows weren't all treated alike

    Did the migration work? No.
      Damaged columns: price
    """
  expect_orders(columns, 1, ending)
}

test "a recurring price that alone became negative or zero is unexplained" with scenarios {
  columns: List<(Str, Str, Str)> = [
    (
      "price",
      "9.99|19.99|49.50|4.25|9.99|19.99|49.50|4.25",
      "-9.99|19.99|49.50|4.25|-9.99|19.99|49.50|4.25",
    ),
    ("fee", "1.50|2.75|3.20|6.40|1.50|2.75|3.20|6.40", "1.50|2.75|3.20|0|1.50|2.75|3.20|0"),
  ]

  ending = """
      price → price: DAMAGED
        Best: unchanged (fits 6 rows, doesn't fit 2)
        Unexplained: 2 rows
          key "101" (old line 2; new line 2): "9.99" → "-9.99"
          key "105" (old line 6; new line 6): "9.99" → "-9.99"
      fee → fee: DAMAGED
        Best: unchanged (fits 6 rows, doesn't fit 2)
        Unexplained: 2 rows
          key "104" (old line 5; new line 5): "6.40" → "0"
          key "108" (old line 9; new line 9): "6.40" → "0"

    Did the migration work? No.
      Damaged columns: price, fee
    """
  expect_orders(columns, 1, ending)
}

test "prices that all became tiers, and flags that became -1, are recoded" with scenarios {
  columns: List<(Str, Str, Str)> = [
    ("plan", "4.99|39.95|179.50|4.99|39.95|179.50|4.99|39.95|179.50", "1|2|3|1|2|3|1|2|3"),
    ("active", "1|0|0|1|1|0|1|0|0", "-1|0|0|-1|-1|0|-1|0|0"),
  ]

  ending = """
      plan → plan: altered
        Best: categories recoded (fits 9 rows, doesn't fit 0)
          "4.99" → "1" (3 rows)
          "39.95" → "2" (3 rows)
          "179.50" → "3" (3 rows)
      active → active: altered
        Best: categories recoded (fits 9 rows, doesn't fit 0)
          "1" → "-1" (4 rows)

    Did the migration work? Maybe. No loss was found, but check that this is what you intended.
      Altered columns: plan, active
    """
  expect_orders(columns, 3, ending)
}

test "half-converted amounts are inconsistent, even if one general rule covers them"
    with scenarios {
  (olds, news) = each(
    ("0.25|0.75|1.50|2.25", "25|75|1.50|2.25"),
    ("9,99 kr|4,25 kr|7 kr|8 kr", "-9,99 kr|4,25 kr|7 kr|8 kr"),
  )
  before = orders([("price", "{olds}|{olds}")])
  after = orders([("price", "{news}|{news}")])
  expect_report(before, after, "", 1, [
    "price → price: DAMAGED",
    "Inconsistent: its rows weren't all treated alike",
  ])
}

test "a recurring price that missed the move to cents is unexplained" with scenarios {
  (price, lost) = each(("9.99", ""), ("9.99", "#VALUE!"), ("50", "0"))
  olds = "12.50|7.25|310.75|48.10{"|{price}".repeat(4)}"
  news = "1250|725|31075|4810{"|{lost}".repeat(4)}"
  ending = """
      price → price: DAMAGED
        Best: multiplied by 100 (fits 4 rows, doesn't fit 4)
          4 rows changed, such as "12.50" → "1250"
        Unexplained: 4 rows
          key "105" (old line 6; new line 6): "{price}" → "{lost}"
          key "106" (old line 7; new line 7): "{price}" → "{lost}"
          key "107" (old line 8; new line 8): "{price}" → "{lost}"
          key "108" (old line 9; new line 9): "{price}" → "{lost}"

    Did the migration work? No.
      Damaged columns: price
    """
  expect_orders([("price", olds, news)], 1, ending, "--accept price")
}

test "whole prices beside cents aren't categories, though codes beside tens are" with scenarios {
  columns: List<(Str, Str, Str)> = [
    ("price", "10|20|45|30|10|20|45|30", "1000|20|4500|3000|1000|20|4500|3000"),
    ("region", "1|1|2|2|2|9|9|9", "10|10|20|20|20|99|99|99"),
  ]

  ending = """
      price → price: DAMAGED
        Best: multiplied by 100 (fits 6 rows, doesn't fit 2)
          6 rows changed, such as "10" → "1000"
        Unexplained: 2 rows
          key "102" (old line 3; new line 3): "20" → "20"
          key "106" (old line 7; new line 7): "20" → "20"
      region → region: accepted
        Best: categories recoded (fits 8 rows, doesn't fit 0)
          "2" → "20" (3 rows)
          "9" → "99" (3 rows)
          "1" → "10" (2 rows)

    Did the migration work? No.
      Damaged columns: price
      Accepted columns: region
    """
  expect_orders(columns, 1, ending, "--accept price --accept region")
}

test "a recoding doesn't cover a price that a factor left alone" with scenarios {
  (olds, news) = ("9.99|19.99|49.50|tbc", "-9.99|-19.99|49.50|open")
  before = orders([("price", "{olds}|{olds}")])
  expect_report(before, orders([("price", "{news}|{news}")]), "", 1, [
    "Best: multiplied by -1 (fits 4 rows, doesn't fit 4)",
    "Also: categories recoded (fits 2 rows, doesn't fit 6), explaining 2 more",
    "Unexplained: 2 rows",
  ])
}

test "amounts that missed a move to or from cents get a no in any spelling" with scenarios {
  (olds, news, line) = each(
    ("1000|20|4500|3000", "10|20|45|30", "Best: divided by 100 (fits 6 rows, doesn't fit 2)"),
    ("USD 12.50|USD 7.25|USD 3.10|USD 9.99", "1250|725|310|", "Unexplained: 2 rows"),
    ("9.99|19.99|3.35|12.50-", "999|1999|335|12.50-", "Unexplained: 2 rows"),
    (
      "12.50 kr|7.25 kr|3.10 kr|64 kr",
      "1250kr|725kr|310kr|64kr",
      "Inconsistent: its rows weren't all treated alike",
    ),
  )
  before = orders([("price", "{olds}|{olds}")])
  expect_report(before, orders([("price", "{news}|{news}")]), "--accept price", 1, [line])
}

test "a renamed column of whole prices that missed cents is still found" with scenarios {
  before = orders([("price", "1|1|2|2|9|9|9|9|9")])
  expect_report(before, orders([("cents", "100|100|200|200|||||")]), "", 1, [
    "price → cents: DAMAGED",
    "Unexplained: 5 rows",
  ])
}

test "amounts that were left out of a move to cents don't fit it, however they're spelled"
    with scenarios {
  (first, second) = each(
    ("1,50,000.50", "2,75,000.25"),
    ("150,000.50", "275,000.25"),
    ("50-", "120-"),
    ("−50", "−120"),
    ("USD 50", "USD 120"),
  )
  olds = "12.5|7.2|310.75|48.1|64|TBD|{first}|{second}"
  news = "1250|720|31075|4810|6400|TBD|{first}|{second}"
  ending = """
      balance → balance: DAMAGED
        Best: multiplied by 100 (fits 6 rows, doesn't fit 2)
          5 rows changed, such as "12.5" → "1250"
        Also: unchanged (fits 3 rows, doesn't fit 5), explaining 2 more
          key "107" (old line 8; new line 8): "{first}" → "{first}"
          key "108" (old line 9; new line 9): "{second}" → "{second}"
        Inconsistent: its rows weren't all treated alike

    Did the migration work? No.
      Damaged columns: balance
    """
  expect_orders([("balance", olds, news)], 1, ending, "--accept balance")
}

test "amounts whose currency touches their figures can miss the move to cents too" with scenarios {
  (olds, news) = ("RM12.50|-RM7.25|RM3.10|RM9.99", "RM1250|-RM725|RM310|{each("RM9.99", "")}")
  before = orders([("price", "{olds}|{olds}")])
  expect_report(before, orders([("price", "{news}|{news}")]), "--accept price", 1, [])
}

test "amounts that can't be read don't pass as categories, even if most were left alone"
    with scenarios {
  left = "1,50,000.50|1,50,000.50|2,75,000.25|2,75,000.25"
  before = orders([("price", "12.50|12.50|7.25|7.25|{left}")])
  after = orders([("price", "1250|1250|725|725|{left}")])
  expect_report(before, after, "--accept price", 1, ["price → price: DAMAGED"])
}

test "zeros may be recoded beside cents, and the column accepted" with scenarios {
  before = """
    id,price
    101,12.50
    102,7.25
    103,310.75
    104,48.10
    105,0.00
    106,0.00
    107,0.00
    108,64.00
    109,0.00
    110,0.00
    111,9.99
    """
  after = """
    no,cents
    101,1250
    102,725
    103,31075
    104,4810
    105,free
    106,free
    107,free
    108,6400
    109,free
    110,free
    111,999
    """
  ending = """
      price → cents: accepted
        Best: multiplied by 100 (fits 6 rows, doesn't fit 5)
          6 rows changed, such as "12.50" → "1250"
        Also: categories recoded (fits 5 rows, doesn't fit 6), explaining 5 more
          "0.00" → "free" (5 rows)

    Did the migration work? Yes. Every row was paired, and every value is intact or accepted.
      Accepted columns: price
    """
  expect_ending(before, after, "--accept price", 0, ending)
}

test "a lone fee that missed a division by 100 is unexplained" with scenarios {
  before = """
    id,fee
    101,1000
    102,4500
    103,25
    104,3000
    105,1200
    106,7700
    """
  after = """
    id,fee
    101,10
    102,45
    103,25
    104,30
    105,12
    106,77
    """
  ending = """
      fee → fee: DAMAGED
        Best: divided by 100 (fits 5 rows, doesn't fit 1)
          5 rows changed, such as "1000" → "10"
        Unexplained: 1 row
          key "103" (old line 4; new line 4): "25" → "25"

    Did the migration work? No.
      Damaged columns: fee
    """
  expect_ending(before, after, "--accept fee", 1, ending)
}
