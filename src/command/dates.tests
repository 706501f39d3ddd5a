// The command's reports on dates.
import server/scenarios
import ../main { expect_column, expect_ending, expect_orders, expect_report, orders }

test "dates that were left alone when the month moved to the front are damage" with scenarios {
  before = "25/12/2020|04/03/2021|13/01/2022|05/05/2022|01/11/2023|30/06/2023"
  expect_column(
    "due → deadline",
    before,
    "12/25/2020|04/03/2021|01/13/2022|05/05/2022|01/11/2023|06/30/2023",
    1,
    [
      "Best: day and month swapped where the day is 12 or less, day and month swapped in writing,"
        + " from day first to month first (fits 6 rows, doesn't fit 0)",
      "  2 rows got the wrong date",
      `    key "102" (old line 3; new line 3): "04/03/2021" → "04/03/2021"`,
      `    key "105" (old line 6; new line 6): "01/11/2023" → "01/11/2023"`,
    ],
  )
}

test "an order of day and month that's assumed beside Unix times is reported" with scenarios {
  months = "id,due\na,02/01/2020\nb,03/01/2020\n"
  (seconds, order) = each(
    ("id,due\na,1577923200\nb,1578009600\n", "day first"),
    ("id,due\na,1580515200\nb,1583020800\n", "month first"),
  )
  expect_report(months, seconds, "", 3, [
    "Best: the same date, written differently, as Unix seconds, assuming {order},"
      + " which no value shows (fits 2 rows, doesn't fit 0)",
  ])
}

test "an order of day and month is said to be assumed, though one date kept its format"
    with scenarios {
  unclear = "02/01/2021|03/01/2021|04/01/2021|05/01/2021"
  (clear, order) = each(
    ("2021-01-02|2021-01-03|2021-01-04|05/01/2021", "day first"),
    ("2021-02-01|2021-03-01|2021-04-01|05/01/2021", "month first"),
  )
  (olds, news) = each((unclear, clear), (clear, unclear))
  ending = """
      due → due: altered
        Best: the same date, written differently, assuming {order}, which no value shows (fits 4 rows, doesn't fit 0)
          3 rows changed, such as "{olds[..10]}" → "{news[..10]}"

    Did the migration work? Maybe. No loss was found, but check that this is what you intended.
      Altered columns: due
    """
  expect_orders([("due", olds, news)], 3, ending)
  expect_report(orders([("due", olds)]), orders([("due", news)]), "--accept due", 0, [
    "due → due: accepted",
  ])
}

test "a Unix time that looks like a date is still a Unix time" with scenarios {
  before = "id,at\na,1970-08-22 19:08:21\nb,2020-01-02 00:00:00\nc,2020-02-01 00:00:00\n"
  expect_report(before, "id,at\na,20200101\nb,1577923200\nc,1580515200\n", "", 0, [
    "Best: the same date, written differently, as Unix seconds (fits 3 rows, doesn't fit 0)",
  ])
}

test "numbers that became dates are altered, and the guess is reported" with scenarios {
  columns: List<(Str, Str, Str)> = [
    ("qty", "5|12|40|7", "1900-01-04|1900-01-11|1900-02-08|1900-01-06"),
    ("zip", "10001|30301|10001|44101", "1927-05-19|1982-12-16|1927-05-19|2020-09-27"),
  ]

  ending = """
      qty → qty: altered
        Best: the same date, written differently, from spreadsheet day numbers (fits 4 rows, doesn't fit 0)
          4 rows changed, such as "5" → "1900-01-04"
        Assumed: the old numbers were dates, which no value shows
      zip → zip: altered
        Best: the same date, written differently, from spreadsheet day numbers (fits 4 rows, doesn't fit 0)
          4 rows changed, such as "10001" → "1927-05-19"
        Assumed: the old numbers were dates, which no value shows

    Did the migration work? Maybe. No loss was found, but check that this is what you intended.
      Altered columns: qty, zip
    """
  expect_orders(columns, 3, ending)
}

test "written dates are intact, even if they were eight digits or became counts" with scenarios {
  columns: List<(Str, Str, Str)> = [
    ("born", "19850315|19700621|19991231", "1985-03-15|1970-06-21|1999-12-31"),
    ("seen", "2021-03-15|2020-01-01|2022-07-04", "1615766400|1577836800|1656892800"),
  ]

  ending = """
      born → born: intact
        Best: the same date, written differently (fits 3 rows, doesn't fit 0)
          3 rows changed, such as "19850315" → "1985-03-15"
      seen → seen: intact
        Best: the same date, written differently, as Unix seconds (fits 3 rows, doesn't fit 0)
          3 rows changed, such as "2021-03-15" → "1615766400"

    Did the migration work? Yes. Every row was paired, and every value is intact.
    """
  expect_orders(columns, 0, ending)
}

test "dates that were swapped up to the 12th are damage, beside garbled names" with scenarios {
  before = """
    id,name,born
    101,José,25/12/1980
    102,Ann,04/03/1975
    103,Müller,13/01/1990
    104,Bob,05/05/1968
    105,Eve,01/11/1983
    106,Fay,30/06/1972
    """
  after = """
    no,who,dob
    101,JosÃ©,1980-12-25
    102,Ann,1975-04-03
    103,MÃ¼ller,1990-01-13
    104,Bob,1968-05-05
    105,Eve,1983-01-11
    106,Fay,1972-06-30
    """
  ending = """
      name → who: DAMAGED
        Best: garbled by reading UTF-8 as Windows-1252 (fits 6 rows, doesn't fit 0)
          2 rows got garbled characters
            key "101" (old line 2; new line 2): "José" → "JosÃ©"
            key "103" (old line 4; new line 4): "Müller" → "MÃ¼ller"
      born → dob: DAMAGED
        Best: day and month swapped where the day is 12 or less (fits 6 rows, doesn't fit 0)
          2 rows got the wrong date
            key "102" (old line 3; new line 3): "04/03/1975" → "1975-04-03"
            key "105" (old line 6; new line 6): "01/11/1983" → "1983-01-11"

    Did the migration work? No.
      Damaged columns: name, born
    """
  expect_ending(before, after, "", 1, ending)
}
