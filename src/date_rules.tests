// Describes the first proposed rule that fits all of the rows.
fn guess(rows: [(Text, Text)]) -> Text {
  sample = rows.map(((before, after)) => Cell { before, after })
  orders = (dates.likely_order(rows.map(row => row.0)), dates.likely_order(rows.map(row => row.1)))
  all = sample.map(cell => Change { cell, rows: 1 })
  rules = readings(orders.0, orders.1, all).flat_map(reading => propose(sample, reading))
  rules.first_where(rule => sample.all(cell => rule.fits(cell)))?.describe() else "nothing"
}

test "a date that's only rewritten is the same date" {
  expect guess([("25/12/2020", "2020-12-25"), ("soon", "soon")])
    == "the same date, written differently"
  expect guess([("1970-01-02", "86400")]) == "the same date, written differently, as Unix seconds"
  expect guess([("2020-01-01T10:00+02:00", "2020-01-01 08:00")])
    == "the same date, written differently"
}

test "dates of eight digits are still read among other numbers" {
  expect guess([("20201225", "2020-12-25"), ("0", "0"), ("99999999", "99999999")])
    == "the same date, written differently"
}

test "each way of swapping day and month is recognized" {
  expect guess([("2020-03-04", "2020-04-03")]) == "day and month swapped"
  expect guess([("03/04/2020", "04/03/2020")]) == "day and month swapped"
  expect guess([("2020-12-25", "2020-25-12")]) == "day and month swapped"
  expect guess([("25/12/2020", "2020-12-25"), ("03/04/2020", "2020-03-04")])
    == "day and month swapped where the day is 12 or less"
  expect guess([("25/12/2020", "12/25/2020")])
    == "day and month swapped in writing, from day first to month first"
}

test "an order that no value shows is said to be assumed" {
  expect guess([("03/04/2020", "2020-04-03")])
    == "the same date, written differently, assuming day first, which no value shows"
}

test "if both columns are unclear, an order is assumed only where it matters" {
  expect guess([("03/04/2020", "03-04-2020")]) == "the same date, written differently"
  expect guess([("03/04/2020 10:30", "2020-03-04"), ("05/04/2020", "05/04/2020")])
    == "time of day dropped, assuming month first, which no value shows"
}

test "parts that were dropped are named" {
  expect guess([("2020-12-25 10:30:01", "2020-12-25")]) == "time of day dropped"
  expect guess([("2020-12-25 10:30:01", "2020-12-25 10:30")]) == "seconds dropped"
  expect guess([("1965-12-25", "25/12/65")]) == "century dropped"
  expect guess([("2020-01-01T10:10+02:00", "2020-01-01 10:10")]) == "time zone dropped"
}

test "a shift has to recur" {
  first: (Text, Text) = ("2020-12-25 01:00", "2020-12-24 20:00")
  expect guess([first]) == "nothing"
  expect guess([first, ("2021-01-14 09:00", "2021-01-14 04:00")]) == "moved 5 hours earlier"
}
