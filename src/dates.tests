fn instant(text: Str, notation: Notation = :day_first) -> i128? { read(text, notation)?.instant() }

test "one day in many notations" {
  day = try instant("2021-03-04")
  text = each(
    "04/03/2021",
    "4.3.21",
    "4 March 2021",
    "04-MAR-21",
    "Mar 4, 2021",
    "20210304",
    "2021/3/4 0:00",
  )
  expect instant(text) == day
  expect instant("03/04/2021", :month_first) == day
  expect instant("4 Mar 2021", :month_first) == day
  expect instant("1614816000", :unix_seconds) == day
  expect instant("1614816000000", :unix_milliseconds) == day
  expect instant("44259", :spreadsheet_days) == day
}

test "one moment in many notations" {
  text = each(
    "1970-01-01T12:30:00Z",
    "1970-01-01 12:30:00.000 UTC",
    "1/1/1970 12:30 PM",
    "1970-01-01T14:30+02:00",
    "1970-01-01 12:30 am -1200",
    "1970-01-01 13:30:00+01",
  )
  expect instant(text) == 45_000 * nanos_per_second
}

test "other text isn't a date" {
  text =
    each("", "1.2.3", "31/02/2021", "2021-03-04 25:00", "2021-03-04x", "555-123-4567", "4 Ma 2021")
  expect instant(text) is none
}

test "a column's values show the order of day and month" {
  expect likely_order(["01/02/2021", "13/02/2021"]) == :shown(:day_first)
  expect likely_order(["01/02/2021", "02/13/2021"]) == :shown(:month_first)
  expect likely_order(["01/02/2021"]) == :ambiguous
  expect likely_order(["2021-02-01"]) == :self_evident
  expect likely_order(["soon"]) == :no_dates
}

test "any text is read or refused" (text: Text, number: Int, notation: Notation) {
  _ = instant(each(text, "2021-03-04 {text}", "{number}"), notation)
}
