// These tests run the real main on a simulated machine.
import server/scenarios { CommandResult, run_command, write_file }
import ./fixtures

// Runs the command on two exports, and passes on its result.
fn with_result(before: Str, after: Str, options: Str, inspect: fn(CommandResult)) {
  scenarios.run(main, autostart: false, () => {
    write_file("old.csv", before)
    write_file("new.csv", after)
    inspect(run_command("old.csv new.csv {options}"))
  })
}

fn refusal(message: Str) -> CommandResult {
  CommandResult { exit_code: 2, stderr: "migcheck: {message}\n" }
}

test "a missing file is refused" with scenarios {
  scenarios.run(main, autostart: false, () => {
    expect run_command("a b") == refusal("a: no such file or folder")
  })
}

test "a malformed export is refused, with its name and line" with scenarios {
  with_result("a,b\n1,2\n", "a,b\n1,2\n3,\"4\n", "", result => {
    expect result == refusal("new.csv: a quote isn't closed, on line 3")
  })
}

const example_old: [u8] = embed "../examples/old.csv"
const example_new: [u8] = embed "../examples/new.csv"
const example_report: [u8] = embed "../test/example.out"

test "the README's example" with scenarios {
  with_result(try example_old.utf8(), try example_new.utf8(), "", result => {
    expect result == CommandResult { exit_code: 1, stdout: try example_report.utf8() }
  })
}

// Checks the exit code, and that the report has each of these lines.
fn expect_report(before: Str, after: Str, options: Str, exit_code: u8, lines: [Str]) {
  with_result(before, after, options, result => {
    expect result.stderr == "" and result.exit_code == exit_code
    printed = result.stdout.lines().map(line => line.trim())
    for line in lines { expect printed.has(line) }
  })
}

// Checks the whole report on exports whose rows all pair by their first columns, given what follows
// the lines on that column.
fn expect_ending(before: Str, after: Str, options: Str, exit_code: u8, ending: Str) {
  rows = before.lines().size - 1
  (olds, news) = (before.lines()[0].split_text(","), after.lines()[0].split_text(","))
  stdout = """
    Old: old.csv, {rows} rows, {olds.size} columns
    New: new.csv, {rows} rows, {news.size} columns
    Key: {olds[0]} → {news[0]}

    Rows
      Paired: {rows}

    Columns
    {unchanged(olds[0], news[0], rows)}
    {ending}

    """
  with_result(before, after, options, result => {
    expect result == CommandResult { exit_code, stdout }
  })
}

fn unchanged(old_heading: Str, new_heading: Str, rows: Int) -> Text {
  "  {old_heading} → {new_heading}: intact\n    Best: unchanged (fits {rows} rows, doesn't fit 0)"
}

// Orders with an id, a name and these columns, whose values are given with a bar between them.
fn orders(columns: [(Str, Str)]) -> Text {
  names = ["Ann", "Bob", "Cy", "Di", "Ed", "Flo", "Gus", "Hal", "Ida", "Jo"]
  rows = columns[0].1.split('|').count()
  fixtures.csv_text("id,name,{columns.map(column => column.0).join(",")}", rows, at => {
    cells = columns.map(((_, values)) => "\"{values.split('|').list()[at]}\"")
    "{101 + at},{names[at]},{cells.join(",")}"
  })
}

// Reads a heading that was kept, or a renamed one such as "balance → amount".
fn old_and_new(heading: Str) -> (Str, Str) {
  (before, after) = heading.cut_text(" → ")
  (before, after else before)
}

// Checks the whole report on orders, given each column's heading, old values and new values.
fn expect_orders(columns: [(Str, Str, Str)], exit_code: u8, ending: Str, options: Str = "") {
  before = orders(columns.map(((heading, olds, _)) => (old_and_new(heading).0, olds)))
  after = orders(columns.map(((heading, _, news)) => (old_and_new(heading).1, news)))
  names = unchanged("name", "name", before.lines().size - 1)
  expect_ending(before, after, options, exit_code, "{names}\n{ending}")
}

// Does the same for one column that's damaged or altered, given the lines under its heading.
fn expect_column(heading: Str, olds: Str, news: Str, exit_code: u8, lines: [Str]) {
  (health, answer) = if exit_code == 1 {
    ("DAMAGED", "No.\n  Damaged")
  } else {
    ("altered", "Maybe. No loss was found, but check that this is what you intended.\n  Altered")
  }

  (before, after) = old_and_new(heading)
  ending = """
      {before} → {after}: {health}
        {lines.join("\n    ")}

    Did the migration work? {answer} columns: {before}
    """
  expect_orders([(heading, olds, news)], exit_code, ending)
}

const people = "id,name\n1,Ann\n2,Bob\n3,Cy\n"

test "yes and maybe have their own exit codes" with scenarios {
  expect_report(people, "who;no\nCy;3\nAnn;1\nBob;2\n", "", 0, [
    "name → who: intact",
    "Did the migration work? Yes. Every row was paired, and every value is intact.",
  ])
  expect_report(people, "id,name\n1,ANN\n2,BOB\n3,CY\n4,DI\n", "", 3, [
    "Best: upper-cased (fits 3 rows, doesn't fit 0)",
    "Only in the new export: 1 new row",
    "Altered columns: name",
  ])
}

test "old keys that collapsed are a loss, and their rows aren't paired" with scenarios {
  expect_report("id,name\n007,Ann\n7,Bob\n08,Cy\n", "id,name\n7,Ann\n7,Bob\n8,Cy\n", "", 1, [
    "Paired: 1",
    "Lost: distinct old keys collapsed, in 1 case",
    `"007", "7" → "7"`,
  ])
}

test "rows with a blank key aren't paired" with scenarios {
  expect_report("{people},Di\n", "{people},Di\n", "", 1, [
    "Paired: 3",
    "Not paired, because the key is blank: 1 old row, 1 new row",
  ])
}

test "a second explanation has its own counts over all the rows" with scenarios {
  before = fixtures.csv_text("id,fee", 10, at => "{at},{at + 1}.25")
  after = fixtures.csv_text("id,fee", 10, at => "{at},{at + 1}{if at < 3 { "" } else { "." }}25")
  expect_report(before, after, "", 1, [
    "Best: unchanged (fits 7 rows, doesn't fit 3)",
    "Also: multiplied by 100 (fits 3 rows, doesn't fit 7), explaining 3 more",
    "Inconsistent: its rows weren't all treated alike",
  ])
}

test "long lists are cut short unless all is asked for" with scenarios {
  before = fixtures.csv_text("id,name", 20, at => "{at},n{at}")
  after = fixtures.csv_text("id,name", 12, at => "{at},n{at}")
  expect_report(before, after, "", 1, [`key "16" (old line 18)`, "and 3 more (--all lists them)"])
  expect_report(before, after, "--all", 1, [`key "19" (old line 21)`])
}

test "an export with no rows compares nothing" with scenarios {
  expect_report(people, "id,name\n", "", 1, [
    "Missing from the new export: 3 old rows",
    "No rows were compared.",
  ])
}

test "an export can't send controls to the terminal" with scenarios {
  with_result("id,a\u{1b}b\n1,x\n2,y\n", "id,a\u{1b}b\n1,x\n2,\u{1b}[2J\n", "", result => {
    expect result.exit_code == 1 and not result.stdout.has(0x1b)
  })
}

test "exports with no shared key are refused" with scenarios {
  with_result(people, "x,y\na,b\nc,d\n", "", result => {
    expect result == refusal("found no key that the exports share. Name one with --key OLD=NEW")
  })
}

test "a named key is used, even if it has duplicates" with scenarios {
  pets = "id,kind\n1,cat\n2,cat\n3,dog\n"
  expect_report(pets, pets, "--key kind", 1, ["Key: kind → kind", "Paired: 1"])
  expect_report(pets, pets, "--key kind --key id=id", 0, ["Key: kind → kind, id → id", "Paired: 3"])
}

test "named columns are compared, however unlike they are" with scenarios {
  expect_report(people, "id,a,b\n1,Ann,x\n2,Bob,y\n3,Cy,z\n", "--pair name=b", 1, [
    "name → b: DAMAGED",
    "Unexplained: 3 rows",
    "a: only in the new export",
  ])
}

test "a column that's named for a pair isn't taken for the key" with scenarios {
  expect_report(people, "id,name,was\n1,Ann,1\n2,Bob,2\n3,Cy,3\n", "--pair id=was", 0, [
    "id → was: intact",
    "id: only in the new export",
  ])
}

test "a mistaken option is refused" with scenarios {
  with_result(people, people, "--key id=no", result => {
    expect result == refusal(`the new export has no column "no". It has id, name`)
  })
}

const balance = "balance → amount"

test "debts that became credits are damage" with scenarios {
  expect_column(
    balance,
    "-12.50|7.00|-130.25|1.10|48.10|0.00",
    "12.50|7.00|130.25|1.10|48.10|0.00",
    1,
    [
      "Best: sign dropped (fits 6 rows, doesn't fit 0)",
      "  2 rows lost the sign",
      `    key "101" (old line 2; new line 2): "-12.50" → "12.50"`,
      `    key "103" (old line 4; new line 4): "-130.25" → "130.25"`,
    ],
  )
}

test "debts that became credits in cents are damage" with scenarios {
  expect_column(
    balance,
    "-12.50|7.00|-130.25|1.10|48.10|61.75",
    "1250|700|13025|110|4810|6175",
    1,
    [
      "Best: multiplied by 100, sign dropped (fits 6 rows, doesn't fit 0)",
      "  2 rows lost the sign",
      `    key "101" (old line 2; new line 2): "-12.50" → "1250"`,
      `    key "103" (old line 4; new line 4): "-130.25" → "13025"`,
    ],
  )
}

test "debts that lost their parentheses are damage" with scenarios {
  expect_column(
    balance,
    "(12.50)|7.00|(130.25)||48.10|(61.75)",
    "12.50|7.00|130.25||48.10|61.75",
    1,
    [
      "Best: sign dropped (fits 6 rows, doesn't fit 0)",
      "  3 rows lost the sign",
      `    key "101" (old line 2; new line 2): "(12.50)" → "12.50"`,
      `    key "103" (old line 4; new line 4): "(130.25)" → "130.25"`,
      `    key "106" (old line 7; new line 7): "(61.75)" → "61.75"`,
    ],
  )
}

test "one factor for every amount is only an alteration" with scenarios {
  before = "-12.50|7.00|-130.25|1.10|48.10|61.75"
  expect_column(balance, before, "-1250|700|-13025|110|4810|6175", 3, [
    "Best: multiplied by 100 (fits 6 rows, doesn't fit 0)",
    `  6 rows changed, such as "-12.50" → "-1250"`,
  ])
  expect_column(balance, before, "12.50|-7.00|130.25|-1.10|-48.10|-61.75", 3, [
    "Best: multiplied by -1 (fits 6 rows, doesn't fit 0)",
    `  6 rows changed, such as "-12.50" → "12.50"`,
  ])
  expect_column(balance, "-1.5|-7|-13|0|-48|-61", "1.5|7|13|0|48|61", 3, [
    "Best: multiplied by -1 (fits 6 rows, doesn't fit 0)",
    `  5 rows changed, such as "-1.5" → "1.5"`,
  ])
}

test "a lost sign is reported under an edit or a recoding too" with scenarios {
  expect_column(balance, "-12|7|13|1|48|61", "X12|X7|X13|X1|X48|X61", 1, [
    `Best: spaces and punctuation dropped, prefix "X" added (fits 6 rows, doesn't fit 0)`,
    "  1 row lost the sign",
    `    key "101" (old line 2; new line 2): "-12" → "X12"`,
  ])
  expect_column(balance, "-10|20|20|-10|20|20", "12|24|24|12|24|24", 1, [
    "Best: categories recoded (fits 6 rows, doesn't fit 0)",
    `  "20" → "24" (4 rows)`,
    `  "-10" → "12" (2 rows)`,
    "  2 rows lost the sign",
    `    key "101" (old line 2; new line 2): "-10" → "12"`,
    `    key "104" (old line 5; new line 5): "-10" → "12"`,
  ])
}

test "debts with a minus sign at the end are debts too" with scenarios {
  expect_column(balance, "12-|7|130-|1|48|61", "12|7|130|1|48|61", 1, [
    "Best: spaces and punctuation dropped (fits 6 rows, doesn't fit 0)",
    "  2 rows lost the sign",
    `    key "101" (old line 2; new line 2): "12-" → "12"`,
    `    key "103" (old line 4; new line 4): "130-" → "130"`,
  ])
}

test "an offset that carries numbers past zero is only an alteration" with scenarios {
  expect_column(balance, "-12|7|-13|1|48|61", "261|280|260|274|321|334", 3, [
    "Best: increased by 273 (fits 6 rows, doesn't fit 0)",
    `  6 rows changed, such as "-12" → "261"`,
  ])
}

test "amounts that lost their decimal mark are damage" with scenarios {
  expect_column(balance, "12.5|7|130.25|1.125|48.1|60", "125|7|13025|1125|481|60", 1, [
    "Best: decimal mark dropped (fits 6 rows, doesn't fit 0)",
    "  4 rows lost the decimal mark",
    `    key "101" (old line 2; new line 2): "12.5" → "125"`,
    `    key "103" (old line 4; new line 4): "130.25" → "13025"`,
    `    key "104" (old line 5; new line 5): "1.125" → "1125"`,
    `    key "105" (old line 6; new line 6): "48.1" → "481"`,
  ])
}

test "amounts that lost their decimal comma are damage" with scenarios {
  half = each("5", "05")
  expect_column(balance, "12,5|7|130,25|1,75|0,5|60", "125|7|13025|175|{half}|60", 1, [
    "Best: decimal mark dropped (fits 6 rows, doesn't fit 0)",
    "  4 rows lost the decimal mark",
    `    key "101" (old line 2; new line 2): "12,5" → "125"`,
    `    key "103" (old line 4; new line 4): "130,25" → "13025"`,
    `    key "104" (old line 5; new line 5): "1,75" → "175"`,
    "    key \"105\" (old line 6; new line 6): \"0,5\" → \"{half}\"",
  ])
}

test "a lost decimal mark and a lost sign are reported together" with scenarios {
  expect_column(balance, "-12.5|-7|0.00|0.25|48.0|60", "125|7|000|025|48|60", 1, [
    "Best: decimal mark dropped, sign dropped (fits 6 rows, doesn't fit 0)",
    "  3 rows lost the decimal mark or lost the sign",
    `    key "101" (old line 2; new line 2): "-12.5" → "125"`,
    `    key "102" (old line 3; new line 3): "-7" → "7"`,
    `    key "104" (old line 5; new line 5): "0.25" → "025"`,
  ])
}

test "phone numbers that lost their punctuation are only altered" with scenarios {
  before = "555-0101|555.0102|555-0177|555-0190|555-0123|555 0148"
  expect_column("phone → contact", before, "5550101|5550102|5550177|5550190|5550123|5550148", 3, [
    "Best: spaces and punctuation dropped (fits 6 rows, doesn't fit 0)",
    `  6 rows changed, such as "555-0101" → "5550101"`,
  ])
}

test "a lost decimal mark is reported under an edit too" with scenarios {
  expect_column(balance, "12.5|-7|13|1|48|61", "X125|X7|X13|X1|X48|X61", 1, [
    `Best: spaces and punctuation dropped, prefix "X" added (fits 6 rows, doesn't fit 0)`,
    "  2 rows lost the decimal mark or lost the sign",
    `    key "101" (old line 2; new line 2): "12.5" → "X125"`,
    `    key "102" (old line 3; new line 3): "-7" → "X7"`,
  ])
}

test "dates that were left alone when the month moved to the front are damage" with scenarios {
  before = "25/12/2020|04/03/2021|13/01/2022|05/05/2022|01/11/2023|30/06/2023"
  expect_column(
    "due → deadline",
    before,
    "12/25/2020|04/03/2021|01/13/2022|05/05/2022|01/11/2023|06/30/2023",
    1,
    [
      "Best: day and month swapped where the day is 12 or less, day and month swapped in writing,"
        + " from day first to month first (fits 6 rows, doesn't fit 0)",
      "  2 rows got the wrong date",
      `    key "102" (old line 3; new line 3): "04/03/2021" → "04/03/2021"`,
      `    key "105" (old line 6; new line 6): "01/11/2023" → "01/11/2023"`,
    ],
  )
}

test "an order of day and month that's assumed beside Unix times is reported" with scenarios {
  months = "id,due\na,02/01/2020\nb,03/01/2020\n"
  (seconds, order) = each(
    ("id,due\na,1577923200\nb,1578009600\n", "day first"),
    ("id,due\na,1580515200\nb,1583020800\n", "month first"),
  )
  expect_report(months, seconds, "", 3, [
    "Best: the same date, written differently, as Unix seconds, assuming {order},"
      + " which no value shows (fits 2 rows, doesn't fit 0)",
  ])
}

test "a Unix time that looks like a date is still a Unix time" with scenarios {
  before = "id,at\na,1970-08-22 19:08:21\nb,2020-01-02 00:00:00\nc,2020-02-01 00:00:00\n"
  expect_report(before, "id,at\na,20200101\nb,1577923200\nc,1580515200\n", "", 0, [
    "Best: the same date, written differently, as Unix seconds (fits 3 rows, doesn't fit 0)",
  ])
}

test "the two columns of a key that changed places need a look" with scenarios {
  before = fixtures.csv_text("user_id,group_id", 12, at => "{at / 3},{100 + at % 3}")
  after = fixtures.csv_text("user_id,group_id", 12, at => "{100 + at % 3},{at / 3}")
  expect_report(before, after, "", 3, [
    "Columns whose heading now names another: user_id, group_id",
  ])
  expect_report(before, after, "--key user_id=group_id --key group_id=user_id", 0, [])
}

test "columns that changed places need a look, however alike their headings are" with scenarios {
  before = "id,Margin,Margin %\na,120,4\nb,350,9\nc,80,2\n"
  expect_report(before, "id,Margin,Margin %\na,4,120\nb,9,350\nc,2,80\n", "", 3, [
    "Columns whose heading now names another: Margin, Margin %",
  ])
}

test "a column of one value that was emptied is damaged" with scenarios {
  expect_report("id,country\n1,UK\n2,UK\n3,UK\n", "id,country\n1,\n2,\n3,\n", "", 1, [
    "country → country: DAMAGED",
    "Emptied: none of its rows has a value now",
  ])
}

test "recurring prices of which only some became cents are damage" with scenarios {
  columns: List<(Str, Str, Str)> = [
    (
      "price",
      "9.99|19.99|49.50|4.25|12.75|9.99|19.99|49.50|4.25|12.75",
      "999|1999|49.50|4.25|12.75|999|1999|49.50|4.25|12.75",
    ),
  ]

  ending = """
      price → price: DAMAGED
        Best: unchanged (fits 6 rows, doesn't fit 4)
        Also: multiplied by 100 (fits 4 rows, doesn't fit 6), explaining 4 more
          key "101" (old line 2; new line 2): "9.99" → "999"
          key "102" (old line 3; new line 3): "19.99" → "1999"
          key "106" (old line 7; new line 7): "9.99" → "999"
          key "107" (old line 8; new line 8): "19.99" → "1999"
        Inconsistent: its rows weren't all treated alike

    Did the migration work? No.
      Damaged columns: price
    """
  expect_orders(columns, 1, ending)
}

test "a recurring price that alone became negative or zero is unexplained" with scenarios {
  columns: List<(Str, Str, Str)> = [
    (
      "price",
      "9.99|19.99|49.50|4.25|9.99|19.99|49.50|4.25",
      "-9.99|19.99|49.50|4.25|-9.99|19.99|49.50|4.25",
    ),
    ("fee", "1.50|2.75|3.20|6.40|1.50|2.75|3.20|6.40", "1.50|2.75|3.20|0|1.50|2.75|3.20|0"),
  ]

  ending = """
      price → price: DAMAGED
        Best: unchanged (fits 6 rows, doesn't fit 2)
        Unexplained: 2 rows
          key "101" (old line 2; new line 2): "9.99" → "-9.99"
          key "105" (old line 6; new line 6): "9.99" → "-9.99"
      fee → fee: DAMAGED
        Best: unchanged (fits 6 rows, doesn't fit 2)
        Unexplained: 2 rows
          key "104" (old line 5; new line 5): "6.40" → "0"
          key "108" (old line 9; new line 9): "6.40" → "0"

    Did the migration work? No.
      Damaged columns: price, fee
    """
  expect_orders(columns, 1, ending)
}

test "prices that all became tiers, and flags that became -1, are recoded" with scenarios {
  columns: List<(Str, Str, Str)> = [
    ("plan", "4.99|39.95|179.50|4.99|39.95|179.50|4.99|39.95|179.50", "1|2|3|1|2|3|1|2|3"),
    ("active", "1|0|0|1|1|0|1|0|0", "-1|0|0|-1|-1|0|-1|0|0"),
  ]

  ending = """
      plan → plan: altered
        Best: categories recoded (fits 9 rows, doesn't fit 0)
          "4.99" → "1" (3 rows)
          "39.95" → "2" (3 rows)
          "179.50" → "3" (3 rows)
      active → active: altered
        Best: categories recoded (fits 9 rows, doesn't fit 0)
          "1" → "-1" (4 rows)

    Did the migration work? Maybe. No loss was found, but check that this is what you intended.
      Altered columns: plan, active
    """
  expect_orders(columns, 3, ending)
}

test "half-converted amounts are inconsistent, even if one general rule covers them"
    with scenarios {
  (olds, news) = each(
    ("0.25|0.75|1.50|2.25", "25|75|1.50|2.25"),
    ("9,99 kr|4,25 kr|7 kr|8 kr", "-9,99 kr|4,25 kr|7 kr|8 kr"),
  )
  before = orders([("price", "{olds}|{olds}")])
  after = orders([("price", "{news}|{news}")])
  expect_report(before, after, "", 1, [
    "price → price: DAMAGED",
    "Inconsistent: its rows weren't all treated alike",
  ])
}

test "numbers that became dates are altered, and the guess is reported" with scenarios {
  columns: List<(Str, Str, Str)> = [
    ("qty", "5|12|40|7", "1900-01-04|1900-01-11|1900-02-08|1900-01-06"),
    ("zip", "10001|30301|10001|44101", "1927-05-19|1982-12-16|1927-05-19|2020-09-27"),
  ]

  ending = """
      qty → qty: altered
        Best: the same date, written differently, from spreadsheet day numbers (fits 4 rows, doesn't fit 0)
          4 rows changed, such as "5" → "1900-01-04"
        Assumed: the old numbers were dates, which no value shows
      zip → zip: altered
        Best: the same date, written differently, from spreadsheet day numbers (fits 4 rows, doesn't fit 0)
          4 rows changed, such as "10001" → "1927-05-19"
        Assumed: the old numbers were dates, which no value shows

    Did the migration work? Maybe. No loss was found, but check that this is what you intended.
      Altered columns: qty, zip
    """
  expect_orders(columns, 3, ending)
}

test "written dates are intact, even if they were eight digits or became counts" with scenarios {
  columns: List<(Str, Str, Str)> = [
    ("born", "19850315|19700621|19991231", "1985-03-15|1970-06-21|1999-12-31"),
    ("seen", "2021-03-15|2020-01-01|2022-07-04", "1615766400|1577836800|1656892800"),
  ]

  ending = """
      born → born: intact
        Best: the same date, written differently (fits 3 rows, doesn't fit 0)
          3 rows changed, such as "19850315" → "1985-03-15"
      seen → seen: intact
        Best: the same date, written differently, as Unix seconds (fits 3 rows, doesn't fit 0)
          3 rows changed, such as "2021-03-15" → "1615766400"

    Did the migration work? Yes. Every row was paired, and every value is intact.
    """
  expect_orders(columns, 0, ending)
}

test "numbers whose decimal mark no value shows are altered, and the guess is reported"
    with scenarios {
  columns: List<(Str, Str, Str)> = [
    ("fuel", "1,659|1,729|1,810|1,659", "1659|1729|1810|1659"),
    ("weight", "1.250|2.375|12.000|800", "1.25|2.375|12|800"),
  ]

  ending = """
      fuel → fuel: altered
        Best: the same number, written differently (fits 4 rows, doesn't fit 0)
          4 rows changed, such as "1,659" → "1659"
        Assumed: the old decimal mark is a point, which no value shows
      weight → weight: altered
        Best: the same number, written differently (fits 4 rows, doesn't fit 0)
          2 rows changed, such as "1.250" → "1.25"
        Assumed: the old decimal mark is a point, which no value shows

    Did the migration work? Maybe. No loss was found, but check that this is what you intended.
      Altered columns: fuel, weight
    """
  expect_orders(columns, 3, ending)
}

test "a column is intact if one value shows its mark, or if it was left alone" with scenarios {
  columns: List<(Str, Str, Str)> = [
    ("sales", "1,659|1,200,000|810|52,000", "1659|1200000|810|52000"),
    ("weight", "1.250|0.375|12.000|800", "1.25|0.375|12|800"),
    ("stock", "3,400|7,125|9,990|15", "3,400|7,125|9,990|15"),
  ]

  ending = """
      sales → sales: intact
        Best: the same number, written differently (fits 4 rows, doesn't fit 0)
          3 rows changed, such as "1,659" → "1659"
      weight → weight: intact
        Best: the same number, written differently (fits 4 rows, doesn't fit 0)
          2 rows changed, such as "1.250" → "1.25"
      stock → stock: intact
        Best: unchanged (fits 4 rows, doesn't fit 0)

    Did the migration work? Yes. Every row was paired, and every value is intact.
    """
  expect_orders(columns, 0, ending)
}

test "cents with a leading zero are only multiplied, beside debts too" with scenarios {
  columns: List<(Str, Str, Str)> = [
    ("balance", "0.50|-12.25|7.00|-0.75|103.10", "050|-1225|700|-075|10310"),
  ]

  ending = """
      balance → balance: altered
        Best: multiplied by 100 (fits 5 rows, doesn't fit 0)
          5 rows changed, such as "0.50" → "050"

    Did the migration work? Maybe. No loss was found, but check that this is what you intended.
      Altered columns: balance
    """
  expect_orders(columns, 3, ending)
}

test "a named merge that was truncated is damaged" with scenarios {
  before = """
    id,street,town
    101,4 Elm St,Reno
    102,118 Harbour Road,Portland
    103,9 Oak Ave,Waco
    104,27 Chestnut Lane,Springfield
    105,350 Lakeside Dr,Sacramento
    106,61 Mill Rd,Austin
    """
  after = """
    no,address
    101,"4 Elm St, Reno"
    102,"118 Harbour Road, Po"
    103,"9 Oak Ave, Waco"
    104,"27 Chestnut Lane, Sp"
    105,"350 Lakeside Dr, Sac"
    106,"61 Mill Rd, Austin"
    """
  ending = """
      street + town → address: DAMAGED
        Merged with ", "
        Best: truncated to 20 characters (fits 6 rows, doesn't fit 0)
          3 rows lost the end of the text
            key "102" (old line 3; new line 3): "118 Harbour Road" + "Portland" → "118 Harbour Road, Po"
            key "104" (old line 5; new line 5): "27 Chestnut Lane" + "Springfield" → "27 Chestnut Lane, Sp"
            key "105" (old line 6; new line 6): "350 Lakeside Dr" + "Sacramento" → "350 Lakeside Dr, Sac"

    Did the migration work? No.
      Damaged columns: street + town
    """
  expect_ending(before, after, "--pair street+town=address", 1, ending)
}

test "a merge of a date and a time may be written another way, named or not" with scenarios {
  before = """
    id,day,time
    101,15/03/2021,09:30:00
    102,02/11/2021,17:05:10
    103,28/02/2022,08:00:45
    104,15/03/2021,23:59:59
    """
  after = """
    no,placed_at
    101,2021-03-15T09:30:00
    102,2021-11-02T17:05:10
    103,2022-02-28T08:00:45
    104,2021-03-15T23:59:59
    """
  ending = """
      day + time → placed_at: intact
        Merged with " "
        Best: the same date, written differently (fits 4 rows, doesn't fit 0)
          4 rows changed, such as "15/03/2021" + "09:30:00" → "2021-03-15T09:30:00"

    Did the migration work? Yes. Every row was paired, and every value is intact.
    """
  expect_ending(before, after, each("--pair day+time=placed_at", ""), 0, ending)
}

test "a column of the key can't be named as a part" with scenarios {
  options = "--key id=no --pair id+last=name"
  with_result("id,first,last\n101,Bob,Ray\n", "no,name\n101,Bob Ray\n", options, result => {
    expect result == refusal(`the column "id" is given two counterparts`)
  })
}

test "a named part isn't taken for the key" with scenarios {
  after = "id,name,tag\n1,Ann,1-Ann\n2,Bob,2-Bob\n3,Cy,3-Cy\n"
  before = "id,name,nick\n1,Ann,Ann\n2,Bob,Bob\n3,Cy,Cy\n"
  expect_report(before, after, "--pair id+nick=tag", 0, ["Key: name → name", `Merged with "-"`])
}

test "doubtful rows follow the unexplained ones, and are cut short in the same way" with scenarios {
  before = fixtures.csv_text("id,name", 7, at => "{at},A{at} B C")
  after = fixtures.csv_text("no,x,y", 7, at => "{at},{if at == 1 { "Z" } else { "A{at}" }},B C")
  ending = """
      name → x + y: DAMAGED
        Split at " "
        Best: unchanged (fits 6 rows, doesn't fit 1)
        Unexplained: 1 row
          key "1" (old line 3; new line 3): "A1 B C" → "Z" + "B C"
        Could have been split another way: 7 rows
          key "0" (old line 2; new line 2): "A0 B C" → "A0" + "B C"
          key "1" (old line 3; new line 3): "A1 B C" → "Z" + "B C"
          key "2" (old line 4; new line 4): "A2 B C" → "A2" + "B C"
          key "3" (old line 5; new line 5): "A3 B C" → "A3" + "B C"
          key "4" (old line 6; new line 6): "A4 B C" → "A4" + "B C"
          and 2 more (--all lists them)

    Did the migration work? No.
      Damaged columns: name
    """
  expect_ending(before, after, "--pair name=x+y", 1, ending)
  expect_report(before, after, "--pair name=x+y --all", 1, [
    `key "6" (old line 8; new line 8): "A6 B C" → "A6" + "B C"`,
  ])
}

test "three merged names are found, and are intact" with scenarios {
  before = """
    id,first,middle,last
    101,Ann,,Lee
    102,Bob,J,Ray
    103,Carla,Marie,Diaz
    104,Dmitri,NULL,Novak
    105,Eve,K,van Dyke
    106,Ann,,Okafor
    """
  after = """
    no,full_name
    106,Ann Okafor
    101,Ann Lee
    102,Bob J Ray
    103,Carla Marie Diaz
    104,Dmitri Novak
    105,Eve K van Dyke
    """
  ending = """
      first + middle + last → full_name: intact
        Merged with " "
        Best: unchanged (fits 6 rows, doesn't fit 0)

    Did the migration work? Yes. Every row was paired, and every value is intact.
    """
  expect_ending(before, after, "", 0, ending)
}

test "a split is found, and two Portlands aren't a collapse" with scenarios {
  before = """
    id,place
    101,"Austin, TX"
    102,"Portland, OR"
    103,"Portland, ME"
    104,"New York, NY"
    105,
    106,"Dallas, TX"
    """
  after = """
    no,state,city
    101,TX,Austin
    102,OR,Portland
    103,ME,Portland
    104,NY,New York
    105,,
    106,TX,Dallas
    """
  ending = """
      place → city + state: intact
        Split at ", "
        Best: unchanged (fits 6 rows, doesn't fit 0)

    Did the migration work? Yes. Every row was paired, and every value is intact.
    """
  expect_ending(before, after, "", 0, ending)
}

test "a merge is found in another order and case, beside a lost column" with scenarios {
  before = """
    id,first,last,fax
    101,Ann,Lee,
    102,Bob,Ray,555-0141
    103,Carla,Diaz,
    104,Dmitri,Novak,
    105,Eve,Patel,
    106,Fay,Okafor,
    """
  after = """
    no,name
    101,"LEE, ANN"
    102,"RAY, BOB"
    103,"DIAZ, CARLA"
    104,"NOVAK, DMITRI"
    105,"PATEL, EVE"
    106,"OKAFOR, FAY"
    """
  ending = """
      last + first → name: altered
        Merged with ", "
        Best: upper-cased (fits 6 rows, doesn't fit 0)
          6 rows changed, such as "Lee" + "Ann" → "LEE, ANN"
      fax: LOST, since no new column corresponds to it

    Did the migration work? No.
      Lost columns: fax
      Altered columns: last + first
    """
  expect_ending(before, after, "", 1, ending)
}

test "a merge is found with a wrong row, and its collapse is a loss" with scenarios {
  before = """
    id,first,last
    101,Mary Ann,Lee
    102,Bob,Ray
    103,Mary,Ann Lee
    104,Dmitri,Novak
    105,Eve,Patel
    106,Fay,Okafor
    """
  after = """
    no,name
    101,Mary Ann Lee
    102,Bob Ray
    103,Mary Ann Lee
    104,Dmitri Novak
    105,Gus Silva
    106,Fay Okafor
    """
  ending = """
      first + last → name: DAMAGED
        Merged with " "
        Best: unchanged (fits 5 rows, doesn't fit 1)
        Lost: 2 distinct old values collapsed into 1
          "Mary Ann" + "Lee", "Mary" + "Ann Lee" → "Mary Ann Lee"
        Unexplained: 1 row
          key "105" (old line 6; new line 6): "Eve" + "Patel" → "Gus Silva"

    Did the migration work? No.
      Damaged columns: first + last
    """
  expect_ending(before, after, "", 1, ending)
}

test "a split that could have been made another way is altered" with scenarios {
  before = """
    id,name
    101,Ann Lee
    102,Mary Jo Ray
    103,Carla Diaz
    104,Cher
    105,Eve Patel
    106,Fay Okafor
    """
  after = """
    no,given,family
    101,Ann,Lee
    102,Mary,Jo Ray
    103,Carla,Diaz
    104,,Cher
    105,Eve,Patel
    106,Fay,Okafor
    """
  ending = """
      name → given + family: altered
        Split at " "
        Best: unchanged (fits 6 rows, doesn't fit 0)
        Could have been split another way: 2 rows
          key "102" (old line 3; new line 3): "Mary Jo Ray" → "Mary" + "Jo Ray"
          key "104" (old line 5; new line 5): "Cher" → "" + "Cher"

    Did the migration work? Maybe. No loss was found, but check that this is what you intended.
      Altered columns: name
    """
  expect_ending(before, after, "", 3, ending)
}

test "a first column may be named, even if it stands in for the key of an empty export"
    with scenarios {
  expect_report(people, "id,name\n", each("--pair id=name", "--pair id+name=name"), 1, [
    "No rows were compared.",
  ])
}

test "debts that lost their sign in a merge are listed" with scenarios {
  before = "id,who,owes\n101,Ann,-12\n102,Bob,7\n103,Cy,48\n"
  ending = """
      who + owes → tag: DAMAGED
        Merged with " "
        Best: spaces and punctuation dropped (fits 3 rows, doesn't fit 0)
          1 row lost the sign
            key "101" (old line 2; new line 2): "Ann" + "-12" → "Ann12"

    Did the migration work? No.
      Damaged columns: who + owes
    """
  expect_ending(before, "no,tag\n101,Ann12\n102,Bob7\n103,Cy48\n", "", 1, ending)
}

const balances = """
  id,balance,status
  101,12.50,active
  102,7.25,closed
  103,310.75,active
  104,48.10,paused
  105,0.99,closed
  106,64.00,paused
  """

const cents = """
  no,cents,state
  101,1250,1
  102,725,2
  103,31075,1
  104,4810,3
  105,99,2
  106,6400,3
  """

test "accepting every altered column gives a yes, in any order and however often" with scenarios {
  ending = """
      balance → cents: accepted
        Best: multiplied by 100 (fits 6 rows, doesn't fit 0)
          6 rows changed, such as "12.50" → "1250"
      status → state: accepted
        Best: categories recoded (fits 6 rows, doesn't fit 0)
          "active" → "1" (2 rows)
          "closed" → "2" (2 rows)
          "paused" → "3" (2 rows)

    Did the migration work? Yes. Every row was paired, and every value is intact or accepted.
      Accepted columns: balance, status
    """
  expect_ending(balances, cents, "--accept status --accept balance --accept status", 0, ending)
}

test "an altered column that isn't accepted still gives a maybe" with scenarios {
  ending = """
      balance → cents: accepted
        Best: multiplied by 100 (fits 6 rows, doesn't fit 0)
          6 rows changed, such as "12.50" → "1250"
      status → state: altered
        Best: categories recoded (fits 6 rows, doesn't fit 0)
          "active" → "1" (2 rows)
          "closed" → "2" (2 rows)
          "paused" → "3" (2 rows)

    Did the migration work? Maybe. No loss was found, but check that this is what you intended.
      Altered columns: status
      Accepted columns: balance
    """
  expect_ending(balances, cents, "--accept balance", 3, ending)
}

test "only an old heading can be accepted" with scenarios {
  with_result(balances, cents, "--accept cents", result => {
    expect result == refusal(`the old export has no column "cents". It has id, balance, status`)
  })
}

test "accepting a damaged or lost column changes nothing" with scenarios {
  before = """
    id,name,balance,fax
    101,Ann Lee,12.50,
    102,Bob Ray,7.25,555-0141
    103,Carla Diaz,310.75,
    104,Dmitri Novak,48.10,
    105,Eve Patel,0.99,
    106,Fay Okafor,64.00,
    """
  after = """
    no,full_name,cents
    101,ANN LEE,1250
    102,BOB RAY,725
    103,CARLA DIAZ,31075
    104,DMITRI NOVAK,4180
    105,EVE PATEL,99
    106,FAY OKAFOR,6400
    """
  ending = """
      name → full_name: accepted
        Best: upper-cased (fits 6 rows, doesn't fit 0)
          6 rows changed, such as "Ann Lee" → "ANN LEE"
      balance → cents: DAMAGED
        Best: multiplied by 100 (fits 5 rows, doesn't fit 1)
          5 rows changed, such as "12.50" → "1250"
        Unexplained: 1 row
          key "104" (old line 5; new line 5): "48.10" → "4180"
      fax: LOST, since no new column corresponds to it

    Did the migration work? No.
      Lost columns: fax
      Damaged columns: balance
      Accepted columns: name
    """
  expect_ending(before, after, "--accept name --accept balance --accept fax", 1, ending)
}

test "accepting an intact or empty column changes nothing" with scenarios {
  before = """
    id,name,fax
    101,Ann Lee,
    102,Bob Ray,
    103,Carla Diaz,
    104,Dmitri Novak,
    105,Eve Patel,
    106,Fay Okafor,
    """
  after = """
    no,full_name
    101,Ann Lee
    102,Bob Ray
    103,Carla Diaz
    104,Dmitri Novak
    105,Eve Patel
    106,Fay Okafor
    """
  ending = """
      name → full_name: intact
        Best: unchanged (fits 6 rows, doesn't fit 0)
      fax: only in the old export, where it's empty

    Did the migration work? Yes. Every row was paired, and every value is intact.
    """
  expect_ending(before, after, "--accept name --accept fax", 0, ending)
}

test "a key column can be accepted" with scenarios {
  before = """
    id,name
    101,Ann Lee
    102,Bob Ray
    103,Carla Diaz
    104,Dmitri Novak
    105,Eve Patel
    106,Fay Okafor
    """
  after = """
    no,full_name
    00101,Ann Lee
    00102,Bob Ray
    00103,Carla Diaz
    00104,Dmitri Novak
    00105,Eve Patel
    00106,Fay Okafor
    """
  stdout = """
    Old: old.csv, 6 rows, 2 columns
    New: new.csv, 6 rows, 2 columns
    Key: id → no (ignoring case, outer spaces and leading zeros)

    Rows
      Paired: 6

    Columns
      id → no: accepted
        Best: padded with zeros to a width of 5 (fits 6 rows, doesn't fit 0)
          6 rows changed, such as "101" → "00101"
      name → full_name: intact
        Best: unchanged (fits 6 rows, doesn't fit 0)

    Did the migration work? Yes. Every row was paired, and every value is intact or accepted.
      Accepted columns: id

    """
  with_result(before, after, "--accept id", result => {
    expect result == CommandResult { exit_code: 0, stdout }
  })
}

test "an added row still gives a maybe beside an accepted column" with scenarios {
  before = """
    id,name
    101,Ann Lee
    102,Bob Ray
    103,Carla Diaz
    104,Dmitri Novak
    105,Eve Patel
    106,Fay Okafor
    """
  after = """
    no,full_name
    101,ANN LEE
    102,BOB RAY
    103,CARLA DIAZ
    104,DMITRI NOVAK
    105,EVE PATEL
    106,FAY OKAFOR
    107,GUS SILVA
    """
  stdout = """
    Old: old.csv, 6 rows, 2 columns
    New: new.csv, 7 rows, 2 columns
    Key: id → no

    Rows
      Paired: 6
      Only in the new export: 1 new row
        key "107" (new line 8)

    Columns
      id → no: intact
        Best: unchanged (fits 6 rows, doesn't fit 0)
      name → full_name: accepted
        Best: upper-cased (fits 6 rows, doesn't fit 0)
          6 rows changed, such as "Ann Lee" → "ANN LEE"

    Did the migration work? Maybe. No loss was found, but check that this is what you intended.
      Only in the new export: 1 new row
      Accepted columns: name

    """
  with_result(before, after, "--accept name", result => {
    expect result == CommandResult { exit_code: 3, stdout }
  })
}

test "an accepted column whose heading moved still gives a maybe" with scenarios {
  before = """
    id,balance
    101,12.50
    102,7.25
    103,310.75
    104,48.10
    105,0.99
    106,64.00
    """
  after = """
    no,cents,balance
    101,1250,open
    102,725,shut
    103,31075,shut
    104,4810,shut
    105,99,open
    106,6400,open
    """
  ending = """
      balance → cents: accepted
        Its old heading is now over a different column
        Best: multiplied by 100 (fits 6 rows, doesn't fit 0)
          6 rows changed, such as "12.50" → "1250"
      balance: only in the new export

    Did the migration work? Maybe. No loss was found, but check that this is what you intended.
      Accepted columns: balance
      Columns whose heading now names another: balance
    """
  expect_ending(before, after, "--accept balance", 3, ending)
}

// Checks that the answer is maybe, and that accepting these columns only adds this message.
fn expect_not_accepted(before: Str, after: Str, options: Str, message: Str) {
  var stdout = ""
  with_result(before, after, "", result => { stdout = result.stdout })
  with_result(before, after, options, result => {
    expect result == CommandResult { exit_code: 3, stdout, stderr: "migcheck: {message}\n" }
  })
}

test "old numbers that were taken for dates can't be accepted, even if they were shifted"
    with scenarios {
  hour = each(0, 1)
  before = fixtures.csv_text("id,seen", 6, at => "k{at},{86_400 * (at + 20)}")
  after = fixtures.csv_text("id,seen", 6, at => "k{at},1970-01-{at + 21} 0{hour}:00")
  expect_not_accepted(
    before,
    after,
    "--accept seen",
    "seen can't be accepted, since no value shows that the old numbers were dates",
  )
}

test "amounts whose decimal mark was guessed can't be accepted" with scenarios {
  after = each(
    "1250|500|750|125|80|7",
    "125000|50000|75000|12500|8000|700",
    "1,250|0,5|0,75|0,125|0,08|0,007",
    "USD 1250|USD 500|USD 750|USD 125|USD 80|USD 7",
  )
  expect_not_accepted(
    orders([("fee", "1,250|500|750|125|80|7")]),
    orders([("fee", after)]),
    "--accept fee",
    "fee can't be accepted, since no value shows that the old decimal mark is a point",
  )
}

test "such amounts can be accepted once an old value shows the mark" with scenarios {
  before = orders([("fee", "1,250|500|750|125|80|7.50")])
  after = orders([("fee", "125000|50000|75000|12500|8000|750")])
  expect_report(before, after, "--accept fee", 0, ["fee → fee: accepted"])
}

test "an assumed order of day and month can be accepted" with scenarios {
  before = fixtures.csv_text("id,born", 6, at => "k{at},0{at + 1}/09/2020")
  after = fixtures.csv_text("id,born", 6, at => "k{at},2020-09-0{at + 1}")
  expect_report(before, after, "", 3, ["born → born: altered"])
  expect_report(before, after, "--accept born", 0, ["born → born: accepted"])
}

test "an altered merge can't be accepted, by one part or by all" with scenarios {
  before = "id,first,last\n1,Ann,Lee\n2,Bob,Ray\n3,Cy,Diaz\n"
  after = "id,name\n1,ANN LEE\n2,BOB RAY\n3,CY DIAZ\n"
  expect_not_accepted(
    before,
    after,
    each("--accept last", "--accept first --accept last"),
    "first + last can't be accepted, since it's a merge that isn't intact",
  )
}

test "a split can't be accepted, if it's altered or could have been made another way"
    with scenarios {
  before = "id,name\n1,Ann Lee\n2,Bob Ray\n3,Cy de Vos\n"
  after = each(
    "id,first,last\n1,Ann,Lee\n2,Bob,Ray\n3,Cy,de Vos\n",
    "id,first,last\n1,ANN,LEE\n2,BOB,RAY\n3,CY,DE VOS\n",
  )
  expect_not_accepted(
    before,
    after,
    "--accept name",
    "name can't be accepted, since it's a split that isn't intact",
  )
}

test "a recurring price that missed the move to cents is unexplained" with scenarios {
  (price, lost) = each(("9.99", ""), ("9.99", "#VALUE!"), ("50", "0"))
  olds = "12.50|7.25|310.75|48.10{"|{price}".repeat(4)}"
  news = "1250|725|31075|4810{"|{lost}".repeat(4)}"
  ending = """
      price → price: DAMAGED
        Best: multiplied by 100 (fits 4 rows, doesn't fit 4)
          4 rows changed, such as "12.50" → "1250"
        Unexplained: 4 rows
          key "105" (old line 6; new line 6): "{price}" → "{lost}"
          key "106" (old line 7; new line 7): "{price}" → "{lost}"
          key "107" (old line 8; new line 8): "{price}" → "{lost}"
          key "108" (old line 9; new line 9): "{price}" → "{lost}"

    Did the migration work? No.
      Damaged columns: price
    """
  expect_orders([("price", olds, news)], 1, ending, "--accept price")
}

test "whole prices beside cents aren't categories, though codes beside tens are" with scenarios {
  columns: List<(Str, Str, Str)> = [
    ("price", "10|20|45|30|10|20|45|30", "1000|20|4500|3000|1000|20|4500|3000"),
    ("region", "1|1|2|2|2|9|9|9", "10|10|20|20|20|99|99|99"),
  ]

  ending = """
      price → price: DAMAGED
        Best: multiplied by 100 (fits 6 rows, doesn't fit 2)
          6 rows changed, such as "10" → "1000"
        Unexplained: 2 rows
          key "102" (old line 3; new line 3): "20" → "20"
          key "106" (old line 7; new line 7): "20" → "20"
      region → region: accepted
        Best: categories recoded (fits 8 rows, doesn't fit 0)
          "2" → "20" (3 rows)
          "9" → "99" (3 rows)
          "1" → "10" (2 rows)

    Did the migration work? No.
      Damaged columns: price
      Accepted columns: region
    """
  expect_orders(columns, 1, ending, "--accept price --accept region")
}

test "a recoding doesn't cover a price that a factor left alone" with scenarios {
  (olds, news) = ("9.99|19.99|49.50|tbc", "-9.99|-19.99|49.50|open")
  before = orders([("price", "{olds}|{olds}")])
  expect_report(before, orders([("price", "{news}|{news}")]), "", 1, [
    "Best: multiplied by -1 (fits 4 rows, doesn't fit 4)",
    "Also: categories recoded (fits 2 rows, doesn't fit 6), explaining 2 more",
    "Unexplained: 2 rows",
  ])
}

test "amounts that missed a move to or from cents get a no in any spelling" with scenarios {
  (olds, news, line) = each(
    ("1000|20|4500|3000", "10|20|45|30", "Best: divided by 100 (fits 6 rows, doesn't fit 2)"),
    ("USD 12.50|USD 7.25|USD 3.10|USD 9.99", "1250|725|310|", "Unexplained: 2 rows"),
    ("9.99|19.99|3.35|12.50-", "999|1999|335|12.50-", "Unexplained: 2 rows"),
    (
      "12.50 kr|7.25 kr|3.10 kr|64 kr",
      "1250kr|725kr|310kr|64kr",
      "Inconsistent: its rows weren't all treated alike",
    ),
  )
  before = orders([("price", "{olds}|{olds}")])
  expect_report(before, orders([("price", "{news}|{news}")]), "--accept price", 1, [line])
}

test "a renamed column of whole prices that missed cents is still found" with scenarios {
  before = orders([("price", "1|1|2|2|9|9|9|9|9")])
  expect_report(before, orders([("cents", "100|100|200|200|||||")]), "", 1, [
    "price → cents: DAMAGED",
    "Unexplained: 5 rows",
  ])
}

test "an amount that missed the move to cents inside a merge gets a no" with scenarios {
  before =
    fixtures.csv_text("id,who,owes", 6, at => "k{at},{["Ann", "Bob", "Cy"][at % 3]},{at % 3 + 4}")
  (last, exit_code) = each<(Str, u8)>(("Cy 6", 1), ("Cy 600", 3))
  after = fixtures.csv_text("id,tag", 6, at => "k{at},{["Ann 400", "Bob 500", last][at % 3]}")
  expect_report(before, after, "--pair who+owes=tag", exit_code, [`Merged with " "`])
}

test "an order of day and month is said to be assumed, though one date kept its format"
    with scenarios {
  unclear = "02/01/2021|03/01/2021|04/01/2021|05/01/2021"
  (clear, order) = each(
    ("2021-01-02|2021-01-03|2021-01-04|05/01/2021", "day first"),
    ("2021-02-01|2021-03-01|2021-04-01|05/01/2021", "month first"),
  )
  (olds, news) = each((unclear, clear), (clear, unclear))
  ending = """
      due → due: altered
        Best: the same date, written differently, assuming {order}, which no value shows (fits 4 rows, doesn't fit 0)
          3 rows changed, such as "{olds[..10]}" → "{news[..10]}"

    Did the migration work? Maybe. No loss was found, but check that this is what you intended.
      Altered columns: due
    """
  expect_orders([("due", olds, news)], 3, ending)
  expect_report(orders([("due", olds)]), orders([("due", news)]), "--accept due", 0, [
    "due → due: accepted",
  ])
}

test "amounts that were left out of a move to cents don't fit it, however they're spelled"
    with scenarios {
  (first, second) = each(
    ("1,50,000.50", "2,75,000.25"),
    ("150,000.50", "275,000.25"),
    ("50-", "120-"),
    ("−50", "−120"),
    ("USD 50", "USD 120"),
  )
  olds = "12.5|7.2|310.75|48.1|64|TBD|{first}|{second}"
  news = "1250|720|31075|4810|6400|TBD|{first}|{second}"
  ending = """
      balance → balance: DAMAGED
        Best: multiplied by 100 (fits 6 rows, doesn't fit 2)
          5 rows changed, such as "12.5" → "1250"
        Also: unchanged (fits 3 rows, doesn't fit 5), explaining 2 more
          key "107" (old line 8; new line 8): "{first}" → "{first}"
          key "108" (old line 9; new line 9): "{second}" → "{second}"
        Inconsistent: its rows weren't all treated alike

    Did the migration work? No.
      Damaged columns: balance
    """
  expect_orders([("balance", olds, news)], 1, ending, "--accept balance")
}

test "debts lose their sign, though their currency touches the figures, and codes don't"
    with scenarios {
  unit = each("RM", "R", "kr")
  columns: List<(Str, Str, Str)> = [
    ("balance", "{unit}12.50|-{unit}7.25|{unit}310.75|-{unit}48.10", "1250|725|31075|4810"),
    ("diagnosis", "E11.9|J45.20|K21.0|M54.50", "E119|J4520|K210|M5450"),
  ]

  ending = """
      balance → balance: DAMAGED
        Best: spaces and punctuation dropped, prefix "{unit}" removed (fits 4 rows, doesn't fit 0)
          2 rows lost the sign
            key "102" (old line 3; new line 3): "-{unit}7.25" → "725"
            key "104" (old line 5; new line 5): "-{unit}48.10" → "4810"
      diagnosis → diagnosis: altered
        Best: spaces and punctuation dropped (fits 4 rows, doesn't fit 0)
          4 rows changed, such as "E11.9" → "E119"

    Did the migration work? No.
      Damaged columns: balance
      Altered columns: diagnosis
    """
  expect_orders(columns, 1, ending, "--accept balance")
}

test "such debts lose their sign if they keep their currency, too" with scenarios {
  before = orders([("balance", "RM12.50|-RM7.25|RM310.75|-RM48.10")])
  after = orders([("balance", "RM12.50|RM7.25|RM310.75|RM48.10")])
  expect_report(before, after, "--accept balance", 1, ["2 rows lost the sign"])
}

test "amounts whose currency touches their figures can miss the move to cents too" with scenarios {
  (olds, news) = ("RM12.50|-RM7.25|RM3.10|RM9.99", "RM1250|-RM725|RM310|{each("RM9.99", "")}")
  before = orders([("price", "{olds}|{olds}")])
  expect_report(before, orders([("price", "{news}|{news}")]), "--accept price", 1, [])
}

// Checks the whole report on two columns of numbers, given their old headings, their new ones and
// what follows the key's lines.
fn expect_margins(before: Str, after: Str, is_swapped: Bool, exit_code: u8, ending: Str) {
  (first, second) = (["120", "340", "75", "910"], ["12.5", "8.1", "22.4", "5.9"])
  old_text = fixtures.csv_text("id,{before}", 4, at => "{101 + at},{first[at]},{second[at]}")
  new_text = fixtures.csv_text("no,{after}", 4, at => {
    if is_swapped {
      "{101 + at},{second[at]},{first[at]}"
    } else {
      "{101 + at},{first[at]},{second[at]}"
    }
  })

  expect_ending(old_text, new_text, "", exit_code, ending)
}

test "swapped columns need a look, though their headings changed case" with scenarios {
  (first, second) = each(("Margin", "Margin %"), ("Price ($)", "Price (€)"))
  ending = """
      {first} → {second.lower_ascii()}: intact
        Its old heading is now over a different column
        Best: unchanged (fits 4 rows, doesn't fit 0)
      {second} → {first.lower_ascii()}: intact
        Its old heading is now over a different column
        Best: unchanged (fits 4 rows, doesn't fit 0)

    Did the migration work? Maybe. No loss was found, but check that this is what you intended.
      Columns whose heading now names another: {first}, {second}
    """
  headings = "{first},{second}"
  expect_margins(headings, headings.lower_ascii(), true, 3, ending)
}

test "a heading hasn't moved to a column that matches its own old one better" with scenarios {
  ending = """
      Margin → margin: intact
        Best: unchanged (fits 4 rows, doesn't fit 0)
      Margin % → margin_pct: intact
        Best: unchanged (fits 4 rows, doesn't fit 0)

    Did the migration work? Yes. Every row was paired, and every value is intact.
    """
  expect_margins("Margin,Margin %", "margin,margin_pct", false, 0, ending)
}

test "columns that were swapped under such headings still need a look" with scenarios {
  ending = """
      Margin → margin_pct: intact
        Its old heading is now over a different column
        Best: unchanged (fits 4 rows, doesn't fit 0)
      Margin % → margin: intact
        Best: unchanged (fits 4 rows, doesn't fit 0)

    Did the migration work? Maybe. No loss was found, but check that this is what you intended.
      Columns whose heading now names another: Margin
    """
  expect_margins("Margin,Margin %", "margin,margin_pct", true, 3, ending)
}

test "amounts that can't be read don't pass as categories, even if most were left alone"
    with scenarios {
  left = "1,50,000.50|1,50,000.50|2,75,000.25|2,75,000.25"
  before = orders([("price", "12.50|12.50|7.25|7.25|{left}")])
  after = orders([("price", "1250|1250|725|725|{left}")])
  expect_report(before, after, "--accept price", 1, ["price → price: DAMAGED"])
}
