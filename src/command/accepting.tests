// What --accept does to the command's report and exit code.
import server/scenarios { CommandResult }
import ../fixtures
import ../main { expect_ending, expect_report, orders, refusal, with_result }

// These are the README's example of --accept.
const balances: Str = embed "../../examples/dollars.csv"
const cents: Str = embed "../../examples/cents.csv"

test "accepting every altered column gives a yes, in any order and however often" with scenarios {
  ending = """
      balance → cents: accepted
        Best: multiplied by 100 (fits 6 rows, doesn't fit 0)
          6 rows changed, such as "12.50" → "1250"
      status → state: accepted
        Best: categories recoded (fits 6 rows, doesn't fit 0)
          "active" → "1" (2 rows)
          "closed" → "2" (2 rows)
          "paused" → "3" (2 rows)

    Did the migration work? Yes. Every row was paired, and every value is intact or accepted.
      Accepted columns: balance, status
    """
  expect_ending(balances, cents, "--accept status --accept balance --accept status", 0, ending)
}

test "an altered column that isn't accepted still gives a maybe" with scenarios {
  ending = """
      balance → cents: accepted
        Best: multiplied by 100 (fits 6 rows, doesn't fit 0)
          6 rows changed, such as "12.50" → "1250"
      status → state: altered
        Best: categories recoded (fits 6 rows, doesn't fit 0)
          "active" → "1" (2 rows)
          "closed" → "2" (2 rows)
          "paused" → "3" (2 rows)

    Did the migration work? Maybe. No loss was found, but check that this is what you intended.
      Altered columns: status
      Accepted columns: balance
    """
  expect_ending(balances, cents, "--accept balance", 3, ending)
}

test "only an old heading can be accepted" with scenarios {
  with_result(balances, cents, "--accept cents", result => {
    expect result == refusal(`the old export has no column "cents". It has id, balance, status`)
  })
}

test "accepting a damaged or lost column changes nothing" with scenarios {
  before = """
    id,name,balance,fax
    101,Ann Lee,12.50,
    102,Bob Ray,7.25,555-0141
    103,Carla Diaz,310.75,
    104,Dmitri Novak,48.10,
    105,Eve Patel,0.99,
    106,Fay Okafor,64.00,
    """
  after = """
    no,full_name,cents
    101,ANN LEE,1250
    102,BOB RAY,725
    103,CARLA DIAZ,31075
    104,DMITRI NOVAK,4180
    105,EVE PATEL,99
    106,FAY OKAFOR,6400
    """
  ending = """
      name → full_name: accepted
        Best: upper-cased (fits 6 rows, doesn't fit 0)
          6 rows changed, such as "Ann Lee" → "ANN LEE"
      balance → cents: DAMAGED
        Best: multiplied by 100 (fits 5 rows, doesn't fit 1)
          5 rows changed, such as "12.50" → "1250"
        Unexplained: 1 row
          key "104" (old line 5; new line 5): "48.10" → "4180"
      fax: LOST, since no new column corresponds to it

    Did the migration work? No.
      Lost columns: fax
      Damaged columns: balance
      Accepted columns: name
    """
  expect_ending(before, after, "--accept name --accept balance --accept fax", 1, ending)
}

test "accepting an intact or empty column changes nothing" with scenarios {
  before = """
    id,name,fax
    101,Ann Lee,
    102,Bob Ray,
    103,Carla Diaz,
    104,Dmitri Novak,
    105,Eve Patel,
    106,Fay Okafor,
    """
  after = """
    no,full_name
    101,Ann Lee
    102,Bob Ray
    103,Carla Diaz
    104,Dmitri Novak
    105,Eve Patel
    106,Fay Okafor
    """
  ending = """
      name → full_name: intact
        Best: unchanged (fits 6 rows, doesn't fit 0)
      fax: only in the old export, where it's empty

    Did the migration work? Yes. Every row was paired, and every value is intact.
    """
  expect_ending(before, after, "--accept name --accept fax", 0, ending)
}

test "a key column can be accepted" with scenarios {
  before = """
    id,name
    101,Ann Lee
    102,Bob Ray
    103,Carla Diaz
    104,Dmitri Novak
    105,Eve Patel
    106,Fay Okafor
    """
  after = """
    no,full_name
    00101,Ann Lee
    00102,Bob Ray
    00103,Carla Diaz
    00104,Dmitri Novak
    00105,Eve Patel
    00106,Fay Okafor
    """
  stdout = """
    Old: old.csv, 6 rows, 2 columns
    New: new.csv, 6 rows, 2 columns
    Key: id → no (ignoring case, outer spaces and leading zeros)

    Rows
      Paired: 6

    Columns
      id → no: accepted
        Best: padded with zeros to a width of 5 (fits 6 rows, doesn't fit 0)
          6 rows changed, such as "101" → "00101"
      name → full_name: intact
        Best: unchanged (fits 6 rows, doesn't fit 0)

    Did the migration work? Yes. Every row was paired, and every value is intact or accepted.
      Accepted columns: id

    """
  with_result(before, after, "--accept id", result => {
    expect result == CommandResult { exit_code: 0, stdout }
  })
}

test "an added row still gives a maybe beside an accepted column" with scenarios {
  before = """
    id,name
    101,Ann Lee
    102,Bob Ray
    103,Carla Diaz
    104,Dmitri Novak
    105,Eve Patel
    106,Fay Okafor
    """
  after = """
    no,full_name
    101,ANN LEE
    102,BOB RAY
    103,CARLA DIAZ
    104,DMITRI NOVAK
    105,EVE PATEL
    106,FAY OKAFOR
    107,GUS SILVA
    """
  stdout = """
    Old: old.csv, 6 rows, 2 columns
    New: new.csv, 7 rows, 2 columns
    Key: id → no

    Rows
      Paired: 6
      Only in the new export: 1 new row
        key "107" (new line 8)

    Columns
      id → no: intact
        Best: unchanged (fits 6 rows, doesn't fit 0)
      name → full_name: accepted
        Best: upper-cased (fits 6 rows, doesn't fit 0)
          6 rows changed, such as "Ann Lee" → "ANN LEE"

    Did the migration work? Maybe. No loss was found, but check that this is what you intended.
      Only in the new export: 1 new row
      Accepted columns: name

    """
  with_result(before, after, "--accept name", result => {
    expect result == CommandResult { exit_code: 3, stdout }
  })
}

test "an accepted column whose heading moved still gives a maybe" with scenarios {
  before = """
    id,balance
    101,12.50
    102,7.25
    103,310.75
    104,48.10
    105,0.99
    106,64.00
    """
  after = """
    no,cents,balance
    101,1250,open
    102,725,shut
    103,31075,shut
    104,4810,shut
    105,99,open
    106,6400,open
    """
  ending = """
      balance → cents: accepted
        Its old heading is now over a different column
        Best: multiplied by 100 (fits 6 rows, doesn't fit 0)
          6 rows changed, such as "12.50" → "1250"
      balance: only in the new export

    Did the migration work? Maybe. No loss was found, but check that this is what you intended.
      Accepted columns: balance
      Columns whose heading now names another: balance
    """
  expect_ending(before, after, "--accept balance", 3, ending)
}

// Checks that the answer is maybe, and that accepting these columns only adds this message.
fn expect_not_accepted(before: Str, after: Str, options: Str, message: Str) {
  var stdout = ""
  with_result(before, after, "", result => { stdout = result.stdout })
  with_result(before, after, options, result => {
    expect result == CommandResult { exit_code: 3, stdout, stderr: "migcheck: {message}\n" }
  })
}

test "old numbers that were taken for dates can't be accepted, even if they were shifted"
    with scenarios {
  hour = each(0, 1)
  before = fixtures.csv_text("id,seen", 6, at => "k{at},{86_400 * (at + 20)}")
  after = fixtures.csv_text("id,seen", 6, at => "k{at},1970-01-{at + 21} 0{hour}:00")
  expect_not_accepted(
    before,
    after,
    "--accept seen",
    "seen can't be accepted, since no value shows that the old numbers were dates",
  )
}

test "amounts whose decimal mark was guessed can't be accepted" with scenarios {
  after = each(
    "1250|500|750|125|80|7",
    "125000|50000|75000|12500|8000|700",
    "1,250|0,5|0,75|0,125|0,08|0,007",
    "USD 1250|USD 500|USD 750|USD 125|USD 80|USD 7",
  )
  expect_not_accepted(
    orders([("fee", "1,250|500|750|125|80|7")]),
    orders([("fee", after)]),
    "--accept fee",
    "fee can't be accepted, since no value shows that the old decimal mark is a point",
  )
}

test "such amounts can be accepted once an old value shows the mark" with scenarios {
  before = orders([("fee", "1,250|500|750|125|80|7.50")])
  after = orders([("fee", "125000|50000|75000|12500|8000|750")])
  expect_report(before, after, "--accept fee", 0, ["fee → fee: accepted"])
}

test "an assumed order of day and month can be accepted" with scenarios {
  before = fixtures.csv_text("id,born", 6, at => "k{at},0{at + 1}/09/2020")
  after = fixtures.csv_text("id,born", 6, at => "k{at},2020-09-0{at + 1}")
  expect_report(before, after, "", 3, ["born → born: altered"])
  expect_report(before, after, "--accept born", 0, ["born → born: accepted"])
}

test "an altered merge can't be accepted, by one part or by all" with scenarios {
  before = "id,first,last\n1,Ann,Lee\n2,Bob,Ray\n3,Cy,Diaz\n"
  after = "id,name\n1,ANN LEE\n2,BOB RAY\n3,CY DIAZ\n"
  expect_not_accepted(
    before,
    after,
    each("--accept last", "--accept first --accept last"),
    "first + last can't be accepted, since it's a merge that isn't intact",
  )
}

test "a split can't be accepted, if it's altered or could have been made another way"
    with scenarios {
  before = "id,name\n1,Ann Lee\n2,Bob Ray\n3,Cy de Vos\n"
  after = each(
    "id,first,last\n1,Ann,Lee\n2,Bob,Ray\n3,Cy,de Vos\n",
    "id,first,last\n1,ANN,LEE\n2,BOB,RAY\n3,CY,DE VOS\n",
  )
  expect_not_accepted(
    before,
    after,
    "--accept name",
    "name can't be accepted, since it's a split that isn't intact",
  )
}

test "an assumed order is accepted, while a guessed decimal mark beside it isn't" with scenarios {
  before = """
    id,fuel,due
    101,"1,659",02/01/2021
    102,"1,729",03/01/2021
    103,"1,810",04/01/2021
    104,"1,599",05/01/2021
    """
  after = """
    id,fuel,due
    101,1659,2021-02-01
    102,1729,2021-03-01
    103,1810,2021-04-01
    104,1599,2021-05-01
    """
  stdout = """
    Old: old.csv, 4 rows, 3 columns
    New: new.csv, 4 rows, 3 columns
    Key: id → id

    Rows
      Paired: 4

    Columns
      id → id: intact
        Best: unchanged (fits 4 rows, doesn't fit 0)
      fuel → fuel: altered
        Best: the same number, written differently (fits 4 rows, doesn't fit 0)
          4 rows changed, such as "1,659" → "1659"
        Assumed: the old decimal mark is a point, which no value shows
      due → due: accepted
        Best: the same date, written differently, assuming month first, which no value shows (fits 4 rows, doesn't fit 0)
          4 rows changed, such as "02/01/2021" → "2021-02-01"

    Did the migration work? Maybe. No loss was found, but check that this is what you intended.
      Altered columns: fuel
      Accepted columns: due

    """
  stderr =
    "migcheck: fuel can't be accepted, since no value shows that the old decimal mark is a point\n"
  with_result(before, after, "--accept fuel --accept due", result => {
    expect result == CommandResult { exit_code: 3, stdout, stderr }
  })
}
