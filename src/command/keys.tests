// The command's reports on keys, and on the rows that they pair.
import server/scenarios { CommandResult }
import ../main { expect_report, people, refusal, with_result }

test "old keys that collapsed are a loss, and their rows aren't paired" with scenarios {
  expect_report("id,name\n007,Ann\n7,Bob\n08,Cy\n", "id,name\n7,Ann\n7,Bob\n8,Cy\n", "", 1, [
    "Paired: 1",
    "Lost: distinct old keys collapsed, in 1 case",
    `"007", "7" → "7"`,
  ])
}

test "rows with a blank key aren't paired" with scenarios {
  expect_report("{people},Di\n", "{people},Di\n", "", 1, [
    "Paired: 3",
    "Not paired, because the key is blank: 1 old row, 1 new row",
  ])
}

test "exports with no shared key are refused" with scenarios {
  with_result(people, "x,y\na,b\nc,d\n", "", result => {
    expect result == refusal("found no key that the exports share. Name one with --key OLD=NEW")
  })
}

test "a named key is used, even if it has duplicates" with scenarios {
  pets = "id,kind\n1,cat\n2,cat\n3,dog\n"
  expect_report(pets, pets, "--key kind", 1, ["Key: kind → kind", "Paired: 1"])
  expect_report(pets, pets, "--key kind --key id=id", 0, ["Key: kind → kind, id → id", "Paired: 3"])
}

test "a column that's named for a pair isn't taken for the key" with scenarios {
  expect_report(people, "id,name,was\n1,Ann,1\n2,Bob,2\n3,Cy,3\n", "--pair id=was", 0, [
    "id → was: intact",
    "id: only in the new export",
  ])
}

test "a first column may be named, even if it stands in for the key of an empty export"
    with scenarios {
  expect_report(people, "id,name\n", each("--pair id=name", "--pair id+name=name"), 1, [
    "No rows were compared.",
  ])
}

test "every kind of unpaired row is listed, beside a key that lost its zeros" with scenarios {
  before = """
    id,name
    007,Ann
    7,Bob
    8,Cy
    9,Di
    10,Ed
    ,Flo
    011,Gus
    """
  after = """
    id,name
    7,Ann
    7,Bob
    8,Cy
    9,Di
    ,Flo
    11,Gus
    12,Hal
    """
  stdout = """
    Old: old.csv, 7 rows, 2 columns
    New: new.csv, 7 rows, 2 columns
    Key: id → id (ignoring case, outer spaces and leading zeros)

    Rows
      Paired: 3
      Missing from the new export: 1 old row
        key "10" (old line 6)
      Only in the new export: 1 new row
        key "12" (new line 8)
      Not paired, because the key is duplicated: 2 old rows, 2 new rows
        key "007" (old lines 2, 3; new lines 2, 3)
      Not paired, because the key is blank: 1 old row, 1 new row
        key "" (old line 7; new line 6)
      Lost: distinct old keys collapsed, in 1 case
        "007", "7" → "7"

    Columns
      id → id: DAMAGED
        Best: leading zeros dropped (fits 3 rows, doesn't fit 0)
          1 row lost leading zeros
            key "011" (old line 8; new line 7): "011" → "11"
      name → name: intact
        Best: unchanged (fits 3 rows, doesn't fit 0)

    Did the migration work? No.
      Missing from the new export: 1 old row
      Only in the new export: 1 new row
      Not paired, because the key is duplicated: 2 old rows, 2 new rows
      Not paired, because the key is blank: 1 old row, 1 new row
      Damaged columns: id

    """
  with_result(before, after, "--key id", result => {
    expect result == CommandResult { exit_code: 1, stdout }
  })
}

test "a key of two columns is found, though the separator and the decimal mark changed"
    with scenarios {
  before = """
    order_no;line;price
    A1;1;12,50
    A1;2;7,25
    A1;3;12,50
    B2;1;7,25
    B2;2;3,10
    C3;1;3,10
    """
  after = """
    cost,order_ref,item
    3.1,C3,1
    3.1,B2,2
    7.25,B2,1
    12.5,A1,3
    7.25,A1,2
    12.5,A1,1
    """
  stdout = """
    Old: old.csv, 6 rows, 3 columns
    New: new.csv, 6 rows, 3 columns
    Key: order_no → order_ref, line → item

    Rows
      Paired: 6

    Columns
      order_no → order_ref: intact
        Best: unchanged (fits 6 rows, doesn't fit 0)
      line → item: intact
        Best: unchanged (fits 6 rows, doesn't fit 0)
      price → cost: intact
        Best: the same number, written differently (fits 6 rows, doesn't fit 0)
          6 rows changed, such as "12,50" → "12.5"

    Did the migration work? Yes. Every row was paired, and every value is intact.

    """
  with_result(before, after, "", result => {
    expect result == CommandResult { exit_code: 0, stdout }
  })
}
