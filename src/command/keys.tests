// The command's reports on keys, and on the rows that they pair.
import server/scenarios
import ../main { expect_report, people, refusal, with_result }

test "old keys that collapsed are a loss, and their rows aren't paired" with scenarios {
  expect_report("id,name\n007,Ann\n7,Bob\n08,Cy\n", "id,name\n7,Ann\n7,Bob\n8,Cy\n", "", 1, [
    "Paired: 1",
    "Lost: distinct old keys collapsed, in 1 case",
    `"007", "7" → "7"`,
  ])
}

test "rows with a blank key aren't paired" with scenarios {
  expect_report("{people},Di\n", "{people},Di\n", "", 1, [
    "Paired: 3",
    "Not paired, because the key is blank: 1 old row, 1 new row",
  ])
}

test "exports with no shared key are refused" with scenarios {
  with_result(people, "x,y\na,b\nc,d\n", "", result => {
    expect result == refusal("found no key that the exports share. Name one with --key OLD=NEW")
  })
}

test "a named key is used, even if it has duplicates" with scenarios {
  pets = "id,kind\n1,cat\n2,cat\n3,dog\n"
  expect_report(pets, pets, "--key kind", 1, ["Key: kind → kind", "Paired: 1"])
  expect_report(pets, pets, "--key kind --key id=id", 0, ["Key: kind → kind, id → id", "Paired: 3"])
}

test "a column that's named for a pair isn't taken for the key" with scenarios {
  expect_report(people, "id,name,was\n1,Ann,1\n2,Bob,2\n3,Cy,3\n", "--pair id=was", 0, [
    "id → was: intact",
    "id: only in the new export",
  ])
}

test "a first column may be named, even if it stands in for the key of an empty export"
    with scenarios {
  expect_report(people, "id,name\n", each("--pair id=name", "--pair id+name=name"), 1, [
    "No rows were compared.",
  ])
}
