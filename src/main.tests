// These tests run the real main on a simulated machine. So do those in command/, which has a file
// for each subject and uses the helpers here.
import server/scenarios { CommandResult, run_command, write_file }
import ./fixtures

// Runs the command on two exports, and passes on its result.
pub fn with_result(before: Str, after: Str, options: Str, inspect: fn(CommandResult)) {
  scenarios.run(main, autostart: false, () => {
    write_file("old.csv", before)
    write_file("new.csv", after)
    inspect(run_command("old.csv new.csv {options}"))
  })
}

pub fn refusal(message: Str) -> CommandResult {
  CommandResult { exit_code: 2, stderr: "migcheck: {message}\n" }
}

// Checks the exit code, and that the report has each of these lines.
pub fn expect_report(before: Str, after: Str, options: Str, exit_code: u8, lines: [Str]) {
  with_result(before, after, options, result => {
    expect result.stderr == "" and result.exit_code == exit_code
    printed = result.stdout.lines().map(line => line.trim())
    for line in lines { expect printed.has(line) }
  })
}

// Checks the whole report on exports whose rows all pair by their first columns, given what follows
// the lines on that column.
pub fn expect_ending(before: Str, after: Str, options: Str, exit_code: u8, ending: Str) {
  rows = before.lines().size - 1
  (olds, news) = (before.lines()[0].split_text(","), after.lines()[0].split_text(","))
  stdout = """
    Old: old.csv, {rows} rows, {olds.size} columns
    New: new.csv, {rows} rows, {news.size} columns
    Key: {olds[0]} → {news[0]}

    Rows
      Paired: {rows}

    Columns
    {unchanged(olds[0], news[0], rows)}
    {ending}

    """
  with_result(before, after, options, result => {
    expect result == CommandResult { exit_code, stdout }
  })
}

fn unchanged(old_heading: Str, new_heading: Str, rows: Int) -> Text {
  "  {old_heading} → {new_heading}: intact\n    Best: unchanged (fits {rows} rows, doesn't fit 0)"
}

// Orders with an id, a name and these columns, whose values are given with a bar between them.
pub fn orders(columns: [(Str, Str)]) -> Text {
  names = ["Ann", "Bob", "Cy", "Di", "Ed", "Flo", "Gus", "Hal", "Ida", "Jo"]
  rows = columns[0].1.split('|').count()
  fixtures.csv_text("id,name,{columns.map(column => column.0).join(",")}", rows, at => {
    cells = columns.map(((_, values)) => "\"{values.split('|').list()[at]}\"")
    "{101 + at},{names[at]},{cells.join(",")}"
  })
}

// Reads a heading that was kept, or a renamed one such as "balance → amount".
fn old_and_new(heading: Str) -> (Str, Str) {
  (before, after) = heading.cut_text(" → ")
  (before, after else before)
}

// Checks the whole report on orders, given each column's heading, old values and new values.
pub fn expect_orders(columns: [(Str, Str, Str)], exit_code: u8, ending: Str, options: Str = "") {
  before = orders(columns.map(((heading, olds, _)) => (old_and_new(heading).0, olds)))
  after = orders(columns.map(((heading, _, news)) => (old_and_new(heading).1, news)))
  names = unchanged("name", "name", before.lines().size - 1)
  expect_ending(before, after, options, exit_code, "{names}\n{ending}")
}

// Does the same for one column that's damaged or altered, given the lines under its heading.
pub fn expect_column(heading: Str, olds: Str, news: Str, exit_code: u8, lines: [Str]) {
  (health, answer) = if exit_code == 1 {
    ("DAMAGED", "No.\n  Damaged")
  } else {
    ("altered", "Maybe. No loss was found, but check that this is what you intended.\n  Altered")
  }

  (before, after) = old_and_new(heading)
  ending = """
      {before} → {after}: {health}
        {lines.join("\n    ")}

    Did the migration work? {answer} columns: {before}
    """
  expect_orders([(heading, olds, news)], exit_code, ending)
}

pub const people = "id,name\n1,Ann\n2,Bob\n3,Cy\n"

test "a missing file is refused" with scenarios {
  scenarios.run(main, autostart: false, () => {
    expect run_command("a b") == refusal("a: no such file or folder")
  })
}

test "a malformed export is refused, with its name and line" with scenarios {
  with_result("a,b\n1,2\n", "a,b\n1,2\n3,\"4\n", "", result => {
    expect result == refusal("new.csv: a quote isn't closed, on line 3")
  })
}

const example_old: [u8] = embed "../examples/old.csv"
const example_new: [u8] = embed "../examples/new.csv"
const example_report: [u8] = embed "../test/example.out"

test "the README's example" with scenarios {
  with_result(try example_old.utf8(), try example_new.utf8(), "", result => {
    expect result == CommandResult { exit_code: 1, stdout: try example_report.utf8() }
  })
}

test "yes and maybe have their own exit codes" with scenarios {
  expect_report(people, "who;no\nCy;3\nAnn;1\nBob;2\n", "", 0, [
    "name → who: intact",
    "Did the migration work? Yes. Every row was paired, and every value is intact.",
  ])
  expect_report(people, "id,name\n1,ANN\n2,BOB\n3,CY\n4,DI\n", "", 3, [
    "Best: upper-cased (fits 3 rows, doesn't fit 0)",
    "Only in the new export: 1 new row",
    "Altered columns: name",
  ])
}

test "a second explanation has its own counts over all the rows" with scenarios {
  before = fixtures.csv_text("id,fee", 10, at => "{at},{at + 1}.25")
  after = fixtures.csv_text("id,fee", 10, at => "{at},{at + 1}{if at < 3 { "" } else { "." }}25")
  expect_report(before, after, "", 1, [
    "Best: unchanged (fits 7 rows, doesn't fit 3)",
    "Also: multiplied by 100 (fits 3 rows, doesn't fit 7), explaining 3 more",
    "Inconsistent: its rows weren't all treated alike",
  ])
}

test "long lists are cut short unless all is asked for" with scenarios {
  before = fixtures.csv_text("id,name", 20, at => "{at},n{at}")
  after = fixtures.csv_text("id,name", 12, at => "{at},n{at}")
  expect_report(before, after, "", 1, [`key "16" (old line 18)`, "and 3 more (--all lists them)"])
  expect_report(before, after, "--all", 1, [`key "19" (old line 21)`])
}

test "an export with no rows compares nothing" with scenarios {
  expect_report(people, "id,name\n", "", 1, [
    "Missing from the new export: 3 old rows",
    "No rows were compared.",
  ])
}

test "an export can't send controls to the terminal" with scenarios {
  with_result("id,a\u{1b}b\n1,x\n2,y\n", "id,a\u{1b}b\n1,x\n2,\u{1b}[2J\n", "", result => {
    expect result.exit_code == 1 and not result.stdout.has(0x1b)
  })
}

test "named columns are compared, however unlike they are" with scenarios {
  expect_report(people, "id,a,b\n1,Ann,x\n2,Bob,y\n3,Cy,z\n", "--pair name=b", 1, [
    "name → b: DAMAGED",
    "Unexplained: 3 rows",
    "a: only in the new export",
  ])
}

test "a mistaken option is refused" with scenarios {
  with_result(people, people, "--key id=no", result => {
    expect result == refusal(`the new export has no column "no". It has id, name`)
  })
}

test "a column of one value that was emptied is damaged" with scenarios {
  expect_report("id,country\n1,UK\n2,UK\n3,UK\n", "id,country\n1,\n2,\n3,\n", "", 1, [
    "country → country: DAMAGED",
    "Emptied: none of its rows has a value now",
  ])
}
