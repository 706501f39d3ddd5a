// Draws a merge or a split, and checks its report against a plain model of README.md's rules.
import sim
import ./comparisons
import ./fixtures
import ./hints
import ./reports { Source }

table Separator | text: Str {
  space         | " "
  comma         | ", "
  dash          | " - "
  slash         | "/"
  dot           | "·"
}

// With so few, rows often collapse. The + stands for the separator.
table Odd | text: Str {
  blank   | ""
  null    | "NULL"
  x       | "x"
  y       | "y"
  both    | "x+y"
}

type Count = Int where 2 <= it <= 4
type OddRows = List<[Odd; 4]> where it.size <= 6

data Migration {
  count: Count,
  separator: Separator,
  odd_rows: OddRows,
  is_split: Bool,
  is_named: Bool,
  is_shouted: Bool,
  has_wrong_row: Bool,  // If so, it's the first.
}

data Row { parts: List<Text>, whole: Text }

const plain_rows = 12

fn is_null(part: Str) -> Bool { part == "" or part == "NULL" }

fn Migration.rows(self) -> List<Row> {
  plain = List.filled_by(plain_rows, row => {
    List.filled_by(@count, at => "{["ann", "bo", "cyd", "di"][at]}{row}")
  })

  odd = @odd_rows.map(row => row[..@count].map(part => part.text.replace("+", @separator.text)))
  var rows = (plain + odd).map(parts => {
    Row { parts, whole: parts.filter(part => not is_null(part)).join(@separator.text) }
  })

  if @has_wrong_row { rows[0].whole = "wrong" }
  for edit row in rows {
    if @is_shouted and @is_split { row.parts = row.parts.map(part => part.upper_ascii()) }
    if @is_shouted and not @is_split { row.whole = row.whole.upper_ascii() }
  }

  rows
}

fn Migration.heading(self) -> (Text, Text) {
  parts = List.filled_by(@count, at => "p{at}").join(" + ")
  if @is_split { ("whole", parts) } else { (parts, "whole") }
}

// The parts are exported in any order.
fn Migration.report(self, rows: [Row]) -> List<Text> {
  var order = List<Int>()
  for at in 0..@count { order.insert(Sim.below(at + 1), at) }
  parts = fixtures.export("id;{order.map(at => "p{at}").join(";")}", rows.size, row => {
    "{row};{order.map(at => rows[row].parts[at]).join(";")}"
  })

  wholes = fixtures.export("id;whole", rows.size, row => "{row};{rows[row].whole}")
  (before, after) = if @is_split { (wholes, parts) } else { (parts, wholes) }
  (olds, news) = @heading()
  pairs: List<Text> = if @is_named { ["{olds}={news}".replace(" ", "")] } else { [] }
  found = comparisons.compare(before, after, hints.read(before, after, ["id"], pairs))
  (old_source, new_source) =
    (Source { name: "old", export: before }, Source { name: "new", export: after })
  reports.write(old_source, new_source, found, shows_all: true)
    .lines()
    .map(line => copy line.trim())
}

// Returns a row's old and new values, as the report shows them.
fn Migration.sides(self, row: Row) -> (Text, Text) {
  parts = row.parts.map(part => "\"{part}\"").join(" + ")
  if @is_split { ("\"{row.whole}\"", parts) } else { (parts, "\"{row.whole}\"") }
}

fn Migration.listing(self, title: Str, rows: [Row], listed: [Int]) -> List<Text> {
  if listed.is_empty() { return [] }
  ["{title}: {listed.size.with_noun("row")}"] + listed.map(at => {
    (before, after) = @sides(rows[at])
    "key \"{at}\" (old line {at + 2}; new line {at + 2}): {before} → {after}"
  })
}

fn Migration.collapses(self, rows: [Row]) -> List<Text> {
  var olds = Map<Text, List<Text>>()
  for row in rows {
    (before, after) = @sides(row)
    olds.get_or_insert(after, []).push_unique(before)
  }

  olds.retain((_, values) => values.size > 1)
  if olds.is_empty() { return [] }
  [
    "Lost: {olds.values().sum(values => values.size)} distinct old values collapsed into {olds.size}",
  ] + olds.map((after, values) => "{values.join(", ")} → {after}")
}

fn Migration.is_doubtful(self, row: Row) -> Bool {
  nulls = row.parts.count(is_null)
  @is_split and (0 < nulls < @count or row.parts.any(part => part.contains(@separator.text)))
}

test "a merge or a split is found, and all that it lost or left in doubt is reported" (
  migration: Migration,
) {
  rows = migration.rows()
  collapses = migration.collapses(rows)
  doubtful = List.filled_by(rows.size, at => at).filter(at => migration.is_doubtful(rows[at]))
  wrong: List<Int> = if migration.has_wrong_row { [0] } else { [] }
  (health, answer) = if not wrong.is_empty() or not collapses.is_empty() {
    ("DAMAGED", "No.")
  } else if migration.is_shouted or not doubtful.is_empty() {
    ("altered", "Maybe.")
  } else {
    ("intact", "Yes.")
  }

  (olds, news) = migration.heading()
  rule = if migration.is_shouted { "upper-cased" } else { "unchanged" }
  var expected: List<Text> = [
    "{olds} → {news}: {health}",
    "{if migration.is_split { "Split at" } else { "Merged with" }} \"{migration.separator.text}\"",
    "Best: {rule} (fits {rows.size - wrong.size} rows, doesn't fit {wrong.size})",
  ]

  if migration.is_shouted {
    changed = rows[wrong.size..].count(row => row.whole != "")
    (before, after) = migration.sides(rows[wrong.size])
    expected.push("{changed} rows changed, such as {before} → {after}")
  }

  lines = migration.report(rows)
  start = (try lines.find("Columns")) + 3
  end = try lines.find_where(line => line.starts_with("Did the migration work? {answer}"))
  listings = migration.listing("Unexplained", rows, wrong)
    + migration.listing("Could have been split another way", rows, doubtful)
  printed = lines[start..end - 1]
  expect printed.first_items(expected.size) == expected
  expect printed.last_items(listings.size) == listings
  expect printed[expected.size..printed.size - listings.size].sorted() == collapses.sorted()
}
