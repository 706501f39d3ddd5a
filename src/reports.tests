// Draws a migration, and checks the numbers in its report against what was drawn. Which rules are
// named is up to the search, but models.tests does the counting.
import sim
import ./comparisons
import ./fixtures
import ./hints { Hints }
import ./links { ColumnPair }
import ./models
import ./rules { Rule }
import ./samples { Figure, Style, When, Word }

type Kind = words | amounts | dates
type Treatment = Int where 0 <= it < 6
type Cents = Int where -2000 <= it <= 2000

// A value of each kind.
data Value { word: Word, cents: Cents, when: When }

// Returns how it's written after each treatment. The first is how it was, and the last erases it.
fn Value.forms(self, kind: Kind) -> List<Text> {
  text = "x{samples.spell(@word)}"
  amount = Figure { digits: @cents, places: 2 }
  timed = Style { layout: :day_first, detail: :minutes }
  match kind {
    :words => [copy text, text.upper_ascii(), text.trim(), text.first_chars(4), "<{text}>", ""]
    :amounts => [
      amount.write(),
      "{@cents}",
      amount.rounded(1).write(),
      amount.write().trim_prefix("-"),
      "${amount.write()}",
      "",
    ]
    :dates => [
      timed.write(@when),
      Style { ..timed, layout: :year_first }.write(@when),
      Style { ..timed, detail: :days }.write(@when),
      Style { ..timed, is_swapped: @when.day <= 12 }.write(@when),
      Style { ..timed, has_century: false }.write(@when),
      "",
    ]
  }
}

type Fate = paired | missing | added | doubled | merged | keyless

data Migration { kind: Kind, usual: Treatment, other: Treatment, values: Values }

type Values = List<Value> where it.size <= 8

// A row of an export, with the number of the record that it belongs to.
data Row { record: Int, key: Text, value: Text }

data Tables { fates: List<Fate> = [], before: List<Row> = [], after: List<Row> = [] }

fn Migration.draw(self) -> Tables {
  var tables = Tables {}
  for record in 0..3 * @values.size {
    forms = sim.one_of(@values).forms(@kind)
    treatment = sim.one_of([@usual, @usual, @usual, @other, @other, Treatment(Sim.below(6))])
    fate = if record > 0 and Sim.below(3) == 2 { sim.one_of(Fate.all) } else { :paired }
    key = if fate is :keyless { "" } else { "k{record}" }
    old_row = Row { record, key, value: if Sim.below(8) == 7 { "" } else { forms[0] } }
    new_row = Row { record, key, value: if old_row.value == "" { "" } else { forms[treatment] } }
    tables.fates.push(fate)
    if fate is not :added { tables.before.push(copy old_row) }
    if fate is :merged { tables.before.push(Row { ..old_row, key: "K{record}" }) }
    if fate is :doubled { tables.after.push(copy new_row) }
    if fate is not :missing {
      tables.after.insert(Sim.below(tables.after.size + 1), new_row)
    }
  }

  tables
}

fn export_of(rows: [Row]) -> Export {
  fixtures.export("id;v", rows.size, at => "{rows[at].key};{rows[at].value}")
}

const key_columns = ColumnPair { before: 0, after: 0 }

// Returns the whole report's lines, and the rules that it names for the values.
fn Tables.report(self, intended: [Size] = []) -> (List<Text>, List<Rule>) {
  (before, after) = (export_of(@before), export_of(@after))
  found = comparisons.compare(before, after, Hints { key: [key_columns] })
  text = write(
    Source { name: "old", export: before },
    Source { name: "new", export: after },
    found,
    shows_all: true,
    intended,
  )
  (text.lines().map(line => copy line), found.findings[1].rules)
}

// Returns the lines that are indented under the first that starts this way, after that one itself.
fn section(lines: [Text], start: Str) -> List<Text> {
  at = lines.find_where(line => line.starts_with(start)) else return []
  deeper = " ".repeat(start.size - start.trim_start().size + 1)
  rest = lines[at + 1..]
  size = rest.find_where(line => not line.starts_with(deeper)) else rest.size
  lines[at..at + 1 + size].map(line => copy line.trim_start())
}

fn rows_text(count: Int, noun: Str = "row") -> Text {
  "{count} {noun}{if count == 1 { "" } else { "s" }}"
}

fn lines_of(rows: [Row], records: [Int]) -> List<Int> {
  List.filled_by(rows.size, at => at + 2).filter(line => records.has(rows[line - 2].record))
}

// Says where these records are, as in `key "k1" (old line 3; new lines 2, 7)`.
fn Tables.place(self, records: [Int]) -> Text {
  sides = [("old", lines_of(@before, records)), ("new", lines_of(@after, records))]
  places = sides.filter(((_, lines)) => not lines.is_empty()).map(((side, lines)) => {
    "{side} {if lines.size == 1 { "line" } else { "lines" }} {lines.map(line => "{line}").join(", ")}"
  })

  key = if @fates[records[0]] is :keyless { "" } else { "k{records[0]}" }
  "key \"{key}\" ({places.join("; ")})"
}

fn Tables.records(self, fates: [Fate]) -> List<Int> {
  List.filled_by(@fates.size, record => record).filter(record => fates.has(@fates[record]))
}

test "every row that wasn't paired is counted and listed, under its reason" (migration: Migration) {
  if migration.values.is_empty() { return }
  tables = migration.draw()
  (lines, _) = tables.report()
  expect lines.has("  Paired: {tables.records([:paired]).size}")

  reasons: List<(Str, List<Fate>)> = [
    ("Missing from the new export", [:missing]),
    ("Only in the new export", [:added]),
    ("Not paired, because the key is duplicated", [:doubled, :merged]),
    ("Not paired, because the key is blank", [:keyless]),
  ]

  for (reason, fates) in reasons {
    records = tables.records(fates)
    printed = section(lines, "  {reason}")
    if records.is_empty() {
      expect printed.is_empty()
      continue
    }

    counts = [
      (lines_of(tables.before, records), "old row"),
      (lines_of(tables.after, records), "new row"),
    ]
      .filter(((rows, _)) => not rows.is_empty())
      .map(((rows, noun)) => rows_text(rows.size, noun))
    groups: List<Text> = if fates is [:keyless] {
      [tables.place(records)]
    } else {
      records.map(record => tables.place([record]))
    }

    expect printed[0] == "{reason}: {counts.join(", ")}"
    expect printed[1..].sorted() == groups.sorted()
  }

  merged = tables.records([:merged])
  expect section(lines, "  Lost: distinct old keys")
    == if merged.is_empty() {
      []
    } else {
      ["Lost: distinct old keys collapsed, in {rows_text(merged.size, "case")}"]
        + merged.map(record => "\"k{record}\", \"K{record}\" → \"k{record}\"")
    }
}

data Pair { record: Int, before: Str, after: Str }

fn Tables.pairs(self) -> List<Pair> {
  @records([:paired]).map(record => Pair {
    record,
    before: @before[lines_of(@before, [record])[0] - 2].value,
    after: @after[lines_of(@after, [record])[0] - 2].value,
  })
}

fn Pair.fits(self, rule: Rule) -> Bool { models.fits(rule, @before, @after) }

fn Tables.listing(self, pairs: [Pair]) -> List<Text> {
  pairs.map(pair => "{@place([pair.record])}: \"{pair.before}\" → \"{pair.after}\"")
}

test "a column's counts and listed rows are those of its paired cells" (migration: Migration) {
  if migration.values.is_empty() { return }
  tables = migration.draw()
  (all_lines, named) = tables.report()
  lines = all_lines[try all_lines.find_where(line => line.starts_with("  v → v"))..]
  pairs = tables.pairs()
  expect lines.count(line => line.contains("(fits ")) == named.size

  var left = copy pairs
  for at, rule in named {
    fits = pairs.count(pair => pair.fits(rule))
    first = left.filter(pair => pair.fits(rule))
    left.retain(pair => not pair.fits(rule))
    counts = "{rule.describe()} (fits {rows_text(fits)}, doesn't fit {pairs.size - fits})"
    printed = section(
      lines,
      if at == 0 {
        "    Best: {counts}"
      } else {
        "    Also: {counts}, explaining {first.size} more"
      },
    )
    expect not printed.is_empty()

    changed = first.filter(pair => pair.before != pair.after)
    if printed.get(1) is some(line) and line.contains(" changed, such as ") {
      expect line.starts_with("{rows_text(changed.size)} changed")
    }

    damage = rule.damage() else continue
    harmed = changed.filter(pair => not pair.fits(damage.without))
    if not harmed.is_empty() {
      expect printed[1..] == ["{rows_text(harmed.size)} {damage.outcome}"] + tables.listing(harmed)
    }
  }

  expect section(lines, "    Unexplained")
    == if left.is_empty() {
      []
    } else {
      ["Unexplained: {rows_text(left.size)}"] + tables.listing(left)
    }
}

test "old values that became one are all listed" (migration: Migration) {
  if migration.values.is_empty() { return }
  tables = migration.draw()
  (lines, _) = tables.report()
  var olds = Map<Str, List<Text>>()
  for pair in tables.pairs() {
    olds.get_or_insert(pair.after, []).push_unique("\"{pair.before}\"")
  }

  olds.retain((_, values) => values.size > 1)

  printed = section(lines, "    Lost: ")
  if olds.is_empty() {
    expect printed.is_empty()
    return
  }

  total = olds.values().sum(values => values.size)
  expect printed[0] == "Lost: {total} distinct old values collapsed into {olds.size}"
  expect printed[1..].sorted()
    == olds.map((after, values) => "{values.join(", ")} → \"{after}\"").sorted()
  expect lines.has("Did the migration work? No.")
}

test "accepting a column changes only its status, its closing list and a maybe" (
  migration: Migration,
) {
  if migration.values.is_empty() { return }
  tables = migration.draw()
  (plain, _) = tables.report()
  becomes_yes = plain.has("  v → v: altered") and tables.fates.all(fate => fate is :paired)
  expected = plain.map(line => match line {
    "  v → v: altered" => "  v → v: accepted"
    "  Altered columns: v" => "  Accepted columns: v"
    _ if becomes_yes and line.starts_with("Did the migration work?") =>
      "Did the migration work? Yes. Every row was paired, and every value is intact or accepted."
    else => copy line
  })

  expect tables.report([0, 1]).0 == expected
  expect tables.report([0]).0 == plain
}
