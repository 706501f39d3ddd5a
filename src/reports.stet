// Writes a comparison out for a person to read.
import ./audits { Audit, Tally }
import ./cells { Parts }
import ./comparisons { Comparison, Finding }
import ./exports { Export }
import ./links { Link }
import ./pairing { Group, Reason }
import ./rules
import ./wording { label, quote }

pub data Source { name: Str, export: read Export }

type Report {
  before: Source,
  after: Source,
  comparison: read Comparison,
  shows_all: Bool,
  intended: [Size],  // The old columns that --accept names.
  text: Text = "",
}

const items_shown = 5
const codes_shown = 12

pub fn write(
  before: Source,
  after: Source,
  comparison: Comparison,
  shows_all: Bool,
  intended: [Size] = [],
) -> Text {
  var report = Report { before, after, comparison, shows_all, intended }
  report.add_introduction()
  report.add_rows()
  report.add_columns()
  report.add_verdict()
  report.text
}

// Says why each altered column that --accept names wasn't accepted.
pub fn refusals(before: Source, comparison: Comparison, intended: [Size]) -> List<Text> {
  comparison.findings
    .filter(finding => finding.is_intended(intended) and not finding.is_accepted(intended))
    .map(finding => {
      reason: Text = if finding.audit.guess is some(guess) {
        "no value shows that {guess.title}"
      } else {
        "it's {if finding.columns.is_merge() { "a merge" } else { "a split" }} that isn't intact"
      }

      "{before.headings(finding.columns.before)} can't be accepted, since {reason}"
    })
}

fn Report.line(edit self, depth: Int, text: Str) { @text.add("{"  ".repeat(depth)}{text}\n") }

// Adds a line for each of the first items, and says how many are left out.
fn Report.list<T>(
  edit self,
  depth: Int,
  items: [T],
  describe: fn(Report, T) -> Text,
  limit: Int = items_shown,
) {
  shown = if @shows_all { items } else { items.first_items(limit) }
  for item in shown { @line(depth, describe(self, item)) }
  if shown.size < items.size {
    @line(depth, "and {(items.size - shown.size).with_commas()} more (--all lists them)")
  }
}

fn Report.inline_list(self, items: [Text]) -> Text {
  if @shows_all or items.size <= items_shown { return items.join(", ") }
  "{items[..items_shown].join(", ")} and {(items.size - items_shown).with_commas()} more"
}

fn Report.add_introduction(edit self) {
  @line(0, "Old: {@before.describe()}")
  @line(0, "New: {@after.describe()}")
  parts = @comparison.key.map(part => {
    @headings(part.columns.link()) + if part.form is :exact { "" } else { " ({part.form.title})" }
  })

  @line(0, "Key: {parts.join(", ")}")
}

fn Source.describe(self) -> Text {
  size = "{@export.row_count().with_noun("row")}, {@export.columns.size.with_noun("column")}"
  "{label(@name)}, {size}{@export.encoding.remark}"
}

fn Source.headings(self, columns: [Size]) -> Text {
  columns.map(at => label(@export.columns[at].heading)).join(" + ")
}

fn Report.headings(self, columns: Link) -> Text {
  "{@before.headings(columns.before)} → {@after.headings(columns.after)}"
}

// The key as the export wrote it.
fn Report.old_key(self, row: Int) -> Text {
  @comparison.key
    .map(part => quote(@before.export.columns[part.columns.before].cell(row)))
    .join(" + ")
}

fn Report.new_key(self, row: Int) -> Text {
  @comparison.key
    .map(part => quote(@after.export.columns[part.columns.after].cell(row)))
    .join(" + ")
}

table title(reason: Reason) -> Str {
  :missing    => "Missing from the new export"
  :added      => "Only in the new export"
  :duplicated => "Not paired, because the key is duplicated"
  :keyless    => "Not paired, because the key is blank"
}

fn Report.groups(self, reason: Reason) -> List<Group> {
  @comparison.rows.unpaired.filter_map((key, group) => if group.reason(key) == reason {
    copy group
  } else {
    none
  })
}

fn Report.add_rows(edit self) {
  @line(0, "\nRows")
  @line(1, "Paired: {@comparison.rows.pairs.size.with_commas()}")
  for reason in [Reason.missing, :added, :duplicated, :keyless] {
    groups = @groups(reason)
    if groups.is_empty() { continue }
    @line(1, "{title(reason)}: {row_counts(groups)}")
    @list(2, groups, (report, group) => report.describe_group(group))
  }

  collapsed = @comparison.collapsed_keys
  if not collapsed.is_empty() {
    @line(1, "Lost: distinct old keys collapsed, in {collapsed.size.with_noun("case")}")
    @list(2, collapsed, (report, group) => report.describe_collapsed_keys(group))
  }
}

fn row_counts(groups: [Group]) -> Text {
  old_rows = groups.sum(group => group.before.size)
  new_rows = groups.sum(group => group.after.size)
  var counts = List<Text>()
  if old_rows > 0 { counts.push(old_rows.with_noun("old row")) }
  if new_rows > 0 { counts.push(new_rows.with_noun("new row")) }
  counts.join(", ")
}

fn Report.describe_group(self, group: Group) -> Text {
  key = if group.before.first() is some(row) { @old_key(row) } else { @new_key(group.after[0]) }
  var places = List<Text>()
  if not group.before.is_empty() { places.push("old {@lines(@before.export, group.before)}") }
  if not group.after.is_empty() { places.push("new {@lines(@after.export, group.after)}") }
  "key {key} ({places.join("; ")})"
}

fn Report.lines(self, export: Export, rows: [Size]) -> Text {
  "{if rows.size == 1 { "line" } else { "lines" }} {@inline_list(rows.map(row => "{export.lines[row]}"))}"
}

fn Report.describe_collapsed_keys(self, group: Group) -> Text {
  olds = Set.of(group.before.map(row => @old_key(row))).keys()
  news = Set.of(group.after.map(row => @new_key(row))).keys()
  "{@inline_list(olds)} → {@inline_list(news)}"
}

fn Report.add_columns(edit self) {
  @line(0, "\nColumns")
  if @comparison.rows.pairs.is_empty() {
    return @line(1, "None could be compared, since no rows were paired.")
  }

  findings = @comparison.findings
  if findings.all(finding => finding.basis is :key | :named_key | :heading)
      and (findings.size > @comparison.key.size or not @comparison.dropped.is_empty()) {
    @line(1, "No other column's contents agree under this key. If it's the wrong one, use --key.")
  }

  for finding in findings { @add_finding(finding) }
  for at, column in @before.export.columns {
    if findings.any(finding => finding.columns.before.has(at)) { continue }
    if @comparison.dropped.has(at) {
      @line(1, "{label(column.heading)}: LOST, since no new column corresponds to it")
    } else {
      @line(1, "{label(column.heading)}: only in the old export, where it's empty")
    }
  }

  for at, column in @after.export.columns {
    if findings.all(finding => not finding.columns.after.has(at)) {
      @line(1, "{label(column.heading)}: only in the new export")
    }
  }
}

fn Report.add_finding(edit self, finding: Finding) {
  audit = finding.audit
  status: Str = match audit.health() {
    :damaged => "DAMAGED"
    :altered if finding.is_accepted(@intended) => "accepted"
    health => health.name
  }

  @line(1, "{@headings(finding.columns)}: {status}")
  if finding.columns.is_merge() { @line(2, "Merged with {quote(finding.columns.separator)}") }
  if finding.columns.is_split() { @line(2, "Split at {quote(finding.columns.separator)}") }
  if finding.basis is :heading {
    @line(2, "Matched by heading, since the contents don't show it")
  }

  if finding.is_misplaced { @line(2, "Its old heading is now over a different column") }
  for at, tally in audit.tallies { @add_tally(finding, tally, is_best: at == 0) }
  if audit.is_inconsistent() { @line(2, "Inconsistent: its rows weren't all treated alike") }
  if audit.is_emptied { @line(2, "Emptied: none of its rows has a value now") }
  @add_collapses(audit)
  @add_listing(finding, "Unexplained", audit.unexplained)
  @add_listing(finding, "Could have been split another way", audit.doubtful)
  if audit.assumption() is some(guess) { @line(2, "Assumed: {guess.title}, which no value shows") }
}

fn Report.add_listing(edit self, finding: Finding, title: Str, rows: [Size]) {
  if rows.is_empty() { return }
  @line(2, "{title}: {rows.size.with_noun("row")}")
  @list(3, rows, (report, at) => report.describe_row(finding, at))
}

fn Report.add_tally(edit self, finding: Finding, tally: Tally, is_best: Bool) {
  counts = "fits {tally.fits.with_noun("row")}, doesn't fit {tally.misfits.with_commas()}"
  if is_best {
    @line(2, "Best: {tally.rule.describe()} ({counts})")
  } else {
    @line(
      2,
      "Also: {tally.rule.describe()} ({counts}), explaining {tally.first_to_fit.size.with_commas()} more",
    )
  }

  changed = tally.first_to_fit.filter(at => @is_changed(finding, at))
  lost = changed.filter(at => finding.audit.lost_marks.has(at) or finding.audit.lost_signs.has(at))
  if tally.rule is :recoded(_) {
    @add_codes(finding, changed)
    if not lost.is_empty() { @add_harm(finding, lost, what_was_lost(finding.audit, lost)) }
  } else if tally.rule.damage() is some(damage) and not tally.harmed.is_empty() {
    @add_harm(finding, tally.harmed, damage.outcome)
  } else if not is_best and finding.audit.is_inconsistent() and tally.rule is not :filled(_, _) {
    @list(3, tally.first_to_fit, (report, at) => report.describe_row(finding, at))
  } else if not lost.is_empty() {
    @add_harm(finding, lost, what_was_lost(finding.audit, lost))
  } else if tally.rule is not :filled(_, _) and changed.first() is some(example) {
    @line(
      3,
      "{changed.size.with_noun("row")} changed, such as {describe_change(@parts(finding, example))}",
    )
  }
}

fn what_was_lost(audit: Audit, rows: [Size]) -> Text {
  var outcomes = List<Str>()
  if rows.any(at => audit.lost_marks.has(at)) { outcomes.push(rules.lost_mark) }
  if rows.any(at => audit.lost_signs.has(at)) { outcomes.push(rules.lost_sign) }
  outcomes.join(" or ")
}

fn Report.add_harm(edit self, finding: Finding, rows: [Size], outcome: Str) {
  @line(3, "{rows.size.with_noun("row")} {outcome}")
  @list(4, rows, (report, at) => report.describe_row(finding, at))
}

fn Report.add_codes(edit self, finding: Finding, changed: [Size]) {
  var counts = Map<Text, Int>()
  for at in changed { counts.increment(describe_change(@parts(finding, at))) }
  codes = counts.into_list().sorted_by(((_, rows)) => -rows)
  @list(3, codes, (_, (change, rows)) => "{change} ({rows.with_noun("row")})", limit: codes_shown)
}

fn Report.add_collapses(edit self, audit: Audit) {
  if audit.collapses.is_empty() { return }
  collapses = audit.collapses.entry_list().sorted_by(entry => -entry.value.size)
  old_count = collapses.sum(entry => entry.value.size)
  @line(
    2,
    "Lost: {old_count.with_commas()} distinct old values collapsed into {collapses.size.with_commas()}",
  )
  @list(
    3,
    collapses,
    (
      report,
      entry,
    ) => "{report.inline_list(entry.value.map(value => quote_parts(value)))} → {quote_parts(entry.key)}",
  )
}

fn Report.parts(self, finding: Finding, at: Int) -> Parts {
  from self

  finding.columns.parts(@before.export, @after.export, @comparison.rows.pairs[at])
}

fn Report.is_changed(self, finding: Finding, at: Int) -> Bool {
  finding.columns.is_changed(@before.export, @after.export, @comparison.rows.pairs[at])
}

fn quote_parts<T: Shown>(parts: [T]) -> Text { parts.map(part => quote("{part}")).join(" + ") }

fn describe_change(row: Parts) -> Text { "{quote_parts(row.before)} → {quote_parts(row.after)}" }

fn Report.describe_row(self, finding: Finding, at: Int) -> Text {
  pair = @comparison.rows.pairs[at]
  "{@describe_group(Group { before: [pair.before], after: [pair.after] })}: {describe_change(@parts(finding, at))}"
}

fn Report.add_verdict(edit self) {
  accepted = @old_headings(finding => finding.is_accepted(@intended))
  answer = match @comparison.verdict(@intended) {
    :yes if not accepted.is_empty() =>
      "Yes. Every row was paired, and every value is intact or accepted."
    :yes => "Yes. Every row was paired, and every value is intact."
    :maybe => "Maybe. No loss was found, but check that this is what you intended."
    :no => "No."
  }

  @line(0, "\nDid the migration work? {answer}")
  for reason in [Reason.missing, :added, :duplicated, :keyless] {
    groups = @groups(reason)
    if not groups.is_empty() { @line(1, "{title(reason)}: {row_counts(groups)}") }
  }

  if @comparison.rows.pairs.is_empty() { return @line(1, "No rows were compared.") }
  @add_headings("Lost columns", @comparison.dropped.map(at => @before.headings([at])))
  @add_headings("Damaged columns", @old_headings(finding => finding.audit.health() is :damaged))
  @add_headings("Altered columns", @old_headings(finding => finding.stays_altered(@intended)))
  @add_headings("Accepted columns", accepted)
  @add_headings(
    "Columns whose heading now names another",
    @old_headings(finding => finding.is_misplaced),
  )
}

fn Report.old_headings(self, is_wanted: fn(Finding) -> Bool) -> List<Text> {
  @comparison.findings.filter_map(finding => if is_wanted(finding) {
    @before.headings(finding.columns.before)
  } else {
    none
  })
}

fn Report.add_headings(edit self, title: Str, headings: [Text]) {
  if not headings.is_empty() { @line(1, "{title}: {headings.join(", ")}") }
}
