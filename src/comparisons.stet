// Puts the whole comparison together, and says whether the migration worked.
import parallel
import ./audits { Audit }
import ./cells { Cell, Parts }
import ./changes
import ./exports { Column, Export }
import ./headings
import ./hints { Hints }
import ./joins
import ./key_collapses
import ./key_search
import ./keys { KeyPart }
import ./links { ColumnPair, Link }
import ./matching { Basis, Match }
import ./pairing { Group, Pairing, RowPair }
import ./profiles
import ./rules { Rule }
import ./tables { Side, Tables }

pub data Finding {
  columns: Link,
  basis: Basis,
  is_misplaced: Bool = false,  // Its old heading is now over other contents.
  rules: List<Rule>,
  audit: Audit,
}

pub data Comparison {
  key: List<KeyPart>,
  rows: Pairing,
  collapsed_keys: List<Group>,  // The unpaired rows whose distinct old keys became alike.
  findings: List<Finding>,
  dropped: List<Size>,  // The old columns that have values and no counterpart.
}

pub data NoKey {}

pub fn compare(before: Export, after: Export, hints: Hints = Hints {}) -> Comparison {
  // Rows are paired by their cells in the key that's reported, and none goes unmentioned.
  claim if succeeds {
    keys.pairs_by_cells(result.rows.pairs, Side(before), Side(after), result.key)
      and keys.groups_by_cells(result.rows.unpaired, Side(before), Side(after), result.key)
      and pairing.mentions_all(result.rows, before.lines.size, after.lines.size)
  }

  claim if succeeds {
    every finding in result.findings { finding.is_audit_of(before, after, result.rows.pairs) }
  }

  claim if succeeds {
    every finding in result.findings {
      matching.explains_plainly(finding.rules, before, after, finding.columns, result.rows.pairs)
    }
  }

  claim if succeeds { result.lists_collapsed_keys(before, after) }
  claim if succeeds { mentions_all(result.findings, result.dropped, before) }
  claim if succeeds { mentions_once(result.findings, result.dropped, before) }

  (old_side, new_side) = (Side(before), Side(after))
  key = choose_key(old_side, new_side, hints) else fail NoKey {}
  rows = keys.pair(old_side, new_side, key)
  tables = Tables { before: old_side, after: new_side, pairs: rows.pairs }
  findings = compare_columns(tables, given_matches(key, hints))
  prove every finding in findings { finding.is_audit_of(before, after, rows.pairs) } by {
    unfold finding.is_audit_in(tables)
  }

  collapsed_keys = key_collapses.find(before, after, key.map(part => part.columns), rows.unpaired)
  dropped = dropped_columns(before, findings)
  Comparison { key, rows, collapsed_keys, findings, dropped }
}

// The findings are in the order of the old columns.
fn compare_columns(tables: Tables, given: [(Link, Basis)]) -> List<Finding> {
  proved require tables.are_profiled()
  claim every finding in result { finding.is_audit_in(tables) }
  claim every finding in result {
    matching.explains_plainly_in(tables, finding.rules, finding.columns)
  }

  var findings = List<Finding>(), matches = matching.match_columns(tables, given)
  while not matches.is_empty() {
    invariant every finding in findings { finding.is_audit_in(tables) }
    invariant every finding in findings {
      matching.explains_plainly_in(tables, finding.rules, finding.columns)
    }

    invariant every found in matches {
      matching.explains_plainly_in(tables, found.rules, found.columns)
    }

    examined = parallel.map(matches, found => examine(tables, found))
    findings += examined

    // Regrouping only removes findings, so this carries the invariant past it.
    prove every finding in findings { finding.is_audit_in(tables) }
    matches = regroup(tables, edit findings)
  }

  mark_misplaced(tables.before.export, tables.after.export, edit findings)
  findings.sorted_by(finding => finding.columns.place())
}

// This comes last, since it depends on how the other columns were paired.
fn mark_misplaced(before: Export, after: Export, edit findings: List<Finding>) {
  claim every finding in findings {
    any found in old findings {
      identical(found.columns, finding.columns)
        and identical(found.rules, finding.rules)
        and identical(found.audit, finding.audit)
    }
  }

  paired = findings.map(finding => finding.columns)
  for edit finding in findings {
    finding.is_misplaced = finding.basis is not :named | :named_key
      and headings.is_misplaced(before, after, finding.columns, paired)
  }
}

// Returns any merges and splits, and removes the findings that they take columns from. The columns
// that this leaves without a counterpart are matched afresh.
fn regroup(tables: Tables, edit findings: List<Finding>) -> List<Match> {
  claim every finding in findings {
    any kept in old findings { identical(kept, finding) }
  }

  claim every found in result {
    matching.explains_plainly_in(tables, found.rules, found.columns)
  }

  settled =
    findings.filter_map(finding => if finding.is_settled() { finding.columns } else { none })
  loose = findings.filter_map(finding => if finding.is_settled() { none } else { finding.columns })
  joined = joins.find(tables, settled, loose)
  if joined.is_empty() { return [] }
  findings.retain(finding => not joined.any(found => found.columns.overlaps(finding.columns)))
  taken = findings.map(finding => finding.columns) + joined.map(found => found.columns)
  joined + matching.match_rest(tables, taken)
}

// No merge or split takes a column from the key, from --pair, from an intact pair or from another.
fn Finding.is_settled(self) -> Bool {
  @basis is :key | :named_key | :named or @audit.health() is :intact or @columns.part_count() > 1
}

fn given_matches(key: [KeyPart], hints: Hints) -> List<(Link, Basis)> {
  // A key only clashes with --pair if an export has no rows, and its first column was taken.
  key_links = key
    .filter(part => not hints.matches.any(link => part.columns.clashes_with(link)))
    .map(part => part.columns.link())
  named = hints.key.map(columns => columns.link()) + hints.matches
  key_links.map(link => (link, if named.has(link) { Basis.named_key } else { Basis.key }))
    + hints.matches.filter(link => not key_links.has(link)).map(link => (link, Basis.named))
}

fn choose_key(before: Side, after: Side, hints: Hints) -> List<KeyPart>? {
  if not hints.key.is_empty() {
    hints.key.map(columns => keys.best_part(before, after, columns))
  } else if before.export.row_count() == 0 or after.export.row_count() == 0 {
    // No key could pair anything, so the first columns will do to name the rows.
    [KeyPart { columns: ColumnPair { before: 0, after: 0 }, form: :exact }]
  } else {
    key_search.find_key(before, after, hints.matches)
  }
}

fn dropped_columns(before: Export, findings: [Finding]) -> List<Size> {
  require every at in 0..before.columns.size { uses(findings, at) <= 1 }
  claim mentions_all(findings, result, before)
  claim mentions_once(findings, result, before)

  List.filled_by(before.columns.size, at => Size(at)).filter(at => {
    not is_empty(before.columns[at]) and not findings.any(finding => finding.columns.before.has(at))
  })
}

// So all that `audit` claims of a column's counts and losses is true of its paired cells.
pub spec fn Finding.is_audit_of(self, before: Export, after: Export, pairs: [RowPair]) -> Bool {
  is_audit(@audit, @rules, @columns, before, after, pairs)
}

// It's opaque, since carrying it through the loop in `compare_columns` needs no look inside.
spec fn Finding.is_audit_in(self, tables: Tables) -> Bool {
  opaque

  @is_audit_of(tables.before.export, tables.after.export, tables.pairs)
}

spec fn is_audit(
  audit: Audit,
  rules: [Rule],
  columns: Link,
  before: Export,
  after: Export,
  pairs: [RowPair],
) -> Bool {
  rows = paired_cells(before, after, columns, pairs)
  parts = paired_parts(before, after, columns, pairs)
  old_profile = profiles.of(columns.old_column(before))
  new_profile = profiles.of(columns.new_column(after))
  separator = columns.separator
  audits.audit(rules, rows, parts, old_profile, new_profile, separator) returns _
    and identical(audit, audits.audit(rules, rows, parts, old_profile, new_profile, separator))
    and columns.has_cells(rows, before, after, pairs)
    and columns.has_parts(parts, before, after, pairs)
}

pub spec fn Comparison.lists_collapsed_keys(self, before: Export, after: Export) -> Bool {
  columns = @key.map(part => part.columns)
  key_collapses.are_found(@collapsed_keys, before, after, columns, @rows.unpaired)
}

// No column that had values goes unmentioned.
spec fn mentions_all(findings: [Finding], dropped: [Size], before: Export) -> Bool {
  every at in 0..before.columns.size {
    dropped.has(at)
      or findings.any(finding => finding.columns.before.has(at))
      or every row in 0..before.lines.size { cells.is_null(before.cell(at, row)) }
  }
}

// Nor is any compared twice, or both compared and lost.
spec fn mentions_once(findings: [Finding], dropped: [Size], before: Export) -> Bool {
  every at in 0..before.columns.size {
    uses(findings, at) <= 1
      and if dropped.has(at) { not findings.any(finding => finding.columns.before.has(at)) }
  }
}

// How many times an old column is compared, alone or as a part.
fn uses(findings: [Finding], column: Int) -> Int {
  findings.sum(finding => finding.columns.before.count(at => at == column))
}

// Everything that the searches proposed is checked here, against the exports themselves.
fn examine(tables: Tables, found: Match) -> Finding {
  proved require tables.are_profiled()
  claim result.is_audit_in(tables)
  claim result.columns == found.columns and identical(result.rules, found.rules)

  Finding {
    columns: found.columns,
    basis: found.basis,
    rules: found.rules,
    audit: audit_match(tables, found),
  }
}

// Columns that stand alone are read where they are, since copying them slows every comparison.
fn audit_match(tables: Tables, found: Match) -> Audit {
  proved require tables.are_profiled()
  claim is_audit(
    result, found.rules, found.columns, tables.before.export, tables.after.export, tables.pairs,
  )

  Tables { before, after, pairs } = tables
  columns = found.columns
  if columns.before is [old_at] and columns.after is [new_at] {
    rows = changes.cells_between(before.export.columns[old_at], after.export.columns[new_at], pairs)
    (old_profile, new_profile) = (before.profiles[old_at], after.profiles[new_at])
    parts = cells.undivided(rows)
    prove columns.has_parts(parts, before.export, after.export, pairs)
    return audits.audit(found.rules, rows, parts, old_profile, new_profile, columns.separator)
  }

  (old_column, new_column) = (columns.old_column(before.export), columns.new_column(after.export))
  rows = changes.cells_between(old_column, new_column, pairs)
  parts = columns.all_parts(before.export, after.export, pairs)
  old_profile = before.profile(columns.before, old_column)
  new_profile = after.profile(columns.after, new_column)
  prove identical(new_profile, profiles.of(new_column))
  prove identical(rows, paired_cells(before.export, after.export, columns, pairs))
  prove columns.has_cells(rows, before.export, after.export, pairs)
  audits.audit(found.rules, rows, parts, old_profile, new_profile, columns.separator)
}

// Returns each paired row's cells, with any parts joined.
pub spec fn paired_cells(before: Export, after: Export, columns: Link, pairs: [RowPair]) -> [Cell] {
  changes.cells_between(columns.old_column(before), columns.new_column(after), pairs)
}

// Returns the same rows as they were exported.
pub spec fn paired_parts(
  before: Export,
  after: Export,
  columns: Link,
  pairs: [RowPair],
) -> [Parts] {
  if columns.before is [_] and columns.after is [_] {
    cells.undivided(paired_cells(before, after, columns, pairs))
  } else {
    columns.all_parts(before, after, pairs)
  }
}

pub fn is_empty(column: Column) -> Bool { column.values.all(cells.is_null) }

// Whether it's altered, and is among the old columns whose changes the user intended. A merge, a
// split or a `Guess` about its numbers is never accepted, by rules 12 and 13 in NOTES.md.
pub fn Finding.is_accepted(self, intended: [Size]) -> Bool {
  @is_intended(intended) and @columns.part_count() == 1 and @audit.guess is none
}

pub fn Finding.is_intended(self, intended: [Size]) -> Bool {
  @audit.health() is :altered and @columns.before.any(at => intended.has(at))
}

pub fn Finding.stays_altered(self, intended: [Size]) -> Bool {
  @audit.health() is :altered and not @is_accepted(intended)
}

pub table Verdict | exit_code: u8 {
  yes             | 0
  no              | 1
  maybe           | 3
}

pub fn Comparison.verdict(self, intended: [Size] = []) -> Verdict {
  // Whatever else is true, a collapse, an unexplained row or a dropped column means no.
  claim every finding in @findings {
    if not finding.audit.collapses.is_empty() or not finding.audit.unexplained.is_empty() {
      result is :no
    }
  }

  claim if not @dropped.is_empty() { result is :no }

  // So does an amount that lost its sign or its decimal mark.
  claim every finding in @findings {
    if not finding.audit.lost_signs.is_empty() or not finding.audit.lost_marks.is_empty() {
      result is :no
    }
  }

  // So do amounts of which only some were converted.
  claim every finding in @findings {
    if finding.audit.is_partly_converted { result is :no }
  }

  // So does a row that a rule harmed, as by truncation or rounding, or a mix of general rules.
  claim every finding in @findings {
    if finding.audit.tallies.any(tally => not tally.harmed.is_empty())
        or finding.audit.tallies.count(tally => tally.rule is not :recoded(_) | :filled(_, _)) > 1 {
      result is :no
    }
  }

  // Yes rules out a column that was altered and not accepted, or that's under another's heading.
  claim if result is :yes {
    every finding in @findings {
      not finding.is_misplaced
        and (finding.is_accepted(intended)
          or every tally in finding.audit.tallies { tally.rule.keeps_meaning() })
    }
  }

  // An old row that wasn't paired means no, and yes needs every row of both exports paired.
  claim every _, group in @rows.unpaired {
    if not group.before.is_empty() { result is :no }
  }

  claim if result is :yes { @rows.unpaired.is_empty() and not @rows.pairs.is_empty() }

  // If every row was paired and every column came through unchanged, the answer is yes.
  claim if @rows.unpaired.is_empty()
      and not @rows.pairs.is_empty()
      and @dropped.is_empty()
      and @findings.all(finding => is_flawless(finding)) {
    result is :yes
  }

  // It also is if the only columns that aren't intact were altered on purpose, alone and unguessed.
  claim if @rows.unpaired.is_empty()
      and not @rows.pairs.is_empty()
      and @dropped.is_empty()
      and @findings.all(finding => is_as_intended(finding, intended)) {
    result is :yes
  }

  if not @dropped.is_empty()
      or @findings.any(finding => finding.audit.health() is :damaged)
      or @rows.unpaired.any((key, group) => group.reason(key) is not :added) {
    return :no
  }

  needs_a_look = @findings.any(finding => finding.stays_altered(intended) or finding.is_misplaced)
  if needs_a_look or not @rows.unpaired.is_empty() or @rows.pairs.is_empty() {
    :maybe
  } else {
    :yes
  }
}

spec fn is_as_intended(finding: Finding, intended: [Size]) -> Bool {
  not finding.is_misplaced and match finding.audit.health() {
    :intact => true
    :altered => finding.columns.before is [only]
      and intended.has(only)
      and finding.columns.after is [_]
      and finding.audit.guess is none
    :damaged => false
  }
}

// It was explained as unchanged, and nothing at all was found against it.
spec fn is_flawless(finding: Finding) -> Bool {
  audit = finding.audit
  audit.tallies.size == 1
    and audit.tallies[0].rule is :unchanged
    and audit.tallies[0].harmed.is_empty()
    and audit.unexplained.is_empty()
    and audit.collapses.is_empty()
    and audit.lost_signs.is_empty()
    and audit.lost_marks.is_empty()
    and not audit.is_emptied
    and not audit.is_partly_converted
    and audit.guess is none
    and audit.doubtful.is_empty()
    and not finding.is_misplaced
}
