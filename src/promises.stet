// What an answer promises about the two exports, said of their cells and not of the rules that were
// found. Each promise holds whichever old columns --accept names as `intended`. Nothing here runs.
import ./amounts { Reader }
import ./audits { Tally }
import ./cells { Cell }
import ./comparisons { Comparison, Finding }
import ./conversions
import ./dates { Notation }
import ./exports { Export }
import ./hints { Hints }
import ./links { Link }
import ./matching
import ./numbers { Mark }
import ./pairing { RowPair }
import ./profiles
import ./rules { Rule }

// After a yes, each old cell that had a value is in a paired row and a compared column, and every
// such column still holds the same values, unless it was named and isn't in a merge or a split.
pub proof fn yes_means_nothing_changed(
  before: Export,
  after: Export,
  hints: Hints,
  intended: [Size],
) {
  claim if comparisons.compare(before, after, hints) returns found
      and found.verdict(intended) is :yes {
    compares_every_value(found, before)
  }

  claim if comparisons.compare(before, after, hints) returns found
      and found.verdict(intended) is :yes {
    every finding in found.findings {
      is_named_alone(finding.columns, intended)
        or is_same_column(
          comparisons.paired_cells(before, after, finding.columns, found.rows.pairs)
        )
    }
  }

  if comparisons.compare(before, after, hints) returns found and found.verdict(intended) is :yes {
    prove every finding in found.findings {
      is_named_alone(finding.columns, intended)
        or is_same_column(
          comparisons.paired_cells(before, after, finding.columns, found.rows.pairs)
        )
    } by {
      if not finding.is_accepted(intended) {
        intact_findings_are_the_same(finding, before, after, found.rows.pairs)
      }
    }
  }
}

spec fn is_named_alone(columns: Link, intended: [Size]) -> Bool {
  columns.before is [only] and intended.has(only) and columns.after.size <= 1
}

// Accepting columns never makes a no or takes one away, and never spoils a yes.
pub proof fn accepting_only_settles_a_maybe(found: Comparison, intended: [Size]) {
  claim found.verdict(intended) == found.verdict()
    or (found.verdict() is :maybe and found.verdict(intended) is :yes)
}

// After a yes, no explanation took the old numbers for Unix or spreadsheet times.
pub proof fn yes_needs_no_guessed_dates(
  before: Export,
  after: Export,
  hints: Hints,
  intended: [Size],
) {
  claim if comparisons.compare(before, after, hints) returns found
      and found.verdict(intended) is :yes {
    every finding in found.findings {
      every rule in finding.rules { not rule.reads_numbers_as_dates() }
    }
  }
}

// After a yes, if a cell changed whose old value depends on the decimal mark, then some value in
// its old column shows the mark. The claim on `profiles.of` says what that takes.
pub proof fn yes_needs_no_guessed_mark(
  before: Export,
  after: Export,
  hints: Hints,
  intended: [Size],
) {
  claim if comparisons.compare(before, after, hints) returns found
      and found.verdict(intended) is :yes {
    every finding in found.findings {
      needs_no_guessed_mark(before, after, finding.columns, found.rows.pairs)
    }
  }

  if comparisons.compare(before, after, hints) returns found and found.verdict(intended) is :yes {
    prove every finding in found.findings {
      needs_no_guessed_mark(before, after, finding.columns, found.rows.pairs)
    } by {
      unguessed_findings_need_no_guessed_mark(finding, before, after, found.rows.pairs)
    }
  }
}

proof fn unguessed_findings_need_no_guessed_mark(
  finding: Finding,
  before: Export,
  after: Export,
  pairs: [RowPair],
) {
  require finding.is_audit_of(before, after, pairs), finding.audit.guess is none
  claim needs_no_guessed_mark(before, after, finding.columns, pairs)

  column = finding.columns.old_column(before)
  rows = comparisons.paired_cells(before, after, finding.columns, pairs)
  if not profiles.of(column).shows_mark {
    prove every cell in rows {
      cell.before == cell.after or not numbers.is_ambiguous(cell.before)
    }

    prove every cell in rows {
      cell.before == cell.after or not has_two_readings(cell.before)
    }
  }
}

spec fn needs_no_guessed_mark(
  before: Export,
  after: Export,
  columns: Link,
  pairs: [RowPair],
) -> Bool {
  column = columns.old_column(before)
  rows = comparisons.paired_cells(before, after, columns, pairs)
  is_needed = any cell in rows { cell.before != cell.after and has_two_readings(cell.before) }
  not is_needed or profiles.of(column).shows_mark
}

spec fn has_two_readings(value: Str) -> Bool {
  numbers.read(value, :point) is some(first)
    and numbers.read(value, :comma) is some(second)
    and not numbers.is_equal(first.number, second.number)
}

// After a yes, no row of a split has a part that contains the separator, or only some null parts.
pub proof fn yes_means_no_other_split(
  before: Export,
  after: Export,
  hints: Hints,
  intended: [Size],
) {
  claim if comparisons.compare(before, after, hints) returns found
      and found.verdict(intended) is :yes {
    every finding in found.findings { splits_one_way(after, finding.columns, found.rows.pairs) }
  }

  if comparisons.compare(before, after, hints) returns found and found.verdict(intended) is :yes {
    prove every finding in found.findings {
      splits_one_way(after, finding.columns, found.rows.pairs)
    } by {
      if not finding.is_accepted(intended) {
        intact_findings_split_one_way(finding, before, after, found.rows.pairs)
      }
    }
  }
}

spec fn splits_one_way(after: Export, columns: Link, pairs: [RowPair]) -> Bool {
  columns.after.size < 2 or every pair in pairs { is_clear_cut(after, columns, pair.after) }
}

spec fn is_clear_cut(after: Export, columns: Link, row: Int) -> Bool {
  every part in columns.after {
    not after.cell(part, row).contains(columns.separator) and every other in columns.after {
      is_null(after.cell(part, row)) == is_null(after.cell(other, row))
    }
  }
}

proof fn intact_findings_split_one_way(
  finding: Finding,
  before: Export,
  after: Export,
  pairs: [RowPair],
) {
  require finding.is_audit_of(before, after, pairs), finding.audit.health() is :intact
  claim splits_one_way(after, finding.columns, pairs)

  columns = finding.columns
  rows = comparisons.paired_parts(before, after, columns, pairs)
  prove finding.audit.doubtful.is_empty()
  if columns.after.size >= 2 {
    prove every at in 0..pairs.size { is_clear_cut(after, columns, pairs[at].after) } by {
      undoubted_rows_are_clear_cut(rows[at].after, after, columns, pairs[at].after)
    }
  }
}

proof fn undoubted_rows_are_clear_cut(parts: [Str], after: Export, columns: Link, row: Int) {
  require links.are_parts(parts, after, columns.after, row), parts.size >= 2
  require not audits.is_doubtful(parts, columns.separator)
  claim is_clear_cut(after, columns, row)
}

// If two paired rows differed in some old part, and now agree in every new one, their finding has a
// collapse and the answer is no.
pub proof fn collapsed_parts_mean_no(
  before: Export,
  after: Export,
  hints: Hints,
  intended: [Size],
) {
  claim if comparisons.compare(before, after, hints) returns found {
    every finding in found.findings {
      if has_collapse(before, after, finding.columns, found.rows.pairs) {
        not finding.audit.collapses.is_empty() and found.verdict(intended) is :no
      }
    }
  }

  if comparisons.compare(before, after, hints) returns found {
    prove every finding in found.findings {
      if has_collapse(before, after, finding.columns, found.rows.pairs) {
        not finding.audit.collapses.is_empty()
      }
    } by {
      collapses_are_found(finding, before, after, found.rows.pairs)
    }
  }
}

spec fn has_collapse(before: Export, after: Export, columns: Link, pairs: [RowPair]) -> Bool {
  any a in pairs {
    any b in pairs {
      not agree(before, columns.before, a.before, b.before)
        and agree(after, columns.after, a.after, b.after)
    }
  }
}

spec fn agree(export: Export, columns: [Size], a: Int, b: Int) -> Bool {
  every column in columns { export.cell(column, a) == export.cell(column, b) }
}

proof fn collapses_are_found(finding: Finding, before: Export, after: Export, pairs: [RowPair]) {
  require finding.is_audit_of(before, after, pairs)
  claim if has_collapse(before, after, finding.columns, pairs) {
    not finding.audit.collapses.is_empty()
  }

  columns = finding.columns
  rows = comparisons.paired_parts(before, after, columns, pairs)
  prove finding.audit.lists_collapses(rows)
  prove every a in 0..pairs.size {
    every b in 0..pairs.size {
      (rows[a].before == rows[b].before)
          == agree(before, columns.before, pairs[a].before, pairs[b].before)
        and (rows[a].after == rows[b].after)
          == agree(after, columns.after, pairs[a].after, pairs[b].after)
    }
  } by {
    equal_parts_agree(
      rows[a].before,
      rows[b].before,
      before,
      columns.before,
      pairs[a].before,
      pairs[b].before,
    )
    equal_parts_agree(
      rows[a].after,
      rows[b].after,
      after,
      columns.after,
      pairs[a].after,
      pairs[b].after,
    )
  }
}

proof fn equal_parts_agree(
  first: [Str],
  second: [Str],
  export: Export,
  columns: [Size],
  a: Int,
  b: Int,
) {
  require links.are_parts(first, export, columns, a), links.are_parts(second, export, columns, b)
  claim (first == second) == agree(export, columns, a, b)
}

// If every row was paired, and every column that had values was compared under a fitting heading,
// then identical cells get a yes. No search finds a loss in them.
pub proof fn untouched_cells_mean_yes(
  before: Export,
  after: Export,
  hints: Hints,
  intended: [Size],
) {
  claim if comparisons.compare(before, after, hints) returns found
      and is_complete_copy(found, before, after) {
    found.verdict(intended) is :yes
  }

  if comparisons.compare(before, after, hints) returns found
      and is_complete_copy(found, before, after) {
    prove every finding in found.findings { finding.audit.health() is :intact } by {
      untouched_findings_are_intact(finding, before, after, found.rows.pairs)
    }
  }
}

// If some of a column's amounts with decimals were negated or scaled by a power of ten, and others
// kept their value, the answer is no. It doesn't matter how often they recur, or what explains
// them.
pub proof fn partly_rescaled_means_no(
  before: Export,
  after: Export,
  hints: Hints,
  intended: [Size],
) {
  claim if comparisons.compare(before, after, hints) returns found {
    every finding in found.findings {
      if is_partly_rescaled(before, after, finding.columns, found.rows.pairs) {
        found.verdict(intended) is :no
      }
    }
  }
}

spec fn is_partly_rescaled(before: Export, after: Export, columns: Link, pairs: [RowPair]) -> Bool {
  old_column = columns.old_column(before)
  new_column = columns.new_column(after)
  reader = Reader(profiles.of(old_column), profiles.of(new_column))
  rows = comparisons.paired_cells(before, after, columns, pairs)
  profiles.of(old_column).is_amounts and conversions.are_partly_rescaled(rows, reader)
}

// If two different amounts in a column of amounts became cents, and a nonzero one is now of another
// size or has no figures left, the answer is no. It doesn't matter what explains it.
pub proof fn missed_cents_mean_no(before: Export, after: Export, hints: Hints, intended: [Size]) {
  claim if comparisons.compare(before, after, hints) returns found {
    every finding in found.findings {
      if is_partly_in_cents(before, after, finding.columns, found.rows.pairs) {
        found.verdict(intended) is :no
      }
    }
  }
}

spec fn is_partly_in_cents(before: Export, after: Export, columns: Link, pairs: [RowPair]) -> Bool {
  old_profile = profiles.of(columns.old_column(before))
  reader = Reader(old_profile, profiles.of(columns.new_column(after)))
  rows = comparisons.paired_cells(before, after, columns, pairs)
  old_profile.is_amounts and conversions.are_partly_in_cents(rows, reader)
}

// Every row was paired, and every column that had values has identical cells under a fitting
// heading.
spec fn is_complete_copy(found: Comparison, before: Export, after: Export) -> Bool {
  found.rows.unpaired.is_empty()
    and not found.rows.pairs.is_empty()
    and found.dropped.is_empty()
    and every finding in found.findings {
      not finding.is_misplaced
        and matching.has_identical_cells(before, after, finding.columns, found.rows.pairs)
    }
}

proof fn untouched_findings_are_intact(
  finding: Finding,
  before: Export,
  after: Export,
  pairs: [RowPair],
) {
  require finding.is_audit_of(before, after, pairs), finding.rules is [:unchanged]
  require matching.has_identical_cells(before, after, finding.columns, pairs)
  claim finding.audit.health() is :intact
}

spec fn compares_every_value(found: Comparison, before: Export) -> Bool {
  every column in 0..before.columns.size {
    every row in 0..before.lines.size {
      is_null(before.cell(column, row))
        or (found.rows.pairs.any(pair => pair.before == row)
          and found.findings.any(finding => finding.columns.before.has(column)))
    }
  }
}

// One way of reading each side has to do for the whole column. Reading the day first on one side
// and the month first on the other would hide a swap. The old dates have to be written as dates,
// since any whole number reads as some count of time.
spec fn is_same_column(rows: [Cell]) -> Bool {
  (every cell in rows { cell.before == cell.after or stays_null(cell) })
    or (any before: Mark {
      any after: Mark { has_same_numbers(rows, before, after) }
    })
    or any before: Notation {
      any after: Notation {
        before is :day_first | :month_first
          and (before, after) is not (:day_first, :month_first) | (:month_first, :day_first)
          and has_same_dates(rows, before, after)
      }
    }
}

spec fn is_null(value: Str) -> Bool { value is "" | "NULL" | "null" | `\N` }

spec fn stays_null(cell: Cell) -> Bool { is_null(cell.before) and is_null(cell.after) }

spec fn has_same_numbers(rows: [Cell], old_mark: Mark, new_mark: Mark) -> Bool {
  every cell in rows { stays_null(cell) or is_same_number(cell, old_mark, new_mark) }
}

spec fn is_same_number(cell: Cell, old_mark: Mark, new_mark: Mark) -> Bool {
  before = numbers.read(cell.before, old_mark) else return cell.before == cell.after
  numbers.read(cell.after, new_mark) is some(after)
    and before.symbol == after.symbol
    and numbers.is_equal(before.number, after.number)
}

spec fn has_same_dates(rows: [Cell], old_notation: Notation, new_notation: Notation) -> Bool {
  every cell in rows {
    stays_null(cell) or is_same_date(cell, old_notation, new_notation)
  }
}

spec fn is_same_date(cell: Cell, old_notation: Notation, new_notation: Notation) -> Bool {
  before = dates.read(cell.before, old_notation) else return cell.before == cell.after
  instant = before.instant() else return cell.before == cell.after
  dates.read(cell.after, new_notation) is some(after)
    and after.instant() == instant
    and before.has_century == after.has_century
}

proof fn intact_findings_are_the_same(
  finding: Finding,
  before: Export,
  after: Export,
  pairs: [RowPair],
) {
  require finding.is_audit_of(before, after, pairs), finding.audit.health() is :intact
  claim is_same_column(comparisons.paired_cells(before, after, finding.columns, pairs))

  rows = comparisons.paired_cells(before, after, finding.columns, pairs)
  prove finding.audit.unexplained.is_empty()
  prove audits.lists_unexplained(finding.audit.unexplained, finding.audit.tallies, rows)
  prove every row in 0..rows.size {
    not finding.audit.unexplained.has(row)
      and any tally in finding.audit.tallies { tally.rule.fits(rows[row]) }
  }

  harmless_rules_keep_the_column(finding.audit.tallies, rows)
}

proof fn harmless_rules_keep_the_column(tallies: [Tally], rows: [Cell]) {
  require every tally in tallies { tally.rule.keeps_meaning() }
  require every tally in tallies { not tally.rule.reads_numbers_as_dates() }
  require tallies.count(tally => not tally.rule.is_about_particular_values()) <= 1
  require every cell in rows {
    any tally in tallies { tally.rule.fits(cell) }
  }

  claim is_same_column(rows)

  if tallies.first_where(tally => not tally.rule.is_about_particular_values()) is some(general) {
    prove every tally in tallies {
      tally.rule is :filled(_, _) or identical(tally.rule, general.rule)
    }

    // The other rules only respell nulls, so this one's reading does for the whole column.
    prove every cell in rows { stays_null(cell) or general.rule.fits(cell) }
    if general.rule is :number(rule) {
      // Each cell is the same number under the rule's two marks.
      prove every cell in rows {
        stays_null(cell) or is_same_number(cell, rule.old_mark, rule.new_mark)
      } by {
        fitting_keeps_the_value(general.rule, cell)
      }

      // So those marks are the one reading that the column needs.
      prove has_same_numbers(rows, rule.old_mark, rule.new_mark)
    } else if general.rule is :date(rule) {
      // Each cell is the same instant under the rule's two notations.
      prove every cell in rows {
        stays_null(cell) or is_same_date(cell, rule.reading.before, rule.reading.after)
      } by {
        fitting_keeps_the_value(general.rule, cell)
      }

      prove has_same_dates(rows, rule.reading.before, rule.reading.after)
    }
  }
}

// This is the heart of it: a rule that counts as harmless fits only cells that kept their value.
proof fn fitting_keeps_the_value(rule: Rule, cell: Cell) {
  claim if rule.keeps_meaning() and rule.fits(cell) {
    match rule {
      :unchanged => cell.before == cell.after
      :filled(_, _) => stays_null(cell)
      :number(number) => is_same_number(cell, number.old_mark, number.new_mark)
      :date(date) => is_same_date(cell, date.reading.before, date.reading.after)
      :edited(_) | :recoded(_) | :overwritten(_) => false
    }
  }
}
