// Puts the whole comparison together, and says whether the migration worked.
import parallel
import ./audits { Audit }
import ./cells
import ./changes
import ./explaining { Profile }
import ./exports { Column, Export }
import ./hints { Hints }
import ./key_collapses
import ./key_search
import ./keys { Part }
import ./matching { Basis, ColumnPair, Match, Side }
import ./pairing { Group, Pairing, RowPair }

pub data Finding {
  columns: ColumnPair,
  basis: Basis,
  is_misplaced: Bool,  // Its old heading is now over other contents.
  audit: Audit,
}

pub data Comparison {
  key: List<Part>,
  rows: Pairing,
  collapsed_keys: List<Group>,  // The unpaired rows whose distinct old keys became alike.
  findings: List<Finding>,
  dropped: List<Size>,  // The old columns that have values and no counterpart.
}

pub data NoKey {}

pub fn compare(before: Export, after: Export, hints: Hints = Hints {}) -> Comparison {
  (old_side, new_side) = (Side(before), Side(after))
  key = if not hints.key.is_empty() {
    hints.key.map(columns => keys.best_part(old_side, new_side, columns))
  } else if before.row_count() == 0 or after.row_count() == 0 {
    // No key could pair anything, so the first columns will do to name the rows.
    [Part { columns: ColumnPair { before: 0, after: 0 }, form: :exact }]
  } else {
    key_search.find_key(old_side, new_side, hints.matches) else fail NoKey {}
  }

  rows = keys.pair(old_side, new_side, key)
  given = key.map(part => (part.columns, Basis.key))
    + hints.matches
      .filter(columns => key.all(part => part.columns != columns))
      .map(columns => (columns, Basis.named))
  matches = matching.match_columns(old_side, new_side, rows.pairs, given)
  review(before, after, old_side.profiles, key, rows, matches)
}

// Everything that the searches proposed is checked here, against the exports themselves.
fn review(
  before: Export,
  after: Export,
  old_profiles: [Profile],
  take key: List<Part>,
  take rows: Pairing,
  matches: [Match],
) -> Comparison {
  // When two old values of paired rows became one, that column's finding lists them.
  claim every finding in result.findings {
    lists_collapses(
      finding.audit,
      before.columns[finding.columns.before],
      after.columns[finding.columns.after],
      result.rows.pairs,
    )
  }

  // So are old keys that became one among the rows that weren't paired.
  claim key_collapses.are_found(
    result.collapsed_keys,
    before,
    after,
    result.key.map(part => part.columns),
    result.rows.unpaired,
  )

  // No column that had values goes unmentioned.
  claim every at in 0..before.columns.size {
    is_empty(before.columns[at])
      or result.dropped.has(at)
      or result.findings.any(finding => finding.columns.before == at)
  }

  findings = parallel.map(
    matches,
    found => examine(before, after, old_profiles[found.columns.before], rows.pairs, found),
  )
  dropped = List.filled_by(before.columns.size, at => Size(at)).filter(at => {
    not is_empty(before.columns[at]) and not findings.any(finding => finding.columns.before == at)
  })

  collapsed_keys = key_collapses.find(before, after, key.map(part => part.columns), rows.unpaired)
  Comparison { key, rows, collapsed_keys, findings, dropped }
}

spec fn lists_collapses(audit: Audit, before: Column, after: Column, pairs: [RowPair]) -> Bool {
  every a in pairs {
    every b in pairs {
      if before.cell(a.before) != before.cell(b.before)
          and after.cell(a.after) == after.cell(b.after) {
        audit.collapses.get(after.cell(a.after)) is some(olds) and olds.has(before.cell(a.before))
      }
    }
  }
}

fn examine(
  before: Export,
  after: Export,
  old_profile: Profile,
  pairs: [RowPair],
  found: Match,
) -> Finding {
  claim result.columns == found.columns
  claim lists_collapses(
    result.audit,
    before.columns[found.columns.before],
    after.columns[found.columns.after],
    pairs,
  )

  old_column = before.columns[found.columns.before]
  new_column = after.columns[found.columns.after]
  Finding {
    columns: found.columns,
    basis: found.basis,
    is_misplaced: found.basis is :contents and is_misplaced(old_column, new_column, after),
    audit: audits.audit(
      found.rules,
      changes.cells_between(old_column, new_column, pairs),
      old_profile.numeric_mark(),
    ),
  }
}

fn is_misplaced(old_column: Column, new_column: Column, after: Export) -> Bool {
  heading = matching.plain_heading(old_column)
  matching.plain_heading(new_column) != heading
    and after.columns.any(column => matching.plain_heading(column) == heading)
}

pub fn is_empty(column: Column) -> Bool { column.values.all(cells.is_null) }

pub table Verdict | exit_code: u8 {
  yes             | 0
  no              | 1
  maybe           | 3
}

pub fn Comparison.verdict(self) -> Verdict {
  // Whatever else is true, a collapse, an unexplained row or a dropped column means no.
  claim every finding in @findings {
    if not finding.audit.collapses.is_empty() or not finding.audit.unexplained.is_empty() {
      result is :no
    }
  }

  claim if not @dropped.is_empty() { result is :no }

  // So does an amount that lost its sign or its decimal mark.
  claim every finding in @findings {
    if not finding.audit.lost_signs.is_empty() or not finding.audit.lost_marks.is_empty() {
      result is :no
    }
  }

  // So does an old row that wasn't paired, and yes needs every row of both exports paired.
  claim every _, group in @rows.unpaired {
    if not group.before.is_empty() { result is :no }
  }

  claim if result is :yes { @rows.unpaired.is_empty() and not @rows.pairs.is_empty() }

  // If every row was paired and every column came through unchanged, the answer is yes.
  claim if @rows.unpaired.is_empty()
      and not @rows.pairs.is_empty()
      and @dropped.is_empty()
      and @findings.all(finding => is_untouched(finding)) {
    result is :yes
  }

  if not @dropped.is_empty()
      or @findings.any(finding => finding.audit.health() is :damaged)
      or @rows.unpaired.any((key, group) => group.reason(key) is not :added) {
    return :no
  }

  needs_a_look =
    @findings.any(finding => finding.audit.health() is :altered or finding.is_misplaced)
  if needs_a_look or not @rows.unpaired.is_empty() or @rows.pairs.is_empty() {
    :maybe
  } else {
    :yes
  }
}

spec fn is_untouched(finding: Finding) -> Bool {
  audit = finding.audit
  audit.tallies.size == 1
    and audit.tallies[0].rule is :unchanged
    and audit.tallies[0].harmed.is_empty()
    and audit.unexplained.is_empty()
    and audit.collapses.is_empty()
    and audit.lost_signs.is_empty()
    and audit.lost_marks.is_empty()
    and not finding.is_misplaced
}
