// Finds old keys that collapsed among rows that share a key, and so couldn't be paired. Nobody
// knows which row became which, but if they had more spellings than they have now, some were lost.
import ./exports { Export }
import ./links { ColumnPair }
import ./pairing { Group }

pub fn find(
  before: Export,
  after: Export,
  key: [ColumnPair],
  unpaired: Map<Text, Group>,
) -> List<Group> {
  claim are_found(result, before, after, key, unpaired)

  unpaired.filter_map((text, group) => {
    if text != "" and has_collapsed(before, after, key, group) { copy group } else { none }
  })
}

pub spec fn are_found(
  found: [Group],
  before: Export,
  after: Export,
  key: [ColumnPair],
  unpaired: Map<Text, Group>,
) -> Bool {
  // If the old rows of a key spell one of its parts in two ways, and its new rows in just one, it's
  // found.
  finds_all = every text, group in unpaired {
    every columns in key {
      if text != ""
          and not is_uniform(before, columns.before, group.before)
          and not group.after.is_empty()
          and is_uniform(after, columns.after, group.after) {
        found.has(group)
      }
    }
  }

  // A key isn't found just for being duplicated, or for having gone missing.
  finds_no_others = every group in found {
    (any _, listed in unpaired { listed == group })
      and not group.after.is_empty()
      and any columns in key { not is_uniform(before, columns.before, group.before) }
  }

  finds_all and finds_no_others
}

spec fn is_uniform(export: Export, column: Size, rows: [Size]) -> Bool {
  every row in rows { export.cell(column, row) == export.cell(column, rows[0]) }
}

// One part of a key can collapse while the others still tell its rows apart.
fn has_collapsed(before: Export, after: Export, key: [ColumnPair], group: Group) -> Bool {
  if group.before.size < 2 or group.after.is_empty() { return false }
  key.any(columns => {
    spelling_count(before, columns.before, group.before)
      > spelling_count(after, columns.after, group.after)
  })
    or whole_spelling_count(before, key.map(columns => columns.before), group.before)
      > whole_spelling_count(after, key.map(columns => columns.after), group.after)
}

fn spelling_count(export: Export, column: Size, rows: [Size]) -> Int {
  claim (result > 0) == not rows.is_empty()
  claim (result <= 1) == is_uniform(export, column, rows)

  Set.of(rows.map(row => export.columns[column].cell(row))).size
}

fn whole_spelling_count(export: Export, columns: [Size], rows: [Size]) -> Int {
  claim if not rows.is_empty() { result > 0 }
  claim if result > 1 {
    any at in columns { not is_uniform(export, at, rows) }
  }

  Set.of(rows.map(row => columns.map(at => export.columns[at].cell(row)))).size
}
