// The paired rows of two columns, with alike rows merged, which is the form that searches work on.
import ./cells { Cell }
import ./exports { Column }
import ./pairing { RowPair }

pub data Change { cell: Cell, rows: Int }

pub fn cells_between(before: Column, after: Column, pairs: [RowPair]) -> List<Cell> {
  from before, after
  claim result.size == pairs.size
  claim every at in 0..pairs.size {
    result[at].before == before.cell(pairs[at].before)
      and result[at].after == after.cell(pairs[at].after)
  }

  pairs.map(pair => Cell { before: before.cell(pair.before), after: after.cell(pair.after) })
}

// Returns each distinct change, the commonest first.
pub fn between(before: Column, after: Column, pairs: [RowPair]) -> List<Change> {
  from before, after
  claim result.is_empty() == pairs.is_empty()
  claim if has_identical_cells(before, after, pairs) { are_unchanged(result) }

  var counts = Map<(Size, Size), Int>()
  for pair in pairs {
    invariant every ids, _ in counts {
      any seen in pairs {
        before.value_ids.get(seen.before) == ids.0 and after.value_ids.get(seen.after) == ids.1
      }
    }

    counts.increment((before.value_ids[pair.before], after.value_ids[pair.after]))
  }

  var changes = counts.map(((old_id, new_id), rows) => {
    Change { cell: Cell { before: before.values[old_id], after: after.values[new_id] }, rows }
  })

  changes.sort_by_int(change => -change.rows)
  changes
}

pub spec fn has_identical_cells(before: Column, after: Column, pairs: [RowPair]) -> Bool {
  every pair in pairs {
    before.cell_or_blank(pair.before) == after.cell_or_blank(pair.after)
  }
}

pub spec fn are_unchanged(changes: [Change]) -> Bool {
  every change in changes { change.cell.before == change.cell.after }
}

pub fn row_count(changes: [Change]) -> Int { changes.sum(change => change.rows) }

// Returns at most `limit` changes that stand for all of them: the commonest, and a spread of the
// rest whose rows are scaled up to match.
pub fn sample(changes: [Change], limit: Int) -> List<Change> {
  if changes.size <= limit { return copy changes }
  common = limit / 4
  rest = changes[common..]
  picked = spread(rest.size, limit - common).map(at => rest[at])
  (rest_rows, picked_rows) = (row_count(rest), row_count(picked))
  var scaled = copy changes[..common], carry = 0
  for change in picked {
    share = change.rows * rest_rows + carry
    scaled.push(Change { ..change, rows: share / picked_rows })
    carry = share % picked_rows
  }

  scaled
}

// Returns at most `limit` rising positions below `size`. The gaps are uneven, so that they can't
// fall in step with a pattern in the data.
pub fn spread(size: Int, limit: Int) -> List<Int> {
  if size <= limit { return List.filled_by(size, at => at) }
  List.filled_by(limit, at => at * size / limit + at * (at + 1) / 2 % (size / limit))
}
