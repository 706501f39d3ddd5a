// Pairs old rows with new rows by their keys. A row that has no key is given the empty one.

pub data RowPair { before: Size, after: Size }

// Rows that have the same key, and weren't paired.
pub data Group { before: List<Size> = [], after: List<Size> = [] }

pub data Pairing { pairs: List<RowPair>, unpaired: Map<Text, Group> }

spec fn is_only_one(keys: [Text], row: Int) -> Bool {
  0 <= row < keys.size and every other in 0..keys.size { other == row or keys[other] != keys[row] }
}

pub spec fn is_certain(before: [Text], after: [Text], old_row: Int, new_row: Int) -> Bool {
  is_only_one(before, old_row)
    and is_only_one(after, new_row)
    and before[old_row] == after[new_row]
    and before[old_row] != ""
}

pub spec fn mentions_all(rows: Pairing, old_rows: Int, new_rows: Int) -> Bool {
  (every row in 0..old_rows {
    rows.pairs.any(pair => pair.before == row)
      or any _, group in rows.unpaired { group.before.has(row) }
  })
    and every row in 0..new_rows {
      rows.pairs.any(pair => pair.after == row)
        or any _, group in rows.unpaired { group.after.has(row) }
    }
}

pub fn pair_rows(before: [Text], after: [Text]) -> Pairing {
  // Rows with a duplicate or blank key are never paired.
  claim every pair in result.pairs { is_certain(before, after, pair.before, pair.after) }

  // All the other rows that share a key are paired, each once.
  claim every old_row in 0..before.size {
    every new_row in 0..after.size {
      if is_certain(before, after, old_row, new_row) {
        result.pairs.has(RowPair { before: old_row, after: new_row })
      }
    }
  }

  claim every at in 1..result.pairs.size { result.pairs[at - 1].before < result.pairs[at].before }

  // No row goes unmentioned.
  claim every row in 0..before.size {
    result.pairs.any(pair => pair.before == row)
      or (result.unpaired.get(before[row]) is some(group) and group.before.has(row))
  }

  claim every row in 0..after.size {
    result.pairs.any(pair => pair.after == row)
      or (result.unpaired.get(after[row]) is some(group) and group.after.has(row))
  }

  // A row that's kept as unpaired is under its own key, and wasn't also paired.
  claim every key, group in result.unpaired {
    every row in group.before {
      row < before.size and before[row] == key and result.pairs.all(pair => pair.before != row)
    }
  }

  claim every key, group in result.unpaired {
    every row in group.after {
      row < after.size and after[row] == key and result.pairs.all(pair => pair.after != row)
    }
  }

  old_rows = only_rows(before)
  new_rows = only_rows(after)
  var pairs = List<RowPair>(), unpaired = Map<Text, Group>()
  var is_paired = List.filled(after.size, false)
  for row, key in before {
    invariant every other in 0..after.size {
      if is_paired[other] { pairs.any(pair => pair.after == other) }
    }

    invariant every pair in pairs {
      pair.before < row and pair.after < after.size and is_paired[pair.after]
    }

    invariant every done in 0..row {
      pairs.any(pair => pair.before == done)
        or (unpaired.get(before[done]) is some(group) and group.before.has(done))
    }

    invariant every text, group in unpaired {
      group.after.is_empty() and every done in group.before {
        done < row and before[done] == text and pairs.all(pair => pair.before != done)
      }
    }

    if key != "" and old_rows[key] is not none and new_rows.get(key) is some(some(partner)) {
      pairs.push(RowPair { before: row, after: partner })
      is_paired[partner] = true
    } else {
      unpaired.get_or_insert(key, Group {}).before.push(row)
    }
  }

  for row, key in after {
    if not is_paired[row] { unpaired.get_or_insert(key, Group {}).after.push(row) }
  }

  Pairing { pairs, unpaired }
}

// Maps each key to its row, or to none if several rows have it.
fn only_rows(keys: [Text]) -> Map<Text, Size?> {
  claim every row in 0..keys.size { result.has(keys[row]) }
  claim every key, found in result {
    if found is some(row) { is_only_one(keys, row) and keys[row] == key }
  }

  claim every row in 0..keys.size {
    if is_only_one(keys, row) { result[keys[row]] == row }
  }

  var rows = Map<Text, Size?>()
  for row, key in keys {
    invariant every seen, _ in rows { keys[..row].has(seen) }

    rows[key] = if rows.has(key) { none } else { row }
  }

  rows
}

// Why the rows of a group weren't paired.
pub type Reason = keyless | duplicated | missing | added

pub fn Group.reason(self, key: Str) -> Reason {
  if key == "" { return :keyless }
  if @before.size > 1 or @after.size > 1 { return :duplicated }
  if @before.is_empty() { :added } else { :missing }
}
