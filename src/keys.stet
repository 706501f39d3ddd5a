// Works out each row's key, in a form that both exports share.
import text_search
import unicode
import ./cells
import ./dates { Order }
import ./links { ColumnPair }
import ./pairing { Group, Pairing, RowPair }
import ./tables { Side }
import ./text_edits

// How much of a key's spelling is ignored.
pub table Form | title: Str {
  exact        | ""
  loose        | "ignoring case, outer spaces and leading zeros"
  date         | "read as dates"
  alphanumeric | "ignoring case, accents and punctuation"
  digits       | "by digits alone"
}

// One column of a key, which may have several.
pub data KeyPart { columns: ColumnPair, form: Form }

// Returns "" for a value that can't be a key.
pub fn Form.apply(self, value: Str, order: Order) -> Text {
  // A null is no key in any form, and the exact form ignores nothing else.
  claim if unicode.trim(value) is "" | "NULL" | "null" | `\N` {
    result == ""
  } else {
    self is not :exact or result == value
  }

  trimmed = unicode.trim(value)
  if cells.is_null(trimmed) { return "" }
  match self {
    :exact => value
    :loose => unicode.lower(text_edits.without_leading_zeros(without_zero_fraction(trimmed)))
    :date => {
      notation: dates.Notation = match order {
        :shown(shown) => shown
        :self_evident => :day_first
        :no_dates | :ambiguous => return ""
      }

      "{dates.read(trimmed, notation)?.instant() else return ""}"
    }
    :alphanumeric => text_edits.without_punctuation(text_search.fold(trimmed))
    :digits => text_edits.without_leading_zeros(digits_of(trimmed))
  }
}

// A trip through floats turns 42 into 42.0.
fn without_zero_fraction(value: Str) -> Str {
  if value.strip_suffix(".0") is some(whole) and whole.to_int() is not none { whole } else { value }
}

pub fn digits_of(value: Str) -> Text {
  var digits = ""
  for byte in value.bytes {
    if byte is '0'..='9' { digits.push(byte) }
  }

  digits
}

fn spellings(side: Side, column: Int, form: Form) -> List<Text> {
  side.export.columns[column].values.map(value => form.apply(value, side.profiles[column].order))
}

// Picks the form under which two columns share the most keys. The laxer forms could pair a missing
// A-1 with an added B-1, so they're used only when most keys need them.
pub fn best_part(before: Side, after: Side, columns: ColumnPair) -> KeyPart {
  var best = KeyPart { columns, form: :exact }, most = (0, 0)
  for form in Form.all {
    new_keys = Set.of(spellings(after, columns.after, form))
    found = spellings(before, columns.before, form).filter(key => key != "" and new_keys.has(key))
    shared = (Set.of(found).size, found.size)
    if (form is :exact | :loose and shared > most) or shared.0 > most.0 * 2 {
      (best, most) = (KeyPart { columns, form }, shared)
    }

    values = before.export.columns[columns.before].values.size
    if most.1 == values or (form is not :exact and most.0 * 2 >= values) { break }
  }

  best
}

pub fn pair(before: Side, after: Side, key: [KeyPart]) -> Pairing {
  claim pairs_by_cells(result.pairs, before, after, key)
  claim groups_by_cells(result.unpaired, before, after, key)
  claim pairing.mentions_all(result, before.export.lines.size, after.export.lines.size)

  var old_keys = List.filled(before.export.row_count(), Text())
  var new_keys = List.filled(after.export.row_count(), Text())
  for done, part in key {
    invariant old_keys.size == before.export.row_count()
    invariant new_keys.size == after.export.row_count()
    invariant every a in 0..old_keys.size {
      (old_keys[a] == "") == is_blank(before, key[..done], a)
    }

    invariant every a in 0..old_keys.size {
      every b in 0..old_keys.size {
        (old_keys[a] == old_keys[b]) == is_old_duplicate(before, key[..done], a, b)
      }
    }

    invariant every a in 0..new_keys.size {
      every b in 0..new_keys.size {
        (new_keys[a] == new_keys[b]) == is_new_duplicate(after, key[..done], a, b)
      }
    }

    invariant every a in 0..old_keys.size {
      every b in 0..new_keys.size {
        (old_keys[a] == new_keys[b]) == is_shared(before, after, key[..done], a, b)
      }
    }

    add_part(edit old_keys, before, part.columns.before, part.form)
    add_part(edit new_keys, after, part.columns.after, part.form)
  }

  prove every a in 0..old_keys.size {
    every b in 0..new_keys.size {
      if is_certain(before, after, key, a, b) { pairing.is_certain(old_keys, new_keys, a, b) }
    }
  }

  pairing.pair_rows(old_keys, new_keys)
}

// Two rows are paired exactly when their key cells agree, and no other row's do.
pub spec fn pairs_by_cells(pairs: [RowPair], before: Side, after: Side, key: [KeyPart]) -> Bool {
  (every pair in pairs { is_certain(before, after, key, pair.before, pair.after) })
    and every a in 0..before.export.lines.size {
      every b in 0..after.export.lines.size {
        if is_certain(before, after, key, a, b) { pairs.has(RowPair { before: a, after: b }) }
      }
    }
}

// An unpaired old row is grouped with just the rows whose key cells agree with its own.
pub spec fn groups_by_cells(
  unpaired: Map<Text, Group>,
  before: Side,
  after: Side,
  key: [KeyPart],
) -> Bool {
  every text, group in unpaired {
    every a in group.before {
      (text == "") == is_blank(before, key, a)
        and (every b in 0..before.export.lines.size {
          group.before.has(b) == is_old_duplicate(before, key, a, b)
        })
        and every b in 0..after.export.lines.size {
          group.after.has(b) == is_shared(before, after, key, a, b)
        }
    }
  }
}

spec fn is_certain(before: Side, after: Side, key: [KeyPart], old_row: Int, new_row: Int) -> Bool {
  (old_rows, new_rows) = (before.export.lines.size, after.export.lines.size)
  0 <= old_row < old_rows
    and 0 <= new_row < new_rows
    and is_shared(before, after, key, old_row, new_row)
    and not is_blank(before, key, old_row)
    and (every row in 0..old_rows {
      row == old_row or not is_old_duplicate(before, key, row, old_row)
    })
    and (every row in 0..new_rows {
      row == new_row or not is_new_duplicate(after, key, row, new_row)
    })
}

spec fn is_blank(before: Side, key: [KeyPart], row: Int) -> Bool {
  every part in key { spelling(before, part.columns.before, part.form, row) == "" }
}

spec fn is_shared(before: Side, after: Side, key: [KeyPart], old_row: Int, new_row: Int) -> Bool {
  every part in key {
    spelling(before, part.columns.before, part.form, old_row)
      == spelling(after, part.columns.after, part.form, new_row)
  }
}

spec fn is_old_duplicate(before: Side, key: [KeyPart], a: Int, b: Int) -> Bool {
  every part in key {
    spelling(before, part.columns.before, part.form, a)
      == spelling(before, part.columns.before, part.form, b)
  }
}

spec fn is_new_duplicate(after: Side, key: [KeyPart], a: Int, b: Int) -> Bool {
  every part in key {
    spelling(after, part.columns.after, part.form, a)
      == spelling(after, part.columns.after, part.form, b)
  }
}

spec fn spelling(side: Side, column: Int, form: Form, row: Int) -> Str {
  profile = side.profiles.get(column) else return ""
  form.apply(side.export.cell(column, row), profile.order)
}

fn add_part(edit keys: List<Text>, side: Side, column: Size, form: Form) {
  claim keys.size == (old keys).size
  claim every row in 0..keys.size {
    keys[row] == extended((old keys)[row], spelling(side, column, form, row))
  }

  spelled = spellings(side, column, form)
  ids = side.export.columns[column].value_ids
  for row, edit key in keys {
    part = spelled[ids[row]]
    if key != "" or part != "" { key.add("{part}:{part.size}") }
  }
}

// Each part comes before its length, so that ("1", "23") and ("12", "3") differ. A row has no key
// only if every part is blank.
spec fn extended(key: [u8], part: [u8]) -> [u8] {
  if key.size == 0 and part.size == 0 { [] } else { key + part + [':'] + signed_decimal(part.size) }
}

proof fn parts_stay_apart(key: [u8], part: [u8], other_key: [u8], other_part: [u8]) {
  about extended(key, part), extended(other_key, other_part)
  claim if extended(key, part) == extended(other_key, other_part) {
    key == other_key and part == other_part
  }
}
