// Works out each row's key, in a form that both exports share.
import text_search
import unicode
import ./cells
import ./dates { Order }
import ./matching { ColumnPair, Side }
import ./pairing { Pairing }
import ./text_edits

// How much of a key's spelling is ignored.
pub table Form | title: Str {
  exact        | ""
  loose        | "ignoring case, outer spaces and leading zeros"
  date         | "read as dates"
  alphanumeric | "ignoring case, accents and punctuation"
  digits       | "by digits alone"
}

pub data Part { columns: ColumnPair, form: Form }

// Returns "" for a value that can't be a key.
pub fn Form.apply(self, value: Str, order: Order) -> Text {
  trimmed = unicode.trim(value)
  if cells.is_null(trimmed) { return "" }
  match self {
    :exact => value
    :loose => unicode.lower(text_edits.without_leading_zeros(without_zero_fraction(trimmed)))
    :date => {
      notation: dates.Notation = match order {
        :shown(shown) => shown
        :self_evident => :day_first
        :no_dates | :ambiguous => return ""
      }

      "{dates.read(trimmed, notation)?.instant() else return ""}"
    }
    :alphanumeric => text_edits.without_punctuation(text_search.fold(trimmed))
    :digits => text_edits.without_leading_zeros(digits_of(trimmed))
  }
}

// A trip through floats turns 42 into 42.0.
fn without_zero_fraction(value: Str) -> Str {
  if value.strip_suffix(".0") is some(whole) and whole.to_int() is not none { whole } else { value }
}

pub fn digits_of(value: Str) -> Text {
  var digits = ""
  for byte in value.bytes {
    if byte is '0'..='9' { digits.push(byte) }
  }

  digits
}

fn spellings(side: Side, column: Int, form: Form) -> List<Text> {
  side.export.columns[column].values.map(value => form.apply(value, side.profiles[column].order))
}

// Picks the form under which two columns share the most keys. The laxer forms could pair a missing
// A-1 with an added B-1, so they're used only when most keys need them.
pub fn best_part(before: Side, after: Side, columns: ColumnPair) -> Part {
  var best = Part { columns, form: :exact }, most = (0, 0)
  for form in Form.all {
    new_keys = Set.of(spellings(after, columns.after, form))
    found = spellings(before, columns.before, form).filter(key => key != "" and new_keys.has(key))
    shared = (Set.of(found).size, found.size)
    if (form is :exact | :loose and shared > most) or shared.0 > most.0 * 2 {
      (best, most) = (Part { columns, form }, shared)
    }

    values = before.export.columns[columns.before].values.size
    if most.1 == values or (form is not :exact and most.0 * 2 >= values) { break }
  }

  best
}

pub fn pair(before: Side, after: Side, key: [Part]) -> Pairing {
  pairing.pair_rows(
    row_keys(before, key.map(part => (part.columns.before, part.form))),
    row_keys(after, key.map(part => (part.columns.after, part.form))),
  )
}

// Each part comes after its length, so that ("1", "23") and ("12", "3") differ. A row has no key
// only if every part is blank.
fn row_keys(side: Side, parts: [(Size, Form)]) -> List<Text> {
  var keys = List.filled(side.export.row_count(), Text())
  for at, (column, form) in parts {
    spelled = spellings(side, column, form)
    for row, id in side.export.columns[column].value_ids {
      if spelled[id] != "" { keys[row].add("{at}:{spelled[id].size}:{spelled[id]}") }
    }
  }

  keys
}
