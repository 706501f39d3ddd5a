// Finds the columns that identify a row in both exports.
import parallel
import text_search
import ./changes
import ./exports { Column }
import ./headings
import ./keys { Form, KeyPart }
import ./links { ColumnPair, Link }
import ./numbers
import ./pairing { Group, RowPair }
import ./tables { Side }
import ./text_edits

// Two columns that have values in common, and about how many distinct ones.
data Overlap { columns: ColumnPair, shared: Int }

data Candidate {
  key: List<KeyPart>,
  shared: Int,   // The distinct keys that both exports have.
  holders: Int,  // The rows that have those keys, in the export with fewer of them.
  pairs: List<RowPair>,
  witnesses: List<Group>,  // The rows of a sample of the shared keys.
  corroboration: F64,
}

const most_candidates = 8

// The key won't use a column against the way that the user has `named` it.
pub fn find_key(before: Side, after: Side, named: [Link] = []) -> List<KeyPart>? {
  found = overlaps(before, after)
    .filter(overlap => not named.any(link => overlap.columns.clashes_with(link)))
  ranked = found.sorted_by(overlap => -overlap.shared * weight(before, after, [overlap.columns]))
  likeliest =
    ranked.first_items(most_candidates).filter(overlap => overlap.shared * 8 >= ranked[0].shared)
  singles = parallel.map(likeliest, overlap => try_key(before, after, [overlap.columns]))
  single = choose(before, after, singles)
  if single is some(best)
      and best.shared * 10 >= best.holders * 9
      and weight(before, after, best.columns()) > measure_weight {
    return best.key
  }

  compounds =
    parallel.map(likely_compounds(before, after, found), columns => try_key(before, after, columns))
  choose(before, after, singles + compounds)?.key
}

fn Candidate.columns(self) -> List<ColumnPair> { @key.map(part => part.columns) }

fn Candidate.old_columns(self) -> List<Size> { @key.map(part => part.columns.before) }

const most_parts_tried = 12

// Returns the sets of two or three columns that best tell the old rows apart.
fn likely_compounds(before: Side, after: Side, found: [Overlap]) -> List<List<ColumnPair>> {
  usable = found.filter(overlap => {
    column = before.export.columns[overlap.columns.before]
    column.values.size > 1 and similarity(before, after, overlap) >= 50 and not is_measure(column)
  })

  parts = usable
    .sorted_by(
      overlap => -similarity(before, after, overlap) * weight(before, after, [overlap.columns])
    )
    .first_items(most_parts_tried)
    .map(overlap => overlap.columns)

  twos = best_extensions(before, after, parts.map(part => [part]), parts)
  is_enough = twos.first() is some(two) and distinct_rows(before, two) == before.export.row_count()
  if is_enough { twos } else { twos + best_extensions(before, after, twos, parts) }
}

// Returns the percentage of their distinct values that two columns share.
fn similarity(before: Side, after: Side, overlap: Overlap) -> Int {
  old_values = before.export.columns[overlap.columns.before].values.size
  new_values = after.export.columns[overlap.columns.after].values.size
  100 * overlap.shared / max(old_values, new_values)
}

fn best_extensions(
  before: Side,
  after: Side,
  stems: [List<ColumnPair>],
  parts: [ColumnPair],
) -> List<List<ColumnPair>> {
  var extended = Set<List<ColumnPair>>()
  for stem in stems {
    for part in parts {
      if stem.any(other => other.before == part.before or other.after == part.after) { continue }
      extended.add((copy stem + [part]).sorted_by(columns => columns.before))
    }
  }

  rated = parallel.map(
    extended.keys(),
    key => (copy key, distinct_rows(before, key) * weight(before, after, key)),
  )
  rated.sorted_by(((_, merit)) => -merit).first_items(most_candidates).map(((key, _)) => key)
}

fn distinct_rows(before: Side, key: [ColumnPair]) -> Int {
  var classes = List.filled(before.export.row_count(), 0), count = 0
  for columns in key {
    var seen = Map<(Int, Size), ()>()
    for row, id in before.export.columns[columns.before].value_ids {
      classes[row] = seen.position_or_insert((classes[row], id), ())
    }

    count = seen.size
  }

  count
}

const least_corroboration = 0.3

fn choose(before: Side, after: Side, candidates: [Candidate]) -> Candidate? {
  rows = min(before.export.row_count(), after.export.row_count())
  plausible = candidates.filter(candidate => {
    candidate.shared * 2 > candidate.holders
      and (candidate.shared * 2 >= rows or candidate.corroboration >= least_corroboration)
  })

  strongest = try plausible.max_by(candidate => candidate.corroboration)
  credible = plausible.filter(candidate => not strongest.discredits(candidate))
  best = try credible.min_by(candidate => candidate.rank(before, after))

  // The same old columns may have an exact copy that does as well.
  ties = credible.filter(other => {
    other.old_columns() == best.old_columns()
      and other.rank(before, after) == best.rank(before, after)
  })

  ties.min_by(candidate => candidate.key.count(part => part.form is not :exact))
}

// The lowest is the best.
fn Candidate.rank(self, before: Side, after: Side) -> (Int, Int, Int, Int) {
  merit = weight(before, after, @columns())
  resemblance = @columns().sum(columns => headings.score(before.export, after.export, columns))
  (-@shared * merit, -merit, @key.size, -resemblance)
}

// Numbering rows afresh leaves two columns of ids that match perfectly and pair the wrong rows. It
// shows when a key that the other columns back far better pairs those rows differently.
fn Candidate.discredits(self, other: Candidate) -> Bool {
  if @corroboration < max(least_corroboration, other.corroboration * 2.0) { return false }
  agreements = @witnesses.filter_map(group => {
    row = group.before[0]
    pair = try other.pairs.get(other.pairs.partition_point(earlier => earlier.before < row))
    if pair.before == row { group.after.has(pair.after) } else { none }
  })

  agreements.count(agrees => agrees) * 2 < agreements.size
}

const measure_weight = 1

// An id with a few duplicates is still the key. Moving to a column that happens to be unique, such
// as an amount, would pair those rows by guesswork and hide the duplicates.
fn weight(before: Side, after: Side, key: [ColumnPair]) -> Int {
  if key.any(columns => is_measure(before.export.columns[columns.before])) { return measure_weight }
  is_declared = key.any(columns => {
    before.export.columns.find_where(is_named_as_id) == columns.before
      or after.export.columns.find_where(is_named_as_id) == columns.after
  })

  is_all_identifiers = key.all(columns => {
    is_named_as_id(before.export.columns[columns.before])
      or is_named_as_id(after.export.columns[columns.after])
  })

  if is_declared and is_all_identifiers { 4 } else { 2 }
}

const id_words: [Str; 13] = [
  "id", "key", "pk", "uuid", "guid", "no", "nr", "num", "number", "ref", "sku", "code", "line",
]

const word_breaks = ascii_set(" _-.#")

fn is_named_as_id(column: Column) -> Bool {
  column.heading.ends_with("Id")
    or column.heading.ends_with("ID")
    or column.heading.lower_ascii().split_in(word_breaks).any(word => id_words.has(word))
}

fn is_measure(column: Column) -> Bool {
  column.values.first_items(20).any(value => {
    [numbers.Mark.point, :comma].any(
      mark => numbers.read(value, mark) is some(amount) and amount.number.reduced().exponent < 0
    )
  })
}

const sample_values = 500

// Looks for a sample of each old column's values in every new column, under every form.
fn overlaps(before: Side, after: Side) -> List<Overlap> {
  columns = before.export.columns
  forms: [Form; 4] = [:loose, :date, :alphanumeric, :digits]
  samples = forms.map(form => sample_owners(before, form))
  parallel
    .filled_by(after.export.columns.size, new_column => {
      values = after.export.columns[new_column].values
      var most_hits = List.filled(columns.size, 0)
      for at, form in forms {
        var hits = List.filled(columns.size, 0), seen = Set<Text>()
        for value in values {
          key = form.apply(value, after.profiles[new_column].order)
          owners = samples[at].get(key) else continue
          if seen.has(key) { continue }
          seen.add(key)
          for owner in owners { hits[owner] += 1 }
        }

        for owner, count in hits { most_hits[owner] = max(most_hits[owner], count) }
      }

      List.filled_by(columns.size, old_column => {
        distinct = columns[old_column].values.size
        estimate = if distinct <= sample_values {
          most_hits[old_column]
        } else {
          most_hits[old_column] * distinct / sample_values
        }

        Overlap {
          columns: ColumnPair { before: old_column, after: new_column },
          shared: min(estimate, values.size),
        }
      })
    })
    .flat_map(found => found.filter(overlap => overlap.shared > 0))
    .sorted_by(overlap => {
      (overlap.columns.before, -headings.score(before.export, after.export, overlap.columns))
    })
}

// Maps each sampled key to the columns that it was taken from.
fn sample_owners(side: Side, form: Form) -> Map<Text, List<Int>> {
  var owners = Map<Text, List<Int>>()
  for owner, column in side.export.columns {
    for at in changes.spread(column.values.size, sample_values) {
      key = form.apply(column.values[at], side.profiles[owner].order)
      if key != "" { owners.get_or_insert(key, []).push_unique(owner) }
    }
  }

  owners
}

const witness_count = 200

fn try_key(before: Side, after: Side, columns: [ColumnPair]) -> Candidate {
  key = columns.map(pair => keys.best_part(before, after, pair))
  paired = keys.pair(before, after, key)
  duplicates = paired.unpaired.filter_map((text, group) => {
    if text == "" or group.before.is_empty() or group.after.is_empty() { none } else { copy group }
  })

  shared = paired.pairs.size + duplicates.size
  witnesses = changes.spread(shared, witness_count).map(at => {
    pair = paired.pairs.get(at) else return copy duplicates[at - paired.pairs.size]
    Group { before: [pair.before], after: [pair.after] }
  })

  old_holders = duplicates.sum(group => group.before.size)
  new_holders = duplicates.sum(group => group.after.size)
  Candidate {
    key,
    shared,
    holders: paired.pairs.size + min(old_holders, new_holders),
    corroboration: corroboration(before, after, columns, witnesses),
    pairs: paired.pairs,
    witnesses,
  }
}

// Returns how many more of their other values old rows find in new rows with the same key than in
// those with another, on average.
fn corroboration(before: Side, after: Side, key: [ColumnPair], witnesses: [Group]) -> F64 {
  if witnesses.is_empty() { return 0.0 }
  (old_key, new_key) = (key.map(columns => columns.before), key.map(columns => columns.after))
  new_prints = witnesses.map(group => fingerprints(after, group.after, new_key))
  var surplus = 0
  for at, group in witnesses {
    prints = fingerprints(before, group.before.first_items(1), old_key)
    stranger = (at + witnesses.size / 2) % witnesses.size
    surplus += prints.intersection(new_prints[at]).size
      - prints.intersection(new_prints[stranger]).size
  }

  F64(surplus) / F64(witnesses.size)
}

fn fingerprints(side: Side, rows: [Size], skipped: [Size]) -> Set<Text> {
  var prints = Set<Text>()
  for row in rows.first_items(4) {
    for at, column in side.export.columns {
      if not skipped.has(at) { prints.add(fingerprint(column.cell(row))) }
    }
  }

  prints
}

// What's left of a value after most transformations: its first letters, and its digits other than
// zero in any order.
fn fingerprint(value: Str) -> Text {
  plain = text_edits.without_punctuation(text_search.fold(value)).char_list()
  letters = plain.filter(c => not c.is_digit()).first_items(8).map(c => "{c}").join("")
  letters + plain.filter(c => c is '1'..='9').sorted().map(c => "{c}").join("")
}
