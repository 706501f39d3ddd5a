// Decides which new column each old column became.
import parallel
import ./attempts
import ./changes
import ./explaining
import ./exports { Column, Export }
import ./headings
import ./likeness
import ./links { ColumnPair, Link }
import ./pairing { RowPair }
import ./rules { Rule }
import ./tables { Tables }

// Why two columns were matched. Those that the user paired are named.
pub type Basis = key | named_key | named | contents | heading

pub data Match { columns: Link, basis: Basis, rules: List<Rule> }

data Candidate { columns: ColumnPair, rules: List<Rule>, rank: F64? }

// Matches the given columns, and then the rest. The result is in the order of the old columns.
pub fn match_columns(tables: Tables, given: [(Link, Basis)]) -> List<Match> {
  claim every found in result { explains_plainly_in(tables, found.rules, found.columns) }

  var matches = parallel.map(given, ((columns, basis)) => match_given(tables, columns, basis))
  matches += match_rest(tables, matches.map(found => found.columns))
  matches.sorted_by(found => found.columns.place())
}

// Matches the columns that aren't taken by their contents, the clearest first, and last those that
// only share a heading.
pub fn match_rest(tables: Tables, take taken: List<Link>) -> List<Match> {
  claim every found in result { explains_plainly_in(tables, found.rules, found.columns) }

  (before, after) = (tables.before.export, tables.after.export)
  var matches = List<Match>()
  promising = shortlist(tables, taken)
  var candidates = parallel.map(promising, columns => study(tables, columns))
  candidates.sort_by(
    candidate => (
      -(candidate.rank else 0.0),
      -headings.score(before, after, candidate.columns),
      candidate.rules.count(rule => rule is not :unchanged),
    )
  )
  for candidate in candidates {
    if candidate.rank is not none and is_free(taken, candidate.columns) {
      taken.push(candidate.columns.link())
      matches.push(Match {
        columns: candidate.columns.link(),
        basis: :contents,
        rules: candidate.rules,
      })
    }
  }

  for columns in headings.namesakes(before, after, pair => is_free(taken, pair)) {
    if is_free(taken, columns) {
      taken.push(columns.link())
      matches.push(Match {
        columns: columns.link(),
        basis: :heading,
        rules: study(tables, columns).rules,
      })
    }
  }

  matches
}

fn match_given(tables: Tables, columns: Link, basis: Basis) -> Match {
  claim explains_plainly_in(tables, result.rules, result.columns)

  if columns.before is [old_column] and columns.after is [new_column] {
    pair = ColumnPair { before: old_column, after: new_column }
    return Match { columns, basis, rules: study(tables, pair).rules }
  }

  best = attempts.best_separator(tables, columns)
  Match { columns: Link { ..columns, separator: best.columns.separator }, basis, rules: best.rules }
}

// A column that was left alone is explained as unchanged, and by nothing else.
pub spec fn explains_plainly(
  rules: [Rule],
  before: Export,
  after: Export,
  columns: Link,
  pairs: [RowPair],
) -> Bool {
  if not pairs.is_empty() and has_identical_cells(before, after, columns, pairs) {
    rules is [:unchanged]
  }
}

pub spec fn explains_plainly_in(tables: Tables, rules: [Rule], columns: Link) -> Bool {
  explains_plainly(rules, tables.before.export, tables.after.export, columns, tables.pairs)
}

// One that was merged or split wasn't left alone.
pub spec fn has_identical_cells(
  before: Export,
  after: Export,
  columns: Link,
  pairs: [RowPair],
) -> Bool {
  columns.before is [old_column] and columns.after is [new_column] and every pair in pairs {
    before.cell(old_column, pair.before) == after.cell(new_column, pair.after)
  }
}

fn is_free(taken: [Link], columns: ColumnPair) -> Bool {
  link = columns.link()
  not taken.any(other => other.overlaps(link))
}

fn study(tables: Tables, columns: ColumnPair, strictness: F64 = 1.0) -> Candidate {
  claim result.columns == columns
  claim explains_plainly_in(tables, result.rules, columns.link())

  all = changes.between(
    tables.before.export.columns[columns.before],
    tables.after.export.columns[columns.after],
    tables.pairs,
  )
  (old_profile, new_profile) =
    (tables.before.profiles[columns.before], tables.after.profiles[columns.after])
  draft = explaining.draft(all, old_profile, new_profile)
  var rank = likeness.rank(all, draft, strictness)

  // Otherwise half-converted prices would match their products' codes better than themselves.
  if explaining.partial_conversion(all, old_profile, new_profile) is some(lookup)
      and likeness.rank(all, lookup, strictness) is some(other) {
    rank = max(rank else 0.0, other)
  }

  Candidate { columns, rules: explaining.revise(draft, all, old_profile, new_profile).rules, rank }
}

const sample_strictness = 0.7

// Tries every free pair of columns on a few rows, and returns those worth trying on all of them.
fn shortlist(tables: Tables, taken: [Link]) -> List<ColumnPair> {
  parallel
    .filled_by(tables.before.export.columns.size, old_column => {
      sample = telling_rows(tables.before.export.columns[old_column], tables.pairs)
      few = Tables { ..tables, pairs: sample }
      List
        .filled_by(tables.after.export.columns.size, new_column => ColumnPair {
          before: old_column,
          after: new_column,
        })
        .filter(
          columns => is_free(taken, columns)
            and study(few, columns, sample_strictness).rank is not none
        )
    })
    .flat_map(found => found)
}

const sample_rows = 160
const sample_values = 40

// Picks a few rows for each of a column's commonest values and for a spread of the others. Rows
// picked evenly would show only blanks in a sparse column, and no category twice in a varied one.
fn telling_rows(column: Column, pairs: [RowPair]) -> List<RowPair> {
  if pairs.size <= sample_rows { return copy pairs }
  var counts = List.filled(column.values.size, 0)
  for pair in pairs { counts[column.value_ids[pair.before]] += 1 }
  var ids = List.filled_by(counts.size, id => id).filter(id => counts[id] > 0)
  ids.sort_by_int(id => -counts[id])
  picked = Set.of(
    ids.first_items(sample_values / 2)
      + changes.spread(ids.size, sample_values / 2).map(at => ids[at])
  )

  var rows_by_value = Map<Int, List<RowPair>>()
  for pair in pairs {
    id = column.value_ids[pair.before]
    if picked.has(id) { rows_by_value.get_or_insert(id, []).push(pair) }
  }

  quota = sample_rows / picked.size
  rows_by_value.values().flat_map(rows => changes.spread(rows.size, quota).map(at => rows[at]))
}
