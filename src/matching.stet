// Decides which new column each old column became.
import parallel
import unicode
import ./attempts { Tables }
import ./changes
import ./explaining
import ./exports { Column, Export }
import ./likeness
import ./links { Link }
import ./pairing { RowPair }
import ./profiles { Profile }
import ./rules { Rule }
import ./text_edits

pub data ColumnPair { before: Size, after: Size }

// Whether the two would give one column two counterparts.
pub fn ColumnPair.clashes_with(self, other: Link) -> Bool {
  link = @link()
  link.overlaps(other) and link != other
}

pub fn ColumnPair.link(self) -> Link { Link { before: [@before], after: [@after] } }

// Why two columns were matched. Those that the user paired are named.
pub type Basis = key | named_key | named | contents | heading

pub data Match { columns: Link, basis: Basis, rules: List<Rule> }

// An export, with what's known of how each of its columns is written.
pub data Side { export: read Export, profiles: List<Profile> }

pub fn Side.new(export: Export) -> Side {
  Side { export, profiles: parallel.map(export.columns, column => profiles.of(column)) }
}

pub spec fn Side.is_profiled(self) -> Bool {
  @profiles == @export.columns.map(column => profiles.of(column))
}

// Returns the profile of `joined`, which is what these columns make when they're joined.
pub fn Side.profile(self, columns: [Size], joined: Column) -> Profile {
  if columns is [only] { @profiles[only] } else { profiles.of(joined) }
}

data Candidate { columns: ColumnPair, rules: List<Rule>, rank: F64? }

// Matches the given columns, and then the rest. The result is in the order of the old columns.
pub fn match_columns(
  before: Side,
  after: Side,
  pairs: [RowPair],
  given: [(Link, Basis)],
) -> List<Match> {
  claim every found in result {
    explains_plainly(found.rules, before.export, after.export, found.columns, pairs)
  }

  var matches =
    parallel.map(given, ((columns, basis)) => match_given(before, after, pairs, columns, basis))
  matches += match_rest(before, after, pairs, matches.map(found => found.columns))
  matches.sorted_by(found => found.columns.place())
}

// Matches the columns that aren't taken by their contents, the clearest first, and last those that
// only share a heading.
pub fn match_rest(
  before: Side,
  after: Side,
  pairs: [RowPair],
  take taken: List<Link>,
) -> List<Match> {
  claim every found in result {
    explains_plainly(found.rules, before.export, after.export, found.columns, pairs)
  }

  var matches = List<Match>()
  promising = shortlist(before, after, pairs, taken)
  var candidates = parallel.map(promising, columns => study(before, after, columns, pairs))
  candidates.sort_by(
    candidate => (
      -(candidate.rank else 0.0),
      -heading_likeness(before, after, candidate.columns),
      candidate.rules.count(rule => rule is not :unchanged),
    )
  )
  for candidate in candidates {
    if candidate.rank is not none and is_free(taken, candidate.columns) {
      taken.push(candidate.columns.link())
      matches.push(Match {
        columns: candidate.columns.link(),
        basis: :contents,
        rules: candidate.rules,
      })
    }
  }

  for columns in namesakes(before, after, taken) {
    if is_free(taken, columns) {
      taken.push(columns.link())
      matches.push(Match {
        columns: columns.link(),
        basis: :heading,
        rules: study(before, after, columns, pairs).rules,
      })
    }
  }

  matches
}

// Returns the free pairs of columns whose headings have the same words, the most alike first.
fn namesakes(before: Side, after: Side, taken: [Link]) -> List<ColumnPair> {
  var found = List<ColumnPair>()
  for old_column in 0..before.export.columns.size {
    for new_column in 0..after.export.columns.size {
      columns = ColumnPair { before: old_column, after: new_column }
      if is_free(taken, columns) and heading_likeness(before, after, columns) >= same_words {
        found.push(columns)
      }
    }
  }

  found.sorted_by(columns => -heading_likeness(before, after, columns))
}

fn match_given(before: Side, after: Side, pairs: [RowPair], columns: Link, basis: Basis) -> Match {
  claim explains_plainly(result.rules, before.export, after.export, result.columns, pairs)

  if columns.before is [old_column] and columns.after is [new_column] {
    pair = ColumnPair { before: old_column, after: new_column }
    return Match { columns, basis, rules: study(before, after, pair, pairs).rules }
  }

  best = Tables { before, after, pairs }.best_separator(columns)
  Match { columns: Link { ..columns, separator: best.columns.separator }, basis, rules: best.rules }
}

// A column that was left alone is explained as unchanged, and by nothing else.
pub spec fn explains_plainly(
  rules: [Rule],
  before: Export,
  after: Export,
  columns: Link,
  pairs: [RowPair],
) -> Bool {
  if not pairs.is_empty() and is_untouched(before, after, columns, pairs) { rules is [:unchanged] }
}

// One that was merged or split wasn't left alone.
pub spec fn is_untouched(before: Export, after: Export, columns: Link, pairs: [RowPair]) -> Bool {
  columns.before is [old_column] and columns.after is [new_column] and every pair in pairs {
    before.cell(old_column, pair.before) == after.cell(new_column, pair.after)
  }
}

fn is_free(taken: [Link], columns: ColumnPair) -> Bool {
  link = columns.link()
  not taken.any(other => other.overlaps(link))
}

fn study(
  before: Side,
  after: Side,
  columns: ColumnPair,
  pairs: [RowPair],
  strictness: F64 = 1.0,
) -> Candidate {
  claim result.columns == columns
  claim explains_plainly(result.rules, before.export, after.export, columns.link(), pairs)

  all = changes.between(
    before.export.columns[columns.before],
    after.export.columns[columns.after],
    pairs,
  )
  (old_profile, new_profile) = (before.profiles[columns.before], after.profiles[columns.after])
  draft = explaining.draft(all, old_profile, new_profile)
  var rank = likeness.rank(all, draft, strictness)

  // Otherwise half-converted prices would match their products' codes better than themselves.
  if explaining.partial_conversion(all, old_profile, new_profile) is some(lookup)
      and likeness.rank(all, lookup, strictness) is some(other) {
    rank = max(rank else 0.0, other)
  }

  Candidate { columns, rules: explaining.revise(draft, all, old_profile, new_profile).rules, rank }
}

const sample_strictness = 0.7

// Tries every free pair of columns on a few rows, and returns those worth trying on all of them.
fn shortlist(before: Side, after: Side, pairs: [RowPair], taken: [Link]) -> List<ColumnPair> {
  parallel
    .filled_by(before.export.columns.size, old_column => {
      sample = telling_rows(before.export.columns[old_column], pairs)
      List
        .filled_by(after.export.columns.size, new_column => ColumnPair {
          before: old_column,
          after: new_column,
        })
        .filter(
          columns => is_free(taken, columns)
            and study(before, after, columns, sample, sample_strictness).rank is not none
        )
    })
    .flat_map(found => found)
}

const sample_rows = 160
const sample_values = 40

// Picks a few rows for each of a column's commonest values and for a spread of the others. Rows
// picked evenly would show only blanks in a sparse column, and no category twice in a varied one.
fn telling_rows(column: Column, pairs: [RowPair]) -> List<RowPair> {
  if pairs.size <= sample_rows { return copy pairs }
  var counts = List.filled(column.values.size, 0)
  for pair in pairs { counts[column.value_ids[pair.before]] += 1 }
  var ids = List.filled_by(counts.size, id => id).filter(id => counts[id] > 0)
  ids.sort_by_int(id => -counts[id])
  picked = Set.of(
    ids.first_items(sample_values / 2)
      + changes.spread(ids.size, sample_values / 2).map(at => ids[at])
  )

  var rows_by_value = Map<Int, List<RowPair>>()
  for pair in pairs {
    id = column.value_ids[pair.before]
    if picked.has(id) { rows_by_value.get_or_insert(id, []).push(pair) }
  }

  quota = sample_rows / picked.size
  rows_by_value.values().flat_map(rows => changes.spread(rows.size, quota).map(at => rows[at]))
}

// How alike two headings are, by what has to be ignored for them to be the same.
const same_words = 2    // Case, spaces and any punctuation or symbol.
const same_symbols = 3  // Case, spaces and underscores.
const same_but_case = 4
const same_spelling = 5

// Headings only break ties, and match columns whose contents match nothing.
pub fn heading_likeness(before: Side, after: Side, columns: ColumnPair) -> Int {
  likeness_of(before.export.columns[columns.before], after.export.columns[columns.after])
}

// Whether another new column has a better claim to the heading of one of the old ones. It has none
// if its heading is more like that of its own counterpart, among the links that were `found`.
pub fn is_misplaced(before: Export, after: Export, columns: Link, found: [Link]) -> Bool {
  columns.before.any(at => {
    likenesses = after.columns.map(column => likeness_of(before.columns[at], column))
    List.filled_by(likenesses.size, rival => Size(rival)).any(rival => {
      strength = likenesses[rival]
      strength >= same_words
        and columns.after.all(own => likenesses[own] < strength)
        and counterparts(rival, found).all(other => {
          likeness_of(before.columns[other], after.columns[rival]) <= strength
        })
    })
  })
}

fn counterparts(new_column: Size, found: [Link]) -> List<Size> {
  found.filter(link => link.after.has(new_column)).flat_map(link => link.before)
}

fn likeness_of(old_column: Column, new_column: Column) -> Int {
  if old_column.heading == new_column.heading { return same_spelling }
  (first, second) = (plain_heading(old_column), plain_heading(new_column))
  if first != second { return Int(first.contains(second) or second.contains(first)) }

  (old_lower, new_lower) = (unicode.lower(old_column.heading), unicode.lower(new_column.heading))
  if old_lower == new_lower { return same_but_case }
  if unspaced(old_lower) == unspaced(new_lower) { same_symbols } else { same_words }
}

fn unspaced(heading: Str) -> Text { unicode.words(heading.replace("_", " ")).join("") }

fn plain_heading(column: Column) -> Text {
  plain = unicode.lower(text_edits.without_punctuation(column.heading))
  if plain.is_empty() { column.heading } else { plain }
}
