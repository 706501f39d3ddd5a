// The rules on headings. They only break ties, match columns whose contents match nothing, and show
// that a column's values are now under another's heading.
import unicode
import ./exports { Export }
import ./links { ColumnPair, Link }
import ./text_edits

// How alike two headings are, by what has to be ignored for them to be the same.
table Resemblance | score: Int {
  unrelated       | 0
  contained       | 1  // One is inside the other, as home is in home_no.
  same_words      | 2  // Case, spaces and any punctuation or symbol.
  same_symbols    | 3  // Case, spaces and underscores.
  same_but_case   | 4
  same_spelling   | 5
}

fn resemblance(before: Str, after: Str) -> Resemblance {
  if before == after { return :same_spelling }
  (first, second) = (plain(before), plain(after))
  if first != second {
    return if first.contains(second) or second.contains(first) { :contained } else { :unrelated }
  }

  (old_lower, new_lower) = (unicode.lower(before), unicode.lower(after))
  if old_lower == new_lower { return :same_but_case }
  if unspaced(old_lower) == unspaced(new_lower) { :same_symbols } else { :same_words }
}

fn unspaced(heading: Str) -> Text { unicode.words(heading.replace("_", " ")).join("") }

fn plain(heading: Str) -> Text {
  words = unicode.lower(text_edits.without_punctuation(heading))
  if words.is_empty() { heading } else { words }
}

// The more alike the headings of these columns are, the higher it is.
pub fn score(before: Export, after: Export, columns: ColumnPair) -> Int {
  resemblance(before.columns[columns.before].heading, after.columns[columns.after].heading).score
}

// Returns the free pairs of columns whose headings have the same words, the most alike first.
pub fn namesakes(
  before: Export,
  after: Export,
  is_free: fn(ColumnPair) -> Bool,
) -> List<ColumnPair> {
  var found = List<ColumnPair>()
  for old_column in 0..before.columns.size {
    for new_column in 0..after.columns.size {
      columns = ColumnPair { before: old_column, after: new_column }
      if is_free(columns) and score(before, after, columns) >= Resemblance.same_words.score {
        found.push(columns)
      }
    }
  }

  found.sorted_by(columns => -score(before, after, columns))
}

// Whether another new column has a better claim to the heading of one of the old ones. It has none
// if its heading is more like that of its own counterpart, among the links that were `found`.
pub fn is_misplaced(before: Export, after: Export, columns: Link, found: [Link]) -> Bool {
  columns.before.any(at => {
    scores =
      after.columns.map(column => resemblance(before.columns[at].heading, column.heading).score)
    List.filled_by(scores.size, rival => Size(rival)).any(rival => {
      strength = scores[rival]
      strength >= Resemblance.same_words.score
        and columns.after.all(own => scores[own] < strength)
        and counterparts(rival, found).all(other => {
          score(before, after, ColumnPair { before: other, after: rival }) <= strength
        })
    })
  })
}

fn counterparts(new_column: Size, found: [Link]) -> List<Size> {
  found.filter(link => link.after.has(new_column)).flat_map(link => link.before)
}
