// Guesses which columns are the parts of a whole, and in what order, from how much of it they
// spell.
import ./cells
import ./links { most_parts }
import ./separators { Example }
import ./text_edits { Edit }

// A part shows in its whole if it does under either of these. The first keeps a part such as € or
// 東京, and the second sees past garbled letters and dropped punctuation.
const folds: List<List<Edit>> = [
  [:trim, :strip_accents, :upper, :drop_leading_zeros],
  [:drop_non_ascii, :drop_punctuation, :upper, :drop_leading_zeros],
]

data Folded { parts: List<Text>, whole: Text }

fn fold(examples: [Example], edits: [Edit]) -> List<Folded> {
  examples.map(example => Folded {
    parts: example.parts.map(part => fold_value(part, edits)),
    whole: fold_value(example.whole, edits),
  })
}

fn fold_value(value: Str, edits: [Edit]) -> Text {
  if cells.is_null(value) { "" } else { text_edits.apply_all(edits, value) }
}

// Returns how many bytes of the whole these parts spell, in this order.
fn Folded.coverage(self, order: [Size]) -> Int {
  var rest: Str = @whole, covered = 0
  for at in order {
    part = @parts[at]
    if part.is_empty() { continue }
    if rest.cut_text(part).1 is some(later) {
      covered += part.size
      rest = later
    } else if truncated_size(part, rest) is some(size) {
      return covered + size
    }
  }

  covered
}

// Returns how much is left of a part that runs past the end of the text.
fn truncated_size(part: [u8], text: [u8]) -> Int? {
  for size in reverse 1..min(part.size, text.size + 1) {
    if text.ends_with(part[..size]) { return size }
  }

  none
}

// Given rows of one column, returns how many bytes of a whole it spells on average. It's none if
// the column shows too seldom to be a part.
pub fn presence(examples: [Example]) -> F64? {
  folds
    .filter_map(edits => {
      sizes = fold(examples, edits).map(row => row.coverage([0]))
      if sizes.count(size => size > 0) * 3 <= sizes.size { return none }
      F64(sizes.sum()) / F64(sizes.size)
    })
    .max_by(size => size)
}

const most_kept = 4

// Each example has a value for each of `count` columns. Returns the likeliest orders of two or more
// of those, the longest first.
pub fn propose(examples: [Example], count: Size) -> List<List<Size>> {
  var found = Set<List<Size>>()
  for edits in folds {
    rows = fold(examples, edits)
    var orders: List<List<Size>> = List.filled_by(count, at => [Size(at)])
    for _ in 1..most_parts {
      orders = best_orders(rows, extensions(orders, count))
      found.extend(orders)
    }
  }

  found.keys().sorted_by(order => -order.size)
}

// Returns every way of putting one more column into one of these orders.
fn extensions(orders: [List<Size>], count: Size) -> List<List<Size>> {
  var longer = Set<List<Size>>()
  for order in orders {
    for added in 0..count {
      if order.has(added) { continue }
      for place in 0..=order.size { longer.add(order[..place] + [added] + order[place..]) }
    }
  }

  longer.keys().sorted()
}

// Every part has to add something, or a column that spells the whole alone would crowd out the
// rest.
fn best_orders(rows: [Folded], orders: [List<Size>]) -> List<List<Size>> {
  rated = orders.map(order => (coverage(rows, order), copy order))
  var kept = List<List<Size>>()
  for (covered, order) in rated.sorted_by(((covered, _)) => -covered) {
    if kept.size == most_kept { break }
    if order.all(part => coverage(rows, order.filter(other => other != part)) < covered) {
      kept.push(order)
    }
  }

  kept
}

fn coverage(rows: [Folded], order: [Size]) -> Int { rows.sum(row => row.coverage(order)) }
