// Judges whether an explanation shows that two columns correspond, or could be chance. Two columns
// of flags agree on half their rows, and two that are mostly blank agree on nearly all.
import ./cells { Cell }
import ./changes { Change, row_count }
import ./explaining { Explanation }
import ./recodings
import ./rules { Rule }

// The share of the way from chance to perfect agreement that a match has to go. A lookup table can
// be bent to fit, so it has to go further.
const least_agreement = 0.3
const least_recoded_agreement = 0.75

// Columns of one value agree without showing much, so they rank below every other match.
const constant_rank = 0.05

// Returns a rank above 0 and at most 1 if the columns correspond. A `strictness` below 1 lowers the
// bar, for a sample.
pub fn rank(all: [Change], explanation: Explanation, strictness: F64 = 1.0) -> F64? {
  rows = row_count(all)
  old_totals = recodings.old_totals(all)
  var new_totals = Map<Str, Int>()
  for change in all {
    new_totals.get_or_insert(change.cell.after, 0) += change.rows
  }

  var new_values =
    new_totals.map((after, total) => Change { cell: Cell { before: "", after }, rows: total })
  new_values.sort_by_int(value => -value.rows)

  // Guessing the commonest new value takes no knowledge of the old one, so those rows are no test.
  is_distinct = new_values.size == rows
  commonest: Str? = if is_distinct { none } else { new_values.remove(0).cell.after }
  var tested = row_count(new_values), agreed = 0, chance = 0.0
  var explained = 0, recoded = 0
  for at, rule in explanation.rules {
    if rule is :overwritten(_) { continue }
    for change in explanation.explained[at] {
      is_entry = is_table_entry(rule, change)
      explained += change.rows
      if is_entry { recoded += change.rows }
      if change.cell.after == commonest { continue }

      // The row that an entry was learned from is no test of it either.
      learned_from = Int(is_entry)
      tested -= learned_from
      agreed += change.rows - learned_from
      chance += F64(old_totals[change.cell.before] - learned_from)
        * F64(new_totals[change.cell.after]) / F64(rows)
    }
  }

  if old_totals.size == 1 {
    is_kept = (explained - recoded) * 2 > rows
      and (explained == rows or not cells.is_missing(all[0].cell.before))
    return if is_kept { constant_rank * F64(explained) / F64(rows) } else { none }
  }

  if agreed == 0 or (agreed == 1 and explained * 2 <= rows) { return none }
  if agreed < tested {
    chance = max(chance, mismatched_agreement(all, explanation.rules, new_values) / F64(rows))
  }

  // In a table of a few rows, no surplus could pass a test of significance.
  surplus = F64(agreed) - chance
  is_plain = explained == rows or (is_distinct and explained * 2 > rows)
  if surplus <= 0.0 or (not is_plain and surplus < 2.0 * strictness * chance.sqrt()) { return none }

  agreement = surplus / (F64(tested) - chance)
  is_recoded = recoded * 2 > explained
  bar = if is_recoded { least_recoded_agreement } else { least_agreement }
  if agreement < bar * strictness { return none }
  agreement * F64(rows + explained) / F64(2 * rows) * if is_recoded { 0.8 } else { 1.0 }
}

fn is_table_entry(rule: Rule, change: Change) -> Bool {
  rule.is_about_particular_values() and change.cell.is_changed() and not rule.keeps_meaning()
}

const old_sample_size = 192
const new_sample_size = 24

// Estimates how many times a formula would fit, if every old value were tried with every one of
// these new values. One that rounds heavily fits many, whichever rows they came from.
fn mismatched_agreement(all: [Change], rules: [Rule], new_values: [Change]) -> F64 {
  formulas = rules.filter(rule => {
    not rule.is_about_particular_values() and rule is not :overwritten(_)
  })

  seconds = changes.sample(new_values, new_sample_size)
  var total = 0.0
  for first in changes.sample(all, old_sample_size) {
    for second in seconds {
      cell = Cell { before: first.cell.before, after: second.cell.after }
      if formulas.any(rule => rule.fits(cell)) { total += F64(first.rows) * F64(second.rows) }
    }
  }

  total
}
