// Restates a text edit of a column of numbers as the number rule that it amounts to. The edit can
// fit more rows, such as a "-" that became blank or an amount that was left alone, but it would
// hide what happened to the amounts.
import ./amounts { Reader }
import ./changes { Change }
import ./conversions { Exclusion }
import ./formulas { Search, Trial }
import ./number_rules { NumberRule }
import ./numbers { Mark }

// Returns the number rule that should be reported in place of this one, if there is one.
pub fn find(search: Search, best: Trial) -> NumberRule? {
  :edited(chain) = best.rule else return none
  mark = try search.before.numeric_mark()
  removes_ends = chain.any(step => step is :remove_ends(_))
  if removes_ends and partial_division(search, best) is some(rule) { return rule }
  if removes_ends or chain.has(:drop_punctuation) {
    loss_or_factor(search, best, mark)
  } else {
    none
  }
}

// Removing a suffix of zeros divides the numbers that have it, and fits the rest. This returns that
// division, if it missed an amount that can't be a category.
fn partial_division(search: Search, edited: Trial) -> NumberRule? {
  left = edited.fitting.filter(change => not change.cell.is_changed())
  if left.is_empty() { return none }

  rule = try rule_for_all(search, edited.fitting.filter(change => change.cell.is_changed()))
  :divide(divisor) = rule.operation else return none
  reader = Reader(search.before, search.after)
  excluded = Exclusion { reader, scope: conversions.scope_of_division(divisor) }
  if left.any(change => excluded.covers(change.cell)) { rule } else { none }
}

// Returns the rule for the numbers that the edit fits, if it names a lost sign or decimal mark, or
// is a factor that fits the same changed rows.
fn loss_or_factor(search: Search, edited: Trial, mark: Mark) -> NumberRule? {
  readable = edited.fitting.filter(change => numbers.read(change.cell.before, mark) is not none)
  rule = try rule_for_all(search, readable)
  if rule.drops_sign or rule.operation is :drop_mark { return rule }
  is_alike = rule.operation is :multiply(_)
    and edited.fitting.all(change => rule.fits(change.cell) or not change.cell.is_changed())
    and not edited.others.any(change => rule.fits(change.cell))
  if is_alike { rule } else { none }
}

fn rule_for_all(search: Search, rows: [Change]) -> NumberRule? {
  best = search.best_number_rule(rows)
  if best.rule is :number(rule) and best.others.is_empty() { rule } else { none }
}
